// All that people have made, at any node. No node sees this and it's never built: the claims on the
// cluster hold its nodes and packets up against it.
import ./approvals { Decision, DecisionId }
import ./dataset { Dataset, shown }
import ./edits { Edit, EditId, Stamp }
import ./entries { Entry, Topic }
import ./moderation { Action, Verdict, carries_out, gives }
import ./node { Node, has_heard }
import ./replica { Proposal, is_based_on }
import ./trust { Notice }

// What a `set` or `clear` line did. Nothing in it depends on a notice, or on the network.
pub spec data Written { id: EditId, facility: Text, field: Text, new_value: Text? }

pub spec fn Written.of(change: Edit) -> Written {
  Written {
    id: change.stamp.id,
    facility: change.facility,
    field: change.field,
    new_value: change.new_value,
  }
}

pub spec data History {
  writes: List<Written>,  // In the script's order.
  edits: SpecMap<EditId, Frozen<Edit>>,
  notices: SpecMap<(Text, Text), Notice>,  // The newest revisions, by moderator and contributor.
  decisions: SpecMap<DecisionId, Frozen<Decision>>,
  author_homes: SpecMap<Text, Int>,  // Where each has made their edits so far.
  moderator_homes: SpecMap<Text, Int>,
}

pub spec fn History.new() -> History {
  History {
    writes: [],
    edits: SpecMap<EditId, Frozen<Edit>>(),
    notices: SpecMap<(Text, Text), Notice>(),
    decisions: SpecMap<DecisionId, Frozen<Decision>>(),
    author_homes: SpecMap<Text, Int>(),
    moderator_homes: SpecMap<Text, Int>(),
  }
}

pub spec fn History.with_entry(self, entry: Entry, home: Int) -> History {
  match entry {
    :change(change) => History {
      ..self,
      writes: @writes + [Written.of(change)],
      edits: @edits.with_entry(change.stamp.id, change),
      author_homes: @author_homes.with_entry(change.stamp.id.author, home),
    }
    :notice(notice) => History {
      ..self,
      notices: @notices.with_entry((notice.moderator, notice.contributor), notice),
      moderator_homes: @moderator_homes.with_entry(notice.moderator, home),
    }
    :decision(decision) => History {
      ..self,
      decisions: @decisions.with_entry(decision.id, decision),
      moderator_homes: @moderator_homes.with_entry(decision.id.moderator, home),
    }
  }
}

pub spec fn History.count_by(self, author: Text) -> Int {
  @writes.count(write => write.id.author == author)
}

// All that's new is the author's next edit, which says what was proposed.
pub spec fn History.is_after_write(
  self,
  before: History,
  author: Text,
  proposal: Proposal,
) -> Bool {
  write = @writes.last() else return false
  @writes == before.writes + [write]
    and write.id.author == author
    and write.id.number == before.count_by(author) + 1
    and write.facility == proposal.facility
    and write.field == proposal.field
    and write.new_value == proposal.new_value
    and identical(@notices, before.notices)
    and identical(@decisions, before.decisions)
}

// All that's new is the moderator's notice, which does what was asked.
pub spec fn History.is_after_notice(
  self,
  before: History,
  moderator: Text,
  contributor: Text,
  action: Action,
) -> Bool {
  notice = @notices.get((moderator, contributor)) else return false
  carries_out(notice, moderator, contributor, action)
    and identical(@notices, before.notices.with_entry((moderator, contributor), notice))
    and @writes == before.writes
    and identical(@decisions, before.decisions)
}

// All that's new is a decision of the moderator's, which gives the verdict that was asked for.
pub spec fn History.is_after_decision(
  self,
  before: History,
  moderator: Text,
  about: EditId,
  verdict: Verdict,
) -> Bool {
  @writes == before.writes and identical(@notices, before.notices) and any id: DecisionId {
    @decisions.get(id) is some(decision)
      and not before.decisions.has(id)
      and gives(decision, moderator, about, verdict)
      and identical(@decisions, before.decisions.with_entry(id, decision))
  }
}

// The entry is one that somebody made, or else a notice that has been revised since.
pub spec fn History.accounts_for(self, entry: Entry) -> Bool {
  match entry {
    :change(change) => @edits.get(change.stamp.id) == change
    :notice(notice) => @notices.get((notice.moderator, notice.contributor)) is some(newest)
      and (notice.revision < newest.revision or notice == newest)
    :decision(decision) => @decisions.get(decision.id) == decision
  }
}

// Somebody made that entry, or a later revision of that notice. No entry has a number below 1.
pub spec fn History.has(self, topic: Topic, number: Int) -> Bool {
  number < 1 or match topic {
    :notice(moderator, contributor) =>
      @notices.get((moderator, contributor)) is some(notice) and number <= notice.revision
    :edits(author) => @edits.has(EditId { author, number })
    :decisions(moderator) => @decisions.has(DecisionId { moderator, number })
  }
}

// The journal has every edit and decision, and the newest revision of every notice.
pub spec fn History.is_all_in(self, journal: [Entry]) -> Bool {
  (every id: EditId {
    if @edits.get(id) is some(change) { journal.has(:change(change)) }
  })
    and (every id: DecisionId {
      if @decisions.get(id) is some(decision) { journal.has(:decision(decision)) }
    })
    and every moderator: Text, contributor: Text {
      if @notices.get((moderator, contributor)) is some(notice) { journal.has(:notice(notice)) }
    }
}

// Each edit that the dataset holds is one that somebody made.
pub spec fn History.includes(self, known: Dataset) -> Bool {
  every id, change in known.edits { @edits.get(id) == change }
}

// The dataset has heard all that was made, and nothing else.
pub spec fn History.is_known_to(self, known: Dataset) -> Bool {
  (every id: EditId { known.edits.get(id) == @edits.get(id) })
    and (every id: DecisionId { known.approvals.decisions.get(id) == @decisions.get(id) })
    and every moderator: Text, contributor: Text {
      known.trust.notice(moderator, contributor) == @notices.get((moderator, contributor))
    }
}

pub proof fn a_node_only_holds_edits_that_were_made(made: History, node: Node) {
  require every entry in node.journal { made.accounts_for(entry) }
  claim made.includes(node.replica.dataset)
}

pub proof fn a_node_that_has_heard_everything_holds_it(made: History, node: Node) {
  require made.is_filed_by_name()
  require every id: EditId { id.number >= 1 or not made.edits.has(id) }
  require every entry in node.journal { made.accounts_for(entry) }
  require every topic: Topic, number: Int {
    if made.has(topic, number) { node.ledger.summary.has(topic, number) }
  }

  claim made.is_all_in(node.journal)

  prove every id: EditId {
    if made.edits.has(id) { has_heard(node.replica, :edits(id.author), id.number) }
  }

  prove every id: DecisionId {
    if made.decisions.has(id) { has_heard(node.replica, :decisions(id.moderator), id.number) }
  }

  prove every moderator: Text, contributor: Text {
    if made.notices.get((moderator, contributor)) is some(notice) {
      has_heard(node.replica, :notice(moderator, contributor), notice.revision)
    }
  }
}

pub proof fn a_full_journal_is_known(made: History, node: Node) {
  require made.is_filed_by_name() and made.is_all_in(node.journal)
  require every entry in node.journal { made.accounts_for(entry) }
  claim made.is_known_to(node.replica.dataset)
}

pub spec fn History.is_filed_by_name(self) -> Bool {
  (every id: EditId {
    if @edits.get(id) is some(change) { change.stamp.id == id }
  })
    and (every id: DecisionId {
      if @decisions.get(id) is some(decision) { decision.id == id }
    })
    and every moderator: Text, contributor: Text {
      if @notices.get((moderator, contributor)) is some(notice) {
        notice.moderator == moderator and notice.contributor == contributor
      }
    }
}

// Whatever an edit relied on is an edit that somebody made.
pub spec fn History.has_every_basis(self) -> Bool {
  every id: EditId, seen: Stamp {
    if @edits.get(id) is some(change) and change.basis.has(seen) {
      @edits.get(seen.id) is some(earlier) and earlier.stamp == seen
    }
  }
}

// An author can only have seen edits that were made already.
pub proof fn a_new_edit_relies_on_made_ones(
  made: History,
  known: Dataset,
  change: Frozen<Edit>,
  home: Int,
) {
  require made.has_every_basis() and made.includes(known)
  require is_based_on(change, known) and not made.edits.has(change.stamp.id)
  claim made.with_entry(:change(change), home).has_every_basis()
}

// Each edit's time is its position in the script.
pub spec fn History.is_stamped_in_order(self) -> Bool {
  (every at, write in @writes {
    @edits.get(write.id) is some(change) and change.stamp.time.clock == at + 1
  })
    and every id: EditId {
      if @edits.get(id) is some(change) {
        1 <= change.stamp.time.clock <= @writes.size
          and @writes[change.stamp.time.clock - 1] == Written.of(change)
      }
    }
}

pub spec fn History.distrusts(self, id: EditId) -> Bool {
  any moderator: Text {
    @notices.get((moderator, id.author))?.span is some(span) and span.has(id.number)
  }
}

pub spec fn History.has_no_notice_in_force(self) -> Bool {
  every moderator: Text, contributor: Text { @notices.get((moderator, contributor))?.span is none }
}

// What the field should show: the value of the last trusted line that wrote it.
pub spec fn History.value(self, facility: Text, field: Text) -> Text? {
  at = try @writes.find_last_where(
    write => write.facility == facility and write.field == field and not @distrusts(write.id)
  )
  @writes[at].new_value
}

// This holds at every node of a settled cluster.
pub proof fn the_last_trusted_line_decides(
  made: History,
  known: Dataset,
  facility: Text,
  field: Text,
) {
  require made.is_stamped_in_order() and made.is_known_to(known)
  claim known.value(facility, field) == made.value(facility, field)

  prove every id: EditId { known.trust.distrusts(id) == made.distrusts(id) }

  if shown(known.records, facility, field) is some(latest) {
    prove made.edits.get(latest.stamp.id) == latest
    prove made.writes[latest.stamp.time.clock - 1] == Written.of(latest)
  }

  if made.writes.find_last_where(
    write => write.facility == facility and write.field == field and not made.distrusts(write.id)
  ) is some(at) {
    prove known.edits.get(made.writes[at].id) is some(change)
      and change.stamp.time.clock == at + 1
      and change.facility == facility
      and change.field == field
    prove shown(known.records, facility, field) is some(latest)
      and latest.stamp.time.clock >= at + 1
  }
}

// Two runs with the same `set` and `clear` lines end with the same data once every notice is
// lifted, whatever notices, faults and outages each had on the way.
pub proof fn lifted_notices_leave_no_trace(
  lifted: History,
  untouched: History,
  facility: Text,
  field: Text,
) {
  require lifted.writes == untouched.writes
  require lifted.has_no_notice_in_force() and untouched.has_no_notice_in_force()
  claim lifted.value(facility, field) == untouched.value(facility, field)
}
