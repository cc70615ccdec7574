// A node keeps its replica on disk, as a database would. Whatever it takes in is written to that
// and to its journal before anybody can see it, so a crash can't make it forget a notice, or give
// out an edit's number twice. A crash only stops it, and a restart has nothing to replay.
import ./approvals { Approvals, Decision, DecisionId }
import ./dataset { has_heard_the_same }
import ./edits { Basis, Edit, EditId, Stamp }
import ./entries { Entry, Topic }
import ./ledger { Ledger }
import ./moderation { Action, Verdict, carries_out, gives, is_allowed, is_made_under, may_decide }
import ./replica { Proposal, Replica, is_based_on, says }
import ./summary { Summary }
import ./trust { Notice, Trust }

pub type Node {
  pub readonly journal: List<Entry>,
  pub readonly replica: Replica,
  pub readonly ledger: Ledger,
  // By facility. Each node has a record's fields in the order that it heard of them, so a new basis
  // has most in common with the last one that was made here.
  last_made: Map<Text, Frozen<Edit>> = Map(),
  pub readonly is_up: Bool = true,  // All the other fields stand for the disk.
}
  claim is_numbered_in_order(@journal) and has_no_rival_notices(@journal)
  claim has_no_rival_decisions(@journal)

  // The journal only grows.
  claim every method {
    @journal.size >= (old @journal).size and @journal[..(old @journal).size] == old @journal
  }

  // The proof in lifting.stet follows just these. A method that's added here needs one on Twins
  // too.
  claim every method except [store, write, moderate, decide] { @journal == old @journal }

  // Up or down, the replica has all that's in the journal, and nothing that wasn't written there.
  claim has_the_edits(@replica, @journal)
  claim has_the_notices(@replica.dataset.trust, @journal)
  claim has_the_decisions(@replica.dataset.approvals, @journal)

  // What it tells its peers is true.
  claim every topic: Topic, number: Int {
    @ledger.summary.has(topic, number) == has_heard(@replica, topic, number)
  }

  // It never takes back what it has told them.
  claim every method {
    every topic: Topic, number: Int {
      if (old @ledger).summary.has(topic, number) { @ledger.summary.has(topic, number) }
    }
  }

  // Only a peer's own summary makes it assume anything more about that peer.
  claim every method except [compare] {
    every peer: Int, topic: Topic, number: Int {
      if @ledger.assumes(peer, topic, number) { (old @ledger).assumes(peer, topic, number) }
    }
  }

// The replica has that entry, or a later revision of that notice. No entry has a number below 1.
pub spec fn has_heard(own: Replica, topic: Topic, number: Int) -> Bool {
  number < 1 or match topic {
    :notice(moderator, contributor) =>
      own.dataset.trust.notice(moderator, contributor) is some(notice) and number <= notice.revision
    :edits(author) => own.dataset.edits.has(EditId { author, number })
    :decisions(moderator) => own.dataset.approvals.decisions.has(DecisionId { moderator, number })
  }
}

spec fn edits_by(author: Text, journal: [Entry]) -> Int {
  journal.count(entry => entry is :change(change) and change.stamp.id.author == author)
}

spec fn is_numbered_in_order(journal: [Entry]) -> Bool {
  every at, entry in journal {
    if entry is :change(change) {
      change.stamp.id.number == edits_by(change.stamp.id.author, journal[..at]) + 1
    }
  }
}

// One revision of a notice says one thing.
spec fn has_no_rival_notices(journal: [Entry]) -> Bool {
  every first in journal {
    every second in journal {
      if first is :notice(a)
          and second is :notice(b)
          and a.moderator == b.moderator
          and a.contributor == b.contributor
          and a.revision == b.revision {
        a == b
      }
    }
  }
}

spec fn has_no_rival_decisions(journal: [Entry]) -> Bool {
  every first in journal {
    every second in journal {
      if first is :decision(a) and second is :decision(b) and a.id == b.id { a == b }
    }
  }
}

spec fn has_the_edits(replica: Replica, journal: [Entry]) -> Bool {
  (every author: Text { replica.edit_count(author) == edits_by(author, journal) })
    and (every entry in journal {
      if entry is :change(change) { replica.dataset.edits.get(change.stamp.id) == change }
    })
    and every id: EditId {
      if replica.dataset.edits.get(id) is some(change) { journal.has(:change(change)) }
    }
}

spec fn has_the_notices(notices: Trust, journal: [Entry]) -> Bool {
  (every entry in journal {
    if entry is :notice(notice) { not notices.is_news(notice) }
  })
    and every moderator: Text, contributor: Text {
      if notices.notice(moderator, contributor) is some(notice) { journal.has(:notice(notice)) }
    }
}

spec fn has_the_decisions(heard: Approvals, journal: [Entry]) -> Bool {
  (every entry in journal {
    if entry is :decision(decision) { heard.decisions.get(decision.id) == decision }
  })
    and every id: DecisionId {
      if heard.decisions.get(id) is some(decision) { journal.has(:decision(decision)) }
    }
}

pub fn Node.new() -> Node { Node { journal: [], replica: Replica(), ledger: Ledger() } }

// Takes in an edit, a notice or a decision. It ignores one that it already holds, a notice that it
// has a later revision of, and an edit that would leave a gap in its author's numbers.
pub fn Node.store(edit self, entry: Entry) {
  require @is_up
  spec before = old @replica
  spec is_due = match entry {
    :change(change) => change.stamp.id == before.next_id(change.stamp.id.author)
    :notice(notice) => before.dataset.trust.is_news(notice)
    :decision(decision) => not before.dataset.approvals.decisions.has(decision.id)
  }

  claim @is_up
  claim @journal == if is_due { old @journal + [entry] } else { old @journal }

  if not apply(edit @replica, entry) { return }
  prove every topic: Topic, number: Int {
    has_heard(@replica, topic, number)
      == (has_heard(before, topic, number)
        or (topic == entry.topic()
          and (number == entry.number() or (entry is :notice(_) and number < entry.number()))))
  }

  @ledger.record(entry)
  @journal.push(entry)
}

fn apply(edit replica: Replica, entry: Entry) -> Bool {
  match entry {
    :change(change) => replica.add_edit(change)
    :notice(notice) => replica.add_notice(notice)
    :decision(decision) => replica.add_decision(decision)
  }
}

// Makes an edit for a contributor whose home this is.
pub fn Node.write(edit self, author: Str, proposal: Proposal, now: Int) {
  require @is_up
  spec before = old @replica
  claim @is_up and @journal.size == (old @journal).size + 1

  // The new entry is what was proposed, under the author's next number, with what they could see.
  claim @journal.last() is some(:change(made))
    and says(made, proposal)
    and made.stamp.id.author == author
    and made.stamp.id.number == edits_by(made.stamp.id.author, old @journal) + 1
    and made.stamp.time == before.latest_time.next(now)
    and is_based_on(made, before.dataset)

  earlier = @last_made.get(proposal.facility)?.basis else Basis {}
  change = Frozen.of(@replica.draft_edit(author, proposal, now, earlier))
  @last_made[proposal.facility] = change
  @store(:change(change))
}

// Changes the notice of a moderator whose home this is.
pub fn Node.moderate(edit self, moderator: Str, contributor: Str, action: Action) {
  require @is_up
  spec before = (old @replica).dataset.trust.notice(moderator, contributor)
  claim @is_up and succeeds == is_allowed(action, before?.span)
  claim if fails { identical(self, old self) } else { @journal.size == (old @journal).size + 1 }

  // The new entry is the notice that was asked for, as its next revision, and it's in force at
  // once.
  claim if succeeds {
    @journal.last() is some(:notice(made))
      and carries_out(made, moderator, contributor, action)
      and made.revision == (before?.revision else 0) + 1
      and @replica.dataset.trust.notice(moderator, contributor) == made
  }

  notice = moderation.draft_notice(@replica.dataset.trust, moderator, contributor, action)
  @store(:notice(notice))
}

// Approves or reopens an edit, for a moderator whose home this is.
pub fn Node.decide(edit self, moderator: Str, about: EditId, verdict: Verdict) {
  require @is_up
  spec before = (old @replica).dataset
  claim @is_up and succeeds == may_decide(before, moderator, about, verdict)
  claim if fails { identical(self, old self) } else { @journal.size == (old @journal).size + 1 }

  // The new entry is the decision that was asked for, under the moderator's next number.
  claim if succeeds {
    @journal.last() is some(:decision(made))
      and gives(made, moderator, about, verdict)
      and is_made_under(made, before.trust)
      and made.id == before.approvals.next_id(moderator)
  }

  decision = moderation.draft_decision(@replica.dataset, moderator, about, verdict)
  @store(:decision(Frozen.of(decision)))
}

// Returns the topics in which the peer lacks something, and notes how far it has caught up.
pub fn Node.compare(edit self, peer: Int, theirs: Summary) -> List<Topic> {
  require @is_up
  claim identical(self, Node { ..old self, ledger: @ledger })
  claim @ledger.is_compared(old @ledger, peer, theirs, result)

  @ledger.compare(peer, theirs)
}

pub fn Node.crash(edit self) {
  claim not @is_up and @journal == old @journal

  @is_up = false
}

pub fn Node.restart(edit self) {
  claim @is_up and @journal == old @journal

  @is_up = true
}

// Up or down, a node knows just what its journal says. So a crash and a restart change nothing: no
// edit is lost, and no notice that was narrowed or lifted comes back, nor a withdrawn approval.
pub proof fn the_journal_decides_what_is_known(a: Node, b: Node) {
  require a.journal == b.journal

  claim has_heard_the_same(a.replica.dataset, b.replica.dataset)
}
