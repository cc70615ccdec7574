// How nodes catch up. A node sends a summary of what it holds, and its peer sends back the rest.
// Nothing is acknowledged, since what's lost is simply missing from the next summary too.
import ./approvals { DecisionId, numbers_by }
import ./edits { EditId }
import ./node { Entry }
import ./numbers { Numbers }
import ./replica { Replica }
import ./trust { Notice }

pub data Summary {
  edit_counts: Map<Text, Size>,       // By author.
  revisions: Map<(Text, Text), Int>,  // By moderator and contributor.
  decisions: Map<Text, Numbers>,      // By moderator.
}

pub type Batch = List<Entry>

pub fn summarize(own: Replica) -> Summary {
  claim identical(result.edit_counts, own.edit_counts)
  claim identical(result.decisions, own.dataset.approvals.numbers)
  claim every moderator: Text, contributor: Text {
    result.revisions.get((moderator, contributor))
      == own.dataset.trust.notice(moderator, contributor)?.revision
  }

  notices = own.dataset.trust.all()
  Summary {
    edit_counts: own.edit_counts,
    revisions: Map.of(notices, notice => ((notice.moderator, notice.contributor), notice.revision)),
    decisions: own.dataset.approvals.numbers,
  }
}

pub spec fn holds(own: Replica, entry: Entry) -> Bool {
  match entry {
    :change(change) => own.dataset.edits.get(change.stamp.id) == change
    :notice(notice) => own.dataset.trust.notice(notice.moderator, notice.contributor) == notice
    :decision(decision) => own.dataset.approvals.decisions.get(decision.id) == decision
  }
}

spec fn lacks(theirs: Summary, notice: Notice) -> Bool {
  revision = theirs.revisions.get((notice.moderator, notice.contributor)) else return true
  revision < notice.revision
}

// The batch is the author's edits in order, from the one after `held` to `last`.
spec fn is_run(batch: [Entry], author: Text, held: Int, last: Int) -> Bool {
  batch.size == last - held and every at, entry in batch {
    entry is :change(change)
      and change.stamp.id.author == author
      and change.stamp.id.number == held + at + 1
  }
}

// The batch has each decision of the moderator's that the asker lacks, with the newest first.
spec fn is_countdown(batch: [Entry], own: Replica, moderator: Text, held: Numbers) -> Bool {
  (every id, decision in own.dataset.approvals.decisions {
    if id.moderator == moderator and not held.has(id.number) { batch.has(:decision(decision)) }
  })
    and every at in 1..batch.size {
      batch[at] is :decision(older)
        and batch[at - 1] is :decision(newer)
        and older.id.number < newer.id.number
    }
}

// Returns what the summary lacks, as a batch for each notice, one for each author's edits and one
// for each moderator's decisions. They can be lost, repeated or reordered: a node never forgets, so
// a batch always begins at or before the edit that its asker needs next. Distrusted edits are sent
// too, since a notice may be lifted.
pub fn answer(own: Replica, theirs: Summary) -> List<Batch> {
  // Nothing is made up or altered.
  claim every batch in result {
    every entry in batch { holds(own, entry) }
  }

  // Nothing that the asker lacks is held back.
  claim every moderator: Text, contributor: Text {
    if own.dataset.trust.notice(moderator, contributor) is some(notice) and lacks(theirs, notice) {
      any batch in result { batch.has(:notice(notice)) }
    }
  }

  claim every author, count in own.edit_counts {
    spec held = theirs.edit_counts.get(author) else 0
    if held < count {
      any batch in result { is_run(batch, author, held, count) }
    }
  }

  claim every id, _ in own.dataset.approvals.decisions {
    spec held = numbers_by(theirs.decisions, id.moderator)
    if not held.has(id.number) {
      any batch in result { is_countdown(batch, own, id.moderator, held) }
    }
  }

  var batches = List<Batch>()
  for notice in own.dataset.trust.all() {
    known = theirs.revisions.get((notice.moderator, notice.contributor))
    if known is some(revision) and revision >= notice.revision { continue }
    batches.push([:notice(notice)])
  }

  for author, count in own.edit_counts {
    held = theirs.edit_counts.get(author) else 0
    if held < count { batches.push(edits_after(own, author, held, count)) }
  }

  for moderator, numbers in own.dataset.approvals.numbers {
    held = numbers_by(theirs.decisions, moderator)
    if not held.includes(numbers) { batches.push(decisions_besides(own, moderator, held)) }
  }

  batches
}

fn edits_after(own: Replica, author: Text, held: Size, last: Size) -> Batch {
  proved require held <= last
  claim is_run(result, author, held, last) and every entry in result { holds(own, entry) }

  var batch = Batch()
  for number in held..last {
    batch.push(:change(own.dataset.edits[EditId { author, number: number + 1 }]))
  }

  batch
}

// The newest goes first, so a crash that cuts the batch short can't leave an approval without the
// decision that withdrew it.
fn decisions_besides(own: Replica, moderator: Text, held: Numbers) -> Batch {
  claim is_countdown(result, own, moderator, held) and every entry in result { holds(own, entry) }

  heard = own.dataset.approvals
  missing = numbers_by(heard.numbers, moderator).missing_from(held)
  missing.map(number => Entry.decision(heard.decisions[DecisionId { moderator, number }]))
}

// The node has no need of the entry, since it has that one, or a later revision of that notice.
pub spec fn has_heard(own: Replica, entry: Entry) -> Bool {
  match entry {
    :change(change) => own.dataset.edits.has(change.stamp.id)
    :notice(notice) => not own.dataset.trust.is_news(notice)
    :decision(decision) => own.dataset.approvals.decisions.has(decision.id)
  }
}

// This goes by what the two nodes hold, and not by what their summaries can say.
pub proof fn nothing_is_held_back(own: Replica, asker: Replica, entry: Entry) {
  require holds(own, entry) and not has_heard(asker, entry)
  claim any batch in answer(own, summarize(asker)) { batch.has(entry) }
}
