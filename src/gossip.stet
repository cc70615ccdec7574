// How nodes catch up. A node sends a summary of what it holds, and its peer sends back the rest.
// Nothing is acknowledged, since what's lost is simply missing from the next summary too.
import ./edits { EditId }
import ./node { Entry }
import ./replica { Replica }
import ./trust { Notice }

pub data Summary {
  edit_counts: Map<Text, Size>,       // By author.
  revisions: Map<(Text, Text), Int>,  // By moderator and contributor.
}

pub type Batch = List<Entry>

pub fn summarize(own: Replica) -> Summary {
  claim identical(result.edit_counts, own.edit_counts)
  claim every moderator: Text, contributor: Text {
    result.revisions.get((moderator, contributor))
      == own.dataset.trust.notice(moderator, contributor)?.revision
  }

  notices = own.dataset.trust.all()
  Summary {
    edit_counts: own.edit_counts,
    revisions: Map.of(notices, notice => ((notice.moderator, notice.contributor), notice.revision)),
  }
}

pub spec fn holds(own: Replica, entry: Entry) -> Bool {
  match entry {
    :change(change) => own.dataset.edits.get(change.stamp.id) == change
    :notice(notice) => own.dataset.trust.notice(notice.moderator, notice.contributor) == notice
    :decision(decision) => identical(own.dataset.approvals.decisions.get(decision.id), decision)
  }
}

spec fn lacks(theirs: Summary, notice: Notice) -> Bool {
  revision = theirs.revisions.get((notice.moderator, notice.contributor)) else return true
  revision < notice.revision
}

// The batch is the author's edits in order, from the one after `held` to `last`.
spec fn is_run(batch: [Entry], author: Text, held: Int, last: Int) -> Bool {
  batch.size == last - held and every at, entry in batch {
    entry is :change(change)
      and change.stamp.id.author == author
      and change.stamp.id.number == held + at + 1
  }
}

// Returns what the summary lacks, as a batch for each notice and one for each author. They can be
// lost, repeated or reordered: a node never forgets, so a batch always begins at or before the
// edit that its asker needs next. Distrusted edits are sent too, since a notice may be lifted.
pub fn answer(own: Replica, theirs: Summary) -> List<Batch> {
  // Nothing is made up or altered.
  claim every batch in result {
    every entry in batch { holds(own, entry) }
  }

  // Nothing that the asker lacks is held back.
  claim every moderator: Text, contributor: Text {
    if own.dataset.trust.notice(moderator, contributor) is some(notice) and lacks(theirs, notice) {
      any batch in result { batch.has(:notice(notice)) }
    }
  }

  claim every author, count in own.edit_counts {
    spec held = theirs.edit_counts.get(author) else 0
    if held < count {
      any batch in result { is_run(batch, author, held, count) }
    }
  }

  var batches = List<Batch>()
  for notice in own.dataset.trust.all() {
    known = theirs.revisions.get((notice.moderator, notice.contributor))
    if known is some(revision) and revision >= notice.revision { continue }
    batches.push([:notice(notice)])
  }

  for author, count in own.edit_counts {
    held = theirs.edit_counts.get(author) else 0
    if held < count { batches.push(edits_after(own, author, held, count)) }
  }

  batches
}

fn edits_after(own: Replica, author: Text, held: Size, last: Size) -> Batch {
  proved require held <= last
  claim is_run(result, author, held, last) and every entry in result { holds(own, entry) }

  var batch = Batch()
  for number in held..last {
    batch.push(:change(own.dataset.edits[EditId { author, number: number + 1 }]))
  }

  batch
}
