// How nodes catch up. A node sends a summary of what it holds, and its peer sends back the rest.
// Nothing is acknowledged, since what's lost is simply missing from the next summary too.
import ./edits { EditId }
import ./node { Entry }
import ./replica { Replica }

pub data Summary {
  edit_counts: Map<Text, Size>,       // By author.
  revisions: Map<(Text, Text), Int>,  // By moderator and contributor.
}

pub type Batch = List<Entry>

pub fn summarize(own: Replica) -> Summary {
  notices = own.dataset.trust.all()
  Summary {
    edit_counts: own.edit_counts,
    revisions: Map.of(notices, notice => ((notice.moderator, notice.contributor), notice.revision)),
  }
}

// Returns what the summary lacks, as a batch for each notice and one for each author. They can be
// lost, repeated or reordered: a node never forgets, so a batch always begins at or before the
// edit that its asker needs next. Distrusted edits are sent too, since a notice may be lifted.
pub fn answer(own: Replica, theirs: Summary) -> List<Batch> {
  var batches = List<Batch>()
  for notice in own.dataset.trust.all() {
    known = theirs.revisions.get((notice.moderator, notice.contributor))
    if known is some(revision) and revision >= notice.revision { continue }
    batches.push([:notice(notice)])
  }

  for author, count in own.edit_counts {
    var batch = Batch()
    for held in (theirs.edit_counts.get(author) else 0)..count {
      batch.push(:change(own.dataset.edits[EditId { author, number: held + 1 }]))
    }

    if not batch.is_empty() { batches.push(batch) }
  }

  batches
}
