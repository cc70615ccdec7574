// The rules that a running node follows to take in edits, and to make its own.
import ./approvals { Decision }
import ./dataset { Dataset }
import ./edits { Basis, Edit, EditId, Stamp, Time }
import ./trust { Notice }

const earliest = Time { clock: 0 }

pub type Replica {
  pub readonly dataset: Dataset,
  edit_counts: Map<Text, Size>,  // By author.
  pub readonly latest_time: Time,
}
  // A contributor's edits are held from the first on with no gap, so one number describes them.
  claim every id: EditId {
    @dataset.edits.has(id) == (1 <= id.number <= @edit_count(id.author))
  }

  // The latest time depends on the edits alone, so no notice or restart can shift it.
  claim @latest_time >= earliest
    and every _, change in @dataset.edits { change.stamp.time <= @latest_time }
  claim @latest_time == earliest
    or any _, change in @dataset.edits { change.stamp.time == @latest_time }

// What a contributor wants a field to say. A value of none clears it.
pub data Proposal { facility: Text, field: Text, new_value: Text? }

pub spec fn says(change: Edit, proposal: Proposal) -> Bool {
  change.facility == proposal.facility
    and change.field == proposal.field
    and change.new_value == proposal.new_value
}

// The edit's basis is just what its facility's record shows.
pub spec fn is_based_on(change: Edit, known: Dataset) -> Bool {
  every seen: Stamp {
    change.basis.has(seen)
      == (known.records.get(change.facility) is some(record)
        and any _, shown in record { shown.stamp == seen })
  }
}

pub fn Replica.new() -> Replica {
  Replica { dataset: Dataset(), edit_counts: Map(), latest_time: earliest }
}

// Returns how many of the author's edits are held, which is also the last one's number.
pub fn Replica.edit_count(self, author: Str) -> Size { @edit_counts.get(author) else 0 }

pub fn Replica.next_id(self, author: Str) -> EditId {
  EditId { author, number: @edit_count(author) + 1 }
}

// Returns false for an edit that's already held, or that would leave a gap. Trust plays no part.
pub fn Replica.add_edit(edit self, change: Frozen<Edit>) -> Bool {
  claim result == (change.stamp.id == (old self).next_id(change.stamp.id.author))
  claim every id: EditId {
    @dataset.edits.get(id)
      == if result and id == change.stamp.id { change } else { (old @dataset.edits).get(id) }
  }

  claim identical(@dataset.trust, old @dataset.trust)

  // This doesn't call next_id, which would copy the author's name for every edit that arrives.
  id = change.stamp.id
  if id.number != @edit_count(id.author) + 1 { return false }
  @dataset.add_edit(change)
  @edit_counts[id.author] = id.number
  @latest_time = max(@latest_time, change.stamp.time)
  true
}

// Returns false for a revision that's no newer than the one that's held.
pub fn Replica.add_notice(edit self, notice: Notice) -> Bool {
  // Notices stay out of all that stamps an edit. If they didn't, they could change which of two
  // edits is the later, and lifting them wouldn't undo that.
  claim identical(@edit_counts, old @edit_counts) and @latest_time == old @latest_time
  claim identical(@dataset.edits, old @dataset.edits)
  claim result == (old @dataset.trust).is_news(notice)
  claim if result {
    @dataset.trust.notice(notice.moderator, notice.contributor) == notice
  }

  is_news = @dataset.trust.is_news(notice)
  @dataset.add_notice(notice)
  is_news
}

// Returns false for a decision that's already held.
pub fn Replica.add_decision(edit self, decision: Frozen<Decision>) -> Bool {
  // Like notices, approvals stay out of all that stamps an edit.
  claim identical(@edit_counts, old @edit_counts) and @latest_time == old @latest_time
  claim identical(@dataset.edits, old @dataset.edits)
  claim identical(@dataset.trust, old @dataset.trust)

  @dataset.add_decision(decision)
}

// Makes an author's next edit, where `now` is the node's clock. Only the author's home node may do
// this, since no other is sure to know which numbers are taken. Its basis shares what it can
// with the earlier one.
pub fn Replica.draft_edit(self, author: Str, proposal: Proposal, now: Int, earlier: Basis) -> Edit {
  claim result.stamp == Stamp { time: @latest_time.next(now), id: @next_id(author) }
  claim says(result, proposal) and is_based_on(result, @dataset)

  // It reuses no number, and even if the clock is slow, it's later than all that its author saw.
  claim not @dataset.edits.has(result.stamp.id)
  claim every _, held in @dataset.edits { held.stamp.is_before(result.stamp) }

  // However many edits there are, none is dated later than the fastest clock has read.
  claim result.stamp.time.clock <= max(now, 0)
    or any _, held in @dataset.edits { result.stamp.time.clock <= held.stamp.time.clock }

  Edit {
    stamp: Stamp { time: @latest_time.next(now), id: @next_id(author) },
    facility: proposal.facility,
    field: proposal.field,
    new_value: proposal.new_value,
    basis: @basis_for(proposal.facility, earlier),
  }
}

fn Replica.basis_for(self, facility: Str, earlier: Basis) -> Basis {
  record = @dataset.records.get(facility) else return Basis {}
  Basis.of(record.values(), earlier)
}
