// Finds the trusted edits that relied on distrusted ones, where no approval answers for that. They
// stay in the data, but a person should look at them. A node that's catching up also says which
// edits it can't vouch for yet.
import ./chains { Links, begins_chain }
import ./dataset { Dataset, has_heard_the_same }
import ./edits { Edit, EditId, Stamp }

pub data Flag {
  change: Frozen<Edit>,
  relied_on: List<EditId>,  // The edits in its basis that put it on its list.
}

// The node holds and trusts the edit, and knows of an unanswered chain from it.
pub spec fn needs_review(dataset: Dataset, stamp: Stamp) -> Bool {
  not dataset.trust.distrusts(stamp.id) and any seen: Stamp { begins_chain(dataset, stamp, seen) }
}

fn flagged_stamps(dataset: Dataset, approved: Links) -> Set<Stamp> {
  claim every stamp: Stamp { result.has(stamp) == needs_review(dataset, stamp) }

  // In this order, an edit's whole basis has been judged before the edit itself is.
  oldest_first = dataset.edits.values().sorted_by(change => change.stamp.time)
  var flagged = Set<Stamp>()
  for at, change in oldest_first {
    invariant every stamp in flagged { needs_review(dataset, stamp) }
    invariant every i in 0..at {
      if needs_review(dataset, oldest_first[i].stamp) { flagged.has(oldest_first[i].stamp) }
    }

    if dataset.trust.distrusts(change.stamp.id) { continue }
    if has_unanswered_chain(dataset, change, approved, flagged) { flagged.add(change.stamp) }
  }

  flagged
}

fn has_unanswered_chain(
  dataset: Dataset,
  change: Frozen<Edit>,
  approved: Links,
  flagged: Set<Stamp>,
) -> Bool {
  if approved.get(change.stamp) is some(links) { return not links.is_empty() }
  change.basis.parts.any(part => part.any(seen => is_doubtful(dataset, seen, flagged)))
}

// An edit that nobody approved has an unanswered chain through each such edit that it relied on.
fn is_doubtful(dataset: Dataset, seen: Stamp, flagged: Set<Stamp>) -> Bool {
  dataset.trust.distrusts(seen.id) or flagged.has(seen)
}

pub spec fn is_listed(list: [Flag], stamp: Stamp) -> Bool {
  any flag in list { flag.change.stamp == stamp }
}

// Returns the edits that need review, sorted by author and number.
pub fn flags(dataset: Dataset) -> List<Flag> {
  claim every flag in result { dataset.edits.get(flag.change.stamp.id) == flag.change }
  claim every stamp: Stamp { is_listed(result, stamp) == needs_review(dataset, stamp) }

  // Each is listed once, beside just those parts of its basis that put it on the list.
  claim every i in 0..result.size {
    every j in 0..i { result[i].change.stamp.id != result[j].change.stamp.id }
  }

  claim every flag in result {
    every id: EditId {
      flag.relied_on.has(id) == any seen: Stamp {
        seen.id == id and begins_chain(dataset, flag.change.stamp, seen)
      }
    }
  }

  // Nobody is asked to review anything once every notice is lifted.
  claim if dataset.trust.has_none_in_force() { result.is_empty() }

  approved = chains.unanswered_links(dataset)
  flagged = flagged_stamps(dataset, approved)
  in_order = flagged.keys().sorted_by(stamp => (stamp.id.author[..], stamp.id.number))
  list = in_order.map(stamp => flag_for(dataset, dataset.edits[stamp.id], approved, flagged))
  prove every stamp: Stamp { is_listed(list, stamp) == flagged.has(stamp) }
  list
}

fn flag_for(dataset: Dataset, change: Frozen<Edit>, approved: Links, flagged: Set<Stamp>) -> Flag {
  claim result.change == change
  claim every id: EditId {
    result.relied_on.has(id)
      == any seen: Stamp { seen.id == id and begins_chain(dataset, change.stamp, seen) }
  }

  doubtful = approved.get(change.stamp)
    else change.basis.stamps().filter(seen => is_doubtful(dataset, seen, flagged))
  Flag { change, relied_on: doubtful.map(seen => seen.id) }
}

// The node lacks the edit, or one that it relied on, directly or through any others.
pub spec fn leads_to_lacking(dataset: Dataset, stamp: Stamp) -> Bool {
  decreases (stamp.time.clock - Int.min_value(), stamp.time.turn)

  not dataset.edits.has(stamp.id) or any seen: Stamp {
    dataset.relies_on(stamp, seen) and leads_to_lacking(dataset, seen)
  }
}

// Returns the edits that may turn out to need review once more has arrived, sorted by author and
// number. `to_review` is those that are known to.
pub fn not_yet_known(dataset: Dataset, to_review: [Flag]) -> List<Flag> {
  proved require to_review == flags(dataset)
  claim every flag in result { dataset.edits.get(flag.change.stamp.id) == flag.change }
  claim every id, change in dataset.edits {
    is_listed(result, change.stamp)
      == (not dataset.trust.has_none_in_force()
        and not dataset.trust.distrusts(id)
        and not is_listed(to_review, change.stamp)
        and leads_to_lacking(dataset, change.stamp))
  }

  // Each is listed once, beside just those parts of its basis that it's waiting for.
  claim every i in 0..result.size {
    every j in 0..i { result[i].change.stamp.id != result[j].change.stamp.id }
  }

  claim every flag in result {
    every id: EditId {
      flag.relied_on.has(id) == any seen: Stamp {
        flag.change.basis.has(seen) and seen.id == id and leads_to_lacking(dataset, seen)
      }
    }
  }

  claim if dataset.holds_every_basis() { result.is_empty() }

  if not dataset.trust.has_any_in_force() { return [] }

  flagged = Set.of(to_review.map(flag => flag.change.stamp))
  prove every stamp: Stamp { is_listed(to_review, stamp) == flagged.has(stamp) }
  incomplete = incomplete_stamps(dataset, flagged)
  unknown = incomplete.keys().filter(stamp => is_unsuspected(dataset, stamp, flagged))
  in_order = unknown.sorted_by(stamp => (stamp.id.author[..], stamp.id.number))
  in_order.map(stamp => unknown_flag_for(dataset, dataset.edits[stamp.id], incomplete))
}

fn is_unsuspected(dataset: Dataset, stamp: Stamp, flagged: Set<Stamp>) -> Bool {
  not dataset.trust.distrusts(stamp.id) and not flagged.has(stamp)
}

// Returns held edits that lead to a lacking one. Only an approval lets an edit rely on a distrusted
// or flagged one without being flagged too, so those are left out unless it was built on them.
fn incomplete_stamps(dataset: Dataset, flagged: Set<Stamp>) -> Set<Stamp> {
  claim if dataset.holds_every_basis() { result.is_empty() }

  under_approved = chains.foundations(dataset, dataset.approved_edits().map(change => change.stamp))
  oldest_first = dataset.edits.values().sorted_by(change => change.stamp.time)
  var incomplete = Set<Stamp>()
  for change in oldest_first {
    invariant if dataset.holds_every_basis() { incomplete.is_empty() }

    if not is_unsuspected(dataset, change.stamp, flagged) and not under_approved.has(change.stamp) {
      continue
    }

    if change.basis.parts.any(part => part.any(seen => is_awaited(dataset, seen, incomplete))) {
      incomplete.add(change.stamp)
    }
  }

  incomplete
}

fn is_awaited(dataset: Dataset, seen: Stamp, incomplete: Set<Stamp>) -> Bool {
  not dataset.edits.has(seen.id) or incomplete.has(seen)
}

fn unknown_flag_for(dataset: Dataset, change: Frozen<Edit>, incomplete: Set<Stamp>) -> Flag {
  claim result.change == change
  claim every id: EditId {
    result.relied_on.has(id) == any seen: Stamp {
      change.basis.has(seen)
        and seen.id == id
        and (not dataset.edits.has(id) or incomplete.has(seen))
    }
  }

  awaited = change.basis.stamps().filter(seen => is_awaited(dataset, seen, incomplete))
  Flag { change, relied_on: awaited.map(seen => seen.id) }
}

// Nodes that have heard the same list the same edits, in whatever order they heard them.
pub proof fn the_same_edits_are_listed(a: Dataset, b: Dataset, stamp: Stamp) {
  require has_heard_the_same(a, b)
  require flags(a) returns _, flags(b) returns _
  claim is_listed(flags(a), stamp) == is_listed(flags(b), stamp)
  decreases (stamp.time.clock - Int.min_value(), stamp.time.turn)

  if a.edits.get(stamp.id) is some(change) and change.stamp == stamp {
    prove every seen: Stamp {
      if change.basis.has(seen) { is_listed(flags(a), seen) == is_listed(flags(b), seen) }
    } by {
      the_same_edits_are_listed(a, b, seen)
    }
  }
}
