// Finds the trusted edits that relied on distrusted ones, where no approval answers for that. They
// stay in the data, but a person should look at them. A node that's catching up also says which
// edits it can't vouch for yet.
import ./approvals { Decision }
import ./chains { Links, are_the_links, begins_chain, leads_to }
import ./dataset { Dataset, has_heard_the_same }
import ./edits { Edit, EditId, Stamp }

// An edit in either list.
pub data Listing {
  change: Frozen<Edit>,
  reasons: List<EditId>,  // The edits in its basis that put it on its list.
}

// The node holds and trusts the edit, and knows of an unanswered chain from it.
pub spec fn needs_review(dataset: Dataset, stamp: Stamp) -> Bool {
  opaque

  claim if result {
    dataset.edits.get(stamp.id) is some(held) and held.stamp == stamp
  }

  claim if result {
    not dataset.trust.distrusts(stamp.id) and not dataset.trust.has_none_in_force()
  }

  not dataset.trust.distrusts(stamp.id) and any seen: Stamp { begins_chain(dataset, stamp, seen) }
}

fn flagged_stamps(dataset: Dataset, approved: Links) -> Set<Stamp> {
  proved require are_the_links(dataset, approved)
  claim every stamp: Stamp { result.has(stamp) == needs_review(dataset, stamp) }

  // In this order, an edit's whole basis has been judged before the edit itself is.
  oldest_first = dataset.edits.values().sorted_by(change => change.stamp.time)
  var flagged = Set<Stamp>()
  for at, change in oldest_first {
    invariant every stamp in flagged { needs_review(dataset, stamp) }
    invariant every i in 0..at {
      if needs_review(dataset, oldest_first[i].stamp) { flagged.has(oldest_first[i].stamp) }
    }

    if dataset.trust.distrusts(change.stamp.id) { continue }
    if has_unanswered_chain(dataset, change, approved, flagged) { flagged.add(change.stamp) }
  }

  flagged
}

// The node holds the edit, and has judged all that it relied on.
spec fn is_judged_before(dataset: Dataset, change: Frozen<Edit>, flagged: Set<Stamp>) -> Bool {
  dataset.edits.get(change.stamp.id) == change and every seen: Stamp {
    if change.basis.has(seen) { flagged.has(seen) == needs_review(dataset, seen) }
  }
}

fn has_unanswered_chain(
  dataset: Dataset,
  change: Frozen<Edit>,
  approved: Links,
  flagged: Set<Stamp>,
) -> Bool {
  proved require are_the_links(dataset, approved) and is_judged_before(dataset, change, flagged)
  claim result == any seen: Stamp { begins_chain(dataset, change.stamp, seen) }

  proof without_an_approval_doubt_spreads(dataset, change.stamp)
  if approved.get(change.stamp) is some(links) { return not links.is_empty() }
  change.basis.parts.any(part => part.any(seen => is_doubtful(dataset, seen, flagged)))
}

// An edit that nobody approved has an unanswered chain through each edit that it relied on which is
// distrusted or needs review.
pub proof fn without_an_approval_doubt_spreads(dataset: Dataset, stamp: Stamp) {
  claim dataset.approvals.is_approved(stamp.id) or every seen: Stamp {
    begins_chain(dataset, stamp, seen)
      == (dataset.relies_on(stamp, seen)
        and (dataset.trust.distrusts(seen.id) or needs_review(dataset, seen)))
  }
}

fn is_doubtful(dataset: Dataset, seen: Stamp, flagged: Set<Stamp>) -> Bool {
  dataset.trust.distrusts(seen.id) or flagged.has(seen)
}

pub spec fn is_listed(list: [Listing], stamp: Stamp) -> Bool {
  any listing in list { listing.change.stamp == stamp }
}

// Returns the edits that need review, sorted by author and number.
pub fn edits_to_review(dataset: Dataset) -> List<Listing> {
  claim every listing in result { dataset.edits.get(listing.change.stamp.id) == listing.change }
  claim every stamp: Stamp { is_listed(result, stamp) == needs_review(dataset, stamp) }

  // Each is listed once, beside just those parts of its basis that put it on the list.
  claim every i in 0..result.size {
    every j in 0..i { result[i].change.stamp.id != result[j].change.stamp.id }
  }

  claim every listing in result {
    every id: EditId {
      listing.reasons.has(id) == any seen: Stamp {
        seen.id == id and begins_chain(dataset, listing.change.stamp, seen)
      }
    }
  }

  // Nobody is asked to review anything once every notice is lifted.
  claim if dataset.trust.has_none_in_force() { result.is_empty() }

  if not dataset.trust.has_any_in_force() { return [] }

  approved = chains.unanswered_links(dataset)
  flagged = flagged_stamps(dataset, approved)
  in_order = by_label(dataset, flagged)
  list = in_order.map(change => flag_for(dataset, change, approved, flagged))
  prove every i in 0..list.size { list[i].change == in_order[i] }
  prove every stamp: Stamp { is_listed(list, stamp) == flagged.has(stamp) }
  list
}

// Returns these edits, sorted by author and number.
fn by_label(dataset: Dataset, stamps: Set<Stamp>) -> List<Frozen<Edit>> {
  proved require every stamp in stamps { dataset.edits.get(stamp.id)?.stamp == stamp }
  claim every change in result {
    dataset.edits.get(change.stamp.id) == change and stamps.has(change.stamp)
  }

  claim every stamp in stamps {
    any change in result { change.stamp == stamp }
  }

  claim every i in 0..result.size {
    every j in 0..i { result[i].stamp.id != result[j].stamp.id }
  }

  in_order = stamps.keys().sorted_by(stamp => (stamp.id.author[..], stamp.id.number))
  in_order.map(stamp => dataset.edits[stamp.id])
}

fn flag_for(
  dataset: Dataset,
  change: Frozen<Edit>,
  approved: Links,
  flagged: Set<Stamp>,
) -> Listing {
  proved require are_the_links(dataset, approved) and is_judged_before(dataset, change, flagged)
  claim result.change == change
  claim every id: EditId {
    result.reasons.has(id)
      == any seen: Stamp { seen.id == id and begins_chain(dataset, change.stamp, seen) }
  }

  proof without_an_approval_doubt_spreads(dataset, change.stamp)
  doubtful = approved.get(change.stamp)
    else change.basis.stamps().filter(seen => is_doubtful(dataset, seen, flagged))
  Listing { change, reasons: doubtful.map(seen => seen.id) }
}

// The node lacks the edit, or one that it relied on, directly or through any others.
pub spec fn leads_to_lacking(dataset: Dataset, stamp: Stamp) -> Bool {
  opaque

  claim if dataset.edits.get(stamp.id) is some(held) {
    not result or (held.stamp == stamp and not dataset.holds_every_basis())
  } else {
    result
  }

  decreases (stamp.time.clock - Int.min_value(), stamp.time.turn)

  not dataset.edits.has(stamp.id) or any seen: Stamp {
    dataset.relies_on(stamp, seen) and leads_to_lacking(dataset, seen)
  }
}

// Returns the edits that may turn out to need review once more has arrived, sorted by author and
// number. `to_review` is those that are known to.
pub fn edits_not_yet_known(dataset: Dataset, to_review: [Listing]) -> List<Listing> {
  proved require every stamp: Stamp { is_listed(to_review, stamp) == needs_review(dataset, stamp) }
  claim every listing in result { dataset.edits.get(listing.change.stamp.id) == listing.change }
  claim every id, change in dataset.edits {
    is_listed(result, change.stamp)
      == (not dataset.trust.has_none_in_force()
        and not dataset.trust.distrusts(id)
        and not is_listed(to_review, change.stamp)
        and leads_to_lacking(dataset, change.stamp))
  }

  // Each is listed once, beside just those parts of its basis that it's waiting for.
  claim every i in 0..result.size {
    every j in 0..i { result[i].change.stamp.id != result[j].change.stamp.id }
  }

  claim every listing in result {
    every id: EditId {
      listing.reasons.has(id) == any seen: Stamp {
        listing.change.basis.has(seen) and seen.id == id and leads_to_lacking(dataset, seen)
      }
    }
  }

  claim if dataset.holds_every_basis() { result.is_empty() }

  if not dataset.trust.has_any_in_force() { return [] }

  flagged = Set.of(to_review.map(listing => listing.change.stamp))
  prove every stamp: Stamp { is_listed(to_review, stamp) == flagged.has(stamp) }
  incomplete = incomplete_stamps(dataset, flagged)
  unknown = incomplete.filter(stamp => is_unsuspected(dataset, stamp, flagged))
  in_order = by_label(dataset, unknown)
  list = in_order.map(change => unknown_flag_for(dataset, change, incomplete))
  prove every i in 0..list.size { list[i].change == in_order[i] }
  prove every stamp: Stamp { is_listed(list, stamp) == unknown.has(stamp) }
  list
}

fn is_unsuspected(dataset: Dataset, stamp: Stamp, flagged: Set<Stamp>) -> Bool {
  not dataset.trust.distrusts(stamp.id) and not flagged.has(stamp)
}

spec fn is_found(dataset: Dataset, stamp: Stamp, incomplete: Set<Stamp>) -> Bool {
  leads_to_lacking(dataset, stamp) == (not dataset.edits.has(stamp.id) or incomplete.has(stamp))
}

// Returns held edits that lead to a lacking one. Only an approval lets an edit rely on a distrusted
// or flagged one without being flagged too, so those are left out unless it was built on them.
fn incomplete_stamps(dataset: Dataset, flagged: Set<Stamp>) -> Set<Stamp> {
  proved require every stamp: Stamp { flagged.has(stamp) == needs_review(dataset, stamp) }
  claim every stamp in result {
    dataset.edits.get(stamp.id)?.stamp == stamp and leads_to_lacking(dataset, stamp)
  }

  claim every _, change in dataset.edits {
    if is_unsuspected(dataset, change.stamp, flagged) {
      is_found(dataset, change.stamp, result) and every seen: Stamp {
        if change.basis.has(seen) { is_found(dataset, seen, result) }
      }
    }
  }

  under_approved = chains.foundations(dataset, dataset.approved_edits().map(change => change.stamp))
  oldest_first = dataset.edits.values().sorted_by(change => change.stamp.time)
  var incomplete = Set<Stamp>()
  prove every id, change in dataset.edits {
    if dataset.approvals.is_approved(id) { under_approved.has(change.stamp) }
  }

  prove every stamp: Stamp, seen: Stamp {
    if dataset.relies_on(stamp, seen) and is_searched(dataset, stamp, flagged, under_approved) {
      is_searched(dataset, seen, flagged, under_approved)
    }
  } by {
    without_an_approval_doubt_spreads(dataset, stamp)
  }

  for at, change in oldest_first {
    invariant every stamp in incomplete {
      dataset.edits.get(stamp.id)?.stamp == stamp and leads_to_lacking(dataset, stamp)
    }

    invariant every i in 0..at {
      if is_searched(dataset, oldest_first[i].stamp, flagged, under_approved) {
        is_found(dataset, oldest_first[i].stamp, incomplete)
      }
    }

    if not is_searched(dataset, change.stamp, flagged, under_approved) { continue }
    prove dataset.edits.get(change.stamp.id) == change
    prove every seen: Stamp {
      if change.basis.has(seen) and dataset.edits.get(seen.id)?.stamp == seen {
        any i in 0..at { oldest_first[i].stamp == seen }
      }
    }

    prove every seen: Stamp {
      if change.basis.has(seen) {
        dataset.relies_on(change.stamp, seen)
          and is_searched(dataset, seen, flagged, under_approved)
      }
    }

    prove every seen: Stamp {
      if change.basis.has(seen) { is_found(dataset, seen, incomplete) }
    }

    if is_waiting(dataset, change, incomplete) { incomplete.add(change.stamp) }
  }

  incomplete
}

fn is_searched(
  dataset: Dataset,
  stamp: Stamp,
  flagged: Set<Stamp>,
  under_approved: Set<Stamp>,
) -> Bool {
  is_unsuspected(dataset, stamp, flagged) or under_approved.has(stamp)
}

fn is_waiting(dataset: Dataset, change: Frozen<Edit>, incomplete: Set<Stamp>) -> Bool {
  proved require dataset.edits.get(change.stamp.id) == change
  proved require every seen: Stamp {
    if change.basis.has(seen) { is_found(dataset, seen, incomplete) }
  }

  claim result == leads_to_lacking(dataset, change.stamp)

  change.basis.parts.any(part => part.any(seen => is_awaited(dataset, seen, incomplete)))
}

fn is_awaited(dataset: Dataset, seen: Stamp, incomplete: Set<Stamp>) -> Bool {
  not dataset.edits.has(seen.id) or incomplete.has(seen)
}

fn unknown_flag_for(dataset: Dataset, change: Frozen<Edit>, incomplete: Set<Stamp>) -> Listing {
  claim result.change == change
  claim every id: EditId {
    result.reasons.has(id) == any seen: Stamp {
      change.basis.has(seen)
        and seen.id == id
        and (not dataset.edits.has(id) or incomplete.has(seen))
    }
  }

  awaited = change.basis.stamps().filter(seen => is_awaited(dataset, seen, incomplete))
  Listing { change, reasons: awaited.map(seen => seen.id) }
}

// Nodes that have heard the same list the same edits, in whatever order they heard them.
pub proof fn the_same_edits_are_listed(a: Dataset, b: Dataset, stamp: Stamp) {
  require has_heard_the_same(a, b)
  require edits_to_review(a) returns _, edits_to_review(b) returns _
  claim is_listed(edits_to_review(a), stamp) == is_listed(edits_to_review(b), stamp)

  prove every id: EditId { a.trust.distrusts(id) == b.trust.distrusts(id) }
  prove every approval: Frozen<Decision> {
    a.approvals.stands(approval) == b.approvals.stands(approval)
  }

  prove every about: EditId, bad: EditId {
    a.approvals.answers_for(about, bad) == b.approvals.answers_for(about, bad)
  }

  prove every seen: Stamp, last: EditId { leads_to(a, seen, last) == leads_to(b, seen, last) } by {
    the_same_chains_are_unanswered(a, b, seen, last)
  }

  prove every seen: Stamp { begins_chain(a, stamp, seen) == begins_chain(b, stamp, seen) }
}

proof fn the_same_chains_are_unanswered(a: Dataset, b: Dataset, stamp: Stamp, last: EditId) {
  require every id: EditId { a.edits.get(id) == b.edits.get(id) }
  require every about: EditId {
    a.approvals.answers_for(about, last) == b.approvals.answers_for(about, last)
  }

  claim leads_to(a, stamp, last) == leads_to(b, stamp, last)
  decreases (stamp.time.clock - Int.min_value(), stamp.time.turn)

  prove every seen: Stamp {
    if a.relies_on(stamp, seen) { leads_to(a, seen, last) == leads_to(b, seen, last) }
  } by {
    the_same_chains_are_unanswered(a, b, seen, last)
  }
}
