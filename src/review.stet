// Makes a report's two lists of trusted edits. Both kinds stay in the data.
//
// - An edit is "to review" if it relied on a distrusted one, and no approval answers for that.
// - Any other is "not yet known" if it relied on one that the node lacks, since it may turn out to
//   need review once that one arrives.
//
// In both cases the reliance may be through other edits, so one Search serves for both lists.
import ./approvals { Decision }
import ./chains { Links, are_the_links, begins_chain, leads_to }
import ./dataset { Dataset, has_heard_the_same }
import ./edits { Edit, EditId, Stamp }

// An edit in either list.
pub data Listing {
  change: Frozen<Edit>,
  reasons: List<EditId>,  // The edits in its basis that put it on its list.
}

pub spec fn is_listed(list: [Listing], stamp: Stamp) -> Bool {
  any listing in list { listing.change.stamp == stamp }
}

// The node holds and trusts the edit, and knows of an unanswered chain from it.
pub spec fn needs_review(dataset: Dataset, stamp: Stamp) -> Bool {
  opaque

  claim if result {
    dataset.edits.get(stamp.id) is some(held) and held.stamp == stamp
  }

  claim if result {
    not dataset.trust.distrusts(stamp.id) and not dataset.trust.has_none_in_force()
  }

  not dataset.trust.distrusts(stamp.id) and any seen: Stamp { begins_chain(dataset, stamp, seen) }
}

// Returns the edits that need review, sorted by author and number.
pub fn edits_to_review(dataset: Dataset) -> List<Listing> {
  claim every listing in result { dataset.edits.get(listing.change.stamp.id) == listing.change }
  claim every stamp: Stamp { is_listed(result, stamp) == needs_review(dataset, stamp) }

  // Each is listed once, beside just those parts of its basis that put it on the list.
  claim every i in 0..result.size {
    every j in 0..i { result[i].change.stamp.id != result[j].change.stamp.id }
  }

  claim every listing in result {
    every id: EditId {
      listing.reasons.has(id) == any seen: Stamp {
        seen.id == id and begins_chain(dataset, listing.change.stamp, seen)
      }
    }
  }

  // Nobody is asked to review anything once every notice is lifted.
  claim if dataset.trust.has_none_in_force() { result.is_empty() }

  if not dataset.trust.has_any_in_force() { return [] }

  search = Search.from_distrusted(chains.unanswered_links(dataset))
  found = search.run(dataset)
  search.listings(dataset, found, to_list: found)
}

// The node lacks the edit, or one that it relied on, directly or through any others.
pub spec fn leads_to_lacking(dataset: Dataset, stamp: Stamp) -> Bool {
  opaque

  claim if dataset.edits.get(stamp.id) is some(held) {
    not result or (held.stamp == stamp and not dataset.holds_every_basis())
  } else {
    result
  }

  decreases (stamp.time.clock - Int.min_value(), stamp.time.turn)

  not dataset.edits.has(stamp.id) or any seen: Stamp {
    dataset.relies_on(stamp, seen) and leads_to_lacking(dataset, seen)
  }
}

// Returns the edits that may turn out to need review once more has arrived, sorted by author and
// number. `to_review` is those that are known to.
pub fn edits_not_yet_known(dataset: Dataset, to_review: [Listing]) -> List<Listing> {
  proved require every stamp: Stamp { is_listed(to_review, stamp) == needs_review(dataset, stamp) }
  claim every listing in result { dataset.edits.get(listing.change.stamp.id) == listing.change }
  claim every id, change in dataset.edits {
    is_listed(result, change.stamp)
      == (not dataset.trust.has_none_in_force()
        and not dataset.trust.distrusts(id)
        and not is_listed(to_review, change.stamp)
        and leads_to_lacking(dataset, change.stamp))
  }

  // Each is listed once, beside just those parts of its basis that it's waiting for.
  claim every i in 0..result.size {
    every j in 0..i { result[i].change.stamp.id != result[j].change.stamp.id }
  }

  claim every listing in result {
    every id: EditId {
      listing.reasons.has(id) == any seen: Stamp {
        listing.change.basis.has(seen) and seen.id == id and leads_to_lacking(dataset, seen)
      }
    }
  }

  claim if dataset.holds_every_basis() { result.is_empty() }

  if not dataset.trust.has_any_in_force() { return [] }

  listed = Set.of(to_review.map(listing => listing.change.stamp))
  prove every stamp: Stamp { is_listed(to_review, stamp) == listed.has(stamp) }
  under_approved = chains.foundations(dataset, dataset.approved_edits().map(change => change.stamp))
  prove every id, change in dataset.edits {
    if dataset.approvals.is_approved(id) { under_approved.has(change.stamp) }
  }

  search = Search.from_lacking(listed, under_approved)
  prove every stamp: Stamp, seen: Stamp {
    if dataset.relies_on(stamp, seen) and search.looks_at(dataset, stamp) {
      search.looks_at(dataset, seen)
    }
  } by {
    without_an_approval_doubt_spreads(dataset, stamp)
  }

  found = search.run(dataset)
  to_list = found.filter(stamp => is_unsuspected(dataset, stamp, listed))
  prove every _, change in dataset.edits {
    to_list.has(change.stamp)
      == (is_unsuspected(dataset, change.stamp, listed) and leads_to_lacking(dataset, change.stamp))
  }

  list = search.listings(dataset, found, to_list)
  prove list.is_empty() or leads_to_lacking(dataset, list[0].change.stamp)
  list
}

// Follows reliance forward from the distrusted edits or the lacking ones, to those that were built
// on them. `under_approved` has the approved edits, and all that they were built on.
type Search =
  | from_distrusted(approved: Links)
  | from_lacking(to_review: read Set<Stamp>, under_approved: Set<Stamp>)

// The search is meant to find this edit.
spec fn Search.seeks(self, dataset: Dataset, stamp: Stamp) -> Bool {
  claim if result { dataset.edits.get(stamp.id)?.stamp == stamp }

  match self {
    :from_distrusted(_) => needs_review(dataset, stamp)
    :from_lacking(..) => dataset.edits.has(stamp.id) and leads_to_lacking(dataset, stamp)
  }
}

// The second edit belongs in the first one's `relied on` or `waiting for` cell.
spec fn Search.is_reason(self, dataset: Dataset, stamp: Stamp, seen: Stamp) -> Bool {
  match self {
    :from_distrusted(_) => begins_chain(dataset, stamp, seen)
    :from_lacking(..) => dataset.relies_on(stamp, seen) and leads_to_lacking(dataset, seen)
  }
}

// What the search was given is right for this dataset.
spec fn Search.suits(self, dataset: Dataset) -> Bool {
  match self {
    :from_distrusted(approved) => are_the_links(dataset, approved)
    :from_lacking(..) => every stamp: Stamp, seen: Stamp {
      if dataset.relies_on(stamp, seen) and @looks_at(dataset, stamp) { @looks_at(dataset, seen) }
    }
  }
}

// The node holds the edit, and `found` is right about all that it relied on directly.
spec fn Search.has_judged_basis(
  self,
  dataset: Dataset,
  change: Frozen<Edit>,
  found: Set<Stamp>,
) -> Bool {
  dataset.edits.get(change.stamp.id) == change and every seen: Stamp {
    if change.basis.has(seen) { found.has(seen) == @seeks(dataset, seen) }
  }
}

fn Search.run(self, dataset: Dataset) -> Set<Stamp> {
  proved require @suits(dataset)
  claim every stamp: Stamp {
    result.has(stamp) == (@looks_at(dataset, stamp) and @seeks(dataset, stamp))
  }

  // In this order, an edit's whole basis has been judged before the edit itself is.
  oldest_first = dataset.edits.values().sorted_by(change => change.stamp.time)
  var found = Set<Stamp>()
  for at, change in oldest_first {
    invariant every stamp in found { @looks_at(dataset, stamp) and @seeks(dataset, stamp) }
    invariant every i in 0..at {
      if @looks_at(dataset, oldest_first[i].stamp) and @seeks(dataset, oldest_first[i].stamp) {
        found.has(oldest_first[i].stamp)
      }
    }

    if not @looks_at(dataset, change.stamp) { continue }
    prove dataset.edits.get(change.stamp.id) == change
    proof an_edit_is_judged_by_its_basis(self, dataset, change)
    prove every seen: Stamp {
      if change.basis.has(seen) and dataset.edits.get(seen.id)?.stamp == seen {
        any i in 0..at { oldest_first[i].stamp == seen }
      }
    }

    if @has_reason(dataset, change, found) { found.add(change.stamp) }
  }

  found
}

// An edit that's distrusted or up for review can't be not yet known, and only an approval lets
// another rely on it without needing review too. So the search from lacking edits skips it, unless
// an approved edit was built on it.
fn Search.looks_at(self, dataset: Dataset, stamp: Stamp) -> Bool {
  match self {
    :from_distrusted(_) => not dataset.trust.distrusts(stamp.id)
    :from_lacking(to_review, under_approved) =>
      is_unsuspected(dataset, stamp, to_review) or under_approved.has(stamp)
  }
}

fn is_unsuspected(dataset: Dataset, stamp: Stamp, to_review: Set<Stamp>) -> Bool {
  not dataset.trust.distrusts(stamp.id) and not to_review.has(stamp)
}

// The search starts from this edit, or has found it. This runs for every edit of every basis, and
// without `inline` a wide record's report takes half as long again.
inline fn Search.has_reached(self, dataset: Dataset, seen: Stamp, found: Set<Stamp>) -> Bool {
  is_start = match self {
    :from_distrusted(_) => dataset.trust.distrusts(seen.id)
    :from_lacking(..) => not dataset.edits.has(seen.id)
  }

  is_start or found.has(seen)
}

// This stops at the first reason and copies nothing, since a basis may have thousands of edits.
fn Search.has_reason(self, dataset: Dataset, change: Frozen<Edit>, found: Set<Stamp>) -> Bool {
  proved require @suits(dataset) and @has_judged_basis(dataset, change, found)
  claim result == any seen: Stamp { @is_reason(dataset, change.stamp, seen) }

  proof without_an_approval_doubt_spreads(dataset, change.stamp)
  if @reasons_despite_approval(change.stamp) is some(links) { return not links.is_empty() }
  change.basis.parts.any(part => part.any(seen => @has_reached(dataset, seen, found)))
}

fn Search.listing(self, dataset: Dataset, change: Frozen<Edit>, found: Set<Stamp>) -> Listing {
  proved require @suits(dataset) and @has_judged_basis(dataset, change, found)
  claim result.change == change
  claim every id: EditId {
    result.reasons.has(id)
      == any seen: Stamp { seen.id == id and @is_reason(dataset, change.stamp, seen) }
  }

  proof without_an_approval_doubt_spreads(dataset, change.stamp)
  reasons = @reasons_despite_approval(change.stamp)
    else change.basis.stamps().filter(seen => @has_reached(dataset, seen, found))
  Listing { change, reasons: reasons.map(seen => seen.id) }
}

// Returns none unless approvals bear on the edit. They never do on what it's waiting for.
fn Search.reasons_despite_approval(self, stamp: Stamp) -> read List<Stamp>? {
  :from_distrusted(approved) = self else return none
  approved.get(stamp)
}

// Lists some of the edits that the search found, sorted by author and number.
fn Search.listings(
  self,
  dataset: Dataset,
  found: Set<Stamp>,
  to_list: Set<Stamp>,
) -> List<Listing> {
  proved require @suits(dataset) and every stamp in to_list { found.has(stamp) }
  proved require every stamp: Stamp {
    found.has(stamp) == (@looks_at(dataset, stamp) and @seeks(dataset, stamp))
  }

  claim every listing in result { dataset.edits.get(listing.change.stamp.id) == listing.change }
  claim every stamp: Stamp { is_listed(result, stamp) == to_list.has(stamp) }
  claim every i in 0..result.size {
    every j in 0..i { result[i].change.stamp.id != result[j].change.stamp.id }
  }

  claim every listing in result {
    every id: EditId {
      listing.reasons.has(id) == any seen: Stamp {
        seen.id == id and @is_reason(dataset, listing.change.stamp, seen)
      }
    }
  }

  in_order = by_label(dataset, to_list)
  prove every change in in_order { @has_judged_basis(dataset, change, found) } by {
    an_edit_is_judged_by_its_basis(self, dataset, change)
  }

  list = in_order.map(change => @listing(dataset, change, found))
  prove every i in 0..list.size { list[i].change == in_order[i] }
  list
}

// Returns these edits, sorted by author and number.
fn by_label(dataset: Dataset, stamps: Set<Stamp>) -> List<Frozen<Edit>> {
  proved require every stamp in stamps { dataset.edits.get(stamp.id)?.stamp == stamp }
  claim every change in result {
    dataset.edits.get(change.stamp.id) == change and stamps.has(change.stamp)
  }

  claim every stamp in stamps {
    any change in result { change.stamp == stamp }
  }

  claim every i in 0..result.size {
    every j in 0..i { result[i].stamp.id != result[j].stamp.id }
  }

  in_order = stamps.keys().sorted_by(stamp => (stamp.id.author[..], stamp.id.number))
  in_order.map(stamp => dataset.edits[stamp.id])
}

// A search seeks an edit just when it has a reason to, and skips nothing that it needs to tell.
proof fn an_edit_is_judged_by_its_basis(search: Search, dataset: Dataset, change: Frozen<Edit>) {
  require search.suits(dataset) and dataset.edits.get(change.stamp.id) == change
  require search.looks_at(dataset, change.stamp)
  claim search.seeks(dataset, change.stamp)
    == any seen: Stamp { search.is_reason(dataset, change.stamp, seen) }
  claim every seen: Stamp {
    if change.basis.has(seen) and search.seeks(dataset, seen) { search.looks_at(dataset, seen) }
  }
}

// An edit that nobody approved has an unanswered chain through each edit that it relied on which is
// distrusted or needs review.
pub proof fn without_an_approval_doubt_spreads(dataset: Dataset, stamp: Stamp) {
  claim dataset.approvals.is_approved(stamp.id) or every seen: Stamp {
    begins_chain(dataset, stamp, seen)
      == (dataset.relies_on(stamp, seen)
        and (dataset.trust.distrusts(seen.id) or needs_review(dataset, seen)))
  }
}

// Nodes that have heard the same list the same edits, in whatever order they heard them.
pub proof fn the_same_edits_are_listed(a: Dataset, b: Dataset, stamp: Stamp) {
  require has_heard_the_same(a, b)
  require edits_to_review(a) returns _, edits_to_review(b) returns _
  claim is_listed(edits_to_review(a), stamp) == is_listed(edits_to_review(b), stamp)

  prove every id: EditId { a.trust.distrusts(id) == b.trust.distrusts(id) }
  prove every approval: Frozen<Decision> {
    a.approvals.stands(approval) == b.approvals.stands(approval)
  }

  prove every about: EditId, bad: EditId {
    a.approvals.answers_for(about, bad) == b.approvals.answers_for(about, bad)
  }

  prove every seen: Stamp, last: EditId { leads_to(a, seen, last) == leads_to(b, seen, last) } by {
    the_same_chains_are_unanswered(a, b, seen, last)
  }

  prove every seen: Stamp { begins_chain(a, stamp, seen) == begins_chain(b, stamp, seen) }
}

proof fn the_same_chains_are_unanswered(a: Dataset, b: Dataset, stamp: Stamp, last: EditId) {
  require every id: EditId { a.edits.get(id) == b.edits.get(id) }
  require every about: EditId {
    a.approvals.answers_for(about, last) == b.approvals.answers_for(about, last)
  }

  claim leads_to(a, stamp, last) == leads_to(b, stamp, last)
  decreases (stamp.time.clock - Int.min_value(), stamp.time.turn)

  prove every seen: Stamp {
    if a.relies_on(stamp, seen) { leads_to(a, seen, last) == leads_to(b, seen, last) }
  } by {
    the_same_chains_are_unanswered(a, b, seen, last)
  }
}
