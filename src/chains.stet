// A chain leads from an edit to a distrusted one, each edit relying directly on the next. This
// finds the chains that are still unanswered from an edit that was approved. It only looks at what
// approved edits were built on.
import bitset { BitSet }
import ./coverage { Coverage }
import ./dataset { Dataset }
import ./edits { Basis, EditId, Stamp }

// The first edit is the other or was built on it, through edits that the node holds, and no
// approval on the way answers for it.
pub spec fn leads_to(known: Dataset, stamp: Stamp, last: EditId) -> Bool {
  decreases (stamp.time.clock - Int.min_value(), stamp.time.turn)

  not known.approvals.answers_for(stamp.id, last)
    and (stamp.id == last
      or any seen: Stamp { known.relies_on(stamp, seen) and leads_to(known, seen, last) })
}

// An unanswered chain begins with these two, and the node holds all of it but perhaps the last
// edit.
pub spec fn begins_chain(known: Dataset, first: Stamp, second: Stamp) -> Bool {
  opaque

  claim if result { known.relies_on(first, second) }

  known.relies_on(first, second) and any last: EditId {
    known.trust.distrusts(last)
      and not known.approvals.answers_for(first.id, last)
      and leads_to(known, second, last)
  }
}

// The second edits of each edit's unanswered chains.
pub type Links = Map<Stamp, List<Stamp>>

spec fn has_true_links(known: Dataset, links: Links) -> Bool {
  every first, seconds in links {
    every second: Stamp { seconds.has(second) == begins_chain(known, first, second) }
  }
}

pub spec fn are_the_links(known: Dataset, links: Links) -> Bool {
  has_true_links(known, links) and every id, change in known.edits {
    if known.approvals.is_approved(id) { links.has(change.stamp) }
  }
}

// Returns the links of each approved edit that the node holds.
pub fn unanswered_links(known: Dataset) -> Links {
  claim are_the_links(known, result)

  // An edit only relies on its own facility, so each has few kinds if it's taken alone.
  by_facility = known.approved_edits().group_by(change => change.facility)
  prove every id, change in known.edits {
    if known.approvals.is_approved(id) {
      by_facility.get(change.facility) is some(group) and group.has(change)
    }
  }

  groups = by_facility.values()
  var links = Links()
  for at, group in groups {
    invariant every i in 0..at {
      every change in groups[i] { links.has(change.stamp) }
    }

    add_links(edit links, known, group.map(change => change.stamp))
  }

  links
}

fn add_links(edit links: Links, known: Dataset, approved: [Stamp]) {
  proved require has_true_links(known, links)
  claim has_true_links(known, links)
  claim every first: Stamp {
    links.has(first) == ((old links).has(first) or approved.has(first))
  }

  stamps = foundations(known, approved)
  kinds = Kinds.among(known, stamps)
  ends = chain_ends(known, stamps, kinds)
  for first in approved {
    links[first] = links_from(known, first, proof_only(kinds), ends)
  }
}

// Whatever one of these edits relied on is among them too.
pub spec fn is_closed(known: Dataset, stamps: Set<Stamp>) -> Bool {
  every stamp: Stamp, seen: Stamp {
    if stamps.has(stamp) and known.relies_on(stamp, seen) { stamps.has(seen) }
  }
}

// Returns these edits, and all that they relied on, directly or through others that the node holds.
pub fn foundations(known: Dataset, stamps: [Stamp]) -> Set<Stamp> {
  claim is_closed(known, result) and every stamp in stamps { result.has(stamp) }

  var found = Set.of(stamps), done = 0
  while done < found.size {
    invariant 0 <= done <= found.size
    invariant every i in 0..done {
      every seen: Stamp {
        if known.relies_on(found.key_at(i), seen) { found.has(seen) }
      }
    }

    basis = known.basis_of(found.key_at(done))
    for part in basis.parts { found.extend(part.value) }
    done += 1
  }

  found
}

// Distrusted edits are of one kind if each approval answers for all of them or for none. Following
// the kinds keeps a long run of bad edits from costing the square of its length.
data Kinds {
  by_edit: Map<EditId, Size> = Map(),
  examples: List<EditId> = [],  // An edit of each kind.
}

// The edit has a kind if it's distrusted, and its approvals treat the edits of a kind alike.
spec fn Kinds.suit(self, known: Dataset, stamp: Stamp) -> Bool {
  (@by_edit.has(stamp.id) or not known.trust.distrusts(stamp.id)) and every id, kind in @by_edit {
    known.trust.distrusts(id)
      and kind < @examples.size
      and known.approvals.answers_for(stamp.id, id)
        == known.approvals.answers_for(stamp.id, @examples[kind])
  }
}

fn Kinds.among(known: Dataset, stamps: Set<Stamp>) -> Kinds {
  claim every stamp in stamps { result.suit(known, stamp) }

  ids = stamps.map(stamp => stamp.id)
  coverages = known.approvals.coverages(ids)
  distrusted = ids.filter(id => known.trust.distrusts(id))
  kinds = Kinds.under(coverages, distrusted)
  prove every stamp in stamps { ids.has(stamp.id) }
  prove every stamp in stamps {
    if known.trust.distrusts(stamp.id) { kinds.by_edit.has(stamp.id) }
  }

  kinds
}

fn Kinds.under(coverages: [Frozen<Coverage>], ids: [EditId]) -> Kinds {
  claim every id: EditId { result.by_edit.has(id) == ids.has(id) }
  claim every id, kind in result.by_edit {
    kind < result.examples.size
      and every covered in coverages { covered.has(id) == covered.has(result.examples[kind]) }
  }

  var kinds = Kinds {}, by_answers = Map<List<Bool>, Size>()
  for at, id in ids {
    invariant every done: EditId { kinds.by_edit.has(done) == ids[..at].has(done) }
    invariant every answers, kind in by_answers {
      kind < kinds.examples.size
        and answers.size == coverages.size
        and every i, covered in coverages { answers[i] == covered.has(kinds.examples[kind]) }
    }

    // No coverage tells an edit from the example of its kind.
    invariant every done, kind in kinds.by_edit {
      kind < kinds.examples.size
        and every covered in coverages { covered.has(done) == covered.has(kinds.examples[kind]) }
    }

    kind = by_answers.get_or_insert(coverages.map(covered => covered.has(id)), kinds.examples.size)
    if kind == kinds.examples.size { kinds.examples.push(id) }
    kinds.by_edit[id] = kind
  }

  kinds
}

// The kinds of the distrusted edits that each edit leads to.
type Ends = Map<Stamp, BitSet>

spec fn are_ends_of(known: Dataset, stamp: Stamp, kinds: Kinds, reached: BitSet) -> Bool {
  (every last: EditId {
    if known.trust.distrusts(last) and leads_to(known, stamp, last) {
      kinds.by_edit.get(last) is some(kind) and reached.has(kind)
    }
  })
    and every kind: Size {
      if reached.has(kind) {
        any last: EditId {
          kinds.by_edit.get(last) == kind and leads_to(known, stamp, last)
        }
      }
    }
}

fn chain_ends(known: Dataset, stamps: Set<Stamp>, kinds: Kinds) -> Ends {
  proved require every stamp in stamps { kinds.suit(known, stamp) }
  claim every stamp in stamps { result.has(stamp) }
  claim every stamp, reached in result { are_ends_of(known, stamp, kinds, reached) }

  oldest_first = stamps.keys().sorted_by(stamp => stamp.time)
  var ends = Ends()
  for stamp in oldest_first { ends[stamp] = ends_from(known, stamp, kinds, ends) }

  ends
}

fn ends_from(known: Dataset, stamp: Stamp, kinds: Kinds, earlier: Ends) -> BitSet {
  proved require kinds.suit(known, stamp)
  proved require every seen, reached in earlier { are_ends_of(known, seen, kinds, reached) }
  claim are_ends_of(known, stamp, kinds, result)

  var reached = ends_of_basis(known.basis_of(stamp), earlier)
  if kinds.by_edit.get(stamp.id) is some(own) { reached.add(own) }

  // These are the right kinds, apart from those that the edit's own approvals answer for.
  prove every last: EditId {
    if known.trust.distrusts(last) and leads_to(known, stamp, last) {
      kinds.by_edit.get(last) is some(kind) and reached.has(kind)
    }
  }

  prove every kind: Size {
    if reached.has(kind) {
      any last: EditId {
        kinds.by_edit.get(last) == kind
          and (known.approvals.answers_for(stamp.id, last) or leads_to(known, stamp, last))
      }
    }
  }

  remove_answered(edit reached, known, stamp.id, kinds)
  reached
}

fn ends_of_basis(basis: Basis, ends: Ends) -> BitSet {
  claim every seen: Stamp {
    if basis.has(seen) { ends.has(seen) }
  }

  claim every kind: Size {
    result.has(kind) == any seen: Stamp { basis.has(seen) and has_end(ends, seen, kind) }
  }

  var reached = BitSet()
  for at, part in basis.parts {
    invariant every kind: Size {
      reached.has(kind) == any i in 0..at {
        any seen in basis.parts[i].value { has_end(ends, seen, kind) }
      }
    }

    add_ends(edit reached, part.value, ends)
  }

  reached
}

spec fn has_end(ends: Ends, stamp: Stamp, kind: Size) -> Bool {
  ends.get(stamp) is some(reached) and reached.has(kind)
}

fn add_ends(edit reached: BitSet, stamps: [Stamp], ends: Ends) {
  claim every seen in stamps { ends.has(seen) }
  claim every kind: Size {
    reached.has(kind)
      == ((old reached).has(kind) or any seen in stamps { has_end(ends, seen, kind) })
  }

  for seen in stamps { reached.add_all(ends[seen]) }
}

fn remove_answered(edit reached: BitSet, known: Dataset, about: EditId, kinds: Kinds) {
  claim every kind: Size {
    reached.has(kind) == ((old reached).has(kind) and not is_answered(known, about, kinds, kind))
  }

  if not known.approvals.is_approved(about) { return }
  before = reached.list()
  for at, kind in before {
    invariant every other: Size {
      reached.has(other)
        == ((old reached).has(other)
          and not (before[..at].has(other) and is_answered(known, about, kinds, other)))
    }

    if known.approvals.answers_for(about, kinds.examples[kind]) { reached.remove(kind) }
  }
}

spec fn is_answered(known: Dataset, about: EditId, kinds: Kinds, kind: Size) -> Bool {
  kinds.examples.get(kind) is some(example) and known.approvals.answers_for(about, example)
}

fn links_from(known: Dataset, first: Stamp, kinds: ProofOnly<Kinds>, ends: Ends) -> List<Stamp> {
  proved require kinds.suit(known, first) and ends.has(first)
  proved require every second: Stamp {
    if known.relies_on(first, second) { ends.has(second) }
  }

  proved require every stamp, reached in ends { are_ends_of(known, stamp, kinds, reached) }
  claim every second: Stamp { result.has(second) == begins_chain(known, first, second) }

  unanswered = ends[first]
  prove every second: Stamp {
    if known.relies_on(first, second) {
      ends[second].has_any(unanswered) == begins_chain(known, first, second)
    }
  } by {
    a_shared_kind_makes_a_link(known, kinds, first, second, ends)
  }

  known.basis_of(first).stamps().filter(second => ends[second].has_any(unanswered))
}

proof fn a_shared_kind_makes_a_link(
  known: Dataset,
  kinds: Kinds,
  first: Stamp,
  second: Stamp,
  ends: Ends,
) {
  require kinds.suit(known, first) and known.relies_on(first, second)
  require ends.has(first) and are_ends_of(known, first, kinds, ends[first])
  require ends.has(second) and are_ends_of(known, second, kinds, ends[second])
  claim begins_chain(known, first, second)
    == any kind: Size { ends[first].has(kind) and ends[second].has(kind) }

  prove every last: EditId {
    if leads_to(known, second, last) {
      leads_to(known, first, last) == not known.approvals.answers_for(first.id, last)
    }
  }
}
