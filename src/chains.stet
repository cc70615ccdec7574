// A chain leads from an edit to a distrusted one, each edit relying directly on the next. This
// finds the chains that are still unanswered from an edit that was approved. It only looks at what
// approved edits were built on.
import bitset { BitSet }
import ./dataset { Dataset }
import ./edits { EditId, Stamp }

// The first edit is the other or was built on it, through edits that the node holds, and no
// approval on the way answers for it.
pub spec fn leads_to(known: Dataset, stamp: Stamp, last: EditId) -> Bool {
  decreases (stamp.time.clock - Int.min_value(), stamp.time.turn)

  not known.approvals.answers_for(stamp.id, last)
    and (stamp.id == last
      or any seen: Stamp { known.relies_on(stamp, seen) and leads_to(known, seen, last) })
}

// An unanswered chain begins with these two, and the node holds all of it but perhaps the last
// edit.
pub spec fn begins_chain(known: Dataset, first: Stamp, second: Stamp) -> Bool {
  known.relies_on(first, second) and any last: EditId {
    known.trust.distrusts(last)
      and not known.approvals.answers_for(first.id, last)
      and leads_to(known, second, last)
  }
}

// The second edits of each edit's unanswered chains.
pub type Links = Map<Stamp, List<Stamp>>

// Returns the links of each approved edit that the node holds.
pub fn unanswered_links(known: Dataset) -> Links {
  // An edit only relies on its own facility, so each has few kinds if it's taken alone.
  var links = Links()
  for _, changes in known.approved_edits().group_by(change => change.facility) {
    approved = changes.map(change => change.stamp)
    ends = chain_ends(known, foundations(known, approved))
    for first in approved { links[first] = links_from(known, first, ends) }
  }

  links
}

// Returns these edits, and all that they relied on, directly or through others that the node holds.
pub fn foundations(known: Dataset, stamps: [Stamp]) -> Set<Stamp> {
  var found = Set.of(stamps), done = 0
  while done < found.size {
    basis = known.basis_of(found.key_at(done))
    for part in basis.parts { found.extend(part.value) }
    done += 1
  }

  found
}

// Distrusted edits are of one kind if each approval answers for all of them or for none. Following
// the kinds keeps a long run of bad edits from costing the square of its length.
data Kinds {
  by_edit: Map<EditId, Size> = Map(),
  examples: List<EditId> = [],  // An edit of each kind.
}

fn Kinds.among(known: Dataset, stamps: [Stamp]) -> Kinds {
  coverages = known.approvals.coverages(stamps.map(stamp => stamp.id))
  distrusted = stamps.filter(stamp => known.trust.distrusts(stamp.id)).map(stamp => stamp.id)
  var kinds = Kinds {}
  for _, alike in distrusted.group_by(id => coverages.map(covered => covered.has(id))) {
    for id in alike { kinds.by_edit[id] = kinds.examples.size }
    kinds.examples.push(alike[0])
  }

  kinds
}

// The kinds of the distrusted edits that each edit leads to.
type Ends = Map<Stamp, BitSet>

fn chain_ends(known: Dataset, stamps: Set<Stamp>) -> Ends {
  oldest_first = stamps.keys().sorted_by(stamp => stamp.time)
  kinds = Kinds.among(known, oldest_first)
  var ends = Ends()
  for stamp in oldest_first { ends[stamp] = ends_from(known, stamp, kinds, ends) }
  ends
}

fn ends_from(known: Dataset, stamp: Stamp, kinds: Kinds, earlier: Ends) -> BitSet {
  var reached = BitSet()
  for part in known.basis_of(stamp).parts {
    for seen in part.value { reached.add_all(earlier[seen]) }
  }

  if kinds.by_edit.get(stamp.id) is some(own) { reached.add(own) }
  if not known.approvals.is_approved(stamp.id) { return reached }

  BitSet.of(
    reached.list().filter(kind => not known.approvals.answers_for(stamp.id, kinds.examples[kind]))
  )
}

fn links_from(known: Dataset, first: Stamp, ends: Ends) -> List<Stamp> {
  unanswered = ends[first]
  known.basis_of(first).stamps().filter(second => ends[second].has_any(unanswered))
}
