// A node's summary, and how far each of its peers is known to have caught up with that. A peer
// never forgets, so a comparison only has to go through what has changed since an earlier one.
// gossip.stet follows one exchange from ask to answer.
import ./entries { Entry, Topic }
import ./summary { Comparison, Summary }

// The peer's summary at `their_version` lacked nothing in the topics that are unchanged here since
// `caught_up_through`, which is a version of this ledger's own summary.
data Bookmark { their_version: Size, caught_up_through: Size }

// A summary may arrive after a few newer ones, and needs a bookmark that's no newer than itself.
const bookmarks_per_peer = 5

pub type Ledger { pub readonly summary: Summary, bookmarks: Map<Int, List<Bookmark>> }
  claim every _, marks in @bookmarks {
    every mark in marks { mark.caught_up_through <= @summary.version }
  }

// A bookmark says that the peer has this entry, so a comparison may pass over it.
pub spec fn Ledger.assumes(self, peer: Int, topic: Topic, number: Int) -> Bool {
  opaque

  @bookmarks.get(peer) is some(marks) and any mark in marks {
    @summary.has_unchanged_since(topic, number, mark.caught_up_through)
  }
}

pub fn Ledger.new() -> Ledger {
  claim every topic: Topic, number: Int { result.summary.has(topic, number) == (number < 1) }
  claim every peer: Int, topic: Topic, number: Int { not result.assumes(peer, topic, number) }

  Ledger { summary: Summary(), bookmarks: Map() }
}

pub fn Ledger.record(edit self, entry: Entry) {
  proved require @summary.can_take(entry)
  claim @summary.follows(old @summary, entry)
  claim every peer: Int, topic: Topic, number: Int {
    if @assumes(peer, topic, number) { (old self).assumes(peer, topic, number) }
  }

  @summary.record(entry)
}

// The topics cover all that the peer lacks, and the ledger only came to assume what the peer said.
pub spec fn Ledger.is_compared(
  self,
  before: Ledger,
  peer: Int,
  theirs: Summary,
  topics: [Topic],
) -> Bool {
  identical(@summary, before.summary)
    and (every topic: Topic, number: Int {
      if @summary.has(topic, number) and not theirs.has(topic, number) {
        topics.has(topic) or before.assumes(peer, topic, number)
      }
    })
    and every other: Int, topic: Topic, number: Int {
      if @assumes(other, topic, number) {
        before.assumes(other, topic, number) or (other == peer and theirs.has(topic, number))
      }
    }
}

// Returns the topics in which the peer lacks something, oldest first.
pub fn Ledger.compare(edit self, peer: Int, theirs: Summary) -> List<Topic> {
  claim @is_compared(old self, peer, theirs, result)

  // Among thousands of nodes, the bookmarks could otherwise take more room than the entries.
  if @bookmarks.size >= @summary.version and not @bookmarks.has(peer) {
    return @summary.compare(theirs, since: 0).lacking
  }

  edit marks = @bookmarks.get_or_insert(peer, [])
  since = marks.last_where(mark => mark.their_version <= theirs.version)?.caught_up_through else 0
  Comparison { lacking, caught_up_through } = @summary.compare(theirs, since)

  marks.retain(mark => mark.their_version != theirs.version)
  if marks.size == bookmarks_per_peer { _ = marks.remove(0) }
  marks.push(Bookmark { their_version: theirs.version, caught_up_through })
  lacking
}
