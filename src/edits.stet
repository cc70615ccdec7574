// An edit sets or clears one field of one facility. Once it's made, it never changes.

// Each contributor's edits are numbered 1, 2, 3 and so on.
pub data EditId { author: Text, number: Int }

// A clock's reading, and a count that orders the edits that were made before it moved on.
pub data Time { clock: Int, turn: Size = 0 }

pub Time is Ordered

// Returns the time for an edit that follows this one, where `now` is the node's clock.
pub fn Time.next(self, now: Int) -> Time {
  claim result > self and result.clock == max(now, @clock)

  if now > @clock { Time { clock: now } } else { Time { clock: @clock, turn: @turn + 1 } }
}

// Places an edit in the one order that all nodes agree on.
pub data Stamp { time: Time, id: EditId }

// The edits that an author could see in a facility's record. They're kept in parts that edits can
// share, since a faulty import may give one facility thousands of fields.
pub data Basis { parts: List<Part> = [] }

pub type Part = Frozen<List<Stamp>>

const stamps_per_part = 64

pub data Edit {
  stamp: Stamp,
  facility: Text,
  field: Text,
  new_value: Text?,  // This is none if the edit clears the field.
  basis: Basis = Basis {},
}
  where every part in basis.parts {
    every seen in part.value { seen.time < stamp.time }
  }

pub spec fn Basis.has(self, seen: Stamp) -> Bool {
  any part in @parts { part.has(seen) }
}

pub fn Basis.stamps(self) -> List<Stamp> {
  claim every seen: Stamp { result.has(seen) == @has(seen) }

  @parts.flat_map(part => part.value)
}

// Shares each part of the earlier basis that's still shown, even if a notice has moved it.
pub fn Basis.of(shown: [Frozen<Edit>], earlier: Basis) -> Basis {
  claim every seen: Stamp {
    result.has(seen) == any change in shown { change.stamp == seen }
  }

  starts = Map.of(earlier.parts, part => (part[0].time, part))
  var basis = Basis {}, done = 0
  while done < shown.size {
    // Shared or not, the parts hold the stamps of just the edits that are done.
    invariant every seen: Stamp {
      basis.has(seen) == any i in 0..done { shown[i].stamp == seen }
    }

    part = next_part(shown[done..], starts, earlier)
    done += part.size
    basis.parts.push(part)
  }

  basis
}

// Returns the stamps of the first few edits. `starts` has the earlier parts, by their first times.
fn next_part(rest: [Frozen<Edit>], starts: Map<Time, Part>, earlier: Basis) -> Part {
  require not rest.is_empty()
  claim has_stamps(rest.first_items(result.size), result)

  changes = rest.first_items(stamps_per_part)
  if starts.get(changes[0].stamp.time) is some(part) {
    // The last part takes in new fields until it's full.
    is_last = earlier.parts[earlier.parts.size - 1][0].time == part[0].time
    if has_stamps(if is_last { changes } else { changes.first_items(part.size) }, part) {
      return part
    }
  }

  // A new part stops just before the next edit that begins an earlier part. If it went on, the
  // parts after it would no longer line up with the earlier ones, and couldn't be shared. It always
  // takes the first edit, and `after_first` counts the rest that it takes.
  after_first =
    changes[1..].find_where(change => starts.has(change.stamp.time)) else changes.size - 1
  Frozen.of(changes[..after_first + 1].map(change => change.stamp))
}

fn has_stamps(changes: [Frozen<Edit>], stamps: [Stamp]) -> Bool {
  changes.size == stamps.size and every at, change in changes { change.stamp == stamps[at] }
}

pub fn EditId.label(self) -> Text { "{@author}#{@number}" }

// Nodes that can't reach each other may pick the same time, so the id breaks a tie.
pub fn Stamp.is_before(self, other: Stamp) -> Bool {
  claim if @time != other.time { result == (@time < other.time) }

  (@time, @id.author[..], @id.number) < (other.time, other.id.author[..], other.id.number)
}

// Of two different edits, exactly one is the later, so there's never a choice for a node to make.
pub proof fn stamps_are_totally_ordered(a: Stamp, b: Stamp, c: Stamp) {
  claim a == b or a.is_before(b) or b.is_before(a)
  claim not (a.is_before(b) and b.is_before(a))
  claim if a.is_before(b) and b.is_before(c) { a.is_before(c) }
}

test "the time decides which edit is later, and then the author" {
  ann = EditId { author: "ann", number: 9 }
  bo = EditId { author: "bo", number: 1 }
  time = Time { clock: 2, turn: 1 }
  earlier = each(Time { clock: 1, turn: 9 }, Time { clock: 2 })
  expect Stamp { time: earlier, id: bo }.is_before(Stamp { time, id: ann })
  expect Stamp { time, id: ann }.is_before(Stamp { time, id: bo })
}
