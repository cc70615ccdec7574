// Finds the edit that brought in each field's value, which is called its source. A repeat gives a
// field the value that the edit before it did, and takes no credit. Distrusted edits play no part.
//
// This is worked out for each report, since an edit that arrives late can fall between two others.
import ./dataset { Dataset, Record, Records }
import ./edits { Edit }

// Only has the fields whose latest edit is a repeat, so that the others cost next to nothing.
pub type Sources { of_repeats: Records }

// Returns the source of a field's value, given the field's latest edit.
pub fn Sources.of(self, latest: Frozen<Edit>) -> read Frozen<Edit> {
  record = @of_repeats.get(latest.facility) else return latest
  record.get(latest.field) else latest
}

pub fn Sources.new(known: Dataset) -> Sources {
  var of_repeats: Records = Map()
  for facility, record in known.records {
    found = sources_of_repeats(known, facility, record)
    if not found.is_empty() { of_repeats[facility] = found }
  }

  Sources { of_repeats }
}

// A field's source is its earliest edit after the last one that gave it another value.
fn sources_of_repeats(known: Dataset, facility: Text, record: Record) -> Record {
  var last_differing: Record = Map(), alike = List<read Frozen<Edit>>()

  // Edits mostly arrive in order, so in these directions the loops seldom replace what they found.
  for change in reverse known.edits_to(facility) {
    if is_at_or_before(change, last_differing) { continue }
    if known.trust.distrusts(change.stamp.id) { continue }
    latest = record[change.field]
    if change.new_value != latest.new_value {
      last_differing[change.field] = change
    } else if change.stamp.is_before(latest.stamp) {
      alike.push(change)
    }
  }

  var found: Record = Map()
  for change in reverse alike {
    if found.get(change.field) is some(other) and other.stamp.is_before(change.stamp) { continue }
    if not is_at_or_before(change, last_differing) { found[change.field] = change }
  }

  found
}

fn is_at_or_before(change: Edit, others: Record) -> Bool {
  others.get(change.field) is some(other) and not other.stamp.is_before(change.stamp)
}
