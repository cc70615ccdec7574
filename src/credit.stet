// Finds the edit that brought in each field's value, which is called its source. A repeat gives a
// field the value that the edit before it did, and takes no credit. Distrusted edits play no part.
//
// This is worked out for each report, since an edit that arrives late can fall between two others.
import ./dataset { Dataset, Record, Records, shown }
import ./edits { Edit }
import ./repeats { is_first_to_stand, is_in_field }

// Only has the fields whose latest edit is a repeat, so that the others cost next to nothing.
pub type Sources { of_repeats: Records }

// Returns the source of a field's value, given the field's latest edit.
pub fn Sources.of(self, latest: Frozen<Edit>) -> read Frozen<Edit> {
  record = @of_repeats.get(latest.facility) else return latest
  record.get(latest.field) else latest
}

pub spec fn Sources.are_for(self, known: Dataset) -> Bool {
  opaque

  every facility, record in known.records {
    every field, latest in record { is_first_to_stand(known, @of(latest), facility, field) }
  }
}

pub fn Sources.new(known: Dataset) -> Sources {
  claim result.are_for(known)

  var of_repeats: Records = Map()
  for facility, record in known.records {
    invariant every done, _ in of_repeats { not _rest.has(done) }
    invariant every done, fields in known.records {
      _rest.has(done) or every field, latest in fields {
        is_first_to_stand(known, shown(of_repeats, done, field) else latest, done, field)
      }
    }

    found = sources_of_repeats(known, facility, record)
    if not found.is_empty() { of_repeats[facility] = found }
  }

  Sources { of_repeats }
}

// A field's source is its earliest edit after the last one that gave it another value.
fn sources_of_repeats(known: Dataset, facility: Text, record: Record) -> Record {
  proved require identical(known.records.get(facility), record)
  claim every field, latest in record {
    is_first_to_stand(known, result.get(field) else latest, facility, field)
  }

  var last_differing: Record = Map(), alike = List<read Frozen<Edit>>()

  // Edits mostly arrive in order, so in these directions the loops seldom replace what they found.
  changes = known.edits_to(facility)
  for at, change in reverse changes {
    invariant every field, other in last_differing {
      is_in_field(known, other, facility, field) and other.new_value != record[field].new_value
    }

    invariant every other in alike {
      is_in_field(known, other, facility, other.field)
        and other.new_value == record[other.field].new_value
    }

    invariant every i in at..changes.size {
      known.trust.distrusts(changes[i].stamp.id)
        or is_at_or_before(changes[i], last_differing)
        or alike.has(changes[i])
        or record.get(changes[i].field) == changes[i]
    }

    if is_at_or_before(change, last_differing) { continue }
    if known.trust.distrusts(change.stamp.id) { continue }
    latest = record[change.field]
    if change.new_value != latest.new_value {
      last_differing[change.field] = change
    } else if change.stamp.is_before(latest.stamp) {
      alike.push(change)
    }
  }

  // Each trusted edit has been overwritten, or has the field's value and may be its source.
  prove every _, change in known.edits {
    if is_in_field(known, change, facility, change.field) {
      is_at_or_before(change, last_differing)
        or alike.has(change)
        or record.get(change.field) == change
    }
  }

  var found: Record = Map()
  for at, change in reverse alike {
    invariant every field, first in found {
      is_in_field(known, first, facility, field) and not is_at_or_before(first, last_differing)
    }

    invariant every i in at..alike.size {
      is_at_or_before(alike[i], last_differing)
        or (found.get(alike[i].field) is some(first) and not alike[i].stamp.is_before(first.stamp))
    }

    if found.get(change.field) is some(other) and other.stamp.is_before(change.stamp) { continue }
    if not is_at_or_before(change, last_differing) { found[change.field] = change }
  }

  found
}

fn is_at_or_before(change: Edit, others: Record) -> Bool {
  others.get(change.field) is some(other) and not other.stamp.is_before(change.stamp)
}
