// Says what a repeat is, for the claims on the report to use, and proves what follows from that.
// The command doesn't use it.
import ./dataset { Dataset, has_heard_the_same, is_same_work, shown, trusted_edit }
import ./edits { Edit, EditId }

// The node holds and trusts the edit, which was made to this field.
pub spec fn is_in_field(known: Dataset, change: Frozen<Edit>, facility: Text, field: Text) -> Bool {
  trusted_edit(known, change.stamp.id) == change
    and change.facility == facility
    and change.field == field
}

spec fn precedes(known: Dataset, earlier: Frozen<Edit>, later: Frozen<Edit>) -> Bool {
  is_in_field(known, earlier, later.facility, later.field)
    and is_in_field(known, later, later.facility, later.field)
    and earlier.stamp.is_before(later.stamp)
}

spec fn edit_before(known: Dataset, change: Frozen<Edit>) -> Frozen<Edit>? {
  opaque

  claim if result is some(before) { precedes(known, before, change) }
  claim every _, other in known.edits {
    if precedes(known, other, change) {
      result is some(before) and not before.stamp.is_before(other.stamp)
    }
  }

  known.edits.values()
    .filter(other => precedes(known, other, change))
    .max_by(each => (each.stamp.time, each.stamp.id.author[..], each.stamp.id.number))
}

spec fn is_repeat(known: Dataset, change: Frozen<Edit>) -> Bool {
  edit_before(known, change) is some(before) and before.new_value == change.new_value
}

// Only repeats have followed it in its field.
pub spec fn is_current(known: Dataset, change: Frozen<Edit>) -> Bool {
  opaque

  every _, later in known.edits {
    if precedes(known, change, later) { is_repeat(known, later) }
  }
}

// It's the field's latest trusted edit that isn't a repeat.
pub spec fn is_source(known: Dataset, change: Frozen<Edit>, facility: Text, field: Text) -> Bool {
  is_in_field(known, change, facility, field)
    and not is_repeat(known, change)
    and is_current(known, change)
}

// A later trusted edit gave its field another value.
pub spec fn is_overwritten(known: Dataset, change: Frozen<Edit>) -> Bool {
  any _, later in known.edits {
    precedes(known, change, later) and later.new_value != change.new_value
  }
}

// It's the earliest edit in the field whose value has stood ever since.
pub spec fn is_first_to_stand(
  known: Dataset,
  change: Frozen<Edit>,
  facility: Text,
  field: Text,
) -> Bool {
  opaque

  is_in_field(known, change, facility, field)
    and not is_overwritten(known, change)
    and every _, earlier in known.edits {
      if precedes(known, earlier, change) { is_overwritten(known, earlier) }
    }
}

// An edit is current just while its value has stood ever since.
proof fn repeats_change_nothing(known: Dataset, change: Frozen<Edit>) {
  claim is_current(known, change) == not is_overwritten(known, change)

  // The first edit to give another value isn't a repeat.
  spec differing = known.edits.values()
    .filter(later => precedes(known, change, later) and later.new_value != change.new_value)
  if earliest_of(differing) is some(first) {
    prove precedes(known, change, first) and not is_repeat(known, first)
  } else {
    prove not is_overwritten(known, change)
    prove every _, later in known.edits {
      if precedes(known, change, later) { is_repeat(known, later) }
    }
  }
}

spec fn earliest_of(changes: [Frozen<Edit>]) -> Frozen<Edit>? {
  opaque

  claim if result is some(first) {
    changes.has(first) and every other in changes { not other.stamp.is_before(first.stamp) }
  } else {
    changes.is_empty()
  }

  changes.min_by(each => (each.stamp.time, each.stamp.id.author[..], each.stamp.id.number))
}

pub proof fn the_first_to_stand_is_the_source(
  known: Dataset,
  first: Frozen<Edit>,
  facility: Text,
  field: Text,
) {
  require is_first_to_stand(known, first, facility, field)
  claim is_source(known, first, facility, field)

  // It wrote just the value that the field has.
  claim shown(known.records, facility, field) is some(latest)
    and latest.new_value == first.new_value

  repeats_change_nothing(known, first)
}

pub proof fn edits_are_current_from_the_source_on(
  known: Dataset,
  first: Frozen<Edit>,
  change: Frozen<Edit>,
) {
  require trusted_edit(known, change.stamp.id) == change
  require is_first_to_stand(known, first, change.facility, change.field)
  claim is_current(known, change) == not change.stamp.is_before(first.stamp)
  claim is_overwritten(known, change) == change.stamp.is_before(first.stamp)

  repeats_change_nothing(known, change)
}

// Like the values, the credit depends on the trusted edits alone. So a distrusted edit can neither
// take it nor move it, and nodes that have heard the same name the same edit.
pub proof fn only_trusted_edits_decide_the_credit(
  a: Dataset,
  in_a: Frozen<Edit>,
  b: Dataset,
  in_b: Frozen<Edit>,
) {
  require has_heard_the_same(a, b)
    or every id: EditId { is_same_work(trusted_edit(a, id), trusted_edit(b, id)) }
  require is_source(a, in_a, in_a.facility, in_a.field),
    is_source(b, in_b, in_a.facility, in_a.field)
  claim in_a.stamp.id == in_b.stamp.id

  prove every id: EditId { is_same_work(trusted_edit(a, id), trusted_edit(b, id)) }

  neither_source_is_earlier(a, in_a, b, in_b)
  neither_source_is_earlier(b, in_b, a, in_a)
}

proof fn neither_source_is_earlier(a: Dataset, in_a: Frozen<Edit>, b: Dataset, in_b: Frozen<Edit>) {
  require every id: EditId { is_same_work(trusted_edit(a, id), trusted_edit(b, id)) }
  require is_source(a, in_a, in_a.facility, in_a.field),
    is_source(b, in_b, in_a.facility, in_a.field)
  claim not in_a.stamp.is_before(in_b.stamp)

  // Otherwise, either the later source or the edit before it would have changed the value.
  repeats_change_nothing(a, in_a)
  prove is_same_work(trusted_edit(a, in_b.stamp.id), in_b)
  prove is_same_work(in_a, trusted_edit(b, in_a.stamp.id))
  if edit_before(b, in_b) is some(before) {
    prove is_same_work(trusted_edit(a, before.stamp.id), before)
  }
}
