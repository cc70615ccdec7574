// Prints what a node knows. Everything is sorted, so nodes that agree print the same text.
import ./approvals { Decision }
import ./credit { Sources }
import ./dataset { Dataset, shown }
import ./edits { Edit }
import ./layout { Row }
import ./repeats { is_overwritten, is_source }
import ./review { Listing }

pub fn describe(known: Dataset) -> Text {
  to_review = review.edits_to_review(known)
  tables(known, to_review, review.edits_not_yet_known(known, to_review))
}

// Prints the same for a node that has heard everything, without the search for what it lacks.
pub fn describe_settled(known: Dataset) -> Text {
  proved require known.holds_every_basis()
  claim if describe(known) returns text { result == text }

  tables(known, review.edits_to_review(known), not_yet_known: [])
}

// Prints a report's five tables.
fn tables(known: Dataset, to_review: [Listing], not_yet_known: [Listing]) -> Text {
  proved require to_review == review.edits_to_review(known)
  proved require every listing in not_yet_known {
    known.edits.get(listing.change.stamp.id) == listing.change
      and not known.trust.distrusts(listing.change.stamp.id)
  }

  sources = Sources(known)
  table_or_none("Data", ["facility", "field", "edit", "value"], data_rows(known, sources))
    + table_or_none(
      "Notices in force",
      ["contributor", "distrusted after", "moderator"],
      notice_rows(known),
    )
    + table_or_none(
      "Edits to review",
      ["edit", "relied on", "status", "facility", "field", "value"],
      to_review.map(listing => listing_row(known, sources, listing)),
    )
    + table_if_any(
      "Not yet known",
      ["edit", "waiting for", "status", "facility", "field", "value"],
      not_yet_known.map(listing => listing_row(known, sources, listing)),
    )
    + table_if_any("Approvals", ["edit", "moderator"], approval_rows(known))
}

fn table_or_none(title: Str, heading: Row, rows: List<Row>) -> Text {
  if rows.is_empty() { return "{title}: none\n" }

  var text = "{title}:\n"
  for line in layout.lines([heading] + rows) { text.add("  {line}\n") }
  text
}

// Leaves out even the title if there are no rows.
fn table_if_any(title: Str, heading: Row, rows: List<Row>) -> Text {
  if rows.is_empty() { "" } else { table_or_none(title, heading, rows) }
}

// If the field has a value, there's a row for it.
spec fn is_printed(known: Dataset, facility: Text, field: Text, rows: [Row]) -> Bool {
  value = shown(known.records, facility, field)?.new_value else return true
  any row in rows {
    row.size == 4 and row[0] == facility and row[1] == field and row[3] == value
  }
}

// The row names the edit that brought its value in, which wrote exactly that value to that field.
spec fn names_its_source(known: Dataset, row: Row) -> Bool {
  row.size == 4 and any id, source in known.edits {
    row[2] == id.label() and is_source(known, source, row[0], row[1]) and source.new_value == row[3]
  }
}

fn data_rows(known: Dataset, sources: Sources) -> List<Row> {
  proved require sources.are_for(known)
  claim every row in result { names_its_source(known, row) }

  // There's a row for each field that has a value, and no other row.
  claim every row in result { row.size == 4 and known.value(row[0], row[1]) == row[3] }
  claim every facility: Text, field: Text { is_printed(known, facility, field, result) }

  var rows = List<Row>()
  for facility, record in known.records {
    // Without these invariants, the search for this proof only sometimes succeeds.
    invariant every done: Text, field: Text {
      _rest.has(done) or is_printed(known, done, field, rows)
    }

    for field, change in record {
      invariant every done: Text { _rest.has(done) or is_printed(known, facility, done, rows) }

      value = known.value(facility, field) else continue
      source = sources.of(change)
      proof repeats.the_first_to_stand_is_the_source(known, source, facility, field)
      rows.push([facility, field, source.stamp.id.label(), value])
    }
  }

  rows.sort()
  rows
}

fn notice_rows(known: Dataset) -> List<Row> {
  var rows = List<Row>()
  for notice in known.trust.all() {
    span = notice.span else continue
    rows.push([notice.contributor, span.label(), notice.moderator])
  }

  rows.sort()
  rows
}

fn listing_row(known: Dataset, sources: Sources, listing: Listing) -> Row {
  proved require known.edits.get(listing.change.stamp.id) == listing.change
  proved require not known.trust.distrusts(listing.change.stamp.id)
  proved require sources.are_for(known)
  claim result.size == 6
    and result[2] == if repeats.is_current(known, listing.change) { "current" } else { "replaced" }

  // Nobody is told that a value is gone while it still stands, or the other way around.
  claim (result[2] == "replaced") == is_overwritten(known, listing.change)

  change = listing.change
  reasons = listing.reasons.sorted_by(id => (id.author[..], id.number)).map(id => id.label())

  // A listed edit is trusted, so its field shows either it or a later one.
  source = sources.of(known.records[change.facility][change.field])
  proof repeats.edits_are_current_from_the_source_on(known, source, change)
  is_current = not change.stamp.is_before(source.stamp)
  [
    change.stamp.id.label(),
    reasons.join(" "),
    if is_current { "current" } else { "replaced" },
    change.facility,
    change.field,
    change.new_value else "(cleared)",
  ]
}

fn approval_rows(known: Dataset) -> List<Row> {
  standing = known.approvals.all_standing()
  if standing.is_empty() or not known.trust.has_any_in_force() { return [] }

  in_order =
    standing.sorted_by(each => (each.about.author[..], each.about.number, each.id.moderator[..]))
  in_order.map(approval => approval_row(approval))
}

fn approval_row(approval: Decision) -> Row { [approval.about.label(), approval.id.moderator] }
