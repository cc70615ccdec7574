// What one node knows, and the records that follow from it. Edits are only ever added, and a notice
// only changes which of them show, so a rollback can always be undone.
import ./approvals { Approvals, Decision, DecisionId }
import ./edits { Basis, Edit, EditId, Stamp }
import ./spans { Span }
import ./trust { Notice, Trust }

pub type Edits = Map<EditId, Frozen<Edit>>

// The edit that decides each of a facility's fields.
pub type Record = Map<Text, Frozen<Edit>>
pub type Records = Map<Text, Record>

type Index = Map<Text, List<Frozen<Edit>>>

pub type Dataset {
  pub readonly edits: Edits,
  pub readonly trust: Trust,
  pub readonly approvals: Approvals,
  pub readonly records: Records,
  // With these, a notice only has to redo the facilities that it affects.
  by_author: Index = Map(),
  by_facility: Index = Map(),
}
  claim every id, change in @edits { change.stamp.id == id }
  claim shows_only_trusted_edits(@records, @edits, @trust)
  claim every id, change in @edits { @trust.distrusts(id) or is_as_new_as(@records, change) }
  claim every id, change in @edits {
    is_filed(@by_author, id.author, change) and is_filed(@by_facility, change.facility, change)
  }
  claim every facility, changes in @by_facility {
    every change in changes {
      @edits.get(change.stamp.id) == change and change.facility == facility
    }
  }

spec fn is_filed(index: Index, key: Text, change: Frozen<Edit>) -> Bool {
  index.get(key) is some(changes) and changes.has(change)
}

pub spec fn shown(records: Records, facility: Text, field: Text) -> Frozen<Edit>? {
  record = try records.get(facility)
  record.get(field)
}

// Whatever a field shows is a trusted edit that was made to that field.
spec fn shows_only_trusted_edits(records: Records, held: Edits, notices: Trust) -> Bool {
  every facility, record in records {
    every field, change in record {
      held.get(change.stamp.id) == change
        and change.facility == facility
        and change.field == field
        and not notices.distrusts(change.stamp.id)
    }
  }
}

// The edit's field shows that edit or a later one.
spec fn is_as_new_as(records: Records, change: Edit) -> Bool {
  shown(records, change.facility, change.field) is some(latest)
    and not latest.stamp.is_before(change.stamp)
}

pub fn Dataset.new() -> Dataset {
  claim result.edits.is_empty()

  Dataset { edits: Map(), trust: Trust(), approvals: Approvals(), records: Map() }
}

pub fn Dataset.add_edit(edit self, change: Frozen<Edit>) {
  // The edit is kept even if it's distrusted, and it displaces no other.
  claim @edits.get(change.stamp.id) == ((old @edits).get(change.stamp.id) else change)
  claim every id: EditId {
    id == change.stamp.id or @edits.get(id) == (old @edits).get(id)
  }

  claim identical(@trust, old @trust)
  claim if @trust.distrusts(change.stamp.id) { identical(@records, old @records) }

  if @edits.has(change.stamp.id) { return }
  @edits[change.stamp.id] = change
  @by_author.get_or_insert(change.stamp.id.author, []).push(change)
  @by_facility.get_or_insert(change.facility, []).push(change)
  if not @trust.distrusts(change.stamp.id) { show_if_latest(edit @records, change) }
}

pub fn Dataset.add_notice(edit self, notice: Notice) {
  // No notice erases an edit.
  claim identical(@edits, old @edits)
  claim if (old @trust).is_news(notice) {
    @trust.notice(notice.moderator, notice.contributor) == notice
  } else {
    identical(self, old self)
  }

  if not @trust.is_news(notice) { return }
  affected = @facilities_affected_by(notice)
  @trust.hear(notice)
  prove every id, change in @edits {
    affected.has(change.facility) or @trust.distrusts(id) == (old @trust).distrusts(id)
  }

  remove_records(edit @records, affected)
  changes = affected.keys().flat_map(facility => @by_facility[facility])
  prove shows_only_trusted_edits(@records, @edits, @trust)
  prove every change in changes { @edits.get(change.stamp.id) == change }
  show_trusted(edit @records, changes, @trust)
}

// Returns false for a decision that's already held.
pub fn Dataset.add_decision(edit self, decision: Frozen<Decision>) -> Bool {
  // Approvals only change the lists.
  claim identical(@edits, old @edits) and identical(@trust, old @trust)
  claim identical(@records, old @records)

  @approvals.hear(decision)
}

// Returns the facilities with an edit that's in just one of the notice's old and new spans.
fn Dataset.facilities_affected_by(self, notice: Notice) -> Set<Text> {
  claim every id, change in @edits {
    if id.author == notice.contributor and not result.has(change.facility) {
      covers(notice.span, id)
        == covers(@trust.notice(notice.moderator, notice.contributor)?.span, id)
    }
  }

  changes = @by_author.get(notice.contributor) else return Set()
  before = @trust.notice(notice.moderator, notice.contributor)?.span
  between = changes.filter(
    change => covers(before, change.stamp.id) != covers(notice.span, change.stamp.id)
  )
  prove every id, change in @edits {
    if id.author == notice.contributor { changes.has(change) }
  }

  Set.of(between.map(change => change.facility))
}

fn covers(span: Span?, id: EditId) -> Bool { span is some(numbers) and numbers.has(id.number) }

fn remove_records(edit records: Records, facilities: Set<Text>) {
  claim every facility, record in records {
    not facilities.has(facility) and identical((old records).get(facility), record)
  }

  claim every facility: Text, field: Text {
    shown(records, facility, field)
      == if facilities.has(facility) { none } else { shown(old records, facility, field) }
  }

  for facility in facilities { _ = records.swap_remove(facility) }
}

fn show_trusted(edit records: Records, changes: [Frozen<Edit>], notices: Trust) {
  claim every change in changes {
    notices.distrusts(change.stamp.id) or is_as_new_as(records, change)
  }

  // A field only ever moves on, to one of these edits that's trusted.
  claim every facility: Text, field: Text {
    if shown(old records, facility, field) is some(before) {
      shown(records, facility, field) is some(after) and not after.stamp.is_before(before.stamp)
    }
  }

  claim every facility, record in records {
    every field, change in record {
      shown(old records, facility, field) == change
        or (changes.has(change)
          and change.facility == facility
          and change.field == field
          and not notices.distrusts(change.stamp.id))
    }
  }

  for change in changes {
    if not notices.distrusts(change.stamp.id) { show_if_latest(edit records, change) }
  }
}

fn show_if_latest(edit records: Records, change: Frozen<Edit>) {
  edit record = records.get_or_insert(change.facility, Map())
  if record.get(change.field) is some(current) and not current.stamp.is_before(change.stamp) {
    return
  }

  record[change.field] = change
}

// Returns the edits to this facility in the order that they were added, trusted or not.
pub fn Dataset.edits_to(self, facility: Str) -> [Frozen<Edit>] {
  claim every change: Frozen<Edit> {
    result.has(change) == (@edits.get(change.stamp.id) == change and change.facility == facility)
  }

  @by_facility.get(facility) else []
}

// Returns none if no trusted edit has set the field, or if the latest one cleared it.
pub fn Dataset.value(self, facility: Str, field: Str) -> Text? {
  claim result == shown(@records, facility, field)?.new_value

  record = try @records.get(facility)
  change = try record.get(field)
  change.new_value
}

// It holds the first edit, which relied directly on the second.
pub spec fn Dataset.relies_on(self, stamp: Stamp, seen: Stamp) -> Bool {
  claim if result { seen.time < stamp.time }

  @edits.get(stamp.id) is some(change) and change.stamp == stamp and change.basis.has(seen)
}

// Returns an empty basis for an edit that the node lacks.
pub fn Dataset.basis_of(self, stamp: Stamp) -> Basis {
  claim every seen: Stamp { result.has(seen) == @relies_on(stamp, seen) }

  if @edits.get(stamp.id) is some(change) and change.stamp == stamp {
    change.basis
  } else {
    Basis {}
  }
}

// Returns the edits that it holds which have a standing approval.
pub fn Dataset.approved_edits(self) -> List<Frozen<Edit>> {
  claim every id, change in @edits { result.has(change) == @approvals.is_approved(id) }

  @approvals.approved().filter(id => @edits.has(id)).map(id => @edits[id])
}

// It lacks nothing that one of its edits relied on.
pub spec fn Dataset.holds_every_basis(self) -> Bool {
  every _, change in @edits {
    every seen: Stamp {
      if change.basis.has(seen) { @edits.has(seen.id) }
    }
  }
}

pub spec fn trusted_edit(dataset: Dataset, id: EditId) -> Frozen<Edit>? {
  if dataset.trust.distrusts(id) { none } else { dataset.edits.get(id) }
}

// The data depends on the trusted edits alone. A distrusted edit has no effect, and nor does the
// order in which a node heard things, or what an edit's author had seen.
pub proof fn only_trusted_edits_matter(a: Dataset, b: Dataset, facility: Text, field: Text) {
  require every id: EditId { is_same_work(trusted_edit(a, id), trusted_edit(b, id)) }
  claim is_same_work(shown(a.records, facility, field), shown(b.records, facility, field))
  claim if every id: EditId { trusted_edit(a, id) == trusted_edit(b, id) } {
    shown(a.records, facility, field) == shown(b.records, facility, field)
  }

  claim a.value(facility, field) == b.value(facility, field)

  // Whichever edit one of them shows, the other holds and trusts, and so shows nothing older.
  if shown(a.records, facility, field) is some(in_a) {
    prove trusted_edit(a, in_a.stamp.id) == in_a
    prove trusted_edit(b, in_a.stamp.id) is some(twin) and is_as_new_as(b.records, twin)
  }

  if shown(b.records, facility, field) is some(in_b) {
    prove trusted_edit(b, in_b.stamp.id) == in_b
    prove trusted_edit(a, in_b.stamp.id) is some(twin) and is_as_new_as(a.records, twin)
  }
}

// The two hold the same edits, bases included, the same decisions, and the same revision of every
// notice.
pub spec fn has_heard_the_same(a: Dataset, b: Dataset) -> Bool {
  (every id: EditId { a.edits.get(id) == b.edits.get(id) })
    and (every id: DecisionId {
      a.approvals.decisions.get(id) == b.approvals.decisions.get(id)
    })
    and every moderator: Text, contributor: Text {
      a.trust.notice(moderator, contributor) == b.trust.notice(moderator, contributor)
    }
}

// The two are one piece of work, though their author may have seen different things beside it.
pub spec fn is_same_work(a: Frozen<Edit>?, b: Frozen<Edit>?) -> Bool {
  one = a else return b is none
  other = b else return false
  one.stamp == other.stamp
    and one.facility == other.facility
    and one.field == other.field
    and one.new_value == other.new_value
}

pub spec fn has_the_same_work(a: Dataset, b: Dataset) -> Bool {
  every id: EditId { is_same_work(a.edits.get(id), b.edits.get(id)) }
}

// Once every notice is lifted, a node shows the same data as one that never heard of any. An edit
// that was made under a notice may have another basis in each of them.
pub proof fn lifting_restores_the_data(
  lifted: Dataset,
  untouched: Dataset,
  facility: Text,
  field: Text,
) {
  require has_the_same_work(lifted, untouched)
  require lifted.trust.has_none_in_force() and untouched.trust.has_none_in_force()
  claim lifted.value(facility, field) == untouched.value(facility, field)

  only_trusted_edits_matter(lifted, untouched, facility, field)
}
