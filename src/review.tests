import ./edits { Basis, Time }
import ./moderation
import ./samples { about_bot }
import ./spans { Cutoff, Span }

fn stamp(author: Str, number: Int, time: Int) -> Stamp {
  Stamp { time: Time { clock: time }, id: EditId { author, number } }
}

// bo saw the bot's second edit, and ann saw only bo's. cy saw only the bot's first.
fn history() -> List<Frozen<Edit>> {
  first = stamp("bot", 1, time: 1)
  second = stamp("bot", 2, time: 2)
  bo = stamp("bo", 1, time: 3)
  made: List<(Stamp, List<Stamp>)> = [
    (first, []),
    (second, [first]),
    (bo, [second]),
    (stamp("cy", 1, time: 3), [first]),
    (stamp("ann", 1, time: 4), [bo]),
    (stamp("bot", 3, time: 5), [bo]),
  ]
  made.map(((stamp, basis)) => Frozen.of(Edit {
    stamp,
    facility: "library",
    field: "address",
    new_value: "here",
    basis: Basis { parts: [Frozen.of(basis)] },
  }))
}

fn holding(changes: [Frozen<Edit>], after: Cutoff?) -> Dataset {
  var dataset = Dataset()
  dataset.add_notice(about_bot(1, after.map(number => Span(number))))
  for change in changes { dataset.add_edit(change) }
  dataset
}

fn labels(list: [Listing]) -> List<Text> {
  list.map(listing => {
    "{listing.change.stamp.id.label()} on {listing.reasons.map(id => id.label()).join(" ")}"
  })
}

fn to_review(changes: [Frozen<Edit>], after: Cutoff?) -> List<Text> {
  labels(edits_to_review(holding(changes, after)))
}

fn not_yet_known(changes: [Frozen<Edit>], after: Cutoff?) -> List<Text> {
  dataset = holding(changes, after)
  labels(edits_not_yet_known(dataset, edits_to_review(dataset)))
}

test "reliance is followed through other people's edits, in any order of arrival" {
  changes = if each(false, true) { history() } else { history().reversed() }
  expect to_review(changes, after: 1) == ["ann#1 on bo#1", "bo#1 on bot#2"]
  expect to_review(changes, after: 0) == ["ann#1 on bo#1", "bo#1 on bot#2", "cy#1 on bot#1"]
}

test "narrowing or lifting the notice empties the review list" {
  expect to_review(history(), after: 2) == []
  expect to_review(history(), after: none) == []
}

test "an edit is up for review before the distrusted edit that it relied on has arrived" {
  expect to_review([history()[2]], after: 1) == ["bo#1 on bot#2"]
}

test "an edit that relied on a trusted one is not yet known until that one has arrived" {
  [_, bad, by_bo, _, by_ann, _] = history() else panic("the history has six edits")
  expect to_review([bad, by_ann], after: 1) == []
  expect not_yet_known([bad, by_ann], after: 1) == ["ann#1 on bo#1"]
  expect not_yet_known([bad, by_ann, by_bo], after: 1) == []
  expect to_review([bad, by_ann, by_bo], after: 1) == ["ann#1 on bo#1", "bo#1 on bot#2"]
}

test "a notice that covers no edit yet is in force, and one that was lifted isn't" {
  [_, _, by_bo, _, by_ann, _] = history() else panic("the history has six edits")
  changes = each([by_ann, by_bo], [by_bo, by_ann])
  expect not_yet_known(changes, after: 99) == ["ann#1 on bo#1", "bo#1 on bot#2"]
  expect not_yet_known(changes, after: none) == []
}

test "an approved edit waits for a lacking one, even through one that's listed or distrusted" {
  [first, bad, by_bo, _, by_ann, _] = history() else panic("the history has six edits")
  var dataset = holding([bad, by_bo, by_ann], after: 1)
  approval = moderation.draft_decision(dataset, "lin", by_ann.stamp.id, :approve)
  expect dataset.add_decision(Frozen.of(approval))
  expect labels(edits_to_review(dataset)) == ["bo#1 on bot#2"]
  expect labels(edits_not_yet_known(dataset, edits_to_review(dataset))) == ["ann#1 on bo#1"]

  dataset.add_edit(first)
  expect edits_not_yet_known(dataset, edits_to_review(dataset)) == []
}
