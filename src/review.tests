import ./edits { Basis, Time }
import ./moderation
import ./samples { about_bot }
import ./spans { Cutoff, Span }

fn stamp(author: Str, number: Int, time: Int) -> Stamp {
  Stamp { time: Time { clock: time }, id: EditId { author, number } }
}

// bo saw the bot's second edit, and ann saw only bo's. cy saw only the bot's first.
fn history() -> List<Frozen<Edit>> {
  first = stamp("bot", 1, time: 1)
  second = stamp("bot", 2, time: 2)
  bo = stamp("bo", 1, time: 3)
  made: List<(Stamp, List<Stamp>)> = [
    (first, []),
    (second, [first]),
    (bo, [second]),
    (stamp("cy", 1, time: 3), [first]),
    (stamp("ann", 1, time: 4), [bo]),
    (stamp("bot", 3, time: 5), [bo]),
  ]
  made.map(((stamp, basis)) => Frozen.of(Edit {
    stamp,
    facility: "library",
    field: "address",
    new_value: "here",
    basis: Basis { parts: [Frozen.of(basis)] },
  }))
}

fn holding(changes: [Frozen<Edit>], after: Cutoff?) -> Dataset {
  var dataset = Dataset()
  dataset.add_notice(about_bot(1, after.map(number => Span(number))))
  for change in changes { dataset.add_edit(change) }
  dataset
}

fn labels(list: [Flag]) -> List<Text> {
  list.map(flag => {
    "{flag.change.stamp.id.label()} on {flag.relied_on.map(id => id.label()).join(" ")}"
  })
}

fn listed(changes: [Frozen<Edit>], after: Cutoff?) -> List<Text> {
  labels(flags(holding(changes, after)))
}

fn waiting(changes: [Frozen<Edit>], after: Cutoff?) -> List<Text> {
  dataset = holding(changes, after)
  labels(not_yet_known(dataset, flags(dataset)))
}

test "reliance is followed through other people's edits, in any order of arrival" {
  changes = if each(false, true) { history() } else { history().reversed() }
  expect listed(changes, after: 1) == ["ann#1 on bo#1", "bo#1 on bot#2"]
  expect listed(changes, after: 0) == ["ann#1 on bo#1", "bo#1 on bot#2", "cy#1 on bot#1"]
}

test "narrowing or lifting the notice clears the flags" {
  expect listed(history(), after: 2) == []
  expect listed(history(), after: none) == []
}

test "an edit is flagged before the distrusted edit that it relied on has arrived" {
  expect listed([history()[2]], after: 1) == ["bo#1 on bot#2"]
}

test "an edit that relied on a trusted one is not yet known until that one has arrived" {
  [_, bad, by_bo, _, by_ann, _] = history() else panic("the history has six edits")
  expect listed([bad, by_ann], after: 1) == []
  expect waiting([bad, by_ann], after: 1) == ["ann#1 on bo#1"]
  expect waiting([bad, by_ann, by_bo], after: 1) == []
  expect listed([bad, by_ann, by_bo], after: 1) == ["ann#1 on bo#1", "bo#1 on bot#2"]
}

test "a notice that covers no edit yet is in force, and one that was lifted isn't" {
  [_, _, by_bo, _, by_ann, _] = history() else panic("the history has six edits")
  changes = each([by_ann, by_bo], [by_bo, by_ann])
  expect waiting(changes, after: 99) == ["ann#1 on bo#1", "bo#1 on bot#2"]
  expect waiting(changes, after: none) == []
}

test "an approved edit waits for a lacking one, even through one that's listed or distrusted" {
  [first, bad, by_bo, _, by_ann, _] = history() else panic("the history has six edits")
  var dataset = holding([bad, by_bo, by_ann], after: 1)
  approval = moderation.draft_decision(dataset, "lin", by_ann.stamp.id, :approve)
  expect dataset.add_decision(Frozen.of(approval))
  expect labels(flags(dataset)) == ["bo#1 on bot#2"]
  expect labels(not_yet_known(dataset, flags(dataset))) == ["ann#1 on bo#1"]

  dataset.add_edit(first)
  expect not_yet_known(dataset, flags(dataset)) == []
}
