import ./spans { Span }

const checked = EditId { author: "ann", number: 1 }

fn by(moderator: Str, number: Int, about_bot: Span?) -> Frozen<Decision> {
  answers_for = about_bot.map(span => {
    var covered = Coverage()
    covered.set("bot", [span])
    Frozen.of(covered)
  })

  Frozen.of(Decision { id: DecisionId { moderator, number }, about: checked, answers_for })
}

fn hearing(decisions: [Frozen<Decision>]) -> Approvals {
  var heard = Approvals()
  for decision in decisions { _ = heard.hear(decision) }
  heard
}

// Returns which of the bot's first four edits are answered for after these decisions.
fn answered(decisions: [Frozen<Decision>]) -> List<Int> {
  heard = hearing(decisions)
  [1, 2, 3, 4].filter(number => heard.answers_for(checked, EditId { author: "bot", number }))
}

test "a moderator's last decision counts, in whichever order they arrive" {
  approved = by("lin", 1, Span(0, through: 2))
  again = by("lin", 2, Span(2))
  reopened = by("lin", 3, none)
  expect answered([approved]) == [1, 2]
  expect answered([approved, again]) == [3, 4]
  expect answered([again, approved]) == [3, 4]
  expect answered([approved, reopened, again, approved]) == []
}

test "each moderator has their own approval of an edit" {
  both: List<Frozen<Decision>> = [by("lin", 1, Span(0, through: 1)), by("wu", 1, Span(3))]
  expect answered(both) == [1, 4]
  expect answered(both + [by("lin", 2, none)]) == [4]
}

test "a moderator's next number follows their highest, before and after a gap is filled" {
  with_gap: List<Frozen<Decision>> = [by("lin", 4, none), by("lin", 3, none), by("lin", 1, none)]
  expect hearing(with_gap).next_id("lin").number == 5
  expect hearing(with_gap + [by("lin", 2, none)]).next_id("lin").number == 5
}
