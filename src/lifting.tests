import ./spans { Span }

fn library(field: Str, text: Str) -> Proposal {
  Proposal { facility: "library", field, new_value: text }
}

test "work that's done under a notice has another basis, and lifting still restores the data" {
  var twins = Twins()
  twins.write("bot", library("hours", "never"), now: 9)
  twins.moderate("lin", "bot", :distrust(Span(0)))
  twins.write("ann", library("phone", "02-1234"), now: 1)
  twins.reboot(is_moderated: true)
  twins.moderate("lin", "bot", :lift)

  lifted = twins.moderated.replica.dataset
  untouched = twins.untouched.replica.dataset
  by_ann = EditId { author: "ann", number: 1 }
  expect lifted.edits[by_ann].basis.stamps().is_empty()
    and untouched.edits[by_ann].basis.stamps().size == 1
  for known in [lifted, untouched] {
    expect known.value("library", "hours") == "never"
    expect known.value("library", "phone") == "02-1234"
  }
}
