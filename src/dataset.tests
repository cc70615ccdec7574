import ./samples { about_bot, hours_edit }

test "a field falls back to its latest trusted value, and returns as the notice is undone" {
  var dataset = Dataset()
  dataset.add_edit(hours_edit("bot", 1, time: 1, "9-17"))
  dataset.add_edit(hours_edit("ann", 1, time: 2, "9-21"))
  dataset.add_edit(hours_edit("bot", 2, time: 3, "9-22"))
  dataset.add_edit(hours_edit("bot", 3, time: 4, none))
  expect dataset.value("library", "hours") is none

  dataset.add_notice(about_bot(1, Span(1)))
  expect dataset.value("library", "hours") == "9-21"
  dataset.add_notice(about_bot(2, Span(2)))
  expect dataset.value("library", "hours") == "9-22"
  dataset.add_notice(about_bot(3, none))
  expect dataset.value("library", "hours") is none
}

test "an edit that arrives after its notice has no effect until that's lifted" {
  var dataset = Dataset()
  dataset.add_notice(about_bot(1, Span(0)))
  dataset.add_edit(hours_edit("bot", 1, time: 1, "never"))
  expect dataset.records.is_empty()

  dataset.add_notice(about_bot(2, none))
  dataset.add_notice(about_bot(1, Span(0)))
  expect dataset.value("library", "hours") == "never"
}

test "ties and extreme times are settled the same way in either order of arrival" {
  time = each(Int.min_value(), 0, Int.max_value())
  changes = [hours_edit("ann", 1, time, "9-21"), hours_edit("bo", 1, time, "9-17")]
  first = each(0, 1)
  var dataset = Dataset()
  dataset.add_edit(changes[first])
  dataset.add_edit(changes[1 - first])
  expect dataset.value("library", "hours") == "9-17"
}
