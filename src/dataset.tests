import ./edits { Stamp, Time }
import ./spans { Cutoff }

fn hours(author: Str, number: Int, time: Int, new_value: Text?) -> Frozen<Edit> {
  stamp = Stamp { time: Time { clock: time }, id: EditId { author, number } }
  Frozen.of(Edit { stamp, facility: "library", field: "hours", new_value })
}

fn about_bot(revision: Int, after: Cutoff?) -> Notice {
  Notice { moderator: "lin", contributor: "bot", revision, span: after.map(number => Span(number)) }
}

test "a field falls back to its latest trusted value, and returns as the notice is undone" {
  var dataset = Dataset()
  dataset.add_edit(hours("bot", 1, time: 1, "9-17"))
  dataset.add_edit(hours("ann", 1, time: 2, "9-21"))
  dataset.add_edit(hours("bot", 2, time: 3, "9-22"))
  dataset.add_edit(hours("bot", 3, time: 4, none))
  expect dataset.value("library", "hours") is none

  dataset.add_notice(about_bot(1, after: 1))
  expect dataset.value("library", "hours") == "9-21"
  dataset.add_notice(about_bot(2, after: 2))
  expect dataset.value("library", "hours") == "9-22"
  dataset.add_notice(about_bot(3, after: none))
  expect dataset.value("library", "hours") is none
}

test "an edit that arrives after its notice has no effect until that's lifted" {
  var dataset = Dataset()
  dataset.add_notice(about_bot(1, after: 0))
  dataset.add_edit(hours("bot", 1, time: 1, "never"))
  expect dataset.records.is_empty()

  dataset.add_notice(about_bot(2, after: none))
  dataset.add_notice(about_bot(1, after: 0))
  expect dataset.value("library", "hours") == "never"
}

test "ties and extreme times are settled the same way in either order of arrival" {
  time = each(Int.min_value(), 0, Int.max_value())
  changes = [hours("ann", 1, time, "9-21"), hours("bo", 1, time, "9-17")]
  first = each(0, 1)
  var dataset = Dataset()
  dataset.add_edit(changes[first])
  dataset.add_edit(changes[1 - first])
  expect dataset.value("library", "hours") == "9-17"
}
