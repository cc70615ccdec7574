import ./samples { about_bot, hours_edit }
import ./spans { Span }

fn holding(changes: [Frozen<Edit>]) -> Dataset {
  var known = Dataset()
  for change in changes { known.add_edit(change) }
  known
}

fn credited(known: Dataset) -> Text {
  Sources(known).of(known.records["library"]["hours"]).stamp.id.label()
}

test "an edit that arrives late can take the credit, or move it on" {
  var known = holding([hours_edit("bot", 1, time: 2, "9-5"), hours_edit("bot", 2, time: 4, "9-5")])
  expect credited(known) == "bot#1"
  known.add_edit(hours_edit("mei", 1, time: 1, "9-5"))
  expect credited(known) == "mei#1"
  known.add_edit(hours_edit("mei", 2, time: 3, each<Text?>("9-6", none)))
  expect credited(known) == "bot#2"
}

test "a distrusted edit gets no credit, until its notice is lifted" {
  var known = holding([hours_edit("bot", 1, time: 1, "9-5"), hours_edit("mei", 1, time: 2, "9-5")])
  known.add_notice(about_bot(1, Span(0)))
  expect credited(known) == "mei#1"
  known.add_notice(about_bot(2, none))
  expect credited(known) == "bot#1"
}

test "a distrusted change takes nobody's credit away, until its notice is lifted" {
  var known = holding([
    hours_edit("mei", 1, time: 1, "9-5"),
    hours_edit("bot", 1, time: 2, each<Text?>("never", none)),
    hours_edit("bot", 2, time: 3, "9-5"),
  ])
  known.add_notice(about_bot(1, Span(0, 1)))
  expect credited(known) == "mei#1"
  known.add_notice(about_bot(2, none))
  expect credited(known) == "bot#2"
}

test "ties and extreme times give the same credit in any order of arrival" {
  time = each(Int.min_value(), 0, Int.max_value())
  var changes: List<Frozen<Edit>> = [
    hours_edit("ann", 1, time, "9-5"),
    hours_edit("bo", 1, time, "9-6"),
    hours_edit("cy", 1, time, "9-5"),
    hours_edit("mei", 1, time, "9-5"),
  ]
  changes.swap(3, each(0..4))
  changes.swap(2, each(0..3))
  changes.swap(1, each(0..2))
  expect credited(holding(changes)) == "cy#1"
}
