// Has lin take each action in turn, and returns the last notice.
fn act(actions: [Action]) -> Notice? {
  var notices = Trust()
  for action in actions { notices.hear(draft_notice(notices, "lin", "bot", action)) }
  notices.all().last()
}

test "a notice can be widened, narrowed, lifted and issued again" {
  expect act([:distrust(Span(5)), :distrust(Span(2))])?.span == Span(2)
  expect act([:distrust(Span(5)), :narrow(Span(6))])?.span == Span(6)
  expect act([:distrust(Span(5)), :lift])
    == Notice { moderator: "lin", contributor: "bot", revision: 2, span: none }
  expect act([:distrust(Span(5)), :lift, :distrust(Span(9))])?.span == Span(9)
}

test "an action that doesn't do what its name says is refused" {
  expect act([:distrust(Span(5)), :distrust(Span(6))]) fails :would_narrow
  expect act([:distrust(Span(5)), :narrow(Span(each(4, 5)))]) fails :not_narrower
  expect act([:narrow(Span(5))]) fails :no_notice
  expect act([:distrust(Span(5)), :lift, :lift]) fails :no_notice
}

test "a moderator can't lift another's notice" {
  var notices = Trust()
  notices.hear(draft_notice(notices, "lin", "bot", :distrust(Span(0))))
  expect draft_notice(notices, "wu", "bot", :lift) fails :no_notice
}

test "distrust has to keep every number, and narrow has to drop some and add none" {
  issued = Action.distrust(Span(2, through: 5))
  for wider in [Span(2, 5), Span(1, 5), Span(2, 6), Span(2)] {
    expect act([issued, :distrust(wider)])?.span == wider
    expect act([issued, :narrow(wider)]) fails :not_inside
  }

  for narrower in [Span(3, 5), Span(2, 4), Span(3, 4)] {
    expect act([issued, :distrust(narrower)]) fails :would_narrow
    expect act([issued, :narrow(narrower)])?.span == narrower
  }

  for shifted in [Span(1, 4), Span(3, 6), Span(3), Span(0, 2), Span(5, 6)] {
    expect act([issued, :distrust(shifted)]) fails :would_narrow
    expect act([issued, :narrow(shifted)]) fails :not_inside
  }
}

test "giving a notice an end narrows it, however far off that is" {
  ended = Span(2, through: each(3, Int.max_value()))
  expect act([:distrust(Span(2)), :narrow(ended)])?.span == ended
  expect act([:distrust(Span(2)), :distrust(ended)]) fails :would_narrow
}
