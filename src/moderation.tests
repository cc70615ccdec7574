// Has lin take each action in turn, and returns the last notice.
fn act(actions: [Action]) -> Notice? {
  var notices = Trust()
  for action in actions { notices.hear(draft_notice(notices, "lin", "bot", action)) }
  notices.all().last()
}

test "a notice can be widened, narrowed, lifted and issued again" {
  expect act([:distrust(5), :distrust(2)])?.after == 2
  expect act([:distrust(5), :narrow(6)])?.after == 6
  expect act([:distrust(5), :lift])
    == Notice { moderator: "lin", contributor: "bot", revision: 2, after: none }
  expect act([:distrust(5), :lift, :distrust(9)])?.after == 9
}

test "an action that doesn't do what its name says is refused" {
  expect act([:distrust(5), :distrust(6)]) fails :would_narrow
  expect act([:distrust(5), :narrow(each(4, 5))]) fails :not_narrower
  expect act([:narrow(5)]) fails :no_notice
  expect act([:distrust(5), :lift, :lift]) fails :no_notice
}

test "a moderator can't lift another's notice" {
  var notices = Trust()
  notices.hear(draft_notice(notices, "lin", "bot", :distrust(0)))
  expect draft_notice(notices, "wu", "bot", :lift) fails :no_notice
}
