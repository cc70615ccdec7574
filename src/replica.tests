import ./samples { about_bot }
import ./spans { Span }

fn Replica.write(edit self, author: Str, field: Str, text: Str, now: Int) -> Frozen<Edit> {
  proposal = Proposal { facility: "library", field, new_value: text }
  earlier = @dataset.edits_to("library").last()?.basis else Basis {}
  change = Frozen.of(@draft_edit(author, proposal, now, earlier))
  expect @add_edit(change)
  change
}

test "a second copy and an edit that skips a number are turned away" {
  var home = Replica(), other = Replica()
  first = home.write("ann", "hours", "9-17", now: 1)
  second = home.write("ann", "hours", "9-21", now: 2)
  expect not other.add_edit(second)
  expect other.add_edit(first)
  expect not other.add_edit(first)
  expect other.add_edit(second)
  expect other.dataset.value("library", "hours") == "9-21"
}

test "an edit replaces what its author saw, even on a node with a slow clock" {
  var fast = Replica(), slow = Replica()
  expect slow.add_edit(fast.write("bo", "hours", "9-17", now: 1_000_000))
  _ = slow.write("ann", "hours", "9-21", now: 5)
  expect slow.dataset.value("library", "hours") == "9-21"
}

test "an edit relies on what's shown, and not on what a notice has hidden" {
  var replica = Replica()
  hours = replica.write("bot", "hours", "9-17", now: 1)
  _ = replica.write("bot", "phone", "000", now: 2)
  expect replica.add_notice(about_bot(1, Span(1)))
  expect replica.write("ann", "phone", "02-1234", now: 3).basis.stamps() == [hours.stamp]
}

// NOTES.md gives this limit. The command's clocks agree, so it can't happen there.
test "a distrusted edit from a fast clock still moves a slow clock on" {
  var home = Replica(), other = Replica()
  expect home.add_notice(about_bot(1, Span(0)))
  _ = home.write("bot", "phone", "000", now: 100)
  _ = home.write("ann", "hours", "9-17", now: 1)
  expect home.add_edit(other.write("bo", "hours", "9-21", now: 2))
  expect home.dataset.value("library", "hours") == "9-17"
}

test "with clocks that agree, a distrusted import can't sway which trusted edit is the later" {
  var home = Replica(), other = Replica()
  expect home.add_notice(about_bot(1, Span(0)))
  for _ in 0..each(0, 100) { _ = home.write("bot", "phone", "000", now: 10) }
  earlier = home.write("ann", "hours", "9-17", now: 20)
  later = other.write("bo", "hours", "9-21", now: 30)
  expect home.add_edit(later) and other.add_edit(earlier)
  for replica in [home, other] { expect replica.dataset.value("library", "hours") == "9-21" }
}

test "a distrusted edit from the end of time doesn't stop anybody from editing" {
  var broken = Replica(), home = Replica()
  expect home.add_notice(about_bot(1, Span(0)))
  expect home.add_edit(broken.write("bot", "hours", "never", now: Int.max_value()))
  _ = home.write("ann", "hours", "9-21", now: 1)
  expect home.dataset.value("library", "hours") == "9-21"
}

test "in a record with many fields, each edit still relies on just what's shown" {
  var replica = Replica()
  for i in 0..400 {
    if i == 300 { expect replica.add_notice(about_bot(1, Span(20))) }

    shown = replica.dataset.records.values().flat_map(record => record.map((_, each) => each.stamp))
    made = replica.write(if i % 3 == 0 { "bot" } else { "ann" }, "{i * 7 % 200}", "x", now: i)
    expect made.basis.stamps() == shown
  }
}
