import ./spans { Span }

fn hours(text: Str) -> Proposal {
  Proposal { facility: "library", field: "hours", new_value: text }
}

test "after a crash, a node still has its notices and carries on with the next number" {
  var node = Node()
  node.write("bot", hours("9-17"), now: 1)
  node.write("bot", hours("never"), now: 2)
  node.moderate("lin", "bot", :distrust(Span(1)))
  node.crash()
  expect not node.is_up()

  node.restart()
  expect node.running().dataset.value("library", "hours") == "9-17"
  expect node.running().next_id("bot").number == 3
  node.moderate("lin", "bot", :lift)
  expect node.running().dataset.value("library", "hours") == "never"
}

test "what's heard twice is written once" {
  var home = Node(), other = Node()
  home.write("bot", hours("9-17"), now: 1)
  home.moderate("lin", "bot", :distrust(Span(0)))
  for entry in home.journal + home.journal { other.store(entry) }
  expect other.journal == home.journal
}

type Person = ann | bo
type Step = write(Person, field: Bool, now: i8) | moderate(Person, about: Person, Action)

test "a restart rebuilds exactly what was in memory" (steps: List<Step>) {
  var node = Node()
  for at, step in steps {
    match step {
      :write(author, field, now) => {
        proposal = Proposal { facility: "library", field: "{field}", new_value: "{at}" }
        node.write(author.name, proposal, now)
      }
      :moderate(moderator, about, action) => {
        node.moderate(moderator.name, about.name, action) catch moderation.Refusal(_) {}
      }
    }

    before = copy node
    node.crash()
    node.restart()
    expect node == before
  }
}
