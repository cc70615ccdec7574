import ./samples { hours_proposal }
import ./spans { Span }

test "after a crash, a node still has its notices and carries on with the next number" {
  var node = Node()
  node.write("bot", hours_proposal("9-17"), now: 1)
  node.write("bot", hours_proposal("never"), now: 2)
  node.moderate("lin", "bot", :distrust(Span(1)))
  node.crash()
  expect not node.is_up

  node.restart()
  expect node.is_up
  expect node.replica.dataset.value("library", "hours") == "9-17"
  expect node.replica.next_id("bot").number == 3
  node.moderate("lin", "bot", :lift)
  expect node.replica.dataset.value("library", "hours") == "never"
}

test "what's heard twice is written once" {
  var home = Node(), other = Node()
  home.write("bot", hours_proposal("9-17"), now: 1)
  home.moderate("lin", "bot", :distrust(Span(0)))
  for entry in home.journal + home.journal { other.store(entry) }
  expect other.journal == home.journal
}

const by_bot = EditId { author: "bot", number: 1 }
const by_ann = EditId { author: "ann", number: 1 }

test "an approval needs a held, trusted edit and anybody's notice, but reopening needs neither" {
  var node = Node()
  node.write("bot", hours_proposal("never"), now: 1)
  node.write("ann", hours_proposal("9-17"), now: 2)
  expect node.decide("lin", by_ann, :approve) fails :none_in_force

  node.moderate("wu", "bot", :distrust(Span(0)))
  expect node.decide("lin", by_bot, :approve) fails :not_trusted
  expect node.decide("lin", EditId { author: "ann", number: each(0, 2) }, :approve) fails :not_held
  node.decide("lin", by_ann, :approve)
  expect node.decide("wu", by_ann, :reopen) fails :not_approved

  node.moderate("wu", "bot", :lift)
  expect node.decide("lin", by_ann, :approve) fails :none_in_force
  if each(false, true) { node.moderate("wu", "ann", :distrust(Span(0))) }
  node.decide("lin", by_ann, :reopen)
  expect node.decide("lin", by_ann, :reopen) fails :not_approved
}

test "an approval answers for what was covered when it was made, even after a crash" {
  var node = Node()
  node.write("ann", hours_proposal("9-17"), now: 1)
  node.moderate("lin", "bot", :distrust(Span(0, through: 1)))
  node.decide("lin", by_ann, :approve)
  node.moderate("lin", "bot", each<Action>(:lift, :distrust(Span(0))))
  node.crash()
  node.restart()
  expect node.replica.dataset.approvals.answers_for(by_ann, by_bot)
  expect not node.replica.dataset.approvals.answers_for(by_ann, EditId { ..by_bot, number: 2 })
}

type Person = ann | bo

type Step =
  | write(Person, field: Bool, now: i8)
  | moderate(Person, about: Person, Action)
  | decide(Person, author: Person, Verdict)

test "a restart brings back exactly what the node knew, which is just what its journal says" (
  steps: List<Step>,
) {
  var node = Node()
  for at, step in steps {
    match step {
      :write(author, field, now) => {
        proposal = Proposal { facility: "library", field: "{field}", new_value: "{at}" }
        node.write(author.name, proposal, now)
      }
      :moderate(moderator, about, action) => {
        node.moderate(moderator.name, about.name, action) catch moderation.Refusal(_) {}
      }
      :decide(moderator, author, verdict) => {
        about = EditId { author: author.name, number: 1 }
        node.decide(moderator.name, about, verdict) catch moderation.Refusal(_) {}
      }
    }

    before = copy node
    node.crash()
    node.restart()
    expect node == before

    var replayed = Node()
    for entry in node.journal { replayed.store(entry) }
    expect node.replica == replayed.replica
  }
}
