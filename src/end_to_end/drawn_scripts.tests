// Plays scripts that are drawn at random, and compares what they print with the slow model in
// script_model.tests, or with what a script without notices or approvals prints.
import random
import ../network { Faults, no_faults }
import ../script_model { Author, Model, Moderator, Step }
import ../session { data_rows, play, rehearsed }

// Plays a drawn script, and returns its output with one space between words.
fn printed(model: Model, seed: Int, faults: Faults) -> Text {
  output = play(model.script, seed, faults).output
  output.lines().map(line => "{line.words().list().join(" ")}\n").join("")
}

// Few drawn scripts would get as far as a review list by themselves, so they may start from one.
fn opened(steps: List<Step>, is_under_way: Bool) -> List<Step> {
  opening: List<Step> = [
    :set(:bot, :library, :hours),
    :set(:bot, :park, :phone),
    :settle,
    :set(:bo, :library, :phone),
    :set(:ann, :park, :hours),
    :notice(:wu, about: :bot, after: 0, length: none),
  ]
  if is_under_way { opening + steps } else { steps }
}

test "with time to gossip, each node knows just what could reach it" (
  steps: List<Step>,
  is_under_way: Bool,
  seed: Int,
) {
  shows = script_model.NodeName.all.map(node => Step.show(node))
  model = Model.of(opened(steps, is_under_way) + shows, ticks_per_wait: 60)
  expect printed(model, seed, no_faults) == model.output()
}

test "whatever the faults, the data, the notices and both lists of edits are the model's" (
  steps: List<Step>,
  is_under_way: Bool,
  seed: Int,
  faults: Faults,
) {
  set_time_limit(120s)
  model = rehearsed(opened(steps, is_under_way), seed, faults)
  expect printed(model, seed, faults) == model.output()
}

// Few drawn scripts show a node just while it lacks part of a chain.
test "a node that's shown as it catches up on a chain of edits prints what the model does" {
  var steps: List<Step> = [
    :partition(:west, none),
    :notice(:wu, about: :bot, after: 1, length: none),
    :set(:bot, :park, :hours),
    :set(:bot, :library, :hours),
  ]
  for author in [Author.bo, Author.ann, Author.bo, Author.ann] {
    steps.append([:wait(3), :set(author, :library, :hours), :set(author, :park, :phone)])
  }

  steps.push(:heal)
  for _ in 0..4 { steps.append([:wait(1), :show(:west)]) }

  faults = Faults { loss: 30, repeat: 10, crash: 2 }
  var runs_with_unknowns = 0
  for seed in 0..60 {
    model = rehearsed(steps, seed, faults)
    expect printed(model, seed, faults) == model.output()
    if model.output().contains("Not yet known") { runs_with_unknowns += 1 }
  }

  expect runs_with_unknowns >= 10
}

// Drawn scripts seldom have a long chain with several approvals on it, made under different
// notices.
test "a tangle of edits, notices and approvals in one record prints what the model does" {
  set_time_limit(120s)
  seed = each(0..100)
  var rng = random.new(seed), steps = List<Step>()
  for _ in 0..80 {
    author = Author.all[rng.below(3)]
    who = Moderator.all[rng.below(2)]
    steps.push(match rng.below(16) {
      0..=4 => :set(author, :park, script_model.Field.all[rng.below(2)])
      5..=6 => :notice(who, author, after: rng.below(4), length: 1 + rng.below(2))
      7..=9 => :approve(who, age: rng.below(4))
      10 => :reopen(who, age: rng.below(4))
      11 => :show(who.home)
      else => :wait(1)
    })
  }

  faults = Faults { loss: 30, repeat: 10, crash: 2 }
  model = rehearsed(steps, seed, faults)
  expect printed(model, seed, faults) == model.output()
}

// Drawn scripts seldom give one field a long history of repeats, some of them distrusted.
test "a tangle of repeats, clears and notices in one field prints what the model does" {
  set_time_limit(120s)
  seed = each(0..100)
  var rng = random.new(seed), steps = List<Step>()
  for _ in 0..60 {
    author = Author.all[rng.below(3)]
    who = Moderator.all[rng.below(2)]
    steps.push(match rng.below(16) {
      0..=3 => :set_to(author, :park, :hours, :open)
      4 => :set_to(author, :park, :hours, :shut)
      5..=6 => :clear(author, :park, :hours)
      7..=8 => :notice(who, author, after: rng.below(4), length: 1 + rng.below(3))
      9 => :lift(who, author)
      10 => :approve(who, age: rng.below(4))
      11..=13 => :show(script_model.NodeName.all[rng.below(4)])
      else => :wait(1)
    })
  }

  faults = Faults { loss: 30, repeat: 10, crash: 2 }
  model = rehearsed(steps, seed, faults)
  expect printed(model, seed, faults) == model.output()
}

test "lifting every notice prints what the script would have without them" (
  steps: List<Step>,
  is_under_way: Bool,
  seed: Int,
  faults: Faults,
) {
  set_time_limit(120s)
  work =
    opened(steps, is_under_way).filter(step => step is not :show(_) | :approve(..) | :reopen(..))
  lifts = Moderator.all.flat_map(who => Author.all.map(about => Step.lift(who, about)))
  moderated = Model.of(work + lifts, ticks_per_wait: 4)
  untouched = Model.of(work.filter(step => step is not :notice(..)), ticks_per_wait: 4)
  expect play(moderated.script, seed, faults).output == play(untouched.script, seed, faults).output
}

fn settled_part(output: Str) -> Str {
  output.cut_text("once settled ==\n").1 else panic("a script ends with its settled data")
}

// Which approvals are allowed depends on the faults, so the test above can't have them.
test "approvals never change the data, and leave no trace once every notice is lifted" (
  steps: List<Step>,
  seed: Int,
  faults: Faults,
) {
  set_time_limit(120s)
  work = opened(steps, is_under_way: true)
  lifts = Moderator.all.flat_map(who => Author.all.map(about => Step.lift(who, about)))
  unapproved = work.filter(step => step is not :approve(..) | :reopen(..))
  for ending in [List<Step>(), lifts] {
    approved = play(rehearsed(work + ending, seed, faults).script, seed, faults).output
    plain = play(Model.of(unapproved + ending, ticks_per_wait: 4).script, seed, no_faults).output
    expect data_rows(settled_part(approved)) == data_rows(settled_part(plain))
    if ending == lifts { expect settled_part(approved) == settled_part(plain) }
  }
}
