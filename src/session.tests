import random
import ./approvals { DecisionId }
import ./edits { EditId }
import ./network { no_faults }
import ./script_model { Author, Model, Moderator, Step, View }

const cast = """
  nodes north south east
  contributor ann at north
  contributor bo at south
  contributor bot at east
  moderator lin at south

  """

pub fn output_of(lines: Str, seed: Int = 1, faults: Faults = no_faults) -> Text {
  play("{cast}{lines}", seed, faults).output
}

fn mistake_in(lines: Str) -> Text {
  _ = output_of(lines) catch e {
    return if e is :at_line(number, message) { "{number}: {message}" } else { "" }
  }

  "none"
}

test "a line that can't be followed is reported with its number" {
  expect mistake_in("\nundo") == "7: there's no command called undo"
  expect mistake_in("nodes west north") == "6: there's already a node called north"
  expect mistake_in("contributor ann at south") == "6: there's already a contributor called ann"
  expect mistake_in("partition north west") == "6: there's no node called west"
  expect mistake_in("set lin park hours 9") == "6: there's no contributor called lin"
  expect mistake_in("distrust ann bot after 0") == "6: there's no moderator called ann"
  expect mistake_in("distrust lin bott after 0") == "6: there's no contributor called bott"
  expect mistake_in("lift lin bot")
    == "6: this moderator has no notice in force about this contributor"
  expect mistake_in("crash north\nset ann park hours 9")
    == "7: that needs a node which has crashed, so restart it first"
  expect mistake_in("crash south\ndistrust lin bot after 0")
    == "7: that needs a node which has crashed, so restart it first"
  expect mistake_in("crash east\nshow east")
    == "7: that needs a node which has crashed, so restart it first"
  expect mistake_in("crash north\nrestart north\nset ann park hours 9") == "none"
  expect mistake_in("approve ann bo#1") == "6: there's no moderator called ann"
  expect mistake_in("approve lin boo#1") == "6: there's no contributor called boo"
  expect mistake_in("reopen lin bo#1") == "6: this moderator has no standing approval of that edit"
  expect mistake_in("crash south\nreopen lin bo#1")
    == "7: that needs a node which has crashed, so restart it first"
  expect play("", 1, no_faults) fails :no_nodes
}

pub fn data_rows(output: Str) -> List<Text> {
  rows = output.cut_text("Notices in force").0.lines().filter(line => line.contains("#"))
  rows.map(row => row.words().list().join(" "))
}

// Plays the lines, and returns the library's hours at north, south and east, with - for none.
fn hours_after(lines: Str, seed: Int = 1) -> List<Text> {
  output = output_of("{lines}\nshow north\nshow south\nshow east", seed)
  ["north", "south", "east"].map(name => {
    shown = output.cut_text("== {name} ==\n").1 else panic("each node is shown")
    row = data_rows(shown).first() else return "-"
    "{row.cut_last(' ').1 else row}"
  })
}

test "an edit is made at its author's node, and goes no further until time passes" {
  expect hours_after("set ann library hours 9") == ["9", "-", "-"]
  expect hours_after("set bo library hours 9\nwait 0") == ["-", "9", "-"]
  expect hours_after("set bot library hours 9\nheal") == ["-", "-", "9"]
  expect hours_after("set bot library hours 9\n{each("wait 50", "settle")}") == ["9", "9", "9"]
}

test "a notice is made at its moderator's node, even if they contribute at another" {
  spread = "moderator ann at east\nset bo library hours 9\nsettle"
  expect hours_after("{spread}\ndistrust lin bo after 0") == ["9", "-", "9"]
  expect hours_after("{spread}\ndistrust ann bo after 0") == ["9", "9", "-"]
  expect hours_after("{spread}\ndistrust ann bo after 0\nsettle\nlift ann bo") == ["-", "-", "9"]
  expect hours_after("{spread}\nset ann library hours 8") == ["8", "9", "9"]
}

test "wait lets just that many ticks pass" {
  expect play("nodes a\nwait 7\nwait 5", 1, no_faults).statistics.starts_with("ticks 12,")
}

test "a partition cuts off every node that it names, until it's replaced or healed" {
  seed = each(0..5)
  cut = "partition north east\nset ann library hours 9\nwait 50"
  expect hours_after(cut, seed) == ["9", "-", "9"]
  expect hours_after("{cut}\nheal", seed) == ["9", "-", "9"]
  expect hours_after("{cut}\nheal\nwait 50", seed) == ["9", "9", "9"]
  expect hours_after("{cut}\nsettle\nset bo library hours 8\nwait 50", seed) == ["8", "8", "8"]
  expect hours_after("{cut}\npartition north\nset bo library hours 8\nwait 50", seed)
    == ["9", "8", "8"]
}

test "a crashed node hears nothing until it's restarted" {
  missed = "crash east\nset ann library hours 9\nwait 50\nrestart east"
  expect hours_after(missed) == ["9", "9", "-"]
  expect hours_after("{missed}\nwait 50") == ["9", "9", "9"]
}

test "a name can't send commands to the terminal" {
  name = "{Char(u8(27))}[2J"
  lines = """
    nodes {name}
    contributor {name} at {name}
    moderator {name} at {name}
    set {name} {name} {name} 1
    set {name} {name} hours 2
    settle
    set ann {name} phone 3
    distrust {name} {name} after 1
    approve {name} {name}#1
    show {name}
    """
  expect not output_of(lines).has(27)
}

test "once settled, each of many nodes shows what's printed for all of them" {
  names = List.filled_by(9, i => "more{i}")
  lines = """
    nodes {names.join(" ")}
    set bot library hours 9
    set bot library hours never
    settle
    set ann library phone 02-1234
    distrust lin bot after 1
    settle
    {names.map(name => "show {name}").join("\n")}
    """
  output = output_of(lines, each(0..10), Faults { loss: 50, repeat: 10, crash: 5 })
  (shown, some(agreed)) = output.cut_text("== Every node, once settled ==\n")
    else panic("a script ends with its settled data")
  expect data_rows(agreed) == ["library hours bot#1 9", "library phone ann#1 02-1234"]
  expect shown == names.map(name => "== {name} ==\n{agreed}\n").join("")
}

// Plays a drawn script, and returns its output with one space between words.
fn printed(model: Model, seed: Int, faults: Faults) -> Text {
  output = play(model.script, seed, faults).output
  output.lines().map(line => "{line.words().list().join(" ")}\n").join("")
}

// Few drawn scripts would get as far as a review list by themselves, so they may start from one.
fn opened(steps: List<Step>, is_under_way: Bool) -> List<Step> {
  opening: List<Step> = [
    :set(:bot, :library, :hours),
    :set(:bot, :park, :phone),
    :settle,
    :set(:bo, :library, :phone),
    :set(:ann, :park, :hours),
    :notice(:wu, about: :bot, after: 0, length: none),
  ]
  if is_under_way { opening + steps } else { steps }
}

test "with time to gossip, each node knows just what could reach it" (
  steps: List<Step>,
  is_under_way: Bool,
  seed: Int,
) {
  shows = script_model.NodeName.all.map(node => Step.show(node))
  model = Model.of(opened(steps, is_under_way) + shows, ticks_per_wait: 60)
  expect printed(model, seed, no_faults) == model.output()
}

// Plays the model's script as far as it's written, and returns how many lines that is.
fn Session.catch_up(edit self, model: Model, played: Int) -> Int {
  lines = model.script.lines()
  for line in lines[played..] { @run_line(line) }
  lines.size
}

fn Session.heard_at(edit self, node: Str, made: View) -> View {
  known = @cluster.look_at(@node(node))
  View {
    changes: made.changes.filter(change => {
      known.edits.has(EditId { author: change.author.name, number: change.number })
    }),
    rulings: made.rulings.filter(ruling => {
      ruling.revision
        <= (known.trust.notice(ruling.moderator.name, ruling.about.name)?.revision else 0)
    }),
    checks: made.checks.filter(check => {
      id = DecisionId { moderator: check.moderator.name, number: check.number }
      known.approvals.decisions.has(id)
    }),
  }
}

// The faults decide what has reached a node so far, so a rehearsal tells the model that much.
fn rehearsed(steps: [Step], seed: Int, faults: Faults) -> Model {
  var rehearsal = Session { cluster: Cluster(seed, faults), nodes: Map(), homes: Map() }
  var model = Model(ticks_per_wait: 4), played = 0
  for step in steps {
    if model.node_for(step) is some(node) {
      model.wake(node)
      played = rehearsal.catch_up(model, played)
      model.heard[Int(node)] = rehearsal.heard_at(node.name, model.made)
    }

    model.take_step(step)
  }

  model
}

test "whatever the faults, the data, the notices and both lists of edits are the model's" (
  steps: List<Step>,
  is_under_way: Bool,
  seed: Int,
  faults: Faults,
) {
  set_time_limit(120s)
  model = rehearsed(opened(steps, is_under_way), seed, faults)
  expect printed(model, seed, faults) == model.output()
}

// Few drawn scripts show a node just while it lacks part of a chain.
test "a node that's shown as it catches up on a chain of edits prints what the model does" {
  var steps: List<Step> = [
    :partition(:west, none),
    :notice(:wu, about: :bot, after: 1, length: none),
    :set(:bot, :park, :hours),
    :set(:bot, :library, :hours),
  ]
  for author in [Author.bo, Author.ann, Author.bo, Author.ann] {
    steps.append([:wait(3), :set(author, :library, :hours), :set(author, :park, :phone)])
  }

  steps.push(:heal)
  for _ in 0..4 { steps.append([:wait(1), :show(:west)]) }

  faults = Faults { loss: 30, repeat: 10, crash: 2 }
  var runs_with_unknowns = 0
  for seed in 0..60 {
    model = rehearsed(steps, seed, faults)
    expect printed(model, seed, faults) == model.output()
    if model.output().contains("Not yet known") { runs_with_unknowns += 1 }
  }

  expect runs_with_unknowns >= 10
}

test "lifting every notice prints what the script would have without them" (
  steps: List<Step>,
  is_under_way: Bool,
  seed: Int,
  faults: Faults,
) {
  set_time_limit(120s)
  work =
    opened(steps, is_under_way).filter(step => step is not :show(_) | :approve(..) | :reopen(..))
  lifts = Moderator.all.flat_map(who => Author.all.map(about => Step.lift(who, about)))
  moderated = Model.of(work + lifts, ticks_per_wait: 4)
  untouched = Model.of(work.filter(step => step is not :notice(..)), ticks_per_wait: 4)
  expect play(moderated.script, seed, faults).output == play(untouched.script, seed, faults).output
}

fn settled_part(output: Str) -> Str {
  output.cut_text("once settled ==\n").1 else panic("a script ends with its settled data")
}

// Which approvals are allowed depends on the faults, so the test above can't have them.
test "approvals never change the data, and leave no trace once every notice is lifted" (
  steps: List<Step>,
  seed: Int,
  faults: Faults,
) {
  set_time_limit(120s)
  work = opened(steps, is_under_way: true)
  lifts = Moderator.all.flat_map(who => Author.all.map(about => Step.lift(who, about)))
  unapproved = work.filter(step => step is not :approve(..) | :reopen(..))
  for ending in [List<Step>(), lifts] {
    approved = play(rehearsed(work + ending, seed, faults).script, seed, faults).output
    plain = play(Model.of(unapproved + ending, ticks_per_wait: 4).script, seed, no_faults).output
    expect data_rows(settled_part(approved)) == data_rows(settled_part(plain))
    if ending == lifts { expect settled_part(approved) == settled_part(plain) }
  }
}

// Drawn scripts seldom have a long chain with several approvals on it, made under different
// notices.
test "a tangle of edits, notices and approvals in one record prints what the model does" {
  set_time_limit(120s)
  seed = each(0..100)
  var rng = random.new(seed), steps = List<Step>()
  for _ in 0..80 {
    author = Author.all[rng.below(3)]
    who = Moderator.all[rng.below(2)]
    steps.push(match rng.below(16) {
      0..=4 => :set(author, :park, script_model.Field.all[rng.below(2)])
      5..=6 => :notice(who, author, after: rng.below(4), length: 1 + rng.below(2))
      7..=9 => :approve(who, age: rng.below(4))
      10 => :reopen(who, age: rng.below(4))
      11 => :show(who.home)
      else => :wait(1)
    })
  }

  faults = Faults { loss: 30, repeat: 10, crash: 2 }
  model = rehearsed(steps, seed, faults)
  expect printed(model, seed, faults) == model.output()
}

// Drawn scripts seldom give one field a long history of repeats, some of them distrusted.
test "a tangle of repeats, clears and notices in one field prints what the model does" {
  set_time_limit(120s)
  seed = each(0..100)
  var rng = random.new(seed), steps = List<Step>()
  for _ in 0..60 {
    author = Author.all[rng.below(3)]
    who = Moderator.all[rng.below(2)]
    steps.push(match rng.below(16) {
      0..=3 => :set_to(author, :park, :hours, :open)
      4 => :set_to(author, :park, :hours, :shut)
      5..=6 => :clear(author, :park, :hours)
      7..=8 => :notice(who, author, after: rng.below(4), length: 1 + rng.below(3))
      9 => :lift(who, author)
      10 => :approve(who, age: rng.below(4))
      11..=13 => :show(script_model.NodeName.all[rng.below(4)])
      else => :wait(1)
    })
  }

  faults = Faults { loss: 30, repeat: 10, crash: 2 }
  model = rehearsed(steps, seed, faults)
  expect printed(model, seed, faults) == model.output()
}
