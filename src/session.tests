// What each line of a script does, and how one that can't be followed is reported.
import ./approvals { DecisionId }
import ./edits { EditId }
import ./network { no_faults }
import ./script_model { Model, Step, View }

const cast = """
  nodes north south east
  contributor ann at north
  contributor bo at south
  contributor bot at east
  moderator lin at south

  """

pub fn output_of(lines: Str, seed: Int = 1, faults: Faults = no_faults) -> Text {
  play("{cast}{lines}", seed, faults).output
}

pub fn data_rows(output: Str) -> List<Text> {
  rows = output.cut_text("Notices in force").0.lines().filter(line => line.contains("#"))
  rows.map(row => row.words().list().join(" "))
}

fn mistake_in(lines: Str) -> Text {
  _ = output_of(lines) catch e {
    return if e is :at_line(number, message) { "{number}: {message}" } else { "" }
  }

  "none"
}

test "a line that can't be followed is reported with its number" {
  expect mistake_in("\nundo") == "7: there's no command called undo"
  expect mistake_in("nodes west north") == "6: there's already a node called north"
  expect mistake_in("contributor ann at south") == "6: there's already a contributor called ann"
  expect mistake_in("partition north west") == "6: there's no node called west"
  expect mistake_in("set lin park hours 9") == "6: there's no contributor called lin"
  expect mistake_in("distrust ann bot after 0") == "6: there's no moderator called ann"
  expect mistake_in("distrust lin bott after 0") == "6: there's no contributor called bott"
  expect mistake_in("lift lin bot")
    == "6: this moderator has no notice in force about this contributor"
  expect mistake_in("crash north\nset ann park hours 9")
    == "7: that needs a node which has crashed, so restart it first"
  expect mistake_in("crash south\ndistrust lin bot after 0")
    == "7: that needs a node which has crashed, so restart it first"
  expect mistake_in("crash east\nshow east")
    == "7: that needs a node which has crashed, so restart it first"
  expect mistake_in("crash north\nrestart north\nset ann park hours 9") == "none"
  expect mistake_in("approve ann bo#1") == "6: there's no moderator called ann"
  expect mistake_in("approve lin boo#1") == "6: there's no contributor called boo"
  expect mistake_in("reopen lin bo#1") == "6: this moderator has no standing approval of that edit"
  expect mistake_in("crash south\nreopen lin bo#1")
    == "7: that needs a node which has crashed, so restart it first"
  expect play("", 1, no_faults) fails :no_nodes
}

// Plays the lines, and returns the library's hours at north, south and east, with - for none.
fn hours_after(lines: Str, seed: Int = 1) -> List<Text> {
  output = output_of("{lines}\nshow north\nshow south\nshow east", seed)
  ["north", "south", "east"].map(name => {
    shown = output.cut_text("== {name} ==\n").1 else panic("each node is shown")
    row = data_rows(shown).first() else return "-"
    "{row.cut_last(' ').1 else row}"
  })
}

test "an edit is made at its author's node, and goes no further until time passes" {
  expect hours_after("set ann library hours 9") == ["9", "-", "-"]
  expect hours_after("set bo library hours 9\nwait 0") == ["-", "9", "-"]
  expect hours_after("set bot library hours 9\nheal") == ["-", "-", "9"]
  expect hours_after("set bot library hours 9\n{each("wait 50", "settle")}") == ["9", "9", "9"]
}

test "a notice is made at its moderator's node, even if they contribute at another" {
  spread = "moderator ann at east\nset bo library hours 9\nsettle"
  expect hours_after("{spread}\ndistrust lin bo after 0") == ["9", "-", "9"]
  expect hours_after("{spread}\ndistrust ann bo after 0") == ["9", "9", "-"]
  expect hours_after("{spread}\ndistrust ann bo after 0\nsettle\nlift ann bo") == ["-", "-", "9"]
  expect hours_after("{spread}\nset ann library hours 8") == ["8", "9", "9"]
}

test "wait lets just that many ticks pass" {
  expect play("nodes a\nwait 7\nwait 5", 1, no_faults).statistics.starts_with("ticks 12,")
}

test "a partition cuts off every node that it names, until it's replaced or healed" {
  seed = each(0..5)
  cut = "partition north east\nset ann library hours 9\nwait 50"
  expect hours_after(cut, seed) == ["9", "-", "9"]
  expect hours_after("{cut}\nheal", seed) == ["9", "-", "9"]
  expect hours_after("{cut}\nheal\nwait 50", seed) == ["9", "9", "9"]
  expect hours_after("{cut}\nsettle\nset bo library hours 8\nwait 50", seed) == ["8", "8", "8"]
  expect hours_after("{cut}\npartition north\nset bo library hours 8\nwait 50", seed)
    == ["9", "8", "8"]
}

test "a crashed node hears nothing until it's restarted" {
  missed = "crash east\nset ann library hours 9\nwait 50\nrestart east"
  expect hours_after(missed) == ["9", "9", "-"]
  expect hours_after("{missed}\nwait 50") == ["9", "9", "9"]
}

test "a name can't send commands to the terminal" {
  name = "{Char(u8(27))}[2J"
  lines = """
    nodes {name}
    contributor {name} at {name}
    moderator {name} at {name}
    set {name} {name} {name} 1
    set {name} {name} hours 2
    settle
    set ann {name} phone 3
    distrust {name} {name} after 1
    approve {name} {name}#1
    show {name}
    """
  expect not output_of(lines).has(27)
}

test "once settled, each of many nodes shows what's printed for all of them" {
  names = List.filled_by(9, i => "more{i}")
  lines = """
    nodes {names.join(" ")}
    set bot library hours 9
    set bot library hours never
    settle
    set ann library phone 02-1234
    distrust lin bot after 1
    settle
    {names.map(name => "show {name}").join("\n")}
    """
  output = output_of(lines, each(0..10), Faults { loss: 50, repeat: 10, crash: 5 })
  (shown, some(agreed)) = output.cut_text("== Every node, once settled ==\n")
    else panic("a script ends with its settled data")
  expect data_rows(agreed) == ["library hours bot#1 9", "library phone ann#1 02-1234"]
  expect shown == names.map(name => "== {name} ==\n{agreed}\n").join("")
}

// The faults decide what has reached a node so far, so a rehearsal tells the model that much.
// This is for end_to_end/drawn_scripts.tests, which can't look inside a Session.
pub fn rehearsed(steps: [Step], seed: Int, faults: Faults) -> Model {
  var rehearsal = Session { cluster: Cluster(seed, faults), nodes: Map(), homes: Map() }
  var model = Model(ticks_per_wait: 4), played = 0
  for step in steps {
    if model.node_for(step) is some(node) {
      model.wake(node)
      played = rehearsal.catch_up(model, played)
      model.heard[Int(node)] = rehearsal.heard_at(node.name, model.made)
    }

    model.take_step(step)
  }

  model
}

// Plays the model's script as far as it's written, and returns how many lines that is.
fn Session.catch_up(edit self, model: Model, played: Int) -> Int {
  lines = model.script.lines()
  for line in lines[played..] { @run_line(line) }
  lines.size
}

fn Session.heard_at(edit self, node: Str, made: View) -> View {
  known = @cluster.look_at(@node(node))
  View {
    changes: made.changes.filter(change => {
      known.edits.has(EditId { author: change.author.name, number: change.number })
    }),
    rulings: made.rulings.filter(ruling => {
      ruling.revision
        <= (known.trust.notice(ruling.moderator.name, ruling.about.name)?.revision else 0)
    }),
    checks: made.checks.filter(check => {
      id = DecisionId { moderator: check.moderator.name, number: check.number }
      known.approvals.decisions.has(id)
    }),
  }
}
