import ./network { no_faults }

const cast = """
  nodes north south east
  contributor ann at north
  contributor bo at south
  contributor bot at east
  moderator lin at south

  """

fn output_of(lines: Str, seed: Int = 1, faults: Faults = no_faults) -> Text {
  play("{cast}{lines}", seed, faults).output
}

fn mistake_in(lines: Str) -> Text {
  _ = output_of(lines) catch e {
    return if e is :at_line(number, message) { "{number}: {message}" } else { "" }
  }

  "none"
}

test "a line that can't be followed is reported with its number" {
  expect mistake_in("\nundo") == "7: there's no command called undo"
  expect mistake_in("nodes west north") == "6: there's already a node called north"
  expect mistake_in("contributor ann at south") == "6: there's already a contributor called ann"
  expect mistake_in("partition north west") == "6: there's no node called west"
  expect mistake_in("set lin park hours 9") == "6: there's no contributor called lin"
  expect mistake_in("distrust ann bot after 0") == "6: there's no moderator called ann"
  expect mistake_in("distrust lin bott after 0") == "6: there's no contributor called bott"
  expect mistake_in("lift lin bot")
    == "6: this moderator has no notice in force about this contributor"
  expect mistake_in("crash north\nset ann park hours 9")
    == "7: that needs a node which has crashed, so restart it first"
  expect mistake_in("crash south\ndistrust lin bot after 0")
    == "7: that needs a node which has crashed, so restart it first"
  expect mistake_in("crash east\nshow east")
    == "7: that needs a node which has crashed, so restart it first"
  expect mistake_in("crash north\nrestart north\nset ann park hours 9") == "none"
  expect play("", 1, no_faults) fails :no_nodes
}

// Plays the lines, and returns the library's hours at north, south and east, with - for none.
fn hours_after(lines: Str, seed: Int = 1) -> List<Text> {
  output = output_of("{lines}\nshow north\nshow south\nshow east", seed)
  ["north", "south", "east"].map(name => {
    shown = output.cut_text("== {name} ==\n").1 else panic("each node is shown")
    row = data_rows(shown).first() else return "-"
    "{row.cut_last(' ').1 else row}"
  })
}

test "an edit is made at its author's node, and goes no further until time passes" {
  expect hours_after("set ann library hours 9") == ["9", "-", "-"]
  expect hours_after("set bo library hours 9\nwait 0") == ["-", "9", "-"]
  expect hours_after("set bot library hours 9\nheal") == ["-", "-", "9"]
  expect hours_after("set bot library hours 9\n{each("wait 50", "settle")}") == ["9", "9", "9"]
}

test "a notice is made at its moderator's node, even if they contribute at another" {
  spread = "moderator ann at east\nset bo library hours 9\nsettle"
  expect hours_after("{spread}\ndistrust lin bo after 0") == ["9", "-", "9"]
  expect hours_after("{spread}\ndistrust ann bo after 0") == ["9", "9", "-"]
  expect hours_after("{spread}\ndistrust ann bo after 0\nsettle\nlift ann bo") == ["-", "-", "9"]
  expect hours_after("{spread}\nset ann library hours 8") == ["8", "9", "9"]
}

test "wait lets just that many ticks pass" {
  expect play("nodes a\nwait 7\nwait 5", 1, no_faults).statistics.starts_with("ticks 12,")
}

test "a partition cuts off every node that it names, until it's replaced or healed" {
  seed = each(0..5)
  cut = "partition north east\nset ann library hours 9\nwait 50"
  expect hours_after(cut, seed) == ["9", "-", "9"]
  expect hours_after("{cut}\nheal", seed) == ["9", "-", "9"]
  expect hours_after("{cut}\nheal\nwait 50", seed) == ["9", "9", "9"]
  expect hours_after("{cut}\nsettle\nset bo library hours 8\nwait 50", seed) == ["8", "8", "8"]
  expect hours_after("{cut}\npartition north\nset bo library hours 8\nwait 50", seed)
    == ["9", "8", "8"]
}

test "a crashed node hears nothing until it's restarted" {
  missed = "crash east\nset ann library hours 9\nwait 50\nrestart east"
  expect hours_after(missed) == ["9", "9", "-"]
  expect hours_after("{missed}\nwait 50") == ["9", "9", "9"]
}

test "once settled, each of many nodes shows what's printed for all of them" {
  names = List.filled_by(9, i => "more{i}")
  lines = """
    nodes {names.join(" ")}
    set bot library hours 9
    set bot library hours never
    settle
    set ann library phone 02-1234
    distrust lin bot after 1
    settle
    {names.map(name => "show {name}").join("\n")}
    """
  output = output_of(lines, each(0..10), Faults { loss: 50, repeat: 10, crash: 5 })
  (shown, some(agreed)) = output.cut_text("== Every node, once settled ==\n")
    else panic("a script ends with its settled data")
  expect data_rows(agreed) == ["library hours bot#1 9", "library phone ann#1 02-1234"]
  expect shown == names.map(name => "== {name} ==\n{agreed}\n").join("")
}

type Author = ann | bo | bot
type NodeName = north | south | east
type Few = Int where 0 <= it <= 3

type Step =
  | set(Author, facility: Bool, field: Bool)
  | clear(Author, facility: Bool, field: Bool)
  | notice(about: Author, after: Few)
  | partition(NodeName)
  | reboot(NodeName)
  | wait(Few)
  | settle

// A script, and what it should come to. This is worked out from the script's order alone.
type Plan {
  lines: Text = "",
  cutoffs: Map<Author, Int> = Map(),
  changes: List<(Author, Text, Text?)> = [],  // The author, the facility and field, and the value.
}

fn Plan.of(steps: [Step]) -> Plan {
  var plan = Plan {}
  for step in steps { plan.lines.add("{plan.line_for(step)}\n") }
  plan
}

fn Plan.line_for(edit self, step: Step) -> Text {
  match step {
    :set(author, facility, field) => {
      value = "v{@changes.size}"
      @changes.push((author, "{facility} {field}", value))
      "set {author.name} {facility} {field} {value}"
    }
    :clear(author, facility, field) => {
      @changes.push((author, "{facility} {field}", none))
      "clear {author.name} {facility} {field}"
    }
    :notice(about, after) => {
      narrows = @cutoffs.put(about, after) is some(before) and after > before
      "{if narrows { "narrow" } else { "distrust" }} lin {about.name} after {after}"
    }
    :partition(node) => "partition {node.name}"
    :reboot(node) => "crash {node.name}\nwait 2\nrestart {node.name}"
    :wait(ticks) => "wait {ticks * 4}"
    :settle => "settle"
  }
}

fn Plan.expected_rows(self) -> List<Text> {
  var numbers = Map<Author, Int>(), rows = Map<Text, Text>()
  for (author, place, new_value) in @changes {
    numbers.increment(author)
    if @cutoffs.get(author) is some(cutoff) and numbers[author] > cutoff { continue }
    if new_value is some(value) {
      rows[place] = "{place} {author.name}#{numbers[author]} {value}"
    } else {
      rows.swap_remove(place)
    }
  }

  rows.values().sorted()
}

fn data_rows(output: Str) -> List<Text> {
  rows = output.cut_text("Notices in force").0.lines().filter(line => line.contains("#"))
  rows.map(row => row.words().list().join(" "))
}

test "whatever the faults, the data is the trusted edits in the script's order" (
  steps: List<Step>,
  seed: Int,
  faults: Faults,
) {
  plan = Plan.of(steps)
  expect data_rows(output_of(plan.lines, seed, faults)) == plan.expected_rows()
}

test "lifting every notice prints what the script would have without them" (
  steps: List<Step>,
  seed: Int,
  faults: Faults,
) {
  plan = Plan.of(steps)
  lifts = plan.cutoffs.map((about, _) => "lift lin {about.name}\n").join("")
  without_notices = Plan.of(steps.filter(step => step is not :notice(..)))
  expect output_of("{plan.lines}{lifts}", seed, faults)
    == output_of(without_notices.lines, seed, faults)
}
