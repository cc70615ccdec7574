// Limits the work that notices, approvals, repeats, restarts and gossip take, in that order.
import tasks
import ../network { Faults, no_faults }
import ../session { data_rows, output_of }

// Plays the lines, and stops the test if they need more than 30 us each, and 60 us for each of
// `ticks`. A test counts steps for this, so the machine's speed doesn't matter.
fn output_in_time(lines: [Text], faults: Faults = no_faults, ticks: Int = 0) -> Text {
  limits = tasks.Limits { cpu: :total(30us * lines.size + 60us * ticks) }
  tasks.isolated(limits: limits, () => output_of(lines.join("\n"), faults: faults))
}

test "a wave of spammers can be rolled back quickly, beside a large list" {
  var lines = List.filled_by(2000, i => "set ann p{i} hours 9") + ["settle"]
  for i in 0..400 {
    lines.append([
      "contributor c{i} at south",
      "set c{i} p{i} hours spam",
      "distrust lin c{i} after 0",
    ])
  }

  expect data_rows(output_in_time(lines)).count(row => row.ends_with(" 9")) == 2000
}

test "no kind of notice is slowed by the facilities that it leaves as they were" {
  (there, back) = each<(Text, Text)>(
    ("distrust lin bot after 2999", "narrow lin bot after 3000"),
    ("distrust lin bot after 3000", "distrust lin bot after 3000"),
    ("distrust lin ann after 0", "lift lin ann"),
    ("distrust lin bo after 0", "lift lin bo"),
  )
  var lines = List.filled_by(3000, i => "set bot p{i} hours 9")
  lines.append(["set ann p0 phone 1", "distrust lin bot after 3000", "settle"])
  for _ in 0..400 { lines.append([there, back]) }
  expect data_rows(output_in_time(lines)).size == 3001
}

test "thousands of rows can be worked off quickly, even if they're all in one long chain" {
  facilities = each(1, 3000)
  var lines: List<Text> = ["contributor importer at south"]
  for i in 0..3000 {
    lines.append(["set importer p{i % facilities} hours 0", "set bo p{i % facilities} phone {i}"])
  }

  lines.append(["distrust lin importer after 0", "settle"])
  for number in 1..3000 { lines.append(["approve lin bo#{number}", "wait 1"]) }
  listed = output_in_time(lines).lines().filter(line => line.contains(" importer#"))
  expect listed.size == 1 and listed[0].starts_with("  bo#3000  importer#3000  current")
}

test "thousands of repeats are listed quickly, even if as many changes arrive late between them" {
  late_changes = each(0, 3000)
  var lines: List<Text> = ["set bot park toilets 400", "settle"]
  for i in 0..6000 {
    lines.push("set bo park hours 9-5")
    if i < late_changes { lines.push("set ann park hours 9-6") }
  }

  output = output_in_time(lines + ["distrust lin bot after 0"])
  expect data_rows(output) == ["park hours bo#{late_changes + 1} 9-5"]
  expect output.count(" current ") == 6000 - late_changes
}

test "nightly imports stay quick while nodes crash" {
  var lines = List<Text>()
  for night in 0..60 {
    lines.append(List.filled_by(200, i => "set bot p{i} hours 9"))
    lines.append(["set ann p0 note {night}", "set bo p1 note {night}", "settle"])
  }

  output = output_in_time(lines, Faults { loss: 60, repeat: 30, crash: 10 })
  expect data_rows(output).size == 202 and output.contains(" ann#60 ")
}

test "no outage is slowed by what a node already holds, whatever that is" {
  held = each(
    "set bo p@ hours 9",
    "set bo park hours @",
    "distrust lin bot after 0 through @",
    "approve lin bo#1",
  )
  (outage, crash) = each<(Text, network.Percent)>(
    ("crash south\nrestart south", 0),
    ("crash south\nsettle", 0),
    ("wait 1", 50),
  )
  var lines: List<Text> = ["set bo pool hours 9", "distrust lin ann after 0"]
  lines.append(List.filled_by(4000, i => held.replace("@", "{i + 1}")))
  for i in 1..=200 { lines.append([outage, "set bo pool hours {i}"]) }
  expect data_rows(output_in_time(lines, Faults { ..no_faults, crash })).last() is some(row)
    and row.starts_with("pool hours bo#")
    and row.ends_with(" 200")
}

test "spammers can be distrusted quickly one at a time, with a settle after each" {
  var lines = List<Text>()
  for i in 0..1000 {
    lines.append([
      "contributor c{i} at {["north", "south", "east"][i % 3]}",
      "set c{i} p{i} hours spam",
      "distrust lin c{i} after 0",
      "settle",
    ])
  }

  output = output_in_time(lines, ticks: 8000)
  expect output.contains("Data: none") and output.count(" lin\n") == 1000
}

test "no tick is slowed by the people, notices or approvals that the nodes already agree on" {
  set_time_limit(120s)
  crowd = each(
    "contributor c@ at east\nset c@ p@ hours 9",
    "contributor c@ at east\ndistrust lin c@ after 0",
    "moderator m@ at north\napprove m@ bo#1",
  )
  (work, ticks, faults) = each<(Text, Int, Faults)>(
    ("wait 1", 1, no_faults),
    ("set ann pool hours 8\nwait 1", 1, no_faults),
    ("set ann pool hours 8\nsettle", 8, no_faults),
    ("set ann pool hours 8\nwait 1", 2, Faults { loss: 20, repeat: 30, crash: 10 }),
    ("partition east\nset ann pool hours 8\nwait 1", 1, no_faults),
  )
  lines = ["set bo pool hours 9", "distrust lin bot after 0", "settle"].map(line => "{line}")
    + List.filled_by(2000, i => crowd.replace("@", "{i}"))
    + ["settle"]
    + List.filled(2000 / ticks, work)
  expect output_in_time(lines, faults, ticks: 2000).contains(" pool ")
}
