// Limits the memory that wide records, many approvals and many nodes take, in that order.
import random
import tasks
import ../network { Faults, no_faults }
import ../session { data_rows, output_of }

// Plays the lines, and stops the test if they need more than 12 KB each.
fn output_in_proportion(lines: [Text], faults: Faults = no_faults) -> Text {
  limits = tasks.Limits { memory: lines.size * 12_000 }
  tasks.isolated(limits: limits, () => output_of(lines.join("\n"), faults: faults))
}

test "an import that mixed up facilities and fields can be rolled back in little memory" {
  lines = List.filled_by(2000, i => "set bot hours library-{i} 9") + ["distrust lin bot after 0"]
  expect output_in_proportion(lines).contains("Data: none")
}

test "a mixed-up import that goes on under a notice, beside other work, fits in little memory" {
  lines = List.filled_by(1000, i => "set {["bot", "ann"][i % 2]} hours library-{i} 9")
    + ["distrust lin bot after 500", "settle"]
    + List.filled_by(1000, i => "set bot hours park-{i} 9")
  expect data_rows(output_in_proportion(lines)).size == 1000
}

test "however edits are spread over facilities, fields and authors, they fit in little memory" {
  set_time_limit(120s)
  (facilities, fields) = each((1, 1), (1, 600), (1, 1200), (2, 600), (1200, 1))
  authors = each(1, 1200)
  var lines = List.filled_by(authors, i => "contributor c{i} at north")
  for i in 0..1200 {
    if i == 900 {
      lines.append(["distrust lin c0 after 900", "crash north", "settle"])
    }

    lines.push("set c{i % authors} p{i % facilities} f{i / facilities % fields} v{i}")
  }

  expect data_rows(output_in_proportion(lines + ["lift lin c0"])).size == facilities * fields
}

test "two nodes can add fields to one facility in turn, in little memory" {
  lines = List.filled_by(2400, i => "set {["bot", "ann"][i % 2]} hours f{i} 9\nwait {i % 2}")
  expect data_rows(output_in_proportion(lines)).size == 2400
}

test "wide records fit in little memory, whoever writes to them from wherever" {
  set_time_limit(120s)
  (authors, facilities, fields) = each((3, 1, 2400), (2400, 1, 2400), (3, 2, 1200), (3, 1, 1200))
  faults = each(no_faults, Faults { loss: 30, repeat: 10, crash: 10 })
  var rng = random.new(1), lines = List<Text>()
  for i in 0..2400 {
    author = "c{if authors == 3 { rng.below(3) } else { i }}"
    lines.push("set {author} p{i % facilities} f{i / facilities % fields} 9\nwait {rng.below(2)}")
  }

  people = List.filled_by(authors, i => "contributor c{i} at {["north", "south", "east"][i % 3]}")
  lines.insert(0, people.join("\n"))
  expect data_rows(output_in_proportion(lines, faults)).size == facilities * fields
}

test "a wide record fits in little memory while notices take fields out of it and put them back" {
  set_time_limit(120s)
  var lines = List.filled_by(1200, i => "set bot hours f{i} 9")
  for i in 1..=400 {
    lines.push("distrust lin bot after 0 through {i}\nset bo hours out{i} 9")
  }

  for i in 1..400 {
    lines.push("narrow lin bot after {i} through 400\nset bo hours in{i} 9")
  }

  lines.insert(1200, "settle")
  expect data_rows(output_in_proportion(lines + ["lift lin bot"])).size == 1999
}

test "a wave of spammers can be distrusted and worked off one at a time, in little memory" {
  var lines = List<Text>()
  for i in 1..=3000 {
    lines.append([
      "contributor c{i} at south\nset c{i} p{i} hours spam\nset bo p{i} phone 1",
      "distrust lin c{i} after 0\napprove lin bo#{i}",
    ])
  }

  expect output_in_proportion(lines).contains("Edits to review: none\nApprovals:")
}

test "hundreds of nodes with little to share can gossip for long in little memory" {
  lines = List.filled_by(300, i => "nodes n{i}") + ["set ann pool hours 9", "wait 300"]
  expect data_rows(output_in_proportion(lines)) == ["pool hours ann#1 9"]
}
