const stormy = Faults { loss: 40, repeat: 30, crash: 10 }

fn three_nodes(seed: Int, faults: Faults) -> Cluster {
  var cluster = Cluster(seed, faults)
  for _ in 0..3 { _ = cluster.add_node() }
  cluster
}

fn hours(text: Str) -> Proposal {
  Proposal { facility: "library", field: "hours", new_value: text }
}

fn Cluster.hours_at_each_node(edit self) -> List<Text> {
  var shown = List<Text>()
  for at in 0..@hosts.size { shown.push(@look_at(at).value("library", "hours") else "-") }
  shown
}

test "a notice and a bad edit cross a partition in opposite directions" {
  var cluster = three_nodes(each(0..20), stormy)
  cluster.write(0, "ann", hours("9-21"))
  cluster.settle()

  cluster.partition([2])
  cluster.moderate(2, "lin", "bot", :distrust(0))
  cluster.write(1, "bot", hours("never"))
  cluster.wait(300)
  expect cluster.hours_at_each_node() == ["never", "never", "9-21"]
  expect cluster.crashes > 0 and cluster.network.lost > 0 and cluster.network.repeated > 0

  cluster.settle()
  expect cluster.hours_at_each_node() == ["9-21", "9-21", "9-21"]
  cluster.moderate(2, "lin", "bot", :lift)
  cluster.settle()
  expect cluster.hours_at_each_node() == ["never", "never", "never"]
}

test "a crashed node takes no edits, and keeps the one that only it had" {
  var cluster = three_nodes(1, stormy)
  cluster.write(0, "ann", hours("9-21"))
  cluster.crash(0)
  cluster.wait(50)
  expect cluster.write(0, "ann", hours("9-22")) fails NodeIsDown {}
  expect cluster.look_at(1).edits.is_empty()

  cluster.settle()
  expect cluster.hours_at_each_node() == ["9-21", "9-21", "9-21"]
}

test "settling ends at the extremes of every fault" {
  faults = Faults { loss: each(0, 100), repeat: each(0, 100), crash: each(0, 100) }
  var cluster = three_nodes(1, faults)
  cluster.wait(3)
  cluster.write(0, "ann", hours("9-21"))
  cluster.settle()
  expect cluster.hours_at_each_node() == ["9-21", "9-21", "9-21"]
}

test "a node that joins late catches up, and a lone node needs no network" {
  var cluster = Cluster(1, stormy)
  cluster.write(cluster.add_node(), "ann", hours("9-21"))
  cluster.wait(20)
  expect cluster.network.sent == 0

  _ = cluster.add_node()
  cluster.settle()
  expect cluster.hours_at_each_node() == ["9-21", "9-21"]
}
