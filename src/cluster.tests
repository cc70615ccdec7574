import ./samples { hours_proposal }
import ./spans { Span }

const stormy = Faults { loss: 40, repeat: 30, crash: 10 }

fn three_nodes(seed: Int, faults: Faults) -> Cluster {
  var cluster = Cluster(seed, faults)
  for _ in 0..3 { _ = cluster.add_node() }
  cluster
}

fn Cluster.hours_at_each_node(edit self) -> List<Text> {
  var shown = List<Text>()
  for at in 0..@hosts.size { shown.push(@look_at(at).value("library", "hours") else "-") }
  shown
}

test "a notice and a bad edit cross a partition in opposite directions" {
  var cluster = three_nodes(each(0..20), stormy)
  cluster.write(0, "ann", hours_proposal("9-21"))
  cluster.settle()

  cluster.partition([2])
  cluster.moderate(2, "lin", "bot", :distrust(Span(0)))
  cluster.write(1, "bot", hours_proposal("never"))
  cluster.wait(300)
  expect cluster.hours_at_each_node() == ["never", "never", "9-21"]
  expect cluster.crashes > 0 and cluster.network.lost > 0 and cluster.network.repeated > 0

  cluster.settle()
  expect cluster.hours_at_each_node() == ["9-21", "9-21", "9-21"]
  cluster.moderate(2, "lin", "bot", :lift)
  cluster.settle()
  expect cluster.hours_at_each_node() == ["never", "never", "never"]
}

test "a crashed node takes no edits, and keeps the one that only it had" {
  var cluster = three_nodes(1, stormy)
  cluster.write(0, "ann", hours_proposal("9-21"))
  cluster.crash(0)
  cluster.wait(50)
  expect cluster.write(0, "ann", hours_proposal("9-22")) fails NodeIsDown {}
  expect cluster.look_at(1).edits.is_empty()

  cluster.settle()
  expect cluster.hours_at_each_node() == ["9-21", "9-21", "9-21"]
}

test "settling ends at the extremes of every fault" {
  faults = Faults { loss: each(0, 100), repeat: each(0, 100), crash: each(0, 100) }
  var cluster = three_nodes(1, faults)
  cluster.wait(3)
  cluster.write(0, "ann", hours_proposal("9-21"))
  cluster.settle()
  expect cluster.hours_at_each_node() == ["9-21", "9-21", "9-21"]
}

test "a node that joins late catches up, and a lone node needs no network" {
  var cluster = Cluster(1, stormy)
  cluster.write(cluster.add_node(), "ann", hours_proposal("9-21"))
  cluster.wait(20)
  expect cluster.network.sent == 0

  _ = cluster.add_node()
  cluster.settle()
  expect cluster.hours_at_each_node() == ["9-21", "9-21"]
}

test "a node that crashed at random is back within 10 ticks" {
  var downtimes = Set<Int>()
  for seed in 0..100 {
    var cluster = three_nodes(seed, Faults { ..no_faults, crash: 100 })
    cluster.wait(1)
    _ = cluster.look_at(1)
    downtimes.add(cluster.network.ticks - 1)
  }

  expect downtimes.keys().sorted() == [1, 2, 3, 4, 5, 6, 7, 8, 9, 10]
}

test "a node that's crashed on purpose stays down, even if it had just crashed at random" {
  var cluster = three_nodes(1, Faults { ..no_faults, crash: 100 })
  cluster.wait(1)
  cluster.crash(1)
  cluster.wait(50)
  expect cluster.look_at(1) fails NodeIsDown {}
}

test "faults go on for 1,000 ticks of settling, pause until it's done, and then resume" {
  var cluster = three_nodes(1, Faults { ..no_faults, loss: 100 })
  cluster.wait(100)
  cluster.write(0, "ann", hours_proposal("9-21"))
  cluster.settle()
  expect cluster.network.lost == 3 * 1100

  cluster.wait(10)
  expect cluster.network.lost >= 3 * 1110
}

test "settling leaves every node running, with all that was made" {
  var cluster = three_nodes(each(0..20), Faults { ..stormy, crash: 30 })
  for _ in 0..4 { _ = cluster.add_node() }
  cluster.write(6, "bot", hours_proposal("never"))
  cluster.moderate(3, "lin", "bot", :distrust(Span(0)))
  cluster.settle()
  for host in cluster.hosts { expect host.node.is_up and host.node.journal.size == 2 }
}

test "nodes crash as often as was asked" {
  var cluster = Cluster(1, Faults { ..no_faults, crash: 20 })
  for _ in 0..1000 { _ = cluster.add_node() }
  cluster.wait(1)
  expect 160 <= cluster.crashes <= 240
}

test "an answer can be lost or repeated, like any other packet" {
  (loss, repeat, copies) =
    each<(network.Percent, network.Percent, Int)>((0, 0, 1), (100, 0, 0), (0, 100, 2))
  var cluster = three_nodes(1, no_faults)
  cluster.write(0, "ann", hours_proposal("9-21"))
  message = Message.ask(cluster.hosts[1].node.ledger.summary)
  cluster.deliver(Packet { from: 1, to: 0, message }, false, Faults { loss, repeat, crash: 0 })
  expect cluster.network.in_flight.values().sum(packets => packets.size) == copies
}

test "a crash can cut a batch short at any point, and the rest arrives later" {
  var stored = Set<Int>()
  for seed in 0..40 {
    var cluster = three_nodes(seed, no_faults)
    for text in ["9-17", "9-21", "9-22"] { cluster.write(0, "ann", hours_proposal(text)) }
    message = Message.answer(cluster.hosts[0].node.journal)
    cluster.deliver(Packet { from: 0, to: 1, message }, true, no_faults)
    cluster.crash(1)
    stored.add(cluster.hosts[1].node.journal.size)
    cluster.settle()
    expect cluster.hours_at_each_node() == ["9-22", "9-22", "9-22"]
  }

  expect stored.keys().sorted() == [0, 1, 2, 3]
}
