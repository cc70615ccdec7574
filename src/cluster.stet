// Runs several nodes on the simulated network, and crashes them. The seed decides every fault.
import random
import ./dataset { Dataset }
import ./gossip { Batch, Summary }
import ./moderation { Action }
import ./network { Faults, Network, Packet, happens, no_faults }
import ./node { Node }
import ./replica { Proposal }

const max_downtime_ticks = 10

// Settling goes on without faults after this long, so that it ends even if every packet is lost.
const faulty_settling_ticks = 1000

type Message = ask(Summary) | answer(Batch)

type Host {
  node: Node,
  restart_at: Int? = none,  // The tick at which it comes back from a random crash.
}

pub type Cluster {
  hosts: List<Host>,
  network: Network<Message>,
  faults: Faults,
  rng: random.Rng,
  clock: Int = 0,  // The nodes' clocks agree, and move on between any two edits.
  // All that was made anywhere. No node sees this: it tells `settle` when to stop.
  issued: Summary,
  crashes: Int = 0,
}

// The node was crashed on purpose, and hasn't been restarted.
pub data NodeIsDown {}

pub fn Cluster.new(seed: Int, faults: Faults) -> Cluster {
  issued = Summary { edit_counts: Map(), revisions: Map() }
  Cluster { hosts: [], network: Network.new<Message>(), faults, rng: random.new(seed), issued }
}

// Adds an empty node, and returns its index.
pub fn Cluster.add_node(edit self) -> Int {
  @hosts.push(Host { node: Node() })
  @hosts.size - 1
}

// All of an author's edits have to be made at the same node.
pub fn Cluster.write(edit self, home: Int, author: Str, proposal: Proposal) {
  @wait_until_up(home)
  @clock += 1
  @hosts[home].node.write(author, proposal, now: @clock)
  @issued.edit_counts.get_or_insert(author, 0) += 1
}

// All of a moderator's notices have to be made at the same node.
pub fn Cluster.moderate(edit self, home: Int, moderator: Str, contributor: Str, action: Action) {
  @wait_until_up(home)
  @hosts[home].node.moderate(moderator, contributor, action)
  @issued.revisions.increment((moderator, contributor))
}

pub fn Cluster.look_at(edit self, at: Int) -> Dataset {
  @wait_until_up(at)
  @hosts[at].node.running().dataset
}

fn Cluster.wait_until_up(edit self, at: Int) {
  while not @hosts[at].node.is_up() {
    if @hosts[at].restart_at is none { fail NodeIsDown {} }
    @tick(@faults)
  }
}

// The node stays down until it's restarted.
pub fn Cluster.crash(edit self, at: Int) {
  edit host = @hosts[at]
  if host.node.is_up() { @crashes += 1 }
  host.node.crash()
  host.restart_at = none
}

pub fn Cluster.restart(edit self, at: Int) {
  edit host = @hosts[at]
  if not host.node.is_up() { host.node.restart() }
  host.restart_at = none
}

pub fn Cluster.partition(edit self, nodes: [Int]) { @network.partition(nodes) }

pub fn Cluster.heal(edit self) { @network.heal() }

pub fn Cluster.wait(edit self, ticks: Int) {
  for _ in 0..ticks { @tick(@faults) }
}

// Heals the network, restarts every node, and runs until each has heard everything.
pub fn Cluster.settle(edit self) {
  @heal()
  for at in 0..@hosts.size { @restart(at) }

  // A node never forgets, so one that has caught up needn't be looked at again.
  calm_from = @network.ticks + faulty_settling_ticks
  for at in 0..@hosts.size {
    while not @is_caught_up(at) {
      @tick(if @network.ticks < calm_from { @faults } else { no_faults })
    }
  }

  for at in 0..@hosts.size { @restart(at) }
}

fn Cluster.is_caught_up(self, at: Int) -> Bool {
  @hosts[at].node.memory is some(replica) and gossip.summarize(replica) == @issued
}

fn Cluster.tick(edit self, faults: Faults) {
  var is_crashing = List<Bool>()
  for host in @hosts {
    is_crashing.push(host.node.is_up() and happens(faults.crash, edit @rng))
  }

  for packet in take @network.tick() { @deliver(packet, is_crashing[packet.to], faults) }

  for at in 0..@hosts.size {
    if is_crashing[at] {
      @crash(at)
      @hosts[at].restart_at = @network.ticks + 1 + @rng.below(max_downtime_ticks)
    } else if @hosts[at].restart_at == @network.ticks {
      @restart(at)
    }

    @ask_a_peer(at, faults)
  }
}

fn Cluster.deliver(edit self, packet: Packet<Message>, is_crashing: Bool, faults: Faults) {
  edit node = @hosts[packet.to].node
  if not node.is_up() { return }

  match packet.message {
    :ask(summary) => for batch in take gossip.answer(node.running(), summary) {
      reply = Packet { from: packet.to, to: packet.from, message: Message.answer(batch) }
      @network.send(reply, faults, edit @rng)
    }
    :answer(batch) => {
      // A crash can come partway through a batch.
      stored = if is_crashing { @rng.below(batch.size + 1) } else { batch.size }
      for entry in batch[..stored] { node.store(entry) }
    }
  }
}

fn Cluster.ask_a_peer(edit self, from: Int, faults: Faults) {
  replica = @hosts[from].node.memory else return
  if @hosts.size == 1 { return }

  to = (from + 1 + @rng.below(@hosts.size - 1)) % @hosts.size
  message = Message.ask(gossip.summarize(replica))
  @network.send(Packet { from, to, message }, faults, edit @rng)
}

pub fn Cluster.statistics(self) -> Text {
  "ticks {@network.ticks}, packets {@network.sent}, lost {@network.lost}, "
    + "repeated {@network.repeated}, crashes {@crashes}"
}
