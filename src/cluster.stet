// Runs several nodes on the simulated network, and crashes them. The seed decides every fault.
//
// The ticks come first, then outages and settling, and last what people do and see at a node.
part cluster_proofs

import random
import ./approvals { DecisionId }
import ./dataset { Dataset, has_heard_the_same }
import ./edits { EditId }
import ./entries { Entry, Topic }
import ./gossip { Batch, holds }
import ./history { History }
import ./ledger { Ledger }
import ./moderation { Action, Refusal, Verdict, carries_out, gives, is_allowed }
import ./network { Faults, Network, Packet, happens, no_faults }
import ./node { Node, has_heard }
import ./replica { Proposal, says }
import ./summary { Summary }

const max_downtime_ticks = 10

// Settling goes on without faults after this long, so that it ends even if every packet is lost.
const faulty_settling_ticks = 1000

type Message = ask(Summary) | answer(Batch)

type Host {
  node: Node,
  restart_at: Int? = none,  // The tick at which it comes back from a random crash.
}

// The node was crashed on purpose, and hasn't been restarted.
pub data NodeIsDown {}

pub type Cluster {
  hosts: List<Host>,
  network: Network<Message>,
  faults: Faults,
  rng: random.Rng,
  clock: Int = 0,  // The nodes' clocks agree, and move on between any two edits.
  // The ledger of all that was made anywhere. No node sees it. `settle` compares each node's
  // summary with it, to tell when to stop.
  issued: Ledger,
  crashes: Int = 0,
  pub readonly history: ProofOnly<History> = proof_only(History.new()),
}
  // The `issued` ledger and the clock keep step with what's made, and no fault or outage changes
  // that.
  claim @history.is_filed_by_name() and is_summarized(@history, @issued.summary)
  claim @history.is_stamped_in_order() and @clock == @history.writes.size
  claim every method except [write, moderate, decide] { identical(@history, old @history) }

  // No edit waits for one that can never arrive.
  claim @history.has_every_basis()

  // No node ever forgets an entry.
  claim every method { journals_only_grew(old @hosts, @hosts) }

  // Asks and bookmarks name topics and numbers, not entries, so the claims about them below need
  // the same to be said of summaries.
  claim every method { summaries_only_grew(old @hosts, @hosts) }

  // No node or packet holds anything that nobody made, so an edit's number names one edit
  // everywhere.
  claim every host in @hosts {
    every entry in host.node.journal { @history.accounts_for(entry) }
  }
  claim carries_only(@network, @history)

  // No summary or bookmark says that a node has more than it does.
  claim asks_truly(@network, @hosts)
  claim assumes_truly(@issued, @hosts)
  claim every host in @hosts { assumes_truly(host.node.ledger, @hosts) }

  // Whatever somebody made is in the journal at their home.
  claim every id: EditId {
    if @history.edits.get(id) is some(change) {
      is_kept_at(@hosts, @history.author_homes.get(id.author), :change(change))
    }
  }
  claim every moderator: Text, contributor: Text {
    if @history.notices.get((moderator, contributor)) is some(notice) {
      is_kept_at(@hosts, @history.moderator_homes.get(moderator), :notice(notice))
    }
  }
  claim every id: DecisionId {
    if @history.decisions.get(id) is some(decision) {
      is_kept_at(@hosts, @history.moderator_homes.get(id.moderator), :decision(decision))
    }
  }

pub fn Cluster.new(seed: Int, faults: Faults) -> Cluster {
  issued = Ledger()
  Cluster { hosts: [], network: Network.new<Message>(), faults, rng: random.new(seed), issued }
}

// Adds an empty node, and returns its index.
pub fn Cluster.add_node(edit self) -> Int {
  @hosts.push(Host { node: Node() })
  @hosts.size - 1
}

pub fn Cluster.wait(edit self, ticks: Int) {
  for _ in 0..ticks { @tick(@faults) }
}

// One tick chooses the nodes that will crash, and delivers the packets that are due. Then those
// nodes crash, any whose downtime is over restart, and each running node asks one peer for what it
// lacks.
fn Cluster.tick(edit self, faults: Faults) {
  // A random crash never leaves a node down for good, and a node that was stopped stays down.
  claim has_the_same_stopped(old @hosts, @hosts)

  var is_crashing = List<Bool>()
  for at, host in @hosts {
    invariant is_crashing.size == at
      and every i in 0..at { not (is_crashing[i] and @hosts[i].is_stopped()) }

    is_crashing.push(host.node.is_up and happens(faults.crash, edit @rng))
  }

  for packet in take @network.tick() {
    invariant has_the_same_stopped(old @hosts, @hosts)

    @deliver(packet, is_crashing[packet.to], faults)
  }

  for at in 0..@hosts.size {
    invariant has_the_same_stopped(old @hosts, @hosts)

    if is_crashing[at] {
      @crash(at)
      @hosts[at].restart_at = @network.ticks + 1 + @rng.below(max_downtime_ticks)
    } else if @hosts[at].restart_at == @network.ticks {
      @restart(at)
    }

    @ask_a_peer(at, faults)
  }
}

fn Cluster.ask_a_peer(edit self, from: Int, faults: Faults) {
  claim identical(@hosts, old @hosts)

  if not @hosts[from].node.is_up or @hosts.size == 1 { return }

  to = (from + 1 + @rng.below(@hosts.size - 1)) % @hosts.size
  message = Message.ask(@hosts[from].node.ledger.summary)
  @network.send(Packet { from, to, message }, faults, edit @rng)
}

fn Cluster.deliver(edit self, packet: Packet<Message>, is_crashing: Bool, faults: Faults) {
  proved require is_genuine(packet.message, @history)
  proved require if packet.message is :ask(summary) { is_true_of(summary, @hosts, packet.from) }
  claim has_the_same_stopped(old @hosts, @hosts)

  if not @hosts[packet.to].node.is_up { return }

  match packet.message {
    :ask(summary) => {
      batches = @answer(packet.to, packet.from, summary)
      for batch in take batches {
        invariant carries_only(@network, @history)

        reply = Packet { from: packet.to, to: packet.from, message: Message.answer(batch) }
        prove is_genuine(reply.message, @history)
        @network.send(reply, faults, edit @rng)
      }
    }
    :answer(batch) => {
      // A crash can come partway through a batch.
      stored = if is_crashing { @rng.below(batch.size + 1) } else { batch.size }
      for entry in batch[..stored] { @hosts[packet.to].node.store(entry) }
    }
  }
}

fn Cluster.answer(edit self, at: Int, asker: Int, theirs: Summary) -> List<Batch> {
  proved require is_true_of(theirs, @hosts, asker)
  claim 0 <= at < @hosts.size and 0 <= asker < @hosts.size
  claim identical(@network, old @network) and has_the_same_stopped(old @hosts, @hosts)
  claim every batch in result {
    every entry in batch { @history.accounts_for(entry) }
  }

  // Nothing is held back. This goes by what the two nodes hold, and not by what their summaries and
  // bookmarks say.
  claim every entry: Entry {
    if holds(@hosts[at].node.replica, entry)
        and not has_heard(@hosts[asker].node.replica, entry.topic(), entry.number()) {
      any batch in result { batch.has(entry) }
    }
  }

  edit node = @hosts[at].node
  batches = gossip.answer(edit node, asker, theirs)
  prove every batch in batches {
    every entry in batch { node.journal.has(entry) }
  }

  batches
}

pub fn Cluster.partition(edit self, nodes: [Int]) { @network.partition(nodes) }

pub fn Cluster.heal(edit self) { @network.heal() }

// The node stays down until it's restarted.
pub fn Cluster.crash(edit self, at: Int) {
  claim differ_only_at(old @hosts, @hosts, at)

  edit host = @hosts[at]
  if host.node.is_up { @crashes += 1 }
  host.node.crash()
  host.restart_at = none
}

pub fn Cluster.restart(edit self, at: Int) {
  claim differ_only_at(old @hosts, @hosts, at) and @hosts[at].node.is_up

  edit host = @hosts[at]
  host.node.restart()
  host.restart_at = none
}

fn Cluster.wait_until_up(edit self, at: Int) {
  claim 0 <= at < @hosts.size and @hosts.size == (old @hosts).size
  claim if succeeds { @hosts[at].node.is_up }
  claim fails == (old @hosts)[at].is_stopped()

  while not @hosts[at].node.is_up {
    invariant has_the_same_stopped(old @hosts, @hosts)

    if @hosts[at].restart_at is none { fail NodeIsDown {} }
    @tick(@faults)
  }
}

// Heals the network, restarts every node, and runs until each has heard everything.
pub fn Cluster.settle(edit self) {
  claim @is_settled()

  @heal()
  for at in 0..@hosts.size { @restart(at) }

  // A node never forgets, so one that has caught up needn't be looked at again.
  calm_from = @network.ticks + faulty_settling_ticks
  for at in 0..@hosts.size {
    invariant every i in 0..at { @history.is_all_in(@hosts[i].node.journal) }

    while not @is_caught_up(at) {
      invariant every i in 0..at { @history.is_all_in(@hosts[i].node.journal) }

      @tick(if @network.ticks < calm_from { @faults } else { no_faults })
    }
  }

  for at in 0..@hosts.size {
    invariant every host in @hosts { @history.is_all_in(host.node.journal) }
    invariant every i in 0..at { @hosts[i].node.is_up }

    @restart(at)
  }

  prove every host in @hosts { @history.is_known_to(host.node.replica.dataset) } by {
    history.a_full_journal_is_known(@history, host.node)
  }
}

fn Cluster.is_caught_up(edit self, at: Int) -> Bool {
  claim if result { @history.is_all_in(@hosts[at].node.journal) }

  node = @hosts[at].node
  if not node.is_up { return false }
  lacking = @issued.compare(at, node.ledger.summary)
  prove if lacking.is_empty() { @history.is_all_in(node.journal) } by {
    history.a_node_that_has_heard_everything_holds_it(@history, node)
  }

  lacking.is_empty()
}

// Every node is running, and has heard all that was made anywhere.
pub spec fn Cluster.is_settled(self) -> Bool {
  every host in @hosts {
    host.node.is_up and @history.is_known_to(host.node.replica.dataset)
  }
}

pub fn Cluster.write(edit self, home: Int, author: Str, proposal: Proposal) {
  // All of an author's edits have to be made at the same node.
  proved require (@history.author_homes.get(author) else home) == home

  // No notice or random fault turns an edit away.
  claim fails == (old @hosts)[home].is_stopped()
  claim if fails { identical(@history, old @history) }
  claim if succeeds {
    @hosts[home].node.journal.last() is some(:change(made))
      and identical(@history, (old @history).with_entry(:change(made), home))
      and says(made, proposal)
      and made.stamp.id.author == author
      and made.stamp.id.number == (old @history).count_by(made.stamp.id.author) + 1
      and made.stamp.time.clock == old @clock + 1
  }

  @wait_until_up(home)
  proof a_home_knows_its_author(self, home, @hosts[home].node.replica.next_id(author))
  spec known = @hosts[home].node.replica.dataset
  proof history.a_node_only_holds_edits_that_were_made(@history, @hosts[home].node)
  @clock += 1
  @hosts[home].node.write(author, proposal, now: @clock)
  prove @history.with_entry(newest_entry(@hosts[home].node), home).has_every_basis() by {
    if newest_entry(@hosts[home].node) is :change(made) {
      history.a_new_edit_relies_on_made_ones(@history, known, made, home)
    }
  }

  record_as_made(edit @issued, edit @history, newest_entry(@hosts[home].node), home)
}

pub fn Cluster.moderate(edit self, home: Int, moderator: Str, contributor: Str, action: Action) {
  // All of a moderator's notices have to be made at the same node.
  proved require (@history.moderator_homes.get(moderator) else home) == home

  // If its node is running, an action is refused just when the newest notice anywhere rules it out.
  spec is_due = is_allowed(action, (old @history).notices.get((moderator, contributor))?.span)
  claim succeeds == (is_due and not (old @hosts)[home].is_stopped())
  claim if fails Refusal(_) { not is_due }
  claim if fails { identical(@history, old @history) }
  claim if succeeds {
    @hosts[home].node.journal.last() is some(:notice(made))
      and identical(@history, (old @history).with_entry(:notice(made), home))
      and carries_out(made, moderator, contributor, action)
  }

  @wait_until_up(home)
  proof a_home_knows_its_notice(self, home, moderator, contributor)
  @hosts[home].node.moderate(moderator, contributor, action)
  record_as_made(edit @issued, edit @history, newest_entry(@hosts[home].node), home)
}

pub fn Cluster.decide(edit self, home: Int, moderator: Str, about: EditId, verdict: Verdict) {
  // All of a moderator's decisions have to be made at the same node.
  proved require (@history.moderator_homes.get(moderator) else home) == home

  claim (fails NodeIsDown(_)) == (old @hosts)[home].is_stopped()
  claim if fails { identical(@history, old @history) }
  claim if succeeds {
    @hosts[home].node.journal.last() is some(:decision(made))
      and identical(@history, (old @history).with_entry(:decision(made), home))
      and not (old @history).decisions.has(made.id)
      and gives(made, moderator, about, verdict)
  }

  @wait_until_up(home)
  proof a_home_knows_its_decisions(
    self,
    home,
    @hosts[home].node.replica.dataset.approvals.next_id(moderator),
  )
  @hosts[home].node.decide(moderator, about, verdict)
  record_as_made(edit @issued, edit @history, newest_entry(@hosts[home].node), home)
}

// This takes the two fields, since a Cluster's claims don't hold until both have the new entry.
fn record_as_made(edit issued: Ledger, edit made: ProofOnly<History>, entry: Entry, home: Int) {
  proved require issued.summary.can_take(entry)

  issued.record(entry)
  made = proof_only(made.with_entry(entry, home))
}

fn newest_entry(node: Node) -> read Entry {
  require node.journal.size > 0

  node.journal[node.journal.size - 1]
}

pub fn Cluster.look_at(edit self, at: Int) -> Dataset {
  // So what reliance.stet proves holds at every `show`.
  claim if succeeds { @history.includes(result) }
  claim if succeeds and @history.is_known_to(result) { result.holds_every_basis() }

  @wait_until_up(at)
  @hosts[at].node.replica.dataset
}

// Returns what every node knows.
pub fn Cluster.agreed(self) -> read Dataset {
  proved require @is_settled()
  claim @history.is_known_to(result) and result.holds_every_basis()
  claim every host in @hosts { has_heard_the_same(host.node.replica.dataset, result) }

  // Each field has the value of the last trusted line that wrote it.
  claim every facility: Text, field: Text {
    result.value(facility, field) == @history.value(facility, field)
  } by {
    history.the_last_trusted_line_decides(@history, result, facility, field)
  }

  @hosts[0].node.replica.dataset
}

pub fn Cluster.statistics(self) -> Text {
  "ticks {@network.ticks}, packets {@network.sent}, lost {@network.lost}, "
    + "repeated {@network.repeated}, crashes {@crashes}"
}
