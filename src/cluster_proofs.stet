// The terms that cluster.stet's claims use, and the lemmas that its proofs need. None of this runs.
part of cluster

// Each author's edits are numbered with no gap, and the summary has just the entries that were
// made.
spec fn is_summarized(made: History, issued: Summary) -> Bool {
  (every id: EditId {
    made.edits.has(id) == (1 <= id.number <= made.count_by(id.author))
  }) and every topic: Topic, number: Int { issued.has(topic, number) == made.has(topic, number) }
}

// What's in a journal stays there. So a home keeps all that was made at it, and `settle` needn't go
// back to a node that has caught up.
spec fn journals_only_grew(before: [Host], now: [Host]) -> Bool {
  before.size <= now.size and every at, host in before {
    every entry in host.node.journal { now[at].node.journal.has(entry) }
  }
}

// What a node's summary has said stays true. So an ask that's still in flight is true when it
// arrives, and so is a bookmark that was made from it.
spec fn summaries_only_grew(before: [Host], now: [Host]) -> Bool {
  every at: Int, topic: Topic, number: Int {
    if is_heard_at(before, at, topic, number) { is_heard_at(now, at, topic, number) }
  }
}

spec fn is_kept_at(hosts: [Host], home: Int?, entry: Entry) -> Bool {
  home is some(at) and 0 <= at < hosts.size and hosts[at].node.journal.has(entry)
}

// The message has no entry that nobody made.
spec fn is_genuine(message: Message, made: History) -> Bool {
  if message is :answer(batch) {
    every entry in batch { made.accounts_for(entry) }
  } else {
    true
  }
}

spec fn carries_only(network: Network<Message>, made: History) -> Bool {
  every _, packets in network.in_flight {
    every packet in packets { is_genuine(packet.message, made) }
  }
}

spec fn is_heard_at(hosts: [Host], at: Int, topic: Topic, number: Int) -> Bool {
  0 <= at < hosts.size and hosts[at].node.ledger.summary.has(topic, number)
}

// The node has all that the summary says, though it may have heard more since.
spec fn is_true_of(summary: Summary, hosts: [Host], at: Int) -> Bool {
  every topic: Topic, number: Int {
    if summary.has(topic, number) { is_heard_at(hosts, at, topic, number) }
  }
}

spec fn asks_truly(network: Network<Message>, hosts: [Host]) -> Bool {
  every _, packets in network.in_flight {
    every packet in packets {
      if packet.message is :ask(summary) { is_true_of(summary, hosts, packet.from) }
    }
  }
}

spec fn assumes_truly(ledger: Ledger, hosts: [Host]) -> Bool {
  every peer: Int, topic: Topic, number: Int {
    if ledger.assumes(peer, topic, number) { is_heard_at(hosts, peer, topic, number) }
  }
}

// The script crashed the node, so it won't come back by itself.
spec fn Host.is_stopped(self) -> Bool { not @node.is_up and @restart_at is none }

spec fn has_the_same_stopped(before: [Host], now: [Host]) -> Bool {
  before.size == now.size and every at, host in before { now[at].is_stopped() == host.is_stopped() }
}

spec fn differ_only_at(before: [Host], now: [Host], at: Int) -> Bool {
  0 <= at < now.size
    and before.size == now.size
    and every i, host in before { i == at or identical(now[i], host) }
}

// An author's next number at their home is the next one anywhere, and no node is ahead of the
// clock.
proof fn a_home_knows_its_author(cluster: Cluster, home: Int, next: EditId) {
  require 0 <= home < cluster.hosts.size
  require (cluster.history.author_homes.get(next.author) else home) == home

  spec replica = cluster.hosts[home].node.replica
  claim replica.edit_count(next.author) == cluster.history.count_by(next.author)
  claim replica.latest_time.clock <= cluster.clock

  prove every id: EditId {
    if replica.dataset.edits.get(id) is some(change) { cluster.history.edits.get(id) == change }
  }

  spec last = EditId {
    ..next,
    number: max(replica.edit_count(next.author), cluster.history.count_by(next.author)),
  }

  prove replica.dataset.edits.has(last) == cluster.history.edits.has(last)
}

proof fn a_home_knows_its_notice(cluster: Cluster, home: Int, moderator: Text, contributor: Text) {
  require 0 <= home < cluster.hosts.size
  require (cluster.history.moderator_homes.get(moderator) else home) == home
  claim cluster.hosts[home].node.replica.dataset.trust.notice(moderator, contributor)
    == cluster.history.notices.get((moderator, contributor))
}

proof fn a_home_knows_its_decisions(cluster: Cluster, home: Int, id: DecisionId) {
  require 0 <= home < cluster.hosts.size
  require (cluster.history.moderator_homes.get(id.moderator) else home) == home
  claim cluster.hosts[home].node.replica.dataset.approvals.decisions.has(id)
    == cluster.history.decisions.has(id)
}
