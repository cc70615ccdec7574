// How nodes catch up. A node sends a summary of what it holds, and its peer sends back the rest.
// Nothing is acknowledged, since what's lost is simply missing from the next summary too.
//
// Each entry has a topic, such as one author's edits. A summary's version counts the entries that
// its node has recorded, so it can only be compared with that node's other versions. Say that north
// has recorded ann#1, bo#1 and bo#2, in that order, and south has just ann#1.
//
// 1. South asks, by sending its summary, which is at version 1 (Cluster.ask_a_peer).
// 2. North has no bookmark for south, so it compares every topic (Ledger.compare). South lacks some
//    of bo's edits, a topic that last changed at north's version 3.
// 3. North keeps a bookmark, which says that south's version 1 has caught up through north's
//    version 2. That doesn't mean that south has north's first two entries, but only that it lacks
//    nothing in the topics that haven't changed since then. Here that's ann's edits.
// 4. North answers with a batch of bo#1 and bo#2 (`answer`, below).
// 5. South stores them (Node.store), which brings its summary to version 3.
// 6. When south next asks, north starts from the bookmark, and so only compares bo's edits. If the
//    answer was lost, it sends them again. Otherwise it sends nothing, and keeps a bookmark that
//    south's version 3 has caught up through north's version 3.
// 7. If a late copy of the first ask arrives now, north doesn't start from that newer bookmark. So
//    bookmarks only save work, and never change an answer.
import ./approvals { DecisionId }
import ./edits { EditId }
import ./entries { Entry, Topic }
import ./node { Node, has_heard }
import ./replica { Replica }
import ./summary { Summary }

pub type Batch = List<Entry>

pub spec fn holds(own: Replica, entry: Entry) -> Bool {
  match entry {
    :change(change) => own.dataset.edits.get(change.stamp.id) == change
    :notice(notice) => own.dataset.trust.notice(notice.moderator, notice.contributor) == notice
    :decision(decision) => own.dataset.approvals.decisions.get(decision.id) == decision
  }
}

// The batch has all that the node holds on the topic and the summary lacks, and no other edit or
// decision. Edits come oldest first, and decisions newest first.
spec fn is_batch_for(batch: [Entry], own: Replica, theirs: Summary, topic: Topic) -> Bool {
  opaque

  claim if result {
    every entry in batch { holds(own, entry) }
  }

  (every entry: Entry {
    if holds(own, entry) and entry.topic() == topic and not theirs.has(topic, entry.number()) {
      batch.has(entry)
    }
  })
    and (every entry in batch {
      holds(own, entry)
        and entry.topic() == topic
        and (entry is :notice(_) or not theirs.has(topic, entry.number()))
    })
    and every at in 1..batch.size {
      if topic is :edits(_) {
        batch[at - 1].number() < batch[at].number()
      } else {
        batch[at - 1].number() > batch[at].number()
      }
    }
}

// Returns what the summary lacks, as a batch for each notice, one for each author's edits and one
// for each moderator's decisions. They can be lost, repeated or reordered: a node never forgets, so
// a batch always begins at or before the edit that its asker needs next. Distrusted edits are sent
// too, since a notice may be lifted.
pub fn answer(edit node: Node, peer: Int, theirs: Summary) -> List<Batch> {
  claim identical(node.replica, (old node).replica) and node.is_up == (old node).is_up

  // Nothing is made up or altered.
  claim every batch in result {
    every entry in batch { holds(node.replica, entry) }
  }

  // Nothing that the asker lacks is held back, unless it has said before that it has it.
  claim every entry: Entry {
    if holds(node.replica, entry) and not theirs.has(entry.topic(), entry.number()) {
      (old node).ledger.assumes(peer, entry.topic(), entry.number())
        or any batch in result { is_batch_for(batch, node.replica, theirs, entry.topic()) }
    }
  }

  var topics = node.compare(peer, theirs)
  topics.sort_by_int(turn_of)
  batches = topics.map(topic => batch_for(node, theirs, topic))
  prove every at, topic in topics { is_batch_for(batches[at], node.replica, theirs, topic) }
  prove every entry: Entry {
    if holds(node.replica, entry) { node.ledger.summary.has(entry.topic(), entry.number()) }
  }

  batches
}

// The order decides which faults a seed gives to which batches.
table turn_of(topic: Topic) -> Int {
  :notice(_, _) => 0
  :edits(_)     => 1
  :decisions(_) => 2
}

fn batch_for(node: Node, theirs: Summary, topic: Topic) -> Batch {
  claim is_batch_for(result, node.replica, theirs, topic)

  known = node.replica.dataset
  heard = node.ledger.summary.numbers(topic)
  prove every number: Int { heard.has(number) == has_heard(node.replica, topic, number) }
  prove every number: Int {
    theirs.numbers(topic).has(number) == theirs.has(topic, number)
  }

  match topic {
    :notice(moderator, contributor) => [
      :notice(known.trust.notice(moderator, contributor) else panic("the summary has it")),
    ]
    :edits(author) => {
      oldest_first = heard.missing_from(theirs.numbers(topic)).reversed()
      oldest_first.map(number => Entry.change(known.edits[EditId { author, number }]))
    }
    :decisions(moderator) => {
      // So a crash that cuts the batch short can't leave an approval without the decision that
      // withdrew it.
      newest_first = heard.missing_from(theirs.numbers(topic))
      decisions = known.approvals.decisions
      newest_first.map(number => Entry.decision(decisions[DecisionId { moderator, number }]))
    }
  }
}
