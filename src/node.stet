// A replica with a disk. Whatever it takes in is written to its journal before anybody can see it,
// so a crash can't make it forget a notice, or give out an edit's number twice.
import ./edits { Edit }
import ./moderation { Action }
import ./replica { Proposal, Replica }
import ./trust { Notice }

pub type Entry = change(Frozen<Edit>) | notice(Notice)

pub type Node {
  pub readonly journal: List<Entry>,  // This stands for the disk.
  pub readonly memory: Replica?,      // This is none while the node is down.
}

pub fn Node.new() -> Node { Node { journal: [], memory: Replica() } }

pub fn Node.is_up(self) -> Bool { @memory is not none }

pub fn Node.running(self) -> read Replica {
  require @is_up()

  @memory else panic("the node is up")
}

// Takes in an edit or a notice, unless it's a repeat, stale or out of turn.
pub fn Node.store(edit self, entry: Entry) {
  require @is_up()
  claim @journal == old @journal or @journal == old @journal + [entry]

  edit replica = @memory else panic("the node is up")
  if apply(edit replica, entry) { @journal.push(entry) }
}

fn apply(edit replica: Replica, entry: Entry) -> Bool {
  match entry {
    :change(change) => replica.add_edit(change)
    :notice(notice) => replica.add_notice(notice)
  }
}

// Makes an edit for a contributor whose home this is.
pub fn Node.write(edit self, author: Str, proposal: Proposal, now: Int) {
  require @is_up()

  @store(:change(Frozen.of(@running().draft_edit(author, proposal, now))))
}

// Changes the notice of a moderator whose home this is.
pub fn Node.moderate(edit self, moderator: Str, contributor: Str, action: Action) {
  require @is_up()
  claim if fails { identical(self, old self) }

  notice = moderation.draft_notice(@running().dataset.trust, moderator, contributor, action)
  @store(:notice(notice))
}

pub fn Node.crash(edit self) {
  claim @journal == old @journal

  @memory = none
}

pub fn Node.restart(edit self) {
  claim @is_up() and @journal == old @journal

  // The notices go first, while there are no records for each of them to recompute.
  var replica = Replica()
  for entry in @journal {
    if entry is :notice(notice) { _ = replica.add_notice(notice) }
  }

  for entry in @journal {
    if entry is :change(change) { _ = replica.add_edit(change) }
  }

  @memory = replica
}
