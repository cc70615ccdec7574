// What nodes write down and pass on. Each entry has a topic, and a number within that.
import ./approvals { Decision }
import ./edits { Edit }
import ./trust { Notice }

pub type Entry = change(Frozen<Edit>) | notice(Notice) | decision(Frozen<Decision>)

pub type Topic =
  | notice(moderator: Text, contributor: Text)
  | edits(author: Text)
  | decisions(moderator: Text)

pub fn Entry.topic(self) -> Topic {
  match self {
    :change(change) => :edits(change.stamp.id.author)
    :notice(notice) => :notice(notice.moderator, notice.contributor)
    :decision(decision) => :decisions(decision.id.moderator)
  }
}

pub fn Entry.number(self) -> Int {
  match self {
    :change(change) => change.stamp.id.number
    :notice(notice) => notice.revision
    :decision(decision) => decision.id.number
  }
}
