// All that people have made, at any node. No node sees this and it's never built: the claims on the
// cluster hold its nodes and packets up against it.
import ./dataset { Dataset }
import ./edits { Edit, EditId }
import ./node { Entry }
import ./trust { Notice }

pub spec data History {
  edits: SpecMap<EditId, Frozen<Edit>>,
  notices: SpecMap<(Text, Text), Notice>,  // The newest revisions, by moderator and contributor.
  author_homes: SpecMap<Text, Int>,        // Where each has made their edits so far.
  moderator_homes: SpecMap<Text, Int>,
}

pub spec fn History.new() -> History {
  History {
    edits: SpecMap<EditId, Frozen<Edit>>(),
    notices: SpecMap<(Text, Text), Notice>(),
    author_homes: SpecMap<Text, Int>(),
    moderator_homes: SpecMap<Text, Int>(),
  }
}

pub spec fn History.with_entry(self, entry: Entry, home: Int) -> History {
  match entry {
    :change(change) => History {
      ..self,
      edits: @edits.with_entry(change.stamp.id, change),
      author_homes: @author_homes.with_entry(change.stamp.id.author, home),
    }
    :notice(notice) => History {
      ..self,
      notices: @notices.with_entry((notice.moderator, notice.contributor), notice),
      moderator_homes: @moderator_homes.with_entry(notice.moderator, home),
    }
  }
}

// The entry is one that somebody made, or else a notice that has been revised since.
pub spec fn History.accounts_for(self, entry: Entry) -> Bool {
  match entry {
    :change(change) => @edits.get(change.stamp.id) == change
    :notice(notice) => @notices.get((notice.moderator, notice.contributor)) is some(newest)
      and (notice.revision < newest.revision or notice == newest)
  }
}

// The journal has every edit, and the newest revision of every notice.
pub spec fn History.is_all_in(self, journal: [Entry]) -> Bool {
  (every id: EditId {
    if @edits.get(id) is some(change) { journal.has(:change(change)) }
  })
    and every moderator: Text, contributor: Text {
      if @notices.get((moderator, contributor)) is some(notice) { journal.has(:notice(notice)) }
    }
}

// The dataset has heard all that was made, and nothing else.
pub spec fn History.is_known_to(self, known: Dataset) -> Bool {
  (every id: EditId { known.edits.get(id) == @edits.get(id) })
    and every moderator: Text, contributor: Text {
      known.trust.notice(moderator, contributor) == @notices.get((moderator, contributor))
    }
}
