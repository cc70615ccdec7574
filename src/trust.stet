// The moderators' notices, and which edits they distrust.
import ./coverage { Coverage }
import ./edits { EditId }
import ./spans { Span }

// What one moderator says about one contributor. To narrow or lift a notice, its moderator issues
// it again with the next revision.
pub data Notice {
  moderator: Text,
  contributor: Text,
  revision: Int,
  span: Span?,  // The numbers that are distrusted. This is none once it's lifted.
} where revision >= 1

// The newest revision that a node has heard of each notice. A lifted notice stays here, so that a
// late copy of an older revision is known to be stale.
pub type Trust {
  notices: Map<Text, Map<Text, Notice>>,    // By contributor, and then by moderator.
  pub readonly coverage: Frozen<Coverage>,  // What they distrust, in a form that's cheap to keep.
}
  claim every id: EditId { @coverage.has(id) == is_covered(@notices, id) }
  claim every contributor, about in @notices {
    every moderator, notice in about {
      notice.contributor == contributor and notice.moderator == moderator
    }
  }

fn is_covered(notices: Map<Text, Map<Text, Notice>>, id: EditId) -> Bool {
  about = notices.get(id.author) else return false
  about.any((_, notice) => notice.span is some(span) and span.has(id.number))
}

pub fn Trust.new() -> Trust {
  claim every moderator: Text, contributor: Text { result.notice(moderator, contributor) is none }

  Trust { notices: Map(), coverage: Frozen.of(Coverage()) }
}

pub fn Trust.notice(self, moderator: Str, contributor: Str) -> read Notice? {
  about = try @notices.get(contributor)
  about.get(moderator)
}

// Returns true if this is a newer revision than any that has been heard.
pub fn Trust.is_news(self, notice: Notice) -> Bool {
  known = @notice(notice.moderator, notice.contributor) else return true
  known.revision < notice.revision
}

pub fn Trust.hear(edit self, notice: Notice) {
  // A newer revision takes over, and a stale one changes nothing.
  claim if (old self).notice(notice.moderator, notice.contributor) is some(known)
      and known.revision >= notice.revision {
    identical(self, old self)
  } else {
    @notice(notice.moderator, notice.contributor) == notice
  }

  // Every other notice stays as it was.
  claim every moderator: Text, contributor: Text {
    (moderator == notice.moderator and contributor == notice.contributor)
      or @notice(moderator, contributor) == (old self).notice(moderator, contributor)
  }

  if not @is_news(notice) { return }
  edit about = @notices.get_or_insert(notice.contributor, Map())
  about[notice.moderator] = notice
  in_force = about.filter_map((_, each) => each.span)
  @coverage.edit_value(covered => covered.set(notice.contributor, in_force))
}

pub fn Trust.distrusts(self, id: EditId) -> Bool {
  // An edit is distrusted just when some moderator's notice names its author and covers its number.
  claim result == any moderator: Text {
    @notice(moderator, id.author) is some(notice)
      and notice.span is some(span)
      and span.has(id.number)
  }

  is_covered(@notices, id)
}

// Every notice that has been heard of was lifted.
pub spec fn Trust.has_none_in_force(self) -> Bool {
  every moderator: Text, contributor: Text { @notice(moderator, contributor)?.span is none }
}

pub fn Trust.has_any_in_force(self) -> Bool {
  claim result == not @has_none_in_force()

  @notices.any((_, about) => about.any((_, notice) => notice.span is not none))
}

// Returns every notice, including those that were lifted.
pub fn Trust.all(self) -> List<Notice> {
  claim every notice in result { @notice(notice.moderator, notice.contributor) == notice }
  claim every moderator: Text, contributor: Text {
    if @notice(moderator, contributor) is some(notice) { result.has(notice) }
  }

  @notices.values().flat_map(about => about.values())
}
