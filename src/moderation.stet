// What a moderator may do to their own notice about a contributor.
import ./spans { Span }
import ./trust { Notice, Trust }

pub type Action = distrust(Span) | narrow(Span) | lift

pub table Refusal | message: Str {
  no_notice       | "this moderator has no notice in force about this contributor"
  not_narrower    | "narrow needs a higher number than the notice has now"
  not_inside      | "narrow has to leave out some of the notice's numbers, and add none"
  would_narrow    | "that would trust some edits again, so write narrow if you mean it"
}

// Distrusting never trusts an edit again, and narrowing never distrusts another.
pub spec fn is_allowed(action: Action, before: Span?) -> Bool {
  match action {
    :distrust(span) => if before is some(current) { span.includes(current) } else { true }
    :narrow(span) =>
      before is some(current) and current.includes(span) and not span.includes(current)
    :lift => before is not none
  }
}

pub spec fn carries_out(notice: Notice, moderator: Str, contributor: Str, action: Action) -> Bool {
  notice.moderator == moderator and notice.contributor == contributor and match action {
    :distrust(span) | :narrow(span) => notice.span == span
    :lift => notice.span is none
  }
}

// Makes the next revision of a notice. Only the moderator's home node may do this, since no other
// is sure to know the current one.
pub fn draft_notice(notices: Trust, moderator: Str, contributor: Str, action: Action) -> Notice {
  spec before = notices.notice(moderator, contributor)?.span
  claim if succeeds {
    carries_out(result, moderator, contributor, action) and notices.is_news(result)
  }

  claim succeeds == is_allowed(action, before)

  current = notices.notice(moderator, contributor)
  span = next_span(current?.span, action)
  Notice { moderator, contributor, revision: (current?.revision else 0) + 1, span }
}

fn next_span(current: Span?, action: Action) -> Span? {
  match action {
    :distrust(span) => {
      if current is some(before) and not span.includes(before) { fail Refusal.would_narrow }
      span
    }
    :narrow(span) => {
      before = current else fail Refusal.no_notice
      if before.includes(span) and span != before { return span }
      if before.through is none and span.through is none { fail Refusal.not_narrower }
      fail Refusal.not_inside
    }
    :lift => {
      if current is none { fail Refusal.no_notice }
      none
    }
  }
}
