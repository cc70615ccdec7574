// What a moderator may do to their own notice about a contributor, and their own approval of an
// edit.
import ./approvals { Decision }
import ./dataset { Dataset }
import ./edits { EditId }
import ./spans { Span }
import ./trust { Notice, Trust }

pub type Action = distrust(Span) | narrow(Span) | lift
pub type Verdict = approve | reopen

pub table Refusal | message: Str {
  no_notice       | "this moderator has no notice in force about this contributor"
  not_narrower    | "narrow needs a higher number than the notice has now"
  not_inside      | "narrow has to leave out some of the notice's numbers, and add none"
  would_narrow    | "that would trust some edits again, so write narrow if you mean it"
  not_held        | "the moderator's node doesn't hold that edit"
  not_trusted     | "the moderator's node distrusts that edit"
  none_in_force   | "no notice is in force at the moderator's node"
  not_approved    | "this moderator has no standing approval of that edit"
}

// Distrusting never trusts an edit again, and narrowing never distrusts another.
pub spec fn is_allowed(action: Action, before: Span?) -> Bool {
  match action {
    :distrust(span) => if before is some(current) { span.includes(current) } else { true }
    :narrow(span) =>
      before is some(current) and current.includes(span) and not span.includes(current)
    :lift => before is not none
  }
}

pub spec fn carries_out(notice: Notice, moderator: Str, contributor: Str, action: Action) -> Bool {
  notice.moderator == moderator and notice.contributor == contributor and match action {
    :distrust(span) | :narrow(span) => notice.span == span
    :lift => notice.span is none
  }
}

// Makes the next revision of a notice. Only the moderator's home node may do this, since no other
// is sure to know the current one.
pub fn draft_notice(notices: Trust, moderator: Str, contributor: Str, action: Action) -> Notice {
  spec before = notices.notice(moderator, contributor)?.span
  claim if succeeds {
    carries_out(result, moderator, contributor, action) and notices.is_news(result)
  }

  claim succeeds == is_allowed(action, before)

  current = notices.notice(moderator, contributor)
  span = next_span(current?.span, action)
  Notice { moderator, contributor, revision: (current?.revision else 0) + 1, span }
}

fn next_span(current: Span?, action: Action) -> Span? {
  match action {
    :distrust(span) => {
      if current is some(before) and not span.includes(before) { fail Refusal.would_narrow }
      span
    }
    :narrow(span) => {
      before = current else fail Refusal.no_notice
      if before.includes(span) and span != before { return span }

      // Anything else is refused, and only the message differs. If neither span has an end, the one
      // way to narrow is a higher number, so the message can say just that.
      if before.through is none and span.through is none { fail Refusal.not_narrower }
      fail Refusal.not_inside
    }
    :lift => {
      if current is none { fail Refusal.no_notice }
      none
    }
  }
}

pub spec fn may_decide(known: Dataset, moderator: Str, about: EditId, verdict: Verdict) -> Bool {
  match verdict {
    :approve => known.edits.has(about)
      and not known.trust.distrusts(about)
      and not known.trust.has_none_in_force()
    :reopen => known.approvals.standing(moderator, about) is not none
  }
}

pub spec fn gives(decision: Decision, moderator: Str, about: EditId, verdict: Verdict) -> Bool {
  decision.id.moderator == moderator
    and decision.about == about
    and (decision.answers_for is none) == (verdict is :reopen)
}

// If it's an approval, it answers for just the edits that these notices cover.
pub spec fn is_made_under(decision: Decision, notices: Trust) -> Bool {
  covered = decision.answers_for else return true
  every id: EditId { covered.has(id) == notices.distrusts(id) }
}

// Makes a moderator's next decision. Only their home node may do this, since no other is sure to
// know which numbers are taken.
pub fn draft_decision(known: Dataset, moderator: Str, about: EditId, verdict: Verdict) -> Decision {
  claim succeeds == may_decide(known, moderator, about, verdict)
  claim if succeeds {
    gives(result, moderator, about, verdict)
      and is_made_under(result, known.trust)
      and result.id == known.approvals.next_id(moderator)
  }

  id = known.approvals.next_id(moderator)
  match verdict {
    :approve => {
      if not known.edits.has(about) { fail Refusal.not_held }
      if known.trust.distrusts(about) { fail Refusal.not_trusted }
      if not known.trust.has_any_in_force() { fail Refusal.none_in_force }
      Decision { id, about, answers_for: known.trust.coverage }
    }
    :reopen => {
      if known.approvals.standing(moderator, about) is none { fail Refusal.not_approved }
      Decision { id, about, answers_for: none }
    }
  }
}
