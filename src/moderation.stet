// What a moderator may do to their own notice about a contributor.
import ./trust { Cutoff, Notice, Trust }

pub type Action = distrust(after: Cutoff) | narrow(after: Cutoff) | lift

pub table Refusal | message: Str {
  no_notice       | "this moderator has no notice in force about this contributor"
  not_narrower    | "narrow needs a higher number than the notice has now"
  would_narrow    | "that would trust some edits again, so write narrow if you mean it"
}

// Distrusting never trusts an edit again, and narrowing never distrusts another.
pub spec fn is_allowed(action: Action, before: Cutoff?) -> Bool {
  match action {
    :distrust(after) => if before is some(cutoff) { after <= cutoff } else { true }
    :narrow(after) => before is some(cutoff) and after > cutoff
    :lift => before is not none
  }
}

pub spec fn carries_out(notice: Notice, moderator: Str, contributor: Str, action: Action) -> Bool {
  notice.moderator == moderator and notice.contributor == contributor and match action {
    :distrust(after) | :narrow(after) => notice.after == after
    :lift => notice.after is none
  }
}

// Makes the next revision of a notice. Only the moderator's home node may do this, since no other
// is sure to know the current one.
pub fn draft_notice(notices: Trust, moderator: Str, contributor: Str, action: Action) -> Notice {
  spec before = notices.notice(moderator, contributor)?.after
  claim if succeeds {
    carries_out(result, moderator, contributor, action) and notices.is_news(result)
  }

  claim succeeds == is_allowed(action, before)

  current = notices.notice(moderator, contributor)
  after = next_cutoff(current?.after, action)
  Notice { moderator, contributor, revision: (current?.revision else 0) + 1, after }
}

fn next_cutoff(current: Cutoff?, action: Action) -> Cutoff? {
  match action {
    :distrust(after) => {
      if current is some(cutoff) and after > cutoff { fail Refusal.would_narrow }
      after
    }
    :narrow(after) => {
      cutoff = current else fail Refusal.no_notice
      if after <= cutoff { fail Refusal.not_narrower }
      after
    }
    :lift => {
      if current is none { fail Refusal.no_notice }
      none
    }
  }
}
