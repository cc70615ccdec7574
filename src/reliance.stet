// Proves that a node vouches for no edit that has an unanswered chain, however little it has heard.
// It holds the node's two lists up against all that was made. The command doesn't use it.
import ./chains { leads_to }
import ./dataset { Dataset }
import ./edits { EditId, Stamp }
import ./history { History }
import ./review { edits_to_review, is_listed, leads_to_lacking, edits_not_yet_known }

// The edit relied on `last`, directly or through others, wherever those are. None of the edits on
// the way has an approval at this node that answers for it.
spec fn is_built_on(made: History, known: Dataset, stamp: Stamp, last: EditId) -> Bool {
  decreases (stamp.time.clock - Int.min_value(), stamp.time.turn)

  change = made.edits.get(stamp.id) else return false
  change.stamp == stamp and not known.approvals.answers_for(stamp.id, last) and any seen: Stamp {
    change.basis.has(seen) and (seen.id == last or is_built_on(made, known, seen, last))
  }
}

pub proof fn nothing_built_on_a_bad_edit_goes_unlisted(
  made: History,
  known: Dataset,
  stamp: Stamp,
  bad: EditId,
) {
  require made.includes(known)
  require edits_to_review(known) returns _,
    edits_not_yet_known(known, edits_to_review(known)) returns _
  require known.edits.has(stamp.id) and not known.trust.distrusts(stamp.id)
  require known.trust.distrusts(bad) and is_built_on(made, known, stamp, bad)
  claim is_listed(edits_to_review(known), stamp)
    or is_listed(edits_not_yet_known(known, edits_to_review(known)), stamp)

  a_chain_is_held_or_broken(made, known, stamp, bad)
}

proof fn a_chain_is_held_or_broken(made: History, known: Dataset, stamp: Stamp, last: EditId) {
  require made.includes(known) and is_built_on(made, known, stamp, last)
  claim leads_to(known, stamp, last) or leads_to_lacking(known, stamp)
  decreases (stamp.time.clock - Int.min_value(), stamp.time.turn)

  prove every seen: Stamp {
    if known.relies_on(stamp, seen) and is_built_on(made, known, seen, last) {
      leads_to(known, seen, last) or leads_to_lacking(known, seen)
    }
  } by {
    a_chain_is_held_or_broken(made, known, seen, last)
  }
}

pub proof fn only_what_was_built_on_a_bad_edit_is_reviewed(
  made: History,
  known: Dataset,
  stamp: Stamp,
) {
  require made.includes(known)
  require edits_to_review(known) returns _
  require is_listed(edits_to_review(known), stamp)
  claim any bad: EditId {
    known.trust.distrusts(bad) and is_built_on(made, known, stamp, bad)
  }

  prove any bad: EditId { known.trust.distrusts(bad) and leads_to(known, stamp, bad) }
  prove every bad: EditId {
    if leads_to(known, stamp, bad) { stamp.id == bad or is_built_on(made, known, stamp, bad) }
  } by {
    a_held_chain_is_real(made, known, stamp, bad)
  }
}

proof fn a_held_chain_is_real(made: History, known: Dataset, stamp: Stamp, last: EditId) {
  require made.includes(known) and leads_to(known, stamp, last)
  claim stamp.id == last or is_built_on(made, known, stamp, last)
  decreases (stamp.time.clock - Int.min_value(), stamp.time.turn)

  prove every seen: Stamp {
    if known.relies_on(stamp, seen) and leads_to(known, seen, last) {
      seen.id == last or is_built_on(made, known, seen, last)
    }
  } by {
    a_held_chain_is_real(made, known, seen, last)
  }
}

pub proof fn no_edit_is_in_both_lists(known: Dataset, stamp: Stamp) {
  claim not (is_listed(edits_to_review(known), stamp)
    and is_listed(edits_not_yet_known(known, edits_to_review(known)), stamp))
}
