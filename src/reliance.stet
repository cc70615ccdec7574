// Proves that a node vouches for no edit that was built on a bad one, however little it has heard.
// It holds the node's two lists up against all that was made. The command doesn't use it.
import ./dataset { Dataset }
import ./edits { Stamp }
import ./history { History }
import ./review { flags, is_listed, not_yet_known }
import ./trust { Trust }

// The edit relied on one that these notices cover, directly or through others, wherever those are.
spec fn is_built_on_distrusted(made: History, notices: Trust, stamp: Stamp) -> Bool {
  claim if result { not notices.has_none_in_force() }
  decreases (stamp.time.clock - Int.min_value(), stamp.time.turn)

  change = made.edits.get(stamp.id) else return false
  change.stamp == stamp and any seen: Stamp {
    change.basis.has(seen)
      and (notices.distrusts(seen.id) or is_built_on_distrusted(made, notices, seen))
  }
}

pub proof fn nothing_built_on_a_bad_edit_goes_unlisted(
  made: History,
  known: Dataset,
  stamp: Stamp,
) {
  require made.includes(known)
  require flags(known) returns _, not_yet_known(known, flags(known)) returns _
  require known.edits.has(stamp.id) and not known.trust.distrusts(stamp.id)
  require is_built_on_distrusted(made, known.trust, stamp)
  claim is_listed(flags(known), stamp) or is_listed(not_yet_known(known, flags(known)), stamp)
  decreases (stamp.time.clock - Int.min_value(), stamp.time.turn)

  prove every seen: Stamp {
    if known.edits[stamp.id].basis.has(seen)
        and known.edits.has(seen.id)
        and not known.trust.distrusts(seen.id)
        and is_built_on_distrusted(made, known.trust, seen) {
      is_listed(flags(known), seen) or is_listed(not_yet_known(known, flags(known)), seen)
    }
  } by {
    nothing_built_on_a_bad_edit_goes_unlisted(made, known, seen)
  }
}

pub proof fn only_what_was_built_on_a_bad_edit_is_reviewed(
  made: History,
  known: Dataset,
  stamp: Stamp,
) {
  require made.includes(known)
  require flags(known) returns _
  require is_listed(flags(known), stamp)
  claim is_built_on_distrusted(made, known.trust, stamp)
  decreases (stamp.time.clock - Int.min_value(), stamp.time.turn)

  prove every seen: Stamp {
    if known.edits[stamp.id].basis.has(seen) and is_listed(flags(known), seen) {
      is_built_on_distrusted(made, known.trust, seen)
    }
  } by {
    only_what_was_built_on_a_bad_edit_is_reviewed(made, known, seen)
  }
}

pub proof fn no_edit_is_in_both_lists(known: Dataset, stamp: Stamp) {
  claim not (is_listed(flags(known), stamp)
    and is_listed(not_yet_known(known, flags(known)), stamp))
}
