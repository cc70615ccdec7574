// Proves that lifting restores the data even if people went on working under the notices. It
// follows a node through two histories, one with notices and approvals and one without. The command
// doesn't use it.
import ./approvals { Decision }
import ./dataset { has_the_same_work, is_same_work, lifting_restores_the_data }
import ./edits { Edit, EditId }
import ./moderation { Action, Refusal, Verdict }
import ./node { Node }
import ./repeats { is_source, only_trusted_edits_decide_the_credit }
import ./replica { Proposal, Replica }
import ./trust { Notice }

// The methods below are all that can happen to a node, so this covers any number of nodes, with any
// clocks, and any order of events. A claim on Node rules out any other way to add to its journal.
pub type Twins { moderated: Node, untouched: Node }
  claim @moderated.is_up and @untouched.is_up
  claim has_the_same_work(@moderated.replica.dataset, @untouched.replica.dataset)
  claim @untouched.replica.dataset.trust.has_none_in_force()

pub fn Twins.new() -> Twins { Twins { moderated: Node(), untouched: Node() } }

// The two edits get different bases if a notice hides something from their author.
pub fn Twins.write(edit self, author: Str, proposal: Proposal, now: Int) {
  proof next_stamps_agree(@moderated.replica, @untouched.replica)
  @moderated.write(author, proposal, now)
  @untouched.write(author, proposal, now)
}

// Offers each twin the edit that its own peer holds. An edit never changes, so a peer still holds
// any that it sent earlier.
pub fn Twins.hear_edit(edit self, peer: Twins, id: EditId) {
  proof next_stamps_agree(@moderated.replica, @untouched.replica)
  if peer.moderated.replica.dataset.edits.get(id) is some(change) {
    @moderated.store(:change(change))
  }

  if peer.untouched.replica.dataset.edits.get(id) is some(change) {
    @untouched.store(:change(change))
  }
}

pub fn Twins.moderate(edit self, moderator: Str, contributor: Str, action: Action) {
  @moderated.moderate(moderator, contributor, action) catch Refusal(_) {}
}

pub fn Twins.hear_notice(edit self, notice: Notice) { @moderated.store(:notice(notice)) }

pub fn Twins.decide(edit self, moderator: Str, about: EditId, verdict: Verdict) {
  @moderated.decide(moderator, about, verdict) catch Refusal(_) {}
}

pub fn Twins.hear_decision(edit self, decision: Frozen<Decision>) {
  @moderated.store(:decision(decision))
}

// Only one twin crashes, so their crashes needn't coincide.
pub fn Twins.reboot(edit self, is_moderated: Bool) {
  if is_moderated { reboot(edit @moderated) } else { reboot(edit @untouched) }
}

fn reboot(edit node: Node) {
  require node.is_up

  node.crash()
  node.restart()
}

// Whatever has happened, a node with no notice in force shows what it would have without them.
pub proof fn lifting_undoes_any_history(twins: Twins, facility: Text, field: Text) {
  require twins.moderated.replica.dataset.trust.has_none_in_force()
  claim twins.moderated.replica.dataset.value(facility, field)
    == twins.untouched.replica.dataset.value(facility, field)

  lifting_restores_the_data(
    twins.moderated.replica.dataset, twins.untouched.replica.dataset, facility, field,
  )
}

// It also names the same edit beside each value.
pub proof fn lifting_restores_the_credit(
  twins: Twins,
  lifted: Frozen<Edit>,
  untouched: Frozen<Edit>,
) {
  require twins.moderated.replica.dataset.trust.has_none_in_force()
  require is_source(twins.moderated.replica.dataset, lifted, lifted.facility, lifted.field)
  require is_source(twins.untouched.replica.dataset, untouched, lifted.facility, lifted.field)
  claim lifted.stamp.id == untouched.stamp.id

  only_trusted_edits_decide_the_credit(
    twins.moderated.replica.dataset, lifted, twins.untouched.replica.dataset, untouched,
  )
}

proof fn next_stamps_agree(one: Replica, other: Replica) {
  require has_the_same_work(one.dataset, other.dataset)
  claim every author: Text { one.edit_count(author) == other.edit_count(author) } by {
    spec last = EditId { author, number: max(one.edit_count(author), other.edit_count(author)) }

    prove is_same_work(one.dataset.edits.get(last), other.dataset.edits.get(last))
  }

  claim one.latest_time == other.latest_time
}
