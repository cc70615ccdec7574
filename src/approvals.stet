// The moderators' approvals of edits, and which other edits each of them answers for.
import ./coverage { Coverage }
import ./edits { EditId }

// Each moderator's decisions are numbered 1, 2, 3 and so on, whichever edits they're about.
pub data DecisionId { moderator: Text, number: Int }

// Approves an edit, or withdraws the approval. It replaces its moderator's earlier decisions about
// that edit.
pub data Decision {
  id: DecisionId,
  about: EditId,
  answers_for: Frozen<Coverage>?,  // This is none if it withdraws the approval.
} where id.number >= 1 and not (answers_for is some(covered) and covered.has(about))

pub type Decisions = Map<DecisionId, Frozen<Decision>>

// The decisions that a node has heard. They may arrive in any order.
pub type Approvals {
  pub readonly decisions: Decisions,
  last_numbers: Map<Text, Int>,                      // By moderator.
  newest: Map<EditId, Map<Text, Frozen<Decision>>>,  // By edit, and then by moderator.
}
  claim every id, decision in @decisions { decision.id == id }
  claim every id, _ in @decisions { id.number <= (@last_numbers.get(id.moderator) else 0) }
  claim every moderator, number in @last_numbers {
    @decisions.has(DecisionId { moderator, number })
  }

  // Of the decisions that a moderator made about an edit, the last one that's held counts.
  claim every about, by_moderator in @newest {
    every moderator, decision in by_moderator {
      decision.about == about
        and decision.id.moderator == moderator
        and @decisions.get(decision.id) == decision
    }
  }
  claim every id, decision in @decisions {
    @newest.get(decision.about) is some(by_moderator)
      and by_moderator.get(id.moderator) is some(last)
      and last.id.number >= id.number
  }

pub fn Approvals.new() -> Approvals {
  claim result.decisions.is_empty()

  Approvals { decisions: Map(), last_numbers: Map(), newest: Map() }
}

pub fn Approvals.next_id(self, moderator: Str) -> DecisionId {
  claim result.moderator == moderator and result.number >= 1
  claim every id, _ in @decisions {
    if id.moderator == moderator { id.number < result.number }
  }

  claim result.number == 1 or @decisions.has(DecisionId { ..result, number: result.number - 1 })

  DecisionId { moderator, number: (@last_numbers.get(moderator) else 0) + 1 }
}

// Returns false for a decision that's already held.
pub fn Approvals.hear(edit self, decision: Frozen<Decision>) -> Bool {
  claim result == not (old @decisions).has(decision.id)
  claim every id: DecisionId {
    @decisions.get(id)
      == if result and id == decision.id { decision } else { (old @decisions).get(id) }
  }

  // An approval that was withdrawn or replaced never stands again, whatever arrives.
  claim every _, approval in old @decisions {
    if @stands(approval) { (old self).stands(approval) }
  }

  if @decisions.has(decision.id) { return false }
  @decisions[decision.id] = decision
  moderator = decision.id.moderator
  @last_numbers[moderator] = max(@last_numbers.get(moderator) else 0, decision.id.number)

  edit last = @newest.get_or_insert(decision.about, Map()).get_or_insert(moderator, decision)
  if last.id.number < decision.id.number { last = decision }
  true
}

// It's an approval that's held, and no later decision of its moderator's about that edit is.
pub spec fn Approvals.stands(self, approval: Frozen<Decision>) -> Bool {
  @decisions.get(approval.id) == approval
    and approval.answers_for is not none
    and every id, other in @decisions {
      if id.moderator == approval.id.moderator and other.about == approval.about {
        id.number <= approval.id.number
      }
    }
}

// Returns the moderator's approval of the edit, unless there's none or it was withdrawn.
pub fn Approvals.standing(self, moderator: Str, about: EditId) -> read Frozen<Decision>? {
  claim if result is some(approval) {
    @stands(approval) and approval.id.moderator == moderator and approval.about == about
  }

  claim every id, approval in @decisions {
    if @stands(approval) and id.moderator == moderator and approval.about == about {
      result == approval
    }
  }

  by_moderator = try @newest.get(about)
  last = try by_moderator.get(moderator)
  if last.answers_for is none { none } else { last }
}

pub fn Approvals.all_standing(self) -> List<Frozen<Decision>> {
  claim every approval in result { @stands(approval) }
  claim every _, approval in @decisions {
    if @stands(approval) { result.has(approval) }
  }

  latest = @newest.values().flat_map(by_moderator => by_moderator.values())
  prove every _, by_moderator in @newest {
    every _, last in by_moderator { latest.has(last) }
  }

  latest.filter(last => last.answers_for is not none)
}

// Returns true if anybody's standing approval of the first edit answers for the second.
pub fn Approvals.answers_for(self, about: EditId, bad: EditId) -> Bool {
  claim result == any _, approval in @decisions {
    @stands(approval)
      and approval.about == about
      and approval.answers_for is some(covered)
      and covered.has(bad)
  }

  by_moderator = @newest.get(about) else return false
  by_moderator.any((_, last) => last.answers_for is some(covered) and covered.has(bad))
}

pub fn Approvals.is_approved(self, about: EditId) -> Bool {
  claim result == any _, approval in @decisions { @stands(approval) and approval.about == about }
  claim result or every bad: EditId { not @answers_for(about, bad) }

  by_moderator = @newest.get(about) else return false
  by_moderator.any((_, last) => last.answers_for is not none)
}

pub fn Approvals.approved(self) -> List<EditId> {
  claim every about: EditId { result.has(about) == @is_approved(about) }

  @newest.keys().filter(about => @is_approved(about))
}

// Returns what the standing approvals of these edits answer for. A moderator's run of approvals
// under the same notices only counts once.
pub fn Approvals.coverages(self, ids: [EditId]) -> List<Frozen<Coverage>> {
  // If none of these tells two edits apart, nor do the approvals.
  claim every about: EditId, one: EditId, other: EditId {
    if ids.has(about) and @answers_for(about, one) and not @answers_for(about, other) {
      any covered in result { covered.has(one) and not covered.has(other) }
    }
  }

  latest = ids.filter(id => @newest.has(id)).flat_map(id => @newest[id].values())
  found = distinct_coverages(latest)
  prove every about, by_moderator in @newest {
    every _, last in by_moderator {
      if ids.has(about) { latest.has(last) }
    }
  }

  prove every about, by_moderator in @newest {
    every _, last in by_moderator {
      if ids.has(about) and last.answers_for is some(covered) { found.has(covered) }
    }
  }

  prove every _, approval in @decisions {
    if @stands(approval) and ids.has(approval.about) and approval.answers_for is some(covered) {
      found.has(covered)
    }
  }

  found
}

fn distinct_coverages(made: [Frozen<Decision>]) -> List<Frozen<Coverage>> {
  claim every decision in made {
    if decision.answers_for is some(covered) { result.has(covered) }
  }

  in_order = made.sorted_by(each => (each.id.moderator[..], each.id.number))
  var found = in_order.filter_map(each => each.answers_for)
  found.dedup()
  found
}
