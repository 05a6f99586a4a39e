// What an annulment has to wait for, for readiness.stet's claim. None of this runs.
part of readiness

// The latest approval is for just these prize moves, and its giver is senior enough.
spec fn is_approved(state: State, id: Text, changes: Effect) -> Bool {
  state.incidents.row(id) is some(cause)
    and cause.approvals.last() is some(approval)
    and approval.prizes == changes.prizes
    and was_and_is_senior(state, approval, changes.needs())
}

spec fn was_and_is_senior(state: State, approval: Approval, needed: Seniority) -> Bool {
  approval.seniority.level >= needed.level
    and state.roles.row(approval.signed.member) is some(:approver(held))
    and held.level >= needed.level
}

// The incident has given a notice of each loss, and none of those is still open.
spec fn losers_have_had_time(state: State, id: Text, moves: [PrizeMove], now: Moment) -> Bool {
  every move in moves {
    if is_loss(move) {
      objections.is_told(state, id, move) and not objections.has_time(state, id, move, now)
    }
  }
}

// The player ends up without as good a prize as they had. It doesn't go by `loses_prize`.
spec fn is_loss(move: PrizeMove) -> Bool {
  move.before is some(had) and not (move.after is some(has) and has <= had)
}

spec fn own_objections_are_overruled(state: State, id: Text) -> Bool {
  every key: Text {
    if state.notices.row(key) is some(given) and given.incident == id {
      given.objection is none or given.ruling?.verdict == :overruled
    }
  }
}

// Any objection over its matches that no ruling has overruled is left over, its player would lose
// no prize, and a director has named it in the latest approval.
spec fn approval_answers_the_rest(state: State, id: Text, moves: [PrizeMove]) -> Bool {
  state.incidents.row(id) is some(cause) and every key: Text {
    if disputes.is_outstanding(state, id, cause, key) {
      disputes.is_for_approver(state, moves, key)
        and cause.approvals.last() is some(approval)
        and approval.left_over.has(key)
        and was_and_is_senior(state, approval, :director)
    }
  }
}

// What the rules add up to for one player, in terms of the standings and not of an effect's lists.
// `State.rules` gives every annulment such `changes`, with no obstacle.
pub proof fn nobody_is_moved_unheard(
  state: State,
  later: Ladder,
  id: Str,
  cause: Incident,
  terms: Season,
  changes: Effect,
  now: Moment,
  player: Text,
) {
  require identical(state.incidents.row(id), some(cause))
  require changes.is_change(terms, cause.season, state.ladder, later)
  require obstacle(state, id, changes, now) is none

  spec before = state.ladder.placed(cause.season, player)
  spec after = later.placed(cause.season, player)
  spec move = Move { player, before: terms.prize_of(before), after: terms.prize_of(after) }

  // My division doesn't change on a lead's word.
  claim if terms.division_of(before) != terms.division_of(after) {
    cause.approvals.last()?.seniority is some(:manager | :director)
  }

  // My prize only changes in the way that a director agreed to.
  claim if move.before != move.after {
    cause.approvals.last() is some(approval)
      and approval.seniority is :director
      and approval.prizes.has(move)
  }

  // I don't fall past the last place of any tier until I've had my time to object, and been
  // answered.
  claim if terms.drops_a_tier(before, after) {
    any key: Text {
      state.notices.row(key) is some(given)
        and given.incident == id
        and given.loss == move
        and given.deadline <= now
        and (given.objection is none or given.ruling?.verdict == :overruled)
        and disputes.is_heard(state, id, cause, player)
    }
  }
}
