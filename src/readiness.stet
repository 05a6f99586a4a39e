// Whether an annulment may take effect now, and if not, what it's waiting for.
import error
import json { Json }
import ./disputes { Elsewhere }
import ./effect { Effect, Move, PrizeMove, loses_prize }
import ./incident { Incident }
import ./ladder { Ladder }
import ./notice { Notice }
import ./role { Seniority }
import ./season { Season }
import ./state { State }

pub table Obstacle     | message: Literal {
  unapproved           | "Nobody has approved it."
  prizes_changed       | "Who gains or loses a prize has changed, so it must be approved again."
  left_over_changed    | "Its approval doesn't answer an objection, so it must be approved again."
  effect_widened       | "Its effect has widened, so it needs more senior approval."
  approver_demoted     | "Its approver no longer has the role, so it must be approved again."
  objection_unanswered | "A player's objection is waiting for a ruling."
  objection_period     | "A player who would lose a prize still has time to object."
  objection_elsewhere  | "A player objected to another incident over one of its matches."
}

pub Obstacle is Json

pub fn Obstacle.refusal(self) -> error.Error { error.conflict("{@message}", code: "{self}") }

// Only a director may overrule the objections that are `for_approver`.
pub fn needs(changes: Effect, for_approver: [Text]) -> Seniority {
  if for_approver.is_empty() { changes.needs() } else { :director }
}

// Only the latest approval counts. `changes` is what the annulment would do now.
pub fn approval_obstacle(
  state: State,
  under_review: Incident,
  changes: Effect,
  for_approver: [Text],
) -> Obstacle? {
  approval = under_review.approvals.last() else return :unapproved
  if approval.prizes != changes.prizes { return :prizes_changed }
  overruled = Set.of(approval.left_over)
  if not for_approver.all(key => overruled.has(key)) { return :left_over_changed }
  needed = needs(changes, for_approver)
  if approval.seniority.level < needed.level { return :effect_widened }
  if not state.allows(approval.signed.member, :approve(needed)) { return :approver_demoted }
  none
}

// An objection has to be answered even if new matches have since changed that player's loss.
fn notice_obstacle(notices: [Notice], moves: [PrizeMove], now: Moment) -> Obstacle? {
  if notices.any(given => given.is_contested()) { return :objection_unanswered }
  told = Set.of(notices.map(given => given.loss))
  open = Set.of(notices.filter(given => given.is_open(now)).map(given => given.loss))
  has_had_time = moves.all(move => not loses_prize(move) or (told.has(move) and not open.has(move)))
  if has_had_time { none } else { :objection_period }
}

// Whose approval an annulment needs, the objections that it has to name, and the first obstacle.
pub data Assessment { needs: Seniority, for_approver: List<Text>, obstacle: Obstacle? }

pub fn assess(state: State, id: Str, changes: Effect, now: Moment) -> Assessment {
  Elsewhere { for_approver, awaits_ruling } = disputes.elsewhere(state, id, changes.prizes)
  first = approval_obstacle(state, state.incident(id), changes, for_approver)
    else notice_obstacle(state.notices_of(id), changes.prizes, now)

  Assessment {
    needs: needs(changes, for_approver),
    for_approver,
    obstacle: if first is none and awaits_ruling { :objection_elsewhere } else { first },
  }
}

pub fn obstacle(state: State, id: Str, changes: Effect, now: Moment) -> Obstacle? {
  // The latest approval is for just these prize moves, and its giver was and is senior enough.
  claim if result is none {
    state.incidents.row(id) is some(cleared)
      and cleared.approvals.last() is some(approval)
      and approval.prizes == changes.prizes
      and approval.seniority.level >= changes.needs().level
      and state.roles.row(approval.signed.member) is some(:approver(held))
      and held.level >= changes.needs().level
  }

  // Whoever ends up without as good a prize as they had was told, and their time has run out.
  claim if result is none {
    every move in changes.prizes {
      if move.before is some(had) and not (move.after is some(has) and has <= had) {
        any given in state.notices_of(id) { given.loss == move and given.deadline <= now }
      }
    }
  }

  // No notice of any of these losses is still open.
  claim if result is none {
    every given in state.notices_of(id) {
      if changes.prizes.has(given.loss) and loses_prize(given.loss) { given.deadline <= now }
    }
  }

  // No objection is passed over.
  claim if result is none {
    every given in state.notices_of(id) {
      if given.objection is not none {
        given.ruling is some(ruling) and ruling.verdict is :overruled
      }
    }
  }

  // Nor is one that a loser made to another incident over the same match.
  claim if result is none and state.incidents.row(id) is some(cleared) {
    every move in changes.prizes {
      if loses_prize(move) { disputes.is_heard(state, id, cleared, move.player) }
    }
  }

  // Whoever objected over one of its matches, a director has overruled them: by a ruling, or else
  // by naming their notice in the approval, once the incident that they objected to was rejected.
  claim if result is none and state.incidents.row(id) is some(cleared) {
    every key: Text {
      if disputes.is_outstanding(state, id, cleared, key) {
        state.notices.row(key) is some(given)
          and state.incidents.row(given.incident)?.ending is some(:rejected(_, _))
          and cleared.approvals.last() is some(approval)
          and approval.left_over.has(key)
          and approval.seniority is :director
          and state.roles.row(approval.signed.member) is some(:approver(:director))
      }
    }
  }

  // It waits for nothing else.
  claim if state.incidents.row(id) is some(cleared)
      and cleared.approvals.last() is some(approval)
      and approval.prizes == changes.prizes
      and approval.seniority.level >= changes.needs().level
      and state.allows(approval.signed.member, :approve(changes.needs()))
      and not state.notices_of(id).any(given => given.is_contested())
      and changes.prizes.all(
        move => not loses_prize(move)
          or (state.notices_of(id).any(given => given.loss == move)
            and state.notices_of(id).all(given => given.loss != move or given.deadline <= now))
      )
      and (every key: Text {
        if disputes.is_outstanding(state, id, cleared, key) {
          disputes.is_for_approver(state, changes.prizes, key)
            and approval.left_over.has(key)
            and approval.seniority is :director
            and state.allows(approval.signed.member, :approve(:director))
        }
      }) {
    result is none
  }

  assess(state, id, changes, now).obstacle
}

// What the rules add up to for one player, in terms of the standings and not of an effect's lists.
// `State.rules` gives every annulment such `changes`, with no obstacle.
pub proof fn nobody_is_moved_unheard(
  state: State,
  later: Ladder,
  id: Str,
  cause: Incident,
  terms: Season,
  changes: Effect,
  now: Moment,
  player: Text,
) {
  require identical(state.incidents.row(id), some(cause))
  require changes.is_change(terms, cause.season, state.ladder, later)
  require obstacle(state, id, changes, now) is none

  spec before = state.ladder.placed(cause.season, player)
  spec after = later.placed(cause.season, player)
  spec move = Move { player, before: terms.prize_of(before), after: terms.prize_of(after) }

  // My division doesn't change on a lead's word.
  claim if terms.division_of(before) != terms.division_of(after) {
    cause.approvals.last()?.seniority is some(:manager | :director)
  }

  // My prize only changes in the way that a director agreed to.
  claim if move.before != move.after {
    cause.approvals.last() is some(approval)
      and approval.seniority is :director
      and approval.prizes.has(move)
  }

  // I don't fall past the last place of any tier until I've had my time to object, and been
  // answered.
  claim if terms.drops_a_tier(before, after) {
    any key: Text {
      state.notices.row(key) is some(given)
        and given.incident == id
        and given.loss == move
        and given.deadline <= now
        and (given.objection is none or given.ruling?.verdict == :overruled)
        and disputes.is_heard(state, id, cause, player)
    }
  }
}
