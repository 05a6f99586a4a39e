// Whether an annulment may take effect now, and if not, what it's waiting for.
import error
import json { Json }
import ./disputes { Elsewhere }
import ./effect { Effect, Move, PrizeMove, loses_prize }
import ./incident { Approval, Incident }
import ./ladder { Ladder }
import ./notice { Notice }
import ./objections
import ./role { Seniority }
import ./season { Season }
import ./state { State }

part readiness_spec

pub table Obstacle     | message: Literal {
  unapproved           | "Nobody has approved it."
  prizes_changed       | "Who gains or loses a prize has changed, so it must be approved again."
  left_over_changed    | "Its approval doesn't answer an objection, so it must be approved again."
  effect_widened       | "Its effect has widened, so it needs more senior approval."
  approver_demoted     | "Its approver no longer has the role, so it must be approved again."
  objection_unanswered | "A player's objection is waiting for a ruling."
  objection_period     | "A player who would lose a prize still has time to object."
  objection_elsewhere  | "A player objected to another incident over one of its matches."
}

pub Obstacle is Json

pub fn Obstacle.refusal(self) -> error.Error { error.conflict("{@message}", code: "{self}") }

// Only a director may overrule the objections that are `for_approver`.
pub fn needs(changes: Effect, for_approver: [Text]) -> Seniority {
  if for_approver.is_empty() { changes.needs() } else { :director }
}

// Only the latest approval counts. `changes` is what the annulment would do now.
pub fn approval_obstacle(
  state: State,
  under_review: Incident,
  changes: Effect,
  for_approver: [Text],
) -> Obstacle? {
  approval = under_review.approvals.last() else return :unapproved
  if approval.prizes != changes.prizes { return :prizes_changed }
  overruled = Set.of(approval.left_over)
  if not for_approver.all(key => overruled.has(key)) { return :left_over_changed }
  needed = needs(changes, for_approver)
  if approval.seniority.level < needed.level { return :effect_widened }
  if not state.allows(approval.signed.member, :approve(needed)) { return :approver_demoted }
  none
}

// An objection has to be answered even if new matches have since changed that player's loss.
fn notice_obstacle(notices: [Notice], moves: [PrizeMove], now: Moment) -> Obstacle? {
  if notices.any(given => given.is_contested()) { return :objection_unanswered }
  told = Set.of(notices.map(given => given.loss))
  open = Set.of(notices.filter(given => given.is_open(now)).map(given => given.loss))
  has_had_time = moves.all(move => not loses_prize(move) or (told.has(move) and not open.has(move)))
  if has_had_time { none } else { :objection_period }
}

// Whose approval an annulment needs, the objections that it has to name, and the first obstacle.
pub data Assessment { needs: Seniority, for_approver: List<Text>, obstacle: Obstacle? }

pub fn assess(state: State, id: Str, changes: Effect, now: Moment) -> Assessment {
  Elsewhere { for_approver, awaits_ruling } = disputes.elsewhere(state, id, changes.prizes)
  first = approval_obstacle(state, state.incident(id), changes, for_approver)
    else notice_obstacle(state.notices_of(id), changes.prizes, now)

  Assessment {
    needs: needs(changes, for_approver),
    for_approver,
    obstacle: if first is none and awaits_ruling { :objection_elsewhere } else { first },
  }
}

pub fn obstacle(state: State, id: Str, changes: Effect, now: Moment) -> Obstacle? {
  // An annulment waits for four things, which readiness_spec.stet defines.
  claim if result is none { is_approved(state, id, changes) }
  claim if result is none { losers_have_had_time(state, id, changes.prizes, now) }
  claim if result is none { own_objections_are_overruled(state, id) }
  claim if result is none { approval_answers_the_rest(state, id, changes.prizes) }

  // It waits for nothing else.
  claim if is_approved(state, id, changes)
      and losers_have_had_time(state, id, changes.prizes, now)
      and own_objections_are_overruled(state, id)
      and approval_answers_the_rest(state, id, changes.prizes) {
    result is none
  }

  assess(state, id, changes, now).obstacle
}
