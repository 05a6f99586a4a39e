// Whether an annulment may take effect now, and if not, what it's waiting for.
import error
import json { Json }
import ./effect { Effect }
import ./incident { Incident }
import ./state { State }

pub table Obstacle | message: Literal {
  unapproved       | "Nobody has approved it."
  prizes_changed   | "Who gains or loses a prize has changed, so it must be approved again."
  effect_widened   | "Its effect has widened, so it needs more senior approval."
  approver_demoted | "Its approver no longer has the role, so it must be approved again."
}

pub Obstacle is Json

pub fn Obstacle.refusal(self) -> error.Error { error.conflict("{@message}", code: "{self}") }

// Only the latest approval counts. `changes` is what the annulment would do now.
pub fn approval_obstacle(state: State, under_review: Incident, changes: Effect) -> Obstacle? {
  approval = under_review.approvals.last() else return :unapproved
  if approval.prizes != changes.prizes { return :prizes_changed }
  if approval.seniority.level < changes.needs().level { return :effect_widened }
  if not state.allows(approval.signed.member, :approve(changes.needs())) {
    return :approver_demoted
  }

  none
}
