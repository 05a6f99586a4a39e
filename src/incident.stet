// The record of an incident's review.
import json { Json }
import ./names { Remark, SeasonId }

// Who took a step, and when. `member` is their account's id.
pub data Signature is Json { member: Text, at: Moment }

pub type Ending = rejected(signed: Signature, reason: Remark)

pub data Incident { season: SeasonId, summary: Remark, opened: Signature, ending: Ending? = none }

pub type Status = open | rejected
pub Status is Json

pub fn Incident.status(self) -> Status {
  match @ending {
    some(:rejected(_, _)) => :rejected
    none => :open
  }
}
