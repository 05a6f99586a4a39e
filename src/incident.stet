// The record of an incident's review.
import json { Json }
import ./effect { PrizeMove }
import ./ladder { Match }
import ./names { Name, Remark, SeasonId }
import ./role { Seniority }

// Who took a step, and when. `member` is their account's id.
pub data Signature is Json { member: Text, at: Moment }

pub data Fault { server: Name, began: Moment, ended: Moment }
  where began < ended, "must begin before it ends"

pub Fault is Json

// A match that ended just as the fault began, or began just as it ended, wasn't touched by it.
pub fn Fault.overlaps(self, played: Match) -> Bool {
  claim result
    == (@server == played.server and max(@began, played.began) < min(@ended, played.ended))

  @server == played.server and played.began < @ended and @began < played.ended
}

// `matches` are numbers in the season's history.
pub data Confirmation { signed: Signature, fault: Fault, matches: Set<Int> }

// It only covers an annulment that makes exactly these prize moves. `left_over` has the notices
// whose objections it overrules, for as long as their players would lose no prize.
pub data Approval is Json {
  signed: Signature,
  seniority: Seniority,
  prizes: List<PrizeMove>,
  left_over: List<Text> = [],
}

// Callers see this as `closed`, but in the code a *closing* is only ever a season's.
pub type Ending = annulled(Signature) | rejected(signed: Signature, reason: Remark)

pub data Incident {
  season: SeasonId,
  summary: Remark,
  opened: Signature,
  confirmation: Confirmation? = none,
  approvals: List<Approval> = [],
  ending: Ending? = none,
}

pub type Status = open | confirmed | annulled | rejected
pub Status is Json

pub fn Incident.status(self) -> Status {
  match @ending {
    some(:annulled(_)) => :annulled
    some(:rejected(_, _)) => :rejected
    none => if @confirmation is none { :open } else { :confirmed }
  }
}

// Whether this incident could still lead to that match's annulment.
pub fn Incident.may_annul(self, match_number: Int) -> Bool {
  if @ending is not none { return false }
  confirmation = @confirmation else return true
  confirmation.matches.has(match_number)
}

pub fn Incident.shares_match_with(self, other: Incident) -> Bool {
  @season == other.season
    and @confirmation is some(ours)
    and other.confirmation is some(theirs)
    and ours.matches.has_any(theirs.matches)
}
