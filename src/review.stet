// The steps that staff take with an incident. Each checks the role of whoever signs it.
import error
import ./access
import ./incident { Incident, Signature }
import ./names { Remark, SeasonId }
import ./state { State }

pub fn open(edit state: State, signed: Signature, id: Str, season: SeasonId, summary: Remark) {
  access.permit(state, signed.member, :group_requests)
  _ = error.found(state.seasons.get(season))
  state.incidents.insert(id, Incident { season, summary, opened: signed })
}

// Puts a request under an incident, and takes it out of any other.
pub fn group(edit state: State, signed: Signature, id: Str, request_id: Str) {
  access.permit(state, signed.member, :group_requests)
  under_review = undecided(state, id)
  var asked = error.found(state.requests.get(request_id))
  if asked.season != under_review.season {
    fail error.conflict("That request is about another season.", code: "other_season")
  }

  asked.incident = id
  state.requests.put(request_id, asked)
}

pub fn reject(edit state: State, signed: Signature, id: Str, reason: Remark) {
  access.permit(state, signed.member, :reject)
  var rejected = undecided(state, id)
  rejected.ending = :rejected(signed, reason)
  state.incidents.put(id, rejected)
}

fn undecided(state: State, id: Str) -> Incident {
  found = error.found(state.incidents.get(id))
  if found.ending is not none {
    fail error.conflict("That incident is closed.", code: "closed")
  }

  found
}
