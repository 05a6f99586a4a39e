// The steps that staff take with an incident. Each checks the role of whoever signs it.
import error
import ./access
import ./effect { Effect }
import ./incident { Confirmation, Fault, Incident, Signature }
import ./ladder
import ./names { MatchId, Remark, SeasonId }
import ./state { State }

pub fn open(edit state: State, signed: Signature, id: Str, season: SeasonId, summary: Remark) {
  access.permit(state, signed.member, :group_requests)
  _ = error.found(state.seasons.get(season))
  state.incidents.insert(id, Incident { season, summary, opened: signed })
}

// Puts a request under an incident, and takes it out of any other.
pub fn group(edit state: State, signed: Signature, id: Str, request_id: Str) {
  access.permit(state, signed.member, :group_requests)
  under_review = undecided(state, id)
  var asked = error.found(state.requests.get(request_id))
  if asked.season != under_review.season {
    fail error.conflict("That request is about another season.", code: "other_season")
  }

  asked.incident = id
  state.requests.put(request_id, asked)
}

pub fn confirm(edit state: State, signed: Signature, id: Str, fault: Fault, match_ids: [MatchId]) {
  access.permit(state, signed.member, :confirm)
  var confirmed = undecided(state, id), matches = Set<Int>()
  if confirmed.confirmation is not none {
    fail error.conflict("That incident's matches are already confirmed.", code: "already_confirmed")
  }

  for at, match_id in match_ids {
    (number, entry) = state.ladder.find(confirmed.season, match_id)
      else fail error.conflict("matches[{at}] isn't in this season.", code: "unknown_match")

    if not fault.overlaps(entry.played) {
      fail error.conflict("matches[{at}] didn't overlap the fault.", code: "no_overlap")
    }

    matches.add(number)
  }

  confirmed.confirmation = Confirmation { signed, fault, matches }
  state.incidents.put(id, confirmed)
}

// What annulling the incident's matches would do to the ladder as it is now.
pub fn preview(state: State, under_review: Incident) -> Effect {
  confirmation = under_review.confirmation
    else fail error.conflict("An engineer has to confirm the matches first.", code: "unconfirmed")

  season = under_review.season
  replayed = ladder.replay(state.ladder.history, season, confirmation.matches)
  effect.between(state.terms(season), state.ladder.current(season), replayed)
}

pub fn reject(edit state: State, signed: Signature, id: Str, reason: Remark) {
  access.permit(state, signed.member, :reject)
  var rejected = undecided(state, id)
  rejected.ending = :rejected(signed, reason)
  state.incidents.put(id, rejected)
}

fn undecided(state: State, id: Str) -> Incident {
  found = error.found(state.incidents.get(id))
  if found.ending is not none {
    fail error.conflict("That incident is closed.", code: "closed")
  }

  found
}
