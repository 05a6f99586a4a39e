// The steps that staff take with an incident. Each checks the role of whoever signs it.
import error
import server/saved_state { Tx }
import ./access
import ./closing
import ./disputes
import ./effect { Effect, PrizeMove, loses_prize }
import ./incident { Approval, Confirmation, Fault, Incident, Signature }
import ./ladder { Ladder }
import ./match_request { MatchRequest }
import ./names { MatchId, Remark, SeasonId }
import ./objections
import ./readiness
import ./state { State }

pub fn open(edit state: State, signed: Signature, id: Str, season: SeasonId, summary: Remark) {
  access.permit(state, signed.member, :group_requests)
  _ = error.found(state.seasons.get(season))
  if state.is_final(season) { fail closing.season_final() }
  state.incidents.insert(id, Incident { season, summary, opened: signed })
}

// Puts requests under an incident, and takes them out of any other.
pub fn group(edit state: State, signed: Signature, id: Str, request_ids: [Text]) {
  access.permit(state, signed.member, :group_requests)
  under_review = state.undecided(id)
  for request_id in request_ids {
    invariant every key: Text {
      match ((old state).requests.row(key), state.requests.row(key)) {
        (some(was), some(now)) => now == MatchRequest { ..was, incident: now.incident }
        (was, now) => was is none and now is none
      }
    }

    var asked = error.found(state.requests.get(request_id))
    if asked.season != under_review.season {
      fail error.conflict("That request is about another season.", code: "other_season")
    }

    asked.incident = id
    state.requests.put(request_id, asked)
  }
}

pub fn confirm(edit state: State, signed: Signature, id: Str, fault: Fault, match_ids: [MatchId]) {
  access.permit(state, signed.member, :confirm)
  var confirmed = state.undecided(id), matches = Set<Int>()
  if confirmed.confirmation is not none {
    fail error.conflict("That incident's matches are already confirmed.", code: "already_confirmed")
  }

  for at, match_id in match_ids {
    invariant every added in matches {
      state.ladder.history.row((confirmed.season, added)) is some(found)
        and fault.overlaps(found.played)
    }

    (number, entry) = state.ladder.find(confirmed.season, match_id)
      else fail error.conflict("matches[{at}] isn't in this season.", code: "unknown_match")

    if not fault.overlaps(entry.played) {
      fail error.conflict("matches[{at}] didn't overlap the fault.", code: "no_overlap")
    }

    matches.add(number)
  }

  confirmed.confirmation = Confirmation { signed, fault, matches }
  state.incidents.put(id, confirmed)
}

// What annulling the incident's matches would do to the ladder as it is now.
pub fn preview(state: State, under_review: Incident) -> Effect {
  claim succeeds == (under_review.confirmation is not none)

  // It's the change from the stored standings to those of a fresh replay without the matches.
  claim every later: Ladder {
    season = under_review.season
    if succeeds
        and under_review.confirmation is some(confirmed)
        and later.is_replay(state.ladder.history, season, confirmed.matches) {
      state.seasons.row(season) is some(terms)
        and result.is_change(terms, season, state.ladder, later)
    }
  }

  season = under_review.season
  replayed = ladder.replay(state.ladder.history, season, confirmed_matches(under_review))
  (terms, current) = (state.terms(season), state.ladder.current(season))
  changes = effect.between(terms, current, replayed)
  prove every later: Ladder {
    if later.has_standings(season, replayed) {
      changes.is_change(terms, season, state.ladder, later)
    }
  } by {
    ladder.places_agree(state.ladder, season, current)
    ladder.places_agree(later, season, replayed)
  }

  changes
}

// `agreed` and `overruled` are the prize moves and the left-over objections that the approver was
// shown, since a match or a rejection may have come in since.
pub fn approve(edit state: State, edit tx: Tx, id: Str, agreed: [PrizeMove], overruled: [Text]) {
  // What's recorded is what the approver sent.
  claim if succeeds {
    state.incidents.row(id) is some(saved)
      and saved.approvals.last() is some(latest)
      and is_permutation(latest.prizes, agreed)
      and is_permutation(latest.left_over, overruled)
  }

  claim if succeeds {
    every move in agreed { not loses_prize(move) or objections.is_told(state, id, move) }
  }

  signed = access.signature(tx)
  seniority = access.seniority(state, signed.member)
  var approved = state.undecided(id)
  if approved.confirmation?.signed.member == signed.member {
    fail error.forbidden(
      "You confirmed it, so someone else must approve.",
      code: "own_confirmation",
    )
  }

  changes = preview(state, approved)
  for_approver = disputes.elsewhere(state, id, changes.prizes).for_approver
  needed = readiness.needs(changes, for_approver)
  if not state.allows(signed.member, :approve(needed)) {
    fail error.forbidden("This needs a {needed}'s approval.", code: "too_junior")
  }

  if agreed.sorted_by(move => move.player[..]) != changes.prizes {
    fail error.conflict("Those aren't the prize moves that it would make.", code: "prizes_differ")
  }

  if overruled.sorted() != for_approver {
    fail error.conflict(
      "Those aren't the objections that are left over.",
      code: "left_over_differs",
    )
  }

  if readiness.approval_obstacle(state, approved, changes, for_approver) is none {
    fail error.conflict("Its approval still stands.", code: "already_approved")
  }

  earlier: List<PrizeMove> = approved.approvals.last()?.prizes else []
  approved.approvals.push(Approval {
    signed,
    seniority,
    prizes: changes.prizes,
    left_over: for_approver,
  })

  state.incidents.put(id, approved)
  objections.give_notice(edit state, edit tx, id, earlier, changes.prizes)
}

pub fn reject(edit state: State, signed: Signature, id: Str, reason: Remark) {
  access.permit(state, signed.member, :reject)
  var rejected = state.undecided(id)

  // Nobody overturns the approval of someone who's senior to them.
  if rejected.approvals.last() is some(approval) {
    access.permit(state, signed.member, :approve(approval.seniority))
  }

  rejected.ending = :rejected(signed, reason)
  state.incidents.put(id, rejected)
}

// The effect is worked out in the same change that applies it, so no match can come in between.
pub fn annul(edit state: State, signed: Signature, id: Str) {
  // The effect that's judged and recorded is the one that it has now, and not an earlier one.
  claim if succeeds {
    state.effects.row(id) == preview(old state, (old state).incident(id))
  }

  // It isn't refused if nothing is in its way.
  claim if (old state).allows(signed.member, :annul)
      and (old state).incidents.row(id) is some(ready)
      and ready.status() is :confirmed
      and readiness.obstacle(old state, id, preview(old state, ready), signed.at) is none {
    succeeds
  }

  access.permit(state, signed.member, :annul)
  var annulled = state.undecided(id)
  changes = preview(state, annulled)
  if readiness.obstacle(state, id, changes, signed.at) is some(obstacle) { fail obstacle.refusal() }

  state.ladder.annul(annulled.season, confirmed_matches(annulled), id)
  annulled.ending = :annulled(signed)
  state.incidents.put(id, annulled)
  state.effects.insert(id, changes)
}

fn confirmed_matches(under_review: Incident) -> Set<Int> {
  under_review.confirmation?.matches
    else fail error.conflict("An engineer has to confirm the matches first.", code: "unconfirmed")
}
