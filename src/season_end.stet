// The steps that end a season. Each checks the role of whoever signs it.
import error
import ./access
import ./awards { Award }
import ./closing { Closing }
import ./incident { Signature }
import ./state { State }

pub fn close(edit state: State, signed: Signature, id: Str) {
  claim succeeds
    == ((old state).roles.row(signed.member) is some(:game | :approver(:director))
      and (old state).seasons.row(id) is not none
      and (old state).closings.row(id) is none)

  access.permit(state, signed.member, :close_season)
  terms = error.found(state.seasons.get(id))
  if state.closings.has(id) { fail closing.season_closed() }
  requests_until = signed.at + 1h * terms.objection_hours
  state.closings.insert(id, Closing { signed, requests_until })
}

// `agreed` are the awards that the director was shown, since an annulment may have come in since.
pub fn award(edit state: State, signed: Signature, id: Str, agreed: [Award]) {
  // What's made final is what the director sent.
  claim if succeeds {
    state.closings.row(id)?.awarded == signed
      and state.seasons.row(id) is some(terms)
      and is_permutation(awards.winners(state.ladder, id, terms), agreed)
  }

  access.permit(state, signed.member, :award)
  terms = error.found(state.seasons.get(id))
  if state.is_final(id) { fail closing.season_final() }
  if awards.obstacle(state, id, signed.at) is some(obstacle) { fail obstacle.refusal() }
  if by_player(agreed) != by_player(awards.winners(state.ladder, id, terms)) {
    fail error.conflict("Those aren't the prizes of the standings.", code: "awards_differ")
  }

  _ = state.closings.update(id, closed => closed.awarded = signed)
}

fn by_player(listed: [Award]) -> List<Award> { listed.sorted_by(it => it.player[..]) }
