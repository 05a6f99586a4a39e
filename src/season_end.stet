// The steps that end a season. Each checks the role of whoever signs it.
import error
import ./access
import ./closing { Closing }
import ./incident { Signature }
import ./state { State }

pub fn close(edit state: State, signed: Signature, id: Str) {
  access.permit(state, signed.member, :close_season)
  terms = error.found(state.seasons.get(id))
  if state.closings.has(id) { fail closing.season_closed() }
  requests_until = signed.at + 1h * terms.objection_hours
  state.closings.insert(id, Closing { signed, requests_until })
}
