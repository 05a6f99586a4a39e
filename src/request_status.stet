// What has become of a player's request.
import ./ladder { Entry }
import ./state { MatchRequest, State }

pub type Status = waiting | in_review | granted | declined

// `entry` is the match that was asked about.
pub fn status_of(state: State, asked: MatchRequest, entry: Entry) -> Status {
  if entry.annulled_by is not none { return :granted }
  id = asked.incident else return :waiting

  // A search calls this for every request, so it doesn't copy the incident.
  is_pending = state.incidents.read(id, it => it.may_annul(asked.match_number))
    else panic("a stored id names an incident, and none is removed")

  if is_pending { :in_review } else { :declined }
}
