// What has become of a player's request.
import ./ladder { Entry }
import ./match_request { MatchRequest }
import ./state { State }

pub type Status = waiting | in_review | granted | declined

// `entry` is the match that was asked about.
pub fn status_of(state: State, asked: MatchRequest, entry: Entry) -> Status {
  // A player is told no just when their match stands, their incident won't annul it, and no other
  // that's undecided has confirmed it.
  claim (result is :declined)
    == (entry.annulled_by is none
      and asked.incident is some(own)
      and state.incidents.row(own) is some(cause)
      and (cause.ending is not none or cause.confirmation?.matches.has(asked.match_number) == false)
      and not is_at_stake(state, asked.season, asked.match_number))

  if entry.annulled_by is not none { return :granted }
  id = asked.incident else return :waiting

  // A search calls this for every request, so it doesn't copy the incident.
  is_pending = state.incidents.read(id, it => it.may_annul(asked.match_number))
    else panic("a stored id names an incident, and none is removed")

  if is_pending { return :in_review }
  others = state.incidents.count_by(it => it.at_stake, (asked.season, asked.match_number))
  if others > 0 { :in_review } else { :declined }
}

spec fn is_at_stake(state: State, season: Text, number: Int) -> Bool {
  any id: Text {
    state.incidents.row(id) is some(cause)
      and cause.season == season
      and cause.ending is none
      and cause.confirmation is some(confirmed)
      and confirmed.matches.has(number)
  }
}
