// A season's prize winners, and what's in the way of making their awards final.
import json { Json }
import ./ladder { Ladder }
import ./request_status { status_of }
import ./season { Season }
import ./state { State }

pub data Award is Json { player: Text, prize: Int }

// The prizes of the standings as they are now, best place first.
pub fn winners(ladder: Ladder, id: Str, terms: Season) -> List<Award> {
  var awards = List<Award>()
  for at, (_, player) in ladder.ranking(id).limit(terms.prize_places).keys() {
    prize = terms.prize(at + 1) else panic("each of the prize places is in a tier")
    awards.push(Award { player, prize })
  }

  awards
}

pub type Obstacle = season_open | request_period | incidents_undecided | requests_waiting
pub Obstacle is Json

pub fn obstacle(state: State, id: Str, now: Moment) -> Obstacle? {
  if not state.closings.has(id) { return :season_open }
  if state.takes_requests(id, now) { return :request_period }
  if state.incidents.count_by(it => it.undecided_in, id) > 0 { return :incidents_undecided }
  if has_waiting_request(state, id) { :requests_waiting } else { none }
}

// A request that nobody grouped is still granted if its match is annulled.
fn has_waiting_request(state: State, id: Str) -> Bool {
  for row in state.requests.all_with_key(it => it.ungrouped_in, id) {
    asked = row.value()
    entry = state.ladder.entry(asked.season, asked.match_number)
    if status_of(state, asked, entry) is :waiting { return true }
  }

  false
}
