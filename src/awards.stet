// A season's prize winners, and what's in the way of making their awards final.
import error
import json { Json }
import ./ladder { Ladder }
import ./request_status { status_of }
import ./season { Season }
import ./state { State }

pub data Award is Json { player: Text, prize: Int }

// The prizes of the standings as they are now, best place first.
pub fn winners(ladder: Ladder, id: Str, terms: Season) -> List<Award> {
  claim are_prizes_of(result, ladder, id, terms)

  var awards = List<Award>()
  for at, player in ladder.leaders(id, terms.prize_places) {
    prize = terms.prize(at + 1) else panic("each of the prize places is in a tier")
    awards.push(Award { player, prize })
  }

  awards
}

// It has everyone who has a prize, and nobody else, each at their own place.
pub spec fn are_prizes_of(listed: [Award], ladder: Ladder, id: Text, terms: Season) -> Bool {
  are_true = every at, award in listed {
    placed = ladder.placed(id, award.player)
    placed?.place == at + 1 and terms.prize_of(placed) == award.prize
  }

  are_true and every player: Text {
    terms.prize_of(ladder.placed(id, player)) is none
      or any award in listed { award.player == player }
  }
}

pub table Obstacle    | message: Literal {
  season_open         | "The season hasn't been closed."
  request_period      | "Players may still ask about their matches."
  incidents_undecided | "One of the season's incidents is neither annulled nor rejected."
  requests_waiting    | "One of the season's requests is waiting to be grouped."
}

pub Obstacle is Json

pub fn Obstacle.refusal(self) -> error.Error { error.conflict("{@message}", code: "{self}") }

pub fn obstacle(state: State, id: Str, now: Moment) -> Obstacle? {
  // There's none just when the time to ask is over, and nothing is left to decide.
  claim (result is none)
    == (state.closings.row(id) is some(closed)
      and (closed.requests_until <= now or closed.awarded is not none)
      and state.has_decided_incidents(id)
      and state.has_taken_up_requests(id))

  if not state.closings.has(id) { return :season_open }
  if state.takes_requests(id, now) { return :request_period }
  if state.incidents.count_by(it => it.undecided_in, id) > 0 { return :incidents_undecided }
  if has_waiting_request(state, id) { :requests_waiting } else { none }
}

// A request that nobody grouped is still granted if its match is annulled.
fn has_waiting_request(state: State, id: Str) -> Bool {
  claim result != state.has_taken_up_requests(id)

  for row in state.requests.all_with_key(it => it.ungrouped_in, id) {
    asked = row.value()
    entry = state.ladder.entry(asked.season, asked.match_number)
    if status_of(state, asked, entry) is :waiting { return true }
  }

  false
}
