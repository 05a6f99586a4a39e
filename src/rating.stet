// Elo ratings in whole numbers, so that a replay gives the same answer on every machine.
import json { Json }

const starting_rating = 1500

// A player's record in one season.
pub data Standing { rating: Int, wins: Int }

pub const newcomer = Standing { rating: starting_rating, wins: 0 }

// How a match went for one of its players. Its points are Elo's score times K, which is 32.
pub table Outcome | points: Int {
  win             | 32
  draw            | 16
  loss            | 0
}

pub Outcome is Json

pub fn Outcome.for_opponent(self) -> Outcome {
  match self {
    :win => :loss
    :draw => :draw
    :loss => :win
  }
}

// The leads in rating at which `round(32 / (1 + 10^(-lead / 400)))` goes up by one.
const lead_steps = [11, 33, 55, 78, 101, 125, 150, 177, 206, 238, 274, 315, 365, 429, 524, 720]

fn expected_points(lead: Int) -> Int {
  claim 0 <= result <= 32

  steps = lead_steps.count(step => step <= lead.abs())
  Outcome.draw.points + if lead < 0 { -steps } else { steps }
}

pub fn Standing.after(self, opponent: Standing, outcome: Outcome) -> Standing {
  claim if outcome is :win { @rating <= result.rating <= @rating + 32 }
  claim if outcome is :loss { @rating - 32 <= result.rating <= @rating }

  Standing {
    rating: @rating + outcome.points - expected_points(@rating - opponent.rating),
    wins: if outcome is :win { @wins + 1 } else { @wins },
  }
}

pub proof fn one_gains_what_the_other_loses(a: Standing, b: Standing, outcome: Outcome) {
  claim a.after(b, outcome).rating + b.after(a, outcome.for_opponent()).rating
    == a.rating + b.rating
}
