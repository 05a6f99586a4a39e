// Elo ratings in whole numbers, so that a replay gives the same answer on every machine.
import json { Json }

const starting_rating = 1500

// A player's record in one season.
pub data Standing { rating: Int, wins: Int }

pub const newcomer = Standing { rating: starting_rating, wins: 0 }

// How a match went for one of its players. Its points are Elo's score times K, which is 32.
pub table Outcome | points: Int {
  win             | 32
  draw            | 16
  loss            | 0
}

pub Outcome is Json

pub fn Outcome.for_opponent(self) -> Outcome {
  match self {
    :win => :loss
    :draw => :draw
    :loss => :win
  }
}

// The leads in rating at which `round(32 / (1 + 10^(-lead / 400)))` goes up by one.
const lead_steps = [11, 33, 55, 78, 101, 125, 150, 177, 206, 238, 274, 315, 365, 429, 524, 720]

fn expected_points(lead: Int) -> Int {
  claim 0 <= result <= 32

  steps = lead_steps.count(step => step <= lead.abs())
  Outcome.draw.points + if lead < 0 { -steps } else { steps }
}

// A Standing for claims, whose numbers can't overflow however long a history is.
pub spec data Exact { rating: Int, wins: Int }

pub spec fn exact(standing: Standing?) -> Exact? {
  known = try standing
  Exact { rating: known.rating, wins: known.wins }
}

// Elo's rule, for claims. A player who has no standing yet starts at 1500.
pub spec fn exact_after(own: Exact?, opponent: Exact?, outcome: Outcome) -> Exact {
  opaque
  (rating, wins) = (own?.rating else 1500, own?.wins else 0)
  lead = rating - (opponent?.rating else 1500)
  steps = lead_steps.count(step => step <= lead.abs())
  expected = if lead < 0 { 16 - steps } else { 16 + steps }
  Exact {
    rating: rating + outcome.points - expected,
    wins: if outcome is :win { wins + 1 } else { wins },
  }
}

pub fn Standing.after(self, opponent: Standing, outcome: Outcome) -> Standing {
  claim exact(result) == exact_after(exact(self), exact(opponent), outcome)
  claim if outcome is :win { @rating <= result.rating <= @rating + 32 }
  claim if outcome is :loss { @rating - 32 <= result.rating <= @rating }

  Standing {
    rating: @rating + outcome.points - expected_points(@rating - opponent.rating),
    wins: if outcome is :win { @wins + 1 } else { @wins },
  }
}

pub proof fn one_gains_what_the_other_loses(a: Standing, b: Standing, outcome: Outcome) {
  claim a.after(b, outcome).rating + b.after(a, outcome.for_opponent()).rating
    == a.rating + b.rating
}
