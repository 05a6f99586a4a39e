// Values that several modules' tests share, and a plain model of the ratings.
import ./incident { Fault }
import ./ladder { Match }
import ./rating { Outcome, Standing }
import ./season { Division, Season }

pub const terms = Season {
  divisions: [Division { name: "silver", from: 1400 }, Division { name: "gold", from: 1520 }],
  prize_places: 1,
  objection_hours: 48,
}

pub fn minute(n: Int) -> Moment { Moment.epoch() + 1m * n }

// Match number n is called "mn", and fills minute n on the server "eu".
pub fn played(number: Int, player: Str, opponent: Str, outcome: Outcome = :win) -> Match {
  Match {
    id: "m{number}",
    server: "eu",
    began: minute(number),
    ended: minute(number + 1),
    player,
    opponent,
    outcome,
  }
}

// A fault that overlaps just the matches from `first` to `last`.
pub fn fault(first: Int, last: Int) -> Fault {
  Fault { server: "eu", began: minute(first), ended: minute(last + 1) }
}

// With so few, generated matches often share their players.
pub type Player = ann | bo | cy | di

// Elo from the textbook, in floats. It shares no code with the program.
pub fn fresh_replay(matches: [Match]) -> Map<Text, Standing> {
  var table = Map<Text, Standing>()
  for game in matches {
    first = table.get(game.player) else Standing { rating: 1500, wins: 0 }
    second = table.get(game.opponent) else Standing { rating: 1500, wins: 0 }
    (score, first_wins, second_wins) = match game.outcome {
      :win => (1.0, 1, 0)
      :draw => (0.5, 0, 0)
      :loss => (0.0, 0, 1)
    }

    expected = 1.0 / (1.0 + F64(10).pow(F64(second.rating - first.rating) / 400.0))
    gain = (32.0 * (score - expected)).round().to_int() else panic("a gain is at most 32")
    table[game.player] = Standing { rating: first.rating + gain, wins: first.wins + first_wins }
    table[game.opponent] = Standing {
      rating: second.rating - gain,
      wins: second.wins + second_wins,
    }
  }

  table
}
