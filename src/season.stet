// A season's terms, which turn ratings into divisions and prize places.
import json { Json }
import ./names { Name }
import ./rating { Standing }

pub type PrizeCount = Int where 0 <= it <= 1_000
pub type Hours = Int where 1 <= it <= 365 * 24

// `from` is the lowest rating in the division.
pub data Division { name: Name, from: Int }

pub type Divisions = List<Division>
  where it.size <= 100 and are_ordered(it),
    "must be at most 100, lowest first, with different names"

fn are_ordered(divisions: [Division]) -> Bool {
  every at, higher in divisions {
    divisions[..at].all(lower => lower.from < higher.from and lower.name != higher.name)
  }
}

pub data Season is Json { divisions: Divisions, prize_places: PrizeCount, objection_hours: Hours }

// Returns none for a rating that's below the lowest division.
pub fn Season.division(self, rating: Int) -> Name? {
  claim (result is none) == every division in @divisions { rating < division.from }

  // It's the highest division that the rating reaches.
  claim if result is some(name) {
    any own in @divisions {
      own.name == name
        and own.from <= rating
        and every other in @divisions { other.from <= own.from or rating < other.from }
    }
  }

  @divisions.last_where(division => division.from <= rating)?.name
}

// Sorts the best player first. No two players tie.
pub fn rank_key(player: Str, standing: Standing) -> (Int, Int, Str) {
  (-standing.rating, -standing.wins, player)
}

// The ranking, for claims: by rating, then by wins, and then by the lower id.
pub spec fn is_ahead(rival: Text, theirs: Standing, player: Text, own: Standing) -> Bool {
  if theirs.rating != own.rating { return theirs.rating > own.rating }
  if theirs.wins != own.wins { theirs.wins > own.wins } else { rival < player }
}

pub spec fn count_ahead(standings: Map<Text, Standing>, player: Text, own: Standing) -> Int {
  standings.entry_list().count(rival => is_ahead(rival.key, rival.value, player, own))
}

// A player's line in the standings, for claims. The best place is 1.
pub spec data Placed { standing: Standing, place: Int }

pub spec fn placed_in(standings: Map<Text, Standing>, player: Text) -> Placed? {
  standing = try standings.get(player)
  Placed { standing, place: count_ahead(standings, player, standing) + 1 }
}

pub spec fn Season.prize_of(self, placed: Placed?) -> Int? {
  place = try placed?.place
  if place <= @prize_places { place } else { none }
}

pub spec fn Season.division_of(self, placed: Placed?) -> Text? {
  @division(try placed?.standing.rating)
}
