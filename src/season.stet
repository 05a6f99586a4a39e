// A season's terms, which turn ratings into divisions, and places into prizes.
import json { Json }
import ./names { Name }
import ./rating { Standing }

pub type PrizeCount = Int where 0 <= it <= 1_000
pub type Hours = Int where 1 <= it <= 365 * 24

// `from` is the lowest rating in the division.
pub data Division { name: Name, from: Int }

pub type Divisions = List<Division>
  where it.size <= 100 and are_ordered(it),
    "must be at most 100, lowest first, with different names"

fn are_ordered(divisions: [Division]) -> Bool {
  every at, higher in divisions {
    divisions[..at].all(lower => lower.from < higher.from and lower.name != higher.name)
  }
}

// `prize_tiers` has the last place of each tier. Without it, each prize place is its own tier.
pub data Season {
  divisions: Divisions,
  prize_places: PrizeCount,
  prize_tiers: List<Int>? = none,
  objection_hours: Hours,
}
  where if prize_tiers is some(tiers) { are_tiers(tiers, prize_places) },
    "prize_tiers must be positive, rise strictly and end at prize_places"

pub Season is Json

fn are_tiers(last_places: [Int], prize_places: Int) -> Bool {
  last_places.last() == prize_places
    and last_places[0] > 0
    and every at in 1..last_places.size { last_places[at - 1] < last_places[at] }
}

// Returns the number of the tier that the place is in. The best place is 1, and so is the best
// tier.
pub fn Season.prize(self, place: Int) -> Int? {
  claim result == @prize_at(place)

  if place > @prize_places { return none }
  tiers = @prize_tiers else return place
  tiers.partition_point(last => last < place) + 1
}

// Returns none for a rating that's below the lowest division.
pub fn Season.division(self, rating: Int) -> Name? {
  claim (result is none) == every division in @divisions { rating < division.from }

  // It's the highest division that the rating reaches.
  claim if result is some(name) {
    any own in @divisions {
      own.name == name
        and own.from <= rating
        and every other in @divisions { other.from <= own.from or rating < other.from }
    }
  }

  @divisions.last_where(division => division.from <= rating)?.name
}

// Sorts the best player first. No two players tie.
pub fn rank_key(player: Str, standing: Standing) -> (Int, Int, Str) {
  (-standing.rating, -standing.wins, player)
}

// The ranking, for claims: by rating, then by wins, and then by the lower id.
pub spec fn is_ahead(rival: Text, theirs: Standing, player: Text, own: Standing) -> Bool {
  if theirs.rating != own.rating { return theirs.rating > own.rating }
  if theirs.wins != own.wins { theirs.wins > own.wins } else { rival < player }
}

pub spec fn count_ahead(standings: Map<Text, Standing>, player: Text, own: Standing) -> Int {
  standings.entry_list().count(rival => is_ahead(rival.key, rival.value, player, own))
}

// A player's line in the standings, for claims. The best place is 1.
pub spec data Placed { standing: Standing, place: Int }

pub spec fn placed_in(standings: Map<Text, Standing>, player: Text) -> Placed? {
  standing = try standings.get(player)
  Placed { standing, place: count_ahead(standings, player, standing) + 1 }
}

pub spec fn Season.prize_at(self, place: Int) -> Int? {
  if place > @prize_places { return none }
  if @prize_tiers is some(tiers) { tiers.count(last => last < place) + 1 } else { place }
}

pub spec fn Season.prize_of(self, placed: Placed?) -> Int? { @prize_at(try placed?.place) }

pub spec fn Season.division_of(self, placed: Placed?) -> Text? {
  @division(try placed?.standing.rating)
}

// Whether the move passes the last place of some tier, downward. It doesn't go by `prize_at`.
pub spec fn Season.drops_a_tier(self, before: Placed?, after: Placed?) -> Bool {
  had = before?.place else return false
  now = after?.place else return had <= @prize_places
  tiers = @prize_tiers else return had <= @prize_places and had < now
  any last in tiers { had <= last < now }
}
