// What a fresh replay means, for ladder.stet's claims. None of this runs.
part of ladder

// Every stored standing is what a fresh replay of the remaining matches gives, and none is missing.
pub spec fn Ladder.is_fresh(self) -> Bool {
  every season_id: Text, player: Text {
    exact(@standings.row((season_id, player))) == fresh_standing(@history, season_id, Set(), player)
  }
}

// What a fresh replay of the season gives the player, if it also leaves out the numbers in
// `without`.
pub spec fn fresh_standing(
  history: History,
  season_id: Text,
  without: Set<Int>,
  player: Text,
) -> Exact? {
  standing_after(history, season_id, without, season_size(history, season_id), player)
}

// The same, after just the first `count` matches.
spec fn standing_after(
  history: History,
  season_id: Text,
  without: Set<Int>,
  count: Int,
  player: Text,
) -> Exact? {
  if count <= 0 { return none }
  earlier = standing_after(history, season_id, without, count - 1, player)
  played = remaining(history, season_id, without, count - 1) else return earlier
  if not played.involves(player) { return earlier }
  (other, outcome) = if player == played.player {
    (played.opponent, played.outcome)
  } else {
    (played.player, played.outcome.for_opponent())
  }

  exact_after(earlier, standing_after(history, season_id, without, count - 1, other), outcome)
}

spec fn season_size(history: History, season_id: Text) -> Int {
  history.count_in(:under(season_id))
}

spec fn remaining(history: History, season_id: Text, without: Set<Int>, number: Int) -> Match? {
  if not (0 <= number <= Int.max_value()) { return none }  // A claim's numbers have no limit.
  entry = try history.row((season_id, number))
  if entry.annulled_by is none and not without.has(number) { entry.played } else { none }
}

spec fn marked(entry: Entry?, incident_id: Text) -> Entry? {
  was = try entry
  Entry { played: was.played, annulled_by: was.annulled_by else incident_id }
}

// A replay depends only on the matches that remain.
proof fn replays_agree(
  a: History,
  without_a: Set<Int>,
  b: History,
  without_b: Set<Int>,
  season_id: Text,
  count: Int,
) {
  require every n in 0..count {
    remaining(a, season_id, without_a, n) == remaining(b, season_id, without_b, n)
  }

  claim every player: Text {
    standing_after(a, season_id, without_a, count, player)
      == standing_after(b, season_id, without_b, count, player)
  }

  if count > 0 {
    replays_agree(a, without_a, b, without_b, season_id, count - 1)
  }
}
