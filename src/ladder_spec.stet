// What a fresh replay means, for ladder.stet's claims. None of this runs.
part of ladder

// Every stored standing is what a fresh replay of the remaining matches gives, and none is missing.
pub spec fn Ladder.is_fresh(self) -> Bool {
  every season_id: Text, player: Text {
    exact(@standings.row((season_id, player))) == fresh_standing(@history, season_id, Set(), player)
  }
}

// The season's standings are what a fresh replay of `history` gives, without those numbers.
pub spec fn Ladder.is_replay(self, history: History, season_id: Text, without: Set<Int>) -> Bool {
  every player: Text {
    exact(@standings.row((season_id, player)))
      == fresh_standing(history, season_id, without, player)
  }
}

// What a fresh replay of the season gives the player, if it also leaves out the numbers in
// `without`.
pub spec fn fresh_standing(
  history: History,
  season_id: Text,
  without: Set<Int>,
  player: Text,
) -> Exact? {
  standing_after(history, season_id, without, season_size(history, season_id), player)
}

// The same, after just the first `count` matches.
spec fn standing_after(
  history: History,
  season_id: Text,
  without: Set<Int>,
  count: Int,
  player: Text,
) -> Exact? {
  if count <= 0 { return none }
  earlier = standing_after(history, season_id, without, count - 1, player)
  played = remaining(history, season_id, without, count - 1) else return earlier
  if not played.involves(player) { return earlier }
  (other, outcome) = if player == played.player {
    (played.opponent, played.outcome)
  } else {
    (played.player, played.outcome.for_opponent())
  }

  exact_after(earlier, standing_after(history, season_id, without, count - 1, other), outcome)
}

spec fn season_size(history: History, season_id: Text) -> Int {
  history.count_in(:under(season_id))
}

spec fn remaining(history: History, season_id: Text, without: Set<Int>, number: Int) -> Match? {
  if not (0 <= number <= Int.max_value()) { return none }  // A claim's numbers have no limit.
  entry = try history.row((season_id, number))
  if entry.annulled_by is none and not without.has(number) { entry.played } else { none }
}

spec fn marked(entry: Entry?, incident_id: Text) -> Entry? {
  was = try entry
  Entry { played: was.played, annulled_by: was.annulled_by else incident_id }
}

// A replay depends only on the matches that remain.
proof fn replays_agree(
  a: History,
  without_a: Set<Int>,
  b: History,
  without_b: Set<Int>,
  season_id: Text,
  count: Int,
) {
  require every n in 0..count {
    remaining(a, season_id, without_a, n) == remaining(b, season_id, without_b, n)
  }

  claim every player: Text {
    standing_after(a, season_id, without_a, count, player)
      == standing_after(b, season_id, without_b, count, player)
  }

  if count > 0 {
    replays_agree(a, without_a, b, without_b, season_id, count - 1)
  }
}

// The player's stored standing, and their place among the season's others.
pub spec fn Ladder.placed(self, season_id: Text, player: Text) -> Placed? {
  standing = try @standings.row((season_id, player))
  Placed { standing, place: rows_ahead(@standings, season_id, player, standing).size + 1 }
}

spec fn rows_ahead(
  standings: Standings,
  season_id: Text,
  player: Text,
  own: Standing,
) -> [((Text, Text), Standing)] {
  standings.entries()
    .filter(((key, theirs)) => key.0 == season_id and is_ahead(key.1, theirs, player, own))
}

// The season's stored standings are just these.
pub spec fn Ladder.has_standings(self, season_id: Text, standings: Map<Text, Standing>) -> Bool {
  every player: Text { standings.get(player) == @standings.row((season_id, player)) }
}

// The index that the standings are read from has every player, ranked as prize places are.
pub fn ranking_is_in_order(ladder: Ladder, season_id: Str) -> List<(Text, Text)> {
  claim every key: (Text, Text) {
    result.has(key) == (key.0 == season_id and ladder.standings.row(key) is not none)
  }

  claim every later in 0..result.size {
    every earlier in 0..later {
      ladder.standings.row(result[earlier]) is some(own)
        and ladder.standings.row(result[later]) is some(theirs)
        and not is_ahead(result[later].1, theirs, result[earlier].1, own)
    }
  }

  ladder.ranking(season_id).keys()
}

pub proof fn places_agree(ladder: Ladder, season_id: Text, standings: Map<Text, Standing>) {
  require ladder.has_standings(season_id, standings)
  claim every player: Text {
    placed_in(standings, player) == ladder.placed(season_id, player)
  } by {
    if standings.get(player) is some(own) {
      counts_agree(ladder, season_id, standings, player, own)
    }
  }
}

// Each side's players are all different, and all on the other side too.
proof fn counts_agree(
  ladder: Ladder,
  season_id: Text,
  standings: Map<Text, Standing>,
  player: Text,
  own: Standing,
) {
  require ladder.has_standings(season_id, standings)
  claim season.count_ahead(standings, player, own)
    == rows_ahead(ladder.standings, season_id, player, own).size

  rows = rows_ahead(ladder.standings, season_id, player, own)
  entries = standings.entry_list().filter(rival => is_ahead(rival.key, rival.value, player, own))
  prove ladder.standings.entries().all_distinct(row => row.0)
  prove rows.all_distinct(row => row.0)
  prove every row in rows { row.0.0 == season_id }
  prove entries.all_distinct(entry => entry.key)
  prove every row in rows { entries.has(MapEntry { key: row.0.1, value: row.1 }) }

  prove every entry in entries { rows.has(((season_id, entry.key), entry.value)) }
  pigeonhole(rows, row => row.0.1, entries.map(entry => entry.key))
  pigeonhole(entries, entry => entry.key, rows.map(row => row.0.1))
}

// These are rows of the season, in order, and none of its other rows is ahead of one of them.
spec fn is_top(standings: Standings, season_id: Text, keys: [(Text, Text)]) -> Bool {
  are_rows = every key in keys { key.0 == season_id and standings.row(key) is not none }

  are_in_order = every later in 0..keys.size {
    every earlier in 0..later { not outranks(standings, keys[later], keys[earlier]) }
  }

  skip_nobody = every at in 0..keys.size {
    every rival: Text {
      if outranks(standings, (season_id, rival), keys[at]) { keys.has((season_id, rival)) }
    }
  }

  are_rows and are_in_order and skip_nobody
}

spec fn outranks(standings: Standings, rival: (Text, Text), key: (Text, Text)) -> Bool {
  standings.row(rival) is some(theirs)
    and standings.row(key) is some(own)
    and is_ahead(rival.1, theirs, key.1, own)
}

proof fn top_has_first_places(ladder: Ladder, season_id: Text, keys: [(Text, Text)]) {
  require is_top(ladder.standings, season_id, keys)
  require every at in 1..keys.size { keys[at - 1] != keys[at] }
  claim every at, key in keys { ladder.placed(season_id, key.1)?.place == at + 1 } by {
    if ladder.standings.row(key) is some(own) {
      place_counts(ladder, season_id, key.1, own, keys[..at])
    }
  }

  claim every player: Text {
    if ladder.placed(season_id, player) is some(own) and not keys.has((season_id, player)) {
      own.place > keys.size
    }
  } by {
    if ladder.standings.row((season_id, player)) is some(own)
        and not keys.has((season_id, player)) {
      place_counts(ladder, season_id, player, own, keys)
    }
  }

  // No two players tie, so if no key repeats its neighbor, none repeats at all.
  prove every later in 0..keys.size {
    every earlier in 0..later { outranks(ladder.standings, keys[earlier], keys[later]) }
  } by {
    if later > 0 {
      prove outranks(ladder.standings, keys[later - 1], keys[later])
    }
  }
}

// At least as many are ahead of the player as these rivals, and exactly as many if no others are.
proof fn place_counts(
  ladder: Ladder,
  season_id: Text,
  player: Text,
  own: Standing,
  rivals: [(Text, Text)],
) {
  require ladder.standings.row((season_id, player)) == own
  require rivals.all_distinct(key => key)
  require every key in rivals {
    key.0 == season_id and outranks(ladder.standings, key, (season_id, player))
  }

  spec rows = rows_ahead(ladder.standings, season_id, player, own)
  claim rivals.size <= rows.size
  claim if rows.all(row => rivals.has(row.0)) { rows.size <= rivals.size }

  prove ladder.standings.entries().all_distinct(row => row.0)
  pigeonhole(rivals, key => key, rows.map(row => row.0))
  if rows.all(row => rivals.has(row.0)) { pigeonhole(rows, row => row.0, rivals) }
}
