// Each season's matches in their original order, and the standings that they add up to. Only this
// module can edit either, so that they can't drift apart.
import json { Json }
import server/store
import ./names { MatchId, Name, PlayerId }
import ./rating { Exact, Outcome, Standing, exact, exact_after, newcomer }
import ./season { Placed, is_ahead, placed_in }

part ladder_spec

// An annulment replays a whole season in one change to the store, and other writers wait for it.
// These quotas keep that wait to a few seconds.
pub const max_matches = 500_000
pub const max_players = 50_000

// A match as the game reports it. The outcome is `player`'s.
pub data Match {
  id: MatchId,
  server: Name,
  began: Moment,
  ended: Moment,
  player: PlayerId,
  opponent: PlayerId,
  outcome: Outcome,
}
  where began < ended, "must begin before it ends",
    player != opponent, "needs two different players"

pub Match is Json

pub fn Match.involves(self, player: Str) -> Bool { player == @player or player == @opponent }

// `annulled_by` is an incident's id.
pub data Entry { played: Match, annulled_by: Text? = none }

pub data EntryIndexes { id: store.Index<(Text, Text)> }

pub EntryIndexes is store.Indexes<(Text, Int), Entry> {
  fn add_keys(edit self, key: (Text, Int), entry: Entry) {
    @id.add_unique((key.0, entry.played.id))
  }
}

pub data StandingIndexes { rank: store.Index<(Text, Int, Int, Text)> }

pub StandingIndexes is store.Indexes<(Text, Text), Standing> {
  fn add_keys(edit self, key: (Text, Text), standing: Standing) {
    @rank.add(rank_in(key.0, key.1, standing))
  }
}

fn rank_in(season_id: Str, player: Str, standing: Standing) -> (Text, Int, Int, Text) {
  (by_rating, by_wins, by_id) = season.rank_key(player, standing)
  (season_id, by_rating, by_wins, by_id)
}

// By season and number. A season's matches are numbered from 0 as they're reported.
pub type History = store.Table<(Text, Int), Entry, store.InMemory, EntryIndexes>

// By season and player. A player with no remaining match has no row.
pub type Standings = store.Table<(Text, Text), Standing, store.InMemory, StandingIndexes>

pub type Ranking =
  store.Iter<(Text, Text), Standing, store.InMemory, store.ByIndex<(Text, Int, Int, Text)>>

pub type Ladder {
  pub readonly history: History = store.Table(),
  pub readonly standings: Standings = store.Table(),
}

pub Ladder is store.Tables { may edit }

pub fn Ladder.new() -> Ladder { Ladder {} }

pub type Recorded = added | repeated | id_taken | season_full

// Adds a match to the end of the season, and rates it.
pub fn Ladder.record(edit self, season_id: Str, played: Match) -> Recorded {
  claim if (old self).is_fresh() { @is_fresh() }
  claim if result is :added {
    remaining(@history, season_id, Set(), season_size(old @history, season_id)) == played
  }

  if @find(season_id, played.id) is some((_, earlier)) {
    return if earlier.played == played { :repeated } else { :id_taken }
  }

  number = @history.count_under(season_id)
  newcomers = [played.player, played.opponent].count(id => not @standings.has((season_id, id)))
  if number >= max_matches or @standings.count_under(season_id) + newcomers > max_players {
    return :season_full
  }

  (player, opponent) = played.rate(
    @standings.get((season_id, played.player)),
    @standings.get((season_id, played.opponent)),
  )
  @history.insert((season_id, number), Entry { played })
  @standings.put((season_id, played.player), player)
  @standings.put((season_id, played.opponent), opponent)
  prove every id: Text, who: Text {
    standing_after(@history, id, Set(), season_size(old @history, id), who)
      == fresh_standing(old @history, id, Set(), who)
  } by {
    replays_agree(old @history, Set(), @history, Set(), id, season_size(old @history, id))
  }

  prove season_size(@history, season_id) == number + 1
  prove every id: Text {
    id == season_id or season_size(@history, id) == season_size(old @history, id)
  }

  prove remaining(@history, season_id, Set(), number) == played
  :added
}

// Returns both players' standings after the match.
fn Match.rate(self, player: Standing?, opponent: Standing?) -> (Standing, Standing) {
  claim exact(result.0) == exact_after(exact(player), exact(opponent), @outcome)
  claim exact(result.1) == exact_after(exact(opponent), exact(player), @outcome.for_opponent())

  (first, second) = (player else newcomer, opponent else newcomer)
  (first.after(second, @outcome), second.after(first, @outcome.for_opponent()))
}

// Returns the standings that the season would have without the matches that have these numbers.
pub fn replay(history: History, season_id: Str, without: Set<Int>) -> Map<Text, Standing> {
  claim every player: Text {
    exact(result.get(player)) == fresh_standing(history, season_id, without, player)
  }

  var standings = Map<Text, Standing>()
  count = history.count_under(season_id)
  for number, row in history.all().under(season_id) {
    invariant every id: Text {
      exact(standings.get(id)) == standing_after(history, season_id, without, number, id)
    }

    invariant number + _rest.rows_left().size() == count

    prove 0 <= number < count
    if row.key().1 != number { panic("a season's matches are numbered without gaps") }
    Entry { played, annulled_by } = row.value()
    prove row.key().0 == season_id
    prove history.row((season_id, number)) == row.value()
    if annulled_by is not none or without.has(number) { continue }
    (player, opponent) = played.rate(standings.get(played.player), standings.get(played.opponent))
    prove remaining(history, season_id, without, number) == played
    prove exact(player) == standing_after(history, season_id, without, number + 1, played.player)
    prove exact(opponent)
      == standing_after(history, season_id, without, number + 1, played.opponent)
    standings[played.player] = player
    standings[played.opponent] = opponent
  }

  standings
}

// Throws out the matches that have these numbers. One that's already out keeps its first incident.
pub fn Ladder.annul(edit self, season_id: Str, numbers: Set<Int>, incident_id: Str) {
  claim if (old self).is_fresh() { @is_fresh() }

  // It does just what a `replay` without them foretold.
  claim @is_replay(old @history, season_id, numbers)

  replace_standings(edit @standings, season_id, replay(@history, season_id, numbers))
  mark_annulled(edit @history, season_id, numbers, incident_id)
  proof replays_agree(
    old @history,
    numbers,
    @history,
    Set(),
    season_id,
    season_size(@history, season_id),
  )
  prove every id: Text, who: Text {
    if id != season_id {
      fresh_standing(@history, id, Set(), who) == fresh_standing(old @history, id, Set(), who)
    }
  } by {
    replays_agree(old @history, Set(), @history, Set(), id, season_size(@history, id))
  }
}

fn mark_annulled(edit history: History, season_id: Str, numbers: Set<Int>, incident_id: Str) {
  claim every id: Text { season_size(history, id) == season_size(old history, id) }
  claim every number in numbers { history.row((season_id, number))?.annulled_by is not none }
  claim every key: (Text, Int) {
    was = (old history).row(key)
    history.row(key)
      == if key.0 == season_id and numbers.has(key.1) { marked(was, incident_id) } else { was }
  }

  for number in numbers {
    invariant every key: (Text, Int) {
      was = (old history).row(key)
      is_done = key.0 == season_id and numbers.has(key.1) and not _rest.has(key.1)
      history.row(key) == if is_done { marked(was, incident_id) } else { was }
    }

    var entry = history.get((season_id, number)) else panic("only a recorded match is annulled")
    if entry.annulled_by is not none { continue }
    entry.annulled_by = incident_id
    history.put((season_id, number), entry)
  }
}

// Writes only the rows that differ.
fn replace_standings(edit standings: Standings, season_id: Str, replayed: Map<Text, Standing>) {
  claim every id: Text, player: Text {
    standings.row((id, player))
      == if id == season_id { replayed.get(player) } else { (old standings).row((id, player)) }
  }

  keys = standings.all().under(season_id).keys()
  for at, key in keys {
    invariant every id: Text, player: Text {
      is_gone = keys[..at].has((id, player)) and not replayed.has(player)
      standings.row((id, player)) == if is_gone { none } else { (old standings).row((id, player)) }
    }

    if not replayed.has(key.1) { standings.remove(key) }
  }

  spec trimmed = standings
  for player, standing in replayed {
    invariant every id: Text, who: Text {
      is_done = id == season_id and replayed.has(who) and not _rest.has(who)
      standings.row((id, who)) == if is_done { replayed.get(who) } else { trimmed.row((id, who)) }
    }

    if standings.get((season_id, player)) != standing {
      standings.put((season_id, player), standing)
    }
  }
}

// Returns the match's number too.
pub fn Ladder.find(self, season_id: Str, match_id: Str) -> (Int, Entry)? {
  claim if result is some((at, found)) {
    @history.row((season_id, at)) == found and found.played.id == match_id
  }

  ((_, number), entry) = try @history.find(it => it.id, (season_id, match_id))
  (number, entry)
}

pub fn Ladder.entry(self, season_id: Str, number: Int) -> Entry {
  @history.get((season_id, number)) else panic("a stored number names a match, and none is removed")
}

pub fn Ladder.current(self, season_id: Str) -> Map<Text, Standing> {
  claim @has_standings(season_id, result)

  var standings = Map<Text, Standing>()
  for row in @standings.all().under(season_id) {
    invariant every player: Text {
      is_done = not _rest.rows_left().has((season_id, player))
      standings.get(player) == if is_done { @standings.row((season_id, player)) } else { none }
    }

    standings[row.key().1] = row.value()
  }

  standings
}

// The season's standings, best first.
pub inline fn Ladder.ranking(self, season_id: Str) -> Ranking {
  @standings.all_by(it => it.rank).under(season_id)
}

// The best player's place is 1.
pub fn Ladder.place(self, season_id: Str, player: Str, standing: Standing) -> Int {
  // A proof knows an index's order (`ranking_is_in_order`), but not what its `count` returns.
  tested claim if @standings.row((season_id, player)) == standing {
    result == @placed(season_id, player)?.place
  }

  @ranking(season_id).through(rank_in(season_id, player, standing)).count()
}

// The players in the first `count` places, best first.
pub fn Ladder.leaders(self, season_id: Str, count: Size) -> List<Text> {
  claim result.size <= count
  claim every at, player in result { @placed(season_id, player)?.place == at + 1 }
  claim every player: Text {
    if @placed(season_id, player) is some(own) and own.place <= count { result.has(player) }
  }

  keys = @ranking(season_id).limit(count).keys()
  prove is_top(@standings, season_id, keys)
  has_repeat = any at in 1..keys.size { keys[at - 1] == keys[at] }
  if has_repeat { panic("the index has each player once") }

  proof top_has_first_places(self, season_id, keys)
  prove every player: Text {
    if @standings.row((season_id, player)) is not none and keys.size < count {
      keys.has((season_id, player))
    }
  }

  players = keys.map(key => key.1)
  prove every key in keys { players.has(key.1) }
  players
}
