// Each season's matches in their original order, and the standings that they add up to. Only this
// module can edit either, so that they can't drift apart.
import json { Json }
import server/store
import ./names { MatchId, Name, PlayerId }
import ./rating { Outcome, Standing, newcomer }
import ./season

// An annulment replays a whole season in one change to the store, and other writers wait for it.
// These quotas keep that wait to a few seconds.
pub const max_matches = 500_000
pub const max_players = 50_000

// A match as the game reports it. The outcome is `player`'s.
pub data Match {
  id: MatchId,
  server: Name,
  began: Moment,
  ended: Moment,
  player: PlayerId,
  opponent: PlayerId,
  outcome: Outcome,
}
  where began < ended, "must begin before it ends",
    player != opponent, "needs two different players"

pub Match is Json

pub fn Match.involves(self, player: Str) -> Bool { player == @player or player == @opponent }

// `annulled_by` is an incident's id.
pub data Entry { played: Match, annulled_by: Text? = none }

pub data EntryIndexes { id: store.Index<(Text, Text)> }

pub EntryIndexes is store.Indexes<(Text, Int), Entry> {
  fn add_keys(edit self, key: (Text, Int), entry: Entry) {
    @id.add_unique((key.0, entry.played.id))
  }
}

pub data StandingIndexes { rank: store.Index<(Text, Int, Int, Text)> }

pub StandingIndexes is store.Indexes<(Text, Text), Standing> {
  fn add_keys(edit self, key: (Text, Text), standing: Standing) {
    @rank.add(rank_in(key.0, key.1, standing))
  }
}

fn rank_in(season_id: Str, player: Str, standing: Standing) -> (Text, Int, Int, Text) {
  (by_rating, by_wins, by_id) = season.rank_key(player, standing)
  (season_id, by_rating, by_wins, by_id)
}

// By season and number. A season's matches are numbered from 0 as they're reported.
pub type History = store.Table<(Text, Int), Entry, store.InMemory, EntryIndexes>

// By season and player. A player with no remaining match has no row.
pub type Standings = store.Table<(Text, Text), Standing, store.InMemory, StandingIndexes>

pub type Ladder {
  pub readonly history: History = store.Table(),
  pub readonly standings: Standings = store.Table(),
}

pub Ladder is store.Tables { may edit }

pub fn Ladder.new() -> Ladder { Ladder {} }

pub type Recorded = added | repeated | id_taken | season_full

// Adds a match to the end of the season, and rates it.
pub fn Ladder.record(edit self, season_id: Str, played: Match) -> Recorded {
  if @find(season_id, played.id) is some((_, earlier)) {
    return if earlier.played == played { :repeated } else { :id_taken }
  }

  number = @history.count_under(season_id)
  newcomers = [played.player, played.opponent].count(id => not @standings.has((season_id, id)))
  if number >= max_matches or @standings.count_under(season_id) + newcomers > max_players {
    return :season_full
  }

  (player, opponent) = played.rate(
    @standings.get((season_id, played.player)),
    @standings.get((season_id, played.opponent)),
  )
  @history.insert((season_id, number), Entry { played })
  @standings.put((season_id, played.player), player)
  @standings.put((season_id, played.opponent), opponent)
  :added
}

// Returns both players' standings after the match.
fn Match.rate(self, player: Standing?, opponent: Standing?) -> (Standing, Standing) {
  (first, second) = (player else newcomer, opponent else newcomer)
  (first.after(second, @outcome), second.after(first, @outcome.for_opponent()))
}

// Returns the standings that the season would have without the matches that have these numbers.
pub fn replay(history: History, season_id: Str, without: Set<Int>) -> Map<Text, Standing> {
  var standings = Map<Text, Standing>()
  for row in history.all().under(season_id) {
    Entry { played, annulled_by } = row.value()
    if annulled_by is not none or without.has(row.key().1) { continue }
    (player, opponent) = played.rate(standings.get(played.player), standings.get(played.opponent))
    standings[played.player] = player
    standings[played.opponent] = opponent
  }

  standings
}

// Throws out the matches that have these numbers. One that's already out keeps its first incident.
pub fn Ladder.annul(edit self, season_id: Str, numbers: Set<Int>, incident_id: Str) {
  replayed = replay(@history, season_id, numbers)
  for number in numbers {
    _ = @history.update((season_id, number), entry => {
      if entry.annulled_by is none { entry.annulled_by = incident_id }
    })
  }

  for key in @standings.all().under(season_id).keys() {
    if not replayed.has(key.1) { @standings.remove(key) }
  }

  for player, standing in replayed {
    if @standings.get((season_id, player)) != standing {
      @standings.put((season_id, player), standing)
    }
  }
}

// Returns the match's number too.
pub fn Ladder.find(self, season_id: Str, match_id: Str) -> (Int, Entry)? {
  ((_, number), entry) = try @history.find(it => it.id, (season_id, match_id))
  (number, entry)
}

pub fn Ladder.entry(self, season_id: Str, number: Int) -> Entry {
  @history.get((season_id, number)) else panic("a stored number names a match, and none is removed")
}

pub fn Ladder.current(self, season_id: Str) -> Map<Text, Standing> {
  var standings = Map<Text, Standing>()
  for row in @standings.all().under(season_id) { standings[row.key().1] = row.value() }
  standings
}

// The best player's place is 1.
pub fn Ladder.place(self, season_id: Str, player: Str, standing: Standing) -> Int {
  ranked = @standings.all_by(it => it.rank).under(season_id)
  ranked.through(rank_in(season_id, player, standing)).count()
}
