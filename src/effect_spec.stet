// What an effect has to list, for effect.stet's claims. None of this runs.
part of effect

// It lists every difference between these two sets of standings, and nothing else.
pub spec fn Effect.describes(
  self,
  terms: Season,
  before: fn(Text) -> Placed?,
  after: fn(Text) -> Placed?,
) -> Bool {
  lists_moves(@prizes, id => terms.prize_of(before(id)), id => terms.prize_of(after(id)))
    and lists_moves(
      @divisions,
      id => terms.division_of(before(id)),
      id => terms.division_of(after(id)),
    )
    and lists_moves(@ratings, id => before(id)?.standing.rating, id => after(id)?.standing.rating)
}

// The same, for a season's stored standings.
pub spec fn Effect.is_change(
  self,
  terms: Season,
  season_id: Text,
  before: Ladder,
  after: Ladder,
) -> Bool {
  opaque
  @describes(terms, id => before.placed(season_id, id), id => after.placed(season_id, id))
}

// There's a move for each player whose `before` and `after` differ, and for nobody else. They're in
// the order of the players' ids.
spec fn lists_moves<T: Equal + Copy + Owned>(
  listed: [Move<T>],
  before: fn(Text) -> T?,
  after: fn(Text) -> T?,
) -> Bool {
  are_true = every move in listed { is_move(move, before(move.player), after(move.player)) }

  are_complete = every player: Text { before(player) == after(player) or names(listed, player) }

  are_true
    and are_complete
    and every at in 1..listed.size { listed[at - 1].player < listed[at].player }
}

spec fn is_move<T: Equal + Copy + Owned>(move: Move<T>, before: T?, after: T?) -> Bool {
  move.before == before and move.after == after and before != after
}

spec fn names<T>(listed: [Move<T>], player: Text) -> Bool {
  any move in listed { move.player == player }
}

spec fn aspect_of<V, T>(values: Map<Text, V>, player: Text, aspect: pure fn(V) -> T?) -> T? {
  aspect(try values.get(player))
}

spec fn is_ranked(ranked: [MapEntry<Text, Standing>]) -> Bool {
  every j in 0..ranked.size {
    every i in 0..j {
      season.is_ahead(ranked[i].key, ranked[i].value, ranked[j].key, ranked[j].value)
    }
  }
}

proof fn position_counts_those_ahead(ranked: [MapEntry<Text, Standing>], at: Int) {
  require is_ranked(ranked), 0 <= at < ranked.size
  claim ranked.count(
    rival => season.is_ahead(rival.key, rival.value, ranked[at].key, ranked[at].value)
  ) == at
}
