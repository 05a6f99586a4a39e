// What an effect has to list, for effect.stet's claims. None of this runs.
part of effect

// There's a move for each player whose `before` and `after` differ, and for nobody else. They're in
// the order of the players' ids.
pub spec fn lists_moves<T: Equal + Copy + Owned>(
  listed: [Move<T>],
  before: fn(Text) -> T?,
  after: fn(Text) -> T?,
) -> Bool {
  are_true = every move in listed { is_move(move, before(move.player), after(move.player)) }

  are_complete = every player: Text { before(player) == after(player) or names(listed, player) }

  are_true
    and are_complete
    and every at in 1..listed.size { listed[at - 1].player < listed[at].player }
}

pub spec fn prize_of(terms: Season, standings: Map<Text, Standing>, player: Text) -> Int? {
  ahead = season.count_ahead(standings, player, try standings.get(player))
  if ahead < terms.prize_places { ahead + 1 } else { none }
}

pub spec fn division_of(terms: Season, standing: Standing?) -> Text? {
  terms.division(try standing?.rating)
}

spec fn is_move<T: Equal + Copy + Owned>(move: Move<T>, before: T?, after: T?) -> Bool {
  move.before == before and move.after == after and before != after
}

spec fn names<T>(listed: [Move<T>], player: Text) -> Bool {
  any move in listed { move.player == player }
}

spec fn aspect_of<V, T>(values: Map<Text, V>, player: Text, aspect: pure fn(V) -> T?) -> T? {
  aspect(try values.get(player))
}

spec fn is_ranked(ranked: [MapEntry<Text, Standing>]) -> Bool {
  every j in 0..ranked.size {
    every i in 0..j {
      season.is_ahead(ranked[i].key, ranked[i].value, ranked[j].key, ranked[j].value)
    }
  }
}

proof fn position_counts_those_ahead(ranked: [MapEntry<Text, Standing>], at: Int) {
  require is_ranked(ranked), 0 <= at < ranked.size
  claim ranked.count(
    rival => season.is_ahead(rival.key, rival.value, ranked[at].key, ranked[at].value)
  ) == at

  own = ranked[at]
  prove ranked[..at].count(rival => season.is_ahead(rival.key, rival.value, own.key, own.value))
    == at
  prove ranked[at..].count(rival => season.is_ahead(rival.key, rival.value, own.key, own.value))
    == 0
}
