// What an annulment would change, and who has to approve that.
import json { Json }
import ./ladder { Ladder }
import ./rating { Standing }
import ./role { Seniority }
import ./season { Placed, Season, placed_in }

part effect_spec

// The most players whose ratings a lead may change.
const lead_limit = 100

// None means that the player has no rating, division or prize on that side.
pub data Move<T> { player: Text, before: T?, after: T? }
pub Move<T: Json> is Json { writes_null = true }

// Between two prize tiers, of which 1 is the best.
pub type PrizeMove = Move<Int>

// Each list is in the order of the players' ids.
pub data Effect { prizes: List<PrizeMove>, divisions: List<Move<Text>>, ratings: List<Move<Int>> }
pub Effect is Json

pub fn between(terms: Season, before: Map<Text, Standing>, after: Map<Text, Standing>) -> Effect {
  claim result.describes(terms, id => placed_in(before, id), id => placed_in(after, id))

  Effect {
    prizes: moves(prizes(terms, before), prizes(terms, after), prize => some(prize)),
    divisions: moves<Standing, Text>(before, after, standing => terms.division(standing.rating)),
    ratings: moves(before, after, standing => some(standing.rating)),
  }
}

fn prizes(terms: Season, standings: Map<Text, Standing>) -> Map<Text, Int> {
  claim every player: Text {
    result.get(player) == terms.prize_of(placed_in(standings, player))
  }

  var ranked = standings.entry_list(), won = Map<Text, Int>()
  ranked.sort_by(entry => season.rank_key(entry.key, entry.value))

  // No two players tie, so each one's position is the number who are ahead of them.
  prove is_ranked(ranked)
  prove every entry in ranked { standings.get(entry.key) == entry.value }
  prove every at, entry in ranked {
    season.count_ahead(standings, entry.key, entry.value) == at
  } by {
    position_counts_those_ahead(ranked, at)
  }

  prove every player: Text {
    if standings.has(player) {
      any entry in ranked { entry.key == player }
    }
  }

  for at, entry in ranked.first_items(terms.prize_places) {
    invariant every player: Text {
      is_done = placed_in(standings, player)?.place is some(place) and place <= at
      won.get(player) == if is_done { terms.prize_of(placed_in(standings, player)) } else { none }
    }

    won[entry.key] = terms.prize(at + 1) else panic("each of the prize places is in a tier")
  }

  won
}

// Lists the players for whom `aspect` differs.
fn moves<V, T: Equal + Copy + Owned>(
  before: Map<Text, V>,
  after: Map<Text, V>,
  aspect: pure fn(V) -> T?,
) -> List<Move<T>> {
  claim lists_moves(
    result,
    player => aspect_of(before, player, aspect),
    player => aspect_of(after, player, aspect),
  )

  var found = List<Move<T>>()
  for player, value in before {
    invariant every move in found {
      is_move(move, aspect_of(before, move.player, aspect), aspect_of(after, move.player, aspect))
        and before.has(move.player)
        and not _rest.has(move.player)
    }

    invariant every id: Text {
      if before.has(id)
          and not _rest.has(id)
          and aspect_of(before, id, aspect) != aspect_of(after, id, aspect) {
        names(found, id)
      }
    }

    invariant found.all_distinct(move => move.player)

    (was, now) =
      (aspect(value), if after.get(player) is some(later) { aspect(later) } else { none })
    if was != now { found.push(Move { player, before: was, after: now }) }
  }

  for player, value in after {
    invariant every move in found {
      is_move(move, aspect_of(before, move.player, aspect), aspect_of(after, move.player, aspect))
        and (before.has(move.player) or not _rest.has(move.player))
    }

    invariant every id: Text {
      if (before.has(id) or not _rest.has(id))
          and aspect_of(before, id, aspect) != aspect_of(after, id, aspect) {
        names(found, id)
      }
    }

    invariant found.all_distinct(move => move.player)

    if not before.has(player) and aspect(value) is some(now) {
      found.push(Move { player, before: none, after: now })
    }
  }

  found.sort_by(move => move.player[..])
  found
}

pub fn loses_prize(move: PrizeMove) -> Bool {
  match (move.before, move.after) {
    (none, _) => false
    (some(_), none) => true
    (some(was), some(now)) => now > was
  }
}

pub fn Effect.needs(self) -> Seniority {
  claim (result is :director) == (@prizes.size > 0)
  claim (result is :lead) == (@prizes.size + @divisions.size == 0 and @ratings.size <= 100)

  if not @prizes.is_empty() { return :director }
  if not @divisions.is_empty() or @ratings.size > lead_limit { :manager } else { :lead }
}
