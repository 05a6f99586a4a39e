import ./ladder { Match }
import ./rating { Outcome }
import ./samples { Player, fresh_replay }

type FewPrizes = Int where 0 <= it <= 5
data Game { player: Player, opponent: Player, outcome: Outcome }

test "the winners are the best of a fresh replay, in order" (games: [Game], places: FewPrizes) {
  var ladder = Ladder(), matches = List<Match>()
  _ = ladder.record("s10", samples.played(0, "other", "season"))
  for Game { player, opponent, outcome } in games {
    if player == opponent { continue }
    played = samples.played(matches.size, player.name, opponent.name, outcome)
    expect ladder.record("s1", played) == :added
    matches.push(played)
  }

  table = fresh_replay(matches)
  awards = winners(ladder, "s1", Season { ..samples.terms, prize_places: places })
  expect awards.size == min(places, table.size)
  for at, Award { player, prize } in awards {
    own = table[player]
    ahead =
      table.count((other, its) => (its.rating, its.wins, player) > (own.rating, own.wins, other))
    expect ahead == at and prize == at + 1
  }
}
