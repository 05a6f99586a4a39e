import ./samples { Player }

fn rated(ratings: [(Text, Int)]) -> Map<Text, Standing> {
  Map.of(ratings, ((player, rating)) => (player, Standing { rating, wins: 0 }))
}

test "wider effects need more senior approval" {
  before = rated([("ann", 1600), ("bo", 1519)])
  expect between(samples.terms, before, before).needs() == :lead
  expect between(samples.terms, before, rated([("ann", 1600), ("bo", 1518)])).needs() == :lead
  expect between(samples.terms, before, rated([("ann", 1600), ("bo", 1520)])).needs() == :manager
  expect between(samples.terms, before, rated([("ann", 1600)])).needs() == :manager
  expect between(samples.terms, before, rated([("ann", 1600), ("bo", 1601)])).needs() == :director
}

test "a lead may change a hundred ratings, and no more" {
  (players, needed) = each((100, Seniority.lead), (101, Seniority.manager))
  before = rated(List.filled_by(players, n => ("p{n}", 1500)))
  after = rated(List.filled_by(players, n => ("p{n}", 1501)))
  expect between(samples.terms, before, after).needs() == needed
}

test "a lower tier is a loss, as is none" {
  expect loses_prize(Move { player: "ann", before: 1, after: 2 })
  expect loses_prize(Move { player: "ann", before: 1, after: none })
  expect not loses_prize(Move { player: "ann", before: 2, after: 1 })
  expect not loses_prize(Move { player: "ann", before: none, after: 1 })
}

// These straddle the start of gold, and often tie.
type CloseRating = Int where 1518 <= it <= 1521
type FewWins = Int where 0 <= it <= 1
type FewPrizes = Int where 0 <= it <= 5
data Row { player: Player, rating: CloseRating, wins: FewWins }

fn standings_of(rows: [Row]) -> Map<Text, Standing> {
  Map.of(rows, row => ("{row.player.name}", Standing { rating: row.rating, wins: row.wins }))
}

// `paid` has the prize for each place, from the first.
fn plain_prize(standings: Map<Text, Standing>, player: Text, paid: [Int]) -> Int? {
  own = try standings.get(player)
  ahead =
    standings.count((other, its) => (its.rating, its.wins, player) > (own.rating, own.wins, other))
  paid.get(ahead)
}

fn plain_division(rating: Int?) -> Text? {
  if (try rating) >= 1520 { "gold" } else { "silver" }
}

fn note<T: Equal + Copy + Owned>(edit found: List<Move<T>>, player: Str, before: T?, after: T?) {
  if before != after { found.push(Move { player, before, after }) }
}

test "an effect lists every change, and nothing else" (
  first: [Row],
  second: [Row],
  places: FewPrizes,
  joined: Set<FewPrizes>,
) {
  // Each place in `joined` shares a tier with the next.
  var paid = List<Int>(), tiers = List<Int>()
  for place in 1..=places {
    paid.push(tiers.size + 1)
    if place == places or not joined.has(place) { tiers.push(place) }
  }

  prize_tiers: List<Int>? = if joined.is_empty() or places == 0 { none } else { tiers }
  terms = Season { ..samples.terms, prize_places: places, prize_tiers }
  (before, after) = (standings_of(first), standings_of(second))
  var expected = Effect { prizes: [], divisions: [], ratings: [] }
  for player in Player.all.map(each => "{each.name}") {
    (was, now) = (before.get(player)?.rating, after.get(player)?.rating)
    note(edit expected.ratings, player, was, now)
    note(edit expected.divisions, player, plain_division(was), plain_division(now))
    note(
      edit expected.prizes,
      player,
      plain_prize(before, player, paid),
      plain_prize(after, player, paid),
    )
  }

  expect between(terms, before, after) == expected
}
