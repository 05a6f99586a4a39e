import ./samples

test "a division begins at its own rating" {
  expect samples.terms.division(1399) is none
  expect samples.terms.division(each(1400, 1519)) == "silver"
  expect samples.terms.division(each(1520, 9000)) == "gold"
}

test "divisions rise, and have different names" {
  (low, high) = (Division { name: "low", from: 1 }, Division { name: "high", from: 2 })
  expect are_ordered([]) and are_ordered([low, high])
  expect not are_ordered([high, low])
  expect not are_ordered([low, Division { ..high, from: 1 }])
  expect not are_ordered([low, Division { ..high, name: "low" }])
}

test "rank goes by rating, then wins, then id" {
  bo = rank_key("bo", Standing { rating: 1500, wins: 2 })
  expect bo < rank_key("ann", Standing { rating: 1499, wins: 3 })
  expect bo < rank_key("ann", Standing { rating: 1500, wins: 1 })
  expect bo < rank_key("cy", Standing { rating: 1500, wins: 2 })
}

test "a tier ends at its own last place" {
  terms = Season { ..samples.terms, prize_places: 100, prize_tiers: [1, 3, 10, 100] }
  expect [1, 2, 3, 4, 10, 11, 100].filter_map(place => terms.prize(place)) == [1, 2, 2, 3, 3, 4, 4]
  expect terms.prize(101) is none
}

test "without tiers, each prize place is its own" {
  terms = json.decode<Season>(`{"divisions":[],"prize_places":3,"objection_hours":48}`)
  expect [1, 2, 3].all(place => terms.prize(place) == place) and terms.prize(4) is none
}
