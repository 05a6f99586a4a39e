test "the table agrees with Elo's formula at every lead" {
  for lead in -3000..=3000 {
    exact = 32.0 / (1.0 + F64(10).pow(F64(-lead) / 400.0))
    expect F64(expected_points(lead)) == exact.round()
  }
}

test "an even match moves 16 points, and an upset moves more" {
  favorite = Standing { rating: 1700, wins: 9 }
  expect newcomer.after(newcomer, :win) == Standing { rating: 1516, wins: 1 }
  expect newcomer.after(newcomer, :draw) == newcomer
  expect newcomer.after(favorite, :win).rating == 1524
  expect favorite.after(newcomer, :draw) == Standing { rating: 1692, wins: 9 }
}
