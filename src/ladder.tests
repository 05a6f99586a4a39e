import ./samples { Player, fresh_replay }

test "a repeated match is rated once, and its id can't be used for another" {
  var ladder = Ladder {}
  expect ladder.record("s1", samples.played(0, "ann", "bo")) == :added
  expect ladder.record("s1", samples.played(0, "ann", "bo")) == :repeated
  expect ladder.record("s1", samples.played(0, "ann", "bo", :draw)) == :id_taken
  expect ladder.record("s2", samples.played(0, "bo", "ann")) == :added
  expect ladder.current("s1")["ann"] == Standing { rating: 1516, wins: 1 }
}

test "an annulment reaches later opponents, and unranks a player with no match left" {
  var ladder = Ladder {}
  _ = ladder.record("s1", samples.played(0, "ann", "bo"))
  _ = ladder.record("s1", samples.played(1, "cy", "ann"))
  expect ladder.current("s1")["cy"].rating == 1517

  ladder.annul("s1", Set.of([0]), "first")
  ladder.annul("s1", Set.of([0]), "second")
  expect ladder.current("s1")["cy"].rating == 1516
  expect not ladder.current("s1").has("bo")
  expect ladder.history.get(("s1", 0))?.annulled_by == "first"
}

// The one id begins the other, so that a walk over the wrong range would show.
type SampleSeason = s1 | s10
type Step = play(SampleSeason, Player, Player, Outcome) | annul(SampleSeason, u8, u8)

test "standings and places equal a fresh replay after every step" (steps: List<Step>) {
  var ladder = Ladder {}, reported = [0, 0], remaining = [List<Match>(), List<Match>()]
  for step in steps {
    match step {
      :play(id, player, opponent, outcome) => if player != opponent {
        played = samples.played(reported[Int(id)], player.name, opponent.name, outcome)
        expect ladder.record(id.name, played) == :added
        reported[Int(id)] += 1
        remaining[Int(id)].push(played)
      }
      :annul(id, first, second) => if reported[Int(id)] > 0 {
        numbers = Set.of([first, second].map(n => Int(n) % reported[Int(id)]))
        preview = replay(ladder.history, id.name, numbers)
        ladder.annul(id.name, numbers, "incident")
        expect ladder.current(id.name) == preview
        remaining[Int(id)].retain(played => not numbers.any(n => played.id == "m{n}"))
      }
    }

    for id in SampleSeason.all {
      expected = fresh_replay(remaining[Int(id)])
      expect ladder.current(id.name) == expected
      for player, own in expected {
        ahead = expected.count(
          (other, its) => (its.rating, its.wins, player) > (own.rating, own.wins, other)
        )
        expect ladder.place(id.name, player, own) == ahead + 1
      }
    }
  }
}
