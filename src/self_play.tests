import ./question { Question, Range }

test "the sphinx beats every tactic" {
  outcomes = run(Tactic.all, 603, 1)
  expect outcomes.map(outcome => outcome.tally.games) == [101, 101, 101, 100, 100, 100]
  expect total(outcomes).won == 603 and total(outcomes).longest_game == 33
  expect outcomes.all(outcome => (outcome.tally.lies == 0) == (outcome.tactic == :honest))
}

test "the batches add up to the same games played one by one" {
  var expected = Tally {}
  for index in 0..150 { expected.add(play_one(:random, 7, index)) }
  expect total(run([:random], 150, 7)) == expected
  expect total(run([:random], 150, 8)) != expected
}

// With this many games, fair draws would miss a number for fewer than one seed in 400.
test "every number from 1 to a million is some liar's secret" {
  set_time_limit(120s)
  var is_drawn = List.filled(1_000_000, false)
  for index in 0..20_000_000 { is_drawn[draw_liar(:honest, 1, index).secret - 1] = true }
  expect is_drawn.count(drawn => drawn) == 1_000_000
}

test "a game isn't won unless the number and the lies are both right" {
  var liar = Liar.new(:eager, 5, random.new(0))
  _ = liar.answer(Question { ranges: [Range { first: 1, last: 9 }] }, [])
  expect score(Verdict { rules: Rules {}, number: 5, lies: [0], transcript: [] }, liar).won == 1
  expect score(Verdict { rules: Rules {}, number: 6, lies: [0], transcript: [] }, liar).won == 0
  expect score(Verdict { rules: Rules {}, number: 5, lies: [1], transcript: [] }, liar).won == 0
  expect score(Verdict { rules: Rules {}, number: 5, lies: [], transcript: [] }, liar).won == 0
}

test "the report has a row for each liar that played" {
  tally = Tally { games: 2000, won: 1999, lies: 5000, questions: 65_000, longest_game: 33 }
  expect report([Outcome { tactic: :eager, tally }, Outcome { tactic: :decoy, tally: Tally {} }])
    == """
      liar     habit                         games       won  lies  questions  most
      eager    lies at once                  2,000     1,999  2.50      32.50    33

      The sphinx named the number and every lie in 1,999 of 2,000 games.

      """
}
