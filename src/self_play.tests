import ./question { Question, Range }

test "the sphinx beats every tactic" {
  outcomes = run(Tactic.all, 603, 1)
  expect outcomes.map(outcome => outcome.tally.games) == [101, 101, 101, 100, 100, 100]
  expect total(outcomes).won == 603 and total(outcomes).longest_game == 33
  expect outcomes.all(outcome => (outcome.tally.lies == 0) == (outcome.tactic == :honest))
}

test "the batches add up to the same games played one by one" {
  var expected = Tally {}
  for index in 0..150 { expected.add(play_one(:random, 7, index)) }
  expect total(run([:random], 150, 7)) == expected
  expect total(run([:random], 150, 8)) != expected
}

test "a game isn't won unless the number and the lies are both right" {
  var liar = Liar.new(:eager, 5, random.new(0))
  _ = liar.answer(Question { ranges: [Range { first: 1, last: 9 }] }, [])
  expect score(Verdict { number: 5, lies: [0], transcript: [] }, liar).won == 1
  expect score(Verdict { number: 6, lies: [0], transcript: [] }, liar).won == 0
  expect score(Verdict { number: 5, lies: [1], transcript: [] }, liar).won == 0
  expect score(Verdict { number: 5, lies: [], transcript: [] }, liar).won == 0
}

test "the report has a row for each liar that played" {
  tally = Tally { games: 2000, won: 1999, lies: 5000, questions: 65_000, longest_game: 33 }
  expect report([Outcome { tactic: :eager, tally }, Outcome { tactic: :decoy, tally: Tally {} }])
    == """
      liar     habit                         games       won  lies  questions  most
      eager    lies at once                  2,000     1,999  2.50      32.50    33

      The sphinx named the number and every lie in 1,999 of 2,000 games.

      """
}
