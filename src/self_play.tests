import ./question { Question, Range }
import ./rules { all_rules, tops }

test "she beats every tactic in each game, within its promise and its lies" {
  rules = each(all_rules)
  outcomes = run(rules, Tactic.all, 603, 1)
  expect outcomes.map(outcome => outcome.tally.games) == [101, 101, 101, 100, 100, 100]
  expect total(outcomes).won == 603 and total(outcomes).longest_game <= rules.promise()
  for outcome in outcomes {
    Outcome { tactic, tally } = outcome
    allowed = tally.games * rules.lies_allowed
    expect tally.lies_told <= allowed
    expect (tally.lies_told == 0) == (tactic == :honest or allowed == 0)
    if tactic == :eager { expect tally.lies_told == allowed }
  }
}

test "a seed gives the default game the results that it always has" {
  tallies = run(Rules {}, Tactic.all, 600, 1).map(outcome => outcome.tally)
  expect tallies.map(tally => tally.lies_told) == [0, 300, 275, 300, 300, 300]
  expect tallies.map(tally => tally.questions) == [2800, 3259, 3212, 3200, 3247, 3212]
  expect tallies.map(tally => tally.longest_game).max() == 33
}

test "a seed gives each game the lies and the questions that it always has" {
  // There's a row for each top, and a column for each number of lies.
  totals = [
    [(0, 2046), (466, 3630), (933, 4968), (1407, 6329)],
    [(0, 4037), (479, 5959), (962, 7618), (1367, 8947)],
    [(0, 5995), (491, 8255), (965, 10023), (1457, 11837)],
    [(0, 8021), (481, 10404), (977, 12355), (1479, 14317)],
    [(0, 10013), (488, 12519), (995, 14786), (1482, 16665)],
    [(0, 11963), (498, 14740), (993, 17005), (1475, 18930)],
  ]

  (row, lies) = (each(0..tops.size), each(0..4))
  tally = total(run(Rules { top: tops[row], lies_allowed: lies }, Tactic.all, 600, 1))
  expect (tally.lies_told, tally.questions) == totals[row][lies]
}

test "the batches add up to the same games played one by one" {
  var expected = Tally {}
  for index in 0..150 { expected.add(play_one(Rules {}, :random, 7, index)) }
  expect total(run(Rules {}, [:random], 150, 7)) == expected
  expect total(run(Rules {}, [:random], 150, 8)) != expected
}

// With this many games, fair draws would miss a number for fewer than one seed in 400.
test "every number from 1 to the top is some liar's secret" {
  set_time_limit(120s)
  rules = Rules { top: each(tops) }
  var is_drawn = List.filled(rules.top, false)
  for index in 0..20 * rules.top {
    is_drawn[draw_liar(rules, :honest, 1, index).secret - 1] = true
  }

  expect is_drawn.count(drawn => drawn) == rules.top
}

test "a game isn't won unless the number and the lies are both right" {
  var liar = Liar.new(Rules {}, :eager, 5, random.new(0))
  _ = liar.answer(Question { ranges: [Range { first: 1, last: 9 }] }, [])
  expect score(Verdict { rules: Rules {}, number: 5, lie_positions: [0], transcript: [] }, liar).won
    == 1
  expect score(Verdict { rules: Rules {}, number: 6, lie_positions: [0], transcript: [] }, liar).won
    == 0
  expect score(Verdict { rules: Rules {}, number: 5, lie_positions: [1], transcript: [] }, liar).won
    == 0
  expect score(Verdict { rules: Rules {}, number: 5, lie_positions: [], transcript: [] }, liar).won
    == 0
}

test "the report has a row for each liar that played" {
  tally = Tally { games: 2000, won: 1999, lies_told: 5000, questions: 65_000, longest_game: 33 }
  expect report(Rules {}, [
    Outcome { tactic: :eager, tally },
    Outcome { tactic: :decoy, tally: Tally {} },
  ]) == """
    liar     habit                         games       won  lies  questions  most
    eager    lies at once                  2,000     1,999  2.50      32.50    33

    The sphinx named the number and every lie in 1,999 of 2,000 games.

    """
}

test "the report says which game was played, unless it's the default" {
  (rules, expected) = each(
    (Rules { top: 100, lies_allowed: 1 }, "1 to 100, with 1 lie"),
    (Rules { top: 1000 }, "1 to 1,000, with 3 lies"),
    (Rules { lies_allowed: 0 }, "1 to 1,000,000, with 0 lies"),
  )

  expect report(rules, [])
    == "The game: a number from {expected} allowed.\n\n{report(Rules {}, [])}"
}
