import ./question { Range }
import ./rules { all_rules, tops }

fn run_of(first: Int, last: Int, lies: Int) -> Run {
  Run { range: Range { first, last }, contradictions: lies }
}

// Asks "from 1 to 5?" as often as she may, and returns the turns on which the liar lied.
fn lies_of(
  tactic: Tactic,
  secret: Int,
  runs: [Run],
  seed: Int = 0,
  rules: Rules = Rules {},
) -> List<Int> {
  var liar = Liar.new(rules, tactic, secret, random.new(seed))
  for _ in 0..rules.promise() {
    _ = liar.answer(Question { ranges: [Range { first: 1, last: 5 }] }, runs)
  }

  liar.lie_positions
}

test "the honest never lie" { expect lies_of(:honest, 5, [run_of(1, 99, 0)]).is_empty() }

test "an eager liar lies at once, and stops at the lies that the game allows" {
  rules = each(all_rules)
  run = run_of(1, each(10, 99), 0)
  expect lies_of(:eager, 5, [run], rules: rules) == [0, 1, 2][..rules.lies_allowed]
}

test "a random liar spreads all of its lies over the longest game" (seed: u32) {
  rules = each(all_rules)
  expect lies_of(:random, 5, [run_of(1, 10, 0)], seed, rules).size == rules.lies_allowed
}

test "a random liar may lie at any question of the promise" {
  rules = Rules { top: each(tops), lies_allowed: 1 }
  turns = List.filled_by(500, seed => lies_of(:random, 5, [run_of(1, 10, 0)], seed, rules)[0])
  expect Set.of(turns).size == rules.promise()
}

test "a patient liar waits for the end" {
  expect lies_of(:patient, 5, [run_of(1, 11, 0)]).is_empty()
  expect lies_of(:patient, 5, [run_of(1, 10, 0)]) == [0, 1, 2]
}

test "a cunning liar lies only if the truth would drop more numbers" {
  expect lies_of(:cunning, 1, [run_of(1, 1, 0), run_of(2, 9, 3)]).is_empty()
  expect lies_of(:cunning, 1, [run_of(1, 1, 0), run_of(2, 10, 3)]) == [0, 1, 2]
}

test "a cunning liar knows which numbers are on their last lie in this game" {
  rules = Rules { top: 10, lies_allowed: 1 }
  expect lies_of(:cunning, 1, [run_of(1, 1, 0), run_of(2, 9, 1)], rules: rules).is_empty()
  expect lies_of(:cunning, 1, [run_of(1, 1, 0), run_of(2, 10, 1)], rules: rules) == [0]
}

test "a decoy lies only where its neighbor would answer differently" {
  expect lies_of(:decoy, 4, [run_of(1, 99, 0)]).is_empty()
  expect lies_of(:decoy, 5, [run_of(1, 99, 0)]) == [0, 1, 2]
}

test "a decoy whose number is the top poses as 1" {
  rules = Rules { top: each(tops), lies_allowed: 2 }
  expect lies_of(:decoy, rules.top, [run_of(1, rules.top, 0)], rules: rules) == [0, 1]
}
