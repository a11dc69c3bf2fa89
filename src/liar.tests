import ./question { Range }

fn run_of(first: Int, last: Int, lies: Int) -> Run { Run { range: Range { first, last }, lies } }

// Asks "from 1 to 5?" 33 times, and returns the turns on which the liar lied.
fn lies_of(tactic: Tactic, secret: Int, runs: [Run], seed: Int = 0) -> List<Int> {
  var liar = Liar.new(tactic, secret, random.new(seed))
  for _ in 0..33 {
    _ = liar.answer(Question { ranges: [Range { first: 1, last: 5 }] }, runs)
  }

  liar.lies
}

test "the honest never lie, and the eager lie at once" {
  expect lies_of(:honest, 5, [run_of(1, 99, 0)]).is_empty()
  expect lies_of(:eager, 5, [run_of(1, 99, 0)]) == [0, 1, 2]
}

test "a random liar spreads three lies over the longest game" (seed: u32) {
  expect lies_of(:random, 5, [run_of(1, 99, 0)], seed).size == 3
}

test "a patient liar waits for the end" {
  expect lies_of(:patient, 5, [run_of(1, 11, 0)]).is_empty()
  expect lies_of(:patient, 5, [run_of(1, 10, 0)]) == [0, 1, 2]
}

test "a cunning liar lies only if the truth would drop more numbers" {
  expect lies_of(:cunning, 1, [run_of(1, 1, 0), run_of(2, 9, 3)]).is_empty()
  expect lies_of(:cunning, 1, [run_of(1, 1, 0), run_of(2, 10, 3)]) == [0, 1, 2]
}

test "a decoy lies only where its neighbor would answer differently" {
  expect lies_of(:decoy, 4, [run_of(1, 99, 0)]).is_empty()
  expect lies_of(:decoy, 5, [run_of(1, 99, 0)]) == [0, 1, 2]
}
