import ./weights { Census }

type Turn = Int where 0 <= it < 33
type LyingTurns = List<Turn> where it.size <= 3

fn check_game(secret: Int, lying_turns: [Int]) {
  var told = List<Int>(), turn = 0
  verdict = play((question, candidates) => {
    expect candidates.runs.any(run => run.range.has(secret))
    is_lie = lying_turns.has(turn)
    if is_lie { told.push(turn) }
    turn += 1
    question.has(secret) != is_lie
  })

  expect verdict.number == secret and verdict.lies == told and verdict.transcript.size == turn
}

test "it names the number and the lies" (secret: Number, lying_turns: LyingTurns) {
  check_game(secret, lying_turns.map(turn => Int(turn)))
}

test "the numbers at the edges, with lies first, last or not at all" {
  secret = each(1, 2, 500_000, 500_001, highest - 1, highest)
  check_game(secret, [])
  check_game(secret, [0, 1, 2])
  check_game(secret, [25, 26, 27])
  check_game(secret, [30, 31, 32])
}

// Counts the survivors in a range by kind, without the blocks or ranks that the game uses.
fn census_within(runs: [Run], ranges: [Range]) -> Census {
  var census = [0; 4]
  for run in runs {
    for range in ranges {
      overlap = min(range.last, run.range.last) - max(range.first, run.range.first) + 1
      census[run.lies] += max(overlap, 0)
    }
  }

  census
}

// This is what the tests of the weights take for granted.
test "whatever is answered, each question holds the even share or the rest" (answers: u64) {
  _ = play((question, candidates) => {
    asked = candidates.transcript.size
    census = census_within(candidates.runs, [Range { first: 1, last: highest }])
    inside = census_within(candidates.runs, question.ranges)
    share = weights.even_share(census, 33 - asked)
    expect inside == share or [0, 1, 2, 3].all(lies => inside[lies] + share[lies] == census[lies])
    expect 1 <= question.ranges.size <= 3
    (answers >> asked) & 1 == 1
  })
}

test "all million numbers agree with the runs at every turn" {
  set_time_limit(120s)
  answers = 0x1_5a3c_96e1
  var counts = List.filled(highest + 1, 0)
  verdict = play((question, candidates) => {
    var from_runs = List.filled(highest + 1, 4)
    for run in candidates.runs {
      from_runs[run.range.first..run.range.last + 1].fill(run.lies)
    }

    is_yes = (answers >> candidates.transcript.size) & 1 == 1
    var disagreements = 0
    for number in 1..=highest {
      if from_runs[number] != min(counts[number], 4) { disagreements += 1 }
      if question.has(number) != is_yes { counts[number] += 1 }
    }

    expect disagreements == 0
    is_yes
  })

  expect counts[1..].count(count => count <= 3) == 1
  expect counts[verdict.number] == verdict.lies.size <= 3
}
