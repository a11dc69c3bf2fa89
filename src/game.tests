import ./question { Number, max_top }
import ./rules { all_rules }

type Turn = Int where 0 <= it < 33
type LyingTurns = List<Turn> where it.size <= 3

fn check_game(rules: Rules, secret: Int, lying_turns: [Int]) {
  var told = List<Int>(), turn = 0
  verdict = play(rules, (question, candidates) => {
    expect candidates.runs.any(run => run.range.has(secret))
    is_lie = lying_turns.has(turn)
    if is_lie { told.push(turn) }
    turn += 1
    question.has(secret) != is_lie
  })

  expect verdict.number == secret
    and verdict.lie_positions == told
    and verdict.transcript.size == turn
  expect turn <= rules.promise()
}

test "she names the number and the lies" (secret: Number, lying_turns: LyingTurns) {
  rules = each(all_rules)
  turns = lying_turns.first_items(rules.lies_allowed).map(turn => turn % rules.promise())
  check_game(rules, (secret - 1) % rules.top + 1, turns)
}

test "the numbers at the edges, with lies first, last or not at all" {
  secret = each(1, 2, 500_000, 500_001, max_top - 1, max_top)
  check_game(Rules {}, secret, [])
  check_game(Rules {}, secret, [0, 1, 2])
  check_game(Rules {}, secret, [25, 26, 27])
  check_game(Rules {}, secret, [30, 31, 32])
}

test "all of the numbers agree with the runs at every turn" {
  set_time_limit(120s)
  rules = each(all_rules)
  fallen = rules.lies_allowed + 1
  answers = 0x1_5a3c_96e1
  var counts = List.filled(rules.top + 1, 0)
  verdict = play(rules, (question, candidates) => {
    var from_runs = List.filled(rules.top + 1, fallen)
    for run in candidates.runs {
      from_runs[run.range.first..run.range.last + 1].fill(run.contradictions)
    }

    is_yes = (answers >> candidates.transcript.size) & 1 == 1
    var disagreements = 0
    for number in 1..=rules.top {
      if from_runs[number] != min(counts[number], fallen) { disagreements += 1 }
      if question.has(number) != is_yes { counts[number] += 1 }
    }

    expect disagreements == 0
    is_yes
  })

  expect counts[1..].count(count => count <= rules.lies_allowed) == 1
  expect counts[verdict.number] == verdict.lie_positions.size <= rules.lies_allowed
}
