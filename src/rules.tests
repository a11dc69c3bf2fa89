test "there are 24 games, and the default is a million with three lies" {
  expect Set.of(all_rules).size == 24
  expect Rules {} == Rules { top: 1_000_000, lies_allowed: 3 } and Rules {}.promise() == 33
}

// The ways to tell at most this many lies: the next answer is either true or one of them.
pub fn count_ways(questions: Int, lies: Int) -> Int {
  if lies < 0 { return 0 }
  if questions == 0 or lies == 0 { return 1 }
  count_ways(questions - 1, lies) + count_ways(questions - 1, lies - 1)
}

type Solver { known: Map<([Int; 4], Int), Bool> = Map() }

// Item i of `left` counts the numbers that may lie i more times. Each number and way of lying needs
// its own string of answers, which settles most games at once. For the rest it tries every
// question.
fn Solver.can_find(edit self, left: [Int; 4], questions: Int) -> Bool {
  if left.sum() <= 1 { return true }
  if @known.get((left, questions)) is some(known) { return known }

  weight = [0, 1, 2, 3].sum(lies => left[lies] * count_ways(questions, lies))
  can = weight <= 1 << questions and @has_a_good_question(left, questions)
  @known[(left, questions)] = can
  can
}

fn Solver.has_a_good_question(edit self, left: [Int; 4], questions: Int) -> Bool {
  for a in 0..=left[0] {
    for b in 0..=left[1] {
      for c in 0..=left[2] {
        for d in 0..=left[3] {
          yes = [a + left[1] - b, b + left[2] - c, c + left[3] - d, d]
          no = [left[0] - a + b, left[1] - b + c, left[2] - c + d, left[3] - d]
          if @can_find(yes, questions - 1) and @can_find(no, questions - 1) { return true }
        }
      }
    }
  }

  false
}

fn has_a_strategy(rules: Rules, questions: Int) -> Bool {
  var solver = Solver {}, left = [0; 4]
  left[rules.lies_allowed] = rules.top
  solver.can_find(left, questions)
}

test "no strategy could promise fewer questions" {
  rules = each(all_rules)
  expect not has_a_strategy(rules, rules.promise() - 1)
}

test "the search for a strategy finds one where there is one" {
  rules = Rules { top: 10, lies_allowed: each(0, 1, 2, 3) }
  expect has_a_strategy(rules, rules.promise())
}
