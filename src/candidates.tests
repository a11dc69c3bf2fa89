import ./question { Question }
import ./rules { all_rules }

fn range(first: Int, last: Int) -> Range { Range { first, last } }

fn reply(is_yes: Bool, first: Int, last: Int) -> Answer {
  Answer { question: Question { ranges: [range(first, last)] }, is_yes }
}

fn runs_of(candidates: Candidates) -> List<(Int, Int, Int)> {
  candidates.runs.map(run => (Int(run.range.first), Int(run.range.last), Int(run.contradictions)))
}

test "a number falls at one lie more than its game allows" {
  rules = each(all_rules)
  Rules { top, lies_allowed } = rules
  var candidates = Candidates.new(rules)
  for _ in 0..lies_allowed { candidates.record(reply(true, 7, 7)) }
  expect candidates.survivor_count() == top and candidates.sole_survivor() is none
  if lies_allowed > 0 {
    expect runs_of(candidates) == [(1, 6, lies_allowed), (7, 7, 0), (8, top, lies_allowed)]
  }

  candidates.record(reply(true, 7, 7))
  expect runs_of(candidates) == [(7, 7, 0)]
  expect candidates.sole_survivor() == 7
}

test "neighbors are joined when their counts come level" {
  var candidates = Candidates.new(Rules {})
  candidates.record(reply(true, 100, 200))
  candidates.record(reply(false, 100, 200))
  expect runs_of(candidates) == [(1, max_top, 1)]
}

test "one run of two numbers has no sole survivor" {
  var candidates = Candidates.new(Rules {})
  for _ in 0..4 { candidates.record(reply(true, max_top - 1, max_top)) }
  expect runs_of(candidates) == [(max_top - 1, max_top, 0)]
  expect candidates.sole_survivor() is none
}

type Edge = Int where 1 <= it <= 12

// The ranges may overlap or be out of order, which the sphinx's own never are.
test "the runs agree with a count for each number" (replies: List<(List<(Edge, Edge)>, Bool)>) {
  rules = Rules { top: each(10, max_top), lies_allowed: each(0, 1, 2, 3) }
  var candidates = Candidates.new(rules), counts = [0; 14]
  for (edges, is_yes) in replies {
    ranges = edges.map(((a, b)) => range(min(a, b), max(a, b)))
    candidates.record(Answer { question: Question { ranges }, is_yes })
    for number in 1..14 {
      is_inside = edges.any(((a, b)) => a <= number <= b or b <= number <= a)
      if is_inside != is_yes { counts[number] += 1 }

      found =
        candidates.runs.filter(run => run.range.has(number)).map(run => Int(run.contradictions))
      expect found
        == [counts[number]].filter(count => count <= rules.lies_allowed and number <= rules.top)
    }
  }
}
