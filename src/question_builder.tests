import ./game
import ./rules { all_rules }
import ./weights { Census }

// Counts the survivors in a range by kind, without the blocks or ranks that the game uses.
fn census_within(runs: [Run], ranges: [Range]) -> Census {
  var census = [0; 4]
  for run in runs {
    for range in ranges {
      overlap = min(range.last, run.range.last) - max(range.first, run.range.first) + 1
      census[run.contradictions] += max(overlap, 0)
    }
  }

  census
}

// This is what the tests of the weights take for granted.
test "whatever is answered, each question holds the even share or the rest" (answers: u64) {
  rules = each(all_rules)
  _ = game.play(rules, (question, candidates) => {
    asked = candidates.transcript.size
    census = census_within(candidates.runs, [Range { first: 1, last: max_top }])
    inside = census_within(candidates.runs, question.ranges)
    share = weights.even_share(census, rules.promise() - asked, rules.lies_allowed)
    expect inside == share or [0, 1, 2, 3].all(lies => inside[lies] + share[lies] == census[lies])
    expect 1 <= question.ranges.size <= 3
    expect question.ranges.all(range => range.last <= rules.top)
    (answers >> asked) & 1 == 1
  })
}
