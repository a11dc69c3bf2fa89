// Whatever the player says, the sphinx's next share depends only on the census and the number of
// questions left in that game. Few such states can be reached, so these tests cover every possible
// game.
import ./question { max_top }
import ./rules { all_rules, count_ways }

data State { census: Census, questions_left: Int }

// A number with more lies than the game allows weighs nothing.
fn weights_of(questions: Int, allowed: Int) -> Census {
  [
    count_ways(questions, allowed),
    count_ways(questions, allowed - 1),
    count_ways(questions, allowed - 2),
    count_ways(questions, allowed - 3),
  ]
}

fn weigh(census: Census, weights: Census) -> Int {
  [0, 1, 2, 3].sum(lies => census[lies] * weights[lies])
}

// The censuses after a yes and after a no.
fn outcomes(census: Census, share: Census) -> [Census; 2] {
  var yes = share, no = census
  for lies in 0..4 { no[lies] -= share[lies] }
  for lies in 1..4 {
    yes[lies] += census[lies - 1] - share[lies - 1]
    no[lies] += share[lies - 1]
  }

  [yes, no]
}

fn reachable_states(rules: Rules) -> List<State> {
  var states: List<State> = [
    State { census: [rules.top, 0, 0, 0], questions_left: rules.promise() },
  ]
  var at = 0
  while at < states.size {
    State { census, questions_left } = states[at]
    at += 1
    if census.sum() <= 1 or questions_left == 0 { continue }
    for outcome in outcomes(census, even_share(census, questions_left, rules.lies_allowed)) {
      var next = outcome
      next[rules.lies_allowed + 1..].fill(0)
      _ = states.push_unique(State { census: next, questions_left: questions_left - 1 })
    }
  }

  states
}

test "every possible game is down to exactly one number within her promise" {
  states = reachable_states(each(all_rules))
  expect states.all(state => state.census.sum() >= 1)
  expect states.all(state => state.questions_left > 0 or state.census.sum() == 1)
  expect states.any(state => state.questions_left == 0)
}

test "in every possible game, no question could split the weight more evenly" {
  rules = each(all_rules)
  for state in reachable_states(rules) {
    census = state.census
    if census.sum() == 1 { continue }
    weights = weights_of(state.questions_left - 1, rules.lies_allowed)
    chosen =
      unevenness(census, even_share(census, state.questions_left, rules.lies_allowed), weights)

    // The two weights have a fixed sum, so if they differ by 1, they can't be made equal.
    if chosen > 1 { expect chosen == least_unevenness(census, weights) }
  }
}

fn unevenness(census: Census, share: Census, weights: Census) -> Int {
  [yes, no] = outcomes(census, share)
  (weigh(yes, weights) - weigh(no, weights)).abs()
}

fn least_unevenness(census: Census, weights: Census) -> Int {
  var least = Int.max_value()
  for a in 0..=census[0] {
    for b in 0..=census[1] {
      for c in 0..=census[2] {
        for d in 0..=census[3] {
          least = min(least, unevenness(census, [a, b, c, d], weights))
        }
      }
    }
  }

  least
}

test "lighter survivors make up for an odd heavy one" {
  expect even_share([max_top, 0, 0, 0], 33, 3) == [500_000, 0, 0, 0]

  // The one with no lies has a swing of 84, and the others have swings of 36, 9 and 1.
  expect even_share([1, 1, 4, 20], 10, 3) == [1, 0, 0, 4]
}

test "the swings count the lies that this game allows" {
  // With one lie and 7 questions the swings are 6 and 1, and with three lies they're 20 and 15.
  expect even_share([1, 10, 0, 0], 7, 1) == [1, 2, 0, 0]
  expect even_share([1, 10, 0, 0], 7, 3) == [1, 4, 0, 0]
  expect even_share([5, 0, 0, 0], 3, 0) == [3, 0, 0, 0]
}
