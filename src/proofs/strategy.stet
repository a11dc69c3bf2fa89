// Why even shares leave exactly one number within her promise, and why none is more even.
//
// A question's share depends only on the census, the questions left and the lies allowed, and so
// does the census after each answer. Few such states can be reached, so the build lists them all.
// Nothing in that list is taken on trust: the build then works out each state's share, and checks
// that none is more even and that neither answer leads off the list. It's proved that a list which
// passes has the claims of a Course. Nothing here runs during a game.
import ../question { Question, max_top }
import ../question_builder { holds_even_share }
import ../rules { Lies, Rules, all_rules, max_lies, max_questions }
import ../transcript { Answer, lies_about, survivors }
import ../weights {
  Census, Swings, census_after, choose, count_inside, count_kind, imbalance, share_in, splits_best,
  swings_for, ways,
}

data State { census: Census, questions_left: Int, allowed: Lies }

// `next` has the positions of the states that the two answers lead to, unless the game is over.
data Row { state: State, next: [Int; 2] }

type Course { rows: List<Row> }
  claim every row in @rows { is_safe(row, @rows) }
  claim every row in @rows { is_most_even(row.state) }
  claim every rules in all_rules {
    any row in @rows { row.state == start_of(rules) }
  }

const course = Course.new(list_rows())

// This only runs during the build, which fails if it panics.
fn Course.new(take rows: List<Row>) -> Course {
  if not rows.all(row => is_safe(row, rows)) { panic("a game may not end with one number") }
  if not rows.all(row => finds_none_more_even(row.state)) { panic("a share could be more even") }
  if not all_rules.all(rules => rows.any(row => row.state == start_of(rules))) {
    panic("a game isn't listed")
  }

  Course { rows }
}

fn start_of(rules: Rules) -> State {
  State {
    census: [rules.top, 0, 0, 0],
    questions_left: rules.promise(),
    allowed: rules.lies_allowed,
  }
}

// The census after an answer that these survivors agree with, and the others don't.
fn outcome(census: Census, agreeing: Census, allowed: Lies) -> Census {
  [
    agreeing[0],
    if allowed < 1 { 0 } else { agreeing[1] + census[0] - agreeing[0] },
    if allowed < 2 { 0 } else { agreeing[2] + census[1] - agreeing[1] },
    if allowed < 3 { 0 } else { agreeing[3] + census[2] - agreeing[2] },
  ]
}

fn rest_of(census: Census, share: Census) -> Census {
  [census[0] - share[0], census[1] - share[1], census[2] - share[2], census[3] - share[3]]
}

fn standing(census: Census) -> Int { census[0] + census[1] + census[2] + census[3] }

fn successor(state: State, agreeing: Census) -> State {
  State {
    census: outcome(state.census, agreeing, state.allowed),
    questions_left: state.questions_left - 1,
    allowed: state.allowed,
  }
}

fn goes_on(state: State) -> Bool {
  state.census.all(count => 0 <= count <= max_top)
    and standing(state.census) > 1
    and 1 <= state.questions_left <= max_questions
}

fn list_rows() -> List<Row> {
  var found = all_rules.map(rules => Row { state: start_of(rules), next: [0, 0] }), at = 0
  while at < found.size {
    state = found[at].state
    if goes_on(state) {
      share = weights.even_share(state.census, state.questions_left, state.allowed)
      for answer, agreeing in [share, rest_of(state.census, share)] {
        next = successor(state, agreeing)
        position = found.find_where(row => row.state == next) else found.size
        if position == found.size { found.push(Row { state: next, next: [0, 0] }) }
        found[at].next[answer] = position
      }
    }

    at += 1
  }

  found
}

fn is_safe(row: Row, rows: [Row]) -> Bool {
  Row { state, next } = row
  if not goes_on(state) { return standing(state.census) == 1 }
  share = weights.even_share(state.census, state.questions_left, state.allowed)
  is_listed_at(successor(state, share), next[0], rows)
    and is_listed_at(successor(state, rest_of(state.census, share)), next[1], rows)
}

fn is_listed_at(state: State, at: Int, rows: [Row]) -> Bool {
  0 <= at < rows.size and rows[at].state == state
}

proof fn row_is_safe(at: Int) {
  require 0 <= at < course.rows.size
  claim is_safe(course.rows[at], course.rows)
}

// The game is at one of the listed states.
pub spec fn is_on_course(rules: Rules, transcript: [Answer]) -> Bool {
  opaque
  transcript.size <= rules.promise()
    and any row in course.rows { row.state == state_after(rules, transcript) }
}

spec fn state_after(rules: Rules, transcript: [Answer]) -> State {
  require transcript.size <= rules.promise()

  State {
    census: census_after(rules, transcript),
    questions_left: rules.promise() - transcript.size,
    allowed: rules.lies_allowed,
  }
}

pub proof fn starts_on_course(rules: Rules, transcript: [Answer]) {
  require transcript.size == 0
  claim is_on_course(rules, transcript) and survivors(rules, transcript).size == rules.top

  filter_all(
    range_list(1, rules.top + 1),
    number => lies_about(transcript, number) <= rules.lies_allowed,
  )
  unfold survivors(rules, transcript)
  prove every number in survivors(rules, transcript) { lies_about(transcript, number) == 0 }

  // So the game begins at one of the first rows.
  prove state_after(rules, transcript) == start_of(rules)
  prove all_rules.has(rules)
}

proof fn census_adds_up(rules: Rules, transcript: [Answer]) {
  claim standing(census_after(rules, transcript)) == survivors(rules, transcript).size
}

pub proof fn has_a_question_left(rules: Rules, transcript: [Answer]) {
  require is_on_course(rules, transcript), survivors(rules, transcript).size != 1
  claim transcript.size < rules.promise() and survivors(rules, transcript).size > 1
  claim goes_on(state_after(rules, transcript))

  // A listed state either goes on or has one number left.
  if course.rows.find_where(row => row.state == state_after(rules, transcript)) is some(at) {
    row_is_safe(at)
  }

  census_adds_up(rules, transcript)
}

// A survivor stays of its kind if it agrees with the answer, and otherwise joins the next.
proof fn answer_moves_the_census(rules: Rules, transcript: [Answer], answer: Answer) {
  spec census = census_after(rules, transcript)
  spec inside = share_in(rules, transcript, answer.question)
  claim census_after(rules, transcript + [answer]) == outcome(
    census,
    if answer.is_yes { inside } else { rest_of(census, inside) },
    rules.lies_allowed,
  )

  answer_moves_a_kind(rules, transcript, answer, 0)
  answer_moves_a_kind(rules, transcript, answer, 1)
  answer_moves_a_kind(rules, transcript, answer, 2)
  answer_moves_a_kind(rules, transcript, answer, 3)
  prove count_kind(rules, transcript, -1) == 0
}

proof fn answer_moves_a_kind(rules: Rules, transcript: [Answer], answer: Answer, kind: Int) {
  require 0 <= kind <= max_lies

  spec stay = count_inside(rules, transcript, answer.question, kind)
  spec come = count_inside(rules, transcript, answer.question, kind - 1)
  claim count_kind(rules, transcript + [answer], kind)
    == if kind > rules.lies_allowed {
      0
    } else if answer.is_yes {
      stay + count_kind(rules, transcript, kind - 1) - come
    } else {
      count_kind(rules, transcript, kind) - stay + come
    }

  answer_moves_numbers(range_list(1, rules.top + 1), transcript, answer, rules.lies_allowed, kind)
  unfold survivors(rules, transcript)
  unfold survivors(rules, transcript + [answer])
}

proof fn answer_moves_numbers(
  numbers: [Int],
  transcript: [Answer],
  answer: Answer,
  allowed: Lies,
  kind: Int,
) {
  require 0 <= kind <= max_lies, every number in numbers { 1 <= number <= max_top }
  decreases numbers.size

  spec before = numbers.filter(number => lies_about(transcript, number) <= allowed)
  spec after = numbers.filter(number => lies_about(transcript + [answer], number) <= allowed)
  spec stay =
    before.count(number => lies_about(transcript, number) == kind and answer.question.has(number))
  spec come = before.count(
    number => lies_about(transcript, number) == kind - 1 and answer.question.has(number)
  )
  claim after.count(number => lies_about(transcript + [answer], number) == kind)
    == if kind > allowed {
      0
    } else if answer.is_yes {
      stay + before.count(number => lies_about(transcript, number) == kind - 1) - come
    } else {
      before.count(number => lies_about(transcript, number) == kind) - stay + come
    }

  if numbers.last() is some(number) {
    answer_moves_numbers(numbers[..numbers.size - 1], transcript, answer, allowed, kind)
    prove lies_about(transcript + [answer], number)
      == lies_about(transcript, number) + Int(answer.question.has(number) != answer.is_yes)
  }
}

pub proof fn stays_on_course(rules: Rules, transcript: [Answer], answer: Answer) {
  require is_on_course(rules, transcript), survivors(rules, transcript).size != 1
  require transcript.size < rules.promise(), holds_even_share(rules, transcript, answer.question)
  claim is_on_course(rules, transcript + [answer])

  has_a_question_left(rules, transcript)
  answer_moves_the_census(rules, transcript, answer)
  if course.rows.find_where(row => row.state == state_after(rules, transcript)) is some(at) {
    row_is_safe(at)
  }
}

// What these survivors add to the weight by agreeing with an answer.
spec fn swing(state: State, a: Int, b: Int, c: Int, d: Int) -> Int {
  require goes_on(state)

  swings = swings_for(state.questions_left, state.allowed)
  a * swings[0] + b * swings[1] + c * swings[2] + d * swings[3]
}

spec fn gap(state: State, a: Int, b: Int, c: Int, d: Int) -> Int {
  require goes_on(state)

  census = state.census
  whole = swing(state, census[0], census[1], census[2], census[3])
  tilt = 2 * swing(state, a, b, c, d) - whole
  max(tilt, -tilt)
}

// Two shares' gaps differ by an even number, so one of 0 or 1 can't be bettered. The few states
// that have a wider gap are small enough to try every share.
spec fn is_most_even(state: State) -> Bool {
  if not goes_on(state) { return true }
  census = state.census
  share = weights.chosen_share(census, state.questions_left, state.allowed)
  chosen = gap(state, share[0], share[1], share[2], share[3])
  chosen <= 1 or every a in 0..=census[0] {
    every b in 0..=census[1] {
      every c in 0..=census[2] {
        every d in 0..=census[3] { chosen <= gap(state, a, b, c, d) }
      }
    }
  }
}

// This is how the build finds out whether `is_most_even` holds.
fn finds_none_more_even(state: State) -> Bool {
  claim if result { is_most_even(state) }

  if not goes_on(state) { return true }
  census = state.census
  swings = swings_for(state.questions_left, state.allowed)
  share = weights.even_share(census, state.questions_left, state.allowed)
  whole = weigh(census, swings)
  chosen = (2 * weigh(share, swings) - whole).abs()
  if chosen <= 1 { return true }

  for a in 0..census[0] + 1 {
    // No share that has been tried is more even.
    invariant every i in 0..a {
      every j in 0..=census[1] {
        every k in 0..=census[2] {
          every l in 0..=census[3] { chosen <= gap(state, i, j, k, l) }
        }
      }
    }

    for b in 0..census[1] + 1 {
      invariant every j in 0..b {
        every k in 0..=census[2] {
          every l in 0..=census[3] { chosen <= gap(state, a, j, k, l) }
        }
      }

      for c in 0..census[2] + 1 {
        invariant every k in 0..c {
          every l in 0..=census[3] { chosen <= gap(state, a, b, k, l) }
        }

        for d in 0..census[3] + 1 {
          invariant every l in 0..d { chosen <= gap(state, a, b, c, l) }

          if (2 * weigh([a, b, c, d], swings) - whole).abs() < chosen { return false }
        }
      }
    }
  }

  true
}

fn weigh(share: Census, swings: Swings) -> Int {
  share[0] * swings[0] + share[1] * swings[1] + share[2] * swings[2] + share[3] * swings[3]
}

proof fn row_is_most_even(at: Int) {
  require 0 <= at < course.rows.size
  claim is_most_even(course.rows[at].state)
}

proof fn choose_counts_exact_lies(questions: Int) {
  require 0 <= questions < max_questions
  decreases questions
  claim ways(questions, 0) == choose[questions][0]
  claim ways(questions, 1) - ways(questions, 0) == choose[questions][1]
  claim ways(questions, 2) - ways(questions, 1) == choose[questions][2]
  claim ways(questions, 3) - ways(questions, 2) == choose[questions][3]

  if questions > 0 {
    choose_counts_exact_lies(questions - 1)
    row = choose[questions]
    above = choose[questions - 1]
    prove row[0] == above[0]
      and row[1] == above[0] + above[1]
      and row[2] == above[1] + above[2]
      and row[3] == above[2] + above[3]
  }
}

spec fn weight_of(state: State) -> Int {
  State { census, questions_left, allowed } = state
  census[0] * ways(questions_left, allowed)
    + census[1] * ways(questions_left, allowed - 1)
    + census[2] * ways(questions_left, allowed - 2)
    + census[3] * ways(questions_left, allowed - 3)
}

proof fn weights_differ_by_the_gap(state: State, inside: Census) {
  require goes_on(state), every kind in 0..=max_lies { 0 <= inside[kind] <= state.census[kind] }

  spec yes = weight_of(successor(state, inside))
  spec no = weight_of(successor(state, rest_of(state.census, inside)))
  claim max(yes - no, no - yes) == gap(state, inside[0], inside[1], inside[2], inside[3]) by {
    choose_counts_exact_lies(state.questions_left - 1)
    cases state.allowed
  }
}

proof fn imbalance_is_the_gap(rules: Rules, transcript: [Answer], question: Question) {
  require transcript.size < rules.promise(), goes_on(state_after(rules, transcript))

  spec inside = share_in(rules, transcript, question)
  claim imbalance(rules, transcript, question)
    == gap(state_after(rules, transcript), inside[0], inside[1], inside[2], inside[3])

  answer_moves_the_census(rules, transcript, Answer { question, is_yes: true })
  answer_moves_the_census(rules, transcript, Answer { question, is_yes: false })
  state = state_after(rules, transcript)
  prove weights.weight(rules, transcript + [Answer { question, is_yes: true }])
    == weight_of(successor(state, inside))
  prove weights.weight(rules, transcript + [Answer { question, is_yes: false }])
    == weight_of(successor(state, rest_of(state.census, inside)))
  weights_differ_by_the_gap(state, inside)
}

proof fn other_is_no_more_even(
  rules: Rules,
  transcript: [Answer],
  question: Question,
  other: Question,
) {
  require is_on_course(rules, transcript), survivors(rules, transcript).size != 1
  require transcript.size < rules.promise(), holds_even_share(rules, transcript, question)
  claim imbalance(rules, transcript, question) <= imbalance(rules, transcript, other)

  has_a_question_left(rules, transcript)
  imbalance_is_the_gap(rules, transcript, question)
  imbalance_is_the_gap(rules, transcript, other)
  state = state_after(rules, transcript)
  share = weights.chosen_share(state.census, state.questions_left, state.allowed)
  prove imbalance(rules, transcript, question) == gap(state, share[0], share[1], share[2], share[3])
  if course.rows.find_where(row => row.state == state) is some(at) { row_is_most_even(at) }
}

pub proof fn no_question_is_more_even(rules: Rules, transcript: [Answer], question: Question) {
  require is_on_course(rules, transcript), survivors(rules, transcript).size != 1
  require transcript.size < rules.promise(), holds_even_share(rules, transcript, question)
  claim splits_best(rules, transcript, question)

  prove every other: Question {
    imbalance(rules, transcript, question) <= imbalance(rules, transcript, other)
  } by {
    other_is_no_more_even(rules, transcript, question, other)
  }
}
