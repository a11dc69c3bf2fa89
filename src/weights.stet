// Berlekamp's volume weighting, which decides how many of the survivors to ask about.
//
// A survivor is a number that still stands, and its kind is how many answers it contradicts. So all
// the survivors of one kind have the same number of lies left, and weigh the same.
//
// A survivor's weight is the number of ways that its remaining lies could fall among the remaining
// questions. Each way is a different string of answers, so q questions can only settle a total
// weight of 2^q. The weights after a yes and after a no add up to the weight before the question,
// so the best that a question can do is to halve it.
import ./question { Question, max_top }
import ./rules { Lies, QuestionsLeft, Rules, max_lies, max_questions }
import ./transcript { Answer, lies_about, survivors }

// Item i counts survivors of kind i, which contradict i answers.
pub type Census = [Int; max_lies + 1]

pub spec fn census_after(rules: Rules, transcript: [Answer]) -> Census {
  [
    count_kind(rules, transcript, 0),
    count_kind(rules, transcript, 1),
    count_kind(rules, transcript, 2),
    count_kind(rules, transcript, 3),
  ]
}

// The census of just the survivors that the question asks about.
pub spec fn share_in(rules: Rules, transcript: [Answer], question: Question) -> Census {
  [
    count_inside(rules, transcript, question, 0),
    count_inside(rules, transcript, question, 1),
    count_inside(rules, transcript, question, 2),
    count_inside(rules, transcript, question, 3),
  ]
}

pub spec fn count_kind(rules: Rules, transcript: [Answer], kind: Int) -> Int {
  claim 0 <= result <= max_top

  survivors(rules, transcript).count(number => lies_about(transcript, number) == kind)
}

pub spec fn count_inside(rules: Rules, transcript: [Answer], question: Question, kind: Int) -> Int {
  claim 0 <= result <= count_kind(rules, transcript, kind)

  survivors(rules, transcript)
    .count(number => lies_about(transcript, number) == kind and question.has(number))
}

// The ways to tell at most this many lies: the next answer is either true or one of them.
pub spec fn ways(questions: Int, lies: Int) -> Int {
  if lies < 0 { return 0 }
  if questions <= 0 { return 1 }
  ways(questions - 1, lies) + ways(questions - 1, lies - 1)
}

pub spec fn weight(rules: Rules, transcript: [Answer]) -> Int {
  left = rules.promise() - transcript.size
  count_kind(rules, transcript, 0) * ways(left, rules.lies_allowed)
    + count_kind(rules, transcript, 1) * ways(left, rules.lies_allowed - 1)
    + count_kind(rules, transcript, 2) * ways(left, rules.lies_allowed - 2)
    + count_kind(rules, transcript, 3) * ways(left, rules.lies_allowed - 3)
}

// How far apart the weights after a yes and after a no would be.
pub spec fn imbalance(rules: Rules, transcript: [Answer], question: Question) -> Int {
  opaque
  yes = weight(rules, transcript + [Answer { question, is_yes: true }])
  no = weight(rules, transcript + [Answer { question, is_yes: false }])
  max(yes - no, no - yes)
}

pub spec fn splits_best(rules: Rules, transcript: [Answer], question: Question) -> Bool {
  every other: Question {
    imbalance(rules, transcript, question) <= imbalance(rules, transcript, other)
  }
}

// choose[n][k] is the number of ways to pick k of n questions.
pub const choose = pascals_triangle()

fn pascals_triangle() -> [[Int; max_lies + 1]; max_questions + 1] {
  var rows = [[1, 0, 0, 0]; max_questions + 1]
  for n in 1..=max_questions {
    for k in 1..=max_lies { rows[n][k] = rows[n - 1][k - 1] + rows[n - 1][k] }
  }

  rows
}

// Item i is how much more a survivor of kind i weighs after an answer that it agrees with than
// after the other.
pub type Swings = [Int; max_lies + 1]

pub fn swings_for(questions_left: QuestionsLeft, allowed: Lies) -> Swings {
  [none_more, one_more, two_more, three_more] = choose[questions_left - 1]
  match allowed {
    0 => [none_more, 0, 0, 0]
    1 => [one_more, none_more, 0, 0]
    2 => [two_more, one_more, none_more, 0]
    3 => [three_more, two_more, one_more, none_more]
  }
}

// Returns how many of each kind of survivor the next question should include, in a game that allows
// this many lies.
//
// It settles the heaviest kind first, and lets each lighter kind make up for what's uneven so far.
// That isn't the best split of every census, but it is of all but two that a game can reach, as
// proofs/strategy.stet shows.
pub fn even_share(census: Census, questions_left: QuestionsLeft, allowed: Lies) -> Census {
  proved require every count in census { 0 <= count <= max_top }
  claim every kind in 0..=max_lies { 0 <= result[kind] <= census[kind] }
  claim result == chosen_share(census, questions_left, allowed)
  claim never panics

  if better_share(allowed, questions_left, census) is some(better) { return better }

  swings = swings_for(questions_left, allowed)
  var share = [0; max_lies + 1]
  var tilt = 0  // This is the weight after a yes, less the weight after a no.
  for kind, count in census {
    // No swing is over 5,000, so nothing here overflows.
    invariant -kind * 5000 * max_top <= tilt <= kind * 5000 * max_top
    invariant tilt == tilt_before(census, swings, kind)

    swing = swings[kind]
    prove 0 <= swing <= 5000
    if swing == 0 { continue }

    nearest_to_level = ((count + 1) * swing - tilt).floor_div(2 * swing)
    share[kind] = nearest_to_level.clamp(0, count)
    tilt += (2 * share[kind] - count) * swing
  }

  share
}

// Both come at the third question of a small game, when there are too few light survivors to make
// up for the heavy ones. The build fails if a game can reach any other such census.
table better_share(allowed: Lies, questions_left: QuestionsLeft, census: Census) -> Census? {
  3 | 11 | [2, 7, 1, 0]    => [2, 1, 0, 0]     // A top of 10. The weights differ by 5, and not 35.
  3 | 15 | [25, 50, 25, 0] => [13, 22, 19, 0]  // A top of 100. They differ by 0, and not 14.
  _ | _  | _               => none
}

// These say what `even_share` does without a loop, so that the prover can work it out for a census.
pub spec fn chosen_share(census: Census, questions_left: QuestionsLeft, allowed: Lies) -> Census {
  if better_share(allowed, questions_left, census) is some(better) { return better }

  swings = swings_for(questions_left, allowed)
  [
    greedy_count(census, swings, 0, tilt_before(census, swings, 0)),
    greedy_count(census, swings, 1, tilt_before(census, swings, 1)),
    greedy_count(census, swings, 2, tilt_before(census, swings, 2)),
    greedy_count(census, swings, 3, tilt_before(census, swings, 3)),
  ]
}

spec fn greedy_count(census: Census, swings: Swings, kind: Int, tilt: Int) -> Int {
  require 0 <= kind <= max_lies

  swing = swings[kind]
  if swing <= 0 { return 0 }
  max(0, min(((census[kind] + 1) * swing - tilt).floor_div(2 * swing), census[kind]))
}

spec fn tilt_before(census: Census, swings: Swings, kind: Int) -> Int {
  require 0 <= kind <= max_lies + 1

  if kind == 0 { return 0 }
  previous = kind - 1
  tilt = tilt_before(census, swings, previous)
  tilt + (2 * greedy_count(census, swings, previous, tilt) - census[previous]) * swings[previous]
}
