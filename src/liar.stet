// Simulated players. Each keeps its own record of its lies, to check the sphinx's verdict against.
import random
import ./candidates { Run }
import ./question { Number, Question }
import ./rules { Rules }

pub table Tactic | habit: Str {
  honest         | "never lies"
  eager          | "lies at once"
  random         | "lies at random"
  patient        | "lies when nearly caught"
  cunning        | "lies to save more numbers"
  decoy          | "poses as the next number"
}

// A patient liar waits until this few numbers are left.
const nearly_caught = 10

pub type Liar {
  rules: Rules,
  tactic: Tactic,
  pub readonly secret: Number,
  pub readonly lie_positions: List<Int> = [],  // These are positions in the transcript.
  turn: Int = 0,
  rng: random.Rng,
}
  claim @lie_positions.size <= @rules.lies_allowed

pub fn Liar.new(rules: Rules, tactic: Tactic, secret: Number, rng: random.Rng) -> Liar {
  Liar { rules, tactic, secret, rng }
}

// Returns true for a yes.
pub fn Liar.answer(edit self, question: Question, runs: [Run]) -> Bool {
  // It records a lie just when it tells one.
  claim @lie_positions
    == if result == question.has(@secret) {
      old @lie_positions
    } else {
      old @lie_positions + [old @turn]
    }

  is_lie = @lie_positions.size < @rules.lies_allowed and @wants_to_lie(question, runs)
  if is_lie { @lie_positions.push(@turn) }
  @turn += 1
  question.has(@secret) != is_lie
}

fn Liar.wants_to_lie(edit self, question: Question, runs: [Run]) -> Bool {
  truth = question.has(@secret)
  match @tactic {
    :honest => false
    :eager => true
    :random => @rng.below(@rules.promise() - @turn) < @rules.lies_allowed - @lie_positions.size
    :patient => runs.sum(run => run.range.size()) <= nearly_caught
    :cunning => @dropped_by(not truth, question, runs) < @dropped_by(truth, question, runs)
    :decoy => question.has(@secret % @rules.top + 1) != truth
  }
}

// Counts the numbers that an answer would eliminate.
fn Liar.dropped_by(self, is_yes: Bool, question: Question, runs: [Run]) -> Int {
  var inside = 0, total = 0
  for run in runs {
    if run.contradictions < @rules.lies_allowed { continue }
    total += run.range.size()
    for range in question.ranges {
      inside += max(min(range.last, run.range.last) - max(range.first, run.range.first) + 1, 0)
    }
  }

  if is_yes { total - inside } else { inside }
}
