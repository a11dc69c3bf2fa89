// One whole game, against a person or a simulated liar.
import ./candidates { Candidates, Run, numbers_in, runs_list_the_survivors }
import ./necklace { Block, size_of }
import ./question { Number, Question, Range, highest }
import ./transcript { Answer, false_answers, lies_about }
import ./weights { max_questions }

// `lies` has positions in the transcript.
pub data Verdict { number: Int, lies: List<Int>, transcript: List<Answer> }

// Asks questions until only one number is left. `ask` returns true for a yes.
pub fn play<E>(ask: fn(Question, Candidates) -> Bool fails E) -> Verdict {
  // It names the number of anyone who lied at most three times.
  claim if succeeds {
    every secret in 1..=highest {
      (lies_about(result.transcript, secret) <= 3) == (secret == result.number)
    }
  }

  // It points out all of that number's false answers, and no others.
  claim if succeeds {
    every at, answer in result.transcript {
      result.lies.has(at) == answer.contradicts(result.number)
    }
  }

  claim if succeeds {
    result.lies.size == lies_about(result.transcript, result.number)
  }

  var candidates = Candidates.new()
  for _ in 0..max_questions {
    question = next_question(candidates)
    is_yes = ask(question, candidates)
    candidates.record(Answer { question, is_yes })
    if candidates.sole_survivor() is some(number) {
      lies = false_answers(candidates.transcript, number)
      return Verdict { number, lies, transcript: candidates.transcript }
    }
  }

  panic("the weights leave one number within {max_questions} questions")
}

// Returns a question that splits the weight evenly, in as few ranges as that share allows. A range
// may span numbers that have been dropped, since it no longer matters what's said about them.
pub fn next_question(candidates: Candidates) -> Question {
  proof runs_list_the_survivors(candidates)
  runs = candidates.runs
  questions_left = max_questions - candidates.transcript.size
  blocks = blocks_of(runs)
  census = necklace.census_of(blocks)
  var cuts = necklace.fewest_cuts(blocks, weights.even_share(census, questions_left))

  // Asking about the rest is as good as asking about the share. So it always asks about the second
  // piece, the fourth and so on, which are never more than the others.
  if cuts.size % 2 == 1 { cuts.push(census.sum()) }
  ranges = List.filled_by(cuts.size / 2, i => Range {
    first: survivor_at(runs, cuts[2 * i]),
    last: survivor_at(runs, cuts[2 * i + 1] - 1),
  })

  Question { ranges }
}

// Closes the gaps that dropped numbers have left, which joins some runs of the same kind.
pub fn blocks_of(runs: [Run]) -> List<Block> {
  claim size_of(result) == numbers_in(runs).size

  var blocks = List<Block>()
  blocks.reserve(runs.size)
  for at, run in runs {
    invariant size_of(blocks) == numbers_in(runs[..at]).size

    if edit blocks.last() is some(previous) and previous.lies == run.lies {
      previous.size += run.range.size()
    } else {
      blocks.push(Block { size: run.range.size(), lies: run.lies })
    }
  }

  blocks
}

// Returns the survivor that has `rank` smaller ones.
fn survivor_at(runs: [Run], rank: Int) -> Number {
  var to_skip = rank
  for run in runs {
    if to_skip < run.range.size() { return run.range.first + to_skip }
    to_skip -= run.range.size()
  }

  panic("there aren't that many survivors")
}
