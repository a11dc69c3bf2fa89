// Builds the next question from the numbers that still stand.
//
// The survivors' runs are closed up into a row of blocks, each of one kind (the count of answers
// that its numbers contradict). weights.stet says how many of each kind to ask about, necklace.stet
// cuts the row to set that share apart, and the cuts are then turned back into ranges of numbers.
part proofs/question_builder, proofs/positions

import ./candidates { Candidates, Run, numbers_in, runs_list_the_survivors }
import ./necklace { Block, beads, count_in, count_on, gives, side_of, size_of }
import ./proofs/strategy { is_on_course }
import ./question { Number, Question, Range, max_top }
import ./rules { Lies, QuestionsLeft, Rules, max_lies }
import ./transcript { Answer, lies_about, survivors }
import ./weights { census_after, share_in, splits_best }

// The question holds the even share of the survivors, or else all but that share.
pub spec fn holds_even_share(rules: Rules, transcript: [Answer], question: Question) -> Bool {
  require transcript.size < rules.promise()

  census = census_after(rules, transcript)
  share = weights.even_share(census, rules.promise() - transcript.size, rules.lies_allowed)
  inside = share_in(rules, transcript, question)
  inside == share or every kind in 0..=max_lies { inside[kind] == census[kind] - share[kind] }
}

// A range is open just when it holds the highest survivor and a lower one. Any other range ends at
// a survivor.
pub spec fn is_open_just_when_due(rules: Rules, transcript: [Answer], question: Question) -> Bool {
  standing = survivors(rules, transcript)
  every range in question.ranges {
    standing.has(range.first)
      and range.is_open(rules.top) == (range.first < standing[standing.size - 1] <= range.last)
      and (range.is_open(rules.top) or standing.has(range.last))
  }
}

// Returns a question that splits the weight evenly, in as few ranges as that share allows. A range
// may span numbers that have been dropped, since it no longer matters what's said about them.
pub fn next_question(candidates: Candidates) -> Question {
  proved require candidates.transcript.size < candidates.rules.promise()
  claim holds_even_share(candidates.rules, candidates.transcript, result)
  claim if is_on_course(candidates.rules, candidates.transcript)
      and survivors(candidates.rules, candidates.transcript).size != 1 {
    splits_best(candidates.rules, candidates.transcript, result)
  } by {
    strategy.no_question_is_more_even(candidates.rules, candidates.transcript, result)
  }

  claim result.is_in_order()
  claim every range in result.ranges { range.last <= candidates.rules.top }
  claim is_open_just_when_due(candidates.rules, candidates.transcript, result)
  claim never panics except ["deep recursion"]
  claim terminates

  proof runs_list_the_survivors(candidates)
  proof survivors_are_in_order(candidates.rules, candidates.transcript)
  blocks = blocks_of(candidates.runs)
  cuts = cuts_for(blocks, candidates.questions_left(), candidates.rules.lies_allowed)
  var question = question_between(candidates.runs, cuts)
  open_last_range(edit question, candidates)
  proof question_holds_a_side(candidates, blocks, cuts, question)
  question
}

// A range of several numbers that ends at the highest survivor is asked as "or more". Those words
// take in the dropped numbers above it too, and an appeal may be for one of them. So the range has
// to go on to the top, or she could call a true answer false.
fn open_last_range(edit question: Question, candidates: Candidates) {
  spec standing = survivors(candidates.rules, candidates.transcript)
  proved require question.is_in_order()
  proved require every range in question.ranges {
    standing.has(range.first) and standing.has(range.last)
  }

  // No number that still stands has its answer changed, so the game goes on as it would have.
  claim every number in standing { question.has(number) == (old question).has(number) }
  claim is_open_just_when_due(candidates.rules, candidates.transcript, question)
  claim question.is_in_order() and question.ranges.size == (old question).ranges.size
  claim every range in question.ranges { range.last <= candidates.rules.top }
  claim never panics

  proof runs_list_the_survivors(candidates)
  proof survivors_are_in_order(candidates.rules, candidates.transcript)
  last_run = candidates.runs.last() else return
  edit range = question.ranges.last() else return
  if range.size() > 1 and range.last == last_run.range.last { range.last = candidates.rules.top }
}

// Returns an even number of cuts, which set the even share apart from the rest.
fn cuts_for(blocks: [Block], questions_left: QuestionsLeft, allowed: Lies) -> List<Int> {
  proved require size_of(blocks) <= max_top
  spec share = weights.even_share(necklace.census_of(blocks), questions_left, allowed)
  claim gives(blocks, result, 0, share) or gives(blocks, result, 1, share)
  claim is_rising(result) and result.size % 2 == 0
  claim every cut in result { 0 < cut <= size_of(blocks) }
  claim never panics except ["deep recursion"]
  claim terminates

  census = necklace.census_of(blocks)
  var cuts = necklace.fewest_cuts(blocks, weights.even_share(census, questions_left, allowed))
  spec inner_cuts = cuts

  // Asking about the rest is as good as asking about the share. So she always asks about the second
  // piece, the fourth and so on, which are never more than the others.
  proof kinds_fill_the_row(blocks)
  prove census.sum() == size_of(blocks)
  if cuts.size % 2 == 1 { cuts.push(census.sum()) }
  prove every kind in 0..=max_lies {
    count_on(beads(blocks), cuts, 0, kind) == count_on(beads(blocks), inner_cuts, 0, kind)
      and count_on(beads(blocks), cuts, 1, kind) == count_on(beads(blocks), inner_cuts, 1, kind)
  } by {
    // A cut at the very end changes nothing on side 0.
    necklace.later_cuts_change_nothing(beads(blocks), inner_cuts, cuts, 0, kind)

    // Nor does it on side 1.
    necklace.later_cuts_change_nothing(beads(blocks), inner_cuts, cuts, 1, kind)
  }

  cuts
}

// Has a range from the first cut to the second, from the third to the fourth, and so on.
fn question_between(runs: [Run], cuts: [Int]) -> Question {
  spec numbers = numbers_in(runs)
  proved require is_rising(numbers) and is_rising(cuts) and cuts.size % 2 == 0
  proved require every cut in cuts { 0 <= cut <= numbers.size }
  claim every rank, number in numbers { result.has(number) == (side_of(cuts, rank) == 1) }
  claim result.is_in_order() and result.ranges.size == cuts.size / 2
  claim every range in result.ranges { numbers.has(range.first) and numbers.has(range.last) }
  claim never panics

  ranges = List.filled_by(cuts.size / 2, i => Range {
    first: survivor_at(runs, cuts[2 * i]),
    last: survivor_at(runs, cuts[2 * i + 1] - 1),
  })

  prove every rank, number in numbers_in(runs) {
    ranges.any(range => range.has(number)) == (side_of(cuts, rank) == 1)
  } by {
    ranges_follow_the_cuts(numbers_in(runs), cuts, ranges, rank)
  }

  Question { ranges }
}

// Closes the gaps that dropped numbers have left, which joins some runs of the same kind.
pub fn blocks_of(runs: [Run]) -> List<Block> {
  proved require numbers_in(runs).size <= max_top
  claim beads(result) == kinds_in(runs) and are_joined(result)
  claim never panics

  var blocks = List<Block>()
  blocks.reserve(runs.size)
  for at, run in runs {
    invariant beads(blocks) == kinds_in(runs[..at]) and are_joined(blocks)

    if edit blocks.last() is some(previous) and previous.contradictions == run.contradictions {
      previous.size += run.range.size()
    } else {
      blocks.push(Block { size: run.range.size(), contradictions: run.contradictions })
    }
  }

  blocks
}

// Returns the survivor that has `rank` smaller ones.
fn survivor_at(runs: [Run], rank: Int) -> Number {
  proved require 0 <= rank < numbers_in(runs).size
  claim result == numbers_in(runs)[rank]
  claim never panics

  var to_skip = rank
  for at, run in runs {
    invariant 0 <= to_skip and to_skip == rank - numbers_in(runs[..at]).size

    proof numbers_start_with(runs, at + 1)
    if to_skip < run.range.size() { return run.range.first + to_skip }
    to_skip -= run.range.size()
  }

  panic("there aren't that many survivors")
}
