// Why a question holds the share that the weights chose. The runs, the blocks and the transcript
// all describe one row of survivors, so a rank in that row means the same in each of them.
part of question_builder

pub spec fn is_rising(numbers: [Int]) -> Bool {
  every j in 0..numbers.size {
    every i in 0..j { numbers[i] < numbers[j] }
  }
}

// The kind of each number in the runs.
pub spec fn kinds_in(runs: [Run]) -> [Int] {
  claim result.size == numbers_in(runs).size

  last = runs.last() else return []
  kinds_in(runs[..runs.size - 1])
    + range_list(0, last.range.size()).map(_ => Int(last.contradictions))
}

proof fn numbers_start_with(runs: [Run], count: Int) {
  require 0 <= count <= runs.size
  decreases runs.size
  claim numbers_in(runs[..count]).is_prefix_of(numbers_in(runs))

  if count < runs.size { numbers_start_with(runs[..runs.size - 1], count) }
}

proof fn survivors_are_in_order(rules: Rules, transcript: [Answer]) {
  claim is_rising(survivors(rules, transcript))

  survivors_below_are_in_order(transcript, rules.lies_allowed, rules.top + 1)
  unfold survivors(rules, transcript)
}

proof fn survivors_below_are_in_order(transcript: [Answer], allowed: Lies, end: Int) {
  require 1 <= end <= max_top + 1
  decreases end

  spec below = range_list(1, end).filter(number => lies_about(transcript, number) <= allowed)
  claim is_rising(below) and every number in below { number < end }

  if end > 1 { survivors_below_are_in_order(transcript, allowed, end - 1) }
}

proof fn kinds_are_counted(runs: [Run], transcript: [Answer]) {
  require every run in runs {
    every number in run.range.first..=run.range.last {
      lies_about(transcript, number) == run.contradictions
    }
  }

  decreases runs.size
  claim every rank, number in numbers_in(runs) {
    1 <= number <= max_top and kinds_in(runs)[rank] == lies_about(transcript, number)
  }

  if runs.size > 0 { kinds_are_counted(runs[..runs.size - 1], transcript) }
}

proof fn beads_are_counted(blocks: [Block], kind: Int) {
  decreases blocks.size
  claim beads(blocks).count(bead => bead == kind) == count_in(blocks, kind)

  if blocks.last() is some(last) { beads_are_counted(blocks[..blocks.size - 1], kind) }
}

proof fn blocks_match_the_transcript(candidates: Candidates, blocks: [Block]) {
  require beads(blocks) == kinds_in(candidates.runs)

  spec rules = candidates.rules
  spec transcript = candidates.transcript
  claim beads(blocks) == survivors(rules, transcript).map(number => lies_about(transcript, number))
  claim every kind in 0..=max_lies {
    count_in(blocks, kind) == weights.count_kind(rules, transcript, kind)
  } by {
    beads_are_counted(blocks, kind)
  }

  runs_list_the_survivors(candidates)
  kinds_are_counted(candidates.runs, candidates.transcript)
}

proof fn passed_cuts_come_first(cuts: [Int], rank: Int) {
  require is_rising(cuts)
  decreases cuts.size
  claim every i, cut in cuts { (cut <= rank) == (i < cuts.count(each => each <= rank)) }

  if cuts.size > 0 { passed_cuts_come_first(cuts[..cuts.size - 1], rank) }
}

proof fn ranges_follow_the_cuts(numbers: [Int], cuts: [Int], ranges: [Range], rank: Int) {
  require is_rising(numbers), is_rising(cuts), cuts.size == 2 * ranges.size
  require every cut in cuts { 0 <= cut <= numbers.size }
  require every i, range in ranges {
    range.first == numbers[cuts[2 * i]] and range.last == numbers[cuts[2 * i + 1] - 1]
  }

  require 0 <= rank < numbers.size
  claim (any range in ranges { range.first <= numbers[rank] <= range.last })
    == (side_of(cuts, rank) == 1)

  passed_cuts_come_first(cuts, rank)
  passed = cuts.count(cut => cut <= rank)

  prove if passed % 2 == 1 {
    ranges[passed / 2].first <= numbers[rank] <= ranges[passed / 2].last
  }
}

proof fn sides_match_the_question(
  numbers: [Int],
  row: [Int],
  cuts: [Int],
  transcript: [Answer],
  question: Question,
  kind: Int,
) {
  require row.size == numbers.size, every number in numbers { 1 <= number <= max_top }
  require every rank, number in numbers {
    row[rank] == lies_about(transcript, number)
      and question.has(number) == (side_of(cuts, rank) == 1)
  }

  decreases numbers.size
  claim count_on(row, cuts, 1, kind)
    == numbers.count(number => lies_about(transcript, number) == kind and question.has(number))
  claim count_on(row, cuts, 0, kind) + count_on(row, cuts, 1, kind)
    == numbers.count(number => lies_about(transcript, number) == kind)

  if numbers.size > 0 {
    rank = numbers.size - 1
    sides_match_the_question(numbers[..rank], row[..rank], cuts, transcript, question, kind)
  }
}

proof fn kinds_fill_the_row(blocks: [Block]) {
  claim count_in(blocks, 0) + count_in(blocks, 1) + count_in(blocks, 2) + count_in(blocks, 3)
    == size_of(blocks)
}

// The question is about just the survivors in the second piece, the fourth and so on.
spec fn follows(question: Question, cuts: [Int], rules: Rules, transcript: [Answer]) -> Bool {
  every rank, number in survivors(rules, transcript) {
    question.has(number) == (side_of(cuts, rank) == 1)
  }
}

proof fn question_holds_a_side(
  candidates: Candidates,
  blocks: [Block],
  cuts: [Int],
  question: Question,
) {
  spec rules = candidates.rules
  spec transcript = candidates.transcript

  require beads(blocks) == kinds_in(candidates.runs), follows(question, cuts, rules, transcript)

  claim every kind in 0..=max_lies {
    census_after(rules, transcript)[kind] == count_in(blocks, kind)
      and share_in(rules, transcript, question)[kind] == count_on(beads(blocks), cuts, 1, kind)
      and count_on(beads(blocks), cuts, 0, kind) + count_on(beads(blocks), cuts, 1, kind)
        == count_in(blocks, kind)
  } by {
    blocks_match_the_transcript(candidates, blocks)
    sides_match_the_question(
      survivors(rules, transcript),
      beads(blocks),
      cuts,
      transcript,
      question,
      kind,
    )
  }
}
