// Why games that have the same rules, and the same blocks on the same turn, go on alike.
// test/every_game.stet relies on this when it lets one game stand for all of them.
part of question_builder

// No two neighbors are of the same kind.
pub spec fn are_joined(blocks: [Block]) -> Bool {
  every i in 1..blocks.size { blocks[i - 1].contradictions != blocks[i].contradictions }
}

pub spec fn are_at_same_position(a: Candidates, b: Candidates) -> Bool {
  a.rules == b.rules
    and a.transcript.size == b.transcript.size
    and kinds_in(a.runs) == kinds_in(b.runs)
}

pub proof fn same_position_means_same_blocks(a: Candidates, b: Candidates) {
  require a.rules == b.rules, a.transcript.size == b.transcript.size
  require numbers_in(a.runs).size <= max_top, numbers_in(b.runs).size <= max_top
  claim are_at_same_position(a, b) == (blocks_of(a.runs) == blocks_of(b.runs))

  if are_at_same_position(a, b) {
    beads_decide_the_blocks(blocks_of(a.runs), blocks_of(b.runs))
  }
}

// The two games' questions have as many ranges, and the same reply takes both to the same position.
pub proof fn games_go_on_alike(
  a: Candidates,
  b: Candidates,
  next_a: Candidates,
  next_b: Candidates,
  answer_a: Answer,
  answer_b: Answer,
) {
  require are_at_same_position(a, b), a.questions_left() > 0
  require next_question(a) returns _, next_question(a) == answer_a.question
  require next_question(b) returns _, next_question(b) == answer_b.question
  require answer_a.is_yes == answer_b.is_yes
  require next_a.rules == a.rules, next_b.rules == b.rules
  require next_a.transcript == a.transcript + [answer_a],
    next_b.transcript == b.transcript + [answer_b]
  claim answer_a.question.ranges.size == answer_b.question.ranges.size
  claim are_at_same_position(next_a, next_b)

  runs_list_the_survivors(a)
  same_position_means_same_blocks(a, b)
  cuts = cuts_for(blocks_of(a.runs), a.questions_left(), a.rules.lies_allowed)
  question_follows_the_cuts(a)
  question_follows_the_cuts(b)
  cuts_decide_the_next_row(a, cuts, answer_a, next_a)
  cuts_decide_the_next_row(b, cuts, answer_b, next_b)
}

proof fn question_follows_the_cuts(candidates: Candidates) {
  require candidates.questions_left() > 0, numbers_in(candidates.runs).size <= max_top
  require next_question(candidates) returns _

  spec cuts =
    cuts_for(blocks_of(candidates.runs), candidates.questions_left(), candidates.rules.lies_allowed)
  claim follows(next_question(candidates), cuts, candidates.rules, candidates.transcript)
  claim next_question(candidates).ranges.size == cuts.size / 2

  runs_list_the_survivors(candidates)
  survivors_are_in_order(candidates.rules, candidates.transcript)
  unfold next_question
}

proof fn beads_decide_the_blocks(a: [Block], b: [Block]) {
  require are_joined(a), are_joined(b), beads(a) == beads(b)
  decreases a.size
  claim a == b

  last_block_is_the_last_stretch(a)
  if a.last() is some(last_a) and b.last() is some(last_b) {
    // Each last block is the row's last stretch of one kind, so they're the same.
    prove last_a == last_b by { last_block_is_the_last_stretch(b) }
    beads_decide_the_blocks(a[..a.size - 1], b[..b.size - 1])
  }
}

proof fn last_block_is_the_last_stretch(blocks: [Block]) {
  require are_joined(blocks)

  spec row = beads(blocks)
  claim if blocks.last() is some(last) {
    start = row.size - last.size
    start >= 0
      and row[row.size - 1] == last.contradictions
      and (start == 0 or row[start - 1] != last.contradictions)
      and every rank in start..row.size { row[rank] == last.contradictions }
  }
}

spec fn row_after(row: [Int], cuts: [Int], is_yes: Bool, allowed: Lies) -> [Int] {
  last = row.last() else return []
  kind = last + Int((side_of(cuts, row.size - 1) == 1) != is_yes)
  row_after(row[..row.size - 1], cuts, is_yes, allowed) + if kind <= allowed { [kind] } else { [] }
}

proof fn cuts_decide_the_next_row(now: Candidates, cuts: [Int], answer: Answer, next: Candidates) {
  require follows(answer.question, cuts, now.rules, now.transcript), next.rules == now.rules
  claim if next.transcript == now.transcript + [answer] {
    kinds_in(next.runs)
      == row_after(kinds_in(now.runs), cuts, answer.is_yes, now.rules.lies_allowed)
  } by {
    runs_list_the_survivors(now)
    kinds_are_counted(now.runs, now.transcript)
    kinds_are_counted(next.runs, next.transcript)
    numbers_follow_the_row(
      survivors(now.rules, now.transcript),
      kinds_in(now.runs),
      cuts,
      now.transcript,
      answer,
      now.rules.lies_allowed,
    )
    the_dropped_stay_dropped(
      range_list(1, now.rules.top + 1),
      now.transcript,
      answer,
      now.rules.lies_allowed,
    )
    unfold survivors(now.rules, now.transcript)
    unfold survivors(next.rules, next.transcript)
  }
}

proof fn the_dropped_stay_dropped(
  numbers: [Int],
  transcript: [Answer],
  answer: Answer,
  allowed: Lies,
) {
  require every number in numbers { 1 <= number <= max_top }
  decreases numbers.size

  spec before = numbers.filter(number => lies_about(transcript, number) <= allowed)
  claim numbers.filter(number => lies_about(transcript + [answer], number) <= allowed)
    == before.filter(number => lies_about(transcript + [answer], number) <= allowed)

  if numbers.size > 0 {
    the_dropped_stay_dropped(numbers[..numbers.size - 1], transcript, answer, allowed)
  }
}

proof fn numbers_follow_the_row(
  numbers: [Int],
  row: [Int],
  cuts: [Int],
  transcript: [Answer],
  answer: Answer,
  allowed: Lies,
) {
  require row.size == numbers.size, every number in numbers { 1 <= number <= max_top }
  require every rank, number in numbers {
    row[rank] == lies_about(transcript, number)
      and answer.question.has(number) == (side_of(cuts, rank) == 1)
  }

  decreases numbers.size

  spec left = numbers.filter(number => lies_about(transcript + [answer], number) <= allowed)
  claim left.map(number => lies_about(transcript + [answer], number))
    == row_after(row, cuts, answer.is_yes, allowed)

  if numbers.last() is some(number) {
    rank = numbers.size - 1
    numbers_follow_the_row(numbers[..rank], row[..rank], cuts, transcript, answer, allowed)
  }
}
