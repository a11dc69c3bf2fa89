// Why the runs, laid end to end, are the list of survivors.
part of candidates

pub spec fn numbers_in(runs: [Run]) -> [Int] {
  claim result.size == runs.sum(run => run.range.size())
  claim result.size >= runs.size

  last = runs.last() else return []
  numbers_in(runs[..runs.size - 1]) + range_list(last.range.first, last.range.last + 1)
}

pub proof fn runs_list_the_survivors(candidates: Candidates) {
  claim numbers_in(candidates.runs) == survivors(candidates.rules, candidates.transcript)

  runs_list_the_survivors_below(
    candidates.runs,
    candidates.transcript,
    candidates.rules.lies_allowed,
    candidates.rules.top + 1,
  )
  unfold survivors(candidates.rules, candidates.transcript)
}

proof fn runs_list_the_survivors_below(runs: [Run], transcript: [Answer], allowed: Lies, end: Int) {
  require 1 <= end <= max_top + 1, is_in_order(runs)
  require every run in runs {
    is_counted(run, transcript) and run.range.last < end and run.contradictions <= allowed
  }

  require every number in 1..end {
    if lies_about(transcript, number) <= allowed { covers(runs, number) }
  }

  decreases runs.size
  claim numbers_in(runs)
    == range_list(1, end).filter(number => lies_about(transcript, number) <= allowed)

  if runs.last() is some(run) {
    Range { first, last } = run.range
    runs_list_the_survivors_below(runs[..runs.size - 1], transcript, allowed, first)
    range_list_join(1, first, last + 1)
    range_list_join(1, last + 1, end)
    filter_all(range_list(first, last + 1), number => lies_about(transcript, number) <= allowed)
    filter_none(range_list(last + 1, end), number => lies_about(transcript, number) <= allowed)
  } else {
    filter_none(range_list(1, end), number => lies_about(transcript, number) <= allowed)
  }
}
