// The numbers that the player may still be thinking of, kept as ranges.
part proofs/candidates

import ./question { Range, max_top }
import ./rules { Lies, Rules }
import ./transcript { Answer, lies_about, survivors }

// Neighboring numbers that each contradict the same number of answers.
pub data Run { range: Range, contradictions: Lies }

pub type Candidates {
  pub readonly rules: Rules,
  pub readonly transcript: List<Answer>,
  pub readonly runs: List<Run>,
}
  // The runs agree with checking every number against the transcript.
  claim every run in @runs { is_counted(run, @transcript) and is_allowed(run, @rules) }
  claim every number in 1..=@rules.top {
    if lies_about(@transcript, number) <= @rules.lies_allowed { covers(@runs, number) }
  }
  claim is_in_order(@runs)

spec fn is_counted(run: Run, transcript: [Answer]) -> Bool {
  every number in run.range.first..=run.range.last {
    lies_about(transcript, number) == run.contradictions
  }
}

spec fn is_allowed(run: Run, rules: Rules) -> Bool {
  run.range.last <= rules.top and run.contradictions <= rules.lies_allowed
}

pub spec fn covers(runs: [Run], number: Int) -> Bool {
  any run in runs { run.range.first <= number <= run.range.last }
}

spec fn is_in_order(runs: [Run]) -> Bool {
  every j in 0..runs.size {
    every i in 0..j { runs[i].range.last < runs[j].range.first }
  }
}

pub fn Candidates.new(rules: Rules) -> Candidates {
  claim result.rules == rules and result.transcript.is_empty()

  everything = Run { range: Range { first: 1, last: rules.top }, contradictions: 0 }
  runs: List<Run> = [everything]
  Candidates { rules, transcript: [], runs }
}

// Counts a lie against each number that the answer contradicts, and drops those with too many.
pub fn Candidates.record(edit self, take answer: Answer) {
  claim @transcript == old @transcript + [old answer] and @rules == old @rules
  claim terminates

  spec before = @transcript
  spec after = @transcript + [answer]
  prove every number in 1..=max_top {
    lies_about(after, number) == lies_about(before, number) + Int(answer.contradicts(number))
  }

  var runs = List<Run>()
  runs.reserve(@runs.size + 2 * answer.question.ranges.size)
  for at, run in @runs {
    invariant is_in_order(runs)
      and every kept in runs { kept.contradictions <= @rules.lies_allowed }

    // No number in the runs so far has been lost, unless it now has too many lies.
    invariant every number in 1..=@rules.top {
      if covers(@runs[..at], number) and lies_about(after, number) <= @rules.lies_allowed {
        covers(runs, number)
      }
    }

    var first = Int(run.range.first)
    while first <= run.range.last {
      decreases run.range.last + 1 - first
      invariant run.range.first <= first <= run.range.last + 1
      invariant every kept in runs {
        is_counted(kept, after)
          and kept.range.last < first
          and kept.contradictions <= @rules.lies_allowed
      }

      invariant every number in 1..=@rules.top {
        if (covers(@runs[..at], number) or run.range.first <= number < first)
            and lies_about(after, number) <= @rules.lies_allowed {
          covers(runs, number)
        }
      }

      last = min(run.range.last, answer.question.alike_until(first))
      lies = run.contradictions + Int(answer.contradicts(first))
      prove every number in first..=last { lies_about(after, number) == lies }
      if lies <= @rules.lies_allowed {
        add_run(
          edit runs,
          Run { range: Range { first, last }, contradictions: lies },
          proof_only(after),
        )
      }

      first = last + 1
    }
  }

  @runs = runs
  @transcript.push(answer)
}

// Adds a run at the end, or lengthens the last one if nothing sets them apart.
fn add_run(edit runs: List<Run>, run: Run, transcript: ProofOnly<List<Answer>>) {
  proved require is_in_order(runs) and is_counted(run, transcript)
  proved require every kept in runs {
    is_counted(kept, transcript) and kept.range.last < run.range.first
  }

  claim is_in_order(runs)
  claim every kept in runs {
    is_counted(kept, transcript) and kept.range.last <= run.range.last
  }

  claim every kept in runs {
    kept.contradictions == run.contradictions
      or any earlier in old runs { kept.contradictions == earlier.contradictions }
  }

  claim every number in 1..=max_top {
    if covers(old runs, number) or run.range.has(number) { covers(runs, number) }
  }

  if edit runs.last() is some(previous)
      and previous.contradictions == run.contradictions
      and previous.range.last + 1 == run.range.first {
    previous.range.last = run.range.last
  } else {
    runs.push(run)
  }
}

pub fn Candidates.questions_left(self) -> Int { @rules.promise() - @transcript.size }

pub fn Candidates.survivor_count(self) -> Int {
  claim result == survivors(@rules, @transcript).size

  proof runs_list_the_survivors(self)
  @runs.sum(run => run.range.size())
}

// Returns how many lies the player must have told, whatever their number is.
pub fn Candidates.certain_lies(self) -> Int {
  claim every number in 1..=@rules.top { lies_about(@transcript, number) >= result }
  claim result == @rules.lies_allowed + 1
    or any run in @runs { lies_about(@transcript, run.range.first) == result }

  var fewest = @rules.lies_allowed + 1
  for run in @runs { fewest = min(fewest, run.contradictions) }
  fewest
}

// Returns the only number that's left, or none if there isn't exactly one.
pub fn Candidates.sole_survivor(self) -> Int? {
  // Whoever has lied no more than the rules allow is thinking of the result.
  claim if result is some(named) {
    every number in 1..=@rules.top {
      (lies_about(@transcript, number) <= @rules.lies_allowed) == (number == named)
    }
  }

  claim (result is not none) == (survivors(@rules, @transcript).size == 1)

  proof runs_list_the_survivors(self)
  [run] = @runs else return none
  if run.range.size() == 1 { run.range.first } else { none }
}
