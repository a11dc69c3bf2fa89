// One whole game, against a person or a simulated liar. question_builder.stet makes each question.
import ./candidates { Candidates }
import ./proofs/strategy { is_on_course }
import ./question { Question }
import ./question_builder { is_open_just_when_due, next_question }
import ./rules { Rules }
import ./transcript { Answer, false_answers, lies_about, survivors }
import ./weights { splits_best }

// The lies' positions are in the transcript, and count from 0.
pub data Verdict { rules: Rules, number: Int, lie_positions: List<Int>, transcript: List<Answer> }

// Asks questions until only one number is left. `ask` returns true for a yes.
pub fn play<E>(rules: Rules, ask: fn(Question, Candidates) -> Bool fails E) -> Verdict {
  // The transcript is just what `ask` was given and what it returned, in order. Each question comes
  // with the candidates for the answers so far.
  claim if succeeds { is_all_that_was_said(result.transcript) }
  claim before put_question(_, candidates, _) { is_all_that_was_said(candidates.transcript) }

  // She plays the game that was chosen.
  claim if succeeds { result.rules == rules }
  claim before put_question(_, candidates, _) { candidates.rules == rules }

  // She asks while several numbers are left, and only what `next_question` chose.
  claim before put_question(question, candidates, _) {
    candidates.transcript.size < rules.promise()
      and survivors(rules, candidates.transcript).size > 1
      and last next_question(source) returned chosen
      and source == candidates
      and chosen == question
  }

  claim before put_question(question, candidates, _) {
    splits_best(rules, candidates.transcript, question) and question.is_in_order()
  }

  claim before put_question(question, _, _) {
    every range in question.ranges { range.last <= rules.top }
  }

  claim before put_question(question, candidates, _) {
    is_open_just_when_due(rules, candidates.transcript, question)
  }

  // Only the player can stop a game short of its verdict.
  claim fails == (put_question failed _)
  claim if succeeds {
    result.transcript.size <= rules.promise() and 1 <= result.number <= rules.top
  }

  // No game takes more than the owner's 33 questions, whatever the table of promises says.
  claim if succeeds { result.transcript.size <= 33 }

  // She names the number of anyone who lied no more than the rules allow.
  claim if succeeds {
    every secret in 1..=rules.top {
      (lies_about(result.transcript, secret) <= rules.lies_allowed) == (secret == result.number)
    }
  }

  // She points out all of that number's false answers, and no others.
  claim if succeeds {
    every at, answer in result.transcript {
      result.lie_positions.has(at) == answer.contradicts(result.number)
    }
  }

  claim if succeeds {
    result.lie_positions.size == lies_about(result.transcript, result.number)
  }

  var candidates = Candidates.new(rules)
  proof strategy.starts_on_course(rules, candidates.transcript)
  for asked in 0..rules.promise() {
    // This holds when the loop finishes too, so no player can reach the panic below.
    invariant candidates.transcript.size == asked and asked < rules.promise()
    invariant candidates.rules == rules
    invariant is_on_course(rules, candidates.transcript)
      and survivors(rules, candidates.transcript).size > 1
    invariant is_all_that_was_said(candidates.transcript) and put_question never failed

    answer = put_question(next_question(candidates), candidates, ask)
    proof strategy.stays_on_course(rules, candidates.transcript, answer)
    candidates.record(answer)
    if candidates.sole_survivor() is some(number) {
      lie_positions = false_answers(candidates.transcript, number)
      return Verdict { rules, number, lie_positions, transcript: candidates.transcript }
    }

    proof strategy.has_a_question_left(rules, candidates.transcript)
  }

  panic("the weights leave one number within her promise")
}

// Claims can't name the calls of a closure, so every call of `ask` goes through this.
fn put_question<E>(
  take question: Question,
  candidates: Candidates,
  ask: fn(Question, Candidates) -> Bool fails E,
) -> Answer {
  claim if succeeds { result.question == old question }

  is_yes = ask(question, candidates)
  Answer { question, is_yes }
}

spec fn is_all_that_was_said(transcript: [Answer]) -> Bool {
  put_question.calls.map(call => call.result) == transcript.map(answer => some(answer))
}
