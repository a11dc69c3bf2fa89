// What the player has said, and what that means for one number at a time.
import ./question { Question }
import ./rules { Rules }

pub data Answer { question: Question, is_yes: Bool }

// Whether this answer was a lie, if the player is thinking of the number.
pub fn Answer.contradicts(self, number: Int) -> Bool {
  claim result
    == if @is_yes {
      every range in @question.ranges { number < range.first or number > range.last }
    } else {
      any range in @question.ranges { range.first <= number <= range.last }
    }

  @question.has(number) != @is_yes
}

// How many lies a player who is thinking of the number has told.
pub spec fn lies_about(transcript: [Answer], number: Int) -> Int {
  transcript.count(answer => answer.contradicts(number))
}

// The numbers that the player may still be thinking of, in order, found by checking every one.
pub spec fn survivors(rules: Rules, transcript: [Answer]) -> [Int] {
  opaque

  claim result.size <= rules.top
  claim every number in result {
    1 <= number <= rules.top and 0 <= lies_about(transcript, number) <= rules.lies_allowed
  }

  range_list(1, rules.top + 1)
    .filter(number => lies_about(transcript, number) <= rules.lies_allowed)
}

// Returns the positions of the answers that are false of the number, in order.
pub fn false_answers(transcript: [Answer], number: Int) -> List<Int> {
  claim every at in result { 0 <= at < transcript.size }
  claim every at, answer in transcript { result.has(at) == answer.contradicts(number) }
  claim every i in 1..result.size { result[i - 1] < result[i] }
  claim result.size == lies_about(transcript, number)

  var positions = List<Int>()
  for at, answer in transcript {
    if answer.contradicts(number) { positions.push(at) }
  }

  positions
}
