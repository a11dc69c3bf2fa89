import ./rules { Rules }
import ./transcript { Answer }

fn question_of(ends: [(Int, Int)]) -> Question {
  Question { ranges: ends.map(((first, last)) => Range { first, last }) }
}

test "a reply may have capitals and spaces, but nothing else" {
  expect parse_reply(each("y", " Yes ", "Y\r")) == :yes
  expect parse_reply(each("n", "NO")) == :no
  expect parse_reply(each("q", "quit")) == :quit
  expect parse_reply(each("", "yn", "nope", "y y")) is none
  expect parse_reply([0xff]) is none
}

test "an appeal needs a number that could have been thought of" {
  expect parse_number(each("1000000", " 1,000,000 ")) == highest
  expect parse_number(each("0", "-1", "1000001", "1.5", ",", "99999999999999999999")) is none
}

// A comma with this many digits after it.
type Comma = Int where 0 <= it <= 7

test "a number is understood just when it has all of its commas in place, or none" (
  number: Number,
  commas: List<Comma>,
) {
  digits = "{number}"
  var typed = ""
  for at in 0..=digits.size {
    typed.add(",".repeat(commas.count(comma => comma == digits.size - at)))
    if at < digits.size { typed.push_char(Char(digits[at])) }
  }

  groups = typed.split(',').map(group => group.size)
  is_clear = groups.size == 1 or (1 <= groups[0] <= 3 and groups[1..].all(size => size == 3))
  expect parse_number(typed) == if is_clear { some(number) } else { none }
  expect parse_number(number.with_commas()) == number
}

test "one range takes one line, and several are lined up" {
  heading = "\nQuestion 1 (1,000,000 numbers still stand)\n"
  start = Candidates.new(Rules {})
  expect ask(question_of([(1234, 1234)]), start) == "{heading}Is your number 1,234?\n"
  expect ask(question_of([(5, 1000)]), start) == "{heading}Is your number from 5 to 1,000?\n"
  expect ask(question_of([(5, 90), (700, 700), (999, 1000)]), start)
    == "{heading}Is your number any of these?\n        5 to    90\n      700\n      999 to 1,000\n"
}

test "the verdict repeats each false answer" {
  transcript: List<Answer> = [
    Answer { question: question_of([(1, 5000)]), is_yes: true },
    Answer { question: question_of([(1, 9), (4321, 4321)]), is_yes: false },
  ]
  expect pronounce(Verdict { rules: Rules {}, number: 4321, lies: [1], transcript }) == """

    The sphinx opens her other eye.

    Your number is 4,321.
    You lied once, and hoped that I would not notice:

      Question 2: is it from 1 to 9, or 4,321?
      You said no.

    """
}

test "she remarks once on each lie that she's sure of, and on each milestone" {
  var candidates = Candidates.new(Rules {}), banter = Banter.new()
  remarks = [true, false, true, true, true, true].map(is_yes => {
    candidates.record(Answer { question: question_of([(1, 500)]), is_yes })
    banter.remark(candidates)
  })

  expect remarks == ["", "\n{accusation(1)}\n", "", "", "\n{Milestone.village.remark}\n", ""]
}

test "whatever is answered, her last word on lies is that all three are spent" (
  replies: [Bool; 33],
) {
  var banter = Banter.new(), remarks = ""
  _ = game.play(Rules {}, (_, candidates) => {
    remarks.add(banter.remark(candidates))
    replies[candidates.transcript.size]
  })

  if remarks.cut_text("Three lies are spent").1 is some(later) {
    expect not later.lower_ascii().contains(each("lie", "lying"))
  }
}

test "she still invites a lie from a player who may have one left" {
  var banter = Banter.new(), remarks = ""
  _ = game.play(Rules {}, (question, candidates) => {
    remarks.add(banter.remark(candidates))
    question.has(1000)
  })

  expect remarks.count("If you have a lie left") == 1
}
