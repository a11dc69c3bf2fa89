import ./question { max_top }
import ./rules { all_rules }
import ./transcript { Answer }

fn question_of(ends: [(Int, Int)]) -> Question {
  Question { ranges: ends.map(((first, last)) => Range { first, last }) }
}

test "a reply may have capitals and spaces, but nothing else" {
  expect parse_reply(each("y", " Yes ", "Y\r")) == :yes
  expect parse_reply(each("n", "NO")) == :no
  expect parse_reply(each("q", "quit")) == :quit
  expect parse_reply(each("", "yn", "nope", "y y")) is none
  expect parse_reply([0xff]) is none
}

test "an appeal needs a number that could have been thought of" {
  expect parse_number(each("1000000", " 1,000,000 "), max_top) == max_top
  expect parse_number(each("0", "-1", "1000001", "1.5", ",", "99999999999999999999"), max_top)
    is none
  expect parse_number(each("1000", "1,000"), 1000) == 1000
  expect parse_number(each("0", "1001", "1,001"), 1000) is none
}

// A comma with this many digits after it.
type Comma = Int where 0 <= it <= 7

test "a number is understood just when it has all of its commas in place, or none" (
  number: Number,
  commas: List<Comma>,
) {
  digits = "{number}"
  var typed = ""
  for at in 0..=digits.size {
    typed.add(",".repeat(commas.count(comma => comma == digits.size - at)))
    if at < digits.size { typed.push_char(Char(digits[at])) }
  }

  groups = typed.split(',').map(group => group.size)
  is_clear = groups.size == 1 or (1 <= groups[0] <= 3 and groups[1..].all(size => size == 3))
  expect parse_number(typed, max_top) == if is_clear { some(number) } else { none }
  expect parse_number(number.with_commas(), max_top) == number
}

test "one range takes one line, and several are lined up" {
  heading = "\nQuestion 1 (1,000,000 numbers still stand)\n"
  start = Candidates.new(Rules {})
  expect ask(question_of([(1234, 1234)]), start) == "{heading}Is your number 1,234?\n"
  expect ask(question_of([(5, 1000)]), start) == "{heading}Is your number from 5 to 1,000?\n"
  expect ask(question_of([(5, 90), (700, 700), (999, 1000)]), start)
    == "{heading}Is your number any of these?\n        5 to    90\n      700\n      999 to 1,000\n"
}

test "a range of several numbers that reaches the top has no upper end, and isn't padded to it" {
  (ends, expected) = each(
    ([(51, 1000)], "51 or more?\n"),
    ([(999, 1000)], "999 or more?\n"),
    ([(51, 999)], "from 51 to 999?\n"),
    ([(1000, 1000)], "1,000?\n"),
  )

  heading = "\nQuestion 1 (1,000 numbers still stand)\nIs your number "
  start = Candidates.new(Rules { top: 1000 })
  expect ask(question_of(ends), start) == heading + expected
  expect ask(question_of([(8, 62), (99, 1000)]), start)
    == "{heading}any of these?\n     8 to 62\n    99 or more\n"
  expect ask(question_of([(2, 2), (8, 62), (100, 1000)]), start)
    == "{heading}any of these?\n      2\n      8 to  62\n    100 or more\n"
  expect ask(question_of([(8, 62), (1000, 1000)]), start)
    == "{heading}any of these?\n        8 to    62\n    1,000\n"
}

test "the verdict repeats each false answer" {
  transcript: List<Answer> = [
    Answer { question: question_of([(1, 5000)]), is_yes: true },
    Answer { question: question_of([(1, 9), (4321, 4321)]), is_yes: false },
  ]
  expect pronounce(Verdict { rules: Rules {}, number: 4321, lie_positions: [1], transcript }) == """

    The sphinx opens her other eye.

    Your number is 4,321.
    You lied once, and hoped that I would not notice:

      Question 2: is it from 1 to 9, or 4,321?
      You said no.

    """
}

test "she remarks once on each lie that she's sure of, and on each milestone" {
  var candidates = Candidates.new(Rules {}), banter = Banter.new(Rules {})
  remarks = [true, false, true, true, true, true].map(is_yes => {
    candidates.record(Answer { question: question_of([(1, 500)]), is_yes })
    banter.remark(candidates)
  })

  village = "The wind is dropping. I can hear your number breathing."
  expect remarks == ["", "\n{accusation(1, 3)}\n", "", "", "\n{village}\n", ""]
}

test "whatever is answered, her last word on lies is that they're all spent" (replies: [Bool; 33]) {
  rules = each(all_rules)
  var banter = Banter.new(rules), remarks = ""
  _ = game.play(rules, (_, candidates) => {
    remarks.add(banter.remark(candidates))
    replies[candidates.transcript.size]
  })

  // With no lies to spend, she has no word on them at all.
  spent = if rules.lies_allowed == 0 { some(remarks[..]) } else { remarks.cut_text(" spent").1 }
  if spent is some(later) {
    expect not later.lower_ascii().contains(each("lie", "lying"))
  }
}

test "she still invites a lie from a player who may have one left" {
  var banter = Banter.new(Rules {}), remarks = ""
  _ = game.play(Rules {}, (question, candidates) => {
    remarks.add(banter.remark(candidates))
    question.has(1000)
  })

  expect remarks.count("If you have a lie left") == 1
}

test "the greeting gives the game's top, promise and lies" {
  (rules, expected) = each(
    (Rules { top: 10, lies_allowed: 0 }, "4 questions at most. You may not lie to me.\n\n"),
    (
      Rules { top: 100, lies_allowed: 1 },
      "11 questions at most. You may lie to me once.\nIt will not",
    ),
    (
      Rules { top: 1000, lies_allowed: 2 },
      "18 questions at most. You may lie to me twice.\nIt will not",
    ),
    (Rules { top: 10_000 }, "25 questions at most. You may lie to me three times.\nIt will not"),
    (Rules {}, "33 questions at most. You may lie to me three times.\nIt will not"),
  )

  expect greeting(rules).contains("from 1 to {rules.top.with_commas()}, traveler")
  expect greeting(rules).contains("I will ask {expected}")
}

test "the first numbers sink below the top, which isn't a milestone itself" {
  rules = Rules { top: each(10, 100, 1000, 10_000, 100_000), lies_allowed: 1 }
  var candidates = Candidates.new(rules), banter = Banter.new(rules)
  expect banter.remark(candidates) == ""

  remarks = [1, 1, 2, 2].map(number => {
    candidates.record(Answer { question: question_of([(number, number)]), is_yes: false })
    banter.remark(candidates)
  })

  first_blood = "Somewhere in the desert, the first numbers sink into the sand."
  expect remarks == ["", "\n{first_blood}\n", "", ""]
}

test "only a player who had a third lie kept one for the road" {
  transcript = List.filled(2, Answer { question: question_of([(1, 5)]), is_yes: true })
  (lies, expected) =
    each((2, "for all the good that it did you"), (3, "and kept one lie for the road"))
  verdict = Verdict {
    rules: Rules { lies_allowed: lies },
    number: 7,
    lie_positions: [0, 1],
    transcript,
  }

  expect pronounce(verdict).contains("You lied twice, {expected}:\n")
}

test "an appeal says how many lies were told, and how many the game allows" {
  (lies, expected) = each(
    (0, "once, and the sphinx allows none"),
    (1, "2 times, and the sphinx allows one"),
    (2, "3 times, and the sphinx allows two"),
    (3, "4 times, and the sphinx allows three"),
  )

  transcript = List.filled(lies + 1, Answer { question: question_of([(7, 7)]), is_yes: true })
  verdict = Verdict {
    rules: Rules { lies_allowed: lies },
    number: 7,
    lie_positions: [],
    transcript,
  }

  expect answer_appeal(verdict, 8).starts_with("\nThen you lied {expected}:\n")
}
