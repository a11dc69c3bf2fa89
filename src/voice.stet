// All that the sphinx says to a player, and the replies that she understands.
import ./candidates { Candidates }
import ./game { Verdict }
import ./numerals
import ./question { Number, Question, Range }
import ./rules { Lies, Rules }
import ./transcript { false_answers }

pub type Reply = yes | no | quit

pub fn parse_reply(line: [u8]) -> Reply? {
  word = try line.trim().utf8()
  match word.lower_ascii()[..] {
    "y" | "yes" => :yes
    "n" | "no" => :no
    "q" | "quit" => :quit
    else => none
  }
}

// Reads the number in an appeal.
pub fn parse_number(line: [u8], top: Number) -> Number? {
  claim if result is some(number) { number <= top }

  typed = try line.trim().utf8()
  number = numerals.parse(typed) catch _ { return none }
  if 1 <= number <= top { number } else { none }
}

pub fn greeting(rules: Rules) -> Text {
  """
    The sphinx opens one eye.

    Think of a whole number from 1 to {rules.top.with_commas()}, traveler, and keep it to yourself.
    I will ask {rules.promise()} questions at most. {permission(rules.lies_allowed)}

    Answer y or n, or q to walk away. A range includes both of its ends.

    """
}

table permission(allowed: Lies) -> Str {
  0 => "You may not lie to me."
  1 => "You may lie to me once.\nIt will not help you."
  2 => "You may lie to me twice.\nIt will not help you."
  3 => "You may lie to me three times.\nIt will not help you."
}

pub const prompt = "> "
pub const not_understood = "I am the one who speaks in riddles. Say y or n, or q to walk away.\n"
pub const farewell = "\nGo, then. I have three thousand years to spare.\n"

// What the sphinx knew at her last turn, so that she only remarks on what's new.
pub type Banter { certain_lies: Int = 0, standing: Int }

pub fn Banter.new(rules: Rules) -> Banter { Banter { standing: rules.top } }

// Returns a remark to make before the next question, or an empty text.
pub fn Banter.remark(edit self, candidates: Candidates) -> Text {
  rules = candidates.rules
  now = Banter { certain_lies: candidates.certain_lies(), standing: candidates.survivor_count() }
  before = replace(edit self, now)

  // An accusation comes first. Of the milestones that one answer passed, only the last counts.
  words = if now.certain_lies > before.certain_lies {
    some(accusation(now.certain_lies, rules.lies_allowed))
  } else if last_passed(before.standing, now.standing, rules.top) is some(milestone) {
    remark_at(milestone, has_lie_left: now.certain_lies < rules.lies_allowed)
  } else {
    none
  }

  if words is some(remark) { "\n{remark}\n" } else { "" }
}

table accusation(certain_lies: Int, allowed: Lies) -> Str {
  1 | 1 => "She smiles. Your one lie is spent, traveler. Only the truth is left to you."
  1 | _ => "Her tail twitches. No number fits all that you have said. You have lied to me."
  2 | 2 => "She smiles. Two lies are spent, traveler. Only the truth is left to you."
  2 | _ => "Her claws come out a little. That is two lies, at the least."
  _ | _ => "She smiles. Three lies are spent, traveler. Only the truth is left to you."
}

// These are in the order that a game passes them.
type Milestone = first_blood | thinning | crowd | village | handful | cornered

fn last_passed(before: Int, now: Int, top: Number) -> Milestone? {
  Milestone.all.last_where(milestone => now <= standing_at(milestone, top) < before)
}

table standing_at(milestone: Milestone, top: Number) -> Int {
  :first_blood | _ => top - 1
  :thinning    | _ => 100_000
  :crowd       | _ => 10_000
  :village     | _ => 1000
  :handful     | _ => 100
  :cornered    | _ => 10
}

table remark_at(milestone: Milestone, has_lie_left: Bool) -> Str? {
  :first_blood | _     => "Somewhere in the desert, the first numbers sink into the sand."
  :thinning    | _     => "Nine in ten are dust. I have not yet had to move a paw."
  :crowd       | _     => "A man from Thebes got this far. He was sure of himself too."
  :village     | _     => "The wind is dropping. I can hear your number breathing."
  :handful     | _     => "So few. I could greet them all by name."
  :cornered    | true  => "She leans closer. If you have a lie left, now would be the time."
  :cornered    | false => none  // She doesn't invite a lie when she knows that none is left.
}

// A range as she words it: "7", "from 7 to 20" or "7 or more". A list leaves out the prefix.
data Wording { prefix: Str = "", numbers: List<Text>, suffix: Str = "" }

fn wordings(question: Question, top: Number) -> List<Wording> {
  question.ranges.map(range => {
    first = range.first.with_commas()
    if range.is_open(top) { return Wording { numbers: [first], suffix: " or more" } }
    if range.size() == 1 { return Wording { numbers: [first] } }
    Wording { prefix: "from ", numbers: [first, range.last.with_commas()] }
  })
}

fn Wording.in_sentence(self) -> Text { @prefix + @numbers.join(" to ") + @suffix }

fn Wording.in_list(self, width: Int) -> Text {
  @numbers.map(number => number.pad_start(width)).join(" to ") + @suffix
}

pub fn ask(question: Question, candidates: Candidates) -> Text {
  heading = "\nQuestion {candidates.transcript.size + 1}"
    + " ({candidates.survivor_count().with_commas()} numbers still stand)\n"
  ranges = wordings(question, candidates.rules.top)
  if ranges is [range] { return "{heading}Is your number {range.in_sentence()}?\n" }

  // The digits line up, so that they're easy to compare.
  width = ranges.flat_map(range => range.numbers.map(number => number.size)).max() else 0
  var text = "{heading}Is your number any of these?\n"
  for range in ranges { text.add("    {range.in_list(width)}\n") }
  text
}

pub fn pronounce(verdict: Verdict) -> Text {
  Verdict { rules, number, lie_positions, .. } = verdict
  "\nThe sphinx opens her other eye.\n\nYour number is {number.with_commas()}.\n"
    + "{judgment(lie_positions.size, rules.lies_allowed)}\n{list_lies(verdict, lie_positions)}"
}

table judgment(told: Int, allowed: Lies) -> Str {
  0 | _ => "You never lied. How rare, and how dull."
  1 | _ => "You lied once, and hoped that I would not notice:"
  2 | 2 => "You lied twice, for all the good that it did you:"
  2 | _ => "You lied twice, and kept one lie for the road:"
  _ | _ => "You lied three times, for all the good that it did you:"
}

fn list_lies(verdict: Verdict, positions: [Int]) -> Text {
  var text = ""
  for at in positions {
    answer = verdict.transcript[at]
    ranges = wordings(answer.question, verdict.rules.top).map(range => range.in_sentence())
    said = if answer.is_yes { "yes" } else { "no" }
    text.add("\n  Question {at + 1}: is it {ranges.join(", or ")}?\n  You said {said}.\n")
  }

  text
}

pub const invite_appeal =
  "\nIf you say that I am wrong, tell me your number. If not, press Enter.\n"

pub fn not_a_number(top: Number) -> Text {
  "Give me a whole number from 1 to {top.with_commas()}, or press Enter.\n"
}

// Any number but the one that she named takes more lies than she allows, and she can show which.
pub fn answer_appeal(verdict: Verdict, number: Number) -> Text {
  if number == verdict.number { return "\nThat is what I said.\n" }

  positions = false_answers(verdict.transcript, number)
  times: Text = if positions.size == 1 { "once" } else { "{positions.size} times" }
  allowed = ["none", "one", "two", "three"][verdict.rules.lies_allowed]
  "\nThen you lied {times}, and the sphinx allows {allowed}:\n"
    + "{list_lies(verdict, positions)}\nShe eats you.\n"
}
