// All that the sphinx says to a player, and the replies that it understands.
import ./candidates { Candidates }
import ./game { Verdict }
import ./question { Question, Range, highest }
import ./weights { max_questions }

pub type Reply = yes | no | quit

pub fn parse_reply(line: [u8]) -> Reply? {
  word = try line.trim().utf8()
  match word.lower_ascii()[..] {
    "y" | "yes" => :yes
    "n" | "no" => :no
    "q" | "quit" => :quit
    else => none
  }
}

pub fn greeting() -> Text {
  """
    The sphinx opens one eye.

    Think of a whole number from 1 to {highest.with_commas()}, traveler, and keep it to yourself.
    I will ask {max_questions} questions at most. You may lie to me three times.
    It will not help you.

    Answer y or n, or q to walk away. A range includes both of its ends.

    """
}

pub const prompt = "> "
pub const not_understood = "I am the one who speaks in riddles. Say y or n, or q to walk away.\n"
pub const farewell = "\nGo, then. I have three thousand years to spare.\n"

pub fn ask(question: Question, candidates: Candidates) -> Text {
  standing = candidates.runs.sum(run => run.range.size())
  heading = "\nQuestion {candidates.transcript.size + 1}"
    + " ({standing.with_commas()} numbers still stand)\n"
  if question.ranges is [range] { return "{heading}Is your number {range_text(range)}?\n" }

  // The digits line up, so that they're easy to compare.
  width = question.ranges.map(range => range.last.with_commas().size).max() else 0
  var text = "{heading}Is your number any of these?\n"
  for range in question.ranges {
    text.add("    {range.first.with_commas().pad_start(width)}")
    if range.size() > 1 { text.add(" to {range.last.with_commas().pad_start(width)}") }
    text.add("\n")
  }

  text
}

fn range_text(range: Range) -> Text {
  if range.size() == 1 { return range.first.with_commas() }
  "from {range.first.with_commas()} to {range.last.with_commas()}"
}

pub fn pronounce(verdict: Verdict) -> Text {
  "\nThe sphinx opens the other eye.\n\nYour number is {verdict.number.with_commas()}.\n"
    + "{judgment(verdict.lies.size)}\n{list_lies(verdict)}"
}

table judgment(lies: Int) -> Str {
  0    => "You never lied. How rare, and how dull."
  1    => "You lied once, and hoped that I would not notice:"
  2    => "You lied twice, and kept one lie for the road:"
  else => "You lied three times, for all the good that it did you:"
}

fn list_lies(verdict: Verdict) -> Text {
  var text = ""
  for at in verdict.lies {
    answer = verdict.transcript[at]
    ranges = answer.question.ranges.map(range => range_text(range)).join(", or ")
    said = if answer.is_yes { "yes" } else { "no" }
    text.add("\n  Question {at + 1}: is it {ranges}?\n  You said {said}.\n")
  }

  text
}
