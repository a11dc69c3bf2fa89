// The games that a player may choose from.
import ./question { Number, highest }

// No game allows more lies than this, or takes more questions.
pub const max_lies = 3
pub const max_questions = 33

pub type Top = Number where it is 10 | 100 | 1000 | 10_000 | 100_000 | 1_000_000
pub type Lies = Int where 0 <= it <= max_lies
pub type QuestionsLeft = Int where 1 <= it <= max_questions

// The player thinks of a number from 1 to `top`, and may lie up to `lies` times.
pub data Rules { top: Top = highest, lies: Lies = max_lies }

// The most questions that the sphinx will ask. No strategy could promise fewer.
pub fn Rules.promise(self) -> QuestionsLeft { promises(@top)[@lies] }

// Item i is for a game with i lies.
table promises(top: Top) -> [QuestionsLeft; max_lies + 1] {
  10        => [4, 7, 10, 13]
  100       => [7, 11, 14, 17]
  1000      => [10, 14, 18, 21]
  10_000    => [14, 18, 22, 25]
  100_000   => [17, 22, 25, 29]
  1_000_000 => [20, 25, 29, 33]
}

pub const tops: List<Top> = [10, 100, 1000, 10_000, 100_000, 1_000_000]

pub const all_rules: List<Rules> =
  tops.flat_map(top => List.filled_by(max_lies + 1, lies => Rules { top, lies }))

pub table BadChoice | message: LogLine {
  top               | "--top has to be 10, 100, 1,000, 10,000, 100,000 or 1,000,000"
  lies              | "--lies has to be 0, 1, 2 or 3"
  two_tops          | "--top was given two different values"
  two_lies          | "--lies was given two different values"
}

// Takes every value that was given for each option, so that a later one can't hide an earlier one.
pub fn parse_rules(top_words: [Text], lies_words: [Text]) -> Rules {
  // No value is ignored, and an option that isn't given has its default.
  claim if succeeds {
    (every word in top_words { spells(word, result.top) })
      and every word in lies_words { spells(word, result.lies) }
  }

  claim if succeeds and top_words.is_empty() { result.top == 1_000_000 }
  claim if succeeds and lies_words.is_empty() { result.lies == 3 }

  var rules = Rules {}
  for at, word in top_words {
    top = tops.first_where(allowed => spells(word, allowed)) else fail BadChoice.top
    if at > 0 and top != rules.top { fail BadChoice.two_tops }
    rules.top = top
  }

  for at, word in lies_words {
    lies = [0, 1, 2, 3].first_where(allowed => spells(word, allowed)) else fail BadChoice.lies
    if at > 0 and lies != rules.lies { fail BadChoice.two_lies }
    rules.lies = lies
  }

  rules
}

// A number is written with all of its commas or none.
fn spells(word: Str, number: Int) -> Bool { word == "{number}" or word == number.with_commas() }
