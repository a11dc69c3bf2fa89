// The games that a player may choose from.
import ./question { Number, max_top }

// No game allows more lies than this, or takes more questions.
pub const max_lies = 3
pub const max_questions = 33

pub type Top = Number where it is 10 | 100 | 1000 | 10_000 | 100_000 | 1_000_000
pub type Lies = Int where 0 <= it <= max_lies
pub type QuestionsLeft = Int where 1 <= it <= max_questions

// The player thinks of a number from 1 to `top`.
pub data Rules { top: Top = max_top, lies_allowed: Lies = max_lies }

// The most questions that the sphinx will ask. No strategy could promise fewer.
pub fn Rules.promise(self) -> QuestionsLeft { promises(@top)[@lies_allowed] }

// Item i is for a game with i lies.
table promises(top: Top) -> [QuestionsLeft; max_lies + 1] {
  10        => [4, 7, 10, 13]
  100       => [7, 11, 14, 17]
  1000      => [10, 14, 18, 21]
  10_000    => [14, 18, 22, 25]
  100_000   => [17, 22, 25, 29]
  1_000_000 => [20, 25, 29, 33]
}

pub const tops: List<Top> = [10, 100, 1000, 10_000, 100_000, 1_000_000]

pub const all_rules: List<Rules> =
  tops.flat_map(top => List.filled_by(max_lies + 1, lies => Rules { top, lies_allowed: lies }))
