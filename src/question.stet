// The numbers that a player may think of, and the questions that are asked about them.

// No game has a higher top than this.
pub const max_top = 1_000_000

pub type Number = Int where 1 <= it <= max_top

// Both ends are included.
pub data Range { first: Number, last: Number } where first <= last

pub fn Range.has(self, number: Int) -> Bool { @first <= number <= @last }

pub fn Range.size(self) -> Int { @last - @first + 1 }

// Whether the range is asked as "51 or more", in a game that has this top.
pub fn Range.is_open(self, top: Number) -> Bool { @size() > 1 and @last == top }

// "Is your number in one of these ranges?"
pub data Question { ranges: List<Range> }

// The ranges go from low to high, and don't overlap.
pub spec fn Question.is_in_order(self) -> Bool {
  every i in 1..@ranges.size { @ranges[i - 1].last < @ranges[i].first }
}

// The truthful answer for someone who is thinking of this number.
pub fn Question.has(self, number: Int) -> Bool { @ranges.any(range => range.has(number)) }

// Returns the last number before the next edge of a range, so that all of the numbers from `first`
// to there can be treated as one.
pub fn Question.alike_until(self, first: Number) -> Number {
  claim first <= result
  claim every number in first..=result { @has(number) == @has(first) }

  var last: Number = max_top
  for range in @ranges {
    if first < range.first {
      last = min(last, range.first - 1)
    } else if first <= range.last {
      last = min(last, range.last)
    }
  }

  last
}
