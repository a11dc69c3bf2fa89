fn two_ranges() -> Question {
  Question { ranges: [Range { first: 10, last: 20 }, Range { first: 30, last: 30 }] }
}

test "a range includes both of its ends" {
  expect [9, 10, 20, 21, 29, 30, 31].filter(number => two_ranges().has(number)) == [10, 20, 30]
}

test "numbers are alike until the next edge" {
  firsts: List<Number> = [1, 9, 10, 20, 21, 30, 31, max_top]
  expect firsts.map(first => Int(two_ranges().alike_until(first)))
    == [9, 9, 20, 20, 29, 30, max_top, max_top]
}
