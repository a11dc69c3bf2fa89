import ./question { Range }

test "a yes is false outside the ranges, and a no is false inside them" {
  teens = Question { ranges: [Range { first: 13, last: 19 }] }
  transcript = [true, false, false].map(is_yes => Answer { question: teens, is_yes })
  expect false_answers(transcript, 13) == [1, 2]
  expect false_answers(transcript, 20) == [0]
  expect false_answers([], 20).is_empty()
}
