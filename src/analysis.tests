import ./counting
import ./typed_quizzes { quiz_of }

fn analyzed(text: Str) -> Analysis { counting.analyze(quiz_of(text)) }

const three = "matching: Three; - 1 = a; - 2 = b; - 3 = c"
const four = "matching: Four; - 1 = a; - 2 = b; - 3 = c; - 4 = d"

test "the pass mark is the lowest that meets the limit" {
  expect analyzed("{three}").pass_mark is none
  expect analyzed("limit: 1 in 6; {three}").pass_mark == 2
  expect analyzed("limit: 1 in 6; {three}; score: 1 per right, 0.25 off per wrong").pass_mark
    == 0.75
  expect analyzed("limit: 1 in 36; {three}; {three}").pass_mark == 5
  expect analyzed("limit: 1 in 37; {three}; {three}").pass_mark is none
}

test "exercises are ranked by their share, then by the chance of full marks, then by their place" {
  one_of_three = "word bank: One; - 1 = a; words: a | b | c"
  analysis = analyzed("{four}; score: 9 per right; {three}; {one_of_three}; {three}")
  expect analysis.full_marks == 43
  expect analysis.ranking.map(part => part.number) == [3, 2, 4, 1]
  expect analysis.ranking.map(part => part.share.exact()) == ["1/3", "1/3", "1/3", "1/4"]
}
