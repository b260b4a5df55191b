import ./counting
import ./typed_quizzes { quiz_of }

fn analyzed(text: Str) -> HabitAnalysis { counting.analyze_with_habits(quiz_of(text)) }

fn HabitAnalysis.strongest_name(self) -> Text { "{@outcomes[@strongest].habit}" }

const one_in_four = "selection: Four; right: a; wrong: b | c | d;"

test "one tick each beats the suggested mark on ten selections, but not the safe one" {
  results = analyzed(one_in_four.repeat(10))
  expect results.plain.pass_mark == 3
  expect results.outcomes.map(outcome => outcome.scores.chance_to_reach(3).percent())
    == ["2.49%", "47.44%", "0.00%", "0.00%", "0.00%"]
  expect results.outcomes.map(outcome => outcome.own_mark) == [3, 6, 1, 1, 1]
  expect results.safe_mark == 6 and results.strongest_name() == "tick 1"
}

test "a habit's chance may equal the limit, and no mark is safe if it's over" {
  expect analyzed("limit: 1 in 16; {one_in_four.repeat(2)}").safe_mark == 2
  results = analyzed("limit: 1 in 17; {one_in_four.repeat(2)}")
  expect results.plain.pass_mark == 2 and results.safe_mark is none
  expect results.strongest_name() == "tick 1"
}

test "of habits with the same chance, the first is named" {
  expect analyzed("limit: 100%; {one_in_four}").strongest_name() == "random"
  expect analyzed("{one_in_four} matching: Given; reuse: yes; - 1 = a").strongest_name() == "tick 1"
}

fn raisers(text: Str) -> List<Text> {
  analyzed(text).raises.map(raise => raise.map(best => "{best.habit}") else "")
}

test "a share is raised by the ticks really made, and the fewest on a tie" {
  // Two ticks and three both get this one's point for certain.
  lenient = "selection: Lenient; right: a | b; wrong: c; score: 1 if at most 2 mistakes;"
  expect raisers(lenient) == ["tick 2"]
  generous = "selection: Generous; right: a; wrong: b; score: 1 per right;"
  expect raisers(generous + one_in_four) == ["tick 2", "tick 1"]
}

test "a share that's only matched isn't raised, and one that's raised by a hair is" {
  expect raisers("matching: Even; reuse: yes; - 1 = a; - 2 = b") == [""]

  // Only one sheet in a million scores nothing, so every share rounds to the same figure.
  right = List.filled_by(19, at => "right{at}").join(" | ")
  expect raisers("selection: Hair; right: {right}; wrong: a; score: 1 if at most 19 mistakes")
    == ["tick 2"]
}
