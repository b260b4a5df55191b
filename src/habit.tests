import ./typed_quizzes { quiz_of }

fn names(text: Str) -> Text {
  habits_of(quiz_of(text).exercises).map(habit => "{habit}").join("; ")
}

const one_of_three = "selection: Few; right: a; wrong: b | c"
const five_of_six = "selection: Many; right: a | b | c | d | e; wrong: f"
const reused = "word bank: Reused; reuse: yes; - 1 = a"

test "there's a habit for each number of ticks that `choose` and the hints allow" {
  expect names("{one_of_three}") == "random; tick 1; tick 2; tick 3"
  expect names("{one_of_three}; not: c") == "random; tick 1; tick 2"
  expect names("{one_of_three}; choose: 0 to 1") == "random; tick 0; tick 1"
}

test "a selection with only one possible number brings no habit" {
  expect names("{one_of_three}; choose: 1") == "random"
  expect names("{one_of_three}; not: b | c") == "random"
  expect names("{five_of_six}; choose: 5 to 6; not: f") == "random"
}

test "the ticks go from fewest to most, and skip numbers that no selection allows" {
  expect names("{five_of_six}; choose: 5 to 6; {one_of_three}; not: c; {one_of_three}")
    == "random; tick 1; tick 2; tick 3; tick 5; tick 6"
}

test "`one word` needs an exercise with reuse, and goes with each number of ticks" {
  expect names("word bank: Once; - 1 = a; - 2 = a") == "random"
  expect names("{reused}") == "random; one word"
  expect names("{reused}; {one_of_three}; not: c")
    == "random; tick 1; tick 2; one word; tick 1, one word; tick 2, one word"
}
