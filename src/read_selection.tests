import ./quiz
import ./typed_quizzes { mistake, scores }

const fruit = "selection: Fruit; right: pera | uva; wrong: mesa | silla | gato"

test "a selection has at least one tick, unless the student is told how many" {
  expect scores(fruit) == "0:25 1:5 2:1"
  expect scores("{fruit}; choose: 2") == "0:9 2:1"
  expect scores("{fruit}; choose: 2; score: 1 per right") == "0:3 1:6 2:1"
  expect scores("{fruit}; choose: 0 to 2; score: 1 if all right") == "0:15 1:1"
  expect scores("{fruit}; score: 2 if all right, 1 if at most 1 mistake") == "0:25 1:5 2:1"
}

test "hints take options out of a selection" {
  expect scores("{fruit}; choose: 2; not: gato") == "0:5 2:1"
  expect scores("{fruit}; choose: 2; only: pera | uva") == "2:1"
}

test "mistakes in a selection" {
  expect mistake("selection: A; right: a") == "line 1: this exercise needs a `wrong` line"
  expect mistake("selection: A; right: a; wrong: b | a") == "line 1: `a` is an option twice"
  expect mistake("{fruit}; not: uva")
    == "line 4: this hint rules out `uva`, which is a right answer"
  expect mistake("{fruit}; choose: two").starts_with("line 4: expected a number")
  expect mistake("{fruit}; choose: {each("1", "3", "3 to 1", "1 to 6", "-1 to 2")}")
    .starts_with("line 4: this has to allow")
}

// ---- Commas and bars

test "a comma is a mistake if neither list of options has a bar" {
  comma = each(",", ", ", "，", "、")
  expect mistake("selection: A; right: a{comma}b; wrong: c").starts_with("line 2: a comma")
  expect mistake("selection: A; right: a; wrong: b{comma}c").starts_with("line 3: a comma")

  // It's the cause of these other mistakes, and a bar in a hint doesn't excuse it.
  expect mistake("selection: A; right: a{comma}b; wrong: c; {each("choose: 2", "only: a | b")}")
    .starts_with("line 2: a comma")
}

test "an option may have a comma once either list has a bar" {
  start = "selection: Accepting, politely; choose: 1"
  expect scores("{start}; right: Sí, claro |; wrong: No, gracias") == "0:1 1:1"
  expect scores("{start}; right: Sí, claro; wrong: No, gracias｜") == "0:1 1:1"
  expect scores("{start}; right: Sí, claro; wrong: Nunca | No, gracias") == "0:2 1:1"
}

test "a semicolon, a tab or an Arabic comma separates no options, and isn't a mistake" {
  text = "selection: A\nright: a\nwrong: b{each(";", "\t", "،")} c\nchoose: 1"
  expect quiz.read(text).exercises[0].task is :selection(Selection { wrong: 1, .. })
}

test "only a list of options may end with a bar, and only with one" {
  expect scores("selection: A; right: pera | uva |; wrong: mesa | silla | gato|") == scores(fruit)
  empty = "there's a `|` with no word beside it"
  expect mistake("selection: A; right: {each("|", "a ||", "a | |", "| a", "a | | b |")}; wrong: c")
    == "line 2: {empty}"
  expect mistake("{fruit}; not: gato |") == "line 4: {empty}"
  expect mistake("matching: A; - 1 = a; words: a | b |") == "line 3: {empty}"
}
