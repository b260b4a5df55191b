// test/ has the exercises that take seconds to refuse.
import ./typed_quizzes { quiz_of }

fn analyzed(text: Str) -> HabitAnalysis { analyze_with_habits(quiz_of(text)) }

// It has a habit for each option, besides `random`.
fn selection_of(options: Int) -> Text {
  wrong = List.filled_by(options - 1, at => "wrong{at}").join(" | ")
  "selection: Wide; right: a; wrong: {wrong};"
}

test "a quiz may have 100 habits, counting `random` and the pairs, and no more" {
  reused = "matching: Reused; reuse: yes; - 1 = a"
  expect analyzed(selection_of(99)).outcomes.size == 100
  expect analyzed(selection_of(100)) fails Mistake { line: none, .. }
  expect analyzed(selection_of(49) + reused).outcomes.size == 100
  expect analyzed(selection_of(50) + reused) fails Mistake { line: none, .. }
}

// Two lines that are too large even to read.
fn unreadable() -> Text {
  "ordering: Huge; sentence: {List.filled_by(40_000, at => "w{at}").join("|")};"
}

test "an exercise that's too large to read is named, and never just left out" {
  (above, line) = each(("", 1), ("matching: Small; - 1 = a;", 3))
  parsed = quiz_of(above + unreadable())
  expect analyze(parsed) fails Mistake { line, .. }
  expect analyze_with_habits(parsed) fails Mistake { line, .. }
}

test "it comes after the mistakes above it, and before its own or later ones" {
  expect analyzed("matching: A; - dog; {unreadable()}") fails Mistake { line: 2, .. }
  expect analyzed("{unreadable()} not first: x; matching: A; - dog") fails Mistake { line: 1, .. }
}

test "it comes before too many habits" {
  expect analyzed(selection_of(100) + unreadable()) fails Mistake { line: 4, .. }
}
