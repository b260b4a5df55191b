// Reads the quizzes that tests write out. In all of these, a semicolon ends a line.
import ./points { show }
import ./quiz { Quiz }

pub fn quiz_of(text: Str) -> Quiz { quiz.read(text.replace(";", "\n")) }

// For a quiz of one exercise, each score and how many guesses get it.
pub fn scores(text: Str) -> Text {
  rows = quiz_of(text).exercises[0].scores().ways.entry_list().sorted_by(entry => entry.key)
  rows.map(row => "{show(row.key)}:{row.value}").join(" ")
}

pub fn mistake(text: Str) -> Text {
  _ = quiz_of(text) catch e { return "{e}" }
  "no mistake"
}

pub fn expect_mistake_on(number: Int, lines: [Text]) {
  text = lines.join("\n")
  expect (text, mistake(text).cut(':').0) == (text, "line {number}")
}
