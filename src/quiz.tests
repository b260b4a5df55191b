// A quiz's settings, and what holds for every kind of exercise. Each kind's reader has its own
// tests.
import random
import ./drawn_exercises { draw_exercise }
import ./fraction { nat }
import ./points { Points }
import ./typed_quizzes { mistake, scores }

// For run_on.tests, whose slow model has to judge a file without looking for joined lines.
pub fn makes_sense(text: Str) -> Bool {
  is_valid_but_for_bars(outline.read(text) catch Mistake(_) { return false })
}

test "the quiz's own settings" {
  quiz = read("title: Unit 3\nlimit: 1 in 50\nmatching: A\n- dog = perro")
  expect quiz.title == "Unit 3"
  expect quiz.limit.chance.exact() == "1/50"
  expect mistake("") == "the quiz has no exercises"
  expect mistake("limit: 5; matching: A; - a = b").starts_with("line 1: the limit must be")
  expect mistake("matchng: A; - a = b").starts_with("line 1: `matchng` isn't known here")
  expect mistake("title: A; limt: 1%; matching: A; - a = b")
    .starts_with("line 2: `limt` isn't known")
  expect read([0xf1]) fails Mistake { line: none, .. }
}

// ---- Drawn exercises

fn check_drawn_exercise(seed: Int) {
  var rng = random.new(seed)
  drawn = draw_exercise(edit rng)
  text = (["{drawn.heading}: A"] + drawn.lines).join("\n")
  exercise = read(text).exercises[0]
  by_hand = Map.of(
    Set.of(drawn.scores).keys(),
    score => (Points.units(score), nat(drawn.scores.count(other => other == score))),
  )

  // The text is on both sides so that a failure shows it.
  expect (text, exercise.scores().ways, exercise.full_marks().units)
    == (text, by_hand, drawn.full_marks)
}

test "a drawn exercise scores what writing out every sheet does" (seed: Int) {
  check_drawn_exercise(seed)
}

// Generated seeds lean toward the same few numbers.
test "so do five hundred different ones" { check_drawn_exercise(each(0..500)) }

test "a bad hint, a repeated setting or a misspelled key is pointed out, in any drawn exercise" {
  var rng = random.new(each(0..300))
  drawn = draw_exercise(edit rng)
  lines = ["{drawn.heading}: A"] + drawn.lines
  settings = drawn.lines.filter(line => not ["-", "only", "not"].any(key => line.starts_with(key)))
  for bad in drawn.bad_hints + settings + drawn.lines.map(line => "x{line}") {
    text = (lines + [bad]).join("\n")
    expect (text, mistake(text).cut(':').0) == (text, "line {lines.size + 1}")
  }
}

// Retypes the line's list with no bars, if it starts with one of the keys.
fn with_commas(line: Str, keys: Str, comma: Str) -> Text {
  if not keys.words().any(key => line.starts_with(key)) { return line }
  line.trim_suffix(" |").replace(" | ", comma)
}

test "commas in place of bars never change the numbers of a drawn bank or selection unnoticed" {
  var rng = random.new(each(0..300))
  drawn = draw_exercise(edit rng)
  if drawn.heading == "ordering" { return }
  lines = ["{drawn.heading}: A"] + drawn.lines
  meant = scores(lines.join("\n"))
  for comma in [", ", ",", "，", "、"] {
    for keys in ["right wrong", "words", "only not", "group", "right wrong words only not group"] {
      text = lines.map(line => with_commas(line, keys, comma)).join("\n")
      if mistake(text) == "no mistake" { expect (text, scores(text)) == (text, meant) }
    }
  }
}
