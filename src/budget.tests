import random
import ./drawn_exercises { draw_exercise }
import ./quiz

test "under any limit, a drawn exercise is counted in full or refused, and a higher one never hurts" {
  var rng = random.new(each(0..200))
  drawn = draw_exercise(edit rng)
  exercise = quiz.read((["title: A", "{drawn.heading}: A"] + drawn.lines).join("\n")).exercises[0]
  expect exercise.scores(steps: 0) fails Mistake { line: 2, .. }

  var was_counted = false
  for doublings in 0..24 {
    counted = exercise.scores(steps: 1 << doublings) catch Mistake(_) {
      expect not was_counted
      continue
    }

    expect counted.ways == exercise.scores().ways
    was_counted = true
  }

  expect was_counted
}
