// How an exercise's counts become its scores.
part of exercise

import ./sums

spec fn counted_by_right(board: Board, counts: [Nat], marks: Marks) -> Int {
  is_full = marks.right + marks.wrong == board.blanks.size and marks.missed == 0
  if is_full and counts.get(marks.right) is some(count) { count.value() } else { 0 }
}

proof fn histogram_counts_marks(board: Board, counts: [Nat], right_answers: [Int], marks: Marks) {
  require is_histogram(counts, right_answers)

  about is_histogram(counts, right_answers), counted_by_right(board, counts, marks)
  claim counted_by_right(board, counts, marks)
    == with_wrong_answers(board, right_answers).count(sheet => sheet == marks)
}

spec fn scored_as(rows: [(Tally, Nat)], credit: Credit, score: Points) -> Int {
  rows.sum(row => row.1.value() * Int(credit.points_for(row.0.marks()) == score))
}

proof fn rows_score_as_sheets(
  rows: [(Tally, Nat)],
  marked: [Marks],
  credit: Credit,
  score: Points,
) {
  require tallies(rows, marked)
  claim scored_as(rows, credit, score)
    == marked.map(marks => credit.points_for(marks)).count(got => got == score)

  sums.sum_by_rows(
    rows,
    row => row.0.marks(),
    row => row.1.value(),
    marked,
    marks => Int(credit.points_for(marks) == score),
  )
}

proof fn rows_describe_sheets(
  rows: [(Tally, Nat)],
  marked: [Marks],
  credit: Credit,
  scores: Distribution,
) {
  require tallies(rows, marked)
  require every score: AnyScore {
    scores.ways_of(score.points) == scored_as(rows, credit, score.points)
  }

  claim scores.describes(marked.map(marks => credit.points_for(marks)))

  prove every score: AnyScore {
    scores.ways_of(score.points)
      == marked.map(marks => credit.points_for(marks)).count(got => got == score.points)
  } by {
    rows_score_as_sheets(rows, marked, credit, score.points)
  }
}

// A guess scores a whole number of steps, from zero to full marks.
pub proof fn guesses_are_in_range(exercise: Exercise, hundredths: Int) {
  require exercise.credit.goes_by(hundredths)
  claim exercise.perfect_score().units % hundredths == 0
  claim every got in exercise.guesses() {
    0 <= got <= exercise.perfect_score() and got.units % hundredths == 0
  }

  credit.points_are_whole_steps(
    exercise.credit,
    Marks { right: exercise.task.answers(), wrong: 0, missed: 0 },
    hundredths,
  )
  prove every marks in exercise.task.marked_sheets() {
    marks.right <= exercise.task.answers() and marks.wrong >= 0 and marks.missed >= 0
  }

  prove every marks in exercise.task.marked_sheets() {
    0 <= exercise.credit.points_for(marks) <= exercise.perfect_score()
      and exercise.credit.points_for(marks).units % hundredths == 0
  } by {
    credit.points_are_in_range(exercise.credit, marks, exercise.task.answers())
  }
}
