import ./board { Blank }

const two_by_two = Board {
  copies: [1, 1],
  blanks: [Blank { answers: [0], fits: [true, true] }, Blank { answers: [1], fits: [true, true] }],
}

fn scored(task: Task, credit: Credit) -> Text {
  exercise = Exercise { title: "", line: 1, task, credit }
  rows = exercise.scores().ways.entry_list().sorted_by(entry => entry.key)
  listed = rows.map(row => "{row.value} get {row.key}").join(", ")
  "{listed} of {exercise.full_marks()}"
}

expect scored(:each_word_once(two_by_two), :per_answer(1, 0)) == "1 get 0.00, 1 get 2.00 of 2.00"

expect scored(:with_reuse(two_by_two), :per_answer(1, 0.5))
  == "1 get 0.00, 2 get 0.50, 1 get 2.00 of 2.00"

expect scored(:selection(Selection { right: 2, wrong: 2, fewest: 1, most: 4 }), :per_answer(1, 1))
  == "10 get 0.00, 4 get 1.00, 1 get 2.00 of 2.00"
