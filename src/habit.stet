// The habits that a student who knows nothing may guess by.
import ./credit { Marks }
import ./exercise { Exercise, Task, with_wrong_answers }
import ./one_word
import ./points { Points }

// Where neither part applies, the student guesses at random.
pub data Habit {
  ticks: Size? = none,     // How many options to tick in each selection.
  one_word: Bool = false,  // Whether to write one word wherever it fits, if words may be reused.
}

pub const at_random = Habit {}

pub Habit is Shown {
  fn text(self) -> Text {
    ticks = @ticks else return if @one_word { "one word" } else { "random" }
    if @one_word { "tick {ticks}, one word" } else { "tick {ticks}" }
  }
}

// The marks of each sheet that the habit may hand in. Each item is as likely as the next.
pub spec fn Habit.marked_sheets(self, task: Task) -> List<Marks> {
  if task is :selection(selection) and @ticks is some(wanted) {
    return selection.marked_sheets()
      .filter(marks => marks.right + marks.wrong == selection.nearest_ticks(wanted))
  }

  if task is :with_reuse(board) and @one_word {
    return with_wrong_answers(board, one_word.marked_sheets(board))
  }

  task.marked_sheets()
}

// The score of each of those sheets.
pub spec fn Habit.guesses(self, exercise: Exercise) -> List<Points> {
  @marked_sheets(exercise.task).map(marks => exercise.credit.points_for(marks))
}

// What the student really does in this task. That leaves out any part of the habit that doesn't
// apply, and has the number of ticks that are really made.
pub fn Habit.within(self, task: Task) -> Habit {
  claim result.marked_sheets(task) == @marked_sheets(task) by {
    if task is :selection(selection) and @ticks is some(wanted) {
      made = selection.nearest_ticks(wanted)
      if selection.has_choice_of_ticks() {
        prove selection.nearest_ticks(made) == made
      } else {
        prove every marks in selection.marked_sheets() { marks.right + marks.wrong == made }
      }
    }
  }

  match task {
    :with_reuse(_) => Habit { one_word: @one_word }
    :selection(selection) if selection.has_choice_of_ticks() => Habit {
      ticks: @ticks.map(wanted => selection.nearest_ticks(wanted)),
    }
    :selection(_) | :each_word_once(_) => at_random
  }
}

// The task is a selection that allows this number of ticks, and some other number too.
pub spec fn offers_ticks(task: Task, ticks: Int) -> Bool {
  task is :selection(selection)
    and selection.allows_ticks(ticks)
    and (selection.allows_ticks(ticks - 1) or selection.allows_ticks(ticks + 1))
}

pub spec fn Habit.is_for(self, exercises: [Exercise]) -> Bool {
  if @one_word and not exercises.any(exercise => exercise.task is :with_reuse(_)) { return false }
  ticks = @ticks else return true
  exercises.any(exercise => offers_ticks(exercise.task, ticks))
}

// The habits for a quiz with these exercises, in the report's order.
pub fn habits_of(exercises: [Exercise]) -> List<Habit> {
  claim result.first() == at_random
  claim every habit in result { habit.is_for(exercises) }
  claim every habit: Habit {
    if habit.is_for(exercises) { result.has(habit) }
  }

  var habits: List<Habit> = [at_random]
  for ticks in tick_numbers(exercises) { habits.push(Habit { ticks }) }
  if not exercises.any(exercise => exercise.task is :with_reuse(_)) { return habits }
  habits + habits.map(habit => Habit { ..habit, one_word: true })
}

// Each number of ticks that's possible in a selection where another is too, from fewest to most.
fn tick_numbers(exercises: [Exercise]) -> List<Size> {
  claim every ticks: Size {
    result.has(ticks) == exercises.any(exercise => offers_ticks(exercise.task, ticks))
  }

  var numbers = Set<Size>()
  for at, exercise in exercises {
    invariant every ticks: Size {
      numbers.has(ticks) == exercises[..at].any(done => offers_ticks(done.task, ticks))
    }

    if exercise.task is :selection(selection) and selection.has_choice_of_ticks() {
      for ticks in selection.fewest..=selection.most_ticks() { numbers.add(ticks) }
    }
  }

  numbers.keys().sorted()
}
