// The habits that a student who knows nothing may guess by.
import ./exercise { Exercise, Task }

// Where neither part applies, the student guesses at random.
pub data Habit {
  ticks: Size? = none,     // How many options to tick in each selection.
  one_word: Bool = false,  // Whether to write one word wherever it fits, if words may be reused.
}

pub const at_random = Habit {}

pub Habit is Shown {
  fn text(self) -> Text {
    ticks = @ticks else return if @one_word { "one word" } else { "random" }
    if @one_word { "tick {ticks}, one word" } else { "tick {ticks}" }
  }
}

// What the student really does in this task. That leaves out any part of the habit that doesn't
// apply, and has the number of ticks that are really made.
pub fn Habit.within(self, task: Task) -> Habit {
  match task {
    :with_reuse(_) => Habit { one_word: @one_word }
    :selection(selection) if selection.has_choice_of_ticks() => Habit {
      ticks: @ticks.map(wanted => selection.nearest_ticks(wanted)),
    }
    :selection(_) | :each_word_once(_) => at_random
  }
}

// The habits for a quiz with these exercises, in the report's order.
pub fn habits_of(exercises: [Exercise]) -> List<Habit> {
  var habits: List<Habit> = [at_random]
  for ticks in tick_numbers(exercises) { habits.push(Habit { ticks }) }
  if not exercises.any(exercise => exercise.task is :with_reuse(_)) { return habits }
  habits + habits.map(habit => Habit { ..habit, one_word: true })
}

// Each number of ticks that's possible in a selection where another is too, from fewest to most.
fn tick_numbers(exercises: [Exercise]) -> List<Size> {
  var numbers = Set<Size>()
  for exercise in exercises {
    if exercise.task is :selection(selection) and selection.has_choice_of_ticks() {
      for ticks in selection.fewest..=selection.most_ticks() { numbers.add(ticks) }
    }
  }

  numbers.keys().sorted()
}
