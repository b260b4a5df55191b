// The limit on an exercise's size. It counts steps, and not seconds or bytes, so that a quiz is
// counted or refused alike on every computer.
//
// A step is handling one 64-bit number. The sizes and weights that callers give were fitted to
// measurements, so that the limit comes after a few seconds and before 2 GB.
import ./mistake { Mistake }

pub const most_steps = 4_000_000_000

// Making room for a number takes this many steps. Room that's been made can be used again.
const steps_for_room = 16

// A pair of words that clash is kept in a Set, and again in a list, until the count is done.
pub const steps_for_clash = 128

pub type Budget {
  line: Int,  // Where the exercise's heading is.
  steps_left: Int,
  room: Int = 0,
}

pub fn Budget.new(line: Int, steps: Int = most_steps) -> Budget {
  Budget { line, steps_left: steps }
}

// The refusal of the exercise whose heading is on this line.
pub fn too_large(line: Int) -> Mistake {
  Mistake {
    line,
    message: "this exercise is too large to count. Try splitting it into smaller ones",
  }
}

// Refuses the exercise if these steps would take it over the limit.
pub fn Budget.spend(edit self, steps: Int) {
  claim fails == (steps > old @steps_left)
  claim if succeeds { @steps_left == old @steps_left - steps }

  if steps > @steps_left { fail too_large(@line) }
  @steps_left -= steps
}

// Pays for keeping this many numbers at once.
pub fn Budget.make_room(edit self, numbers: Int) {
  if numbers <= @room { return }
  @spend((numbers - @room) * steps_for_room)
  @room = numbers
}
