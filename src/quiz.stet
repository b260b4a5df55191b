// Reads a whole quiz file. README.md describes the format.
import ./exercise { Exercise }
import ./limit { Limit, expected_limit }
import ./mistake { Mistake }
import ./outline { Line, Kind, Outline, Section, check_keys, setting }
import ./read_bank
import ./read_ordering
import ./read_selection
import ./reading_cost
import ./run_on

const setting_keys: List<Str> = ["title", "limit"]

pub data Quiz {
  title: Text?,
  limit: Limit,
  exercises: List<Exercise>,
  // The heading's line, if reading stopped at an exercise that's too large to read. Then
  // `exercises` are those above it. counting.stet refuses the quiz, and may name one of them.
  unread_from: Int? = none,
}

pub fn read(bytes: [u8]) -> Quiz uses nothing {
  text = bytes.utf8()
    else fail Mistake { line: none, message: "the quiz has to be saved as UTF-8 text" }
  file = outline.read(text)
  if file.sections.find_where(reading_cost.is_too_large) is some(at) {
    above = read_strictly(Outline { ..file, sections: file.sections[..at] })
    return Quiz { ..above, unread_from: file.sections[at].heading.number }
  }

  quiz = read_strictly(file)
  if quiz.exercises.is_empty() {
    fail Mistake { line: none, message: "the quiz has no exercises" }
  }

  quiz
}

fn read_strictly(file: Outline) -> Quiz {
  run_on.check(file.settings, setting_keys, is_valid)
  for section in file.sections {
    run_on.check([section.heading] + section.lines, known_keys(section.kind), is_valid)
  }

  read_outline(file, check_separators)
}

// Two lines that were typed as one are still two if the first lacks its bars.
fn is_valid(file: Outline) -> Bool {
  _ = read_outline(file, _ => {}) catch Mistake(_) { return false }
  true
}

fn read_outline(file: Outline, check: fn(Section) fails Mistake) -> Quiz {
  check_keys(file.settings, setting_keys)
  Quiz {
    title: setting(file.settings, "title").map(line => line.value),
    limit: read_limit(file.settings),
    exercises: file.sections.map(section => {
      check(section)
      read_exercise(section)
    }),
  }
}

fn read_limit(settings: [Line]) -> Limit {
  line = setting(settings, "limit") else return Limit.usual()
  Limit.read(line.value) else fail line.mistake("the limit {expected_limit}")
}

// Refuses a list that would be cut into the wrong items for want of bars.
fn check_separators(section: Section) {
  match section.kind {
    :matching | :word_bank => {}
    :ordering => read_ordering.check_pieces(section)
    :selection => read_selection.check_commas(section)
  }
}

fn known_keys(kind: Kind) -> [Str] {
  match kind {
    :matching | :word_bank => read_bank.keys
    :ordering => read_ordering.keys
    :selection => read_selection.keys
  }
}

fn read_exercise(section: Section) -> Exercise {
  match section.kind {
    :matching | :word_bank => read_bank.read(section)
    :ordering => read_ordering.read(section)
    :selection => read_selection.read(section)
  }
}
