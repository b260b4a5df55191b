// Reads a whole quiz file. README.md describes the format.
import ./exercise { Exercise }
import ./limit { Limit, expected_limit }
import ./mistake { Mistake }
import ./outline { Line, Kind, Outline, Section, check_keys, setting }
import ./read_bank
import ./read_ordering
import ./read_selection
import ./reading_cost
import ./run_on

const setting_keys: List<Str> = ["title", "limit"]

pub data Quiz {
  title: Text?,
  limit: Limit,
  exercises: List<Exercise>,
  // The heading's line, if reading stopped at an exercise that's too large to read. Then
  // `exercises` are those above it. counting.stet refuses the quiz, and may name one of them.
  unread_from: Int? = none,
}

pub fn read(bytes: [u8]) -> Quiz uses nothing {
  text = bytes.utf8()
    else fail Mistake { line: none, message: "the quiz has to be saved as UTF-8 text" }
  file = outline.read(text)
  if file.sections.find_where(reading_cost.is_too_large) is some(at) {
    above = read_strictly(Outline { ..file, sections: file.sections[..at] })
    return Quiz { ..above, unread_from: file.sections[at].heading.number }
  }

  quiz = read_strictly(file)
  if quiz.exercises.is_empty() {
    fail Mistake { line: none, message: "the quiz has no exercises" }
  }

  quiz
}

fn read_strictly(file: Outline) -> Quiz {
  run_on.check(file.settings, setting_keys, is_valid_but_for_bars)
  for section in file.sections {
    keys = reader_for(section.kind).keys
    run_on.check([section.heading] + section.lines, keys, is_valid_but_for_bars)
  }

  var quiz = read_settings(file.settings)
  for section in file.sections {
    reader = reader_for(section.kind)
    if reader.check_bars is some(check) { check(section) }
    quiz.exercises.push(reader.read(section))
  }

  quiz
}

// Two lines that were typed as one are still two if the first lacks its bars.
fn is_valid_but_for_bars(file: Outline) -> Bool {
  {
    _ = read_settings(file.settings)
    for section in file.sections { _ = reader_for(section.kind).read(section) }
  } catch Mistake(_) {
    return false
  }

  true
}

// The result has no exercises yet.
fn read_settings(settings: [Line]) -> Quiz {
  check_keys(settings, setting_keys)
  Quiz {
    title: setting(settings, "title").map(line => line.value),
    limit: read_limit(settings),
    exercises: [],
  }
}

fn read_limit(settings: [Line]) -> Limit {
  line = setting(settings, "limit") else return Limit.usual()
  Limit.read(line.value) else fail line.mistake("the limit {expected_limit}")
}

// How one kind of exercise is read.
data Reader {
  keys: [Str],
  read: fn(Section) -> Exercise fails Mistake,
  // Refuses a list that would be cut into the wrong items for want of bars.
  check_bars: (fn(Section) fails Mistake)? = none,
}

fn reader_for(kind: Kind) -> Reader {
  match kind {
    :matching | :word_bank => Reader { keys: read_bank.keys, read: read_bank.read }
    :ordering => Reader {
      keys: read_ordering.keys,
      read: read_ordering.read,
      check_bars: read_ordering.check_pieces,
    }
    :selection => Reader {
      keys: read_selection.keys,
      read: read_selection.read,
      check_bars: read_selection.check_commas,
    }
  }
}
