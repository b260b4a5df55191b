// Reads a whole quiz file. README.md describes the format.
import ./exercise { Exercise }
import ./limit { Limit, expected_limit }
import ./outline { Line, Mistake, Section, check_keys, setting }
import ./read_bank
import ./read_ordering
import ./read_selection

pub data Quiz { title: Text?, limit: Limit, exercises: List<Exercise> }

pub fn read(bytes: [u8]) -> Quiz {
  text = bytes.utf8()
    else fail Mistake { line: none, message: "the quiz has to be saved as UTF-8 text" }
  file = outline.read(text)
  check_keys(file.settings, ["title", "limit"])
  if file.sections.is_empty() {
    fail Mistake { line: none, message: "the quiz has no exercises" }
  }

  Quiz {
    title: setting(file.settings, "title").map(line => line.value),
    limit: read_limit(file.settings),
    exercises: file.sections.map(section => read_exercise(section)),
  }
}

fn read_limit(settings: [Line]) -> Limit {
  line = setting(settings, "limit") else return Limit.usual()
  Limit.read(line.value) else fail line.mistake("the limit {expected_limit}")
}

fn read_exercise(section: Section) -> Exercise {
  match section.kind {
    :matching | :word_bank => read_bank.read(section)
    :ordering => read_ordering.read(section)
    :selection => read_selection.read(section)
  }
}
