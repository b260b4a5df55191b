// Reads a multiple selection.
import ./exercise { Exercise }
import ./outline { Line, Section, check_keys, setting }
import ./score_line
import ./selection { Selection }
import ./vocabulary { Vocabulary }

pub const keys: List<Str> = ["right", "wrong", "only", "not", "group NAME", "choose", "score"]

pub fn read(section: Section) -> Exercise {
  check_keys(section.lines, keys)
  right = read_options(section.required("right"))
  options = right + read_options(section.required("wrong"))
  vocabulary = Vocabulary(options, section.lines)
  if vocabulary.copies.find_where(copies => copies > 1) is some(repeated) {
    fail section.heading.mistake("`{vocabulary.words[repeated]}` is an option twice")
  }

  answers: List<Size> = List.filled_by(right.size, number => number)
  var fits = vocabulary.all_fit()
  for line in section.lines {
    if line.key is "only" | "not" { vocabulary.rule_out(line, answers, edit fits) }
  }

  (fewest, most) = read_ticks(section.lines, right.size, options.size)
  wrong = fits[right.size..].count(is_sensible => is_sensible)
  Exercise {
    title: section.heading.value,
    line: section.heading.number,
    task: :selection(Selection { right: right.size, wrong, fewest, most }),
    credit: score_line.read(section.lines) else :per_answer(1, 1),
  }
}

// The list may end with one bar, which adds no option.
fn read_options(line: Line) -> List<Text> {
  Line { ..line, value: line.value.trim_suffix("|") }.items()
}

// An option may have a comma, but only a bar shows that the tutor knows how to separate options.
pub fn check_commas(section: Section) {
  lists = section.lines.filter(line => line.key is "right" | "wrong")
  if lists.any(line => line.value.has('|')) { return }
  for line in lists {
    if line.value.chars.any(c => c is ',' | '，' | '、') {
      fail line.mistake(
        "a comma doesn't separate options. Separate them by `|`, "
          + "or end the line with `|` if it's one option"
      )
    }
  }
}

// The fewest and the most options that the student is told to tick.
fn read_ticks(lines: [Line], right: Size, options: Size) -> (Size, Size) {
  line = setting(lines, "choose") else return (1, options)
  (low, high) = line.value.cut_text(" to ")
  (some(fewest), some(most)) = (low.to_int(), (high else low).to_int())
    else fail line.mistake("expected a number, or a range such as `1 to 3`")

  if not (0 <= fewest <= right <= most <= options) {
    fail line.mistake(
      "this has to allow for ticking {right} of the {options} options, and no more than all"
    )
  }

  (fewest, most)
}
