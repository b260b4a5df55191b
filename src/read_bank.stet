// Reads a matching exercise or a word bank. They differ only in name.
import ./answer_key { AnswerKey }
import ./board { Blank, Board }
import ./exercise { Exercise }
import ./outline { Line, Section, blank_key, check_keys, setting }
import ./score_line
import ./vocabulary { Vocabulary }

pub const keys: List<Str> = [blank_key, "only", "not", "words", "group NAME", "reuse", "score"]

// A blank's line, with the hints below it. `answers` has no repeats.
type Prompt { line: Line, answers: List<Text>, hints: List<Line> = [] }

pub fn read(section: Section) -> Exercise {
  check_keys(section.lines, keys)
  prompts = read_prompts(section)
  permits_reuse = read_reuse(section.lines)
  offered = if setting(section.lines, "words") is some(line) {
    line.items()
  } else {
    prompts.map(prompt => prompt.answers[0])
  }

  vocabulary = Vocabulary(offered, section.lines)

  var blanks = List<Blank>(), key = AnswerKey(vocabulary.copies)
  for prompt in prompts {
    answers = prompt.answers.map(answer => vocabulary.number(prompt.line, answer))
    if not permits_reuse and not key.add(answers) {
      listed = prompt.answers.map(answer => "`{answer}`").join(" and ")
      verb = if answers.size == 1 { "is" } else { "are" }
      fail prompt.line.mistake(
        "{listed} {verb} used up. Add a copy to `words`, or write `reuse: yes`"
      )
    }

    var fits = vocabulary.all_fit()
    for hint in prompt.hints { vocabulary.rule_out(hint, answers, edit fits) }
    blanks.push(Blank { answers, fits })
  }

  board = Board { copies: vocabulary.copies, blanks }
  Exercise {
    title: section.heading.value,
    line: section.heading.number,
    task: if permits_reuse { :with_reuse(board) } else { :each_word_once(board) },
    credit: score_line.read(section.lines) else :per_answer(1, 0),
  }
}

fn read_prompts(section: Section) -> List<Prompt> {
  var prompts = List<Prompt>()
  for line in section.lines {
    if line.is_blank() {
      prompts.push(Prompt { line, answers: Set.of(line.items()).keys() })
    } else if line.key is "only" | "not" {
      if prompts.is_empty() {
        fail line.mistake("a hint goes below the blank that it's about")
      }

      prompts[prompts.size - 1].hints.push(line)
    }
  }

  if prompts.is_empty() {
    fail section.heading.mistake("this exercise has no `- prompt = answer` lines")
  }

  prompts
}

fn read_reuse(lines: [Line]) -> Bool {
  line = setting(lines, "reuse") else return false
  if line.value is not "yes" | "no" { fail line.mistake("`reuse` must be `yes` or `no`") }
  line.value == "yes"
}
