// Reads a matching exercise or a word bank. They differ only in name.
import ./board { Blank, Board }
import ./exercise { Exercise }
import ./outline { Line, Section, check_keys, setting }
import ./score_line
import ./vocabulary { Vocabulary }

// A blank's line, with the hints below it.
type Prompt { line: Line, answer: Text, hints: List<Line> = [] }

pub fn read(section: Section) -> Exercise {
  check_keys(section.lines, ["-", "only", "not", "words", "group NAME", "reuse", "score"])
  prompts = read_prompts(section)
  permits_reuse = read_reuse(section.lines)
  offered = if setting(section.lines, "words") is some(line) {
    line.items()
  } else {
    prompts.map(prompt => prompt.answer)
  }

  vocabulary = Vocabulary(offered, section.lines)

  var blanks = List<Blank>()
  for prompt in prompts {
    answer = vocabulary.number(prompt.line, prompt.answer)
    if not permits_reuse
        and blanks.count(blank => blank.answers.has(answer)) == vocabulary.copies[answer] {
      fail prompt.line.mistake(
        "`{prompt.answer}` is used up. Add a copy to `words`, or write `reuse: yes`"
      )
    }

    var fits = vocabulary.all_fit()
    for hint in prompt.hints { vocabulary.rule_out(hint, [answer], edit fits) }
    blanks.push(Blank { answers: [answer], fits })
  }

  board = Board { copies: vocabulary.copies, blanks }
  Exercise {
    title: section.heading.value,
    line: section.heading.number,
    task: if permits_reuse { :with_reuse(board) } else { :each_word_once(board) },
    credit: score_line.read(section.lines) else :per_answer(1, 0),
  }
}

fn read_prompts(section: Section) -> List<Prompt> {
  var prompts = List<Prompt>()
  for line in section.lines {
    if line.key == "-" {
      prompts.push(Prompt { line, answer: read_answer(line) })
    } else if line.key is "only" | "not" {
      if prompts.is_empty() {
        fail line.mistake("a hint goes below the blank that it's about")
      }

      prompts[prompts.size - 1].hints.push(line)
    }
  }

  if prompts.is_empty() {
    fail section.heading.mistake("this exercise has no `- prompt = answer` lines")
  }

  prompts
}

fn read_answer(line: Line) -> Text {
  (_, after_equals) = line.value.cut_last('=')
  answer = (after_equals else "").trim()
  if answer.is_empty() { fail line.mistake("expected `- prompt = answer`") }
  if answer.has('|') { fail line.mistake("a blank can have only one right answer") }
  answer
}

fn read_reuse(lines: [Line]) -> Bool {
  line = setting(lines, "reuse") else return false
  if line.value is not "yes" | "no" { fail line.mistake("`reuse` must be `yes` or `no`") }
  line.value == "yes"
}
