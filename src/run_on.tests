import random
import unicode
import ./drawn_exercises { pick }
import ./drawn_quizzes { draw_lines }
import ./quiz
import ./typed_quizzes { expect_mistake_on, mistake, scores }

test "a hint, a limit or a comment at the end of another line is pointed out" {
  expect mistake("matching: A; - 1 = el not: la; - 2 = la")
    == "line 2: `not: la` looks like a line of its own. Move it down, or reword this line"
  expect mistake("title: A limit: 1%; matching: B; - 1 = el").starts_with("line 1: `limit: 1%`")
  expect mistake("ordering: A; sentence: El gato come # easy").starts_with("line 2: `# easy` looks")
}

test "the message names the cut at a space, though a hyphen before it could start a blank" {
  expect mistake("matching: A; words: oui | non | peut-être - no = non; - yes = oui")
    .starts_with("line 2: `- no = non` looks")
}

test "a comment or another line doesn't give a sentence more pieces" {
  rest = each("# easy", "score: 2 if all right")
  expect mistake("ordering: A; sentence: 私は学生です {rest}").starts_with("line 2: `{rest}` looks")
}

test "after a bar, an option may start with #, but a comment or another line is pointed out" {
  expect scores("selection: A; right: @; wrong: & | {each("#5 | $", "# | $", "$ | #")}; choose: 1")
    == "0:3 1:1"
  rest = each("# check this", "choose: 1")
  expect mistake("selection: A; right: a; wrong: b, c | {rest}")
    .starts_with("line 3: `{rest}` looks")
}

test "a bar in a comment doesn't make options of it" {
  expect mistake("selection: A; right: a, b; wrong: c # or d | e").starts_with("line 3: `# or d")
}

test "text that only looks like a second line is kept" {
  expect scores("selection: Which is right: ser or estar?; right: ser; wrong: estar") == "0:2 1:1"
  expect scores("matching: Shopping words: fruit #2; - 5 - 2 = tres; - Calle # 5 = #") == "0:1 2:1"
  expect scores("matching: A; - Say this, not: that = sí - claro; - ending = -o") == "0:1 2:1"
  expect scores("ordering: A; sentence: Vivo | en el | #5") == "0:2 1:3 3:1"
}

test "what the README says gets past is read as it's written" {
  expect scores("ordering: A; sentence: El gato come.#easy") == "0:2 1:3 3:1"
  expect scores("selection: A; right: pera; wrong: mesa | silla chose: 1") == "0:6 1:1"
  expect scores("matching: A; - 1 = el; - 2 = la; # check thisreuse: yes") == "0:1 2:1"
  thrice = quiz.read("ordering: A\nsentence: El gato come only first: El only last: come")
  expect thrice.exercises[0].full_marks() == 9
}

// ---- In drawn quizzes

// What may be left between two lines that were typed as one.
const seams: List<Str> = [" ", "", "|", " |", "| ", " | "]

test "any line break that's left out of a drawn quiz is pointed out" {
  lines = draw_lines(each(0..150))
  seam = each(seams)
  for at in 1..lines.size {
    var joined = copy lines
    second = joined.remove(at)
    joined[at - 1] += "{seam}{second}"
    expect_mistake_on(at, joined)
  }
}

test "so is a comment at the end of any line but a title" {
  lines = draw_lines(each(0..150))
  seam = each(seams)
  for at, line in lines {
    var noted = copy lines
    noted[at] += "{seam}# check this"
    if line == "title: A" or line.ends_with(": Part") {
      expect mistake(noted.join("\n")) == "no mistake"
    } else {
      expect_mistake_on(at + 1, noted)
    }
  }
}

// README.md's rule, the slow way: put a line break at each place in the line, and read the file.
fn makes_sense_as_two(lines: [Text], at: Int) -> Bool {
  line = lines[at]
  is_title = outline.read_line(1, line).is_title()
  for (cut, _) in unicode.char_indices(line) {
    (first, second) = (line[..cut], line[cut..])
    if first.is_empty() or second.starts_with(" ") { continue }
    if second.starts_with("#") {
      is_set_apart = first.ends_with(" ") and not first.ends_with("| ")
      if is_title or not (is_set_apart or (second.starts_with("# ") and not second.has('|'))) {
        continue
      }
    }

    for kept in [first, first.trim().trim_suffix("|")] {
      text = (lines[..at] + ["{kept}\n{second}"] + lines[at + 1..]).join("\n")
      if quiz.makes_sense(text) { return true }
    }
  }

  false
}

fn check_odd_endings(drawn: [Text], seed: Int) {
  var rng = random.new(seed), lines = copy drawn
  scraps: List<Text> = [
    "#", "#5", "-", "-o", "=", ":", "k", "é", "el", "la", "not", "not :", "only: el", "group g:",
    "not after el:", "only last:", "reuse: yes", "choose : 1", "score: 1 per right", "limit: 2%",
  ]
  at = rng.below(lines.size)
  for _ in 0..rng.between(1, 3) {
    ending = if rng.below(4) == 0 { pick(edit rng, lines) } else { pick(edit rng, scraps) }
    lines[at] += pick(edit rng, seams) + ending
  }

  text = lines.join("\n")
  _ = outline.read(text) catch Mistake(_) { return }  // A blank with a second `=` is never cut.
  found = mistake(text)
  is_taken_for_two = found.starts_with("line {at + 1}:") and found.contains("a line of its own")
  expect (text, is_taken_for_two) == (text, makes_sense_as_two(lines, at))
}

test "a line with odd endings is taken for two just if some cut makes sense of it" {
  seed = each(0..300)
  lines = draw_lines(seed)
  for variant in 0..10 { check_odd_endings(lines, seed * 10 + variant) }
}
