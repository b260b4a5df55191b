// Finds two lines that were typed as one. Prompts, words and titles are free text, so they could
// swallow the next line unnoticed. They may also just look like that, as in `Which is right: a?`.
// So a line is refused only if it would make a valid exercise or setting when cut in two.
import ./mistake { Mistake }
import ./outline { Line, Outline, blank_key }

// `lines` are either the quiz's settings or one exercise with its heading, and `keys` are the ones
// that are known there.
pub fn check(lines: [Line], keys: [Str], is_valid: fn(Outline) -> Bool) {
  for at, line in lines {
    // If several cuts make sense, one at a space is likelier to be the missing line break.
    for cut in possible_cuts(line, keys).sorted_by(cut => (line.value[cut - 1] != ' ', cut)) {
      halves = cut_in_two(line, cut) else continue
      if is_valid(outline.arrange(lines[..at] + halves + lines[at + 1..])) {
        rest = line.value[cut..]
        fail line.mistake(
          "`{rest}` looks like a line of its own. Move it down, or reword this line"
        )
      }
    }
  }
}

// The places in the value where a comment, a blank, a setting or a heading could start. Trying one
// means reading the whole exercise again, so this rules out the rest in linear time.
fn possible_cuts(line: Line, keys: [Str]) -> List<Int> {
  value = line.value[..]

  // The first line needs a value, and a blank keeps its prompt and `=`.
  earliest = max(value.size - line.list().size, 1)
  var cuts = List<Int>()
  if keys.has(blank_key) {
    cuts = outline.blank_starts(value).filter(cut => cut >= earliest)
  }

  // These are about the text after the cut.
  var first_colon: Int? = none, has_bar = false
  for cut in reverse earliest..value.size {
    match value[cut] {
      ':' => first_colon = cut
      '|' => has_bar = true
      '#' => if not line.is_title() and starts_comment(value, cut, has_bar) { cuts.push(cut) }
      'a'..='z' => if first_colon is some(end) and outline.may_come_next(value[cut..end], keys) {
        cuts.push(cut)
      }
      else => {}
    }
  }

  cuts
}

// After a bar or in a word, a `#` may well be an item's, as in `a | #5` or `do# | re`.
fn starts_comment(value: Str, hash: Int, has_later_bar: Bool) -> Bool {
  is_set_apart = value[..hash].ends_with(" ") and not value[..hash].ends_with("| ")
  is_set_apart or (value[hash..].starts_with("# ") and not has_later_bar)
}

// The lines that there would be with a line break here, leaving out a comment, and a bar that's
// between the two.
fn cut_in_two(line: Line, cut: Int) -> List<Line>? {
  before = line.value[..cut].trim()
  first = Line {
    ..line,
    value: if before == "|" { before } else { before.trim_suffix("|").trim() },
  }

  rest = line.value[cut..]
  if rest.starts_with("#") { return [first] }
  second = outline.read_line(line.number, rest) catch Mistake(_) { return none }
  [first, second]
}
