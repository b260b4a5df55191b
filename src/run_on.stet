// Finds two lines that were typed as one. Prompts, words and titles are free text, so they could
// swallow the next line unnoticed. They may also just look like that, as in `Which is right: a?`.
// So a line is refused only if it would make a valid exercise or setting when cut in two.
import ./outline { Line, Mistake, Outline }

// `lines` are either the quiz's settings or one exercise with its heading.
pub fn check(lines: [Line], is_valid: fn(Outline) -> Bool) {
  for at, line in lines {
    for space, byte in line.value.bytes {
      if byte != ' ' { continue }
      halves = cut_in_two(line, space) else continue
      if is_valid(outline.arrange(lines[..at] + halves + lines[at + 1..])) {
        rest = line.value[space + 1..]
        fail line.mistake(
          "`{rest}` looks like a line of its own. Move it down, or reword this line"
        )
      }
    }
  }
}

// The lines that there would be with a line break in place of this space, leaving out a comment.
fn cut_in_two(line: Line, space: Int) -> List<Line>? {
  first = Line { ..line, value: line.value[..space] }
  rest = line.value[space + 1..]
  if rest.starts_with("#") {
    // A title such as `Quiz #3` changes no number. After a bar, `#5` and `# | b` are more items.
    is_item = first.value.ends_with("|") and (not rest.starts_with("# ") or rest.has('|'))
    return if line.is_title() or is_item { none } else { [first] }
  }

  second = outline.read_line(line.number, rest) catch Mistake(_) { return none }
  [first, second]
}
