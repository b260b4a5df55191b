// Splits a quiz file into `key: value` lines, those into a section for each exercise, and a line's
// value into its items.
import unicode
import ./mistake { Mistake }
import ./spelling

// A blank is written `- prompt = answers`. Its key is the dash, and its value is the rest.
pub const blank_key = "-"

pub data Line { number: Int, key: Text, value: Text }

pub table Kind | heading: Str {
  matching     | "matching"
  word_bank    | "word bank"
  ordering     | "ordering"
  selection    | "selection"
}

pub data Section { kind: Kind, heading: Line, lines: List<Line> }

// `settings` are the lines above the first exercise.
pub data Outline { settings: List<Line>, sections: List<Section> }

pub fn read(text: Str) -> Outline {
  var lines = List<Line>()
  for index, written in text.lines().flat_map(line => unicode.split_where(line, is_line_break)) {
    tidy = spelling.tidy(written)
    if tidy.is_empty() or tidy.starts_with("#") { continue }
    line = read_line(index + 1, tidy)
    if not line.is_title() { line.check_visible() }
    lines.push(line)
  }

  arrange(lines)
}

// Puts each line under the heading above it.
pub fn arrange(take lines: List<Line>) -> Outline {
  var outline = Outline { settings: [], sections: [] }
  for line in take lines {
    if line.kind() is some(kind) {
      outline.sections.push(Section { kind, heading: line, lines: [] })
    } else if outline.sections.is_empty() {
      outline.settings.push(line)
    } else {
      outline.sections[outline.sections.size - 1].lines.push(line)
    }
  }

  outline
}

// Word processors and old editors end lines with these. If they were taken for spaces, one blank
// would swallow the next as part of its prompt.
fn is_line_break(c: Char) -> Bool {
  c is '\r' | '\u{b}' | '\u{c}' | '\u{85}' | '\u{2028}' | '\u{2029}'
}

// A control character can't be seen, and may stand for anything: a hyphen, a break or nothing.
fn Line.check_visible(self) {
  for c in "{@key}{@value}".chars {
    if unicode.category(c) == :control {
      code = Int(c).hex(4).upper_ascii()
      fail @mistake("this line has the control character U+{code} in it. Type it again")
    }
  }
}

pub fn read_line(number: Int, text: Str) -> Line {
  (key, rest) = if text.starts_with(blank_key) {
    (blank_key[..], text.strip_prefix(blank_key))
  } else {
    text.cut(':')
  }

  value = rest
    else fail Mistake { line: number, message: "expected `name: value` or `- prompt = answer`" }
  line = Line { number, key: key.trim(), value: value.trim() }
  if line.value.is_empty() { fail line.mistake("there's nothing after `{text}`") }
  if line.is_blank() and line.list().has('=') {
    fail line.mistake(
      "a blank has just one `=`. Give each blank its own line, "
        + "and separate its answers with bars (`|`)"
    )
  }

  line
}

// The kind of exercise that the line starts, if it's a heading.
fn Line.kind(self) -> Kind? { Kind.all.first_where(kind => kind.heading == @key) }

// Whether it gives the title of the quiz or of an exercise.
pub fn Line.is_title(self) -> Bool { @key == "title" or @kind() is not none }

pub fn Line.mistake(self, message: Str) -> Mistake { Mistake { line: @number, message } }

pub fn Line.is_blank(self) -> Bool { @key == blank_key }

// The end of the value that has its items. That's all of it, except for a blank's prompt and `=`.
pub fn Line.list(self) -> Str {
  if @is_blank() { @value.cut('=').1 else "" } else { @value[..] }
}

// The places in the text where a blank could start, which are the dashes with one `=` after them.
pub fn blank_starts(text: Str) -> List<Int> {
  last = text.find_last('=') else return []
  var starts = List<Int>()
  for at in reverse 0..last {
    if text[at] == '=' { break }
    if text[at] == blank_key[0] { starts.push(at) }
  }

  starts
}

pub fn Line.is_cut_at_spaces(self) -> Bool { @key == "sentence" and not @value.has('|') }

// The items of a list such as `el gato | la gata`, including any that are empty.
pub fn Line.unchecked_items(self) -> List<Text> {
  if @is_cut_at_spaces() { return @value.words().map(word => copy word) }
  @list().split('|').map(item => copy item.trim())
}

pub fn Line.items(self) -> List<Text> {
  if @is_blank() and @list().is_empty() { fail @mistake("expected `- prompt = answer`") }
  items = @unchecked_items()
  if items.any(item => item.is_empty()) { fail @mistake("there's a `|` with no word beside it") }
  items
}

// Finds a setting that may be given once.
pub fn setting(lines: [Line], key: Str) -> Line? {
  found = lines.filter(line => line.key == key)
  if found.get(1) is some(again) {
    fail again.mistake("`{key}` was already given, on line {found[0].number}")
  }

  found.first()
}

pub fn Section.required(self, key: Str) -> Line {
  setting(@lines, key) else fail @heading.mistake("this exercise needs a `{key}` line")
}

// Refuses any other key, since a misspelled one would change the results if it were skipped. In
// `known`, a last word in capitals stands for any text, as in "group NAME".
pub fn check_keys(lines: [Line], known: [Str]) {
  for line in lines {
    if not known.any(pattern => key_matches(line.key, pattern)) {
      listed = known.map(pattern => "`{pattern}`").join(", ")
      fail line.mistake("`{line.key}` isn't known here. Start an exercise, or use one of {listed}")
    }
  }
}

// Whether a line that has this before its colon is a heading, or has one of the known keys.
pub fn may_come_next(name: Str, known: [Str]) -> Bool {
  key = name.trim()
  Kind.all.any(kind => kind.heading == key) or known.any(pattern => key_matches(key, pattern))
}

fn key_matches(key: Str, pattern: Str) -> Bool {
  if pattern.find_last(' ') is some(space) and pattern[space + 1] is 'A'..='Z' {
    return key.starts_with(pattern[..space + 1])
  }

  key == pattern
}
