import ./drawn_quizzes { draw_lines }
import ./typed_quizzes { expect_mistake_on, mistake, scores }

fn line(key: Str, value: Str, number: Int = 1) -> Line { Line { number, key, value } }

test "lines belong to the exercise above them" {
  outline = read("\u{feff}title: Unit 3\r\n\r\n# A comment\nword bank : Food\n  - A: b = c\n")
  expect outline.settings == [line("title", "Unit 3")]
  expect outline.sections == [
    Section {
      kind: :word_bank,
      heading: line("word bank", "Food", 4),
      lines: [line("-", "A: b = c", 5)],
    },
  ]
}

test "accents and spaces read the same however they were typed" {
  expect read("words:  el\u{a0}\tnin\u{303}o ").settings == [line("words", "el niño")]
}

expect read("\nperro") fails Mistake { line: 2, .. }
expect read("matching:") fails Mistake { line: 1, message: "there's nothing after `matching:`" }

expect line("words", "sí, claro | y/o").items() == ["sí, claro", "y/o"]
expect line("words", "a | | b").items() fails Mistake { .. }

expect line("-", "a | b = c | d").items() == ["c", "d"]
expect line("sentence", "El gato").items() == ["El", "gato"]
expect line("words", "a | | b").unchecked_items() == ["a", "", "b"]

expect blank_starts("-a = b - c-d = -e").sorted() == [7, 10]

expect setting([line("limit", "5%")], "title") is none

expect setting([line("limit", "5%"), line("limit", "1%", 2)], "limit") fails Mistake {
  line: 2,
  message: "`limit` was already given, on line 1",
}

test "an unknown key is refused" {
  check_keys(
    [line("group feminine plural", "a"), line("not first", "a")],
    ["group NAME", "not first"],
  )
  expect check_keys([line("group", "a")], ["group NAME"]) fails Mistake { .. }
  expect check_keys([line("not firs", "a")], ["not first"]) fails Mistake { .. }
}

test "no blank is lost, however its line ends" {
  end = each("\r\n", "\r", "\u{b}", "\u{c}", "\u{85}", "\u{2028}", "\u{2029}")
  expect scores("matching: A; - 1 = el{end}- 2 = la; # A comment{end}- 3 = lo") == "0:2 1:3 3:1"
  expect mistake("matching: A{end}- 1 = el{end}- 2 =") == "line 3: expected `- prompt = answer`"
}

test "a control character in an exercise is pointed out" {
  expect mistake("matching: A; - 1 = el; - 2 = el\u{1a}")
    == "line 3: this line has the control character U+001A in it. Type it again"
}

// ---- A blank's one `=`

test "two blanks on one line are pointed out" {
  expect mistake("matching: A; - 1 = el - 2 = la; - 3 = lo")
    == "line 2: a blank has just one `=`. Give each blank its own line, "
      + "and separate its answers with bars (`|`)"
}

test "one more = anywhere in a drawn blank is pointed out" {
  lines = draw_lines(each(0..100))
  for at, line in lines {
    if not line.starts_with("-") { continue }
    for (place, _) in unicode.char_indices(line) {
      var damaged = copy lines
      damaged[at].insert(if place == 0 { line.size } else { place }, "=")
      expect_mistake_on(at + 1, damaged)
    }
  }
}

test "other lines may have any number of =" {
  expect scores("matching: 1 = 1 = 1; words: a | = | b = c = d; - 1 = a; not: =") == "0:1 1:1"
  expect scores("selection: A; right: 1 + 1 = 2; wrong: 1 = 2 = 3") == "0:2 1:1"
  expect scores("ordering: A; sentence: a | = | b = c") == "0:2 1:3 3:1"
}
