fn line(key: Str, value: Str, number: Int = 1) -> Line { Line { number, key, value } }

test "lines belong to the exercise above them" {
  outline = read("\u{feff}title: Unit 3\r\n\r\n# A comment\nword bank : Food\n  - A: b = c\n")
  expect outline.settings == [line("title", "Unit 3")]
  expect outline.sections == [
    Section {
      kind: :word_bank,
      heading: line("word bank", "Food", 4),
      lines: [line("-", "A: b = c", 5)],
    },
  ]
}

test "accents and spaces read the same however they were typed" {
  expect read("words:  el\u{a0}\tnin\u{303}o ").settings == [line("words", "el niño")]
}

expect read("\nperro") fails Mistake { line: 2, .. }
expect read("matching:") fails Mistake { line: 1, message: "there's nothing after `matching:`" }

expect line("words", "sí, claro | y/o").items() == ["sí, claro", "y/o"]
expect line("words", "a | | b").items() fails Mistake { .. }

expect line("-", "a | b = c | d").items() == ["c", "d"]
expect line("sentence", "El gato").items() == ["El", "gato"]
expect line("words", "a | | b").unchecked_items() == ["a", "", "b"]

expect blank_starts("-a = b - c-d = -e").sorted() == [7, 10]

expect setting([line("limit", "5%")], "title") is none

expect setting([line("limit", "5%"), line("limit", "1%", 2)], "limit") fails Mistake {
  line: 2,
  message: "`limit` was already given, on line 1",
}

test "an unknown key is refused" {
  check_keys(
    [line("group feminine plural", "a"), line("not first", "a")],
    ["group NAME", "not first"],
  )
  expect check_keys([line("group", "a")], ["group NAME"]) fails Mistake { .. }
  expect check_keys([line("not firs", "a")], ["not first"]) fails Mistake { .. }
}
