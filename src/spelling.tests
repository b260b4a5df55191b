// README.md's list of the spellings that count as the same. Each has the plain one first.
const alike: List<(Str, Str)> = [
  ("'", "’‘ʼ´`"),
  ("-", "\u{2010}\u{2011}"),
  ("|", "｜"),
  ("ff", "ﬀ"),
  ("fi", "ﬁ"),
  ("fl", "ﬂ"),
  ("ffi", "ﬃ"),
  ("ffl", "ﬄ"),
  ("st", "ﬅﬆ"),
  ("ij", "ĳ"),
  ("IJ", "Ĳ"),
]

// quiz.tests tries the characters that can't be seen.
test "each character in Unicode is merged just as the README says" {
  for code in 0..0xe1000 {
    c = Char.of(u32(code)) else continue
    if unicode.is_default_ignorable(c) { continue }
    composed = unicode.nfc("{c}")
    listed = alike.first_where(((_, others)) => others.contains(composed))
    plain = if c.is_space() { " " } else { listed?.0 else composed }
    expect (code, tidy("0{c}0")) == (code, "0{plain}0")
  }
}

test "an accent on a merged letter is merged too" {
  expect tidy("bĳ\u{301}na") == tidy("bij\u{301}na")
  expect tidy("ﬁ\u{301}n") == "fín"
}
