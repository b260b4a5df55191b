import ./typed_quizzes { mistake, scores }

// README.md's list of the spellings that count as the same. Each has the plain one first.
const alike: List<(Str, Str)> = [
  ("'", "’‘ʼ´`"),
  ("-", "\u{2010}\u{2011}"),
  ("|", "｜"),
  ("ff", "ﬀ"),
  ("fi", "ﬁ"),
  ("fl", "ﬂ"),
  ("ffi", "ﬃ"),
  ("ffl", "ﬄ"),
  ("st", "ﬅﬆ"),
  ("ij", "ĳ"),
  ("IJ", "Ĳ"),
]

// The characters that can't be seen are tried further down.
test "each character in Unicode is merged just as the README says" {
  for code in 0..0xe1000 {
    c = Char.of(u32(code)) else continue
    if unicode.is_default_ignorable(c) { continue }
    composed = unicode.nfc("{c}")
    listed = alike.first_where(((_, others)) => others.contains(composed))
    plain = if c.is_space() { " " } else { listed?.0 else composed }
    expect (code, tidy("0{c}0")) == (code, "0{plain}0")
  }
}

test "an accent on a merged letter is merged too" {
  expect tidy("bĳ\u{301}na") == tidy("bij\u{301}na")
  expect tidy("ﬁ\u{301}n") == "fín"
}

test "a word is the same with either apostrophe or hyphen, or with a ligature" {
  expect scores("matching: A; - 1 = l'eau; - 2 = l’eau") == "2:1"
  expect scores("matching: A; - 1 = peut-être; - 2 = peut\u{2011}être") == "2:1"
  expect scores("matching: A; - 1 = fin; - 2 = \u{fb01}n") == "2:1"
}

test "a Japanese keyboard's bar separates items" {
  expect scores("ordering: A; sentence: 私は｜猫が｜好きです") == "0:2 1:3 3:1"
}

// ---- Characters that can't be seen

test "an invisible mark from pasted text doesn't make a different word" {
  mark = each("\u{ad}", "\u{200b}", "\u{2060}", "\u{feff}", "\u{200f}", "\u{202c}", "\u{2069}")
  expect scores("matching: A; - 1 = niño; - 2 = {mark} ni{mark}n{mark}\u{303}o{mark}") == "2:1"
}

test "nor does an emoji's variation selector, or an invisible filler" {
  expect scores("matching: A; - 1 = \u{2764}; - 2 = \u{2764}\u{fe0f}") == "2:1"
  expect scores("matching: A; - 1 = el; - 2 = el\u{3164}") == "2:1"
}

test "a zero-width non-joiner is part of a word's spelling" {
  expect scores("matching: A; - 1 = نامه\u{200c}ای; - 2 = نامهای") == "0:1 2:1"
}

// These change how their neighbors look: joiners, Mongolian and Han variants, and a flag's tags.
const shaping: List<(Int, Int)> = [
  (0x200c, 0x200d),
  (0x180b, 0x180f),
  (0xe0100, 0xe01ef),
  (0xe0020, 0xe007f),
]

test "no character in Unicode that can't be seen makes a second word unnoticed" {
  for code in 0..0xe1000 {
    c = Char.of(u32(code)) else continue
    if not unicode.is_default_ignorable(c) and unicode.category(c) != :control { continue }
    quiz = "matching: A; - 1 = el; - 2 = el{c}"
    if shaping.any(((first, last)) => first <= code <= last) {
      expect (code, scores(quiz)) == (code, "0:1 2:1")
    } else if unicode.is_default_ignorable(c) or c.is_space() {
      expect (code, scores(quiz)) == (code, "2:1")
    } else {
      expect (code, mistake(quiz).cut(':').0) == (code, "line 3")
    }
  }
}
