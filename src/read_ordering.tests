import random
import ./drawn_exercises { draw_exercise }
import ./quiz
import ./typed_quizzes { mistake, scores }

const sentence = "ordering: A; sentence: El gato come pan."

test "a sentence gets credit for each piece in its place" {
  expect scores(sentence) == "0:9 1:8 2:6 4:1"
  expect scores("{sentence}; score: 2 if all right") == "0:23 2:1"
  expect scores("ordering: A; sentence: El gato | come | pan.") == "0:2 1:3 3:1"
  expect scores("ordering: A; sentence: paso a paso") == "1:2 3:1"
}

test "hints keep words out of places" {
  expect scores("{sentence}; only first: El; only last: pan.") == "2:1 4:1"
  expect scores("{sentence}; only at 1: El; not at 2: pan.") == "1:1 2:2 4:1"
  expect scores("{sentence}; not first: gato | come | pan.; not last: gato") == "1:1 2:2 4:1"
}

test "hints keep words from following each other" {
  phrase = "ordering: A; sentence: la casa del perro"
  expect scores("{phrase}; not after la: perro") == "0:7 1:6 2:4 4:1"
  expect scores(
    "{phrase}; only after la: casa; only after del: perro; group article: la | del; not last: article"
  ) == "0:1 4:1"
  expect scores(
    "{phrase}; group article: la | del; group noun: casa | perro; only after article: noun; not last: article"
  ) == "0:1 2:2 4:1"
}

test "an `after` hint names a word that has a colon through a group" {
  expect scores(
    "ordering: A; sentence: Ana dijo: hola; group saying: dijo:; only after saying: hola"
  ) == "0:2 1:1 3:1"
}

test "mistakes in an ordering" {
  expect mistake("{sentence}; not after El: gato")
    == "line 3: this hint rules out `gato`, which is a right answer"
  expect mistake("{sentence}; not after el: come")
    == "line 3: `el` isn't one of this exercise's words"
  expect mistake("ordering: A") == "line 1: this exercise needs a `sentence` line"
  expect mistake("{sentence}; not last: pan.")
    == "line 3: this hint rules out `pan.`, which is a right answer"
  expect mistake("{sentence}; not at {each("0", "5", "two")}: El")
    == "line 3: the place has to be a number from 1 to 4"
  expect mistake("{sentence}; reuse: yes").starts_with("line 3: `reuse` isn't known here")
}

// ---- Cutting a sentence into pieces

test "a sentence needs two pieces, even if they're the same" {
  expect mistake("ordering: A; sentence: 私は学生です{each("", "; only first: 私は")}")
    .starts_with("line 2: this sentence is just one piece")
  expect scores("ordering: A; sentence: 私は | 学生です") == "0:1 2:1"
  expect scores("ordering: A; sentence: no no") == "2:1"
}

test "a piece may have marks beside its letter, and with bars it may be anything" {
  three = each("¿Qué? «a» 2,", "猫が ２ 匹。", "Tu viens | ici | ?", "/ | – | ...")
  expect scores("ordering: A; sentence: {three}") == "0:2 1:3 3:1"
}

test "a drawn sentence has a piece for each word or is refused, whatever joins its words" {
  var rng = random.new(each(0..300))
  drawn = draw_exercise(edit rng)
  line = drawn.lines.first_where(line => line.starts_with("sentence: ")) else return
  words = line.trim_prefix("sentence: ").replace("|", "").words().list().map(word => copy word)
  joints: List<Text> = ["", ",", "、", "・", "/", "//", "->", "\u{200b}", "\u{3000}", " ", "|"]
  for joint in joints + joints.map(joint => " {joint} ") {
    text = "ordering: A\nsentence: {words.join(joint)}"
    if mistake(text) == "no mistake" {
      expect (text, quiz.read(text).exercises[0].full_marks().units) == (text, 100 * words.size)
    }
  }
}

test "between spaces, a character in Unicode is a piece just if it's a letter or a numeral" {
  for code in 0..0xe1000 {
    c = Char.of(u32(code)) else continue
    if unicode.category(c) is :unassigned | :private_use { continue }
    pieces = quiz.read("ordering: A\nsentence: uno {c} dos").exercises[0].full_marks() catch _ { 0 }

    // A few letters can't be seen, and one is an apostrophe.
    is_piece = unicode.category(c).label[0] is 'L' | 'N'
      and not unicode.is_default_ignorable(c)
      and c != '\u{2bc}'
    expect (code, pieces > 2) == (code, is_piece)
  }
}
