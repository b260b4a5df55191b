import random
import unicode
import ./drawn_exercises { draw_exercise, pick }
import ./fraction { nat }
import ./points { Points }
import ./typed_quizzes { expect_mistake_on, mistake, scores }

test "the quiz's own settings" {
  quiz = read("title: Unit 3\nlimit: 1 in 50\nmatching: A\n- dog = perro")
  expect quiz.title == "Unit 3"
  expect quiz.limit.chance.exact() == "1/50"
  expect mistake("") == "the quiz has no exercises"
  expect mistake("limit: 5; matching: A; - a = b").starts_with("line 1: the limit must be")
  expect mistake("matchng: A; - a = b").starts_with("line 1: `matchng` isn't known here")
  expect mistake("title: A; limt: 1%; matching: A; - a = b")
    .starts_with("line 2: `limt` isn't known")
  expect read([0xf1]) fails Mistake { line: none, .. }
}

test "a word is reused only if the exercise permits it" {
  pair = "word bank: A; - 1 = el; - 2 = la"
  expect scores(pair) == "0:1 2:1"
  expect scores("{pair}; reuse: no") == "0:1 2:1"
  expect scores("{pair}; reuse: yes") == "0:1 1:2 2:1"
  expect mistake("{pair}; - 3 = el; words: el | la")
    == "line 4: `el` is used up. Add a copy to `words`, or write `reuse: yes`"
  expect scores("{pair}; - 3 = el; words: el | la; reuse: yes") == "0:1 1:3 2:3 3:1"
}

test "identical words are interchangeable" {
  expect scores("matching: A; - 1 = el; - 2 = el") == "2:1"
  expect scores("matching: A; - 1 = el; - 2 = la; - 3 = el") == "1:2 3:1"
  expect scores("matching: A; - 1 = el; words: el | la | el") == "0:1 1:1"
  expect scores("matching: A; - 1 = el; words: el | la | el; reuse: yes") == "0:1 1:1"
  expect scores("matching: A; - 1 = sí; - 2 = si\u{301}") == "2:1"
  expect scores("matching: A; - 1 = Sie; - 2 = sie") == "0:1 2:1"
}

test "an invisible mark from pasted text doesn't make a different word" {
  mark = each("\u{ad}", "\u{200b}", "\u{2060}", "\u{feff}", "\u{200f}", "\u{202c}", "\u{2069}")
  expect scores("matching: A; - 1 = niño; - 2 = {mark} ni{mark}n{mark}\u{303}o{mark}") == "2:1"
}

test "nor does an emoji's variation selector, or an invisible filler" {
  expect scores("matching: A; - 1 = \u{2764}; - 2 = \u{2764}\u{fe0f}") == "2:1"
  expect scores("matching: A; - 1 = el; - 2 = el\u{3164}") == "2:1"
}

test "a control character in an exercise is pointed out" {
  expect mistake("matching: A; - 1 = el; - 2 = el\u{1a}")
    == "line 3: this line has the control character U+001A in it. Type it again"
}

// These change how their neighbors look: joiners, Mongolian and Han variants, and a flag's tags.
const shaping: List<(Int, Int)> = [
  (0x200c, 0x200d),
  (0x180b, 0x180f),
  (0xe0100, 0xe01ef),
  (0xe0020, 0xe007f),
]

test "no character in Unicode that can't be seen makes a second word unnoticed" {
  for code in 0..0xe1000 {
    c = Char.of(u32(code)) else continue
    if not unicode.is_default_ignorable(c) and unicode.category(c) != :control { continue }
    quiz = "matching: A; - 1 = el; - 2 = el{c}"
    if shaping.any(((first, last)) => first <= code <= last) {
      expect (code, scores(quiz)) == (code, "0:1 2:1")
    } else if unicode.is_default_ignorable(c) or c.is_space() {
      expect (code, scores(quiz)) == (code, "2:1")
    } else {
      expect (code, mistake(quiz).cut(':').0) == (code, "line 3")
    }
  }
}

test "a word is the same with either apostrophe or hyphen, or with a ligature" {
  expect scores("matching: A; - 1 = l'eau; - 2 = l’eau") == "2:1"
  expect scores("matching: A; - 1 = peut-être; - 2 = peut\u{2011}être") == "2:1"
  expect scores("matching: A; - 1 = fin; - 2 = \u{fb01}n") == "2:1"
}

test "a Japanese keyboard's bar separates items" {
  expect scores("ordering: A; sentence: 私は｜猫が｜好きです") == "0:2 1:3 3:1"
}

test "a zero-width non-joiner is part of a word's spelling" {
  expect scores("matching: A; - 1 = نامه\u{200c}ای; - 2 = نامهای") == "0:1 2:1"
}

test "no blank is lost, however its line ends" {
  end = each("\r\n", "\r", "\u{b}", "\u{c}", "\u{85}", "\u{2028}", "\u{2029}")
  expect scores("matching: A; - 1 = el{end}- 2 = la; # A comment{end}- 3 = lo") == "0:2 1:3 3:1"
  expect mistake("matching: A{end}- 1 = el{end}- 2 =") == "line 3: expected `- prompt = answer`"
}

test "two blanks on one line are pointed out" {
  expect mistake("matching: A; - 1 = el - 2 = la; - 3 = lo")
    == "line 2: a blank has just one `=`. Give each blank its own line, "
      + "and separate its answers with bars (`|`)"
}

test "a hint, a limit or a comment at the end of another line is pointed out" {
  expect mistake("matching: A; - 1 = el not: la; - 2 = la")
    == "line 2: `not: la` looks like a line of its own. Move it down, or reword this line"
  expect mistake("title: A limit: 1%; matching: B; - 1 = el").starts_with("line 1: `limit: 1%`")
  expect mistake("ordering: A; sentence: El gato come # easy").starts_with("line 2: `# easy` looks")
}

test "text that only looks like a second line is kept" {
  expect scores("selection: Which is right: ser or estar?; right: ser; wrong: estar") == "0:2 1:1"
  expect scores("matching: Shopping words: fruit #2; - 5 - 2 = tres; - Calle # 5 = #") == "0:1 2:1"
  expect scores("matching: A; - Say this, not: that = sí - claro; - ending = -o") == "0:1 2:1"
  expect scores("ordering: A; sentence: Vivo | en el | #5") == "0:2 1:3 3:1"
}

test "the message names the cut at a space, though a hyphen before it could start a blank" {
  expect mistake("matching: A; words: oui | non | peut-être - no = non; - yes = oui")
    .starts_with("line 2: `- no = non` looks")
}

test "what the README says gets past is read as it's written" {
  expect scores("ordering: A; sentence: El gato come.#easy") == "0:2 1:3 3:1"
  expect scores("selection: A; right: pera; wrong: mesa | silla chose: 1") == "0:6 1:1"
  expect scores("matching: A; - 1 = el; - 2 = la; # check thisreuse: yes") == "0:1 2:1"
  thrice = read("ordering: A\nsentence: El gato come only first: El only last: come")
  expect thrice.exercises[0].full_marks() == 9
}

test "hints shrink the choices, and every hint on a blank applies" {
  bank = "word bank: A; words: rojo | roja | rojos | rojas | azul; - La casa es ___ = roja"
  groups = "group feminine: roja | rojas | azul; group plural: rojos | rojas"
  expect scores(bank) == "0:4 1:1"
  expect scores("{bank}; not: rojo | rojos") == "0:2 1:1"
  expect scores("{bank}; only: feminine; {groups}") == "0:2 1:1"
  expect scores("{bank}; only: feminine | rojo; {groups}") == "0:3 1:1"
  expect scores("{bank}; only: feminine; not: plural; {groups}") == "0:1 1:1"
}

test "a hint on one blank can give away another" {
  expect scores("matching: A; - 1 = el; not: la; - 2 = la") == "2:1"
}

test "mistakes in a bank" {
  start = "matching: A; - 1 = el; - 2 = la"
  expect mistake("{start}; not: la") == "line 4: this hint rules out `la`, which is a right answer"
  expect mistake("{start}; only: el") == "line 4: this hint rules out `la`, which is a right answer"
  expect mistake("{start}; not: le") == "line 4: `le` isn't one of this exercise's words"
  expect mistake("{start}; words: el | lo") == "line 3: `la` isn't one of this exercise's words"
  expect mistake("{start}; group el: la") == "line 4: `el` is already a word or a group"
  expect mistake("{start}; reuse: ok") == "line 4: `reuse` must be `yes` or `no`"
  expect mistake("{start}; - 3 =") == "line 4: expected `- prompt = answer`"
  expect mistake("{start}; limit: 1%").starts_with("line 4: `limit` isn't known here")
  expect mistake("matching: A; not: el; - 1 = la")
    == "line 2: a hint goes below the blank that it's about"
  expect mistake("matching: A") == "line 1: this exercise has no `- prompt = answer` lines"
}

const sizes = "word bank: A; words: grande | enorme | roja"

test "a blank is right with any of its answers, under every kind of score" {
  both = "{sizes}; - 1 = {each("grande | enorme", "enorme|grande", "grande ｜ enorme")}; - 2 = roja"
  expect scores(both) == "0:2 1:2 2:2"
  expect scores("{both}; score: 2 per right, 1 off per wrong") == "0:2 1:2 4:2"
  expect scores("{both}; score: 3 if all right") == "0:4 3:2"
  expect scores("{both}; score: 3 if all right, 1 if at most 1 mistake") == "0:2 1:2 3:2"
  expect scores("{both}; reuse: yes") == "0:2 1:5 2:2"
  expect scores("{sizes}; - 1 = grande | enorme | roja") == "1:3"
}

test "an answer that's listed twice counts once" {
  reuse = each("no", "yes")
  expect scores("{sizes}; reuse: {reuse}; - 1 = roja | enorme | roja") == "0:1 1:2"
  expect scores("matching: A; reuse: {reuse}; words: sí | no; - 1 = sí | si\u{301}") == "0:1 1:1"
}

test "only a bar after the = separates answers" {
  expect scores("matching: A; words: y | o | y/o | y, o; - 1 = {each("y/o", "y, o")}") == "0:3 1:1"
  expect scores("matching: A; words: y | o | e; - y | o = e") == "0:2 1:1"
  expect scores("matching: A; words: -o | -a | #5 | #; - 1 = -o | -a | #5") == "0:1 1:3"
}

test "other lines may have any number of =" {
  expect scores("matching: 1 = 1 = 1; words: a | = | b = c = d; - 1 = a; not: =") == "0:1 1:1"
  expect scores("selection: A; right: 1 + 1 = 2; wrong: 1 = 2 = 3") == "0:2 1:1"
  expect scores("ordering: A; sentence: a | = | b = c") == "0:2 1:3 3:1"
}

test "without a `words` line, the bank has each blank's first answer" {
  expect scores("matching: A; - 1 = el | la; - 2 = la") == "1:1 2:1"
  expect scores("matching: A; - 1 = la | el; - 2 = la; - 3 = el") == "1:1 2:1 3:1"
  expect mistake("matching: A; - 1 = la | el; - 2 = la")
    == "line 2: `el` isn't one of this exercise's words"
}

test "answers are used up only if the blanks can't all be right at once" {
  either = "- 1 = grande | enorme"
  expect scores("{sizes}; {either}; - 2 = grande") == "0:1 1:4 2:1"
  expect mistake("{sizes}; {either}; - 2 = grande; - 3 = enorme")
    == "line 5: `enorme` is used up. Add a copy to `words`, or write `reuse: yes`"
  thrice = "{either}; {either}; {either}"
  expect mistake("{sizes}; {thrice}")
    == "line 5: `grande` and `enorme` are used up. Add a copy to `words`, or write `reuse: yes`"
  expect scores("{sizes} | enorme; {thrice}") == "2:9 3:3"
  expect scores("{sizes}; {thrice}; reuse: yes") == "0:1 1:6 2:12 3:8"
}

test "mistakes in a blank's answers" {
  expect mistake("{sizes}; - 1 = {each("|", "| roja", "roja |", "roja | | grande")}")
    == "line 3: there's a `|` with no word beside it"
  expect mistake("{sizes}; - 1 = roja | big; group big: grande | enorme")
    == "line 3: `big` isn't one of this exercise's words"
  answers = each("grande | enorme", "enorme | grande")
  expect mistake("{sizes}; - 1 = {answers}; {each("not: enorme", "only: grande")}")
    == "line 4: this hint rules out `enorme`, which is a right answer"
}

test "a blank with several answers can't swallow the next line, or be swallowed" {
  expect mistake("{sizes}; - 1 = grande | enorme - 2 = roja").starts_with("line 3: a blank has")
  expect mistake("{sizes} - 1 = grande | enorme; - 2 = grande").starts_with("line 2: `- 1 = grande")
}

const fruit = "selection: Fruit; right: pera | uva; wrong: mesa | silla | gato"

test "a selection has at least one tick, unless the student is told how many" {
  expect scores(fruit) == "0:25 1:5 2:1"
  expect scores("{fruit}; choose: 2") == "0:9 2:1"
  expect scores("{fruit}; choose: 2; score: 1 per right") == "0:3 1:6 2:1"
  expect scores("{fruit}; choose: 0 to 2; score: 1 if all right") == "0:15 1:1"
  expect scores("{fruit}; score: 2 if all right, 1 if at most 1 mistake") == "0:25 1:5 2:1"
}

test "hints take options out of a selection" {
  expect scores("{fruit}; choose: 2; not: gato") == "0:5 2:1"
  expect scores("{fruit}; choose: 2; only: pera | uva") == "2:1"
}

test "mistakes in a selection" {
  expect mistake("selection: A; right: a") == "line 1: this exercise needs a `wrong` line"
  expect mistake("selection: A; right: a; wrong: b | a") == "line 1: `a` is an option twice"
  expect mistake("{fruit}; not: uva")
    == "line 4: this hint rules out `uva`, which is a right answer"
  expect mistake("{fruit}; choose: two").starts_with("line 4: expected a number")
  expect mistake("{fruit}; choose: {each("1", "3", "3 to 1", "1 to 6", "-1 to 2")}")
    .starts_with("line 4: this has to allow")
}

test "a comma is a mistake if neither list of options has a bar" {
  comma = each(",", ", ", "，", "、")
  expect mistake("selection: A; right: a{comma}b; wrong: c").starts_with("line 2: a comma")
  expect mistake("selection: A; right: a; wrong: b{comma}c").starts_with("line 3: a comma")

  // It's the cause of these other mistakes, and a bar in a hint doesn't excuse it.
  expect mistake("selection: A; right: a{comma}b; wrong: c; {each("choose: 2", "only: a | b")}")
    .starts_with("line 2: a comma")
}

test "an option may have a comma once either list has a bar" {
  start = "selection: Accepting, politely; choose: 1"
  expect scores("{start}; right: Sí, claro |; wrong: No, gracias") == "0:1 1:1"
  expect scores("{start}; right: Sí, claro; wrong: No, gracias｜") == "0:1 1:1"
  expect scores("{start}; right: Sí, claro; wrong: Nunca | No, gracias") == "0:2 1:1"
}

test "only a list of options may end with a bar, and only with one" {
  expect scores("selection: A; right: pera | uva |; wrong: mesa | silla | gato|") == scores(fruit)
  empty = "there's a `|` with no word beside it"
  expect mistake("selection: A; right: {each("|", "a ||", "a | |", "| a", "a | | b |")}; wrong: c")
    == "line 2: {empty}"
  expect mistake("{fruit}; not: gato |") == "line 4: {empty}"
  expect mistake("matching: A; - 1 = a; words: a | b |") == "line 3: {empty}"
}

test "after a bar, an option may start with #, but a comment or another line is pointed out" {
  expect scores("selection: A; right: @; wrong: & | {each("#5 | $", "# | $", "$ | #")}; choose: 1")
    == "0:3 1:1"
  rest = each("# check this", "choose: 1")
  expect mistake("selection: A; right: a; wrong: b, c | {rest}")
    .starts_with("line 3: `{rest}` looks")
}

test "a bar in a comment doesn't make options of it" {
  expect mistake("selection: A; right: a, b; wrong: c # or d | e").starts_with("line 3: `# or d")
}

const sentence = "ordering: A; sentence: El gato come pan."

test "a sentence gets credit for each piece in its place" {
  expect scores(sentence) == "0:9 1:8 2:6 4:1"
  expect scores("{sentence}; score: 2 if all right") == "0:23 2:1"
  expect scores("ordering: A; sentence: El gato | come | pan.") == "0:2 1:3 3:1"
  expect scores("ordering: A; sentence: paso a paso") == "1:2 3:1"
}

test "hints keep words out of places" {
  expect scores("{sentence}; only first: El; only last: pan.") == "2:1 4:1"
  expect scores("{sentence}; only at 1: El; not at 2: pan.") == "1:1 2:2 4:1"
  expect scores("{sentence}; not first: gato | come | pan.; not last: gato") == "1:1 2:2 4:1"
}

test "hints keep words from following each other" {
  phrase = "ordering: A; sentence: la casa del perro"
  expect scores("{phrase}; not after la: perro") == "0:7 1:6 2:4 4:1"
  expect scores(
    "{phrase}; only after la: casa; only after del: perro; group article: la | del; not last: article"
  ) == "0:1 4:1"
  expect scores(
    "{phrase}; group article: la | del; group noun: casa | perro; only after article: noun; not last: article"
  ) == "0:1 2:2 4:1"
}

test "an `after` hint names a word that has a colon through a group" {
  expect scores(
    "ordering: A; sentence: Ana dijo: hola; group saying: dijo:; only after saying: hola"
  ) == "0:2 1:1 3:1"
}

test "a sentence needs two pieces, even if they're the same" {
  expect mistake("ordering: A; sentence: 私は学生です{each("", "; only first: 私は")}")
    .starts_with("line 2: this sentence is just one piece")
  expect scores("ordering: A; sentence: 私は | 学生です") == "0:1 2:1"
  expect scores("ordering: A; sentence: no no") == "2:1"
}

test "a comment or another line doesn't give a sentence more pieces" {
  rest = each("# easy", "score: 2 if all right")
  expect mistake("ordering: A; sentence: 私は学生です {rest}").starts_with("line 2: `{rest}` looks")
}

test "mistakes in an ordering" {
  expect mistake("{sentence}; not after El: gato")
    == "line 3: this hint rules out `gato`, which is a right answer"
  expect mistake("{sentence}; not after el: come")
    == "line 3: `el` isn't one of this exercise's words"
  expect mistake("ordering: A") == "line 1: this exercise needs a `sentence` line"
  expect mistake("{sentence}; not last: pan.")
    == "line 3: this hint rules out `pan.`, which is a right answer"
  expect mistake("{sentence}; not at {each("0", "5", "two")}: El")
    == "line 3: the place has to be a number from 1 to 4"
  expect mistake("{sentence}; reuse: yes").starts_with("line 3: `reuse` isn't known here")
}

fn check_drawn_exercise(seed: Int) {
  var rng = random.new(seed)
  drawn = draw_exercise(edit rng)
  text = (["{drawn.heading}: A"] + drawn.lines).join("\n")
  exercise = read(text).exercises[0]
  by_hand = Map.of(
    Set.of(drawn.scores).keys(),
    score => (Points.units(score), nat(drawn.scores.count(other => other == score))),
  )

  // The text is on both sides so that a failure shows it.
  expect (text, exercise.scores().ways, exercise.full_marks().units)
    == (text, by_hand, drawn.full_marks)
}

test "a drawn exercise scores what writing out every sheet does" (seed: Int) {
  check_drawn_exercise(seed)
}

// Generated seeds lean toward the same few numbers.
test "so do five hundred different ones" { check_drawn_exercise(each(0..500)) }

test "under any limit, a drawn exercise is counted in full or refused, and a higher one never hurts" {
  var rng = random.new(each(0..200))
  drawn = draw_exercise(edit rng)
  exercise = read((["title: A", "{drawn.heading}: A"] + drawn.lines).join("\n")).exercises[0]
  expect exercise.scores(steps: 0) fails Mistake { line: 2, .. }

  var was_counted = false
  for doublings in 0..24 {
    counted = exercise.scores(steps: 1 << doublings) catch Mistake(_) {
      expect not was_counted
      continue
    }

    expect counted.ways == exercise.scores().ways
    was_counted = true
  }

  expect was_counted
}

test "groups that repeat other groups don't grow" {
  groups = List.filled_by(60, at => "group g{at + 1}: g{at} | g{at}").join("; ")
  expect scores("matching: A; - 1 = el; - 2 = la; only: g60; group g0: la; {groups}") == "2:1"
}

test "a bad hint, a repeated setting or a misspelled key is pointed out, in any drawn exercise" {
  var rng = random.new(each(0..300))
  drawn = draw_exercise(edit rng)
  lines = ["{drawn.heading}: A"] + drawn.lines
  settings = drawn.lines.filter(line => not ["-", "only", "not"].any(key => line.starts_with(key)))
  for bad in drawn.bad_hints + settings + drawn.lines.map(line => "x{line}") {
    text = (lines + [bad]).join("\n")
    expect (text, mistake(text).cut(':').0) == (text, "line {lines.size + 1}")
  }
}

test "commas in place of bars never change the numbers of a drawn bank or selection unnoticed" {
  var rng = random.new(each(0..300))
  drawn = draw_exercise(edit rng)
  if drawn.heading == "ordering" { return }
  lines = ["{drawn.heading}: A"] + drawn.lines
  meant = scores(lines.join("\n"))
  for comma in [", ", ",", "，", "、"] {
    for keys in ["right wrong", "words", "only not", "group", "right wrong words only not group"] {
      text = lines.map(line => with_commas(line, keys, comma)).join("\n")
      if mistake(text) == "no mistake" { expect (text, scores(text)) == (text, meant) }
    }
  }
}

test "a drawn sentence has a piece for each word or is refused, whatever joins its words" {
  var rng = random.new(each(0..300))
  drawn = draw_exercise(edit rng)
  line = drawn.lines.first_where(line => line.starts_with("sentence: ")) else return
  words = line.trim_prefix("sentence: ").replace("|", "").words().list().map(word => copy word)
  joints: List<Text> = ["", ",", "、", "・", "/", "//", "->", "\u{200b}", "\u{3000}", " ", "|"]
  for joint in joints + joints.map(joint => " {joint} ") {
    text = "ordering: A\nsentence: {words.join(joint)}"
    if mistake(text) == "no mistake" {
      expect (text, read(text).exercises[0].full_marks().units) == (text, 100 * words.size)
    }
  }
}

test "between spaces, a character in Unicode is a piece just if it's a letter or a numeral" {
  for code in 0..0xe1000 {
    c = Char.of(u32(code)) else continue
    if unicode.category(c) is :unassigned | :private_use { continue }
    pieces = read("ordering: A\nsentence: uno {c} dos").exercises[0].full_marks() catch _ { 0 }

    // A few letters can't be seen, and one is an apostrophe.
    is_piece = unicode.category(c).label[0] is 'L' | 'N'
      and not unicode.is_default_ignorable(c)
      and c != '\u{2bc}'
    expect (code, pieces > 2) == (code, is_piece)
  }
}

test "a piece may have marks beside its letter, and with bars it may be anything" {
  three = each("¿Qué? «a» 2,", "猫が ２ 匹。", "Tu viens | ici | ?", "/ | – | ...")
  expect scores("ordering: A; sentence: {three}") == "0:2 1:3 3:1"
}

// Retypes the line's list with no bars, if it starts with one of the keys.
fn with_commas(line: Str, keys: Str, comma: Str) -> Text {
  if not keys.words().any(key => line.starts_with(key)) { return line }
  line.trim_suffix(" |").replace(" | ", comma)
}

// The lines of a quiz with its settings and two exercises.
fn draw_lines(seed: Int) -> List<Text> {
  var rng = random.new(seed), lines: List<Text> = ["title: A", "limit: 1%"]
  rng.shuffle(edit lines)
  for _ in 0..2 {
    drawn = draw_exercise(edit rng)
    lines.push("{drawn.heading}: Part")
    lines.extend(drawn.lines)
  }

  lines
}

test "one more = anywhere in a drawn blank is pointed out" {
  lines = draw_lines(each(0..100))
  for at, line in lines {
    if not line.starts_with("-") { continue }
    for (place, _) in unicode.char_indices(line) {
      var damaged = copy lines
      damaged[at].insert(if place == 0 { line.size } else { place }, "=")
      expect_mistake_on(at + 1, damaged)
    }
  }
}

// What may be left between two lines that were typed as one.
const seams: List<Str> = [" ", "", "|", " |", "| ", " | "]

test "any line break that's left out of a drawn quiz is pointed out" {
  lines = draw_lines(each(0..150))
  seam = each(seams)
  for at in 1..lines.size {
    var joined = copy lines
    second = joined.remove(at)
    joined[at - 1] += "{seam}{second}"
    expect_mistake_on(at, joined)
  }
}

test "so is a comment at the end of any line but a title" {
  lines = draw_lines(each(0..150))
  seam = each(seams)
  for at, line in lines {
    var noted = copy lines
    noted[at] += "{seam}# check this"
    if line == "title: A" or line.ends_with(": Part") {
      expect mistake(noted.join("\n")) == "no mistake"
    } else {
      expect_mistake_on(at + 1, noted)
    }
  }
}

// README.md's rule, the slow way: put a line break at each place in the line, and read the file.
fn makes_sense_as_two(lines: [Text], at: Int) -> Bool {
  line = lines[at]
  is_title = outline.read_line(1, line).is_title()
  for (cut, _) in unicode.char_indices(line) {
    (first, second) = (line[..cut], line[cut..])
    if first.is_empty() or second.starts_with(" ") { continue }
    if second.starts_with("#") {
      is_set_apart = first.ends_with(" ") and not first.ends_with("| ")
      if is_title or not (is_set_apart or (second.starts_with("# ") and not second.has('|'))) {
        continue
      }
    }

    for kept in [first, first.trim().trim_suffix("|")] {
      text = (lines[..at] + ["{kept}\n{second}"] + lines[at + 1..]).join("\n")
      if is_valid_but_for_bars(outline.read(text) catch Mistake(_) { continue }) { return true }
    }
  }

  false
}

test "a line with odd endings is taken for two just if some cut makes sense of it" {
  seed = each(0..300)
  lines = draw_lines(seed)
  for variant in 0..10 { check_odd_endings(lines, seed * 10 + variant) }
}

fn check_odd_endings(drawn: [Text], seed: Int) {
  var rng = random.new(seed), lines = copy drawn
  scraps: List<Text> = [
    "#", "#5", "-", "-o", "=", ":", "k", "é", "el", "la", "not", "not :", "only: el", "group g:",
    "not after el:", "only last:", "reuse: yes", "choose : 1", "score: 1 per right", "limit: 2%",
  ]
  at = rng.below(lines.size)
  for _ in 0..rng.between(1, 3) {
    ending = if rng.below(4) == 0 { pick(edit rng, lines) } else { pick(edit rng, scraps) }
    lines[at] += pick(edit rng, seams) + ending
  }

  text = lines.join("\n")
  _ = outline.read(text) catch Mistake(_) { return }  // A blank with a second `=` is never cut.
  found = mistake(text)
  is_taken_for_two = found.starts_with("line {at + 1}:") and found.contains("a line of its own")
  expect (text, is_taken_for_two) == (text, makes_sense_as_two(lines, at))
}
