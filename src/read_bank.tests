import ./typed_quizzes { mistake, scores }

test "a word is reused only if the exercise permits it" {
  pair = "word bank: A; - 1 = el; - 2 = la"
  expect scores(pair) == "0:1 2:1"
  expect scores("{pair}; reuse: no") == "0:1 2:1"
  expect scores("{pair}; reuse: yes") == "0:1 1:2 2:1"
  expect mistake("{pair}; - 3 = el; words: el | la")
    == "line 4: `el` is used up. Add a copy to `words`, or write `reuse: yes`"
  expect scores("{pair}; - 3 = el; words: el | la; reuse: yes") == "0:1 1:3 2:3 3:1"
}

test "identical words are interchangeable" {
  expect scores("matching: A; - 1 = el; - 2 = el") == "2:1"
  expect scores("matching: A; - 1 = el; - 2 = la; - 3 = el") == "1:2 3:1"
  expect scores("matching: A; - 1 = el; words: el | la | el") == "0:1 1:1"
  expect scores("matching: A; - 1 = el; words: el | la | el; reuse: yes") == "0:1 1:1"
  expect scores("matching: A; - 1 = sí; - 2 = si\u{301}") == "2:1"
  expect scores("matching: A; - 1 = Sie; - 2 = sie") == "0:1 2:1"
}

// ---- Hints and groups

test "hints shrink the choices, and every hint on a blank applies" {
  bank = "word bank: A; words: rojo | roja | rojos | rojas | azul; - La casa es ___ = roja"
  groups = "group feminine: roja | rojas | azul; group plural: rojos | rojas"
  expect scores(bank) == "0:4 1:1"
  expect scores("{bank}; not: rojo | rojos") == "0:2 1:1"
  expect scores("{bank}; only: feminine; {groups}") == "0:2 1:1"
  expect scores("{bank}; only: feminine | rojo; {groups}") == "0:3 1:1"
  expect scores("{bank}; only: feminine; not: plural; {groups}") == "0:1 1:1"
}

test "a hint on one blank can give away another" {
  expect scores("matching: A; - 1 = el; not: la; - 2 = la") == "2:1"
}

test "groups that repeat other groups don't grow" {
  groups = List.filled_by(60, at => "group g{at + 1}: g{at} | g{at}").join("; ")
  expect scores("matching: A; - 1 = el; - 2 = la; only: g60; group g0: la; {groups}") == "2:1"
}

test "mistakes in a bank" {
  start = "matching: A; - 1 = el; - 2 = la"
  expect mistake("{start}; not: la") == "line 4: this hint rules out `la`, which is a right answer"
  expect mistake("{start}; only: el") == "line 4: this hint rules out `la`, which is a right answer"
  expect mistake("{start}; not: le") == "line 4: `le` isn't one of this exercise's words"
  expect mistake("{start}; words: el | lo") == "line 3: `la` isn't one of this exercise's words"
  expect mistake("{start}; group el: la") == "line 4: `el` is already a word or a group"
  expect mistake("{start}; reuse: ok") == "line 4: `reuse` must be `yes` or `no`"
  expect mistake("{start}; - 3 =") == "line 4: expected `- prompt = answer`"
  expect mistake("{start}; limit: 1%").starts_with("line 4: `limit` isn't known here")
  expect mistake("matching: A; not: el; - 1 = la")
    == "line 2: a hint goes below the blank that it's about"
  expect mistake("matching: A") == "line 1: this exercise has no `- prompt = answer` lines"
}

// ---- Several answers in a blank

const sizes = "word bank: A; words: grande | enorme | roja"

test "a blank is right with any of its answers, under every kind of score" {
  both = "{sizes}; - 1 = {each("grande | enorme", "enorme|grande", "grande ｜ enorme")}; - 2 = roja"
  expect scores(both) == "0:2 1:2 2:2"
  expect scores("{both}; score: 2 per right, 1 off per wrong") == "0:2 1:2 4:2"
  expect scores("{both}; score: 3 if all right") == "0:4 3:2"
  expect scores("{both}; score: 3 if all right, 1 if at most 1 mistake") == "0:2 1:2 3:2"
  expect scores("{both}; reuse: yes") == "0:2 1:5 2:2"
  expect scores("{sizes}; - 1 = grande | enorme | roja") == "1:3"
}

test "an answer that's listed twice counts once" {
  reuse = each("no", "yes")
  expect scores("{sizes}; reuse: {reuse}; - 1 = roja | enorme | roja") == "0:1 1:2"
  expect scores("matching: A; reuse: {reuse}; words: sí | no; - 1 = sí | si\u{301}") == "0:1 1:1"
}

test "only a bar after the = separates answers" {
  expect scores("matching: A; words: y | o | y/o | y, o; - 1 = {each("y/o", "y, o")}") == "0:3 1:1"
  expect scores("matching: A; words: y | o | e; - y | o = e") == "0:2 1:1"
  expect scores("matching: A; words: -o | -a | #5 | #; - 1 = -o | -a | #5") == "0:1 1:3"
}

test "without a `words` line, the bank has each blank's first answer" {
  expect scores("matching: A; - 1 = el | la; - 2 = la") == "1:1 2:1"
  expect scores("matching: A; - 1 = la | el; - 2 = la; - 3 = el") == "1:1 2:1 3:1"
  expect mistake("matching: A; - 1 = la | el; - 2 = la")
    == "line 2: `el` isn't one of this exercise's words"
}

test "answers are used up only if the blanks can't all be right at once" {
  either = "- 1 = grande | enorme"
  expect scores("{sizes}; {either}; - 2 = grande") == "0:1 1:4 2:1"
  expect mistake("{sizes}; {either}; - 2 = grande; - 3 = enorme")
    == "line 5: `enorme` is used up. Add a copy to `words`, or write `reuse: yes`"
  thrice = "{either}; {either}; {either}"
  expect mistake("{sizes}; {thrice}")
    == "line 5: `grande` and `enorme` are used up. Add a copy to `words`, or write `reuse: yes`"
  expect scores("{sizes} | enorme; {thrice}") == "2:9 3:3"
  expect scores("{sizes}; {thrice}; reuse: yes") == "0:1 1:6 2:12 3:8"
}

test "mistakes in a blank's answers" {
  expect mistake("{sizes}; - 1 = {each("|", "| roja", "roja |", "roja | | grande")}")
    == "line 3: there's a `|` with no word beside it"
  expect mistake("{sizes}; - 1 = roja | big; group big: grande | enorme")
    == "line 3: `big` isn't one of this exercise's words"
  answers = each("grande | enorme", "enorme | grande")
  expect mistake("{sizes}; - 1 = {answers}; {each("not: enorme", "only: grande")}")
    == "line 4: this hint rules out `enorme`, which is a right answer"
}

test "a blank with several answers can't swallow the next line, or be swallowed" {
  expect mistake("{sizes}; - 1 = grande | enorme - 2 = roja").starts_with("line 3: a blank has")
  expect mistake("{sizes} - 1 = grande | enorme; - 2 = grande").starts_with("line 2: `- 1 = grande")
}
