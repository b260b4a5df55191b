// What the command says about a mistake in a quiz.
import server/scenarios
import ./command_helpers { expect_mistake }

// ---- In a blank

test "a second answer doesn't join the bank" with scenarios {
  text = """
    matching: Things
      - the car = el coche | el auto
      - the house = la casa
    """
  expect_mistake(text, "line 2: `el auto` isn't one of this exercise's words")
}

test "the blank that makes full marks impossible is named" with scenarios {
  text = """
    word bank: Sizes
      words: grande | enorme | roja
      - El elefante es ___. = grande | enorme
      - La ballena es ___. = grande | enorme
      - El mar es ___. = grande
    """
  expect_mistake(text, "line 5: `grande` is used up. Add a copy to `words`, or write `reuse: yes`")
}

test "a hint can't rule out a second answer" with scenarios {
  text = """
    word bank: Adjectives
      words: rojo | grande | roja
      group masculine: rojo
      - El coche es ___. = rojo | grande
        only: masculine
    """
  expect_mistake(text, "line 5: this hint rules out `grande`, which is a right answer")
}

test "an answer can't be empty" with scenarios {
  text = """
    word bank: Adjectives
      words: grande | enorme | roja
      - El elefante es ___. = grande | | enorme
    """
  expect_mistake(text, "line 3: there's a `|` with no word beside it")
}

const second_equals = "a blank has just one `=`. Give each blank its own line, and separate its "
  + "answers with bars (`|`)"

test "a second = in a blank is pointed out" with scenarios {
  blank = each(
    "El elefante es ___. = grande = enorme",
    "big = grande, huge = enorme",
    "1 = grande | enorme - 2 = enorme",
  )
  text = """
    word bank: Adjectives
      words: grande | enorme | roja | azul | frío
      - La sangre es ___. = roja
      - {blank}
    """
  expect_mistake(text, "line 4: {second_equals}")
}

test "a second = is pointed out before a mistake above it" with scenarios {
  text = """
    matching: Pets
      - cat = gato
        not: pero
      - dog = perro

    matching: Farm
      - cow = vaca = res
    """
  expect_mistake(text, "line 7: {second_equals}")
}

// ---- In a sentence or a list of options

test "a sentence that wasn't cut is pointed out" with scenarios {
  expect_mistake(
    "ordering: Introductions\nsentence: 私は学生です\n",
    "line 2: this sentence is just one piece, so every guess would be right. "
      + "Separate the pieces by `|`",
  )
}

test "a slash, a dash or a question mark isn't a piece of a sentence" with scenarios {
  (sentence, piece) =
    each(("El gato / come / pan", "/"), ("El gato – come", "–"), ("Tu viens ici\u{a0}?", "?"))
  expect_mistake(
    "ordering: Cat\n  sentence: {sentence}\n",
    "line 2: `{piece}` has no letter or digit in it. Separate the pieces with bars (`|`)",
  )
}

test "options that are separated by commas are pointed out" with scenarios {
  expect_mistake(
    "selection: Fruits\nright: manzana, pera\nwrong: mesa, silla, libro\n",
    "line 2: a comma doesn't separate options. Separate them by `|`, "
      + "or end the line with `|` if it's one option",
  )
}

// ---- Two lines typed as one

fn expect_run_on(text: Str, number: Int, rest: Str) {
  advice = "looks like a line of its own. Move it down, or reword this line"
  expect_mistake(text, "line {number}: `{rest}` {advice}")
}

test "a line can't swallow the next with no space between them" with scenarios {
  fruit = "selection: Fruit\nright: manzana\nwrong: mesa | silla | casa | perrochoose: 1\n"
  expect_run_on(fruit, 3, "choose: 1")
  expect_run_on("ordering: Cat\n  sentence: El gato come.# easy\n", 2, "# easy")
  limited = "title: Quiz 3limit: 1%\n\nordering: Cat\n  sentence: El gato come pan\n"
  expect_run_on(limited, 1, "limit: 1%")
}

test "nor with a bar between them" with scenarios {
  articles = """
    word bank: Articles
      words: el | la | los | las | reuse: yes
      - gato = el
      - casa = la
    """
  expect_run_on(articles, 2, "reuse: yes")
  expect_run_on("ordering: Cat\n  sentence: El | gato | come | # easy\n", 2, "# easy")
}
