# What Guessing Would Score

Could a student pass your language quiz without knowing the words? This command counts every
sensible guess at matching exercises, word banks, sentence ordering and multiple selections, leaving
out the answers that gender or plural endings give away as wrong. It prints the chance of each score,
the lowest pass mark that guessing rarely reaches, and the most guessable exercises.

    stet build
    tmp/main examples/market.quiz
    tmp/main examples/market.quiz --limit '1 in 1000' --exact
    tmp/main examples/market.quiz --habits

`--limit` overrides the quiz's own limit, and `--exact` prints fractions in place of rounded
percentages. `--habits` also finds a pass mark that's safe from [guessing habits](#guessing-habits).
With no file, it reads standard input. It exits with 0 after a report, even if no pass mark will do,
1 for a mistake in the quiz, an exercise that's too large or too many habits, 2 for a bad option or an
unreadable file, and 3 if it couldn't print.

## Writing a quiz
A quiz is a UTF-8 text file, such as [examples/market.quiz](examples/market.quiz) or this:

    title: Colors
    limit: 10%

    word bank: Endings
      words: rojo | negro | roja | blanca | negra
      group feminine: roja | blanca | negra
      - La nieve es ___. = blanca
        only: feminine
      - La sangre es ___. = roja
        only: feminine
      - El carbón es ___. = negro
        not: feminine

Its report ends:

    Suggested pass mark: 3 of 3
    The chance of guessing that or more is 8.33%, and your limit is 10%.

    Most guessable first   Share    Average  Full marks  Guesses
    1. Endings            38.89%  1.17 of 3       8.33%       12

*Share* is how much of an exercise's points a guess gets on average, and *Full marks* is the chance
of guessing them all. The report also warns of any selection in which a student may tick every
sensible option, and gets full marks for it.

`title` and `limit` are optional, and go first. The limit is how often guessing may pass, as `5%`
(the default) or `1 in 20`. Each exercise starts with its kind and a title. Indenting is optional,
`|` separates the items of a list, and a line that starts with `#` is a comment. A comment can't go
at the end of another line.

| Exercise | Line | Meaning |
|-|-|-|
| `matching:` or `word bank:` | `- prompt = answer` | A blank. |
| | `- prompt = answer \| answer` | A blank with [several right answers](#several-right-answers). |
| | `words: a \| a \| b` | The whole bank, with any spare words and copies. Without it, the bank has one word for each blank: its first answer. |
| | `reuse: yes` | Any word may be used any number of times. |
| `ordering:` | `sentence: El gato come` | The right order. It's cut at each `\|`, or at spaces if it has none, and needs at least two pieces. |
| `selection:` | `right: a \| b` and `wrong: c \| d` | The options. Either list may end with a `\|`, which adds no option. |
| | `choose: 2` or `choose: 1 to 3` | How many to tick. Without it, at least one. |

In a sentence without bars, a piece with no letter or digit, of any script, is a mistake. That covers
the slashes of `El gato / come / pan`, a dash, and the `?` of `Tu viens ici ?`. With bars, any piece is
allowed, as in `sentence: Tu viens | ici | ?`.

A comma doesn't separate options. If neither `right` nor `wrong` has a `|`, a comma in either (`,`,
`，` or `、`) is a mistake. For one option that has a comma, end its line with a bar, as in
`right: Sí, claro |`. Commas aren't questioned once either list has a bar, so `right: a, b` beside
`wrong: c | d` is one right option.

### Several right answers
In a matching or a word bank, list all the words that you accept in a blank, with bars:

    word bank: Adjectives
      words: grande | enorme | roja | azul | frío
      - El elefante es ___. = grande | enorme
      - La sangre es ___. = roja

The blank is right if it holds any one of them, and they all earn the same. So a guess gets both of
these blanks right 10% of the time, where it would be 5% with `grande` alone.

Only a bar separates answers, so `él/ella` and `sí, claro` are each one. Every answer has to be one of
the exercise's words, and no hint may rule one out. Without a `words` line, only each blank's first
answer goes in the bank. Blanks may share answers, but without `reuse: yes` the bank needs enough
words for all the blanks to be right at once.

A blank with more than one `=` is a mistake, even if one is meant as part of the prompt. Other lines may
have any number.

### Two lines typed as one
**A line is a mistake if it would make sense as two,** cut anywhere, ignoring a bar just before the cut.
So `title: Quiz 3limit: 1%` is one, and so are `words: el | la | reuse: yes` and
`sentence: El gato come.# easy`. It makes sense as two if the exercise, or the quiz's settings, would
then have no mistake, other than a sentence or options that lack their bars. A line that only looks like
two is fine, such as `selection: Which is right: a or b?` above a `right` line.

A `#` after a space starts a comment. After a bar, or with no space before it, it only does if a space
follows it and no bar comes later, so `words: do | do# | re | #5` has four words. In a title, `#` is
always text.

Nothing further is guessed, so these can get past, and be counted as words, a prompt or a title:
- Three lines typed as one, as in `sentence: El gato come only first: El only last: come`.
- A second line that has a mistake of its own, as in `wrong: mesa | silla chose: 1`.
- A comment that the rule for `#` takes for text, as in `sentence: El gato come.#easy`.

A line that's typed at the end of a comment gets past too, and is skipped with it.

### Which words are the same
Two words are the same only if they differ in nothing but these:

| Spelling | Counts as the same |
|-|-|
| Apostrophes | `'`, `’`, `‘`, `ʼ`, `´` and `` ` `` |
| Hyphens | `-`, Unicode's hyphen (U+2010) and its non-breaking one (U+2011), but no dash |
| Ligatures | `ﬀ`, `ﬁ`, `ﬂ`, `ﬃ`, `ﬄ`, `ﬅ`, `ﬆ`, `ĳ` and `Ĳ`, and their letters: `ff`, `fi`, `fl`, `ffi`, `ffl`, `st`, `st`, `ij` and `IJ` |
| Accents | `é` as one character or as `e` and an accent, and whatever else Unicode calls canonically equivalent |
| Spaces | One space, and any run of spaces, tabs, no-break spaces or wide ones |
| Invisible characters | A word with or without zero-width spaces, soft hyphens, direction marks and the like. But the zero-width joiner and non-joiner, the selectors of Mongolian and Han forms, and the tags in a flag count as spelling. |

Nothing else is merged. So `El` isn't `el`, `pan.` isn't `pan`, `cœur` isn't `coeur`, and `și` isn't
`şi`. The wide bar `｜` separates items as `|` does.

### Hints
`only` keeps just the words that it lists, and `not` rules them out. Every hint applies, so
`only: feminine` with `only: plural` leaves the words that are both. A line such as
`group feminine: roja | negra` names some words for that exercise's hints.

| In | Write | About |
|-|-|-|
| a matching or a word bank | `only: …`, `not: …` | the blank above |
| an ordering | `only first: …`, `not last: …`, `only at 3: …` and so on | that place |
| an ordering | `only after la: …`, `not after la: …` | what comes straight after that word or group, unless it's last |
| a selection | `only: …`, `not: …` | the options |

An `after` hint doesn't stop its word from going last. For an article, add `not last: la` too.

A line's name ends at its first colon. So to say what comes after a word that has a colon, put that
word in a group:

    ordering: Reported speech
      sentence: Ana dijo: hola
      group saying: dijo:
      only after saying: hola

### Partial credit
| Line | Meaning |
|-|-|
| `score: 1 per right` | For each right blank, piece in its right place, or right tick. This is the default, except in a selection. |
| `score: 1 per right, 1 off per wrong` | The same, less a penalty for each wrong blank, piece or tick. This is a selection's default. |
| `score: 3 if all right` | All or nothing. |
| `score: 3 if all right, 1.5 if at most 2 mistakes` | Any number of bands. In a selection, a wrong tick and a missed one are each a mistake. |

Points have up to two decimal places, and an exercise never scores below zero.

## Guessing habits
The suggested mark assumes that every sensible sheet is equally likely, but students who know nothing
often guess by habit. If a quiz leaves room for one, its report ends by saying so, and `--habits`
checks them all. A student keeps one habit through the whole quiz, and guesses at random wherever it
doesn't apply.

| Habit | What the student does | The quiz has it |
|-|-|-|
| `random` | Hands in any sensible sheet. | Always. |
| `tick N` | Ticks any N sensible options in every selection, or the nearest number that `choose` and the hints allow. | For each number, even 0, that's possible in a selection where more than one is. |
| `one word` | In each exercise with `reuse: yes`, picks a word afresh, writes it wherever the hints allow, and guesses the other blanks. Each different word that fits a blank is equally likely. | If any exercise has `reuse: yes`. |
| `tick N, one word` | Both. | If it has both. |

Take ten selections like this one:

    selection: The apple
      right: la manzana
      wrong: la pera | la uva | la fresa

The suggested mark is 3 of 10, but one tick each reaches that almost half of the time. `--habits` adds
this to the report, with a line like the last for each exercise:

    Habit   Average  Reaches 3  Own mark
    random     0.67      2.49%         3
    tick 1     2.50     47.44%         6
    tick 2     0.00      0.00%         1
    tick 3     0.00      0.00%         1
    tick 4     0.00      0.00%         1

    Safe pass mark: 6 of 10
    The best chance of that or more is 1.97% (tick 1).

    Exercise 1: tick 1 raises its share from 6.67% to 25.00%.

*Reaches* is the chance of the suggested mark or more, or of full marks if none was suggested. *Own
mark* is the lowest that meets your limit for that habit, or `none`. The safe pass mark is the lowest
that meets it for every habit, and you're told if none does. Of habits that tie for the best chance,
the first is named. The last lines show which exercises to rewrite. Each names what raises that
exercise's share most: `one word`, or the number of ticks really made there, the fewest on a tie.

The mark is only safe from these habits. **A student who knows some answers, or changes habit between
exercises, may do better still.**

With `--habits`, a quiz with more than 100 habits is refused. A narrower `choose` leaves fewer.

## How large an exercise can be
Most quizzes take a fraction of a second. So do 300 matches with no hints, 40 blanks with gender and
plural hints, and a sentence of 100 different words with no hints. But some kinds of exercise take two
or three times the work for each extra word.

So there's one limit: **an exercise may take 4 billion steps of arithmetic** to read, and as many to
count. That's up to about 15 seconds and 2 GB on a recent computer. If an exercise needs more, you get
no report, just the line of its heading, and can split it into smaller ones. If several do, the first
is named. Nothing is ever estimated or left out to fit. The steps depend only on the exercise, so the
same quiz is counted, or refused, every time and on every computer.

The steps go by the hints as well as the length, so these sizes are only a guide:

| Exercise | Counted up to about |
|-|-|
| A long sentence with an `after` hint for each article and preposition | 21 words |
| The same, with a different hint after every word | 18 words |
| Many groups that only some blanks name: six, with a few single words ruled out | 40 blanks |
| Many unrelated words ruled out in every blank: 9 in each | 21 blanks |
| The same, with 3 in each, chosen at random | 30 blanks |
| Many different words that are repeated | 13 pairs, or 10 words with three copies each |
| Blanks that all accept the same answers, and have as many as there are blanks, without reuse | 18 blanks |
| Three answers in every blank, chosen at random from those of the others, without reuse | 50 blanks |
| Matches with no hints | 1,000 blanks |
| A selection, with half of its options right | 4,000 options |

With `--habits`, an exercise may take as many steps again for its habits. Ticks never go over that, but
`one word` does at about 600 blanks with hints, if each has a different answer. With no hints, or just a
few words, it allows thousands.

## What can make a whole quiz slow
The limit is for each exercise, and nothing limits the time or memory for adding them up. That's usually
quick. With `0.33 off per wrong`, five selections of 200 options take under a second, and 100 selections
of 30 take about 4. These can still make it slow:
- **Many large exercises,** since each is counted in turn.
- **Hundreds of thousands of different scores, in a very long quiz.** An amount such as 0.33 gives about 25
  times as many as 0.25 does. So 100 selections of 99 options take 100 seconds and 3 GB with 0.33, and
  under a second with whole points.
- **Many scores with wide gaps between them,** which have to be added up a pair at a time. That comes of
  large amounts beside small ones, or large ones with odd hundredths. Five selections of 100 options with
  `100 per right, 33.33 off per wrong` take 15 seconds, and so can a few with 0.33 that follow an
  exercise with `1000 per right`. Twelve matchings that each have their own large amount can take 1 GB.
- **`--habits`,** which adds up the selections again for each habit. It takes those 100 selections of 30
  from 4 seconds to 40.
- **Thousands of places in one exercise where a second line could start,** since the exercise is read
  again for each. A `words` line with 10,000 hyphens and then an `=` takes 3 seconds.

## What's proved, and what isn't
The counting is proved, for any quiz that gets a report, against a list of every possible answer sheet
(src/sheets.stet). Reading your file and printing the report are only tested. So if a line is misread,
the numbers are exact, but for a different quiz from yours, as with the
[lines typed as one](#two-lines-typed-as-one) that get past.

Proved:
- Each sensible sheet is counted once, and nothing else is. A sheet is sensible if the hints allow
  each of its words and each pair of neighbors, and it uses no word more often than the bank has it,
  unless the exercise permits reuse. In a selection, it has an allowed number of ticks.
- A sheet only says which word is in which blank, so swapping two copies of a word isn't a new guess,
  and either copy is right.
- A blank counts as one right answer whichever of its answers it holds, and as wrong with any other
  word.
- Each sheet gets the score that its exercise's rule gives it, and a guess at the whole quiz gets the
  sum of its exercises' scores. The chances and averages take every sensible guess as equally likely.
- The exact chances of the scores total one, for an exercise and for a quiz.
- Full marks are what a sheet with every answer right would get. No guess scores more, or below zero.
- The marks go up in the largest step that divides one point and every amount in the scoring rules,
  and no guess scores between two steps.
- Random guessing reaches the suggested pass mark no more often than the limit, and any lower step
  would break the limit. If no mark is suggested, then none up to full marks meets the limit.
- The ranking has each exercise once, with its own scores, share and chance of full marks. None has a
  larger share than the one above it, or the same share and a better chance of full marks.

Proved with `--habits`:
- The table has each of the quiz's habits, and no other.
- A habit hands in only sensible sheets. `tick N` hands in just those with the nearest possible number
  of ticks, and `one word` gives the same weight to each word that fits a blank.
- Each habit's chances of the quiz's scores are exact, and total one. Its own mark is the lowest step
  that meets the limit, and is `none` only if even full marks don't.
- No habit in the table reaches the safe pass mark more often than the limit. At any lower step, one of
  them would. If no mark is called safe, then none up to full marks is.
- The habit that's named has the best chance, and is the first in the table that does.
- The last lines list every exercise whose share a habit raises, and no other. Each names a habit that
  raises it most, and gives that habit's exact share.
- The numbers in the rest of the report are the same as without the option.

Only tested:
- Reading the quiz and the limit: which words a bank, a sentence or a selection has, which spellings
  are the same word, which answers a blank lists, which words a hint or a group stands for, whether
  reuse is permitted, and what a `score` or `choose` line says.
- Pointing out mistakes, such as two lines typed as one, a second `=`, a piece with no letter or digit,
  or a bank that can't get every blank right at once.
- Writing the report: the table's rows and running totals, rounding, keeping tied exercises in the
  quiz's order, the warning, and using `--limit` in place of the quiz's limit.
- The order of the habits, their names, that none is listed twice, naming the fewest ticks on a tie,
  which mark the *Reaches* column is for, and the line that says to check with `--habits`.
- Which exercises are too large, that the first is named, and the limit of 100 habits. The proofs only
  show that a quiz is either counted exactly or refused.
- That the command finishes without a crash. The proofs are about the runs that do, and say nothing of
  time or memory.

For those, the tests draw hundreds of small quizzes as text, with groups, hints, several answers and
scoring rules, mark every sheet in a separate, plain way, and compare each line of the report, with and
without `--habits`. They also add mistakes to drawn exercises, leave out each line break, cut odd
lines at every place, try every character as a spelling and as a piece, damage the example quiz, and run
large and long quizzes whose answers are known. They run each slow kind of exercise past the limit, most
at more sizes in slow/too_large.sh. Memory was measured by hand.

Checked on every run: no count of guesses comes out negative.
