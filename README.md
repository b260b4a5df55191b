# What Guessing Would Score

Could a student pass your language quiz without knowing the words? This command counts every
sensible guess at matching exercises, word banks, sentence ordering and multiple selections, leaving
out the answers that you mark as ruled out by gender or plural endings. It prints the chance of each
score, the lowest pass mark that guessing rarely reaches, and the most guessable exercises.

## A first quiz
You write a quiz as a text file. This one is [examples/colors.quiz](examples/colors.quiz):

    title: Colors
    limit: 10%

    word bank: Endings
      words: rojo | negro | roja | blanca | negra
      group feminine: roja | blanca | negra
      - La nieve es ___. = blanca
        only: feminine
      - La sangre es ___. = roja
        only: feminine
      - El carbón es ___. = negro
        not: feminine

Each line with a dash is a blank and its answer. The `only` or `not` below it is a hint, which says
what a student could tell from the endings alone. The limit says that guessing may pass at most 10% of
the time.

From this folder, build the program and run it on the quiz:

    stet build
    tmp/main examples/colors.quiz

The second command prints this report:

    Colors
    Sensible guesses: 12
    Average score by guessing: 1.17 of 3

    Score  Chance  This or more
        0  25.00%       100.00%  ##################
        1  41.67%        75.00%  ##############################
        2  25.00%        33.33%  ##################
        3   8.33%         8.33%  ######

    Suggested pass mark: 3 of 3
    The chance of guessing that or more is 8.33%, and your limit is 10%.

    Most guessable first   Share    Average  Full marks  Guesses
    1. Endings            38.89%  1.17 of 3       8.33%       12

So a student who only looks at the endings has 12 ways to fill in the blanks, and gets two or more right
a third of the time. To stay within the limit, you have to ask for all three.

The last table ranks the exercises. *Share* is how much of an exercise's points a guess gets on average,
and *Full marks* is the chance of guessing them all. The report also warns of any selection in which a
student may tick every sensible option, and gets full marks for it.

[examples/market.quiz](examples/market.quiz) is a longer quiz, with every kind of exercise.

## Options
| Option | What it does |
|-|-|
| `--limit '1 in 1000'` | It uses this limit in place of the quiz's own. |
| `--exact` | It prints fractions in place of rounded percentages. |
| `--habits` | It also finds a pass mark that's safe from [guessing habits](#guessing-habits). |

With no file, the command reads standard input. It exits with 0 after a report, even if no pass mark
will do. It exits with 1 for a mistake in the quiz, an exercise that's too large or too many habits,
with 2 for a bad option or an unreadable file, and with 3 if it couldn't print.

## Writing a quiz
Save the quiz as UTF-8 text. If it has a mistake, you're told the line, and get no report.

`title` and `limit` are optional, and go first. The limit is how often guessing may pass, as `5%`
(the default) or `1 in 20`. Each exercise starts with its kind and a title. Indenting is optional,
`|` separates the items of a list, and a line that starts with `#` is a comment. A comment can't go
at the end of another line.

| Exercise | Line | Meaning |
|-|-|-|
| `matching:` or `word bank:` | `- prompt = answer` | A blank. |
| | `- prompt = answer \| answer` | A blank with [several right answers](#several-right-answers). |
| | `words: a \| a \| b` | The whole bank, with any spare words and copies. Without it, the bank has one word for each blank: its first answer. |
| | `reuse: yes` | Any word may be used any number of times. |
| `ordering:` | `sentence: El gato come` | The right order. It's cut at each `\|`, or at spaces if it has none, and needs at least two pieces. |
| `selection:` | `right: a \| b` and `wrong: c \| d` | The options. Either list may end with a `\|`, which adds no option. |
| | `choose: 2` or `choose: 1 to 3` | How many to tick. Without it, at least one. |

A guess is a filled-in answer sheet, and each different sheet that makes sense is equally likely. So
extra copies of a word don't give a blank more choices: `words: el | el | la` gives one blank two equally
likely guesses. The copies only let more blanks hold that word.

**Only a bar separates options.** Semicolons, tabs and Arabic commas don't, and they bring no warning,
so `wrong: mesa; silla; casa` is one option.

### Hints
A hint says which words a student could rule out without knowing what they mean. The command works out
none by itself, so even a capital or a full stop is a hint only if you write that hint. For
`sentence: Hoy como pan.`, you would add `only first: Hoy` and `only last: pan.`.

`only` keeps just the words that it lists, and `not` rules them out. Every hint applies, so
`only: feminine` with `only: plural` leaves the words that are both. A line such as
`group feminine: roja | negra` names some words for that exercise's hints.

| In | Write | About |
|-|-|-|
| a matching or a word bank | `only: …`, `not: …` | the blank above |
| an ordering | `only first: …`, `not last: …`, `only at 3: …` and so on | that place |
| an ordering | `only after la: …`, `not after la: …` | what comes straight after that word or group, unless it's last |
| a selection | `only: …`, `not: …` | the options |

A hint that rules out a right answer is a mistake. An `after` hint doesn't stop its word from going last,
so for an article, add `not last: la` too.

A line's name ends at its first colon. So to say what comes after a word that has a colon, put that
word in a group, as in `group saying: dijo:` with `only after saying: hola`.

### Partial credit
| Line | Meaning |
|-|-|
| `score: 1 per right` | For each right blank, piece in its right place, or right tick. This is the default, except in a selection. |
| `score: 1 per right, 1 off per wrong` | The same, less a penalty for each wrong blank, piece or tick. This is a selection's default. |
| `score: 3 if all right` | All or nothing. |
| `score: 3 if all right, 1.5 if at most 2 mistakes` | Any number of bands. In a selection, a wrong tick and a missed one are each a mistake. |

Points have up to two decimal places, and an exercise never scores below zero.

### Several right answers
In a matching or a word bank, list all the words that you accept in a blank, with bars:

    word bank: Adjectives
      words: grande | enorme | roja | azul | frío
      - El elefante es ___. = grande | enorme
      - La sangre es ___. = roja

The blank is right if it holds any one of them, and they all earn the same. So a guess gets both of
these blanks right 10% of the time, where it would be 5% with `grande` alone.

Only a bar separates answers, so `él/ella` and `sí, claro` are each one. Every answer has to be one of
the exercise's words, and no hint may rule one out. Without a `words` line, only each blank's first
answer goes in the bank. Blanks may share answers, but without `reuse: yes` the bank needs enough
words for all the blanks to be right at once.

## Guessing habits
The suggested mark assumes that every sensible sheet is equally likely, but students who know nothing
often guess by habit. If a quiz leaves room for one, its report ends by saying so, and `--habits`
checks them all. A student keeps one habit through the whole quiz, and guesses at random wherever it
doesn't apply.

| Habit | What the student does | The quiz has it |
|-|-|-|
| `random` | Hands in any sensible sheet. | Always. |
| `tick N` | Ticks any N sensible options in every selection, or the nearest number that `choose` and the hints allow. | For each number, even 0, that's possible in a selection where more than one is. |
| `one word` | In each exercise with `reuse: yes`, picks a word afresh, writes it wherever the hints allow, and guesses the other blanks. Each different word that fits a blank is equally likely. | If any exercise has `reuse: yes`. |
| `tick N, one word` | Both. | If it has both. |

Take ten selections like this one:

    selection: The apple
      right: la manzana
      wrong: la pera | la uva | la fresa

The suggested mark is 3 of 10, but one tick each reaches that almost half of the time. `--habits` adds
this to the report, with a line like the last for each exercise:

    Habit   Average  Reaches 3  Own mark
    random     0.67      2.49%         3
    tick 1     2.50     47.44%         6
    tick 2     0.00      0.00%         1
    tick 3     0.00      0.00%         1
    tick 4     0.00      0.00%         1

    Safe pass mark: 6 of 10
    The best chance of that or more is 1.97% (tick 1).

    Exercise 1: tick 1 raises its share from 6.67% to 25.00%.

*Reaches* is the chance of the suggested mark or more, or of full marks if none was suggested. *Own
mark* is the lowest that meets your limit for that habit, or `none`. The safe pass mark is the lowest
that meets it for every habit, and you're told if none does. Of habits that tie for the best chance,
the first is named. The last lines show which exercises to rewrite. Each names what raises that
exercise's share most: `one word`, or the number of ticks really made there, the fewest on a tie.

The mark is only safe from these habits. **A student who knows some answers, or changes habit between
exercises, may do better still.**

With `--habits`, a quiz with more than 100 habits is refused. A narrower `choose` leaves fewer.

## Slips in typing
### Missing bars
In a sentence without bars, a piece with no letter or digit is a mistake, such as each slash in
`El gato / come / pan` or the `?` in `Tu viens ici ?`. With bars, any piece is allowed.

In a selection, a comma (`,`, `，` or `、`) is a mistake if neither `right` nor `wrong` has a bar. For one
option that has a comma, end its line with a bar, as in `right: Sí, claro |`. Once either list has a bar,
commas aren't questioned, so `right: a, b` beside `wrong: c | d` is one right option.

### Two lines typed as one
A line is a mistake if it would make sense as two, cut anywhere and ignoring a bar just before the cut.
So `title: Quiz 3limit: 1%`, `words: el | la | reuse: yes` and `sentence: El gato come.# easy` are all
pointed out. It makes sense as two if the exercise, or the settings, would then have no mistake other
than missing bars. A blank with more than one `=` is always a mistake, though other lines may have any
number.

A `#` after a space starts a comment. After a bar, or with no space before it, it only does if a space
follows it and no bar comes later, so `words: do | do# | re | #5` has four words. In a title, `#` is
always text.

These slips can get past, and be counted as words, a prompt or a title:
- Three lines are typed as one, as in `sentence: El gato come only first: El only last: come`.
- The second line has a mistake of its own, as in `wrong: mesa | silla chose: 1`.
- A comment is taken for text, as in `sentence: El gato come.#easy`.

A line that's typed at the end of a comment gets past too, and is skipped with it.

### Which words are the same
Two words are the same only if they differ in nothing but these:

| Spelling | Counts as the same |
|-|-|
| Apostrophes | `'`, `’`, `‘`, `ʼ`, `´` and `` ` `` |
| Hyphens | `-`, Unicode's hyphen (U+2010) and its non-breaking one (U+2011), but no dash |
| Ligatures | `ﬀ`, `ﬁ`, `ﬂ`, `ﬃ`, `ﬄ`, `ﬅ`, `ﬆ`, `ĳ` and `Ĳ`, and their letters: `ff`, `fi`, `fl`, `ffi`, `ffl`, `st`, `st`, `ij` and `IJ` |
| Accents | `é` as one character or as `e` and an accent, and whatever else Unicode calls canonically equivalent |
| Spaces | One space, and any run of spaces, tabs, no-break spaces or wide ones |
| Invisible characters | A word with or without zero-width spaces, soft hyphens, direction marks and the like. But the zero-width joiner and non-joiner, the selectors of Mongolian and Han forms, and the tags in a flag count as spelling. |

Nothing else is merged. So `El` isn't `el`, `pan.` isn't `pan`, `cœur` isn't `coeur`, and `și` isn't
`şi`. The wide bar `｜` separates items as `|` does.

## How large a quiz can be
Most quizzes take a fraction of a second. But some kinds of exercise take two or three times the work
for each extra word, so **an exercise may take 4 billion steps of arithmetic** to read, and as many to
count. That's up to about 15 seconds and 2 GB on a recent computer. If an exercise needs more, you get
no report, just the line of its heading, and can split it into smaller ones. If several do, the first
is named.

Long lists of answers can reach that limit in a small exercise. Six blanks that each accept all of 30
words are counted, but eight are refused as too large. So is sorting 30 words into two sets of 15.

The steps go by the hints as well as the length, so these sizes are only a guide:

| Exercise | Counted up to about |
|-|-|
| A long sentence with an `after` hint for each article and preposition | 21 words |
| The same, with a different hint after every word | 18 words |
| Many groups that only some blanks name: six, with a few single words ruled out | 40 blanks |
| Many unrelated words ruled out in every blank: 9 in each | 21 blanks |
| The same, with 3 in each, chosen at random | 30 blanks |
| Many different words that are repeated | 13 pairs, or 10 words with three copies each |
| Blanks that all accept the same answers, and have as many as there are blanks, without reuse | 18 blanks |
| Three answers in every blank, chosen at random from those of the others, without reuse | 50 blanks |
| Matches with no hints | 1,000 blanks |
| A selection, with half of its options right | 4,000 options |

With `--habits`, an exercise may take as many steps again for its habits. Ticks never go over that, but
`one word` does at about 600 blanks with hints, if each has a different answer. With no hints, or just a
few words, it allows thousands.

Nothing limits the time or memory for a whole quiz. Adding up its exercises is usually quick, but these
can make it slow:
- Each large exercise takes its own time to count.
- An amount such as 0.33 gives about 25 times as many different scores as 0.25 does. With that penalty,
  100 selections of 30 options take 4 seconds, and 100 selections of 99 take 100 seconds and 3 GB.
- Scores with wide gaps between them are slow to add up, and can take 1 GB. Five selections of 100
  options with `100 per right, 33.33 off per wrong` take 15 seconds.
- `--habits` adds up the selections again for each habit, so those 100 selections of 30 take 40 seconds.
- An exercise is read again for each place where a second line could start. A `words` line with 10,000
  hyphens and then an `=` takes 3 seconds.

## What's proved, and what isn't
The counting is proved, for any quiz that gets a report, against a list of every possible answer sheet
(src/sheets.stet). Reading your file and printing the report are only tested. So if a line is misread,
the numbers are exact, but for a different quiz from yours, as with the
[lines typed as one](#two-lines-typed-as-one) that get past.

These are proved:
- Each sensible sheet is counted once, and nothing else is. A sheet is sensible if the hints allow
  each of its words and each pair of neighbors, and it uses no word more often than the bank has it,
  unless the exercise permits reuse. In a selection, it has an allowed number of ticks.
- A sheet only says which word is in which blank, so swapping two copies of a word isn't a new guess,
  and either copy is right.
- A blank counts as one right answer whichever of its answers it holds, and as wrong with any other
  word.
- Each sheet gets the score that its exercise's rule gives it, and a guess at the whole quiz gets the
  sum of its exercises' scores. The chances and averages take every sensible guess as equally likely.
- The exact chances of the scores total one, for an exercise and for a quiz.
- Full marks are what a sheet with every answer right would get. No guess scores more, or below zero.
- The marks go up in the largest step that divides one point and every amount in the scoring rules,
  and no guess scores between two steps.
- Random guessing reaches the suggested pass mark no more often than the limit, and any lower step
  would break the limit. If no mark is suggested, then none up to full marks meets the limit.
- The ranking has each exercise once, with its own scores, share and chance of full marks. None has a
  larger share than the one above it, or the same share and a better chance of full marks.

These are proved of `--habits`:
- The table has each of the quiz's habits, and no other.
- A habit hands in only sensible sheets. `tick N` hands in just those with the nearest possible number
  of ticks, and `one word` gives the same weight to each word that fits a blank.
- Each habit's chances of the quiz's scores are exact, and total one. Its own mark is the lowest step
  that meets the limit, and is `none` only if even full marks don't.
- No habit in the table reaches the safe pass mark more often than the limit. At any lower step, one of
  them would. If no mark is called safe, then none up to full marks is.
- The habit that's named has the best chance, and is the first in the table that does.
- The last lines list every exercise whose share a habit raises, and no other. Each names a habit that
  raises it most, and gives that habit's exact share.
- The numbers in the rest of the report are the same as without the option.

These are only tested:
- Reading the quiz and the limit is tested. That covers which words an exercise has, which spellings are
  the same word, which answers a blank lists, which words a hint or a group stands for, whether reuse is
  permitted, and what a `score` or `choose` line says.
- So is pointing out mistakes, such as two lines typed as one, or a bank that can't get every blank right
  at once.
- So is writing the report, with its rows, running totals, rounding and warning, keeping tied exercises in
  the quiz's order, and using `--limit` in place of the quiz's limit.
- So are the order and names of the habits, that none is listed twice, naming the fewest ticks on a tie,
  which mark the *Reaches* column is for, and the line that says to check with `--habits`.
- So are which exercises are too large, that the first is named, and the limit of 100 habits. The proofs
  only show that a quiz is either counted exactly or refused.
- So is finishing without a crash. The proofs are about the runs that do finish, and say nothing of time
  or memory.

The tests draw hundreds of small quizzes, mark every sheet in a separate, plain way, and compare each line
of the report, with and without `--habits`. They also add mistakes to those quizzes, try every character
as a spelling, run large quizzes whose answers are known, and run each slow kind of exercise past the
limit. Memory was measured by hand. Every run checks that no count of guesses comes out negative.

## Changing the program
A quiz goes through three stages, which src/main.stet starts:
1. src/quiz.stet reads it, with the syntax of a line in outline.stet and a `read_` module for each kind of
   exercise.
2. src/counting.stet counts each exercise, and refuses the first that's too large. analysis.stet and
   habit_analysis.stet then find the pass marks.
3. src/report.stet puts the results into words.

A module's tests are beside it, its longer proofs are in src/proofs, and the scripts in test/ run the built
program. [NOTES.md](NOTES.md) has the rules that a change must keep. To check a change, run:

    stet prove --thorough
    stet test --thorough --scripts

slow/too_large.sh tries more sizes than those do, and says how to run it.
