# Reviews

Each is about the commit that it names. Bugs 1 to 4 have since been fixed, as have the gaps about
slashes in a sentence and a second `=`. README.md says what holds today.

## 2027-01-09, of bce94f7
No wrong count was found for a quiz that was read as meant. Both bugs are in reading a quiz, both need
unusual typing, and both can give an unsafe pass mark with no warning.

### What I tried
- 6,000 random small quizzes with `--exact --habits`, against a brute force of my own. They had several
  answers, copies, reuse, hints, all the scoring rules, odd words, and limits that equal a chance. The
  score table, ranking, habits and pass marks all agreed.
- About 90 odd files: run-on lines, comments, empty and repeated answers, spellings, limits, amounts and
  line endings. Also a quiz given twice, a report piped back in, a folder and a full disk.
- About 50 large quizzes, most with several answers in a blank. None crashed or took over 13 seconds.

### Bugs, worst first
**1. A comment or a setting after a last bar, in `words` or `sentence`, is counted as a word.**

    ordering: Cat
      sentence: El | gato | come | # easy

It should be a mistake on line 2. README.md says that a comment can't go at the end of a line, and
NOTES.md says that one is a mistake, and never a wrong number (rule 7). `wrong: b | # easy` is refused,
and so is a `words` line that just ends with a bar. But the program exits with 0, counts 24 guesses, and
suggests "3 of 4" at 4.17%. The real sentence has 6 guesses, and no mark meets the limit (16.67%).

    word bank: Articles
      words: el | la | los | las | # articles
      - gato = el
      - casa = la

This gets 20 guesses and "Suggested pass mark: 2 of 2", where the real bank has 12 and no mark will do.
`words: el | la | los | las | reuse: yes` gets the same report, where the real bank has 16 guesses and
no mark. `| score: 2 per right`, `| - 3 = el` and an ordering's `| only first: El` are swallowed too.

**2. An apostrophe typed as `‘` (U+2018) makes a different word.** Word processors put that one at the
start of a word.

    matching: Short forms
      - She is = 's
      - Tom has = ‘s
      - I am = 'm
      - We are = 're

NOTES.md says that words are identical however their apostrophes and ligatures were typed. So there are
12 guesses, and no mark meets the limit (8.33%), which is what `’s` gets. The program counts 24, and
suggests "3 of 4" at 4.17%. `l´eau` and `l'eau` are different words too, and so are `ĳs` and `ijs`, and
`cœur` and `coeur`, though a tutor might want that last pair kept apart.

### Known gaps, for the owner to decide
- **Small banks with long lists of answers are refused as too large.** "Name any 8 of these 30 words",
  as 8 blanks that each accept all 30, is refused after 8 seconds. So are 10 blanks of 25, 19 of 19, and
  sorting 30 words into two sets of 15. The nearest row in README.md says 18 blanks. A bank of 34 words
  with overlapping gender and plural hints, and up to two answers in each of 30 blanks, was refused too.
  Splitting a bank, as the message advises, changes its chances. Should these be counted?
- **Lines that were typed as one are only noticed if a single cut makes the exercise valid.**
  `sentence: El gato come only first: El only last: come` is counted as nine words, with a mark of
  5 of 9, though its hints leave one guess. `- gato = el, casa = la` is one blank. Should a line with a
  hint's name or a second `=` in it get a warning? That would also settle the open question in NOTES.md.
- **Other separators in a selection pass silently.** `right: a, b` beside `wrong: c | d` is one right
  option, as README.md says. So is `wrong: b; c; d`, and the same with tabs or Arabic commas.
- **Copies don't make a word likelier.** With `words: el | el | el | la`, a blank whose answer is `el`
  is guessed 50% of the time, as NOTES.md says. A student who picks a card at random gets 75%, and
  `--habits` doesn't cover that.
- **Some giveaways count only if the tutor writes them.** `sentence: Hoy como pan` has 6 guesses,
  though the capital leaves 2. `la casa es roja` with `only after la: casa` gets full marks 8.33% of
  the time, but 16.67% for a student who won't end with `la`. README.md explains the second, but only
  NOTES.md has the first.

## 2027-01-09, a second review, of 4fa0a06
The code is the same as above, so those two bugs are still open. I found two more, and no wrong count.

### What I tried
- 1,500 random quizzes, with up to 16 blanks in an exercise, against the build from before the ticket
  (fe84a3f). The output was identical. So it was at the largest size that the old build counts, for five
  kinds of exercise.
- 1,500 random banks with several answers, against a matching of my own. "Used up" was always right, and
  named the right line.
- About 45 long quizzes, mostly to time adding up many exercises, with decimal points, `--exact` and
  `--habits`.
- About 90 odd files and options: lines joined with no space, other scripts and separators, UTF-16, a
  file cut short, escapes in titles, and odd numbers.

### Bugs, worst first
**3. Two lines that were typed as one aren't noticed unless there's a space between them.** Indenting is
optional, so one Backspace at the start of a line does this.

    selection: Fruit
    right: manzana
    wrong: mesa | silla | casa | perrochoose: 1

It should be a mistake on line 3, since NOTES.md says that a line is one "if it would also make sense as
two", and never a wrong number (rule 7). With a space before `choose`, it's refused. But the program exits
with 0, counts 31 guesses, and suggests "1 of 1" at 3.23%. The real exercise has 5 guesses, and no mark
meets the limit (20%). These get a report with no warning too:

| Line | The program | As two lines |
|-|-|-|
| `wrong: mesa\|silla\|casa\|choose: 1`, in that selection | "1 of 1" at 3.23% | No mark (25%) |
| `sentence: El gato come pan.only first: El` | 360 guesses, "4 of 6" | 6 guesses, no mark |
| `sentence: El gato come.# easy` | 24 guesses, "3 of 4" | 6 guesses, no mark |
| `- cat = gato- cow = vaca` | One blank | Two blanks |
| `title: Quiz 3limit: 1%` | A limit of 5% | A limit of 1% |

**4. A long quiz with a penalty of 0.33 takes minutes, though each exercise is counted at once.** That's
the nearest that a tutor can write to the usual third of a point. Here are five checklists, each of 100
real words and 100 invented ones:

    for i in 1 2 3 4 5; do
      echo 'selection: Real words'
      echo "right: $(seq -s ' | ' -f 'r%g' 100)"
      echo "wrong: $(seq -s ' | ' -f 'w%g' 100)"
      echo 'score: 1 per right, 0.33 off per wrong'
    done | tmp/main

It should take seconds: a short Python script got the same mark, 186.84, from exact counts in 2 seconds.
The program took 78 seconds and printed nothing meanwhile. One of the checklists alone, or all five with
0.25, take about 0.1 seconds or less. With the same `score` line, and half of the options right:

| Quiz | Time |
|-|-|
| 10 selections of 99 options | 37 seconds |
| The same, with `--habits` | 133 seconds, and 0.2 with the default score |
| 100 selections of 30 options | 202 seconds, and 2 with 0.25 |
| 2 selections of 1,000 options | Stopped after 150 seconds, where one takes 0.1 |

README.md does say that many large exercises take longer. But these are far below its 4,000 options, and
it gives 3 seconds for 100 selections of 99, or 100 with `--habits`, with no word about the points.

### Known gaps, for the owner to decide
- **In a sentence, any mark between spaces is a piece.** `sentence: El gato / come / pan`, as textbooks
  print it, gets 360 guesses and "4 of 6". With bars it has 6 guesses, and no mark will do. A dash or `¦`
  is a piece too, and so is the `?` of the French `Tu viens ici ?`, even after a no-break space. README.md
  does say that a sentence is cut at spaces. Should a piece with no letter or digit get a warning?
- **A second `=` drops an answer.** `- El elefante es ___. = grande = enorme` accepts only `enorme`, as
  NOTES.md says. So the ticket's example gets 5% and a mark, where it's really 10% and has none.
- **More words that look alike are kept apart,** as in bug 2: Romanian `și` and `şi`, the Arabic ligature
  U+FEFB and its two letters, and half-width and full-width katakana. A zero-width joiner alone after a
  last bar in `words` counts as a spare word that nobody can see.
- **Nothing limits the whole quiz's memory or output.** Twelve matchings of five blanks, each with its own
  amount of up to 999.99 per right, took 1 GB and printed 79 MB.
- **A bank can be too large at 16 blanks,** which is below every row in README.md. That was one of the
  1,500: it had 23 words, up to three answers in a blank, and hints on most blanks.
