# Reviews

## 2027-01-09, of bce94f7
No wrong count was found for a quiz that was read as meant. Both bugs are in reading a quiz, both need
unusual typing, and both can give an unsafe pass mark with no warning.

### What I tried
- 6,000 random small quizzes with `--exact --habits`, against a brute force of my own. They had several
  answers, copies, reuse, hints, all the scoring rules, odd words, and limits that equal a chance. The
  score table, ranking, habits and pass marks all agreed.
- About 90 odd files: run-on lines, comments, empty and repeated answers, spellings, limits, amounts and
  line endings. Also a quiz given twice, a report piped back in, a folder and a full disk.
- About 50 large quizzes, most with several answers in a blank. None crashed or took over 13 seconds.

### Bugs, worst first
**1. A comment or a setting after a last bar, in `words` or `sentence`, is counted as a word.**

    ordering: Cat
      sentence: El | gato | come | # easy

It should be a mistake on line 2. README.md says that a comment can't go at the end of a line, and
NOTES.md says that one is a mistake, and never a wrong number (rule 7). `wrong: b | # easy` is refused,
and so is a `words` line that just ends with a bar. But the program exits with 0, counts 24 guesses, and
suggests "3 of 4" at 4.17%. The real sentence has 6 guesses, and no mark meets the limit (16.67%).

    word bank: Articles
      words: el | la | los | las | # articles
      - gato = el
      - casa = la

This gets 20 guesses and "Suggested pass mark: 2 of 2", where the real bank has 12 and no mark will do.
`words: el | la | los | las | reuse: yes` gets the same report, where the real bank has 16 guesses and
no mark. `| score: 2 per right`, `| - 3 = el` and an ordering's `| only first: El` are swallowed too.

**2. An apostrophe typed as `‘` (U+2018) makes a different word.** Word processors put that one at the
start of a word.

    matching: Short forms
      - She is = 's
      - Tom has = ‘s
      - I am = 'm
      - We are = 're

NOTES.md says that words are identical however their apostrophes and ligatures were typed. So there are
12 guesses, and no mark meets the limit (8.33%), which is what `’s` gets. The program counts 24, and
suggests "3 of 4" at 4.17%. `l´eau` and `l'eau` are different words too, and so are `ĳs` and `ijs`, and
`cœur` and `coeur`, though a tutor might want that last pair kept apart.

### Known gaps, for the owner to decide
- **Small banks with long lists of answers are refused as too large.** "Name any 8 of these 30 words",
  as 8 blanks that each accept all 30, is refused after 8 seconds. So are 10 blanks of 25, 19 of 19, and
  sorting 30 words into two sets of 15. The nearest row in README.md says 18 blanks. A bank of 34 words
  with overlapping gender and plural hints, and up to two answers in each of 30 blanks, was refused too.
  Splitting a bank, as the message advises, changes its chances. Should these be counted?
- **Lines that were typed as one are only noticed if a single cut makes the exercise valid.**
  `sentence: El gato come only first: El only last: come` is counted as nine words, with a mark of
  5 of 9, though its hints leave one guess. `- gato = el, casa = la` is one blank. Should a line with a
  hint's name or a second `=` in it get a warning? That would also settle the open question in NOTES.md.
- **Other separators in a selection pass silently.** `right: a, b` beside `wrong: c | d` is one right
  option, as README.md says. So is `wrong: b; c; d`, and the same with tabs or Arabic commas.
- **Copies don't make a word likelier.** With `words: el | el | el | la`, a blank whose answer is `el`
  is guessed 50% of the time, as NOTES.md says. A student who picks a card at random gets 75%, and
  `--habits` doesn't cover that.
- **Some giveaways count only if the tutor writes them.** `sentence: Hoy como pan` has 6 guesses,
  though the capital leaves 2. `la casa es roja` with `only after la: casa` gets full marks 8.33% of
  the time, but 16.67% for a student who won't end with `la`. README.md explains the second, but only
  NOTES.md has the first.
