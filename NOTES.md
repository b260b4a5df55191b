# Notes

## Open questions about the spec
- Should a comment that ends with a whole line, such as `# check thisreuse: yes`, be a mistake? It
  would make sense as two, but so would `# reuse: yes`, which is how a line is switched off. So a
  comment is never cut.

## Rules that must always hold
1. A word bank answer is never reused, unless the exercise permits it.
2. Identical words are interchangeable: either copy is right, and swapping them isn't a new guess.
3. Every sensible guess is counted once, and no guess that a hint rules out is counted.
4. The chances of the scores total exactly one.
5. Guessing reaches the suggested pass mark no more often than my limit, and no lower mark would do.
6. If no pass mark meets my limit, I'm told so, and only then.
7. A mistake in my quiz file is pointed out with its line, and never turned into a wrong number.
   README.md lists the lines typed as one that can't be told from what I meant.
8. If I get a report, it counts every exercise exactly. Nothing is estimated or left out to fit the
   limit on an exercise's size.
9. The same quiz is counted, or refused, every time and on every computer.
10. No habit reaches the safe pass mark more often than my limit, and no lower mark would do. If none
    is safe, I'm told so, and only then.
11. A habit hands in only sensible sheets, and its exact chances total one.
12. Habits change no number in the plain report, and never get a quiz refused without `--habits`.
13. A blank earns the same whichever of its answers it holds.

## Other rules
- Each distinct answer sheet is equally likely. So a bank of `el | el | la` gives one blank two
  guesses, and not three.
- A guesser leaves no blank empty, even when wrong answers cost points.
- A sentence has one right order.
- Any numeral counts as a digit in a sentence's piece, so `〇`, `Ⅻ` and `½` need no bars. An emoji does.
- An answer that a blank lists twice counts once. A group's name isn't an answer.
- Without reuse, the bank has to be able to get every blank right at once, each by any of its answers.
  The first blank that makes this impossible is a mistake.
- An `after` hint lets its word go last. So with `only after la: casa`, `la casa es roja` has 12
  guesses, 6 of which end in `la`.
- A capital or a full stop is a hint only if the tutor writes that hint.
- Words are identical only if README.md's list of spellings makes them so. The report prints a title
  in the same plain spelling.
- A control character is a mistake, except in a title or a comment.
- Any line break ends a line, including a lone carriage return and a word processor's soft break.
- If a line makes sense as two in several ways, the message names the first cut at a space, or else the
  first of all.
- A blank's answers are what follows its `=`, so a bar before that is part of the prompt.
- A hint that rules out a right answer is a mistake, so full marks can always be guessed.
- An unknown key, a setting given twice, an option listed twice in a selection, and an exercise
  that's worth nothing are mistakes too. Only one mistake is reported.
- A line with no name or no value, a control character and a blank's second `=` are pointed out first.
  Then an exercise that's too large even to read is refused before its own mistakes, or later ones, are
  looked for. Otherwise mistakes come first, then too many habits, and nothing is counted until there
  are neither.
- The bands of a score go from fewest mistakes to most, and each is worth less than the one before.
- A number in a `score` line is at most 1,000,000 points.
- A student passes with the pass mark or more, and a chance that equals the limit meets it.
- The marks go up in the largest step that divides one point and every amount in the scoring rules.
  The pass mark may be a score that no guess gets exactly.
- The table lists only the scores that some guess gets. Percentages are rounded half up, so they may
  not add up to 100, but a chance that's neither 0 nor 1 is never shown as 0.00% or 100.00%.
- Exercises with the same share are ranked by their chance of full marks, and then in the quiz's order.
- The report warns of a selection in which ticking every sensible option is allowed and gets full
  marks, whether or not any of them is wrong. Its chances are still those of a random guess.
- `random` counts toward the 100 habits, and so does a habit that scores just as another does.
- With `--habits`, the first exercise that's too large is named, whether it's too large to read, to
  count, or to count with a habit.
