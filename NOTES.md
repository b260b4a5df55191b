# Notes

## Rules that must always hold
1. A word bank answer is never reused, unless the exercise permits it.
2. Identical words are interchangeable: either copy is right, and swapping them isn't a new guess.
3. A blank earns the same whichever of its answers it holds.
4. A report counts every sensible guess at every exercise exactly once, and no guess that a hint rules
   out. A habit hands in only sensible guesses too. Nothing is estimated or left out to fit the limit
   on an exercise's size.
5. The chances of the scores total exactly one, at random and with each habit.
6. The suggested pass mark is the lowest that random guessing reaches no more often than my limit, and
   the safe pass mark is the lowest that no habit reaches more often. If there's no such mark, I'm told
   so, and only then.
7. A mistake in my quiz file is pointed out with its line, and never turned into a wrong number.
   README.md lists the lines typed as one that can't be told from what I meant.
8. The same quiz is counted, or refused, every time and on every computer.
9. The numbers for random guessing are the same with `--habits` as without it, and only with it is a
   quiz ever refused for its habits.

## Other rules

### Reading a quiz
- Any line break ends a line, including a lone carriage return and a word processor's soft break.
- A comment is never cut in two, so `# check thisreuse: yes` is skipped just as `# reuse: yes` is.
- Any numeral counts as a digit in a sentence's piece, so `〇`, `Ⅻ` and `½` need no bars. An emoji does.
- A blank's answers are what follows its `=`, so a bar before that is part of the prompt. An answer
  that's listed twice counts once, and a group's name isn't an answer.

### Mistakes
- These are mistakes too: an unknown key, a setting given twice, an option listed twice in a selection,
  an exercise that's worth nothing, and a control character outside a title or a comment.
- The bands of a score go from fewest mistakes to most, and each is worth less than the one before.
  A number in a `score` line is at most 1,000,000 points.
- If a bank can't get every blank right at once, the first blank that makes it impossible is named.
- If a line makes sense as two in several ways, the message names the first cut at a space, or else the
  first of all.
- Only one reason for refusing a quiz is given, and it's the first of these:
  1. A line with no name or no value, a control character, or a blank's second `=`, anywhere in the file.
  2. Any other mistake. Reading stops at an exercise that's too large even to read, so its mistakes and
     later ones aren't looked for.
  3. Too many habits, if the whole quiz was read. `random` counts toward the 100, and so does a habit
     that scores just as another does.
  4. The first exercise that's too large, whether to read, to count, or to count with a habit.

### Guesses and marks
- A guesser leaves no blank empty, even when wrong answers cost points.
- A sentence has one right order.
- A student passes with the pass mark or more, and a chance that equals the limit meets it. The pass
  mark may be a score that no guess gets exactly.

### The report
- A title is printed in the plain spelling that words are compared in.
- The table lists only the scores that some guess gets. Percentages are rounded half up, so they may
  not add up to 100, but a chance that's neither 0 nor 1 is never shown as 0.00% or 100.00%.
- The warning about ticking every sensible option comes even if none of them is wrong. That selection's
  chances are still those of a random guess.
