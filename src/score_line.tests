import ./mistake { Mistake }

fn rule(value: Str) -> Credit? { read([Line { number: 7, key: "score", value }]) }

expect read([]) is none
expect rule("2 per right") == Credit.per_answer(2, 0)
expect rule("1 per right, 0.25 off per wrong") == Credit.per_answer(1, 0.25)

expect rule("3 if all right, 1.5 if at most 1 mistake") == Credit.by_mistakes([
  Band { most_mistakes: 0, points: 3 },
  Band { most_mistakes: 1, points: 1.5 },
])

test "a rule that can't be meant is refused" {
  value = each(
    "2",
    "0 per right",
    "-1 per right",
    "0.333 per right",
    "0,5 per right",
    "1000001 per right",
    "1 off per wrong",
    "1 per right, 3 if all right",
    "1 if all right, 2 if at most 1 mistake",
    "3 if at most 1 mistake, 2 if at most 1 mistake",
    "3 if at most -1 mistakes",
    "3 if at most two mistakes",
    "2 if all right, 2 if at most 1 mistake",
  )
  expect rule(value) fails Mistake { line: 7, .. }
}
