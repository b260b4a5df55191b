test "wrong answers cost points, down to zero" {
  credit = Credit.per_answer(2, 0.5)
  expect credit.score(Tally { right: 3, wrong: 1 }) == 5.5
  expect credit.score(Tally { right: 1, wrong: 0, missed: 3 }) == 2
  expect credit.score(Tally { right: 1, wrong: 5 }) == 0
  expect credit.full_marks(4) == 8
}

test "a sheet gets the best band that its mistakes allow, whatever their order" {
  bands = [Band { most_mistakes: 2, points: 1 }, Band { most_mistakes: 0, points: 3 }]
  credit = Credit.by_mistakes(copy bands[..])
  expect credit.full_marks(4) == 3
  expect credit.score(Tally { right: 3, wrong: 1 }) == 1
  expect credit.score(Tally { right: 3, wrong: 1, missed: 1 }) == 1
  expect credit.score(Tally { right: 3, wrong: 2, missed: 1 }) == 0
}

expect common_step([:per_answer(5, 0)]) == 1
expect common_step([:per_answer(1, 0.5)]) == 0.5

expect common_step([:per_answer(0.4, 0), :by_mistakes([Band { most_mistakes: 0, points: 1.5 }])])
  == 0.1
