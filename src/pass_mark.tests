import ./fraction { nat }

type Score = Int where 0 <= it <= 6
type Percent = Int where 0 <= it <= 100

// Each score in the list is one guess.
fn of_guesses(scores: [Int]) -> Distribution {
  var distribution = Distribution()
  for score in scores { distribution.add(Points.units(score * 100), nat(1)) }
  distribution
}

test "a chance that equals the limit meets it" {
  scores = of_guesses([0, 1, 1, 2])
  expect lowest(scores, Fraction(1, 4), 1, 2) == 2
  expect lowest(scores, Fraction(249, 1000), 1, 2) is none
  expect lowest(scores, Fraction(3, 4), 1, 2) == 1
}

test "the extreme limits" {
  scores = of_guesses([0, 1, 1, 2])
  expect lowest(scores, Fraction(0, 1), 1, 2) is none
  expect lowest(scores, Fraction(1, 1), 1, 2) == 0
}

test "the mark may be a score that no guess gets" {
  scores = of_guesses([0, 0, 0, 4])
  expect lowest(scores, Fraction(1, 4), 1, 4) == 1
  expect lowest(scores, Fraction(1, 4), 0.25, 4) == 0.25
}

test "it agrees with trying each mark in turn" (drawn: List<Score>, percent: Percent) {
  guesses = drawn.map(score => Int(score)) + [6]
  first = [0, 1, 2, 3, 4, 5, 6].first_where(
    mark => guesses.count(score => score >= mark) * 100 <= percent * guesses.size
  )
  expect lowest(of_guesses(guesses), Fraction(percent, 100), 1, 6)
    == first.map(mark => Points.units(mark * 100))
}
