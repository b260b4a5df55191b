type Score = Int where 0 <= it <= 5

// Each score in the list is one guess.
fn of_guesses(scores: [Int]) -> Distribution {
  var distribution = Distribution()
  for score in scores { distribution.add(Points.units(score * 50), nat(1)) }
  distribution
}

test "combining two exercises pairs every guess with every other" (a: List<Score>, b: List<Score>) {
  firsts = a.map(score => Int(score))
  seconds = b.map(score => Int(score))
  sums = firsts.flat_map(first => seconds.map(second => first + second))
  expect combine([of_guesses(firsts), of_guesses(seconds)]) == of_guesses(sums)
}

test "seventy coin tosses outgrow a machine word, and stay exact" {
  tosses = combine(List.filled(70, of_guesses([0, 2])))
  expect "{tosses.total}" == "1180591620717411303424"
  expect tosses.chance_to_reach(69).exact() == "71/1180591620717411303424"
  expect tosses.chance_to_reach(0).exact() == "1"
  expect tosses.chance_to_reach(70.01).exact() == "0"
  expect tosses.average().exact() == "35"
}

test "a score that no guess gets isn't listed" {
  var distribution = Distribution()
  distribution.add(3, nat(0))
  expect distribution.ways.is_empty()
}
