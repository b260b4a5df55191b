import random { Rng }
import ./drawn_exercises { pick }

type Score = Int where 0 <= it <= 5

// Each score in the list is one guess.
fn of_guesses(scores: [Int]) -> Distribution {
  var distribution = Distribution()
  for score in scores { distribution.add(Points.units(score * 50), nat(1)) }
  distribution
}

test "combining two exercises pairs every guess with every other" (a: List<Score>, b: List<Score>) {
  firsts = a.map(score => Int(score))
  seconds = b.map(score => Int(score))
  sums = firsts.flat_map(first => seconds.map(second => first + second))
  expect combine([of_guesses(firsts), of_guesses(seconds)]) == of_guesses(sums)
}

// Its scores are some of the steps in a range, and its counts are often at the edge of a machine
// word.
fn draw_distribution(edit rng: Rng, step: Int) -> Distribution {
  lowest = pick(edit rng, [0, 0, 0, 1, 7])
  gap = step * pick(edit rng, [1, 1, 1, 1, 1, 2, 3, 1000])
  var distribution = Distribution()
  for at in 0..pick(edit rng, [0, 1, 2, 20, 30, 30, 40, 40, 40, 60]) {
    ways = pick(edit rng, [0, 1, 1, 2, 3, 1 << 31, (1 << 32) - 1, 1 << 32, Int.max_value()])
    distribution.add(Points.units(lowest * step + at * gap), nat(ways))
  }

  distribution
}

test "combining drawn parts gives what pairing their scores by hand does" {
  var rng = random.new(each(0..200))
  step = pick(edit rng, [1, 25, 33, 100])
  parts = List.filled_by(rng.below(6), _ => draw_distribution(edit rng, step))
  var by_hand = Map.of_pairs([(Points.units(0), nat(1))])
  for part in parts {
    for score, ways in replace(edit by_hand, Map()) {
      for more, more_ways in part.ways {
        edit count = by_hand.get_or_insert(score + more, nat(0))
        count = count.add(ways.mul(more_ways))
      }
    }
  }

  expect combine(parts).ways == by_hand
}

test "seventy coin tosses outgrow a machine word, and stay exact" {
  tosses = combine(List.filled(70, of_guesses([0, 2])))
  expect "{tosses.total}" == "1180591620717411303424"
  expect tosses.chance_to_reach(69).exact() == "71/1180591620717411303424"
  expect tosses.chance_to_reach(0).exact() == "1"
  expect tosses.chance_to_reach(70.01).exact() == "0"
  expect tosses.average().exact() == "35"
}
