// Multiple selections, in which a student ticks some of the options.
import big { Nat }
import ./credit { Tally }
import ./polynomial { Polynomial }

// `wrong` leaves out the options that hints rule out. A guess has from `fewest` to `most` ticks.
pub data Selection { right: Size, wrong: Size, fewest: Size, most: Size }
  where fewest <= right <= most

// Counts the sensible guesses that get each tally.
pub fn Selection.count(self) -> List<(Tally, Nat)> {
  var counts = List<(Tally, Nat)>()
  wrong_choices = binomials(@wrong)
  for right, right_ways in binomials(@right) {
    for wrong, wrong_ways in wrong_choices {
      if @fewest <= right + wrong <= @most {
        counts.push((Tally { right, wrong, missed: @right - right }, right_ways.mul(wrong_ways)))
      }
    }
  }

  counts
}

// The ways to choose none of n things, one of them, and so on.
fn binomials(n: Size) -> List<Nat> {
  var row = Polynomial.of([1])
  for _ in 0..n { row = row.times_linear(1, 1) }
  row.counts()
}
