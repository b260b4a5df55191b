// Multiple selections, in which a student ticks some of the options.
import big { Nat }
import ./budget { Budget }
import ./credit { Marks, Tally, counted_as, tallies }
import ./polynomial { AnyNumber, AnyNumbers, Polynomial }
import ./sheets { all_sheets, is_histogram }

part proofs/selection

// `wrong` leaves out the options that hints rule out. A guess has from `fewest` to `most` ticks.
pub data Selection { right: Size, wrong: Size, fewest: Size, most: Size }
  where fewest <= right <= most

pub spec fn Selection.allows_ticks(self, ticks: Int) -> Bool {
  @fewest <= ticks <= @most and ticks <= @right + @wrong
}

// The most ticks that both `choose` and the hints allow.
pub fn Selection.most_ticks(self) -> Size { min(@most, @right + @wrong) }

pub fn Selection.has_choice_of_ticks(self) -> Bool { @fewest < @most_ticks() }

pub fn Selection.nearest_ticks(self, wanted: Size) -> Size {
  claim @allows_ticks(result)
  claim every other: Size {
    if @allows_ticks(other) and other != result { (result - wanted).abs() < (other - wanted).abs() }
  }

  wanted.clamp(@fewest, @most_ticks())
}

// For each way to tick some of these options, how many it ticks. A tick is a 1 on the sheet.
pub spec fn ticks_among(options: Int) -> List<Int> {
  claim every ticked in result { 0 <= ticked <= max(options, 0) }

  all_sheets(options, 2).map(sheet => sheet.sum())
}

// The marks of each sensible sheet. Any ticks at the right options go with any at the wrong ones.
pub spec fn Selection.marked_sheets(self) -> List<Marks> {
  ticks_among(@right)
    .flat_map(right => ticks_among(@wrong)
      .map(wrong => Marks { right, wrong, missed: @right - right }))
    .filter(marks => @fewest <= marks.right + marks.wrong <= @most)
}

// Counts the sensible guesses that get each tally.
pub fn Selection.count(self, edit budget: Budget) -> List<(Tally, Nat)> {
  claim if succeeds { tallies(result, @marked_sheets()) }

  var counts = List<(Tally, Nat)>(), kept = 0
  wrong_choices = binomials(@wrong, edit budget)
  for right, right_ways in binomials(@right, edit budget) {
    invariant every marks: Marks {
      counted_as(counts, marks) == if 0 <= marks.right < right { @ways_to_get(marks) } else { 0 }
    }

    for wrong, wrong_ways in wrong_choices {
      invariant every marks: Marks {
        is_done = 0 <= marks.right < right or (marks.right == right and 0 <= marks.wrong < wrong)
        counted_as(counts, marks) == if is_done { @ways_to_get(marks) } else { 0 }
      }

      if @fewest <= right + wrong <= @most {
        // A row has a tally, and a product that's as long as its two factors.
        kept += 7 + right_ways.limbs.size + wrong_ways.limbs.size
        budget.make_room(kept)
        counts.push((Tally { right, wrong, missed: @right - right }, right_ways.mul(wrong_ways)))
      }
    }
  }

  prove every marks: Marks {
    counted_as(counts, marks) == @marked_sheets().count(sheet => sheet == marks)
  } by {
    choices_multiply(self, marks)
  }

  counts
}

// The ways to choose none of n things, one of them, and so on.
fn binomials(n: Size, edit budget: Budget) -> List<Nat> {
  claim if succeeds { is_histogram(result, ticks_among(n)) }

  var row = Polynomial.of([1])
  for done in 0..n {
    invariant every x: AnyNumber { row.at(x.value) == (1 + x.value).power(done) }

    budget.spend(row.footprint())
    row = row.times_linear(1, 1)
  }

  prove every x: AnyNumber {
    row.at(x.value) == ticks_among(n).sum(ticked => x.value.power(ticked))
  } by {
    binomial_theorem(n, x.value)
  }

  row.counts()
}
