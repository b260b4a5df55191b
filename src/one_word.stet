// The habit of picking one word from a bank with reuse, and writing it wherever the hints allow.
//
// Each word has to be as likely as the next, however many sheets it leads to. So we count as if the
// student guessed at every blank, and then wrote the word over the guesses where it fits. That
// gives every word the same number of guesses.
import big { Nat }
import ./board { Blank, Board }
import ./budget { Budget }
import ./polynomial { Polynomial }

// Most coefficients here are short, so making one costs more than its digits do.
const steps_for_coefficient = 5

// Counts the guesses with no blanks right, with one right, and so on.
pub fn count(board: Board, edit budget: Budget) -> List<Nat> {
  require board.clashes.is_empty()

  choices = board.blanks.map(blank => blank.fits.count(fits => fits))
  var counts = Polynomial {}
  for word in 0..board.copies.size {
    if board.blanks.any(blank => blank.fits[word]) {
      counts.add(count_for_word(board.blanks, choices, word, edit budget))
    }
  }

  counts.counts()
}

// `choices` says how many words fit each blank.
fn count_for_word(blanks: [Blank], choices: [Int], word: Size, edit budget: Budget) -> Polynomial {
  // The blanks that the word gets right are added last, which keeps the polynomial short.
  var guessed = Polynomial.of([1]), right: Size = 0
  for at, blank in blanks {
    budget.spend(guessed.footprint() + guessed.coefficients.size * steps_for_coefficient)
    if blank.fits[word] {
      guessed.scale(choices[at])
      if word == blank.answer { right += 1 }
    } else {
      guessed = guessed.times_linear(choices[at] - 1, 1)
    }
  }

  var counts = Polynomial {}
  counts.add(guessed, power: right)
  counts
}
