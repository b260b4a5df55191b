// The habit of picking one word from a bank with reuse, and writing it wherever the hints allow.
//
// Each word has to be as likely as the next, however many sheets it leads to. So we count as if the
// student guessed at every blank, and then wrote the word over the guesses where it fits. That
// gives every word the same number of guesses.
import big { Nat }
import ./board { Blank, Board, all_fit, right_answers }
import ./budget { Budget }
import ./polynomial { AnyNumber, Polynomial }
import ./sheets { all_sheets, is_histogram }

part proofs/one_word

// Most coefficients here are short, so making one costs more than its digits do.
const steps_for_coefficient = 5

// The words that fit at least one blank.
pub spec fn pickable_words(board: Board) -> List<Int> {
  range_list(0, board.copies.size)
    .filter(word => board.blanks.any(blank => blank.fits.get(word) == true))
}

// The sheet, with the word written over it wherever the hints allow.
pub spec fn written_over(blanks: [Blank], word: Int, sheet: [Int]) -> List<Int> {
  claim result.size == min(blanks.size, sheet.size)
  claim every at, written in result {
    written == if blanks[at].fits.get(word) == true { word } else { sheet[at] }
  }

  if blanks.is_empty() or sheet.is_empty() { return [] }
  first = if blanks[0].fits.get(word) == true { word } else { sheet[0] }
  [first] + written_over(blanks[1..], word, sheet[1..])
}

// What the student may hand in. Each item is as likely as the next.
pub spec fn handed_in(board: Board) -> List<List<Int>> {
  guessed = all_sheets(board.blanks.size, board.copies.size)
    .filter(sheet => board.is_sensible(sheet, permits_reuse: true))
  pickable_words(board)
    .flat_map(word => guessed.map(sheet => written_over(board.blanks, word, sheet)))
}

pub proof fn hands_in_sensible_sheets(board: Board) {
  require board.clashes.is_empty()
  claim every sheet in handed_in(board) { board.is_sensible(sheet, permits_reuse: true) }
}

// For each of those sheets, how many of its answers are right.
pub spec fn marked_sheets(board: Board) -> List<Int> {
  claim every right in result { 0 <= right <= board.blanks.size }

  handed_in(board).map(sheet => right_answers(board.blanks, sheet))
}

// Counts the guesses with no blanks right, with one right, and so on.
pub fn count(board: Board, edit budget: Budget) -> List<Nat> {
  require board.clashes.is_empty()
  claim if succeeds { is_histogram(result, marked_sheets(board)) }

  choices = board.blanks.map(blank => blank.fits.count(fits => fits))
  var counts = Polynomial {}
  for word in 0..board.copies.size {
    invariant every x: AnyNumber {
      counts.at(x.value) == range_list(0, word).sum(done => if_picked(board.blanks, done, x.value))
    }

    if board.blanks.any(blank => blank.fits[word]) {
      counts.add(count_for_word(board.blanks, choices, word, edit budget))
    }
  }

  proof products_enumerate(board, counts)
  counts.counts()
}

// `choices` says how many words fit each blank.
fn count_for_word(blanks: [Blank], choices: [Int], word: Size, edit budget: Budget) -> Polynomial {
  proved require choices.size == blanks.size,
    every at, blank in blanks { choices[at] == blank.fits.count(fits => fits) }
  claim if succeeds {
    every x: AnyNumber { result.at(x.value) == product_for(blanks, word, x.value) }
  }

  // The blanks that the word gets right are added last, which keeps the polynomial short.
  var guessed = Polynomial.of([1]), right: Size = 0
  for at, blank in blanks {
    invariant every x: AnyNumber {
      guessed.at(x.value) * x.value.power(right) * product_for(blanks[at..], word, x.value)
        == product_for(blanks, word, x.value)
    }

    budget.spend(guessed.footprint() + guessed.coefficients.size * steps_for_coefficient)
    if blank.fits[word] {
      guessed.scale(choices[at])
      if blank.answers.has(word) { right += 1 }
    } else {
      guessed = guessed.times_linear(choices[at] - blank.answers.size, blank.answers.size)
    }
  }

  var counts = Polynomial {}
  counts.add(guessed, power: right)
  counts
}
