// Blanks to fill from a bank of words. Matching, word banks and ordering all come down to this.
import big { Nat }
import ./budget { Budget }
import ./polynomial { AnyNumber, AnyNumbers, Polynomial }
import ./sheets { all_sheets, is_histogram }

part proofs/board

pub type Copies = Int where it >= 1

// Words are numbered, and identical words share a number. `fits` says, for each word, whether it's
// a sensible guess here. The right answers always are, and each is listed once.
pub data Blank { answers: List<Int>, fits: List<Bool> }
  where not answers.is_empty(),
    answers.all(word => fits.get(word) == true and answers.count(other => other == word) == 1)

pub data Board {
  copies: List<Copies>,  // How often each word is in the bank.
  blanks: List<Blank>,
  clashes: Set<(Int, Int)> = Set(),  // Pairs of words whose second can't directly follow the first.
} where blanks.all(blank => blank.fits.size == copies.size)

// Each blank has a word that its hints allow.
pub spec fn all_fit(blanks: [Blank], sheet: [Int]) -> Bool {
  sheet.size == blanks.size and every at, blank in blanks { blank.fits.get(sheet[at]) == true }
}

pub spec fn has_no_clash(clashes: Set<(Int, Int)>, sheet: [Int]) -> Bool {
  every at in 1..sheet.size { not clashes.has((sheet[at - 1], sheet[at])) }
}

// No word is on the sheet more often than it's in the bank.
pub spec fn reuses_nothing(bank: [Int], sheet: [Int]) -> Bool {
  every word, copies in bank { sheet.count(written => written == word) <= copies }
}

pub spec fn Board.is_sensible(self, sheet: [Int], permits_reuse: Bool) -> Bool {
  all_fit(@blanks, sheet)
    and has_no_clash(@clashes, sheet)
    and (permits_reuse or reuses_nothing(@copies, sheet))
}

pub spec fn right_answers(blanks: [Blank], sheet: [Int]) -> Int {
  claim 0 <= result <= blanks.size

  if blanks.is_empty() or sheet.is_empty() { return 0 }
  Int(blanks[0].answers.has(sheet[0])) + right_answers(blanks[1..], sheet[1..])
}

// A blank earns the same whichever of its answers it holds, and one right answer more than it does
// with any other word.
pub proof fn answers_earn_alike(blanks: [Blank], sheet: [Int], at: Int, answer: Int) {
  require sheet.size == blanks.size, 0 <= at < blanks.size, blanks[at].answers.has(answer)
  decreases at
  claim right_answers(blanks, sheet.with_item_at(at, answer))
    == right_answers(blanks, sheet) + Int(not blanks[at].answers.has(sheet[at]))

  if at > 0 { answers_earn_alike(blanks[1..], sheet[1..], at - 1, answer) }
}

// For each sensible sheet, how many of its answers are right.
pub spec fn Board.marked_sheets(self, permits_reuse: Bool) -> List<Int> {
  claim every right in result { 0 <= right <= @blanks.size }

  all_sheets(@blanks.size, @copies.size)
    .filter(sheet => @is_sensible(sheet, permits_reuse))
    .map(sheet => right_answers(@blanks, sheet))
}

// Counts the sensible guesses with no blanks right, with one right, and so on, if any word may be
// used any number of times. The blanks are then independent.
pub fn Board.count_with_reuse(self, edit budget: Budget) -> List<Nat> {
  require @clashes.is_empty()
  claim if succeeds { is_histogram(result, @marked_sheets(permits_reuse: true)) }

  var counts = Polynomial.of([1])
  for at, blank in @blanks {
    invariant every x: AnyNumber {
      counts.at(x.value) * product_of(@blanks[at..], x.value) == product_of(@blanks, x.value)
    }

    budget.spend(counts.footprint())
    right = blank.answers.size
    counts = counts.times_linear(blank.fits.count(fits => fits) - right, right)
  }

  proof product_enumerates(self, counts)
  counts.counts()
}
