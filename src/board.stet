// Blanks to fill from a bank of words. Matching, word banks and ordering all come down to this.
import big { Nat }
import ./polynomial { Polynomial }

pub type Copies = Int where it >= 1

// Words are numbered, and identical words share a number. `fits` says, for each word, whether it's
// a sensible guess here. The right answer always is.
pub data Blank { answer: Size, fits: List<Bool> } where answer < fits.size, fits[answer]

pub data Board {
  copies: List<Copies>,  // How often each word is in the bank.
  blanks: List<Blank>,
  clashes: Set<(Int, Int)> = Set(),  // Pairs of words whose second can't directly follow the first.
} where blanks.all(blank => blank.fits.size == copies.size)

// Counts the sensible guesses with no blanks right, with one right, and so on, if any word may be
// used any number of times. The blanks are then independent.
pub fn Board.count_with_reuse(self) -> List<Nat> {
  require @clashes.is_empty()

  var counts = Polynomial.of([1])
  for blank in @blanks {
    counts = counts.times_linear(blank.fits.count(fits => fits) - 1, 1)
  }

  counts.counts()
}
