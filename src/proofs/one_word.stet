// Adds up x to the power of each sheet's right answers, a word and then a blank at a time.
part of one_word

import ../board { sum_weights }
import ./sums

spec fn factor_for(blank: Blank, word: Int, x: Int) -> Int {
  choices = blank.fits.count(fits => fits)
  if blank.answers.has(word) { return choices * x }
  if blank.fits.get(word) == true { choices } else { blank.factor(x) }
}

spec fn product_for(blanks: [Blank], word: Int, x: Int) -> Int {
  blank = blanks.first() else return 1
  factor_for(blank, word, x) * product_for(blanks[1..], word, x)
}

spec fn if_picked(blanks: [Blank], word: Int, x: Int) -> Int {
  if blanks.any(blank => blank.fits.get(word) == true) { product_for(blanks, word, x) } else { 0 }
}

// What this guess in the blank multiplies a sheet's term by, once the word is written over it.
spec fn weight_for(blank: Blank, word: Int, guess: Int, x: Int) -> Int {
  if blank.fits.get(guess) != true { return 0 }
  written = if blank.fits.get(word) == true { word } else { guess }
  if blank.answers.has(written) { x } else { 1 }
}

spec fn term_for(blanks: [Blank], word: Int, sheet: [Int], x: Int) -> Int {
  if not all_fit(blanks, sheet) { return 0 }
  x.power(right_answers(blanks, written_over(blanks, word, sheet)))
}

proof fn weights_make_factor(blank: Blank, word: Int, x: Int) {
  claim range_list(0, blank.fits.size).sum(guess => weight_for(blank, word, guess, x))
    == factor_for(blank, word, x)

  guesses = range_list(0, blank.fits.size)
  if blank.fits.get(word) == true {
    sum_scaled(
      guesses,
      if blank.answers.has(word) { x } else { 1 },
      guess => Int(blank.fits.get(guess) == true),
      guess => weight_for(blank, word, guess, x),
    )
  } else {
    sum_same(guesses, guess => weight_for(blank, word, guess, x), guess => blank.weight(guess, x))
    sum_weights(blank, x)
  }
}

proof fn split_first_guess(blanks: [Blank], word: Int, first: Int, rest: [Int], x: Int) {
  require blanks.size > 0
  claim term_for(blanks, word, [first] + rest, x)
    == weight_for(blanks[0], word, first, x) * term_for(blanks[1..], word, rest, x)
}

proof fn terms_make_product(blanks: [Blank], words: Int, word: Int, x: Int) {
  require every blank in blanks { blank.fits.size == words }
  decreases blanks.size
  claim all_sheets(blanks.size, words).sum(sheet => term_for(blanks, word, sheet, x))
    == product_for(blanks, word, x)

  if blanks.first() is some(blank) {
    later = blanks[1..]
    rests = all_sheets(later.size, words)
    product = product_for(later, word, x)
    terms_make_product(later, words, word, x)
    prove every first in 0..words {
      rests.sum(rest => term_for(blanks, word, [first] + rest, x))
        == product * weight_for(blank, word, first, x)
    } by {
      prove every rest in rests {
        term_for(blanks, word, [first] + rest, x)
          == weight_for(blank, word, first, x) * term_for(later, word, rest, x)
      } by {
        split_first_guess(blanks, word, first, rest, x)
      }

      sum_scaled(
        rests,
        weight_for(blank, word, first, x),
        rest => term_for(later, word, rest, x),
        rest => term_for(blanks, word, [first] + rest, x),
      )
    }

    sheets.sum_by_first_word(
      blanks.size,
      words,
      sheet => term_for(blanks, word, sheet, x),
      first => product * weight_for(blank, word, first, x),
    )
    weights_make_factor(blank, word, x)
  }
}

proof fn products_add_up_sheets(board: Board, x: Int) {
  require board.clashes.is_empty()
  claim marked_sheets(board).sum(right => x.power(right))
    == range_list(0, board.copies.size).sum(word => if_picked(board.blanks, word, x))

  blanks = board.blanks
  listed = all_sheets(blanks.size, board.copies.size)
  guessed = listed.filter(sheet => board.is_sensible(sheet, permits_reuse: true))
  prove every word in pickable_words(board) {
    guessed.sum(sheet => x.power(right_answers(blanks, written_over(blanks, word, sheet))))
      == product_for(blanks, word, x)
  } by {
    terms_make_product(blanks, board.copies.size, word, x)
    filter_sum(
      listed,
      sheet => board.is_sensible(sheet, permits_reuse: true),
      sheet => x.power(right_answers(blanks, written_over(blanks, word, sheet))),
    )
  }

  sums.sum_of_pairs(
    pickable_words(board),
    guessed,
    (word, sheet) => written_over(blanks, word, sheet),
    sheet => x.power(right_answers(blanks, sheet)),
    word => product_for(blanks, word, x),
  )
  prove marked_sheets(board).sum(right => x.power(right))
    == pickable_words(board).sum(word => product_for(blanks, word, x))
  filter_sum(
    range_list(0, board.copies.size),
    word => blanks.any(blank => blank.fits.get(word) == true),
    word => product_for(blanks, word, x),
  )
}

proof fn products_enumerate(board: Board, counts: Polynomial) {
  require board.clashes.is_empty()
  require every x: AnyNumber {
    counts.at(x.value)
      == range_list(0, board.copies.size).sum(word => if_picked(board.blanks, word, x.value))
  }

  claim counts.enumerates(marked_sheets(board))

  prove every x: AnyNumber {
    counts.at(x.value) == marked_sheets(board).sum(right => x.value.power(right))
  } by {
    products_add_up_sheets(board, x.value)
  }
}
