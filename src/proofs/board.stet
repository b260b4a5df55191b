// Adds up x to the power of each sheet's right answers, a blank at a time.
part of board

// What writing this word in the blank multiplies a sheet's term by.
pub spec fn Blank.weight(self, word: Int, x: Int) -> Int {
  if word == @answer { x } else { Int(@fits.get(word) == true) }
}

spec fn term_of(blanks: [Blank], sheet: [Int], x: Int) -> Int {
  if all_fit(blanks, sheet) { x.power(right_answers(blanks, sheet)) } else { 0 }
}

proof fn split_first_blank(blanks: [Blank], first: Int, rest: [Int], x: Int) {
  require blanks.size > 0
  claim term_of(blanks, [first] + rest, x)
    == blanks[0].weight(first, x) * term_of(blanks[1..], rest, x)

  prove all_fit(blanks, [first] + rest)
    == (blanks[0].fits.get(first) == true and all_fit(blanks[1..], rest))
  prove ([first] + rest)[1..] == rest
}

// With reuse, each blank has a factor of its own.
spec fn product_of(blanks: [Blank], x: Int) -> Int {
  blank = blanks.first() else return 1
  (blank.fits.count(fits => fits) - 1 + x) * product_of(blanks[1..], x)
}

proof fn sum_weights(blank: Blank, x: Int) {
  claim range_list(0, blank.fits.size).sum(word => blank.weight(word, x))
    == blank.fits.count(fits => fits) - 1 + x

  prove every n in 0..=blank.fits.size {
    range_list(0, n).sum(word => Int(blank.fits.get(word) == true))
      == blank.fits[..n].count(fits => fits)
  }

  sum_differs_at(
    range_list(0, blank.fits.size),
    blank.answer,
    word => blank.weight(word, x),
    word => Int(blank.fits.get(word) == true),
  )
}

proof fn product_is_sum(blanks: [Blank], words: Int, x: Int) {
  require every blank in blanks { blank.fits.size == words }
  decreases blanks.size
  claim all_sheets(blanks.size, words).sum(sheet => term_of(blanks, sheet, x))
    == product_of(blanks, x)

  if blanks.first() is some(blank) {
    later = blanks[1..]
    rests = all_sheets(later.size, words)
    product = product_of(later, x)
    product_is_sum(later, words, x)
    prove every first in 0..words {
      rests.sum(rest => term_of(blanks, [first] + rest, x)) == product * blank.weight(first, x)
    } by {
      prove every rest in rests {
        term_of(blanks, [first] + rest, x) == blank.weight(first, x) * term_of(later, rest, x)
      } by {
        split_first_blank(blanks, first, rest, x)
      }

      sum_scaled(
        rests,
        blank.weight(first, x),
        rest => term_of(later, rest, x),
        rest => term_of(blanks, [first] + rest, x),
      )
    }

    sheets.sum_by_first_word(
      blanks.size,
      words,
      sheet => term_of(blanks, sheet, x),
      first => product * blank.weight(first, x),
    )
    sum_scaled(
      range_list(0, words),
      product,
      word => blank.weight(word, x),
      word => product * blank.weight(word, x),
    )
    sum_weights(blank, x)
  }
}

proof fn sum_marked_sheets(board: Board, permits_reuse: Bool, x: Int) {
  claim board.marked_sheets(permits_reuse).sum(right => x.power(right))
    == all_sheets(board.blanks.size, board.copies.size)
      .sum(sheet => if board.is_sensible(sheet, permits_reuse) {
        x.power(right_answers(board.blanks, sheet))
      } else {
        0
      })

  filter_sum(
    all_sheets(board.blanks.size, board.copies.size),
    sheet => board.is_sensible(sheet, permits_reuse),
    sheet => x.power(right_answers(board.blanks, sheet)),
  )
}

proof fn product_enumerates(board: Board, counts: Polynomial) {
  require board.clashes.is_empty()
  require every x: AnyNumber { counts.at(x.value) == product_of(board.blanks, x.value) }
  claim counts.enumerates(board.marked_sheets(permits_reuse: true))

  prove every x: AnyNumber {
    counts.at(x.value) == board.marked_sheets(true).sum(right => x.value.power(right))
  } by {
    sum_marked_sheets(board, true, x.value)
    product_is_sum(board.blanks, board.copies.size, x.value)
    sum_same(
      all_sheets(board.blanks.size, board.copies.size),
      sheet => if board.is_sensible(sheet, true) {
        x.value.power(right_answers(board.blanks, sheet))
      } else {
        0
      },
      sheet => term_of(board.blanks, sheet, x.value),
    )
  }
}
