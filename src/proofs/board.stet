// Adds up x to the power of each sheet's right answers, a blank at a time.
part of board

import ./filling { Bank, Row, fill, worth }
import ./sums

// What writing this word in the blank multiplies a sheet's term by.
pub spec fn Blank.weight(self, word: Int, x: Int) -> Int {
  if @answers.has(word) { x } else { Int(@fits.get(word) == true) }
}

spec fn term_of(blanks: [Blank], sheet: [Int], x: Int) -> Int {
  if all_fit(blanks, sheet) { x.power(right_answers(blanks, sheet)) } else { 0 }
}

// With reuse, each blank has a factor of its own.
pub spec fn Blank.factor(self, x: Int) -> Int {
  @fits.count(fits => fits) - @answers.size + @answers.size * x
}

spec fn product_of(blanks: [Blank], x: Int) -> Int {
  blank = blanks.first() else return 1
  blank.factor(x) * product_of(blanks[1..], x)
}

pub proof fn sum_weights(blank: Blank, x: Int) {
  claim range_list(0, blank.fits.size).sum(word => blank.weight(word, x)) == blank.factor(x)

  sums.sum_over_some(blank.answers, blank.fits.size, _ => 1, word => Int(blank.answers.has(word)))
  sums.sum_plus_scaled(
    range_list(0, blank.fits.size),
    word => Int(blank.fits.get(word) == true),
    x - 1,
    word => Int(blank.answers.has(word)),
    word => blank.weight(word, x),
  )
}

proof fn product_is_sum(blanks: [Blank], words: Int, x: Int) {
  require every blank in blanks { blank.fits.size == words }
  decreases blanks.size
  claim all_sheets(blanks.size, words).sum(sheet => term_of(blanks, sheet, x))
    == product_of(blanks, x)

  if blanks.first() is some(blank) {
    later = blanks[1..]
    rests = all_sheets(later.size, words)
    product = product_of(later, x)
    product_is_sum(later, words, x)
    prove every first in 0..words {
      rests.sum(rest => term_of(blanks, [first] + rest, x)) == product * blank.weight(first, x)
    } by {
      sum_scaled(
        rests,
        blank.weight(first, x),
        rest => term_of(later, rest, x),
        rest => term_of(blanks, [first] + rest, x),
      )
    }

    sheets.sum_by_first_word(
      blanks.size,
      words,
      sheet => term_of(blanks, sheet, x),
      first => product * blank.weight(first, x),
    )
    sum_scaled(
      range_list(0, words),
      product,
      word => blank.weight(word, x),
      word => product * blank.weight(word, x),
    )
    sum_weights(blank, x)
  }
}

proof fn sum_marked_sheets(board: Board, permits_reuse: Bool, x: Int) {
  claim board.marked_sheets(permits_reuse).sum(right => x.power(right))
    == all_sheets(board.blanks.size, board.copies.size)
      .sum(sheet => if board.is_sensible(sheet, permits_reuse) {
        x.power(right_answers(board.blanks, sheet))
      } else {
        0
      })
}

proof fn product_enumerates(board: Board, counts: Polynomial) {
  require board.clashes.is_empty()
  require every x: AnyNumber { counts.at(x.value) == product_of(board.blanks, x.value) }
  claim counts.enumerates(board.marked_sheets(permits_reuse: true))

  prove every x: AnyNumber {
    counts.at(x.value) == board.marked_sheets(true).sum(right => x.value.power(right))
  } by {
    sum_marked_sheets(board, true, x.value)
    product_is_sum(board.blanks, board.copies.size, x.value)
    sum_same(
      all_sheets(board.blanks.size, board.copies.size),
      sheet => if board.is_sensible(sheet, true) {
        x.value.power(right_answers(board.blanks, sheet))
      } else {
        0
      },
      sheet => term_of(board.blanks, sheet, x.value),
    )
  }
}

// Without clashes, no blank is another's neighbor.
pub spec fn Board.row(self, blank: Blank, x: Int) -> Row {
  Row {
    weights: range_list(0, @copies.size).map(word => blank.weight(word, x)),
    is_loose: @clashes.is_empty(),
  }
}

pub spec fn Board.rows(self, blanks: [Blank], x: Int) -> List<Row> {
  blanks.map(blank => @row(blank, x))
}

pub spec fn Board.full_bank(self) -> Bank {
  Bank { left: @copies, previous: none, clashes: @clashes }
}

spec fn can_supply(bank: Bank, sheet: [Int]) -> Bool {
  reuses_nothing(bank.left, sheet)
    and has_no_clash(bank.clashes, sheet)
    and (sheet.is_empty() or not bank.bars(sheet[0]))
}

proof fn supply_first_word(bank: Bank, row: Row, word: Int, rest: [Int]) {
  require 0 <= word < bank.left.size, row.is_loose == bank.clashes.is_empty()
  claim can_supply(bank, [word] + rest)
    == (bank.left[word] > 0 and not bank.bars(word) and can_supply(bank.after(row, word), rest))
}

proof fn worth_is_term(board: Board, blanks: [Blank], bank: Bank, sheet: [Int], x: Int) {
  require identical(bank.clashes, board.clashes), bank.left.size == board.copies.size
  require sheets.is_sheet(sheet, blanks.size, bank.left.size),
    every copies in bank.left { copies >= 0 }
  decreases blanks.size
  claim worth(board.rows(blanks, x), bank, sheet)
    == if can_supply(bank, sheet) { term_of(blanks, sheet, x) } else { 0 }

  if blanks.size > 0 {
    row = board.row(blanks[0], x)
    word = sheet[0]
    prove sheet == [word] + sheet[1..]
    prove bank.offer(row, word)
      == if bank.left[word] > 0 and not bank.bars(word) { blanks[0].weight(word, x) } else { 0 }
    supply_first_word(bank, row, word, sheet[1..])
    if bank.left[word] > 0 {
      worth_is_term(board, blanks[1..], bank.after(row, word), sheet[1..], x)
    }
  }
}

// Filling a board's rows adds up its sensible sheets that reuse nothing.
pub proof fn filling_counts_sheets(board: Board, x: Int) {
  claim fill(board.rows(board.blanks, x), board.full_bank())
    == board.marked_sheets(permits_reuse: false).sum(right => x.power(right))

  rows = board.rows(board.blanks, x)
  listed = all_sheets(board.blanks.size, board.copies.size)
  prove every sheet in listed {
    worth(rows, board.full_bank(), sheet)
      == if board.is_sensible(sheet, false) {
        x.power(right_answers(board.blanks, sheet))
      } else {
        0
      }
  } by {
    worth_is_term(board, board.blanks, board.full_bank(), sheet, x)
  }
}
