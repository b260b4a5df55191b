// A weighted count of the ways to fill some rows from a bank. It's the link between a board's
// sheets and its rook polynomial, which takes the blanks in another order and puts off some
// choices.
import ../sheets { all_sheets }

// A loose row takes a word from the bank, but is nobody's neighbor, so clashes pass it by.
pub spec data Row { weights: List<Int>, is_loose: Bool }

// How many copies of each word are left, and the word that the next row follows.
pub spec data Bank { left: List<Int>, previous: Int?, clashes: Set<(Int, Int)> }

pub spec fn item(numbers: [Int], at: Int) -> Int { numbers.get(at) else 0 }

pub spec fn with_item(numbers: [Int], at: Int, number: Int) -> List<Int> {
  claim result.size == numbers.size

  if 0 <= at < numbers.size { numbers.with_item_at(at, number) } else { numbers }
}

pub spec fn Bank.bars(self, word: Int) -> Bool {
  @previous is some(previous) and @clashes.has((previous, word))
}

pub spec fn Bank.offer(self, row: Row, word: Int) -> Int {
  if item(@left, word) > 0 and (row.is_loose or not @bars(word)) {
    item(row.weights, word)
  } else {
    0
  }
}

pub spec fn Bank.after(self, row: Row, word: Int) -> Bank {
  Bank {
    left: with_item(@left, word, item(@left, word) - 1),
    previous: if row.is_loose { @previous } else { word },
    clashes: @clashes,
  }
}

// The product of the sheet's weights, or zero if it overdraws the bank or has a clash.
pub spec fn worth(rows: [Row], bank: Bank, sheet: [Int]) -> Int {
  if rows.is_empty() or sheet.is_empty() { return 1 }
  bank.offer(rows[0], sheet[0]) * worth(rows[1..], bank.after(rows[0], sheet[0]), sheet[1..])
}

pub spec fn fill(rows: [Row], bank: Bank) -> Int {
  opaque

  claim if rows.is_empty() { result == 1 }

  all_sheets(rows.size, bank.left.size).sum(sheet => worth(rows, bank, sheet))
}

// The part of the count in which `row` has this word, and `others` are filled after it.
pub spec fn fill_with(row: Row, word: Int, others: [Row], bank: Bank) -> Int {
  bank.offer(row, word) * fill(others, bank.after(row, word))
}

pub proof fn fill_first_row(rows: [Row], bank: Bank) {
  require rows.size > 0
  claim fill(rows, bank)
    == range_list(0, bank.left.size).sum(word => fill_with(rows[0], word, rows[1..], bank))

  row = rows[0]
  others = rows[1..]
  rests = all_sheets(others.size, bank.left.size)
  prove every word in 0..bank.left.size {
    fill_with(row, word, others, bank) == rests.sum(rest => worth(rows, bank, [word] + rest))
  } by {
    sum_scaled(
      rests,
      bank.offer(row, word),
      rest => worth(others, bank.after(row, word), rest),
      rest => worth(rows, bank, [word] + rest),
    )
  }

  sheets.sum_by_first_word(
    rows.size,
    bank.left.size,
    sheet => worth(rows, bank, sheet),
    word => fill_with(row, word, others, bank),
  )
}

// A loose row can be filled first, wherever it is.
pub proof fn fill_loose_row(rows: [Row], at: Int, bank: Bank) {
  require 0 <= at < rows.size, rows[at].is_loose
  decreases at
  claim fill(rows, bank)
    == range_list(0, bank.left.size).sum(word => fill_with(rows[at], word, rows.without(at), bank))

  fill_first_row(rows, bank)
  if at == 0 {} else {
    words = range_list(0, bank.left.size)
    first = rows[0]
    loose = rows[at]
    later = rows[1..]
    others = rows.without(at)
    middle = later.without(at - 1)
    prove others[0] == first and others[1..] == middle
    prove every one in words {
      fill_with(first, one, later, bank)
        == words.sum(other => fill_with_both(first, one, loose, other, middle, bank))
    } by {
      fill_loose_row(later, at - 1, bank.after(first, one))
      sum_scaled(
        words,
        bank.offer(first, one),
        other => fill_with(loose, other, middle, bank.after(first, one)),
        other => fill_with_both(first, one, loose, other, middle, bank),
      )
    }

    prove every other in words {
      fill_with(loose, other, others, bank)
        == words.sum(one => fill_with_both(first, one, loose, other, middle, bank))
    } by {
      fill_first_row(others, bank.after(loose, other))
      prove every one in words {
        fill_with_both(first, one, loose, other, middle, bank)
          == fill_with_both(loose, other, first, one, middle, bank)
      } by {
        two_rows_swap(first, one, loose, other, middle, bank)
      }

      sum_scaled(
        words,
        bank.offer(loose, other),
        one => fill_with(first, one, middle, bank.after(loose, other)),
        one => fill_with_both(first, one, loose, other, middle, bank),
      )
    }

    sum_by_rows_or_columns(
      words,
      words,
      (one, other) => fill_with_both(first, one, loose, other, middle, bank),
      one => fill_with(first, one, later, bank),
      other => fill_with(loose, other, others, bank),
    )
  }
}

spec fn fill_with_both(
  first: Row,
  one: Int,
  second: Row,
  other: Int,
  rest: [Row],
  bank: Bank,
) -> Int {
  bank.offer(first, one) * fill_with(second, other, rest, bank.after(first, one))
}

proof fn two_rows_swap(row: Row, one: Int, loose: Row, other: Int, rest: [Row], bank: Bank) {
  require loose.is_loose
  claim fill_with_both(row, one, loose, other, rest, bank)
    == fill_with_both(loose, other, row, one, rest, bank)

  prove bank.after(row, one).after(loose, other).left
    == bank.after(loose, other).after(row, one).left
}

pub proof fn loose_rows_go_in_any_order(rows: [Row], reordered: [Row], bank: Bank) {
  require is_permutation(rows, reordered), every row in rows { row.is_loose }
  decreases rows.size
  claim fill(rows, bank) == fill(reordered, bank)

  if rows.first() is some(first) {
    if reordered.find_where(row => row == first) is some(at) {
      later = rows[1..]
      others = reordered.without(at)
      fill_first_row(rows, bank)
      fill_loose_row(reordered, at, bank)
      words = range_list(0, bank.left.size)
      prove every word in words {
        fill_with(first, word, later, bank) == fill_with(first, word, others, bank)
      } by {
        loose_rows_go_in_any_order(later, others, bank.after(first, word))
      }
    }
  }
}

// All that matters about the previous word is which words it bars.
pub spec fn Bank.is_like(self, other: Bank) -> Bool {
  @left == other.left
    and identical(@clashes, other.clashes)
    and every word in 0..@left.size { @bars(word) == other.bars(word) }
}

pub proof fn like_banks_fill_alike(rows: [Row], bank: Bank, other: Bank) {
  require bank.is_like(other)
  claim fill(rows, bank) == fill(rows, other)

  listed = all_sheets(rows.size, bank.left.size)
  prove every sheet in listed { worth(rows, bank, sheet) == worth(rows, other, sheet) } by {
    like_banks_are_worth_alike(rows, bank, other, sheet)
  }
}

proof fn like_banks_are_worth_alike(rows: [Row], bank: Bank, other: Bank, sheet: [Int]) {
  require bank.is_like(other)
  decreases rows.size
  claim worth(rows, bank, sheet) == worth(rows, other, sheet)

  if rows.size > 0 and sheet.size > 0 {
    like_banks_are_worth_alike(
      rows[1..],
      bank.after(rows[0], sheet[0]),
      other.after(rows[0], sheet[0]),
      sheet[1..],
    )
  }
}
