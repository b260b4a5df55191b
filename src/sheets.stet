// What it means to count answer sheets. Only claims use this, so it can be slow and obvious.
import big { Nat }
import ./proofs/sums

// Every way to write one of the words in each blank. A sheet only says which word is where, and not
// which copy of it, so identical words are interchangeable.
pub spec fn all_sheets(blanks: Int, words: Int) -> List<List<Int>> {
  claim every sheet in result { is_sheet(sheet, max(blanks, 0), words) }

  if blanks <= 0 { return [[]] }
  rests = all_sheets(blanks - 1, words)
  range_list(0, words).flat_map(first => rests.map(rest => [first] + rest))
}

pub spec fn is_sheet(sheet: [Int], blanks: Int, words: Int) -> Bool {
  sheet.size == blanks and every word in sheet { 0 <= word < words }
}

// No sheet is left out of that list, and none is in it twice.
pub proof fn each_sheet_is_listed_once(sheet: [Int], blanks: Int, words: Int) {
  require is_sheet(sheet, blanks, words)
  decreases blanks
  claim all_sheets(blanks, words).sum(listed => Int(listed == sheet)) == 1

  if sheet.first() is some(word) {
    tail = sheet[1..]
    each_sheet_is_listed_once(tail, blanks - 1, words)

    sum_by_first_word(blanks, words, listed => Int(listed == sheet), first => Int(first == word))
    sum_differs_at(range_list(0, words), word, first => Int(first == word), _ => 0)
  }
}

pub proof fn sum_by_first_word(
  blanks: Int,
  words: Int,
  f: fn(List<Int>) -> Int,
  subtotal: fn(Int) -> Int,
) {
  require blanks > 0
  require every first in 0..words {
    subtotal(first) == all_sheets(blanks - 1, words).sum(rest => f([first] + rest))
  }

  claim all_sheets(blanks, words).sum(f) == range_list(0, words).sum(subtotal)

  rests = all_sheets(blanks - 1, words)
  sums.sum_of_pairs(range_list(0, words), rests, (first, rest) => [first] + rest, f, subtotal)
}

// `counts` says how many of the numbers are 0, how many are 1, and so on, and leaves none out.
pub spec fn is_histogram(counts: [Nat], numbers: [Int]) -> Bool {
  (every number, count in counts { count.value() == numbers.count(other => other == number) })
    and (every number in numbers { 0 <= number < counts.size })
}
