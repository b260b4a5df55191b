import ./drawn_boards { DrawnBoard, count_by_right_answers, fitting_sheets }
import ./fraction { Fraction, nat }

// The chance of each number of right answers that can happen.
fn chances(counts: [Nat]) -> Map<Int, Text> {
  var total = Nat.zero()
  for ways in counts { total = total.add(ways) }
  var found = Map<Int, Text>()
  for right, ways in counts {
    if not ways.is_zero() {
      found[right] = Fraction { numerator: ways, denominator: total }.exact()
    }
  }

  found
}

test "each word is as likely as the next, however many sheets or copies it has" {
  // Word 0 gets both blanks right. Words 1 and 2 get the second wrong, and leave the first no
  // choice. Word 3 fits nowhere, so it's never picked.
  board = Board {
    copies: [1, 5, 1, 1],
    blanks: [
      Blank { answers: [0], fits: [true, false, false, false] },
      Blank { answers: [0], fits: [true, true, true, false] },
    ],
  }

  var budget = Budget(line: 1)
  expect chances(count(board, edit budget)) == Map.of_pairs([(1, "2/3"), (2, "1/3")])
}

test "the chances match writing out every sheet that has the word wherever it fits" (
  drawn: DrawnBoard,
) {
  board = drawn.board()
  sensible = fitting_sheets(board)
  var expected = List.filled(board.blanks.size + 1, Nat.zero())
  for word in 0..board.copies.size {
    if board.blanks.all(blank => not blank.fits[word]) { continue }
    var sheets = copy sensible
    for at, blank in board.blanks {
      if blank.fits[word] { sheets.retain(sheet => sheet[at] == word) }
    }

    weight = nat(sensible.size / sheets.size)
    for right, ways in count_by_right_answers(board, sheets) {
      expected[right] = expected[right].add(ways.mul(weight))
    }
  }

  var budget = Budget(line: 1)
  expect chances(count(board, edit budget)) == chances(expected)
}
