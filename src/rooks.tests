import ./board { Blank }
import ./boards { DrawnBoard, Word, all_sheets, count_by_right_answers }

// Blank i has the answer i, and each word is in the bank once.
fn board_of(blanks: Int, words: Int, fits: fn(Int, Int) -> Bool) -> Board {
  Board {
    copies: List.filled(words, 1),
    blanks: List.filled_by(blanks, answer => Blank {
      answer,
      fits: List.filled_by(words, word => word == answer or fits(answer, word)),
    }),
  }
}

fn counted(board: Board) -> Text { count(board).map(ways => "{ways}").join(" ") }

test "with no hints, the rook polynomial is C(n, k) (n - k)!" {
  expect rook_polynomial(board_of(4, 4, (_, _) => true)) == Polynomial.of([24, 24, 12, 4, 1])
}

test "with no hints, the counts are the rencontres numbers" {
  expect counted(board_of(7, 7, (_, _) => true)) == "1854 1855 924 315 70 21 0 1"
  expect "{count(board_of(26, 26, (_, _) => true))[0]}" == "148362637348470135821287825"
}

test "ruling out each blank's neighbor leaves the ménage number with nothing right" {
  expect "{count(board_of(10, 10, (blank, word) => word != (blank + 1) % 10))[0]}" == "439792"
}

test "two genders make two smaller matches" {
  expect counted(board_of(4, 4, (blank, word) => blank % 2 == word % 2)) == "1 0 2 0 1"
}

test "copies of a word are one choice, and either is right" {
  first = Blank { answer: 0, fits: [true, true] }
  second = Blank { answer: 1, fits: [true, true] }
  expect counted(Board { copies: [2, 1], blanks: [first] }) == "1 1"
  expect counted(Board { copies: [2, 1], blanks: [first, first, second] }) == "0 2 0 1"
}

fn stays_within_the_bank(board: Board, sheet: [Int]) -> Bool {
  sheet.all(word => sheet.count(other => other == word) <= board.copies[word])
}

test "the counts match writing out every sheet that reuses nothing" (drawn: DrawnBoard) {
  board = drawn.board()
  sheets = all_sheets(board).filter(sheet => stays_within_the_bank(board, sheet))
  expect count(board) == count_by_right_answers(board, sheets)
}

test "the counts leave out sheets whose neighbors clash" (
  drawn: DrawnBoard,
  pairs: List<(Word, Word)>,
) {
  board = Board { ..drawn.board(), clashes: Set.of(pairs.map(((a, b)) => (Int(a), Int(b)))) }
  sheets = all_sheets(board)
    .filter(sheet => stays_within_the_bank(board, sheet) and not has_clash(board, sheet))
  expect count(board) == count_by_right_answers(board, sheets)
}

fn has_clash(board: Board, sheet: [Int]) -> Bool {
  any at in 1..sheet.size { board.clashes.has((sheet[at - 1], sheet[at])) }
}

test "there's a count for every number right, even if the answers clash" {
  expect counted(Board { ..board_of(2, 2, (_, _) => true), clashes: Set.of([(0, 1)]) }) == "1 0 0"
}
