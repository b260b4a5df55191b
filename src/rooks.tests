import random
import ./board { Blank }
import ./drawn_boards { DrawnBoard, Word, fitting_sheets, count_by_right_answers }

// Blank i has the answer i, and each word is in the bank once.
fn board_of(blanks: Int, words: Int, fits: fn(Int, Int) -> Bool) -> Board {
  Board {
    copies: List.filled(words, 1),
    blanks: List.filled_by(blanks, answer => Blank {
      answers: [answer],
      fits: List.filled_by(words, word => word == answer or fits(answer, word)),
    }),
  }
}

fn counts(board: Board, most_canceled: Int = usual_most_canceled) -> List<Nat> {
  var budget = Budget(line: 1)
  count(board, edit budget, most_canceled)
}

fn counted(board: Board) -> Text { counts(board).map(ways => "{ways}").join(" ") }

test "with no hints, the rook polynomial is C(n, k) (n - k)!" {
  var budget = Budget(line: 1)
  plan = Plan(board_of(4, 4, (_, _) => true), 0, edit budget)
  expect plan.rook_polynomial(edit budget) == Polynomial.of([24, 24, 12, 4, 1])
}

test "with no hints, the counts are the rencontres numbers" {
  expect counted(board_of(7, 7, (_, _) => true)) == "1854 1855 924 315 70 21 0 1"
  expect "{counts(board_of(26, 26, (_, _) => true))[0]}" == "148362637348470135821287825"
}

test "ruling out each blank's neighbor leaves the ménage number with nothing right" {
  expect "{counts(board_of(10, 10, (blank, word) => word != (blank + 1) % 10))[0]}" == "439792"
}

test "two genders make two smaller matches" {
  expect counted(board_of(4, 4, (blank, word) => blank % 2 == word % 2)) == "1 0 2 0 1"
}

test "copies of a word are one choice, and either is right" {
  first = Blank { answers: [0], fits: [true, true] }
  second = Blank { answers: [1], fits: [true, true] }
  expect counted(Board { copies: [2, 1], blanks: [first] }) == "1 1"
  expect counted(Board { copies: [2, 1], blanks: [first, first, second] }) == "0 2 0 1"
}

test "a blank is right with any of its answers, even one that another blank needs" {
  either = Blank { answers: [0, 1], fits: [true, true, true] }
  second = Blank { answers: [1], fits: [true, true, true] }
  expect counted(Board { copies: [1, 1, 1], blanks: [either] }) == "1 2"
  expect counted(Board { copies: [1, 1, 1], blanks: [either, second] }) == "1 4 1"
  expect counted(Board { copies: [1, 2, 1], blanks: [either, second] }) == "1 4 2"
}

fn stays_within_the_bank(board: Board, sheet: [Int]) -> Bool {
  sheet.all(word => sheet.count(other => other == word) <= board.copies[word])
}

fn has_clash(board: Board, sheet: [Int]) -> Bool {
  any at in 1..sheet.size { board.clashes.has((sheet[at - 1], sheet[at])) }
}

// Writes out every sheet that reuses nothing and has no clash.
fn counts_by_hand(board: Board) -> List<Nat> {
  sensible = fitting_sheets(board)
    .filter(sheet => stays_within_the_bank(board, sheet) and not has_clash(board, sheet))
  count_by_right_answers(board, sensible)
}

test "the counts match writing out every sheet that reuses nothing" (drawn: DrawnBoard) {
  board = drawn.board()
  expect counts(board, most_canceled: each(0, 2, 6)) == counts_by_hand(board)
}

test "the counts leave out sheets whose neighbors clash" (
  drawn: DrawnBoard,
  pairs: List<(Word, Word)>,
) {
  board = Board { ..drawn.board(), clashes: Set.of(pairs.map(((a, b)) => (Int(a), Int(b)))) }
  expect counts(board, most_canceled: each(0, 2, 6)) == counts_by_hand(board)
}

test "there's a count for every number right, even if the answers clash" {
  expect counted(Board { ..board_of(2, 2, (_, _) => true), clashes: Set.of([(0, 1)]) }) == "1 0 0"
}

// Drawn boards tend to be small. This has seven blanks, and mixes genders with scattered hints.
fn crowded_board(seed: u64) -> Board {
  var rng = random.new(seed)
  words = 6 + rng.below(3)
  var board = Board { copies: List.filled(words, 1), blanks: [] }
  var tiles = List.filled_by(words, word => word)
  for _ in 0..max(7 - words, rng.below(2)) {
    repeated = rng.below(words)
    board.copies[repeated] += 1
    tiles.push(repeated)
  }

  rng.shuffle(edit tiles)
  for answer in tiles.first_items(7) {
    shows_gender = rng.below(2) == 0
    var fits = List.filled_by(words, word => not shows_gender or word % 2 == answer % 2)
    for _ in 0..rng.below(3) { fits[rng.below(words)] = false }
    fits[answer] = true
    board.blanks.push(Blank { answers: [answer], fits })
  }

  for _ in 0..rng.below(3) { board.clashes.add((rng.below(words), rng.below(words))) }
  board
}

fn check_every_sheet(board: Board) {
  expected = counts_by_hand(board)
  for most_canceled in 0..8 { expect counts(board, most_canceled) == expected }
}

test "crowded boards match writing out every sheet, however the hints are handled" {
  check_every_sheet(crowded_board(u64(each(0..40))))
}

test "so do crowded boards whose blanks have several answers" {
  seed = u64(each(0..40))
  var board = crowded_board(seed), rng = random.new(seed + 100)
  for edit blank in board.blanks {
    var answers = copy blank.answers
    for word, fits in blank.fits {
      if fits and rng.below(3) == 0 { answers.push_unique(word) }
    }

    blank = Blank { answers, fits: blank.fits }
  }

  check_every_sheet(board)
}

test "a blank that accepts every word isn't too large, wherever it is" {
  var board = board_of(60, 60, (_, _) => true)
  edit blank = board.blanks[each(0, 30, 59)]
  blank = Blank { answers: List.filled_by(60, word => word), fits: blank.fits }

  // If only that blank is right, the sheet deranges the other 59 words or all 60.
  plain = counts(board_of(60, 60, (_, _) => true))
  expect counts(board)[1] == plain[0].add(counts(board_of(59, 59, (_, _) => true))[0])
}

// The time goes up about twofold with each group, so this is what keeps an ordinary bank quick.
test "ruling out a few more words doesn't split the groups that genders and plurals make" {
  var rng = random.new(each(0..100))
  words = rng.between(16, 40)
  var board = board_of(words, words, (_, _) => true)
  for edit blank in board.blanks {
    answer = blank.answers[0]

    // The first eight blanks show just a gender or just a number, two blanks for each.
    is_plain = answer < 8
    shows_gender = if is_plain { answer < 4 } else { rng.below(2) == 0 }
    shows_number = if is_plain { not shows_gender } else { rng.below(2) == 0 }
    var fits = List.filled_by(
      words,
      word => (not shows_gender or word % 2 == answer % 2)
        and (not shows_number or word / 2 % 2 == answer / 2 % 2),
    )
    for _ in 0..if is_plain { 0 } else { rng.below(4) } { fits[rng.below(words)] = false }
    fits[answer] = true
    blank = Blank { answers: [answer], fits }
  }

  var budget = Budget(line: 1)
  expect Plan(board, usual_most_canceled, edit budget).groups.size == 4
}
