// Generated boards, and a slow model that writes out every answer sheet.
import big { Nat }
import ./board { Blank, Board, Copies }

pub type Word = Int where 0 <= it <= 5
pub data DrawnBlank { answer: Word, other_answers: List<Word>, ruled_out: List<Word> }
pub data DrawnBoard { blanks: List<DrawnBlank>, spares: List<Word> }

// The bank has each of six words once, and more copies for repeated answers and for the spares.
pub fn DrawnBoard.board(self) -> Board {
  drawn = @blanks.first_items(5)
  copies: List<Copies> = List.filled_by(
    6,
    word => max(drawn.count(blank => blank.answer == word), 1)
      + @spares.first_items(2).count(spare => spare == word),
  )
  blanks = drawn.map(blank => {
    answers = Set.of(([blank.answer] + blank.other_answers).map(word => Int(word))).keys()
    fits = List.filled_by(6, word => answers.has(word) or not blank.ruled_out.has(word))
    Blank { answers, fits }
  })

  Board { copies, blanks }
}

// Every different sheet that has a sensible word in each blank, even if it reuses some.
pub fn fitting_sheets(board: Board) -> List<List<Int>> {
  var sheets: List<List<Int>> = [[]]
  for blank in board.blanks {
    var longer = List<List<Int>>()
    for sheet in sheets {
      for word, fits in blank.fits {
        if fits { longer.push(sheet + [word]) }
      }
    }

    sheets = longer
  }

  sheets
}

pub fn count_by_right_answers(board: Board, sheets: [List<Int>]) -> List<Nat> {
  var counts = List.filled(board.blanks.size + 1, 0)
  for sheet in sheets {
    var right = 0
    for at, word in sheet {
      if board.blanks[at].answers.has(word) { right += 1 }
    }

    counts[right] += 1
  }

  counts.map(count => Nat.from_u64(u64(count)))
}
