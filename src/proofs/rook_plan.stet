// What a plan has to get right about its board. Any grouping and any order that pass give the same
// counts, so the rest only affects the speed.
part of rooks

import ./sums { are_different_below }

spec fn Group.is_sound(self, board: Board) -> Bool {
  are_different_below(@words, board.copies.size)
    and @capacity == @words.sum(word => item(board.copies, word))
    and (@words.size == 1 or every word in @words { item(board.copies, word) == 1 })
}

// Each word is in one group.
spec fn share_out(groups: [Group], words: Int) -> Bool {
  opaque
  every word in 0..words { groups.count(group => group.words.has(word)) == 1 }
}

spec fn know_clashes(groups: [Group], board: Board) -> Bool {
  opaque
  every group in groups {
    every at, next in groups {
      every first in group.words {
        every second in next.words {
          board.clashes.has((first, second)) == group.not_before.has(at)
        }
      }
    }
  }
}

// A word of a fitting group has a square if it's the answer or has to be canceled, and only then.
spec fn Turn.covers(self, at: Int, word: Int) -> Bool {
  fits = @blank.fits.get(word) == true
  if not @fitting_groups.has(at) { return not fits }
  @squares.count(square => square.word == word and square.group == at and square.is_right)
      == Int(word == @blank.answer)
    and @squares.count(square => square.word == word and square.group == at and not square.is_right)
      == Int(not fits)
}

spec fn Turn.is_sound(self, groups: [Group]) -> Bool {
  opaque
  are_different_below(@fitting_groups, groups.size)
    and (every at, group in groups {
      every word in group.words { @covers(at, word) }
    })
    and (every square in @squares {
      groups.get(square.group) is some(group) and group.words.has(square.word)
    })
}

// Nothing that this turn needs has been forgotten before it.
spec fn Plan.remembers(self, now: Int, turn: Turn) -> Bool {
  (every at in turn.fitting_groups { now <= @group(at).last_use })
    and every square in turn.squares {
      now <= item(@last_square, square.word)
        and (@group(square.group).words.size == 1 or now <= @group(square.group).last_rook)
    }
}

// The choices that a group puts off are counted before it's forgotten, and before the end.
spec fn Group.ends_in_time(self, turns: Int) -> Bool {
  @last_rook <= @last_use < turns and (@words.size != 1 or @last_rook < 0)
}

spec fn Plan.is_sound(self, board: Board) -> Bool {
  opaque
  @last_square.size == board.copies.size
    and (every group in @groups { group.is_sound(board) and group.ends_in_time(@turns.size) })
    and share_out(@groups, board.copies.size)
    and know_clashes(@groups, board)
    and (every now, turn in @turns { turn.is_sound(@groups) and @remembers(now, turn) })
}

spec fn Plan.blanks(self) -> List<Blank> { @turns.map(turn => turn.blank) }

// The turns are the board's blanks, and are in its order if that matters.
spec fn Plan.has_blanks_of(self, board: Board) -> Bool {
  if board.clashes.is_empty() {
    is_permutation(board.blanks, @blanks())
  } else {
    @blanks() == board.blanks
  }
}
