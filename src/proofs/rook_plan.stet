// What a plan has to get right about its board, and why the one that we make does. Any grouping and
// any order that are sound give the same counts, so the rest only affects the speed.
part of rooks

import ./sums { are_different_below }

spec fn Plan.is_sound(self, board: Board) -> Bool {
  opaque
  @last_square.size == board.copies.size
    and are_sound(@groups, board)
    and know_clashes(@groups, board)
    and (every group in @groups { group.ends_in_time(@turns.size) })
    and (every now, turn in @turns {
      turn.is_sound(@groups) and turn.is_remembered(now, @groups, @last_square)
    })
}

spec fn Plan.blanks(self) -> List<Blank> { @turns.map(turn => turn.blank) }

// The turns are the board's blanks, and are in its order if that matters.
spec fn Plan.has_blanks_of(self, board: Board) -> Bool {
  if board.clashes.is_empty() {
    is_permutation(board.blanks, @blanks())
  } else {
    @blanks() == board.blanks
  }
}

// ---- Groups

spec fn group_at(groups: [Group], at: Int) -> Group {
  groups.get(at) else Group { words: [], capacity: 0 }
}

spec fn Group.is_sound(self, board: Board) -> Bool {
  are_different_below(@words, board.copies.size)
    and @capacity == @words.sum(word => item(board.copies, word))
    and (@words.size == 1 or every word in @words { item(board.copies, word) == 1 })
}

spec fn are_sound(groups: [Group], board: Board) -> Bool {
  (every group in groups { group.is_sound(board) }) and share_out(groups, board.copies.size)
}

// Each word is in one group.
spec fn share_out(groups: [Group], words: Int) -> Bool {
  opaque
  every word in 0..words { groups.count(group => group.words.has(word)) == 1 }
}

spec fn know_clashes(groups: [Group], board: Board) -> Bool {
  opaque
  every group in groups {
    every at, next in groups {
      every first in group.words {
        every second in next.words {
          board.clashes.has((first, second)) == group.not_before.has(at)
        }
      }
    }
  }
}

spec fn Likeness.suits(self, word: Int, board: Board) -> Bool {
  @clashes.size == board.copies.size
    and (every other, both_ways in @clashes {
      both_ways.0 == board.clashes.has((word, other))
        and both_ways.1 == board.clashes.has((other, word))
    })
    and if item(board.copies, word) > 1 { @repeated_word == word } else { @repeated_word is none }
}

// As it is before its clashes and its last turns are noted.
spec fn Group.is_fresh(self, board: Board) -> Bool {
  opaque
  @words.size > 0
    and @not_before.is_empty()
    and @last_use == -1
    and @last_rook == -1
    and every word in @words {
      every other in 0..board.copies.size {
        board.clashes.has((word, other)) == board.clashes.has((@words[0], other))
          and board.clashes.has((other, word)) == board.clashes.has((other, @words[0]))
      }
    }
}

spec fn Group.gathers(self, likeness: Likeness, board: Board, end: Int) -> Bool {
  @is_fresh(board)
    and @is_sound(board)
    and every word in @words { word < end and likeness.suits(word, board) }
}

// Each word before `end` is in the group for its likeness.
spec fn sorts_words(by_likeness: Map<Likeness, Group>, board: Board, end: Int) -> Bool {
  (every entry in by_likeness.entry_list() { entry.value.gathers(entry.key, board, end) })
    and every word in 0..board.copies.size {
      by_likeness.entry_list().count(entry => entry.value.words.has(word)) == Int(word < end)
    }
}

spec fn Group.is_with_word(self, before: Group, word: Int, board: Board) -> Bool {
  @words == before.words + [word]
    and @capacity == before.capacity + item(board.copies, word)
    and @not_before == before.not_before
    and @last_use == before.last_use
    and @last_rook == before.last_rook
}

proof fn gather_one_more(before: Group, after: Group, likeness: Likeness, board: Board, word: Int) {
  require before == Group { words: [], capacity: 0 } or before.gathers(likeness, board, word)
  require 0 <= word < board.copies.size,
    likeness.suits(word, board),
    after.is_with_word(before, word, board)
  claim after.gathers(likeness, board, word + 1)

  prove after.is_fresh(board)
}

proof fn sort_one_more(
  before: Map<Likeness, Group>,
  after: Map<Likeness, Group>,
  likeness: Likeness,
  board: Board,
  word: Int,
) {
  require sorts_words(before, board, word),
    0 <= word < board.copies.size,
    likeness.suits(word, board)
  require after.has(likeness),
    identical(after.entry_list(), map_with_entry(before.entry_list(), likeness, after[likeness]))
  require after[likeness].is_with_word(
    before.get(likeness) else Group { words: [], capacity: 0 },
    word,
    board,
  )
  claim sorts_words(after, board, word + 1)

  gather_one_more(
    before.get(likeness) else Group { words: [], capacity: 0 },
    after[likeness],
    likeness,
    board,
    word,
  )
}

spec fn follows_firsts(not_before: [Int], word: Int, firsts: [Int], board: Board) -> Bool {
  (every at in not_before { at < firsts.size })
    and every at, first in firsts { not_before.has(at) == board.clashes.has((word, first)) }
}

proof fn same_words_are_sound(before: [Group], after: [Group], board: Board) {
  require are_sound(before, board), before.size == after.size
  require every at, group in after {
    group.words == before[at].words and group.capacity == before[at].capacity
  }

  claim are_sound(after, board)
}

proof fn firsts_speak_for_all(before: [Group], after: [Group], firsts: [Int], board: Board) {
  require are_sound(before, board), every group in before { group.is_fresh(board) }
  require before.size == after.size, firsts.size == after.size
  require every at, group in after {
    group == Group { ..before[at], not_before: group.not_before }
      and group.words.first() == firsts[at]
      and follows_firsts(group.not_before, firsts[at], firsts, board)
  }

  claim are_sound(after, board) and know_clashes(after, board)
}

// ---- Turns

spec fn has_no_repeats(words: [Int]) -> Bool {
  every word in words { words.count(other => other == word) == 1 }
}

spec fn squares_on(squares: [Square], at: Int, word: Int, is_right: Bool) -> Int {
  squares.count(
    square => square.word == word and square.group == at and square.is_right == is_right
  )
}

// A word of a fitting group has a square if it's an answer or has to be canceled, and only then.
spec fn covers(blank: Blank, fitting_groups: [Int], squares: [Square], at: Int, word: Int) -> Bool {
  fits = blank.fits.get(word) == true
  if not fitting_groups.has(at) { return not fits }
  squares_on(squares, at, word, true) == Int(blank.answers.has(word))
    and squares_on(squares, at, word, false) == Int(not fits)
}

spec fn describes_blank(
  blank: Blank,
  groups: [Group],
  fitting_groups: [Int],
  squares: [Square],
) -> Bool {
  opaque
  are_different_below(fitting_groups, groups.size)
    and (every at, group in groups {
      every word in group.words { covers(blank, fitting_groups, squares, at, word) }
    })
    and (every square in squares {
      fitting_groups.has(square.group) and group_at(groups, square.group).words.has(square.word)
    })
}

spec fn Turn.is_sound(self, groups: [Group]) -> Bool {
  describes_blank(@blank, groups, @fitting_groups, @squares)
}

spec fn squares_for(blank: Blank, at: Int, words: [Int]) -> List<Square> {
  words
    .filter(word => blank.answers.has(word) or blank.fits.get(word) != true)
    .map(word => Square { word, group: at, is_right: blank.answers.has(word) })
}

proof fn count_squares_for(
  blank: Blank,
  at: Int,
  words: [Int],
  group: Int,
  word: Int,
  is_right: Bool,
) {
  claim squares_on(squares_for(blank, at, words), group, word, is_right)
    == if group == at
        and is_right == (blank.answers.has(word))
        and (is_right or blank.fits.get(word) != true) {
          words.count(other => other == word)
        } else {
          0
        }
}

proof fn add_group(blank: Blank, groups: [Group], fitting_groups: [Int], squares: [Square]) {
  require groups.size > 0,
    describes_blank(blank, groups[..groups.size - 1], fitting_groups, squares)
  require has_no_repeats(groups[groups.size - 1].words)
  claim describes_blank(
    blank,
    groups,
    fitting_groups + [groups.size - 1],
    squares + squares_for(blank, groups.size - 1, groups[groups.size - 1].words),
  )

  last = groups.size - 1
  words = groups[last].words
  fitting = fitting_groups + [last]
  all = squares + squares_for(blank, last, words)
  prove every square in squares { square.group < last }
  prove every at, group in groups {
    every word in group.words { covers(blank, fitting, all, at, word) }
  } by {
    count_squares_for(blank, last, words, at, word, true)
    count_squares_for(blank, last, words, at, word, false)
    prove at < last
      or squares_on(squares, at, word, true) == 0 and squares_on(squares, at, word, false) == 0
  }
}

// ---- Last turns

// Nothing that this square needs has been forgotten before turn `now`.
spec fn Square.is_remembered(self, now: Int, groups: [Group], last_square: [Int]) -> Bool {
  now <= item(last_square, @word)
    and (group_at(groups, @group).words.size <= 1 or now <= group_at(groups, @group).last_rook)
}

spec fn Turn.is_remembered(self, now: Int, groups: [Group], last_square: [Int]) -> Bool {
  (every at in @fitting_groups { now <= group_at(groups, at).last_use })
    and every square in @squares { square.is_remembered(now, groups, last_square) }
}

// The choices that a group puts off are counted before it's forgotten, and before the end.
spec fn Group.ends_in_time(self, turns: Int) -> Bool {
  @last_rook <= @last_use < turns and (@words.size != 1 or @last_rook < 0)
}

spec fn only_last_turns_differ(groups: [Group], found: [Group]) -> Bool {
  groups.size == found.size and every at, group in groups {
    group.words == found[at].words
      and group.capacity == found[at].capacity
      and group.not_before == found[at].not_before
  }
}

proof fn plan_is_sound(plan: Plan, found: [Group], board: Board) {
  require are_sound(found, board),
    know_clashes(found, board),
    only_last_turns_differ(plan.groups, found)
  require plan.last_square.size == board.copies.size,
    every group in plan.groups { group.ends_in_time(plan.turns.size) }
  require every now, turn in plan.turns {
    turn.is_sound(found) and turn.is_remembered(now, plan.groups, plan.last_square)
  }

  claim plan.is_sound(board)

  same_words_are_sound(found, plan.groups, board)
}
