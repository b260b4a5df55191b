// Counts the guesses at a board whose words are each used once, by its rook polynomial.
//
// Picture a row for each blank and a column for each word. A guess puts a rook in every row, and no
// two in a column. The coefficient of x^k in the rook polynomial counts the ways to put k rooks on
// right answers, each times the sensible ways to fill in the other blanks. A guess with n answers
// right is counted there once for each subset of the n, which is (1 + x)^n. So putting x - 1 in
// place of x leaves the number of guesses with exactly n right at x^n.
//
// With no hints, k rooks leave (words - k)! ways to finish. With hints it matters which words are
// left, so we go through the blanks in turn, and keep a polynomial for each state of the bank.
// Words that the hints treat alike form a group, and a state only says how much of each group is
// used.
//
// Hints that each rule out just a few words would split the groups down to single words. So we let
// those words fit after all, and cancel the guesses that use them with rooks that count as -1.
//
// The proof is in three parts. rook_plan.stet shows that the groups and turns describe the board,
// rook_turns.stet that merging states loses nothing, and rook_meaning.stet that they count sheets.
import big { Nat }
import ./board { Blank, Board }
import ./budget { Budget, steps_for_clash }
import ./polynomial { AnyNumber, AnyNumbers, Polynomial }
import ./sheets { is_histogram }

part rook_costs, proofs/rook_meaning, proofs/rook_plan, proofs/rook_turns

// A blank cancels up to this many words, and past that splits groups. This only affects the speed.
const usual_most_canceled = 3

// Either all the copies of one word, or words of one copy each that the hints treat alike.
type Group {
  words: List<Int>,
  capacity: Int,
  not_before: List<Int> = [],  // The groups that can't fill the next blank.
  last_use: Int = -1,          // The last turn whose blank it fits.
  last_rook: Int = -1,         // The last turn that can put a rook on one of its several words.
}

// A place for a rook: one of a blank's right answers, or a word that it cancels.
type Square { word: Int, group: Int, is_right: Bool }

// A blank, in terms of groups. `answer_group` is the first that has one of its answers.
type Turn { blank: Blank, fitting_groups: List<Int>, answer_group: Int, squares: List<Square> }

type Plan {
  groups: List<Group>,
  turns: List<Turn>,
  last_square: List<Int>,  // For each word, the last turn that can put a rook on it.
}

type State {
  used: List<Int>,         // For each group, how many blanks it has filled.
  rooks: List<Int>,        // How many of those it filled by a rook.
  taken: List<Int> = [],   // The words that have a rook and a later square too, in order.
  barred: List<Int> = [],  // The groups that clash with the word in the previous blank.
}

// Counts the sensible guesses with no blanks right, with one right, and so on.
pub fn count(
  board: Board,
  edit budget: Budget,
  most_canceled: Int = usual_most_canceled,
) -> List<Nat> {
  claim if succeeds {
    is_histogram(result, board.marked_sheets(permits_reuse: false))
  }

  budget.spend(board.clashes.size * steps_for_clash)
  plan = Plan(board, most_canceled, edit budget)
  by_right_answers = plan.rook_polynomial(edit budget).at_x_minus_one(edit budget)
  spec marked = AnyNumbers { values: board.marked_sheets(permits_reuse: false) }
  prove every x: AnyNumber {
    by_right_answers.at(x.value) == marked.values.sum(right => x.value.power(right))
  } by {
    spec less = AnyNumber { value: x.value - 1 }
    prove by_right_answers.at(x.value) == plan.future(0, plan.start(), less.value)
    plan_counts_sheets(plan, board, x.value)
  }

  var counts = by_right_answers.counts()

  // Clashes may leave no way to get them all right.
  counts.grow_to(board.blanks.size + 1, Nat.zero())
  counts
}

fn Plan.rook_polynomial(self, edit budget: Budget) -> Polynomial {
  claim if succeeds {
    every x: AnyNumber { result.at(x.value) == @future(0, @start(), x.value) }
  }

  unused = List.filled(@groups.size, 0)
  prove @position(State { used: unused, rooks: unused }) == @start()
  var states = Map<State, Polynomial>()
  states[State { used: unused, rooks: unused }] = Polynomial.of([1])
  for now in 0..@turns.size {
    invariant every x: AnyNumber {
      @total(now, states.entry_list(), x.value) == @future(0, @start(), x.value)
    }

    var next = Map<State, Polynomial>()
    for state, ways in states {
      invariant every x: AnyNumber {
        @unsettled_total(now, next.entry_list(), x.value) + @total(now, _rest.entry_list(), x.value)
          == @total(now, states.entry_list(), x.value)
      }

      @pay_for_turn(now, state, ways, states.size + next.size, edit budget)
      @take_turn(now, state, ways, edit next)
    }

    @pay_to_settle(now, next, states.size, edit budget)
    states = @settle(now, states: next)
  }

  var total = Polynomial {}
  for _, ways in states {
    invariant every x: AnyNumber {
      total.at(x.value) + @total(@turns.size, _rest.entry_list(), x.value)
        == @future(0, @start(), x.value)
    }

    total.add(ways)
  }

  total
}

// Adds to `next` each way to fill this turn's blank.
fn Plan.take_turn(
  self,
  now: Int,
  state: State,
  ways: Polynomial,
  edit next: Map<State, Polynomial>,
) {
  claim every x: AnyNumber {
    @unsettled_total(now, next.entry_list(), x.value)
      == @unsettled_total(now, (old next).entry_list(), x.value)
        + ways.at(x.value) * @future(now, @position(state), x.value)
  }

  turn = @turns[now]
  spec position = @position(state)
  for done, at in turn.fitting_groups {
    invariant every x: AnyNumber {
      @unsettled_total(now, next.entry_list(), x.value)
        == @unsettled_total(now, (old next).entry_list(), x.value)
          + ways.at(x.value) * turn.fitting_groups[..done].sum(
            tried => @by_group(now, position, tried, x.value)
          )
    }

    if not @can_use(state, at) { continue }
    group = @groups[at]
    var after = copy state
    after.used[at] += 1
    after.taken.retain(word => now < @last_square[word])
    after.barred = copy group.not_before

    // While rooks may still claim words of this group, we don't know how many are left to choose
    // from. `settle` counts those choices later.
    is_open = now <= group.last_rook
    choices = if is_open { 1 } else { group.choices(state.used[at]) }
    prove @position(after) == @moved(now, position, at)
    spec before = next
    add_ways(edit next, after, ways, choices)
    for placed, square in turn.squares {
      invariant every x: AnyNumber {
        @unsettled_total(now, next.entry_list(), x.value)
          == @unsettled_total(now, before.entry_list(), x.value) + ways.at(x.value) * (
            choices * @settled(now, 0, @moved(now, position, at), x.value)
              + turn.squares[..placed].sum(tried => @by_square(now, position, at, tried, x.value))
          )
      }

      if square.group != at or state.taken.has(square.word) { continue }
      var with_rook = copy after
      if is_open {
        with_rook.place_rook(square, has_later_square: now < @last_square[square.word])
      }

      prove every word in 0..@last_square.size {
        with_rook.taken.has(word)
          == ((state.taken.has(word) or (is_open and word == square.word))
            and now < @last_square[word])
      }

      prove @position(with_rook) == @rooked(now, position, square)
      (factor, power) = if square.is_right { (1, 1) } else { (-1, 0) }
      prove every x: AnyNumber {
        factor * x.value.power(power) * @settled(now, 0, @position(with_rook), x.value)
          == @by_square(now, position, at, square, x.value)
      }

      add_ways(edit next, with_rook, ways, factor, power)
    }
  }
}

fn Plan.can_use(self, state: State, group: Int) -> Bool {
  state.used[group] != @groups[group].capacity and not state.barred.has(group)
}

// Adds `ways` times `factor` times x to the `power` to the state's polynomial.
fn add_ways(
  edit states: Map<State, Polynomial>,
  state: State,
  ways: Polynomial,
  factor: Int = 1,
  power: Size = 0,
) {
  claim was_added((old states).entry_list(), states.entry_list(), state, ways, factor, power)

  states.get_or_insert(state, Polynomial {}).add(ways, factor, power)
}

fn State.place_rook(edit self, square: Square, has_later_square: Bool) {
  claim @used == old @used and @barred == old @barred
  claim @rooks == with_item(old @rooks, square.group, item(old @rooks, square.group) + 1)
  claim every word: Int {
    @taken.has(word) == ((old @taken).has(word) or (has_later_square and word == square.word))
  }

  @rooks[square.group] += 1
  if has_later_square {
    @taken.push(square.word)
    @taken.sort()
  }
}

// Counts the choices that were put off in groups that have had their last rook, and forgets what no
// later turn needs, so that states merge.
fn Plan.settle(self, now: Int, take states: Map<State, Polynomial>) -> Map<State, Polynomial> {
  proved require now < @turns.size
  claim every x: AnyNumber {
    @total(now + 1, result.entry_list(), x.value)
      == @unsettled_total(now, (old states).entry_list(), x.value)
  }

  if not @has_groups_to_settle(now) {
    prove every x: AnyNumber {
      @total(now + 1, states.entry_list(), x.value)
        == @unsettled_total(now, states.entry_list(), x.value)
    } by {
      nothing_to_settle(self, now, states.entry_list(), x.value)
    }

    return states
  }

  var merged = Map<State, Polynomial>()
  for before, counted in states {
    invariant every x: AnyNumber {
      @total(now + 1, merged.entry_list(), x.value)
          + @unsettled_total(now, _rest.entry_list(), x.value)
        == @unsettled_total(now, states.entry_list(), x.value)
    }

    var state = copy before, ways = copy counted
    @settle_one(now, edit state, edit ways)
    add_ways(edit merged, state, ways)
  }

  merged
}

fn Plan.has_groups_to_settle(self, now: Int) -> Bool {
  @groups.any(group => now == group.last_rook or now == group.last_use)
}

fn Plan.settle_one(self, now: Int, edit state: State, edit ways: Polynomial) {
  proved require now < @turns.size
  claim every x: AnyNumber {
    ways.at(x.value) * @future(now + 1, @position(state), x.value)
      == (old ways).at(x.value) * @settled(now, 0, @position(old state), x.value)
  }

  for at, group in @groups {
    invariant every x: AnyNumber {
      ways.at(x.value) * @settled(now, at, @position(state), x.value)
        == (old ways).at(x.value) * @settled(now, 0, @position(old state), x.value)
    }

    spec position = @position(state)
    spec before = ways
    if now == group.last_rook {
      for used in state.rooks[at]..state.used[at] {
        invariant every x: AnyNumber {
          ways.at(x.value) * group.arrangements(used, state.used[at])
            == before.at(x.value) * group.arrangements(state.rooks[at], state.used[at])
        }

        ways.scale(group.choices(used))
      }

      state.rooks[at] = 0
    }

    if now == group.last_use { state.used[at] = 0 }
    prove @position(state) == position.forget(now, at, group)
  }
}

// How many different words the group offers once `used` have gone. Copies are a single choice.
fn Group.choices(self, used: Int) -> Int {
  if @words.size == 1 { 1 } else { @words.size - used }
}

fn Plan.new(board: Board, most_canceled: Int, edit budget: Budget) -> Plan {
  claim if succeeds { result.is_sound(board) and result.has_blanks_of(board) }

  var groups = find_groups(board, most_canceled, edit budget)

  // Each turn keeps a copy of its blank and a list of groups, and is weighed against every answer.
  answers = board.blanks.sum(blank => blank.answers.size)
  budget.spend(board.blanks.size * (8 * board.copies.size + 32 * groups.size + answers))
  var turns = board.blanks.map(blank => Turn(blank, groups))

  // Without clashes, any order gives the same counts.
  if board.clashes.is_empty() { turns = in_quick_order(turns, board.copies.size) }

  spec found = groups
  prove every turn in turns { turn.is_sound(found) }
  last_square = note_last_turns(turns, board.copies.size, edit groups)
  proof plan_is_sound(Plan { groups, turns, last_square }, found, board)
  Plan { groups, turns, last_square }
}

// Sets each group's last use and last rook, and returns the last turn with a square for each word.
fn note_last_turns(turns: [Turn], words: Int, edit groups: [Group]) -> List<Int> {
  proved require every group in groups { group.last_use == -1 and group.last_rook == -1 }
  proved require every turn in turns {
    every square in turn.squares { turn.fitting_groups.has(square.group) }
  }

  claim result.size == words and only_last_turns_differ(groups, old groups)
  claim every group in groups { group.ends_in_time(turns.size) }
  claim every now, turn in turns { turn.is_remembered(now, groups, result) }

  var last_square = List.filled(words, -1)
  for now, turn in turns {
    invariant every group in groups { group.ends_in_time(now) }

    for at in turn.fitting_groups {
      invariant only_last_turns_differ(groups, old groups)

      groups[at].last_use = now
    }

    for done, square in turn.squares {
      invariant every then in 0..now { turns[then].is_remembered(then, groups, last_square) }
      invariant every noted in turn.fitting_groups { now <= group_at(groups, noted).last_use }
      invariant every noted in turn.squares[..done] {
        noted.is_remembered(now, groups, last_square)
      }

      last_square[square.word] = now
      if groups[square.group].words.size > 1 { groups[square.group].last_rook = now }
    }
  }

  last_square
}

// Keeps the states few. It finishes one group's answers before the next one's, and among those it
// prefers the turn that leaves the fewest words with squares both behind and ahead. But a turn with
// far more answers goes before those that it shares them with. It only takes one, and they could
// take any set of them.
fn in_quick_order(take waiting: List<Turn>, words: Int) -> List<Turn> {
  claim is_permutation(result, old waiting)

  var ahead = List.filled(words, 0), is_started = List.filled(words, false)
  for turn in waiting {
    for square in turn.squares { ahead[square.word] += 1 }
  }

  var ordered = List<Turn>()
  while not waiting.is_empty() {
    invariant is_permutation(ordered + waiting, old waiting)

    best = waiting.find_min_by(
      turn => (
        turn.answer_group,
        turn.squares.count(square => not is_started[square.word])
          - turn.squares.count(square => ahead[square.word] == 1),
      )
    ) else panic("a turn is waiting")
    turn = waiting.remove(find_wider_turn(waiting, waiting[best].blank.answers) else best)
    for square in turn.squares {
      ahead[square.word] -= 1
      is_started[square.word] = true
    }

    ordered.push(turn)
  }

  ordered
}

// A turn that has one of these answers, and at least four times as many.
fn find_wider_turn(turns: [Turn], answers: [Int]) -> Size? {
  wanted = Set.of(answers)
  turns.find_where(
    turn => turn.blank.answers.size >= 4 * answers.size
      and turn.blank.answers.any(word => wanted.has(word))
  )
}

// A group fits if any of its words does, and the blank cancels the others.
fn Turn.new(blank: Blank, groups: [Group]) -> Turn {
  proved require every group in groups { has_no_repeats(group.words) }
  claim result.blank == blank and result.is_sound(groups)

  var fitting_groups = List<Int>(), squares = List<Square>()
  for at, group in groups {
    // The turn is already right about the groups before this one.
    invariant describes_blank(blank, groups[..at], fitting_groups, squares)

    if not group.words.any(word => blank.fits[word]) { continue }

    spec earlier_groups = fitting_groups
    spec earlier_squares = squares
    fitting_groups.push(at)
    for done, word in group.words {
      invariant squares == earlier_squares + squares_for(blank, at, group.words[..done])

      is_right = blank.answers.has(word)
      if is_right or not blank.fits[word] { squares.push(Square { word, group: at, is_right }) }
    }

    proof add_group(blank, groups[..at + 1], earlier_groups, earlier_squares)
  }

  answer = squares.first_where(square => square.is_right) else panic("a right answer always fits")
  Turn { blank, fitting_groups, answer_group: answer.group, squares }
}

// What words have to share to be in one group.
type Likeness { fits: List<Bool>, clashes: List<(Bool, Bool)>, repeated_word: Int? }

fn find_groups(board: Board, most_canceled: Int, edit budget: Budget) -> List<Group> {
  claim if succeeds { are_sound(result, board) and know_clashes(result, board) }
  claim if succeeds {
    every group in result { group.last_use == -1 and group.last_rook == -1 }
  }

  // This brings together groups that compete for the same blanks, so that fewer are in use at once.
  entries = group_by_likeness(board, most_canceled, edit budget)
    .entry_list()
    .sorted_by(entry => entry.key.fits[..])
  var groups = entries.map(entry => entry.value)
  note_clashes(board, edit groups)
  groups
}

fn group_by_likeness(
  board: Board,
  most_canceled: Int,
  edit budget: Budget,
) -> Map<Likeness, Group> {
  claim if succeeds { sorts_words(result, board, board.copies.size) }

  splitting = splitting_blanks(board, most_canceled, edit budget)
  var by_likeness = Map<Likeness, Group>()
  for word, copies in board.copies {
    invariant sorts_words(by_likeness, board, word)

    // Each group's likeness has an entry for every word.
    budget.make_room(by_likeness.size * board.copies.size)
    likeness = Likeness {
      fits: splitting.map(blank => blank.fits[word]),
      clashes: List.filled_by(
        board.copies.size,
        other => (board.clashes.has((word, other)), board.clashes.has((other, word))),
      ),
      repeated_word: if copies > 1 { word } else { none },
    }

    prove likeness.suits(word, board)
    spec before = by_likeness
    spec key = likeness
    edit group = by_likeness.get_or_insert(likeness, Group { words: [], capacity: 0 })
    group.words.push(word)
    group.capacity += copies
    proof sort_one_more(before, by_likeness, key, board, word)
  }

  by_likeness
}

// The blanks whose hints split the words into groups, loosest first. A blank that only rules out a
// few more words than looser ones do, as in a gender and one word, cancels those few instead.
fn splitting_blanks(board: Board, most_canceled: Int, edit budget: Budget) -> List<Blank> {
  var splitting = List<Blank>()
  for blank in board.blanks.sorted_by(blank => blank.fits.count(fits => not fits)) {
    looser = splitting.filter(other => allows_all_of(other, blank))

    // Comparing two blanks goes through many words in one step.
    budget.spend(board.copies.size * (splitting.size / 32 + looser.size))
    var to_cancel = 0
    for word, fits in blank.fits {
      if not fits and looser.all(other => other.fits[word]) { to_cancel += 1 }
    }

    if to_cancel > most_canceled { splitting.push(blank) }
  }

  splitting
}

fn allows_all_of(loose: Blank, strict: Blank) -> Bool {
  every word, fits in strict.fits { not fits or loose.fits[word] }
}

// A group's words all have the same clashes, so its first can speak for the rest.
fn note_clashes(board: Board, edit groups: [Group]) {
  proved require are_sound(groups, board), every group in groups { group.is_fresh(board) }
  claim are_sound(groups, board) and know_clashes(groups, board)
  claim every group in groups { group.last_use == -1 and group.last_rook == -1 }

  firsts = groups.map(group => group.words[0])
  for done, edit group in groups {
    invariant every at in 0..done {
      follows_firsts(groups[at].not_before, firsts[at], firsts, board)
    }

    invariant every at in done..groups.size { groups[at].not_before.is_empty() }

    spec plain = group
    for at, first in firsts {
      invariant group == Group { ..plain, not_before: group.not_before }

      if board.clashes.has((group.words[0], first)) { group.not_before.push(at) }
    }
  }

  proof firsts_speak_for_all(old groups, groups, firsts, board)
}
