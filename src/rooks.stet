// Counts the guesses at a board whose words are each used once, by its rook polynomial.
//
// Picture a row for each blank and a column for each word. A guess puts a rook in every row, and no
// two in a column. The coefficient of x^k in the rook polynomial counts the ways to put k rooks on
// right answers, each times the sensible ways to fill in the other blanks. A guess with n answers
// right is counted there once for each subset of the n, which is (1 + x)^n. So putting x - 1 in
// place of x leaves the number of guesses with exactly n right at x^n.
//
// With no hints, k rooks leave (words - k)! ways to finish. With hints it matters which words are
// left, so we go through the blanks in turn, and keep a polynomial for each state of the bank.
// Words that the hints treat alike form a group, and a state only says how much of each group is
// used.
import big { Nat }
import ./board { Board }
import ./polynomial { Polynomial }

// Either all the copies of one word, or words of one copy each that the hints treat alike.
type Group {
  words: List<Int>,
  capacity: Int,
  not_before: List<Int> = [],  // The groups that can't fill the next blank.
  last_use: Int = -1,          // The last turn whose blank it fits.
  last_rook: Int = -1,         // The last turn that can put a rook on one of its several words.
}

// A blank, in terms of groups.
type Turn { answer_group: Int, fitting_groups: List<Int> }

type Plan { groups: List<Group>, turns: List<Turn> }

type State {
  used: List<Int>,         // For each group, how many blanks it has filled.
  rooks: List<Int>,        // How many of those it filled by a rook.
  barred: List<Int> = [],  // The groups that clash with the word in the previous blank.
}

// Counts the sensible guesses with no blanks right, with one right, and so on.
pub fn count(board: Board) -> List<Nat> {
  var counts = rook_polynomial(board).at_x_minus_one().counts()

  // Clashes may leave no way to get them all right.
  counts.grow_to(board.blanks.size + 1, Nat.zero())
  counts
}

fn rook_polynomial(board: Board) -> Polynomial {
  plan = Plan(board)
  unused = List.filled(plan.groups.size, 0)
  var states = Map<State, Polynomial>()
  states[State { used: unused, rooks: unused }] = Polynomial.of([1])
  for now in 0..plan.turns.size {
    var next = Map<State, Polynomial>()
    for state, ways in states { plan.take_turn(now, state, ways, edit next) }
    states = plan.settle(now, states: next)
  }

  var total = Polynomial {}
  for _, ways in states { total.add(ways) }
  total
}

// Adds to `next` each way to fill this turn's blank.
fn Plan.take_turn(
  self,
  now: Int,
  state: State,
  ways: Polynomial,
  edit next: Map<State, Polynomial>,
) {
  turn = @turns[now]
  for at in turn.fitting_groups {
    group = @groups[at]
    if state.used[at] == group.capacity or state.barred.has(at) { continue }
    var after = copy state
    after.used[at] += 1
    after.barred = copy group.not_before

    // While rooks may still claim words of this group, we don't know how many are left to choose
    // from. `settle` counts those choices later.
    is_open = now <= group.last_rook
    choices = if is_open { 1 } else { group.choices(state.used[at]) }
    next.get_or_insert(after, Polynomial {}).add(ways, choices)

    if at == turn.answer_group {
      if is_open { after.rooks[at] += 1 }
      next.get_or_insert(after, Polynomial {}).add(ways, power: 1)
    }
  }
}

// Counts the choices that were put off in groups that have had their last rook, and forgets what no
// later turn needs, so that states merge.
fn Plan.settle(self, now: Int, take states: Map<State, Polynomial>) -> Map<State, Polynomial> {
  if not @groups.any(group => now == group.last_rook or now == group.last_use) { return states }
  var merged = Map<State, Polynomial>()
  for before, counted in states {
    var state = copy before, ways = copy counted
    for at, group in @groups {
      if now == group.last_rook {
        for used in state.rooks[at]..state.used[at] { ways.scale(group.choices(used)) }
        state.rooks[at] = 0
      }

      if now == group.last_use { state.used[at] = 0 }
    }

    merged.get_or_insert(state, Polynomial {}).add(ways)
  }

  merged
}

// How many different words the group offers once `used` have gone. Copies are a single choice.
fn Group.choices(self, used: Int) -> Int {
  if @words.size == 1 { 1 } else { @words.size - used }
}

fn Plan.new(board: Board) -> Plan {
  var groups = find_groups(board), turns = List<Turn>()
  for at in 0..groups.size {
    first = groups[at].words[0]
    groups[at].not_before = groups_where(groups, word => board.clashes.has((first, word)))
  }

  for blank in board.blanks {
    turns.push(Turn {
      answer_group: groups.find_where(group => group.words.has(blank.answer))
        else panic("every word is in a group"),
      fitting_groups: groups_where(groups, word => blank.fits[word]),
    })
  }

  // Without clashes any order gives the same counts, and this one has one group open at a time.
  if board.clashes.is_empty() { turns.sort_by(turn => turn.answer_group) }
  for now, turn in turns {
    for at in turn.fitting_groups { groups[at].last_use = now }
    if groups[turn.answer_group].words.size > 1 { groups[turn.answer_group].last_rook = now }
  }

  Plan { groups, turns }
}

// The groups whose words pass a test that the hints decide, so that one word can speak for the
// rest.
fn groups_where(groups: [Group], passes: fn(Int) -> Bool) -> List<Int> {
  List.filled_by(groups.size, at => at).filter(at => passes(groups[at].words[0]))
}

// What words have to share to be in one group.
type Likeness { fits: List<Bool>, clashes: List<(Bool, Bool)>, repeated_word: Int? }

fn find_groups(board: Board) -> List<Group> {
  var groups = Map<Likeness, Group>()
  for word, copies in board.copies {
    likeness = Likeness {
      fits: board.blanks.map(blank => blank.fits[word]),
      clashes: List.filled_by(
        board.copies.size,
        other => (board.clashes.has((word, other)), board.clashes.has((other, word))),
      ),
      repeated_word: if copies > 1 { word } else { none },
    }

    edit group = groups.get_or_insert(likeness, Group { words: [], capacity: 0 })
    group.words.push(word)
    group.capacity += copies
  }

  // This brings together groups that compete for the same blanks, so that fewer are in use at once.
  groups.entry_list().sorted_by(entry => entry.key.fits[..]).map(entry => entry.value)
}
