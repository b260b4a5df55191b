// What the rook polynomial's turns cost, in the steps of budget.stet. It has no effect on a count.
part of rooks

// About how many 64-bit numbers a state and its polynomial take up in a Map. The allocator may
// round a list's room up by a third.
fn footprint(state: State, ways: Polynomial) -> Int {
  items = state.used.size + state.rooks.size + state.taken.size + state.barred.size
  30 + items * 4 / 3 + ways.footprint()
}

// Each move copies the state and adds up its polynomial, and may keep them beside the `others`.
fn Plan.pay_for_turn(
  self,
  now: Int,
  state: State,
  ways: Polynomial,
  others: Int,
  edit budget: Budget,
) {
  turn = @turns[now]
  moves = turn.squares.count(
    square => not state.taken.has(square.word) and @can_use(state, square.group)
  ) + turn.fitting_groups.count(at => @can_use(state, at))
  size = footprint(state, ways)
  budget.spend((moves + 1) * size)
  budget.make_room((others + moves) * size)
}

// Settling copies each state, and scales its polynomial once for each choice that was put off.
fn Plan.pay_to_settle(
  self,
  now: Int,
  states: Map<State, Polynomial>,
  others: Int,
  edit budget: Budget,
) {
  if not @has_groups_to_settle(now) { return }
  for state, ways in states {
    var put_off = 0
    for at, group in @groups {
      if now == group.last_rook { put_off += state.used[at] - state.rooks[at] }
    }

    size = footprint(state, ways)
    budget.spend(2 * size + put_off * ways.footprint())
    budget.make_room((others + 2 * states.size) * size)
  }
}
