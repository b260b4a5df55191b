// The turns, worked backward: what the rest of the board multiplies a state's polynomial by, at x.
// The code works forward, and keeps the total of those products the same. rook_meaning.stet shows
// what they count.
part of rooks

import ./filling { item, with_item }

// A State, with a flag in `taken` for each word.
spec data Position { used: List<Int>, rooks: List<Int>, taken: List<Bool>, barred: List<Int> }

spec fn Position.has_taken(self, word: Int) -> Bool { @taken.get(word) == true }

spec fn Plan.position(self, state: State) -> Position {
  Position {
    used: state.used,
    rooks: state.rooks,
    taken: range_list(0, @last_square.size).map(word => state.taken.has(word)),
    barred: state.barred,
  }
}

spec fn Plan.start(self) -> Position {
  unused = range_list(0, @groups.size).map(_ => 0)
  Position {
    used: unused,
    rooks: unused,
    taken: range_list(0, @last_square.size).map(_ => false),
    barred: [],
  }
}

spec fn Plan.group(self, at: Int) -> Group { group_at(@groups, at) }

// After the group has filled this turn's blank.
spec fn Plan.moved(self, now: Int, position: Position, at: Int) -> Position {
  Position {
    used: with_item(position.used, at, item(position.used, at) + 1),
    rooks: position.rooks,
    taken: range_list(0, @last_square.size)
      .map(word => position.has_taken(word) and now < item(@last_square, word)),
    barred: @group(at).not_before,
  }
}

// After a rook has filled it.
spec fn Plan.rooked(self, now: Int, position: Position, square: Square) -> Position {
  after = @moved(now, position, square.group)
  if now > @group(square.group).last_rook { return after }
  Position {
    ..after,
    rooks: with_item(position.rooks, square.group, item(position.rooks, square.group) + 1),
    taken: range_list(0, @last_square.size).map(
      word => (position.has_taken(word) or word == square.word) and now < item(@last_square, word)
    ),
  }
}

spec fn Position.forget(self, now: Int, at: Int, group: Group) -> Position {
  Position {
    ..self,
    used: if now == group.last_use { with_item(@used, at, 0) } else { @used },
    rooks: if now == group.last_rook { with_item(@rooks, at, 0) } else { @rooks },
  }
}

spec fn Group.words_left(self, used: Int) -> Int {
  if @words.size == 1 { 1 } else { @words.size - used }
}

// The ways to choose words for the blanks that were put off.
spec fn Group.arrangements(self, rooks: Int, used: Int) -> Int {
  decreases used - rooks

  if rooks >= used { 1 } else { @words_left(rooks) * @arrangements(rooks + 1, used) }
}

spec fn Square.weight(self, x: Int) -> Int {
  if @is_right { x } else { -1 }
}

// From the start of this turn.
spec fn Plan.future(self, now: Int, position: Position, x: Int) -> Int {
  decreases (@turns.size - now, @groups.size + 3)

  turn = @turns.get(now) else return 1
  turn.fitting_groups.sum(at => @by_group(now, position, at, x))
}

spec fn Plan.by_group(self, now: Int, position: Position, at: Int, x: Int) -> Int {
  decreases (@turns.size - now, @groups.size + 2)

  turn = @turns.get(now) else return 0
  group = @group(at)
  if item(position.used, at) == group.capacity or position.barred.has(at) { return 0 }
  choices = if now <= group.last_rook { 1 } else { group.words_left(item(position.used, at)) }
  choices * @settled(now, 0, @moved(now, position, at), x)
    + turn.squares.sum(square => @by_square(now, position, at, square, x))
}

spec fn Plan.by_square(self, now: Int, position: Position, at: Int, square: Square, x: Int) -> Int {
  decreases (@turns.size - now, @groups.size + 1)

  if now >= @turns.size or square.group != at or position.has_taken(square.word) { return 0 }
  square.weight(x) * @settled(now, 0, @rooked(now, position, square), x)
}

// From the end of this turn, when the groups before `at` have been settled.
spec fn Plan.settled(self, now: Int, at: Int, position: Position, x: Int) -> Int {
  decreases (@turns.size - now, @groups.size - at)

  if now >= @turns.size { return 1 }
  group = @groups.get(at) else return @future(now + 1, position, x)
  put_off = if now == group.last_rook {
    group.arrangements(item(position.rooks, at), item(position.used, at))
  } else {
    1
  }

  put_off * @settled(now, at + 1, position.forget(now, at, group), x)
}

type Entry = MapEntry<State, Polynomial>

spec fn Plan.total(self, now: Int, states: [Entry], x: Int) -> Int {
  states.sum(entry => entry.value.at(x) * @future(now, @position(entry.key), x))
}

spec fn Plan.unsettled_total(self, now: Int, states: [Entry], x: Int) -> Int {
  states.sum(entry => entry.value.at(x) * @settled(now, 0, @position(entry.key), x))
}

proof fn nothing_to_settle(plan: Plan, now: Int, states: [Entry], x: Int) {
  require every group in plan.groups { now != group.last_rook and now != group.last_use }
  claim plan.total(now + 1, states, x) == plan.unsettled_total(now, states, x)

  prove every entry in states {
    plan.settled(now, 0, plan.position(entry.key), x)
      == plan.future(now + 1, plan.position(entry.key), x)
  } by {
    skip_settling(plan, now, 0, plan.position(entry.key), x)
  }
}

proof fn skip_settling(plan: Plan, now: Int, at: Int, position: Position, x: Int) {
  require at >= 0, every group in plan.groups { now != group.last_rook and now != group.last_use }
  decreases plan.groups.size - at
  claim plan.settled(now, at, position, x) == plan.future(now + 1, position, x)

  if at < plan.groups.size { skip_settling(plan, now, at + 1, position, x) }
}

spec fn was_added(
  before: [Entry],
  after: [Entry],
  state: State,
  ways: Polynomial,
  factor: Int,
  power: Int,
) -> Bool {
  opaque
  sum = map_get(after, state) else return false
  earlier = map_get(before, state) else Polynomial {}
  identical(after, map_with_entry(before, state, sum)) and every x: AnyNumber {
    sum.at(x.value) == earlier.at(x.value) + ways.at(x.value) * factor * x.value.power(power)
  }
}

proof fn adding_raises_sum(
  before: [Entry],
  after: [Entry],
  state: State,
  ways: Polynomial,
  factor: Int,
  power: Int,
  x: Int,
  rest: fn(State) -> Int,
) {
  require was_added(before, after, state, ways, factor, power)
  claim after.sum(entry => entry.value.at(x) * rest(entry.key))
    == before.sum(entry => entry.value.at(x) * rest(entry.key))
      + ways.at(x) * (factor * x.power(power) * rest(state))

  if map_get(after, state) is some(sum) {
    spec named = AnyNumber { value: x }
    prove sum.at(named.value)
      == (map_get(before, state) else Polynomial {}).at(named.value)
        + ways.at(named.value) * factor * named.value.power(power)
    map_sum_with(before, state, sum, entry => entry.value.at(x) * rest(entry.key))
  }
}

proof fn adding_raises_total(
  plan: Plan,
  now: Int,
  before: [Entry],
  after: [Entry],
  state: State,
  ways: Polynomial,
  factor: Int,
  power: Int,
  x: Int,
) {
  require was_added(before, after, state, ways, factor, power)

  about was_added(before, after, state, ways, factor, power), plan.total(now, after, x)
  claim plan.total(now, after, x)
    == plan.total(now, before, x)
      + ways.at(x) * (factor * x.power(power) * plan.future(now, plan.position(state), x))

  adding_raises_sum(
    before,
    after,
    state,
    ways,
    factor,
    power,
    x,
    key => plan.future(now, plan.position(key), x),
  )
}

proof fn adding_raises_unsettled_total(
  plan: Plan,
  now: Int,
  before: [Entry],
  after: [Entry],
  state: State,
  ways: Polynomial,
  factor: Int,
  power: Int,
  x: Int,
) {
  require was_added(before, after, state, ways, factor, power)

  about was_added(before, after, state, ways, factor, power), plan.unsettled_total(now, after, x)
  claim plan.unsettled_total(now, after, x)
    == plan.unsettled_total(now, before, x)
      + ways.at(x) * (factor * x.power(power) * plan.settled(now, 0, plan.position(state), x))

  adding_raises_sum(
    before,
    after,
    state,
    ways,
    factor,
    power,
    x,
    key => plan.settled(now, 0, plan.position(key), x),
  )
}
