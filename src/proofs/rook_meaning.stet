// Why a state's future counts the sheets. A state stands for any bank that has as much of each
// group left. A choice that was put off is a loose row at the end, which any word of its group can
// fill.
part of rooks

import ../board { filling_counts_sheets }
import ./filling { Bank, Row, fill, fill_with }

spec data Scene { plan: Plan, board: Board, x: Int }

// The words that are really left, and a group for each blank whose word hasn't been chosen yet.
spec data Deal { bank: Bank, put_off: List<Int> }

spec fn Scene.is_sound(self) -> Bool { @plan.is_sound(@board) }

spec fn Scene.group_row(self, at: Int) -> Row {
  Row {
    weights: range_list(0, @board.copies.size).map(word => Int(@plan.group(at).words.has(word))),
    is_loose: true,
  }
}

// A right answer weighs 1 + x, since it may have a rook or not.
spec fn Scene.rows(self, now: Int, put_off: [Int]) -> List<Row> {
  opaque
  range_list(now, @plan.turns.size).map(turn => @turn_row(turn)) + put_off.map(at => @group_row(at))
}

spec fn Scene.turn_row(self, now: Int) -> Row {
  turn = @plan.turns.get(now) else return Row { weights: [], is_loose: true }
  @board.row(turn.blank, 1 + @x)
}

spec fn Scene.ways(self, now: Int, deal: Deal) -> Int { fill(@rows(now, deal.put_off), deal.bank) }

spec fn stock(group: Group, left: [Int]) -> Int { group.words.sum(word => item(left, word)) }

spec fn Deal.waiting(self, at: Int) -> Int { @put_off.count(group => group == at) }

spec fn Deal.without_word(self, word: Int) -> Deal {
  Deal {
    ..self,
    bank: Bank { ..@bank, left: with_item(@bank.left, word, item(@bank.left, word) - 1) },
  }
}

spec fn Scene.is_possible(self, deal: Deal) -> Bool {
  identical(deal.bank.clashes, @board.clashes)
    and deal.bank.left.size == @board.copies.size
    and (every word, copies in deal.bank.left { 0 <= copies <= @board.copies[word] })
    and (every at in deal.put_off { 0 <= at < @plan.groups.size })
}

// The position's numbers for this group are the deal's, as far as turn `now` still needs them.
spec fn Scene.counts_match(self, now: Int, at: Int, position: Position, deal: Deal) -> Bool {
  group = @plan.group(at)
  used = item(position.used, at)
  deal.waiting(at) == (if now <= group.last_rook { used - item(position.rooks, at) } else { 0 })
    and (now > group.last_use
      or stock(group, deal.bank.left) - deal.waiting(at) == group.capacity - used
        and used <= group.capacity)
}

spec fn Scene.word_matches(
  self,
  now: Int,
  at: Int,
  word: Int,
  position: Position,
  deal: Deal,
) -> Bool {
  group = @plan.group(at)
  has_square_ahead = now <= item(@plan.last_square, word)
  position.barred.has(at) == deal.bank.bars(word)
    and (group.words.size != 1 or not position.has_taken(word))
    and (not has_square_ahead
      or now > group.last_rook
      or position.has_taken(word) == (item(deal.bank.left, word) == 0))
}

// The position stands for the deal before turn `now`, but the groups from `settled` on are still
// as the previous turn left them.
spec fn Scene.matches(self, now: Int, settled: Int, position: Position, deal: Deal) -> Bool {
  opaque
  @is_possible(deal)
    and position.used.size == @plan.groups.size
    and position.rooks.size == @plan.groups.size
    and (every at in 0..@plan.groups.size {
      @counts_match(if at < settled { now } else { now - 1 }, at, position, deal)
    })
    and (every at, group in @plan.groups {
      every word in group.words { @word_matches(now, at, word, position, deal) }
    })
}

// ---- Groups and their stock

proof fn group_is_sound(scene: Scene, at: Int) {
  require scene.is_sound(), 0 <= at < scene.plan.groups.size
  claim scene.plan.group(at).is_sound(scene.board),
    scene.plan.group(at).ends_in_time(scene.plan.turns.size)
  claim scene.plan.group(at).words.size == 1
    or scene.plan.group(at).capacity == scene.plan.group(at).words.size
  claim scene.plan.last_square.size == scene.board.copies.size
}

proof fn groups_are_apart(scene: Scene, at: Int, other: Int, word: Int) {
  require scene.is_sound(), 0 <= at < scene.plan.groups.size, 0 <= other < scene.plan.groups.size
  require scene.plan.group(at).words.has(word), other != at
  claim not scene.plan.group(other).words.has(word)

  groups = scene.plan.groups
  prove groups.count(group => group.words.has(word)) == 1
}

proof fn taking_lowers_stock(scene: Scene, deal: Deal, at: Int, word: Int) {
  require scene.is_sound(),
    scene.is_possible(deal),
    0 <= at < scene.plan.groups.size,
    scene.plan.group(at).words.has(word)
  claim every other in 0..scene.plan.groups.size {
    stock(scene.plan.group(other), deal.without_word(word).bank.left)
      == stock(scene.plan.group(other), deal.bank.left) - Int(other == at)
  } by {
    group_is_sound(scene, at)
    if other != at { groups_are_apart(scene, at, other, word) }
    words = scene.plan.group(other).words
    sums.sum_plus_scaled(
      words,
      one => item(deal.bank.left, one),
      -1,
      one => Int(one == word),
      one => item(deal.without_word(word).bank.left, one),
    )
    prove words.sum(one => Int(one == word)) == Int(other == at)
  }
}

// What the group's words come to, if `f` is what each comes to once it's taken from the bank.
spec fn on_offer(group: Group, left: [Int], f: fn(Int) -> Int) -> Int {
  group.words.sum(word => if item(left, word) > 0 { f(word) } else { 0 })
}

proof fn offers_are_alike(scene: Scene, deal: Deal, at: Int, f: fn(Int) -> Int, each: Int) {
  require scene.is_sound(), scene.is_possible(deal), 0 <= at < scene.plan.groups.size
  require stock(scene.plan.group(at), deal.bank.left) > 0
  require every word in scene.plan.group(at).words {
    item(deal.bank.left, word) <= 0 or f(word) == each
  }

  claim on_offer(scene.plan.group(at), deal.bank.left, f)
    == each
      * if scene.plan.group(at).words.size == 1 {
        1
      } else {
        stock(scene.plan.group(at), deal.bank.left)
      }

  group_is_sound(scene, at)
  words = scene.plan.group(at).words
  if words.size != 1 {
    sum_scaled(
      words,
      each,
      word => item(deal.bank.left, word),
      word => if item(deal.bank.left, word) > 0 { f(word) } else { 0 },
    )
  }
}

// ---- Choices that were put off

spec fn Deal.chosen(self, place: Int, word: Int) -> Deal {
  Deal {
    ..@without_word(word),
    put_off: if 0 <= place < @put_off.size { @put_off.without(place) } else { @put_off },
  }
}

// A choice that was put off can be made at any time.
proof fn choose_now(scene: Scene, now: Int, deal: Deal, place: Int) {
  require scene.is_sound(),
    scene.is_possible(deal),
    0 <= place < deal.put_off.size,
    now <= scene.plan.turns.size
  claim scene.ways(now, deal) == on_offer(
    scene.plan.group(deal.put_off[place]),
    deal.bank.left,
    word => scene.ways(now, deal.chosen(place, word)),
  )

  at = deal.put_off[place]
  group_is_sound(scene, at)
  rows = scene.rows(now, deal.put_off)
  others = scene.rows(now, deal.put_off.without(place))
  index = scene.plan.turns.size - now + place
  prove index < rows.size and rows[index] == scene.group_row(at) and rows.without(index) == others

  filling.fill_loose_row(rows, index, deal.bank)
  sums.sum_over_some(
    scene.plan.group(at).words,
    deal.bank.left.size,
    word => if item(deal.bank.left, word) > 0 {
      scene.ways(now, deal.chosen(place, word))
    } else {
      0
    },
    word => fill_with(scene.group_row(at), word, others, deal.bank),
  )
}

proof fn overdrawn_has_no_ways(scene: Scene, now: Int, deal: Deal, at: Int) {
  require scene.is_sound(),
    scene.is_possible(deal),
    0 <= at < scene.plan.groups.size,
    now <= scene.plan.turns.size
  require deal.waiting(at) > stock(scene.plan.group(at), deal.bank.left)
  decreases deal.put_off.size
  claim scene.ways(now, deal) == 0

  words = scene.plan.group(at).words
  if deal.put_off.find_where(group => group == at) is some(place) {
    choose_now(scene, now, deal, place)
    prove every word in words {
      item(deal.bank.left, word) <= 0 or scene.ways(now, deal.chosen(place, word)) == 0
    } by {
      overdrawn_has_no_ways(scene, now, deal.chosen(place, word), at)
    }
  }
}

spec fn Position.with_one_more_rook(self, at: Int) -> Position {
  Position { ..self, rooks: with_item(@rooks, at, item(@rooks, at) + 1) }
}

proof fn choosing_keeps_match(
  scene: Scene,
  now: Int,
  at: Int,
  position: Position,
  deal: Deal,
  place: Int,
  word: Int,
) {
  require scene.is_sound(),
    scene.matches(now + 1, at, position, deal),
    0 <= at < scene.plan.groups.size
  require now == scene.plan.group(at).last_rook, deal.put_off.get(place) == at
  require scene.plan.group(at).words.has(word), item(deal.bank.left, word) > 0
  claim scene.matches(now + 1, at, position.with_one_more_rook(at), deal.chosen(place, word))

  next = position.with_one_more_rook(at)
  chosen = deal.chosen(place, word)
  taking_lowers_stock(scene, deal, at, word)

  prove every other, group in scene.plan.groups {
    every one in group.words { scene.word_matches(now + 1, other, one, next, chosen) }
  } by {
    if other != at { groups_are_apart(scene, at, other, word) }
  }
}

proof fn forgetting_keeps_match(scene: Scene, now: Int, at: Int, position: Position, deal: Deal) {
  require scene.is_sound(),
    scene.matches(now + 1, at, position, deal),
    0 <= at < scene.plan.groups.size
  require now != scene.plan.group(at).last_rook or deal.waiting(at) == 0
  claim scene.matches(now + 1, at + 1, position.forget(now, at, scene.plan.group(at)), deal)
}

proof fn group_matches(
  scene: Scene,
  now: Int,
  settled: Int,
  position: Position,
  deal: Deal,
  at: Int,
) {
  require scene.matches(now, settled, position, deal), 0 <= at < scene.plan.groups.size
  claim scene.is_possible(deal),
    position.used.size == scene.plan.groups.size,
    position.rooks.size == scene.plan.groups.size
  claim scene.counts_match(if at < settled { now } else { now - 1 }, at, position, deal)
  claim every word in scene.plan.group(at).words {
    scene.word_matches(now, at, word, position, deal)
  }
}

proof fn settling_counts_ways(scene: Scene, now: Int, at: Int, position: Position, deal: Deal) {
  require scene.is_sound(), 0 <= now < scene.plan.turns.size, 0 <= at <= scene.plan.groups.size
  require scene.matches(now + 1, at, position, deal)
  decreases (scene.plan.turns.size - now, scene.plan.groups.size - at, deal.put_off.size)
  claim scene.plan.settled(now, at, position, scene.x) == scene.ways(now + 1, deal)

  group = scene.plan.group(at)
  if at == scene.plan.groups.size {
    future_counts_ways(scene, now + 1, position, deal)
    return
  }

  group_matches(scene, now + 1, at, position, deal, at)
  group_is_sound(scene, at)
  if now == group.last_rook and deal.put_off.find_where(other => other == at) is some(place) {
    next = position.with_one_more_rook(at)
    each = scene.plan.settled(now, at, next, scene.x)
    choose_now(scene, now + 1, deal, place)
    prove every word in group.words {
      item(deal.bank.left, word) <= 0 or scene.ways(now + 1, deal.chosen(place, word)) == each
    } by {
      choosing_keeps_match(scene, now, at, position, deal, place, word)
      settling_counts_ways(scene, now, at, next, deal.chosen(place, word))
    }

    prove deal.waiting(at) > 0
    offers_are_alike(scene, deal, at, word => scene.ways(now + 1, deal.chosen(place, word)), each)
    prove next.forget(now, at, group) == position.forget(now, at, group)
    prove scene.plan.settled(now, at, position, scene.x)
      == group.words_left(item(position.rooks, at)) * each
  } else {
    forgetting_keeps_match(scene, now, at, position, deal)
    settling_counts_ways(scene, now, at + 1, position.forget(now, at, group), deal)
  }
}

// ---- Turns

proof fn turn_is_sound(scene: Scene, now: Int) {
  require scene.is_sound(), 0 <= now < scene.plan.turns.size
  claim scene.plan.turns[now].is_sound(scene.plan.groups),
    scene.plan.turns[now].is_remembered(now, scene.plan.groups, scene.plan.last_square)
}

// The deal as the next blank sees it, if this group has filled the one before.
spec fn Scene.following(self, at: Int, deal: Deal) -> Deal {
  Deal { ..deal, bank: Bank { ..deal.bank, previous: @plan.group(at).words.first() } }
}

spec fn Scene.deferred(self, at: Int, deal: Deal) -> Deal {
  Deal { ..@following(at, deal), put_off: deal.put_off + [at] }
}

spec fn Scene.written(self, at: Int, word: Int, deal: Deal) -> Deal {
  @following(at, deal).without_word(word)
}

proof fn group_says_what_is_barred(scene: Scene, at: Int, first: Int) {
  require scene.is_sound(), 0 <= at < scene.plan.groups.size, scene.plan.group(at).words.has(first)
  claim every other, group in scene.plan.groups {
    every second in group.words {
      scene.board.clashes.has((first, second)) == scene.plan.group(at).not_before.has(other)
    }
  }
}

// This turn's blank may be filled from the group, and some of the group is still free.
spec fn Scene.can_move(self, now: Int, at: Int, position: Position, deal: Deal) -> Bool {
  @is_sound()
    and @matches(now, @plan.groups.size, position, deal)
    and 0 <= now
    and 0 <= at < @plan.groups.size
    and @plan.group(at).words.size > 0
    and now <= @plan.group(at).last_use
    and item(position.used, at) != @plan.group(at).capacity
}

proof fn deferring_keeps_match(scene: Scene, now: Int, at: Int, position: Position, deal: Deal) {
  require scene.can_move(now, at, position, deal), now <= scene.plan.group(at).last_rook
  claim scene.matches(now + 1, 0, scene.plan.moved(now, position, at), scene.deferred(at, deal))

  next = scene.plan.moved(now, position, at)
  after = scene.deferred(at, deal)
  prove every other in 0..scene.plan.groups.size { scene.counts_match(now, other, next, after) }

  group_says_what_is_barred(scene, at, scene.plan.group(at).words[0])
}

// Once a group has had its last rook, this is the same position with a rook or without.
proof fn writing_keeps_match(
  scene: Scene,
  now: Int,
  square: Square,
  position: Position,
  deal: Deal,
) {
  require scene.can_move(now, square.group, position, deal)
  require scene.plan.group(square.group).words.has(square.word),
    item(deal.bank.left, square.word) > 0
  claim scene.matches(
    now + 1,
    0,
    scene.plan.rooked(now, position, square),
    scene.written(square.group, square.word, deal),
  )

  unfold scene.matches(now, scene.plan.groups.size, position, deal)
  at = square.group
  next = scene.plan.rooked(now, position, square)
  after = scene.written(at, square.word, deal)
  group_is_sound(scene, at)
  taking_lowers_stock(scene, deal, at, square.word)
  prove scene.is_possible(after)
  prove every other in 0..scene.plan.groups.size { scene.counts_match(now, other, next, after) }
  group_says_what_is_barred(scene, at, scene.plan.group(at).words[0])
  prove every other, group in scene.plan.groups {
    every word in group.words { scene.word_matches(now + 1, other, word, next, after) }
  } by {
    group_is_sound(scene, other)
    if other != at { groups_are_apart(scene, at, other, square.word) }
  }
}

// The ways to finish if this turn's blank has the word, whatever that weighs.
spec fn Scene.ways_with(self, now: Int, at: Int, word: Int, deal: Deal) -> Int {
  if item(deal.bank.left, word) > 0 { @ways(now + 1, @written(at, word, deal)) } else { 0 }
}

proof fn square_counts_ways(
  scene: Scene,
  now: Int,
  square: Square,
  position: Position,
  deal: Deal,
) {
  require scene.can_move(now, square.group, position, deal),
    scene.plan.turns.get(now) is some(turn) and turn.squares.has(square)
  decreases (scene.plan.turns.size - now, scene.plan.groups.size + 1, 0)
  claim scene.plan.by_square(now, position, square.group, square, scene.x)
    == square.weight(scene.x) * scene.ways_with(now, square.group, square.word, deal)

  at = square.group

  prove position.has_taken(square.word) == (item(deal.bank.left, square.word) <= 0)
  if item(deal.bank.left, square.word) > 0 {
    writing_keeps_match(scene, now, square, position, deal)
    settling_counts_ways(
      scene,
      now,
      0,
      scene.plan.rooked(now, position, square),
      scene.written(at, square.word, deal),
    )
  }
}

proof fn plain_move_counts_ways(scene: Scene, now: Int, at: Int, position: Position, deal: Deal) {
  require scene.can_move(now, at, position, deal), now < scene.plan.turns.size
  decreases (scene.plan.turns.size - now, scene.plan.groups.size + 1, 0)
  claim scene.plan.group(at).words.sum(word => scene.ways_with(now, at, word, deal))
    == scene.plan.settled(now, 0, scene.plan.moved(now, position, at), scene.x)
      * if now <= scene.plan.group(at).last_rook {
        1
      } else {
        scene.plan.group(at).words_left(item(position.used, at))
      }

  group = scene.plan.group(at)
  next = scene.plan.moved(now, position, at)
  group_is_sound(scene, at)
  group_matches(scene, now, scene.plan.groups.size, position, deal, at)
  if now <= group.last_rook {
    after = scene.deferred(at, deal)
    deferring_keeps_match(scene, now, at, position, deal)
    settling_counts_ways(scene, now, 0, next, after)
    choose_now(scene, now + 1, after, deal.put_off.size)
    sum_same(
      group.words,
      word => scene.ways_with(now, at, word, deal),
      word => if item(after.bank.left, word) > 0 {
        scene.ways(now + 1, after.chosen(deal.put_off.size, word))
      } else {
        0
      },
    )
  } else {
    each = scene.plan.settled(now, 0, next, scene.x)
    prove every word in group.words {
      item(deal.bank.left, word) <= 0 or scene.ways(now + 1, scene.written(at, word, deal)) == each
    } by {
      writing_keeps_match(scene, now, Square { word, group: at, is_right: false }, position, deal)
      settling_counts_ways(scene, now, 0, next, scene.written(at, word, deal))
    }

    offers_are_alike(
      scene,
      deal,
      at,
      word => scene.ways(now + 1, scene.written(at, word, deal)),
      each,
    )
  }
}

// A word weighs 1, plus the weight of its square if it has one.
proof fn squares_make_weights(scene: Scene, now: Int, at: Int, f: fn(Int) -> Int) {
  require scene.is_sound(), 0 <= now < scene.plan.turns.size, 0 <= at < scene.plan.groups.size
  require scene.plan.turns[now].fitting_groups.has(at)
  claim scene.plan.group(at).words
      .sum(word => scene.plan.turns[now].blank.weight(word, 1 + scene.x) * f(word))
    == scene.plan.group(at).words.sum(f)
      + scene.plan.turns[now].squares.sum(square => if square.group == at {
        square.weight(scene.x) * f(square.word)
      } else {
        0
      })

  turn = scene.plan.turns[now]
  words = scene.plan.group(at).words
  x = scene.x
  turn_is_sound(scene, now)
  group_is_sound(scene, at)
  unfold describes_blank(turn.blank, scene.plan.groups, turn.fitting_groups, turn.squares)
  prove every word in words {
    (turn.blank.weight(word, 1 + x) - 1) * f(word)
      == turn.squares.sum(square => square.weight_on(at, word, x) * f(word))
  } by {
    sum_square_weights(turn.squares, at, word, x)
  }

  prove every square in turn.squares {
    (if square.group == at { square.weight(x) * f(square.word) } else { 0 })
      == words.sum(word => square.weight_on(at, word, x) * f(word))
  } by {
    sum_scaled(
      words,
      if square.group == at { square.weight(x) * f(square.word) } else { 0 },
      word => Int(word == square.word),
      word => square.weight_on(at, word, x) * f(word),
    )
  }

  sum_by_rows_or_columns(
    words,
    turn.squares,
    (word, square) => square.weight_on(at, word, x) * f(word),
    word => (turn.blank.weight(word, 1 + x) - 1) * f(word),
    square => if square.group == at { square.weight(x) * f(square.word) } else { 0 },
  )
  sums.sum_plus_scaled(
    words,
    f,
    1,
    word => (turn.blank.weight(word, 1 + x) - 1) * f(word),
    word => turn.blank.weight(word, 1 + x) * f(word),
  )
}

spec fn Square.weight_on(self, at: Int, word: Int, x: Int) -> Int {
  if @word == word and @group == at { @weight(x) } else { 0 }
}

proof fn sum_square_weights(squares: [Square], at: Int, word: Int, x: Int) {
  claim squares.sum(square => square.weight_on(at, word, x))
    == x * squares_on(squares, at, word, true) - squares_on(squares, at, word, false)
}

// The part of the count in which this turn's blank has the word.
spec fn Scene.share(self, now: Int, word: Int, deal: Deal) -> Int {
  fill_with(@turn_row(now), word, @rows(now + 1, deal.put_off), deal.bank)
}

// Any word of a group leaves the next blank the same choices.
proof fn share_of_word(scene: Scene, now: Int, at: Int, word: Int, deal: Deal) {
  require scene.is_sound(),
    scene.is_possible(deal),
    0 <= now < scene.plan.turns.size,
    0 <= at < scene.plan.groups.size
  require scene.plan.group(at).words.has(word)
  claim scene.share(now, word, deal)
    == if deal.bank.bars(word) {
      0
    } else {
      scene.plan.turns[now].blank.weight(word, 1 + scene.x) * scene.ways_with(now, at, word, deal)
    }

  groups = scene.plan.groups
  after = deal.bank.after(scene.turn_row(now), word)
  written = scene.written(at, word, deal).bank
  group_says_what_is_barred(scene, at, word)
  group_says_what_is_barred(scene, at, scene.plan.group(at).words[0])
  prove every next in 0..scene.board.copies.size { after.bars(next) == written.bars(next) } by {
    unfold scene.plan.is_sound(scene.board)
    prove groups.count(group => group.words.has(next)) == 1
    prove groups.find_where(group => group.words.has(next)) is some(other)
      and scene.board.clashes.has((word, next)) == scene.plan.group(at).not_before.has(other)
  }

  filling.like_banks_fill_alike(scene.rows(now + 1, deal.put_off), after, written)
}

proof fn group_counts_ways(scene: Scene, now: Int, at: Int, position: Position, deal: Deal) {
  require scene.is_sound(), 0 <= now < scene.plan.turns.size, 0 <= at < scene.plan.groups.size
  require scene.matches(now, scene.plan.groups.size, position, deal)
  decreases (scene.plan.turns.size - now, scene.plan.groups.size + 2, 0)
  claim scene.plan.group(at).words.sum(word => scene.share(now, word, deal))
    == if scene.plan.turns[now].fitting_groups.has(at) {
      scene.plan.by_group(now, position, at, scene.x)
    } else {
      0
    }

  turn = scene.plan.turns[now]
  group = scene.plan.group(at)
  turn_is_sound(scene, now)
  group_is_sound(scene, at)
  group_matches(scene, now, scene.plan.groups.size, position, deal, at)
  if not turn.fitting_groups.has(at)
      or position.barred.has(at)
      or item(position.used, at) == group.capacity {
    prove every word in group.words { scene.share(now, word, deal) == 0 } by {
      share_of_word(scene, now, at, word, deal)
      prove covers(turn.blank, turn.fitting_groups, turn.squares, at, word)

      if turn.fitting_groups.has(at)
          and not position.barred.has(at)
          and item(deal.bank.left, word) > 0 {
        taking_lowers_stock(scene, deal, at, word)
        overdrawn_has_no_ways(scene, now + 1, scene.written(at, word, deal), at)
      }
    }

    return
  }

  prove every word in group.words {
    scene.share(now, word, deal)
      == turn.blank.weight(word, 1 + scene.x) * scene.ways_with(now, at, word, deal)
  } by {
    share_of_word(scene, now, at, word, deal)
  }

  sum_same(
    group.words,
    word => scene.share(now, word, deal),
    word => turn.blank.weight(word, 1 + scene.x) * scene.ways_with(now, at, word, deal),
  )
  squares_make_weights(scene, now, at, word => scene.ways_with(now, at, word, deal))
  plain_move_counts_ways(scene, now, at, position, deal)
  prove every square in turn.squares {
    scene.plan.by_square(now, position, at, square, scene.x)
      == if square.group == at {
        square.weight(scene.x) * scene.ways_with(now, at, square.word, deal)
      } else {
        0
      }
  } by {
    if square.group == at { square_counts_ways(scene, now, square, position, deal) }
  }
}

proof fn sum_group_by_group(scene: Scene, f: fn(Int) -> Int) {
  require scene.is_sound()
  claim range_list(0, scene.board.copies.size).sum(f)
    == range_list(0, scene.plan.groups.size).sum(at => scene.plan.group(at).words.sum(f))

  plan = scene.plan
  words = range_list(0, scene.board.copies.size)
  places = range_list(0, plan.groups.size)
  prove places.map(at => plan.group(at)) == plan.groups
  prove every word in words {
    f(word) == places.sum(at => if plan.group(at).words.has(word) { f(word) } else { 0 })
  } by {
    unfold plan.is_sound(scene.board)
    prove plan.groups.count(group => group.words.has(word)) == 1
    prove places.map(at => plan.group(at)).count(group => group.words.has(word)) == 1
  }

  prove every at in places {
    plan.group(at).words.sum(f)
      == words.sum(word => if plan.group(at).words.has(word) { f(word) } else { 0 })
  } by {
    sums.sum_over_some(
      plan.group(at).words,
      scene.board.copies.size,
      f,
      word => if plan.group(at).words.has(word) { f(word) } else { 0 },
    )
  }

  sum_by_rows_or_columns(
    words,
    places,
    (word, at) => if plan.group(at).words.has(word) { f(word) } else { 0 },
    f,
    at => plan.group(at).words.sum(f),
  )
}

proof fn future_counts_ways(scene: Scene, now: Int, position: Position, deal: Deal) {
  require scene.is_sound(),
    0 <= now <= scene.plan.turns.size,
    scene.matches(now, scene.plan.groups.size, position, deal)
  decreases (scene.plan.turns.size - now, scene.plan.groups.size + 3, 0)
  claim scene.plan.future(now, position, scene.x) == scene.ways(now, deal)

  plan = scene.plan
  rows = scene.rows(now, deal.put_off)
  prove scene.is_possible(deal) by { unfold scene.matches(now, plan.groups.size, position, deal) }
  if plan.turns.get(now) is some(turn) {
    prove rows.size > 0
        and rows[0] == scene.turn_row(now)
        and rows[1..] == scene.rows(now + 1, deal.put_off) by {
      unfold scene.rows(now, deal.put_off)
      unfold scene.rows(now + 1, deal.put_off)
    }

    filling.fill_first_row(rows, deal.bank)
    sum_group_by_group(scene, word => scene.share(now, word, deal))
    prove every at in 0..plan.groups.size {
      plan.group(at).words.sum(word => scene.share(now, word, deal))
        == if turn.fitting_groups.has(at) { plan.by_group(now, position, at, scene.x) } else { 0 }
    } by {
      group_counts_ways(scene, now, at, position, deal)
    }

    turn_is_sound(scene, now)
    unfold describes_blank(turn.blank, plan.groups, turn.fitting_groups, turn.squares)
    sums.sum_over_some(
      turn.fitting_groups,
      plan.groups.size,
      at => plan.by_group(now, position, at, scene.x),
      at => plan.group(at).words.sum(word => scene.share(now, word, deal)),
    )
  } else {
    if deal.put_off.first() is some(at) {
      group_is_sound(scene, at)
      group_matches(scene, now, plan.groups.size, position, deal, at)
    }

    prove deal.put_off.is_empty()
    unfold scene.rows(now, deal.put_off)
  }
}

// So a sound plan's rook polynomial counts the ways to fill its blanks from the whole bank.
proof fn plan_counts_ways(plan: Plan, board: Board, x: Int) {
  require plan.is_sound(board)
  claim plan.future(0, plan.start(), x) == fill(board.rows(plan.blanks(), 1 + x), board.full_bank())

  scene = Scene { plan, board, x }
  deal = Deal { bank: board.full_bank(), put_off: [] }
  prove every at in 0..plan.groups.size { scene.counts_match(0, at, plan.start(), deal) }

  prove every at, group in plan.groups {
    every word in group.words { scene.word_matches(0, at, word, plan.start(), deal) }
  }

  future_counts_ways(scene, 0, plan.start(), deal)
  prove scene.rows(0, []) == board.rows(plan.blanks(), 1 + x)
}

proof fn plan_counts_sheets(plan: Plan, board: Board, x: Int) {
  require plan.is_sound(board), plan.has_blanks_of(board)
  claim plan.future(0, plan.start(), x - 1)
    == board.marked_sheets(permits_reuse: false).sum(right => x.power(right))

  plan_counts_ways(plan, board, x - 1)
  filling_counts_sheets(board, x)
  if board.clashes.is_empty() {
    filling.loose_rows_go_in_any_order(
      board.rows(board.blanks, x),
      board.rows(plan.blanks(), x),
      board.full_bank(),
    )
  }
}
