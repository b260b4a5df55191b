// Facts about sums that several modules' proofs use.

// Some rows say how many items there are of each kind, so a sum over the items can be taken a row
// at a time.
pub proof fn sum_by_rows<R: Exact, T: Exact>(
  rows: [R],
  kind: fn(R) -> T,
  times: fn(R) -> Int,
  items: [T],
  f: fn(T) -> Int,
) {
  require every one in rows.map(kind) + items {
    rows.sum(row => if identical(kind(row), one) { times(row) } else { 0 })
      == items.count(item => identical(item, one))
  }

  claim rows.sum(row => times(row) * f(kind(row))) == items.sum(f)

  kinds = rows.map(kind) + items
  sum_some_kinds(rows, kind, times, items, f, kinds)
  sum_same(
    rows,
    row => if is_among(kind(row), kinds) { times(row) * f(kind(row)) } else { 0 },
    row => times(row) * f(kind(row)),
  )
}

spec fn is_among<T: Exact>(item: T, kinds: [T]) -> Bool {
  any one in kinds { identical(one, item) }
}

proof fn sum_some_kinds<R: Exact, T: Exact>(
  rows: [R],
  kind: fn(R) -> T,
  times: fn(R) -> Int,
  items: [T],
  f: fn(T) -> Int,
  kinds: [T],
) {
  require every one in kinds {
    rows.sum(row => if identical(kind(row), one) { times(row) } else { 0 })
      == items.count(item => identical(item, one))
  }

  decreases kinds.size
  claim rows.sum(row => if is_among(kind(row), kinds) { times(row) * f(kind(row)) } else { 0 })
    == items.sum(item => if is_among(item, kinds) { f(item) } else { 0 })

  if kinds.last() is some(last) {
    rest = kinds[..kinds.size - 1]
    sum_some_kinds(rows, kind, times, items, f, rest)
    more = if is_among(last, rest) { 0 } else { f(last) }
    sum_plus_scaled(
      rows,
      row => if is_among(kind(row), rest) { times(row) * f(kind(row)) } else { 0 },
      more,
      row => if identical(kind(row), last) { times(row) } else { 0 },
      row => if is_among(kind(row), kinds) { times(row) * f(kind(row)) } else { 0 },
    )
    sum_plus_scaled(
      items,
      item => if is_among(item, rest) { f(item) } else { 0 },
      more,
      item => if identical(item, last) { 1 } else { 0 },
      item => if is_among(item, kinds) { f(item) } else { 0 },
    )
  }
}

pub proof fn sum_plus_scaled<T: Exact>(
  items: [T],
  f: fn(T) -> Int,
  factor: Int,
  g: fn(T) -> Int,
  both: fn(T) -> Int,
) {
  require every item in items { both(item) == f(item) + factor * g(item) }
  claim items.sum(both) == items.sum(f) + factor * items.sum(g)
}

pub proof fn sum_of_pairs<A: Exact, B: Exact, P: Exact>(
  firsts: [A],
  seconds: [B],
  pair: fn(A, B) -> P,
  f: fn(P) -> Int,
  subtotal: fn(A) -> Int,
) {
  require every first in firsts {
    subtotal(first) == seconds.sum(second => f(pair(first, second)))
  }

  claim firsts.flat_map(first => seconds.map(second => pair(first, second))).sum(f)
    == firsts.sum(subtotal)
}

// A sum over some different numbers is a sum over their range that skips the rest.
pub proof fn sum_over_some(numbers: [Int], end: Int, f: fn(Int) -> Int, or_zero: fn(Int) -> Int) {
  require are_different_below(numbers, end)
  require every number in 0..end {
    or_zero(number) == if numbers.has(number) { f(number) } else { 0 }
  }

  claim range_list(0, end).sum(or_zero) == numbers.sum(f)

  all = range_list(0, end)
  prove every number in numbers {
    f(number) == all.sum(other => if other == number { f(number) } else { 0 })
  } by {
    sum_differs_at(all, number, other => if other == number { f(number) } else { 0 }, _ => 0)
  }

  prove every other in all {
    or_zero(other) == numbers.sum(number => if other == number { f(number) } else { 0 })
  } by {
    sum_scaled(
      numbers,
      f(other),
      number => Int(number == other),
      number => if other == number { f(number) } else { 0 },
    )
  }

  sum_by_rows_or_columns(
    numbers,
    all,
    (number, other) => if other == number { f(number) } else { 0 },
    f,
    or_zero,
  )
}

pub spec fn are_different_below(numbers: [Int], end: Int) -> Bool {
  every number in numbers {
    0 <= number < end and numbers.count(other => other == number) == 1
  }
}
