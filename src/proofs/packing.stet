// Why the digits of a product count the pairs that make each sum. A packed list is worth the sum of
// the base to the power of each guess's score, and multiplying powers adds their exponents.
part of packing

import ../polynomial { powers_from, split_lowest_power }
import ./sums

spec fn base_of(width: Int) -> Int { big.place_value(2 * width) }

spec fn all_fit(digits: [Nat], base: Int) -> Bool {
  every digit in digits { digit.value() < base }
}

// The value of the digits from this place on, as if that were the units.
spec fn value_from(digits: [Nat], place: Int, base: Int) -> Int {
  decreases digits.size - place

  if not (0 <= place < digits.size) { return 0 }
  digits[place].value() + base * value_from(digits, place + 1, base)
}

// The number without its lowest digits.
spec fn shifted(number: Int, places: Int, base: Int) -> Int {
  require base > 0

  if places <= 0 { number } else { shifted(number, places - 1, base) / base }
}

proof fn digits_are_powers(digits: [Nat], numbers: [Int], place: Int, base: Int) {
  require is_histogram(digits, numbers), place >= 0
  decreases digits.size - place
  claim value_from(digits, place, base) == powers_from(numbers, place, base)

  if place < digits.size {
    digits_are_powers(digits, numbers, place + 1, base)
    split_lowest_power(numbers, place, base)
  }
}

proof fn count_all_sums(firsts: [Int], seconds: [Int]) {
  decreases firsts.size
  claim all_sums(firsts, seconds).size == firsts.size * seconds.size

  if not firsts.is_empty() { count_all_sums(firsts[..firsts.size - 1], seconds) }
}

proof fn add_up_powers(numbers: [Int], base: Int) {
  require every number in numbers { number >= 0 }
  claim powers_from(numbers, 0, base) == numbers.sum(number => base.power(number))
}

proof fn powers_multiply(firsts: [Int], seconds: [Int], base: Int) {
  require every number in firsts + seconds { number >= 0 }
  claim powers_from(all_sums(firsts, seconds), 0, base)
    == powers_from(firsts, 0, base) * powers_from(seconds, 0, base)

  add_up_powers(all_sums(firsts, seconds), base)
  rest = seconds.sum(second => base.power(second))
  prove every first in firsts {
    base.power(first) * rest == seconds.sum(second => base.power(first + second))
  } by {
    prove every second in seconds {
      base.power(first + second) == base.power(first) * base.power(second)
    } by {
      power_of_sum(base, first, second)
    }

    sum_scaled(
      seconds,
      base.power(first),
      second => base.power(second),
      second => base.power(first + second),
    )
  }

  sums.sum_of_pairs(
    firsts,
    seconds,
    (first, second) => first + second,
    sum => base.power(sum),
    first => base.power(first) * rest,
  )
  sum_scaled(firsts, rest, first => base.power(first), first => base.power(first) * rest)
}

// No digit carries, since even all of the numbers are fewer than the base.
proof fn powers_are_digits(numbers: [Int], place: Int, base: Int) {
  require numbers.size < base, place >= 0
  decreases place
  claim shifted(powers_from(numbers, 0, base), place + 1, base)
    == powers_from(numbers, place + 1, base)
  claim shifted(powers_from(numbers, 0, base), place, base) % base
    == numbers.count(number => number == place)

  if place > 0 { powers_are_digits(numbers, place - 1, base) }
  split_lowest_power(numbers, place, base)
}

proof fn product_counts_sums(
  firsts: [Nat],
  seconds: [Nat],
  a: [Int],
  b: [Int],
  base: Int,
  product: Int,
  digits: [Nat],
) {
  require is_histogram(firsts, a), is_histogram(seconds, b), a.size * b.size < base
  require product == value_from(firsts, 0, base) * value_from(seconds, 0, base)
  require digits.size == firsts.size + seconds.size
  require every place, digit in digits { digit.value() == shifted(product, place, base) % base }
  claim is_histogram(digits, all_sums(a, b))

  digits_are_powers(firsts, a, 0, base)
  digits_are_powers(seconds, b, 0, base)
  powers_multiply(a, b, base)
  count_all_sums(a, b)
  prove every place, digit in digits {
    digit.value() == all_sums(a, b).count(sum => sum == place)
  } by {
    powers_are_digits(all_sums(a, b), place, base)
  }
}

proof fn digits_are_sums(firsts: [Nat], seconds: [Nat], width: Int, product: Int, digits: [Nat]) {
  spec base = base_of(width)

  require if all_fit(firsts, base) and all_fit(seconds, base) {
    product == value_from(firsts, 0, base) * value_from(seconds, 0, base)
  }

  require digits.size == firsts.size + seconds.size
  require every place, digit in digits { digit.value() == shifted(product, place, base) % base }

  claim are_sums(digits, firsts, seconds, width)

  prove every steps: AnySteps {
    if is_histogram(firsts, steps.firsts)
        and is_histogram(seconds, steps.seconds)
        and fit(steps.firsts.size, steps.seconds.size, width) {
      is_histogram(digits, all_sums(steps.firsts, steps.seconds))
    }
  } by {
    product_counts_sums(firsts, seconds, steps.firsts, steps.seconds, base, product, digits)
  }
}

proof fn split_lowest_digit(limbs: [u64], width: Int) {
  require width >= 0
  claim big.limbs_value(limbs[..min(width, limbs.size)]) == big.limbs_value(limbs) % base_of(width)
  claim big.limbs_value(limbs[min(width, limbs.size)..]) == big.limbs_value(limbs) / base_of(width)

  if width < limbs.size {
    big.value_split_at_limb(limbs, width)
  } else {
    big.value_upper_bound(limbs)
    big.place_value_of_sum(2 * limbs.size, 2 * (width - limbs.size))
  }
}

// Each of two numbers fits in as many limbs as their bits need together, and so does their product.
pub proof fn both_fit(a: Int, a_bits: Int, b: Int, b_bits: Int) {
  require a_bits >= 0, b_bits >= 0, 0 <= a < big.power(2, a_bits), 0 <= b < big.power(2, b_bits)
  claim fit(a, b, (a_bits + b_bits + 63) / 64)

  big.exponents_add(2, a_bits, b_bits)
  big.fits_in_limbs(a, a_bits + b_bits)
  big.fits_in_limbs(b, a_bits + b_bits)
  big.fits_in_limbs(a * b, a_bits + b_bits)
}
