// Counts the pairs that make each sum, with one multiplication. Each list of counts is packed into
// a huge number, a count to a digit, in a base that's too large for any digit to carry. The digits
// of the product are then the counts for the sums, and `big` finds them in close to linear time.
import big { Nat }
import ./sheets { is_histogram }

part proofs/packing

// What each guess at two exercises scores, in steps.
pub spec data AnySteps { firsts: List<Int>, seconds: List<Int> }

pub spec fn all_sums(firsts: [Int], seconds: [Int]) -> List<Int> {
  firsts.flat_map(first => seconds.map(second => first + second))
}

// A digit of this many limbs can hold either number, and their product.
pub spec fn fit(a: Int, b: Int, width: Int) -> Bool {
  a < base_of(width) and b < base_of(width) and a * b < base_of(width)
}

// Whatever guesses the two lists count, `counts` counts their pairs, if a digit has room for those.
pub spec fn are_sums(counts: [Nat], firsts: [Nat], seconds: [Nat], width: Int) -> Bool {
  every steps: AnySteps {
    if is_histogram(firsts, steps.firsts)
        and is_histogram(seconds, steps.seconds)
        and fit(steps.firsts.size, steps.seconds.size, width) {
      is_histogram(counts, all_sums(steps.firsts, steps.seconds))
    }
  }
}

// The lists say how many guesses score 0 steps, 1 step, and so on. `width` is the limbs in a digit.
pub fn count_sums(firsts: [Nat], seconds: [Nat], width: Size) -> List<Nat> {
  claim are_sums(result, firsts, seconds, width)

  product = pack(firsts, width).mul(pack(seconds, width))
  digits = unpack(product, width, firsts.size + seconds.size)
  proof digits_are_sums(firsts, seconds, width, product.value(), digits)
  digits
}

fn pack(digits: [Nat], width: Size) -> Nat {
  spec base = base_of(width)
  claim if all_fit(digits, base) { result.value() == value_from(digits, 0, base) }

  var limbs = List<u64>()
  for place, digit in digits {
    invariant if all_fit(digits, base) {
      big.limbs_value(limbs) + big.place_value(2 * limbs.size) * value_from(digits, place, base)
        == value_from(digits, 0, base)
    }

    padded = digit.low_limbs(width)
    proof big.limb_place_value(width)
    proof big.value_of_concat(limbs, padded)
    proof big.place_value_of_sum(2 * limbs.size, 2 * width)
    prove if all_fit(digits, base) { big.limbs_value(padded) == digit.value() }
    limbs.append(padded)
  }

  Nat.from_limbs(limbs)
}

// The lowest `size` digits, starting with the units.
fn unpack(number: Nat, width: Size, size: Size) -> List<Nat> {
  spec base = base_of(width)
  claim result.size == size
  claim every place, digit in result {
    digit.value() == shifted(number.value(), place, base) % base
  }

  var digits = List<Nat>(), rest = number.limbs[..]
  for done in 0..size {
    invariant digits.size == done and big.limbs_value(rest) == shifted(number.value(), done, base)

    proof split_lowest_digit(rest, width)
    lowest = rest.first_items(width)
    digits.push(Nat.from_limbs(lowest))
    rest = rest[lowest.size..]
  }

  digits
}
