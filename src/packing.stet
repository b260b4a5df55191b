// Counts the pairs that make each sum, with one multiplication. Each list of counts is packed into
// a huge number, a count to a digit, in a base that's too large for any digit to carry. The digits
// of the product are then the counts for the sums, and `big` finds them in close to linear time.
import big { Nat }

// The lists say how many guesses score 0 steps, 1 step, and so on. `width` is the limbs in a digit,
// which has to hold the number of guesses in each list, and the number of pairs.
pub fn count_sums(firsts: [Nat], seconds: [Nat], width: Size) -> List<Nat> {
  unpack(pack(firsts, width).mul(pack(seconds, width)), width, firsts.size + seconds.size)
}

fn pack(digits: [Nat], width: Size) -> Nat {
  var limbs = List<u64>()
  for digit in digits { limbs.append(digit.low_limbs(width)) }
  Nat.from_limbs(limbs)
}

// The lowest `size` digits, starting with the units.
fn unpack(number: Nat, width: Size, size: Size) -> List<Nat> {
  var digits = List<Nat>(), rest = number.limbs[..]
  for _ in 0..size {
    digit = rest.first_items(width)
    digits.push(Nat.from_limbs(digit))
    rest = rest[digit.size..]
  }

  digits
}
