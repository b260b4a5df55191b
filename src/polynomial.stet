// Polynomials in one variable, x, with whole coefficients of any size.
import big { Integer, Nat }

// The coefficients start with the constant one.
pub data Polynomial { coefficients: List<Integer> = [] }

pub fn Polynomial.of(coefficients: [Int]) -> Polynomial {
  Polynomial { coefficients: coefficients.map(n => Integer.from_int(n)) }
}

// Adds `other` times `factor` times x to the `power`.
pub fn Polynomial.add(edit self, other: Polynomial, factor: Int = 1, power: Size = 0) {
  @coefficients.grow_to(
    max(@coefficients.size, other.coefficients.size + power),
    Integer.from_int(0),
  )
  for at, coefficient in other.coefficients {
    edit sum = @coefficients[at + power]
    sum = if factor == 1 { sum.add(coefficient) } else { sum.add(coefficient.mul_int(factor)) }
  }
}

pub fn Polynomial.scale(edit self, factor: Int) {
  for edit coefficient in @coefficients { coefficient = coefficient.mul_int(factor) }
}

// Multiplies by `constant + slope * x`.
pub fn Polynomial.times_linear(self, constant: Int, slope: Int) -> Polynomial {
  var product = Polynomial {}
  product.add(self, constant)
  product.add(self, slope, power: 1)
  product
}

// Puts x - 1 in place of x, by Horner's rule.
pub fn Polynomial.at_x_minus_one(self) -> Polynomial {
  var shifted = Polynomial {}
  for coefficient in reverse @coefficients {
    if not shifted.coefficients.is_empty() { shifted = shifted.times_linear(-1, 1) }
    shifted.add(Polynomial { coefficients: [coefficient] })
  }

  shifted
}

// The coefficients of a polynomial that counts things.
pub fn Polynomial.counts(self) -> List<Nat> {
  require @coefficients.all(coefficient => not coefficient.negative)

  @coefficients.map(coefficient => coefficient.magnitude)
}

expect Polynomial.of([1, 2]).times_linear(3, 1) == Polynomial.of([3, 7, 2])
expect Polynomial.of([6, 6, 3, 1]).at_x_minus_one() == Polynomial.of([2, 3, 0, 1])
