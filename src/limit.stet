// The tutor's limit on how often guessing may pass.
import big { Nat }
import ./fraction { Fraction, nat }

pub type Limit { written: Text, pub readonly chance: Fraction }

pub const expected_limit = "must be from 0% to 100%, or odds such as `1 in 20`"

pub fn Limit.usual() -> Limit { Limit { written: "5%", chance: Fraction(5, 100) } }

pub Limit is Shown {
  fn text(self) -> Text { @written }
}

pub Limit is FromText {
  misfit = expected_limit

  fn read(text: Str) -> Limit? {
    chance = try (read_percentage(text) else read_odds(text))
    if chance.numerator.compare(chance.denominator) > 0 { return none }
    Limit { written: text, chance }
  }
}

fn read_percentage(text: Str) -> Fraction? {
  (whole, after_point) = (try text.strip_suffix("%")).trim_end().cut('.')
  places = after_point else ""
  Fraction {
    numerator: try Nat.parse_decimal(whole + places),
    denominator: nat(10).pow(places.size + 2),
  }
}

fn read_odds(text: Str) -> Fraction? {
  (times, out_of) = text.cut_text(" in ")
  denominator = try Nat.parse_decimal(try out_of)
  if denominator.is_zero() { return none }
  Fraction { numerator: try Nat.parse_decimal(times), denominator }
}
