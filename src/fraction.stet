// Exact fractions of any size.

import big { Integer }

// It's always in lowest terms, with a positive denominator, so `==` compares values.
pub type Fraction { pub readonly numerator: Integer, pub readonly denominator: Integer }

pub Fraction is Equal

pub fn Fraction.new(numerator: Int, denominator: Int = 1) -> Fraction {
  require denominator != 0

  Fraction.from_ratio(Integer.from_int(numerator), Integer.from_int(denominator))
}

pub fn Fraction.from_ratio(numerator: Integer, denominator: Integer) -> Fraction {
  require not denominator.is_zero()

  // The divisor has the denominator's sign, so that dividing by it makes the denominator positive.
  common = numerator.magnitude.gcd(denominator.magnitude)
  divisor = Integer.from_sign_and_magnitude(denominator.negative, common)
  Fraction { numerator: quotient(numerator, divisor), denominator: quotient(denominator, divisor) }
}

// Returns -1, 0 or 1, as this fraction is less than, equal to or greater than the other.
pub fn Fraction.compare(self, other: Fraction) -> Int {
  @numerator.mul(other.denominator).compare(other.numerator.mul(@denominator))
}

// Returns the nearest float, as for drawing a chart, or none if that would be infinite.
pub fn Fraction.to_float(self) -> F64? { @numerator.divide_to_float(@denominator) }

pub Fraction is Shown {
  fn text(self) -> Text {
    if @denominator.to_int() == 1 { "{@numerator}" } else { "{@numerator}/{@denominator}" }
  }
}

fn quotient(number: Integer, divisor: Integer) -> Integer {
  division = number.div_rem_floor(divisor) else panic("a denominator's divisor is never 0")
  division.quotient
}
