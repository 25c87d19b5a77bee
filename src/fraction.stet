// Exact fractions of any size.

import big { Integer, Nat }
import json { Json }
import ./euclid { exact_gcd }

// It's always in lowest terms, with a positive denominator, so `==` compares values.
pub type Fraction { pub readonly numerator: Integer, pub readonly denominator: Integer }
  claim @denominator.value() > 0
  claim exact_gcd(@numerator.magnitude.value(), @denominator.value()) == 1

pub Fraction is Equal

// Any rational number, for use in claims. It needn't be in lowest terms.
pub spec data Ratio { top: Int, bottom: Int } where bottom > 0

pub spec fn Ratio.is_below(self, other: Ratio) -> Bool { @top * other.bottom < other.top * @bottom }

pub spec fn Ratio.equals(self, other: Ratio) -> Bool { @top * other.bottom == other.top * @bottom }

pub spec fn Fraction.value(self) -> Ratio {
  Ratio { top: @numerator.value(), bottom: @denominator.value() }
}

pub fn Fraction.new(numerator: Int, denominator: Int = 1) -> Fraction {
  require denominator != 0
  claim never panics
  claim terminates
  claim result.value().top * denominator == numerator * result.value().bottom

  Fraction.from_ratio(Integer.from_int(numerator), Integer.from_int(denominator))
}

pub fn Fraction.from_ratio(numerator: Integer, denominator: Integer) -> Fraction {
  require not denominator.is_zero()
  claim never panics
  claim terminates
  claim result.value().top * denominator.value() == numerator.value() * result.value().bottom
  claim result.numerator.magnitude.value() <= numerator.magnitude.value()
  claim result.denominator.magnitude.value() <= denominator.magnitude.value()

  (top, bottom) = lowest_terms(numerator.magnitude, denominator.magnitude)
  Fraction {
    numerator: Integer.from_sign_and_magnitude(numerator.negative != denominator.negative, top),
    denominator: bottom.to_integer(),
  }
}

// Returns -1, 0 or 1, as this fraction is less than, equal to or greater than the other.
pub fn Fraction.compare(self, other: Fraction) -> Int {
  claim never panics except ["deep recursion"]
  claim terminates
  claim result
    == if @value().is_below(other.value()) {
      -1
    } else if @value().equals(other.value()) {
      0
    } else {
      1
    }

  @numerator.mul(other.denominator).compare(other.numerator.mul(@denominator))
}

// Returns the nearest float, as for drawing a chart, or none if that would be infinite.
pub fn Fraction.to_float(self) -> F64? {
  claim never panics except ["deep recursion"]
  claim terminates

  @numerator.divide_to_float(@denominator)
}

pub Fraction is Shown {
  fn text(self) -> Text {
    if @denominator.to_int() == 1 { "{@numerator}" } else { "{@numerator}/{@denominator}" }
  }
}

// What a fraction is written as. One that's read needn't be in lowest terms.
pub data Parts is Json { numerator: Integer, denominator: Integer }

pub Fraction is StandIn {
  rejection = "must have a denominator other than 0"

  fn stand_in(self) -> Parts { Parts { numerator: @numerator, denominator: @denominator } }

  fn from_stand_in(take parts: Parts) -> Fraction? {
    claim never panics
    claim terminates
    claim (result is none) == (parts.denominator.value() == 0)
    claim if result is some(fraction) {
      fraction.value().top * parts.denominator.value()
        == parts.numerator.value() * fraction.value().bottom
    }

    if parts.denominator.is_zero() { return none }
    Fraction.from_ratio(parts.numerator, parts.denominator)
  }
}

fn lowest_terms(top: Nat, bottom: Nat) -> (Nat, Nat) {
  proved require bottom.value() > 0
  claim result.1.value() > 0 and exact_gcd(result.0.value(), result.1.value()) == 1
  claim result.0.value() * bottom.value() == top.value() * result.1.value()
  claim result.0.value() <= top.value() and result.1.value() <= bottom.value()

  common = euclid.gcd(top, bottom)
  if common.to_u64() == 1 { return (top, bottom) }

  proof euclid.divides_both(top.value(), bottom.value())
  reduced = (quotient(top, common), quotient(bottom, common))
  proof euclid.scales(reduced.0.value(), reduced.1.value(), common.value())
  reduced
}

fn quotient(number: Nat, divisor: Nat) -> Nat {
  proved require divisor.value() > 0 and number.value() % divisor.value() == 0
  claim result.value() * divisor.value() == number.value()

  division = number.long_div_rem(divisor) else panic("a denominator's divisor is never 0")
  division.quotient
}

// Two fractions are `==` exactly when they have the same value.
pub proof fn equals_by_value(a: Fraction, b: Fraction) {
  claim (a == b) == a.value().equals(b.value())

  if a.value().equals(b.value()) {
    (a_size, b_size) = (a.numerator.magnitude.value(), b.numerator.magnitude.value())
    euclid.scales(a_size, a.value().bottom, b.value().bottom)
    euclid.scales(b_size, b.value().bottom, a.value().bottom)
    prove a.value().bottom == b.value().bottom
    a.numerator.equals_by_value(b.numerator)
    a.denominator.equals_by_value(b.denominator)
  }
}

pub proof fn parts_read_back(fraction: Fraction) {
  claim Fraction.from_stand_in(fraction.stand_in()) == fraction
}

// Rationals are in a line: any other is above the lower of two, or below the higher.
pub proof fn order_is_linear(low: Ratio, high: Ratio, other: Ratio) {
  claim if low.is_below(high) { low.is_below(other) or other.is_below(high) }
}
