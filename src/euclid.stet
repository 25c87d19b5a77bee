// Greatest common divisors. `big` has its own, but claims nothing about it, and every proof about a
// fraction rests on this.

import big { Nat }

pub spec fn exact_gcd(a: Int, b: Int) -> Int {
  decreases max(b, 0)

  if b <= 0 { a } else { exact_gcd(b, a % b) }
}

pub fn gcd(first: Nat, second: Nat) -> Nat {
  claim result.value() == exact_gcd(first.value(), second.value())

  var a = first, b = second
  loop {
    invariant exact_gcd(a.value(), b.value()) == exact_gcd(first.value(), second.value())
    decreases b.value()

    if a.to_u64() is some(x) and b.to_u64() is some(y) { return Nat.from_u64(word_gcd(x, y)) }
    division = a.long_div_rem(b) else return a
    (a, b) = (b, division.remainder)
  }
}

// The same steps, without allocating.
fn word_gcd(first: u64, second: u64) -> u64 {
  claim result == exact_gcd(Int(first), Int(second))

  var a = first, b = second
  while b != 0 {
    decreases b

    (a, b) = (b, a % b)
  }

  a
}

pub proof fn divides_both(a: Int, b: Int) {
  require a >= 0, b >= 0, a + b > 0
  decreases b
  claim exact_gcd(a, b) > 0 and a % exact_gcd(a, b) == 0 and b % exact_gcd(a, b) == 0

  if b > 0 { divides_both(b, a % b) }
}

pub proof fn scales(a: Int, b: Int, factor: Int) {
  require a >= 0, b >= 0, factor > 0
  decreases b
  claim exact_gcd(a * factor, b * factor) == exact_gcd(a, b) * factor

  if b > 0 { scales(b, a % b, factor) }
}
