test "a fraction is shown in lowest terms" {
  expect "{Fraction(6, 4)}" == "3/2"
  expect "{Fraction(6, -4)}" == "-3/2"
  expect "{Fraction(-6, -3)}" == "2"
  expect "{Fraction(0, -7)}" == "0"
  expect "{Fraction(Int.min_value(), -1)}" == "9223372036854775808"
}

test "fractions that round to the same float are still told apart" {
  most = Int.max_value()
  (larger, smaller) = (Fraction(most - 1, most), Fraction(most - 2, most - 1))
  expect larger.to_float() == 1.0 and smaller.to_float() == 1.0
  expect larger.compare(smaller) == 1
}

test "every small pair of fractions compares as their floats do" {
  denominators = [-6, -4, -1, 1, 2, 3, 6]
  (a, b) = (each(-6..=6), each(denominators))
  for c in -6..=6 {
    for d in denominators {
      (left, right) = (F64(a) / F64(b), F64(c) / F64(d))
      order = if left < right { -1 } else if left > right { 1 } else { 0 }
      expect Fraction(a, b).compare(Fraction(c, d)) == order
      expect (Fraction(a, b) == Fraction(c, d)) == (order == 0)
    }
  }
}

test "a fraction's float is its numerator over its denominator" {
  expect Fraction(13, 3).to_float() == 4.333333333333333
  expect Fraction(3, -4).to_float() == -0.75
  expect Fraction(0).to_float() == 0.0
}

// A float holds any i32 exactly, so dividing two of them rounds just once.
test "a fraction's float is the nearest one" (top: i32, bottom: i32) {
  if bottom == 0 { return }
  expect Fraction(top, bottom).to_float() == F64(top) / F64(bottom)
}

test "a fraction has a float unless its value is too large, however large its parts are" {
  (one, huge) = (Integer.from_int(1), Integer.from_int(10).pow(400))
  expect Fraction.from_ratio(huge.mul_int(5).add_int(1), huge.mul_int(2)).to_float() == 2.5
  expect Fraction.from_ratio(one, huge).to_float() == 0.0
  expect Fraction.from_ratio(huge, one).to_float() is none
}
