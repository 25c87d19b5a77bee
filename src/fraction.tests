test "a fraction is shown in lowest terms" {
  expect "{Fraction(6, 4)}" == "3/2"
  expect "{Fraction(6, -4)}" == "-3/2"
  expect "{Fraction(-6, -3)}" == "2"
  expect "{Fraction(0, -7)}" == "0"
  expect "{Fraction(Int.min_value(), -1)}" == "9223372036854775808"
}

test "fractions that round to the same float are still told apart" {
  most = Int.max_value()
  (larger, smaller) = (Fraction(most - 1, most), Fraction(most - 2, most - 1))
  expect larger.to_float() == 1.0 and smaller.to_float() == 1.0
  expect larger.compare(smaller) == 1
}

test "every small pair of fractions compares as their floats do" {
  denominators = [-6, -4, -1, 1, 2, 3, 6]
  (a, b) = (each(-6..=6), each(denominators))
  for c in -6..=6 {
    for d in denominators {
      (left, right) = (F64(a) / F64(b), F64(c) / F64(d))
      order = if left < right { -1 } else if left > right { 1 } else { 0 }
      expect Fraction(a, b).compare(Fraction(c, d)) == order
      expect (Fraction(a, b) == Fraction(c, d)) == (order == 0)
    }
  }
}
