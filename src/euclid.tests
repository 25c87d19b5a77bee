type Limbs = List<u64> where it.size <= 3

test "it agrees with big's own" (first: Limbs, second: Limbs, shared_factor: Limbs) {
  (a, b, factor) = (Nat.from_limbs(first), Nat.from_limbs(second), Nat.from_limbs(shared_factor))
  expect gcd(a, b) == a.gcd(b)
  expect gcd(a.mul(factor), b.mul(factor)) == a.gcd(b).mul(factor)
}
