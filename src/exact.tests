type Small = Int where 1 <= it <= 1000

test "fractions follow the rules from school" (a: Small, b: Small, c: Small, d: Small) {
  (left, right) = (Exact.ratio(a, b), Exact.ratio(c, d))
  expect Exact.add(left, right) == Exact.ratio(a * d + c * b, b * d)
  expect Exact.multiply(left, right) == Exact.ratio(a * c, b * d)
  expect Exact.divide(left, right) == Exact.ratio(a * d, b * c)
  expect Exact.is_less(left, right) == (a * d < c * b)
}

test "a difference that a float would lose is kept" {
  one = Exact.ratio(1, 1)
  tiny = Fraction { numerator: Nat.from_u64(1), denominator: Nat.from_u64(10).pow(400) }
  expect Exact.is_less(one, Exact.add(one, tiny))
}
