fn sum_of(factors: [Int]) -> Sum<Int> {
  one = Integer.from_int(1)
  var all = zero<Int>()
  for key, factor in reverse factors {
    all = combine(one, all, one, single<Int>(key, Integer.from_int(factor)))
  }

  all
}

test "combining works key by key" (a: i8, b: i8, pairs: List<(i8, i8)>) {
  left = sum_of(pairs.map(pair => Int(pair.0)))
  right = sum_of(pairs.map(pair => Int(pair.1)))
  expected = pairs.map(pair => Int(a) * pair.0 + Int(b) * pair.1)
  combined = combine(Integer.from_int(a), left, Integer.from_int(b), right)
  for key, factor in expected {
    expect combined.factor(key).to_int() == factor
    expect combined.has(key) == (factor != 0)
  }

  expect combined.keys().is_sorted()
}

test "a common divisor can be taken out" {
  expect sum_of([12, 0, -18]).common_divisor(Nat.zero()) == Nat.from_u64(6)
  expect sum_of([12, 0, -18]).common_divisor(Nat.from_u64(4)) == Nat.from_u64(2)
  expect sum_of([12, 0, -18]).divided(Integer.from_int(-6)) == sum_of([-2, 0, 3])
}
