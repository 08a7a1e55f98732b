import big { Integer }

test "a value is compared exactly, whatever the signs of its two halves" (
  degrees: i8,
  divisor: i8,
) {
  if divisor == 0 { return }
  excess = each(-1, 0, 1)
  top = Int(degrees) * divisor + excess
  found = ratio(Integer.from_int(top), Integer.from_int(divisor))
  expect found.equals(degrees) == (excess == 0)
  expect found.exceeds(degrees) == (excess * divisor > 0)
}
