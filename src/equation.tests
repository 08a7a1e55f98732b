import ./checks/stating { angle }

// Says that x∠ABC + y∠BAC is so many degrees.
fn relating(x: Int, y: Int, degrees: Int) -> Equation {
  (first, second) = (sum.single(angle("ABC")), sum.single(angle("BAC")))
  angles = sum.combine(Integer.from_int(x), first, Integer.from_int(y), second)
  Equation { angles, degrees: Integer.from_int(degrees) }
}

expect Equation([angle("ABC")], [angle("CBA")]).says_nothing()
expect not Equation([angle("ABC")], [angle("CBA")], 10).says_nothing()

test "an equation is written as a student would write it" {
  expect "{relating(1, 1, 180)}" == "∠ABC + ∠BAC = 180°"
  expect "{relating(-2, -4, -90)}" == "∠ABC + 2∠BAC = 45°"
  expect "{relating(3, -3, 0)}" == "∠ABC = ∠BAC"
  expect "{relating(1, -2, -10)}" == "2∠BAC = ∠ABC + 10°"
  expect "{relating(0, 0, 10)}" == "0° = 10°"
}

test "a value is never rounded" {
  expect "{relating(1, 0, 0)}" == "∠ABC = 0°"
  expect "{relating(1, 0, 100)}" == "∠ABC = 100°"
  expect "{relating(2, 0, 45)}" == "∠ABC = 22.5°"
  expect "{relating(-80, 0, 1)}" == "∠ABC = -0.0125°"
  expect "{relating(14, 0, 360)}" == "∠ABC = 180/7°"
}

test "multiples of an equation have the same lowest terms" (x: i8, y: i8, degrees: i8, times: i8) {
  if times == 0 or (x == 0 and y == 0) { return }
  multiple = relating(Int(times) * x, Int(times) * y, Int(times) * degrees)
  expect multiple.in_lowest_terms() == relating(x, y, degrees).in_lowest_terms()
}
