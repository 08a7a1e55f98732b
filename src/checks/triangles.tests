import ./stating { stated, statements, triangle }

test "an angle sum has just the angles of the triangle that it names" {
  expect is_angle_sum(stated("ABC + BCA + CAB = 180"), [], triangle("ABC"))
  expect not is_angle_sum(stated("ABC + BCA + CAB = 180"), [], triangle("ABD"))
  expect not is_angle_sum(
    stated(each("ABC + BCA = 180", "ABC + BCA + CAB = 360")),
    [],
    triangle("ABC"),
  )
}

test "a triangle is shown not to be flat by a value of one of its own angles" {
  expect is_not_flat(stated("triangle ABC"), statements(each("CAB = 0.1", "359 = 2 ABC")))
  expect not is_not_flat(
    stated("triangle ABC"),
    statements(each("ABC = 0", "180 = ABC", "ABD = 50", "ABC + BCA = 50")),
  )
}
