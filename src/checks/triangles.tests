import ./stating { stated, statements, triangle }

test "an angle sum has just the angles of the triangle that it names" {
  expect is_angle_sum(stated("ABC + BCA + CAB = 180"), [], triangle("ABC"))
  expect not is_angle_sum(stated("ABC + BCA + CAB = 180"), [], triangle("ABD"))
  expect not is_angle_sum(
    stated(each("ABC + BCA = 180", "ABC + BCA + CAB = 360")),
    [],
    triangle("ABC"),
  )
}

test "a triangle is shown not to be flat by a value of one of its own angles" {
  expect is_not_flat(stated("triangle ABC"), statements(each("CAB = 0.1", "359 = 2 ABC")))
  expect not is_not_flat(
    stated("triangle ABC"),
    statements(each("ABC = 0", "180 = ABC", "ABD = 50", "ABC + BCA = 50")),
  )
}

test "a triangle isn't flat if a tie to another's angle keeps its own from 0° and 180°" {
  ties = ["ABD = ABC", "ABD + ABC = 180", "2 ABD = ABC", "2 ABD = ABC + 180"]
  expect is_not_flat(stated("triangle ABD"), statements("{ties[each(0..4)]}; triangle ABC"))
}

test "a tie shows nothing without its triangle, or if it lets the angle be 0° or 180°" {
  expect not is_not_flat(
    stated("triangle ABD"),
    statements(
      each(
        "ABD = ABC",
        "ABD = ABC; triangle ACD",
        "ABE = ABC; triangle ABC",
        "ABD = 2 ABC; triangle ABC",
        "ABD = ABC - 1; triangle ABC",
      )
    ),
  )
}
