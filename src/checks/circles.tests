import ./stating { stated, statements }

test "a triangle, a chord or a radius has to be on the circle" {
  circle = statements("circle O: A B C D E")
  expect is_inscribed_triangle(stated("triangle EAC"), circle)
  expect not is_inscribed_triangle(stated("triangle AOC"), circle)
  expect is_order_of_chords(stated("rays C: D E A B"), circle)
  expect not is_order_of_chords(stated(each("rays C: A B D E", "rays O: A B C")), circle)
  expect is_equal_radii(stated("OA = EO"), circle)
  expect not is_equal_radii(stated(each("OA = OP", "OA = AB")), circle)
  expect not is_equal_radii(stated("OA = OB"), statements("circle A B C"))
}
