import ./stating { stated, statements }

test "a triangle, a chord or a radius has to be on the circle" {
  circle = statements("circle O: A B C D E")
  expect is_inscribed_triangle(stated("triangle EAC"), circle)
  expect not is_inscribed_triangle(stated("triangle AOC"), circle)
  expect is_order_of_chords(stated("rays C: D E A B"), circle)
  expect not is_order_of_chords(stated(each("rays C: A B D E", "rays O: A B C")), circle)
  expect is_equal_radii(stated("OA = EO"), circle)
  expect not is_equal_radii(stated(each("OA = OP", "OA = AB")), circle)
  expect not is_equal_radii(stated("OA = OB"), statements("circle A B C"))
}

test "two angles on a chord are equal on one side of it, and total 180° across it" {
  circle = statements("circle A B C D")
  expect is_same_segment(stated(each("ACB = ADB", "ABD = ACD")), circle)
  expect not is_same_segment(stated(each("ABC = ADC", "ACB = APB", "ACB = BDC")), circle)
  expect is_cyclic_quadrilateral(stated("ABC + ADC = 180"), circle)
  expect not is_cyclic_quadrilateral(stated(each("ACB + ADB = 180", "ABC + APC = 180")), circle)
}

test "a semicircle's chord goes through the center" {
  expect is_semicircle(stated("ABC = 90"), statements("circle O: A B C; line A O C"))
  expect not is_semicircle(stated("ABC = 90"), statements("circle O: A B C; line A P C"))
  expect not is_semicircle(
    stated(each("ACB = 90", "APC = 90")),
    statements("circle O: A B C; line A O C"),
  )
}

// Says whether these steps put C on the longer arc AB, and whether they put it on the shorter.
fn arcs_shown(evidence: Str) -> (Bool, Bool) {
  cited = statements("circle O: A B C; {evidence}")
  (
    is_angle_at_center(stated("AOB = 2 ACB"), cited),
    is_angle_at_center(stated("AOB + 2 ACB = 360"), cited),
  )
}

test "the angle at the center needs a step that shows the arc" {
  expect arcs_shown(each("rays O: A B C", "rays O: C A P B", "around O: B A P C", "2 ACB = 179"))
    == (true, false)
  expect arcs_shown(each("rays O: A C B", "91 = ACB")) == (false, true)
  expect arcs_shown("ACB = 90") == (true, true)
  expect arcs_shown(each("", "rays P: A B C", "rays O: A B P", "around O: A P B C", "ABC = 50"))
    == (false, false)

  expect arcs_shown("around O: A P B C; AOP + POB = AOB") == (true, false)
  expect arcs_shown("around O: A P B C; AOC + COB = AOB") == (false, true)
}
