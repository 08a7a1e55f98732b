import ./stating { stated, statements }

test "a tangent is at right angles to its own radius" {
  cited = statements("circle O: A B; tangent TA")
  expect is_tangent_meets_radius(stated("TAO = 90"), cited)
  expect not is_tangent_meets_radius(stated(each("TBO = 90", "ATO = 90", "TAB = 90")), cited)
}

test "two tangents have to come from one point to one circle" {
  step = stated(each("TA = TB", "ATB = 2 ATO", "ATB = 2 BTO", "AOB = 2 AOT", "AOB = 2 BOT"))
  expect is_two_tangents(step, statements("circle O: A B; tangent TA TB"))
  expect not is_two_tangents(step, statements("circle O: A B; tangent TA SB"))
  expect not is_two_tangents(step, statements("circle O: A; tangent TA TB; circle O: B")[..3])
}
