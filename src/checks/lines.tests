import ./stating { stated, statements, triangle }

test "only the middle one of three points has a straight angle" {
  line = statements("line A B C D")
  expect is_straight_angle(stated("DBA = 180"), line)
  expect not is_straight_angle(stated(each("BAC = 180", "ABC = 0", "ABP = 180")), line)
  expect is_same_ray(stated(each("BAC = 0", "BDC = 0")), line)
  expect not is_same_ray(stated("ABC = 0"), line)

  expect is_straight_angle(stated("line C B A"), statements("ABC = 180"))
  expect not is_straight_angle(stated("line B A C"), statements("ABC = 180"))
}

test "two angles beside a line are one angle or a pair, and never both" {
  line = statements("line A B C D")
  expect is_same_angle(stated("PBC = PBD"), line)
  expect not is_same_angle(stated(each("PBA = PBD", "PBD = PCD", "PBC = QBD")), line)
  expect is_linear_pair(stated("PBA + PBD = 180"), line)
  expect not is_linear_pair(stated(each("PBC + PBD = 180", "PBA + QBD = 180")), line)
}

test "only an angle of 0° makes one ray, and only at its own vertex" {
  (zero, other) = (statements("BAC = 0"), statements(each("BAC = 180", "BAC = 1", "ABC = 0")))
  expect is_same_angle(stated("PAB = PAC"), zero) and is_same_ray(stated("AB || AC"), zero)
  expect not is_same_angle(stated("PAB = PAC"), other)
    and not is_same_ray(stated("AB || AC"), other)
  expect not is_same_angle(stated(each("PAB = QAC", "PBA = PBC")), zero)
  expect not is_same_ray(stated(each("AB || CA", "AB || BC", "AB || PC")), zero)
}

test "an exterior angle isn't put down to the triangle on the other side of its vertex" {
  (step, line) = (stated("ABC + BAC = ACD"), statements("line B C D"))
  expect is_exterior_angle(step, line, triangle("ABC"))
  expect not is_exterior_angle(step, line, triangle("ACD"))
  expect not is_exterior_angle(step, statements("line B D C"), triangle("ABC"))
}

test "vertically opposite angles need both lines" {
  lines = statements("line A X B; line C X D")
  expect is_vertical_angles(stated(each("AXC = BXD", "AXD = BXC")), lines)
  expect not is_vertical_angles(stated("AXC = BXC"), lines)
  expect not is_vertical_angles(stated("AXC = BXD"), lines[..1])
}
