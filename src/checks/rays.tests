import ./stating { stated, statements }

test "adjacent angles add up only on either side of a middle ray, and within half a turn" {
  fan = statements("rays O: A B C D")
  expect is_adjacent_angles(stated("AOB + BOD = AOD"), fan)
  expect not is_adjacent_angles(stated(each("AOD + DOB = AOB", "APB + BPD = APD")), fan)
  expect not is_adjacent_angles(stated("AOB + BOD = AOD"), statements("around O: A B C D"))
}

test "the angles round a point are all its gaps, in order" {
  around = statements("around O: A B C D")
  expect is_angles_at_a_point(stated("AOB + BOC + COD + DOA = 360"), around)
  expect not is_angles_at_a_point(stated("AOB + BOC + COA = 360"), around)
  expect not is_angles_at_a_point(stated("AOC + COB + BOD + DOA = 360"), around)
}
