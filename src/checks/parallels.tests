import ./stating { stated, statements }

test "which way the parallels point decides between alternate and co-interior angles" {
  (zigzag, bracket) = (statements("AB || CD"), statements("AB || DC"))
  (equal, supplementary) = (stated("ABC = BCD"), stated("ABC + BCD = 180"))
  expect is_alternate_angles(equal, zigzag) and not is_co_interior_angles(equal, zigzag)
  expect is_co_interior_angles(supplementary, bracket)
    and not is_alternate_angles(supplementary, bracket)
  expect not is_alternate_angles(equal, bracket)
    and not is_co_interior_angles(supplementary, zigzag)
}

test "corresponding angles face the same way along a transversal" {
  step = stated("ADE = ABC")
  expect is_corresponding_angles(step, statements("DE || BC; line A D B"))
  expect not is_corresponding_angles(
    step,
    statements(each("DE || CB; line A D B", "DE || BC; line D A B", "DE || BC")),
  )
}

test "parallels through one point make an angle of 0° or 180°, by the way that they point" {
  expect is_one_parallel(stated("BAC = 0"), statements("AB || AC"))
  expect is_one_parallel(stated("BAC = 180"), statements("AB || CA"))
  expect not is_one_parallel(stated("BAC = 180"), statements("AB || AC"))
  expect not is_one_parallel(stated("BAC = 180"), statements("line B A C"))
}

test "a direction is kept along a chain" {
  chain = statements("AB || PQ; line P Q R S; SR || CD")
  expect is_same_direction(stated("AB || DC"), chain)
  expect not is_same_direction(stated("AB || CD"), chain)
  expect not is_same_direction(stated("AB || DC"), chain[1..])

  :parallel(arrow, _) = chain[0] else panic("that isn't a parallel")
  expect points_both_ways(chain + statements("AB || CD"), arrow)
  expect not points_both_ways(chain + statements("AB || DC"), arrow)
}
