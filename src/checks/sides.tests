import ./stating { stated, statements, triangle }

test "base angles are opposite the equal sides, in the triangle that's named" {
  legs = statements(each("AB = AC", "CA = BA"))
  expect is_base_angles(stated("ABC = ACB"), legs, triangle("ABC"))
  expect not is_base_angles(stated("ABC = BAC"), legs, triangle("ABC"))
  expect not is_base_angles(stated("ABC = ACB"), legs, triangle("ABD"))
}

test "equal angles only give equal sides in a triangle that can't be flat" {
  (legs, named) = (stated("AB = AC"), triangle("ABC"))
  expect is_opposite_sides(legs, statements("triangle ABC; ABC = ACB"), named)
  expect not is_opposite_sides(
    legs,
    statements(each("ABC = ACB", "triangle ABD; ABC = ACB", "triangle ABC; ABC = BAC")),
    named,
  )
}

test "a chain of lengths can't miss a link" {
  expect is_chain_of_lengths(stated("AB = GH"), statements("CD = EF; AB = CD; GH = EF"))
  expect not is_chain_of_lengths(stated("AB = GH"), statements("AB = CD; GH = EF"))
}

test "a part lies within its whole, and isn't all of it" {
  expect is_part_equals_whole(statements("line A B C D; {each("AD = BC", "AB = AC", "BD = CD")}"))
  expect not is_part_equals_whole(
    statements("line A B C D; {each("AC = BD", "AB = BC", "AC = AC", "AD = AP")}")
  )
}

test "a part of a part is a part" {
  expect is_part_equals_whole(statements("line A B C; line A C D; {each("AD = BC", "BC = AD")}"))
  expect not is_part_equals_whole(statements("line A B C; line A B D; AD = BC"))
}
