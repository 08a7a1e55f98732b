import /src/asking { verdict }

test "any three points on a circle make a triangle" {
  expect verdict("circle A B C; ABC = {each(0, 180)}; find ABC") == "contradiction"
  expect verdict("circle A B C; ABC = ACB; AB = AD; CAD = 50; find ACD") == "65°"
}

test "the chords from a point come in the circle's order" {
  expect verdict("circle A B C D; BCA = 20; ACD = 30; find BCD") == "50°"
  expect verdict("circle A C B D; BCA = 70; ACD = 30; find BCD") == "40°"
}

test "radii are equal, in one circle" {
  expect verdict("circle O: A B; AOB = 100; find OAB") == "40°"
  expect verdict("circle O: A; circle O: B; AOB = 100; find OAB") == "open"
}
