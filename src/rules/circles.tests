import /src/asking { reply, verdict }

test "any three points on a circle make a triangle" {
  expect verdict("circle A B C; ABC = {each(0, 180)}; find ABC") == "contradiction"
  expect verdict("circle A B C; ABC = ACB; AB = AD; CAD = 50; find ACD") == "65°"
}

test "the chords from a point come in the circle's order" {
  expect verdict("circle A B C D; BCA = 20; ACD = 30; find BCD") == "50°"
  expect verdict("circle A C B D; BCA = 70; ACD = 30; find BCD") == "40°"
}

test "radii are equal, in one circle" {
  expect verdict("circle O: A B; AOB = 100; find OAB") == "40°"
  expect verdict("circle O: A; circle O: B; AOB = 100; find OAB") == "open"
}

test "angles on one chord are equal or total 180°" {
  expect reply("circle A B C D; ACB = 35; ABC = 110; find ADB ADC") == """
    ∠ADB = 35°

      1.  A, B, C, D are in order on a circle  given on line 1
      2.  ∠ACB = 35°                           given on line 2
      3.  ∠ACB = ∠ADB                          angles in the same segment (1)
      4.  ∠ADB = 35°                           substitute (2) into (3)

    ∠ADC = 70°

      1.  A, B, C, D are in order on a circle  given on line 1
      2.  ∠ABC = 110°                          given on line 3
      3.  ∠ABC + ∠ADC = 180°                   opposite angles of a cyclic quadrilateral (1)
      4.  ∠ADC = 70°                           substitute (2) into (3)

    """
}

test "circles are never merged or discovered" {
  expect verdict("circle A B C D; circle A B C E; ADB = 30; find AEB") == "30°"
  expect verdict("circle A B C D; circle A B C E; ADE = 30; find ACE") == "open"
  expect verdict("OA = OB = OC = OD; ACB = 30; find ADB") == "open"
}

test "a diameter may be given or found" {
  diameter = each("line A O C", "AOC = 180", "AO || OC", "AOC = 2 XYZ; XYZ = 90")
  expect reply("circle O: A B C; {diameter}; find ABC").contains("angle in a semicircle")
  expect verdict("circle O: A B C; {diameter}; find ABC") == "90°"
}
