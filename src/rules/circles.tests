import /src/asking { reply, verdict }

test "any three points on a circle make a triangle" {
  expect verdict("circle A B C; ABC = {each(0, 180)}; find ABC") == "contradiction"
  expect verdict("circle A B C; ABC = ACB; AB = AD; CAD = 50; find ACD") == "65°"
}

test "the chords from a point come in the circle's order" {
  expect verdict("circle A B C D; BCA = 20; ACD = 30; find BCD") == "50°"
  expect verdict("circle A C B D; BCA = 70; ACD = 30; find BCD") == "40°"
}

test "radii are equal, in one circle" {
  expect verdict("circle O: A B; AOB = 100; find OAB") == "40°"
  expect verdict("circle O: A; circle O: B; AOB = 100; find OAB") == "open"
}

test "angles on one chord are equal or total 180°" {
  expect reply("circle A B C D\nACB = 35\nABC = 110\nfind ADB ADC") == """
    ∠ADB = 35°

      1.  A, B, C, D are in order on a circle  given on line 1
      2.  ∠ACB = 35°                           given on line 2
      3.  ∠ACB = ∠ADB                          angles in the same segment (1)
      4.  ∠ADB = 35°                           substitute (2) into (3)

    ∠ADC = 70°

      1.  A, B, C, D are in order on a circle  given on line 1
      2.  ∠ABC = 110°                          given on line 3
      3.  ∠ABC + ∠ADC = 180°                   opposite angles of a cyclic quadrilateral (1)
      4.  ∠ADC = 70°                           substitute (2) into (3)

    """
}

test "circles are never merged or discovered" {
  expect verdict("circle A B C D; circle A B C E; ADB = 30; find AEB") == "30°"
  expect verdict("circle A B C D; circle A B C E; ADE = 30; find ACE") == "open"
  expect verdict("OA = OB = OC = OD; ACB = 30; find ADB") == "open"
}

test "a diameter may be given or found" {
  diameter = each("line A O C", "AOC = 180", "AO || OC", "AOC = 2 XYZ; XYZ = 90")
  expect reply("circle O: A B C; {diameter}; find ABC").contains("angle in a semicircle")
  expect verdict("circle O: A B C; {diameter}; find ABC") == "90°"
}

test "the order of the radii gives the angle at the center" {
  expect reply("circle O: A B C\naround O: A B C\nAOB = 100\nfind ACB") == """
    ∠ACB = 50°

      1.  A, B, C are in order on a circle with center O  given on line 1
      2.  OA, OB, OC are in order all round O             given on line 2
      3.  ∠AOB = 100°                                     given on line 3
      4.  ∠AOB = 2∠ACB                                    angle at the center (1, 2)
      5.  ∠ACB = 50°                                      substitute (3) into (4)

    """

  figure = "circle O: A B C; AOB = 100; find ACB"
  expect verdict("{figure}; {each("rays O: A B C", "rays O: B P A C", "around O: C B A P")}")
    == "50°"
  expect verdict("{figure}; rays O: A C B") == "130°"
}

test "an inscribed angle's value gives the angle at the center" {
  expect reply("circle O: A B C\nACB = 130\nfind AOB") == """
    ∠AOB = 100°

      1.  A, B, C are in order on a circle with center O  given on line 1
      2.  ∠ACB = 130°                                     given on line 2
      3.  2∠ACB + ∠AOB = 360°                             angle at the center (1, 2)
      4.  ∠AOB = 100°                                     substitute (2) into (3)

    """

  expect verdict("circle O: A B C; ABC = 60; BAC = 70; find AOB") == "100°"
  expect verdict("circle O: A B C; ACB = 90; find AOB") == "180°"
}

test "which side of a chord the center is on isn't guessed" {
  figure = "circle O: A B C; AOB = 100; find ACB"
  expect verdict("{figure}; {each("", "rays O: A B P", "around O: A P B C")}") == "open"
  expect verdict("{figure}; around O: A P B C; AOP = 30") == "50°"
  expect verdict("{figure}; around O: A P B C; AOP = 130") == "130°"
}

test "the radii can't come in another order than the circle's" {
  expect verdict("circle O: A B C D; {each("rays", "around")} O: A C B D; find ABC")
    == "contradiction"
}

test "a radius may be listed by any point on its ray" {
  figure = "circle O: A B C; {each("line O A P", "line O P A", "AOP = 0")}; AOB = 100; find ACB"
  expect verdict("{figure}; {each("rays O: P B C", "around O: P B C Q")}") == "50°"
  expect verdict("{figure}; rays O: P Q B; line O C Q") == "130°"
}
