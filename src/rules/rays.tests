import /src/asking { reply, verdict }

test "adjacent angles add up" {
  expect verdict("rays B: A D C; ABD = 20; DBC = 30; find ABC") == "50°"
  expect verdict("rays O: A B C D; AOC = 70; BOD = 80; AOD = 120; find BOC") == "30°"
}

test "without the order of the rays, angles at one point aren't added" {
  expect verdict("ABD = 20; DBC = 30; find ABC") == "open"
}

test "the angles round a point add up to 360°" {
  expect verdict("around O: A B C; AOB = 100; BOC = 120; find COA") == "140°"
}

test "an angle across several gaps is the shorter way round" {
  expect verdict("around O: A B C D; AOB = 30; BOC = 40; find AOC") == "70°"
  expect verdict("around O: A B C D; AOB = 130; BOC = 140; find AOC") == "90°"
  expect verdict("around O: A B C D; AOB = 130; BOC = 50; find AOC") == "180°"
}

test "a line through the point splits its rays into two half turns" {
  expect verdict("around O: A B C D E; line A O D; AOB = 30; COD = 40; find BOC") == "110°"
  expect verdict("around O: A B C D; line A O D; AOB = BOC = COD; find AOC") == "120°"
}

test "a way round is only chosen if the other is impossible" {
  expect verdict("around O: A B C D; AOC = 100; AOB = 30; find BOC") == "70°"
  expect reply("around O: A B C D; AOC = 100; AOB = 30; find BOC").contains("need ∠BOC = 230°")

  // This could be 10° or 170°.
  expect verdict("around O: A B C D; AOC = 100; AOB = 90; find BOC") == "open"

  // This could be 20° or 180°, unless BOC is a triangle.
  expect verdict("around O: A B C D; AOC = 100; AOB = 80; find BOC") == "open"
  expect verdict("around O: A B C D; AOC = 100; AOB = 80; triangle BOC; find BOC") == "20°"

  expect verdict("around O: A B C D; AOC = 10; AOB = 30; COD = 150; find AOB") == "contradiction"
}

test "rays at a corner don't go all the way round" {
  expect verdict("around B: A D C; ABD = 30; DBC = 40; find ABC") == "contradiction"
}

test "knowing that one way round adds up doesn't hide that the other does too" {
  figure = "around A: C D E B; EAC + CED = 360{each("", "; rays A: C B E")}"
  expect verdict("{figure}; find CED") == "180°"
  expect verdict("{figure}; DEA + ECD = 90; XYZ = 5; find XYZ") == "contradiction"
}
