import /src/asking { verdict }

test "adjacent angles add up" {
  expect verdict("rays B: A D C; ABD = 20; DBC = 30; find ABC") == "50°"
  expect verdict("rays O: A B C D; AOC = 70; BOD = 80; AOD = 120; find BOC") == "30°"
}

test "without the order of the rays, angles at one point aren't added" {
  expect verdict("ABD = 20; DBC = 30; find ABC") == "open"
}

test "the angles round a point add up to 360°" {
  expect verdict("around O: A B C; AOB = 100; BOC = 120; find COA") == "140°"
}
