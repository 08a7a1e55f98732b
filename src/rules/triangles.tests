import /src/asking { verdict }

test "a triangle's angles add up to 180°" {
  expect verdict("triangle ABC; ABC = 50; BCA = 60; find CAB") == "70°"
  expect verdict("triangle ABC; ABC = 50; find CAB") == "open"
}

test "a triangle that's drawn but not listed can't hide a contradiction" {
  expect verdict("ABC = 50; BCA = 60; CAB = 80; find CAB") == "contradiction"
}

test "no angle is below 0° or above 180°" {
  expect verdict("ABC = {each("-1", "180.5")}; find ABC") == "contradiction"
  expect verdict("triangle ABC; ABC = 100; BCA = 100; find ABC") == "contradiction"
}

test "a triangle can't be flat" {
  expect verdict("triangle ABC; ABC = 90; BCA = 90; find CAB") == "contradiction"
  expect verdict("ABC = 90; BCA = 90; find CAB") == "contradiction"
  expect verdict("triangle ABC; line A B C; find ABC") == "contradiction"
  expect verdict("triangle ABC; ABC = 90; BCA = 89.999; find CAB") == "0.001°"
}

test "angles that can't all be in range are found, though none of them is forced" {
  expect verdict("triangle ABC; ABC = PQR + 100; BCA = STU + 100; XYZ = 5; find XYZ")
    == "contradiction"
  expect verdict("triangle ABC; ABC = PQR + 100; BCA = STU + 79; XYZ = 5; find XYZ") == "5°"
}
