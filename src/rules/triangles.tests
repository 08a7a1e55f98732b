import /src/asking { verdict }

test "a triangle's angles add up to 180°" {
  expect verdict("triangle ABC; ABC = 50; BCA = 60; find CAB") == "70°"
  expect verdict("triangle ABC; ABC = 50; find CAB") == "open"
}

test "a triangle that's drawn but not listed can't hide a contradiction" {
  expect verdict("ABC = 50; BCA = 60; CAB = 80; find CAB") == "contradiction"
}
