import /src/asking { verdict }

test "angles along a line are 0° or 180°" {
  expect verdict("line A B C D; find ABD") == "180°"
  expect verdict("line A B C D; find CBD") == "0°"
}

test "two lines that cross" {
  crossing = "line A X B; line C X D; AXC = 35"
  expect verdict("{crossing}; find BXD") == "35°"
  expect verdict("{crossing}; find AXD") == "145°"
}

test "an angle has the same size by any point on its arms" {
  expect verdict("line A D B; line A E C; BAC = 35; find DAE") == "35°"
}

test "an exterior angle" {
  expect verdict("triangle ABC; line B C D; CAB = 50; ABC = 60; find ACD") == "110°"
}

test "lines that overlap are joined as far as their order is known" {
  expect verdict("line A B C; line B C D; line C D E; PAB = 30; find PAE") == "30°"
  expect verdict("line A B C; line A B D; find ACD") == "open"
}

test "an angle of 180° is a line" {
  expect verdict("ABC = 2 XYZ; XYZ = 90; ABD = 50; find DBC") == "130°"
}

test "points can't be in two orders" {
  expect verdict("line A B C; line B A C; find XYZ") == "contradiction"
}

test "a line that's given in pieces, or as a straight angle, can be a triangle's side" {
  figure = "{each("line A B C; line B C D", "ABC = BCD = 180")}; PAB = 50; PDC = 60"
  expect verdict("{figure}; find APD") == "70°"
  expect verdict("{figure}; APD = 10; find APD") == "contradiction"
}
