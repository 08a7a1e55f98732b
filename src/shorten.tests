import ./asking { reply }

test "one rule is used where it can stand in for several" {
  crossing = reply("line A X B; line C X D; AXC = 35; find BXD")
  expect crossing.contains("vertically opposite") and not crossing.contains("on a straight line")

  transversal = reply("line A D B; DE || BC; ADE = 70; find ABC")
  expect transversal.contains("corresponding angles") and not transversal.contains("co-interior")
}

test "an angle sum isn't rebuilt from exterior angles" {
  expect not reply("triangle ABC; line A D C; DBC = 35; BCD = 70; find BDC").contains("exterior")
}
