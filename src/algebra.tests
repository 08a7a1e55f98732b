import ./asking { reply }

test "values are worked out and reused, rather than carried along as unknowns" {
  argument = reply("line A D C; rays B: A D C; AB = AC; BAC = 40; ABD = DBC; find BDC")
  expect argument.contains("∠BCD = 70°") and argument.contains("∠CBD = 35°")
}
