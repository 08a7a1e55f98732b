import ./asking { reply }

test "values are worked out and reused, rather than carried along as unknowns" {
  argument = reply("line A D C; rays B: A D C; AB = AC; BAC = 40; ABD = DBC; find BDC")
  expect argument.contains("∠BCD = 70°") and argument.contains("∠CBD = 35°")
}

test "adding two equations isn't called a substitution" {
  expect reply("around O: A, B, C, D\nAOB = 30\nBOC = 40\nfind AOC") == """
    ∠AOC = 70°

      1.  OA, OB, OC, OD are in order all round O  given on line 1
      2.  ∠AOB = 30°                               given on line 2
      3.  ∠BOC = 40°                               given on line 3
      4.  ∠AOB + ∠BOC = 70°                        add (2, 3)
      5.  ∠AOB + ∠BOC = ∠AOC                       adjacent angles that total at most 180° (1, 4)
      6.  ∠AOC = 70°                               substitute (2, 3) into (5)

    """
}

test "combining equations in a way that keeps all their angles isn't called a substitution" {
  expect reply("around O: ABCD\nAOB = 30\nAOC = 70\nfind BOC") == """
    ∠BOC = 40°

      1.  OA, OB, OC, OD are in order all round O  given on line 1
      2.  ∠AOB = 30°                               given on line 2
      3.  ∠AOC = 70°                               given on line 3
      4.  ∠AOB + ∠AOD + ∠BOC + ∠COD = 360°         angles round a point (1)
      5.  ∠AOD + ∠BOC + ∠COD = 330°                substitute (2) into (4)
      6.  ∠AOD + ∠BOC + ∠COD = ∠AOC + 260°         combine (3, 5)
      7.  ∠AOB + ∠BOC = ∠AOC                       adjacent angles, as a shorter way round would need ∠BOC = 260° (1, 6)
      8.  ∠BOC = 40°                               substitute (2, 3) into (7)

    """
}
