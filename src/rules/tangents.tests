import /src/asking { reply, verdict, why_not }

test "a tangent meets its radius at a right angle" {
  expect reply("circle O: A B C\nline A O C\ntangent TB\nfind ABC TBO") == """
    ∠ABC = 90°

      1.  A, B, C are in order on a circle with center O  given on line 1
      2.  AOC is a straight line                          given on line 2
      3.  ∠ABC = 90°                                      angle in a semicircle (1, 2)

    ∠TBO = 90°

      1.  A, B, C are in order on a circle with center O  given on line 1
      2.  TB is a tangent at B                            given on line 3
      3.  ∠OBT = 90°                                      tangent meets radius (1, 2)

    """
}

test "the line to the center halves the angle between two tangents" {
  expect reply("circle O: A B C\ntangent TA TB\nATO = 25\nfind ATB") == """
    ∠ATB = 50°

      1.  A, B, C are in order on a circle with center O  given on line 1
      2.  TA is a tangent at A                            given on line 2
      3.  TB is a tangent at B                            given on line 2
      4.  ∠ATO = 25°                                      given on line 3
      5.  ∠ATB = 2∠ATO                                    two tangents from one point (1, 2, 3)
      6.  ∠ATB = 50°                                      substitute (4) into (5)

    """

  expect verdict("circle O: A B; tangent TA TB; ATB = 50; find AOB") == "130°"
  expect verdict("circle O: A B; tangent TA TB; line A O B; find ATB") == "contradiction"
}

test "two tangents are equal, if they're to one circle" {
  expect verdict("circle A B C; tangent TA TB; ATB = 50; find TAB") == "65°"
  expect verdict("circle O: A; circle P: B; tangent TA TB; ATB = 50; find TAB") == "open"
}

const onto_tangent: List<Text> = [
  "line T A S",
  "line A T S",
  "line A S T",
  "TAS = 180",
  "TAS = 0",
  "AST = 0",
  "TA || AS",
  "line T A U; line T U S",
  "tangent UA; line T S U",
]

test "any point on a tangent's line serves as the stated one does" {
  figure = "circle O: A B; tangent TA; {onto_tangent[each(0..onto_tangent.size)]}"
  expect verdict("{figure}; find SAO") == "90°"
  expect verdict("{figure}; tangent SB; AOB = 130; find ASO") == "25°"
}

test "a tangent's line can't have the center, or another point of its circle" {
  line = onto_tangent[each(0..onto_tangent.size)]
  circle = each("circle S: A", "circle O: A S", "circle A B S")
  expect verdict("{circle}; tangent TA; {line}; find XYZ") == "contradiction"
  expect verdict("circle O: A; circle S B C; tangent TA; {line}; find SAO") == "90°"
}

test "the angle between a tangent and a chord is the one in the alternate segment" {
  expect reply("circle A B C\ntangent TA\nrays A: T B C\nTAB = 62\nfind ACB") == """
    ∠ACB = 62°

      1.  A, B, C are in order on a circle     given on line 1
      2.  TA is a tangent at A                 given on line 2
      3.  AT, AB, AC are in order within 180°  given on line 3
      4.  ∠BAT = 62°                           given on line 4
      5.  ∠BAT = ∠ACB                          alternate segment (1, 2, 3)
      6.  ∠ACB = 62°                           substitute (4) into (5)

    """
}

const orders_of_t_b_c: List<Text> = [
  "rays A: C P B T",
  "around A: T B C P",
  "line T B C",
  "TBC = 180",
  "TAB + BAC = TAC",
  "rays A: T P C; line A P B",
  "around A: T P C Q; line A P B",
  "line T A S; rays A: S C B",
  "line A S T; line S B C",
  "rays A: T D E",
]

test "one order places a tangent among all the chords" {
  order = orders_of_t_b_c[each(0..orders_of_t_b_c.size)]
  figure = "circle {each("A B C D E", "C B A E D")}; tangent TA; {order}"
  expect verdict("{figure}; TAB = 40; find ACB") == "40°"
  expect verdict("{figure}; TAE = 150; find ABE") == "30°"
  expect verdict("{figure}; rays A: T E D; find ACB") == "contradiction"
}

test "which way a tangent runs isn't guessed" {
  order = each("", "rays A: T B", "around A: T P B C Q", "BTC = 0", "tangent SA; rays A: S B C")
  expect verdict("circle A B C; tangent TA; {order}; TAB = 62; find ACB") == "open"
  expect verdict("circle A B C; tangent TA; rays A: T C B; TAB = 62; find ACB") == "118°"
}

test "an `around` can't have a tangent next to a chord on both sides" {
  expect verdict("circle A B C D; tangent TA; around A: T B {each("C", "P C", "C D")}; find ACB")
    == "contradiction"
}

test "a tangent can't run between two chords" {
  expect reply("circle A B C\ntangent TA\nrays A: B T C\nTAB = 30\nTAC = 40\nfind BAC") == """
    The facts contradict each other, so no angle is worked out.

    These facts can't all be true:
      line 1: circle A B C
      line 2: tangent TA
      line 3: rays A: B T C

      1.  A, B, C are in order on a circle     given on line 1
      2.  TA is a tangent at A                 given on line 2
      3.  AB, AT, AC are in order within 180°  given on line 3
      4.  This is impossible                   a tangent can't run between two chords (1, 2, 3)

    Remember: `circle` lists its points in their order round it.

    """
}

test "a circle has one tangent at each point" {
  expect reply("circle A B C O\ntangent TA SA\nTAS = 50\nfind TAS") == """
    The facts contradict each other, so no angle is worked out.

    These facts can't all be true:
      line 1: circle A B C O
      line 2: tangent TA SA
      line 3: TAS = 50

      1.  A, B, C, O are in order on a circle  given on line 1
      2.  TA is a tangent at A                 given on line 2
      3.  SA is a tangent at A                 given on line 2
      4.  ∠SAT = 50°                           given on line 3
      5.  This is impossible                   a circle has one tangent at each point (1, 2, 3, 4)

    Remember: `circle` lists its points in their order round it.

    """
}

test "there are at most two tangents from one point" {
  expect reply("circle O: A B C\ntangent TA TB TC\nATB = 50\nfind AOB") == """
    The facts contradict each other, so no angle is worked out.

    These facts can't all be true:
      line 1: circle O: A B C
      line 2: tangent TA TB TC

      1.  A, B, C are in order on a circle with center O  given on line 1
      2.  TA is a tangent at A                            given on line 2
      3.  TB is a tangent at B                            given on line 2
      4.  TC is a tangent at C                            given on line 2
      5.  This is impossible                              at most two tangents from one point (1, 2, 3, 4)

    Remember: `circle` lists its points in their order round it.

    """
}

const circles_abc: List<Text> = ["circle A B C", "circle O: A B C", "circle O: D C B A"]

const orders_of_b_t_c: List<Text> = [
  "rays A: C P T B",
  "line B T C",
  "BTC = 180",
  "BAT + TAC = BAC",
  "BAT = 30; TAC = 40; BAC = 70",
  "rays A: P T C; line A P B",
  "line T A S; rays A: B S C",
  "line A S T; line B S C",
  "around A: B T C P",
  "around A: B T Q C P; TAQ = QAC = 20",
  "around A: B P T Q C R; BAP + PAT + TAQ + QAC = 100",
  "around A: P T C Q; line A P B",
]

test "every way to know an order of three rays can put a tangent between two chords" {
  figure = "{circles_abc[each(0..circles_abc.size)]}; tangent TA"
  expect why_not("{figure}; {orders_of_b_t_c[each(0..orders_of_b_t_c.size)]}")
    .starts_with("a tangent can't run between two chords <- ")
}

test "a tangent that comes before the chords can't be between two of them as well" {
  before = orders_of_t_b_c[each(0..orders_of_t_b_c.size)]
  expect why_not(
    "circle A B C D E; tangent TA; {before}; {each("BAT + TAC = BAC", "CAT + TAE = CAE")}"
  ) != "possible"
}

test "a tangent may be listed between two chords that are more than 180° apart that way" {
  figure = "circle A B C; tangent TA; around A: B T P C; TAB = 30"
  expect verdict("{figure}; find ACB") == "30°"
}

test "two tangents at one point can make no angle but 0° or 180°" {
  figure = "{circles_abc[each(0..circles_abc.size)]}; tangent TA SA"
  bent = each(
    "TAS = 0.5",
    "TAS = 90",
    "TAS + PQR = 200; PQR = 21",
    "rays A: T P S; TAP = 30; PAS = 40",
    "triangle SAT",
    "ATS = 50",
    "line A S U; TAU = 50",
    "UAT = 180; triangle UAS",
  )

  expect why_not("{figure}; {bent}").starts_with("a circle has one tangent at each point <- ")
  expect why_not("{figure}; {each("", "TAS = 0", "TAS = 180", "TAS + PQR = 200")}") == "possible"
}

test "any point on a tangent's line may be the one with three" {
  figure = "{circles_abc[each(0..circles_abc.size)]}; tangent TA SB SC"
  expect why_not(figure) == "possible"
  expect why_not("{figure}; {onto_tangent[each(0..onto_tangent.size)]}")
    .starts_with("at most two tangents from one point <- ")
}

test "one point may have two tangents to each of several circles" {
  expect verdict("circle O: A B; circle P: C D; tangent TA TB TC TD; ATB = 50; find AOB") == "130°"
}
