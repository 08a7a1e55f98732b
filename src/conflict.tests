import ./asking { reply }

test "the facts that clash are listed together, with the argument and without bystanders" {
  expect reply("triangle ABC; AB = AC; PQR = 10; ABC = 50; ACB = 60; find PQR") == """
    The facts contradict each other, so no angle is worked out.

    These facts can't all be true:
      line 2: AB = AC
      line 4: ABC = 50
      line 5: ACB = 60

      1.  AB = AC             given on line 2
      2.  ∠ABC = 50°          given on line 4
      3.  ∠ACB = 60°          given on line 5
      4.  ∠ABC = ∠ACB         base angles of isosceles triangle ABC (1)
      5.  ∠ACB = 50°          substitute (2) into (4)
      6.  This is impossible  the equations disagree (3, 5)

    """
}

test "separate conflicts are all reported" {
  text = reply("ABC = 10; XYZ = 200; ABC = 20; PQR = PQR + 1; find ABC")
  expect text.lines().filter(line => line.contains("be true") or line.starts_with("  line")) == [
    "These facts can't all be true:",
    "  line 1: ABC = 10",
    "  line 3: ABC = 20",
    "This fact can't be true:",
    "  line 2: XYZ = 200",
    "This fact can't be true:",
    "  line 4: PQR = PQR + 1",
  ]
}

test "the two facts that are easiest to miswrite come with a reminder" {
  expect reply("AB || CD; AD || BC; DAB = 70; find BCD").contains("Remember: AB || DC")
  expect reply("around B: A D C; ABD = 30; DBC = 40; find ABC").contains("Remember: `around`")
}
