import /src/asking { reply, verdict }

test "an angle from the ray of a given 0° has two names" {
  expect reply("BAC = 0\nPAB = 30\nfind PAC") == """
    ∠PAC = 30°

      1.  ∠BAC = 0°    given on line 1
      2.  ∠BAP = 30°   given on line 2
      3.  ∠BAP = ∠CAP  two names for one angle (1)
      4.  ∠CAP = 30°   substitute (2) into (3)

    """
}

test "an angle from the ray of parallels that start at one point has two names" {
  expect reply("AB || AC\nPAB = 30\nfind PAC") == """
    ∠PAC = 30°

      1.  AB ∥ AC, pointing the same way  given on line 1
      2.  ∠BAP = 30°                      given on line 2
      3.  ∠BAC = 0°                       parallels through a point are one line (1)
      4.  ∠BAP = ∠CAP                     two names for one angle (3)
      5.  ∠CAP = 30°                      substitute (2) into (4)

    """
}

test "an angle from the ray of a 0° can't have different sizes by its two names" {
  expect reply("AB || AC\nPAB = 30\nPAC = 40\nfind PAB") == """
    The facts contradict each other, so no angle is worked out.

    These facts can't all be true:
      line 1: AB || AC
      line 2: PAB = 30
      line 3: PAC = 40

      1.  AB ∥ AC, pointing the same way  given on line 1
      2.  ∠BAP = 30°                      given on line 2
      3.  ∠CAP = 40°                      given on line 3
      4.  ∠BAC = 0°                       parallels through a point are one line (1)
      5.  ∠BAP = ∠CAP                     two names for one angle (4)
      6.  ∠CAP = 30°                      substitute (2) into (5)
      7.  This is impossible              the equations disagree (3, 6)

    Remember: AB || DC also says that A to B and D to C point the same way.

    """
}

test "a straight line that gives the two names is cited in place of the 0°" {
  line = each("line A B C", "ABC = 180", "ACB = 0", "line A B X; line B X C")
  steps = reply("BAC = 0; {line}; PAB = 30; find PAC").lines().map(step => step.trim())
  straight =
    steps.first_where(step => step.contains("ABC is a straight line")) else panic("no line")
  expect steps.any(step => step.ends_with("two names for one angle ({straight.cut('.').0})"))
}

const zeros: List<Text> = ["BAC = 0", "AB || AC", "BAC + XYZ = 50; XYZ = 50", "AB || XY || AC"]

test "the arms of 0° point the same way" {
  expect verdict("{zeros[each(0..zeros.size)]}; AB || DE; ACD = 40; find CDE") == "40°"
}

test "the segment between the ends of the arms is drawn" {
  expect verdict("{zeros[each(0..zeros.size)]}; AB = AC; find BAC") == "contradiction"
}

test "0° doesn't say which end is nearer" {
  expect verdict("{zeros[each(0..zeros.size)]}; find {each("ABC", "ACB")}") == "open"
}
