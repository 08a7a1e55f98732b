import ./asking { reply, verdict }
import ./parse { parse }

test "the facts that clash are listed together, with the argument and without bystanders" {
  expect reply("triangle ABC\nAB = AC\nPQR = 10\nABC = 50\nACB = 60\nfind PQR") == """
    The facts contradict each other, so no angle is worked out.

    These facts can't all be true:
      line 2: AB = AC
      line 4: ABC = 50
      line 5: ACB = 60

      1.  AB = AC             given on line 2
      2.  ∠ABC = 50°          given on line 4
      3.  ∠ACB = 60°          given on line 5
      4.  ∠ABC = ∠ACB         base angles of isosceles triangle ABC (1)
      5.  ∠ACB = 50°          substitute (2) into (4)
      6.  This is impossible  the equations disagree (3, 5)

    """
}

test "a fact whose angles cancel is shown with the difference that was given" {
  expect reply("ABC = 40 = 50.5\nfind ABC") == """
    The facts contradict each other, so no angle is worked out.

    This fact can't be true:
      line 1: ABC = 40 = 50.5

      1.  0° = 10.5°          given on line 1
      2.  This is impossible  the two sides differ (1)

    """
}

// The headings of a reply's conflicts, and the facts that they list.
fn conflict_lines(problem: Str) -> List<Text> {
  reply(problem)
    .lines()
    .filter(line => line.contains("be true") or line.starts_with("  line"))
    .map(line => "{line}")
}

test "separate conflicts are all reported" {
  expect conflict_lines("ABC = 10\nXYZ = 200\nABC = 20\nPQR = PQR + 1\nfind ABC") == [
    "These facts can't all be true:",
    "  line 1: ABC = 10",
    "  line 3: ABC = 20",
    "This fact can't be true:",
    "  line 2: XYZ = 200",
    "This fact can't be true:",
    "  line 4: PQR = PQR + 1",
  ]
}

test "a conflict lists just the parts of a line that it needs" {
  expect conflict_lines("AB || DC; ABC = 10 ; PQR = 5;ABC = 20  # oops; really")
    == ["These facts can't all be true:", "  line 1: ABC = 10", "  line 1: ABC = 20"]
}

test "conflicts that share a line are all reported, from left to right" {
  expect conflict_lines("ABC = 10; XYZ = 200; ABC = 20") == [
    "These facts can't all be true:",
    "  line 1: ABC = 10",
    "  line 1: ABC = 20",
    "This fact can't be true:",
    "  line 1: XYZ = 200",
  ]
}

test "parts that are written alike are still two facts" {
  (heading, fact) = ("This fact can't be true:", "  line 1: ABC = 200")
  expect conflict_lines("ABC = 200;ABC = 200") == [heading, fact, heading, fact]
}

test "the two facts that are easiest to miswrite come with a reminder" {
  expect reply("AB || CD; AD || BC; DAB = 70; find BCD").contains("Remember: AB || DC")
  expect reply("AB || AC; BAC = 180; find BAC").contains("Remember: AB || DC")
  expect reply("AB || XY || AC; PAB = 30; PAC = 40; find PAB").contains("Remember: AB || DC")
  expect reply("around B: A D C; ABD = 30; DBC = 40; find ABC").contains("Remember: `around`")
}

test "a conflict that lists a circle ends with its reminder, after any other" {
  reminder = "\nRemember: `circle` lists its points in their order round it.\n"
  expect reply("circle A B C; AB || AC; find ABC").ends_with("point the same way.\n{reminder}")
  expect reply("circle A B C D; around A: B C D; find ABC").ends_with("use `rays`.\n{reminder}")
  expect not reply("circle A B C; ABC = 10; ABC = 20; find ABC").contains("Remember")
}

test "a conflict may use a segment that's only drawn by a fact outside it" {
  text = reply("FE = FA\nBE = BA\nline B A F\nECA = {each(0, 180)}\nfind XYZ")
  expect text.lines().filter(line => line.starts_with("  line"))
    == ["  line 1: FE = FA", "  line 2: BE = BA", "  line 3: line B A F"]
}

test "an angle of 0° that's in one conflict hides no other, just as its parallels don't" {
  text = reply("{each("BAC = 0", "AB || AC")}; BAC = 10; FB = FC; DB = DC; line D B F; find XYZ")
  expect text.count("These facts can't all be true:") == 2
}

test "two contradictions can turn up in the same round" {
  angles = "around O: A B C D; AOB = 30; BOC = 40; AOC = 100"
  sides = "triangle PQR; PQR = AOB + BOC; PRQ = AOC - 30; line T U V; TV = PQ; TU = PR"
  expect verdict("{angles}; {sides}; find AOB") == "contradiction"

  // Here the second one rests on the `around` fact too.
  entangled = sides.replace("AOB + BOC", "360 - COD - DOA")
  problem = parse("{angles}; {entangled}")
  chase = Chase(problem.facts, Drawing(problem))
  position = chase.contradiction() else panic("no contradiction was found")
  expect Checked(explain_finding(chase.findings, position), problem.facts).steps.last()?.statement
    == :impossible
}
