// These tests run the real main on a simulated machine.
import server/scenarios { CommandResult, run_command, start_command, write_file }

const complement = "ABC + DEF = 90\nDEF = 67.5\nfind CBA\n"

const complement_solved = """
  ∠CBA = 22.5°

    1.  ∠ABC + ∠DEF = 90°  given on line 1
    2.  ∠DEF = 67.5°       given on line 2
    3.  ∠ABC = 22.5°       substitute (2) into (1)

  """

fn with_tool(scene: fn()) {
  scenarios.run(main, autostart: false, files: [("in", complement)], scene)
}

fn refusal(message: Str) -> CommandResult {
  CommandResult { exit_code: 2, stderr: "angles: {message}\n" }
}

test "a problem is read from a file or from standard input" with scenarios {
  with_tool(() => {
    expect run_command("in") == CommandResult { stdout: complement_solved }
    expect run_command("", input: complement) == CommandResult { stdout: complement_solved }
    expect run_command("--help").stdout.contains("find BDC")
  })
}

test "an open angle exits with 1, and the others are still answered" with scenarios {
  open = "These rules leave ∠XYZ open: the equations don't force a value.\n"
  with_tool(() => {
    expect run_command("", input: complement + "find XYZ")
      == CommandResult { exit_code: 1, stdout: "{complement_solved}\n{open}" }
  })
}

test "a contradiction exits with 3, and even an unrelated angle gets no answer" with scenarios {
  with_tool(() => {
    result = run_command("", input: complement + "XYZ = 10\nXYZ = 20")
    expect result.exit_code == 3
    expect result.stdout.starts_with("The facts contradict each other")
    expect not result.stdout.contains("22.5")
  })
}

test "a problem that can't be read exits with 2" with scenarios {
  with_tool(() => {
    expect run_command("x") == refusal("\"x\": no such file or folder")
    expect run_command("", input: "find ABA") == refusal("line 1, column 6: A is named twice")
    expect run_command("", input: "")
      == refusal("no angle is asked for: add a line such as `find ABC`")
    write_file("latin", [0xb0])
    expect run_command("latin") == refusal("the problem isn't UTF-8 text")
  })
}

test "two facts on one line are refused" with scenarios {
  advice = "write one fact on each line, or put * between a number and its angle"
  with_tool(() => {
    expect run_command("", input: "triangle ABC\nABC = 40 ACB = 50\nfind BAC\n")
      == refusal("line 2, column 10: {advice}")
    expect run_command("", input: "ABC = BAC + 10 angle ACB = 50\nfind BAC\n")
      == refusal("line 1, column 16: {advice}")
  })
}

test "a circle whose center has lost its colon is refused" with scenarios {
  advice = "is the center, or else start the list at another point"
  with_tool(() => {
    expect run_command("", input: "circle O A B C\nAOB = 100; circle O1, A B\nfind ACB\n")
      == refusal(
        "line 1, column 8: write `O:` if O {advice}\n"
          + "angles: line 2, column 19: write `O1:` if O1 {advice}"
      )
  })
}

test "a list with uneven gaps is refused" with scenarios {
  input = "line A,B,C D,E,F\ncircle A,B,C, D,E,F\nrays P: A B  C D\naround P: ABC D E\nfind ABE\n"
  advice = "expected one list of points, evenly spaced, such as A D C"
  with_tool(() => {
    expect run_command("", input: input) == refusal(
      "line 1, column 6: {advice}\n"
        + "angles: line 2, column 8: {advice}\n"
        + "angles: line 3, column 9: {advice}\n"
        + "angles: line 4, column 11: {advice}"
    )
  })
}

test "a tangent that's written from its circle is refused" with scenarios {
  with_tool(() => {
    expect run_command("", input: "circle O: A B C\ntangent AT\nfind TAO\n")
      == refusal("line 2, column 9: a tangent's second point must be on exactly one circle")
  })
}

test "a number can still multiply an angle in a chain" with scenarios {
  with_tool(() => {
    expect run_command("", input: "ABC = 2 * ACB = 80\nfind BAC\n") == CommandResult {
      stdout: """
        ∠BAC = 60°

          1.  ∠ACB = 40°                 given on line 1
          2.  ∠ABC = 2∠ACB               given on line 1
          3.  ∠ABC = 80°                 substitute (1) into (2)
          4.  ∠ABC + ∠ACB + ∠BAC = 180°  angle sum of triangle ABC
          5.  ∠BAC = 60°                 substitute (1, 3) into (4)

        """,
    }

    expect run_command("", input: "2 ABC = 2ACB = 4 BAC\nfind BAC\n") == CommandResult {
      stdout: """
        ∠BAC = 36°

          1.  ∠ABC = ∠ACB                given on line 1
          2.  ∠ACB = 2∠BAC               given on line 1
          3.  ∠ABC = 2∠BAC               substitute (1) into (2)
          4.  ∠ABC + ∠ACB + ∠BAC = 180°  angle sum of triangle ABC
          5.  ∠ABC = 72°                 substitute (1, 3) into (4)
          6.  ∠ACB = 72°                 substitute (5) into (1)
          7.  ∠BAC = 36°                 substitute (6) into (2)

        """,
    }
  })
}

test "a whole problem fits on one line" with scenarios {
  with_tool(() => {
    input = "triangle ABC; AB = AC; BAC = 40; find ABC\n"
    expect run_command("", input: input) == CommandResult {
      stdout: """
        ∠ABC = 70°

          1.  AB = AC                    given on line 1
          2.  ∠BAC = 40°                 given on line 1
          3.  ∠ABC + ∠ACB + ∠BAC = 180°  angle sum of triangle ABC
          4.  ∠ABC + ∠ACB = 140°         substitute (2) into (3)
          5.  ∠ABC = ∠ACB                base angles of isosceles triangle ABC (1)
          6.  ∠ABC = 70°                 substitute (4) into (5)

        """,
    }
  })
}

test "the givens from one line come from left to right" with scenarios {
  with_tool(() => {
    input = "ABC = 40;ACB = 50 ; triangle ABC\nfind BAC\n"
    expect run_command("", input: input) == CommandResult {
      stdout: """
        ∠BAC = 90°

          1.  ∠ABC = 40°                 given on line 1
          2.  ∠ACB = 50°                 given on line 1
          3.  ∠ABC + ∠ACB + ∠BAC = 180°  angle sum of triangle ABC
          4.  ∠BAC = 90°                 substitute (1, 2) into (3)

        """,
    }
  })
}

test "empty parts are ignored, and a comment takes its semicolons with it" with scenarios {
  with_tool(() => {
    input = "# Two chords and a tangent.\ntangent TA; circle A B C;\n"
      + ";; rays A: T B C  # in order; TAB = 99\nTAB = 55; find ACB\n"
    expect run_command("", input: input) == CommandResult {
      stdout: """
        ∠ACB = 55°

          1.  TA is a tangent at A                 given on line 2
          2.  A, B, C are in order on a circle     given on line 2
          3.  AT, AB, AC are in order within 180°  given on line 3
          4.  ∠BAT = 55°                           given on line 4
          5.  ∠BAT = ∠ACB                          alternate segment (1, 2, 3)
          6.  ∠ACB = 55°                           substitute (4) into (5)

        """,
    }

    expect run_command("", input: "triangle ABC # AB = AC; find ABC\n")
      == refusal("no angle is asked for: add a line such as `find ABC`")
  })
}

test "the answers to one line come from left to right" with scenarios {
  with_tool(() => {
    input = "find ADB; circle A B C D; find ADC; ACB = 35\n"
    expect run_command("", input: input) == CommandResult {
      exit_code: 1,
      stdout: """
        ∠ADB = 35°

          1.  A, B, C, D are in order on a circle  given on line 1
          2.  ∠ACB = 35°                           given on line 1
          3.  ∠ACB = ∠ADB                          angles in the same segment (1)
          4.  ∠ADB = 35°                           substitute (2) into (3)

        These rules leave ∠ADC open: the equations don't force a value.

        """,
    }
  })
}

test "an order of radii on the circle's own line needs no hint" with scenarios {
  with_tool(() => {
    input = "circle O: A B C; around O: A B C; AOB = 100; find ABC\n"
    expect run_command("", input: input) == CommandResult {
      exit_code: 1,
      stdout: "These rules leave ∠ABC open: the equations don't force a value.\n",
    }
  })
}

test "each part that can't be read is refused, at its column in the whole line" with scenarios {
  with_tool(() => {
    expect run_command("", input: "triangle ABC; ABD\nfind ABC\n")
      == refusal("line 1, column 18: expected `=`")
    expect run_command("", input: "find ABC\n∠ABC = ; triangle ABC; AB = \n") == refusal(
      "line 2, column 8: expected a number or an angle, such as 40 or ABC\n"
        + "angles: line 2, column 29: expected a segment, such as AB"
    )
  })
}

test "a file with parallels gets an argument for each angle that it asks for" with scenarios {
  with_tool(() => {
    input = """
      # DE is parallel to BC.
      line A D B
      line A E C
      DE || BC
      ADE = 70
      DEC = 125
      find ABC ACB

      """
    write_file("problem.txt", input)
    expect run_command("problem.txt") == CommandResult {
      stdout: """
        ∠ABC = 70°

          1.  ADB is a straight line          given on line 2
          2.  DE ∥ BC, pointing the same way  given on line 4
          3.  ∠ADE = 70°                      given on line 5
          4.  ∠ABC = ∠ADE                     corresponding angles (1, 2)
          5.  ∠ABC = 70°                      substitute (3) into (4)

        ∠ACB = 55°

          1.  AEC is a straight line          given on line 3
          2.  DE ∥ BC, pointing the same way  given on line 4
          3.  ∠CED = 125°                     given on line 6
          4.  ∠BCE + ∠CED = 180°              co-interior angles (2)
          5.  ∠BCE = 55°                      substitute (3) into (4)
          6.  ∠ACB = ∠BCE                     two names for one angle (1)
          7.  ∠ACB = 55°                      substitute (5) into (6)

        """,
    }
  })
}

test "a value can be a fraction, and points keep their numbers and primes" with scenarios {
  with_tool(() => {
    input = "triangle A'B1C\nA'B1C = 3 B1A'C\nA'CB1 = 3 * B1A'C\nfind CA'B1\n"
    expect run_command("", input: input) == CommandResult {
      stdout: """
        ∠CA'B1 = 180/7°

          1.  ∠A'B1C = 3∠B1A'C                 given on line 2
          2.  ∠A'CB1 = 3∠B1A'C                 given on line 3
          3.  ∠A'B1C = ∠A'CB1                  substitute (1) into (2)
          4.  ∠A'B1C + ∠A'CB1 + ∠B1A'C = 180°  angle sum of triangle A'B1C
          5.  ∠A'B1C = 540/7°                  substitute (1, 3) into (4)
          6.  ∠B1A'C = 180/7°                  substitute (5) into (1)

        """,
    }
  })
}

test "equal angles reveal equal sides, which lead to the answer" with scenarios {
  with_tool(() => {
    input = "triangle ABC\nABC = ACB\nAB = AD\nCAD = 45\nfind ACD\n"
    expect run_command("", input: input) == CommandResult {
      stdout: """
        ∠ACD = 67.5°

           1.  ABC is a triangle          given on line 1
           2.  ∠ABC = ∠ACB                given on line 2
           3.  AB = AD                    given on line 3
           4.  ∠CAD = 45°                 given on line 4
           5.  ∠ACD + ∠ADC + ∠CAD = 180°  angle sum of triangle ACD
           6.  ∠ACD + ∠ADC = 135°         substitute (4) into (5)
           7.  AB = AC                    sides opposite equal angles in ABC (1, 2)
           8.  AC = AD                    equal to the same length (3, 7)
           9.  ∠ACD = ∠ADC                base angles of isosceles triangle ACD (8)
          10.  ∠ACD = 67.5°               substitute (6) into (9)

        """,
    }
  })
}

test "a right angle on a circle makes its chord a diameter" with scenarios {
  with_tool(() => {
    input = "circle O: A B C\nACB = 90\nAOC = 50\nfind BOC\n"
    expect run_command("", input: input) == CommandResult {
      stdout: """
        ∠BOC = 130°

          1.  A, B, C are in order on a circle with center O  given on line 1
          2.  ∠ACB = 90°                                      given on line 2
          3.  ∠AOC = 50°                                      given on line 3
          4.  ∠AOB = 2∠ACB                                    angle at the center (1, 2)
          5.  ∠AOB = 180°                                     substitute (2) into (4)
          6.  AOB is a straight line                          straight angle (5)
          7.  ∠AOC + ∠BOC = 180°                              angles on a straight line (6)
          8.  ∠BOC = 130°                                     substitute (3) into (7)

        """,
    }
  })
}

test "an angle of 0° puts a point on a tangent" with scenarios {
  with_tool(() => {
    input = "circle O: A B C\ntangent TA\nTAS = 0\nAOS = 35\nfind ASO\n"
    expect run_command("", input: input) == CommandResult {
      stdout: """
        ∠ASO = 55°

          1.  A, B, C are in order on a circle with center O  given on line 1
          2.  TA is a tangent at A                            given on line 2
          3.  ∠SAT = 0°                                       given on line 3
          4.  ∠AOS = 35°                                      given on line 4
          5.  SA is a tangent at A                            on the line of a tangent (2, 3)
          6.  ∠OAS = 90°                                      tangent meets radius (1, 5)
          7.  ∠AOS + ∠ASO + ∠OAS = 180°                       angle sum of triangle AOS
          8.  ∠ASO = 55°                                      substitute (4, 6) into (7)

        """,
    }
  })
}

test "an open angle is followed by a hint for each of two centers" with scenarios {
  with_tool(() => {
    input = "circle O: A B C; circle P: D E F\nfind ACB\n"
    expect run_command("", input: input) == CommandResult {
      exit_code: 1,
      stdout: """
        These rules leave ∠ACB open: the equations don't force a value.

        Hint: the order of the radii isn't given. Try `around O:` or `rays O:`.

        Hint: the order of the radii isn't given. Try `around P:` or `rays P:`.

        """,
    }
  })
}

test "two conflicts are each shown with their own argument" with scenarios {
  with_tool(() => {
    input = "ABC = 10; XYZ = 200; PQR = 5\nABC = 20\nfind PQR\n"
    expect run_command("", input: input) == CommandResult {
      exit_code: 3,
      stdout: """
        The facts contradict each other, so no angle is worked out.

        These facts can't all be true:
          line 1: ABC = 10
          line 2: ABC = 20

          1.  ∠ABC = 10°          given on line 1
          2.  ∠ABC = 20°          given on line 2
          3.  This is impossible  the equations disagree (1, 2)

        This fact can't be true:
          line 1: XYZ = 200

          1.  ∠XYZ = 200°         given on line 1
          2.  This is impossible  every angle is from 0° to 180° (1)

        """,
    }
  })
}

test "a tangent whose angles put it between two chords is a contradiction" with scenarios {
  with_tool(() => {
    input = "circle A B C\ntangent TA\naround A: C R T B\nRAT = 150\nCAR = 30\nfind BAC\n"
    expect run_command("", input: input) == CommandResult {
      exit_code: 3,
      stdout: """
        The facts contradict each other, so no angle is worked out.

        These facts can't all be true:
          line 1: circle A B C
          line 2: tangent TA
          line 3: around A: C R T B
          line 4: RAT = 150
          line 5: CAR = 30

           1.  A, B, C are in order on a circle         given on line 1
           2.  TA is a tangent at A                     given on line 2
           3.  AC, AR, AT, AB are in order all round A  given on line 3
           4.  ∠RAT = 150°                              given on line 4
           5.  ∠CAR = 30°                               given on line 5
           6.  ∠BAC + ∠BAT + ∠CAR + ∠RAT = 360°         angles round a point (3)
           7.  ∠BAC + ∠BAT = 180°                       substitute (4, 5) into (6)
           8.  AT, AB, AC are in order within 180°      chords follow a tangent in the circle's order (1, 2, 3)
           9.  ∠BAC + ∠BAT = ∠CAT                       adjacent angles add up (8)
          10.  ∠CAT = 180°                              substitute (7) into (9)
          11.  ∠CAR + ∠RAT = ∠CAT                       combine (4, 5, 10)
          12.  This is impossible                       a tangent can't run between two chords (1, 2, 3, 11)

        Remember: `around` says that no gap is more than 180°. At a corner, use `rays`.

        Remember: `circle` lists its points in their order round it.

        """,
    }
  })
}

test "a reader that goes away ends the tool with 141" with scenarios {
  with_tool(() => {
    process = start_command("in")
    process.close_output()
    expect process.wait_for_exit(1m) == 141
  })
}
