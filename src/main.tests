// These tests run the real main on a simulated machine.
import server/scenarios { CommandResult, run_command, start_command, write_file }

const complement = "ABC + DEF = 90\nDEF = 67.5\nfind CBA\n"

const complement_solved = """
  ∠CBA = 22.5°

    1.  ∠ABC + ∠DEF = 90°  given on line 1
    2.  ∠DEF = 67.5°       given on line 2
    3.  ∠ABC = 22.5°       substitute (2) into (1)

  """

fn with_tool(scene: fn()) {
  scenarios.run(main, autostart: false, files: [("in", complement)], scene)
}

fn refusal(message: Str) -> CommandResult {
  CommandResult { exit_code: 2, stderr: "angles: {message}\n" }
}

test "a problem is read from a file or from standard input" with scenarios {
  with_tool(() => {
    expect run_command("in") == CommandResult { stdout: complement_solved }
    expect run_command("", input: complement) == CommandResult { stdout: complement_solved }
    expect run_command("--help").stdout.contains("find BDC")
  })
}

test "an open angle exits with 1, and the others are still answered" with scenarios {
  open = "These rules leave ∠XYZ open: the equations don't force a value.\n"
  with_tool(() => {
    expect run_command("", input: complement + "find XYZ")
      == CommandResult { exit_code: 1, stdout: "{complement_solved}\n{open}" }
  })
}

test "a contradiction exits with 3, and even an unrelated angle gets no answer" with scenarios {
  with_tool(() => {
    result = run_command("", input: complement + "XYZ = 10\nXYZ = 20")
    expect result.exit_code == 3
    expect result.stdout.starts_with("The facts contradict each other")
    expect not result.stdout.contains("22.5")
  })
}

test "a problem that can't be read exits with 2" with scenarios {
  with_tool(() => {
    expect run_command("x") == refusal("\"x\": no such file or folder")
    expect run_command("", input: "find ABA") == refusal("line 1, column 6: A is named twice")
    expect run_command("", input: "")
      == refusal("no angle is asked for: add a line such as `find ABC`")
    write_file("latin", [0xb0])
    expect run_command("latin") == refusal("the problem isn't UTF-8 text")
  })
}

test "two facts on one line are refused" with scenarios {
  advice = "write one fact on each line, or put * between a number and its angle"
  with_tool(() => {
    expect run_command("", input: "triangle ABC\nABC = 40 ACB = 50\nfind BAC\n")
      == refusal("line 2, column 10: {advice}")
    expect run_command("", input: "ABC = BAC + 10 angle ACB = 50\nfind BAC\n")
      == refusal("line 1, column 16: {advice}")
  })
}

test "a tangent that's written from its circle is refused" with scenarios {
  with_tool(() => {
    expect run_command("", input: "circle O: A B C\ntangent AT\nfind TAO\n")
      == refusal("line 2, column 9: a tangent's second point must be on exactly one circle")
  })
}

test "a number can still multiply an angle in a chain" with scenarios {
  with_tool(() => {
    expect run_command("", input: "ABC = 2 * ACB = 80\nfind BAC\n") == CommandResult {
      stdout: """
        ∠BAC = 60°

          1.  ∠ACB = 40°                 given on line 1
          2.  ∠ABC = 2∠ACB               given on line 1
          3.  ∠ABC = 80°                 substitute (1) into (2)
          4.  ∠ABC + ∠ACB + ∠BAC = 180°  angle sum of triangle ABC
          5.  ∠BAC = 60°                 substitute (1, 3) into (4)

        """,
    }

    expect run_command("", input: "2 ABC = 2ACB = 4 BAC\nfind BAC\n") == CommandResult {
      stdout: """
        ∠BAC = 36°

          1.  ∠ABC = ∠ACB                given on line 1
          2.  ∠ACB = 2∠BAC               given on line 1
          3.  ∠ABC = 2∠BAC               substitute (1) into (2)
          4.  ∠ABC + ∠ACB + ∠BAC = 180°  angle sum of triangle ABC
          5.  ∠ABC = 72°                 substitute (1, 3) into (4)
          6.  ∠ACB = 72°                 substitute (5) into (1)
          7.  ∠BAC = 36°                 substitute (6) into (2)

        """,
    }
  })
}

test "a reader that goes away ends the tool with 141" with scenarios {
  with_tool(() => {
    process = start_command("in")
    process.close_output()
    expect process.wait_for_exit(1m) == 141
  })
}
