import ./problem { parse }

// Each step of the only argument, with the positions that it cites.
fn outline(text: Str) -> List<Text> {
  steps = match solve(parse(text)) {
    :answers(answers) => answers[0].argument?.steps else []
    :contradiction(conflicts) => conflicts[0].argument.steps
  }

  steps.map(step => "{step.statement} {step.cites}")
}

test "an answer is reached one substitution at a time, without the facts that it doesn't need" {
  expect outline("ABC + DEF = 90\nXYZ = 5\nDEF = 2 GHI\nGHI = 20\nfind ABC") == [
    "∠ABC + ∠DEF = 90° []",
    "∠DEF = 2∠GHI []",
    "∠GHI = 20° []",
    "∠DEF = 40° [2, 1]",
    "∠ABC = 50° [3, 0]",
  ]
}

test "a given angle needs no other step" {
  expect outline("2 ABC = 80\nfind CBA") == ["∠ABC = 40° []"]
}

test "an angle that isn't forced has no argument" {
  expect outline("ABC + DEF = 90\nfind ABC").is_empty()
}

test "a contradiction ends with two equations that disagree" {
  expect outline("ABC = DEF\nABC = 10\nDEF = 20\nfind XYZ").last_items(2)
    == ["∠DEF = 10° [1, 0]", "This is impossible [3, 2]"]
}
