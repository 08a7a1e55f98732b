// Helpers for tests that put a problem to the program.
import ./parse { Mistake, parse }
import ./report { report }
import ./solve { solve }

pub fn reply(problem: Str) -> Text {
  stated = parse(problem)
  report(stated, solve(stated))
}

// Returns the first angle's value, or "open", or "contradiction".
pub fn verdict(problem: Str) -> Text {
  text = reply(problem)
  if text.starts_with("These rules leave") { return "open" }
  if text.starts_with("The facts contradict") { return "contradiction" }
  text.lines()[0].cut_text(" = ").1 else panic("the reply has no verdict")
}

pub fn mistakes_in(problem: Str) -> List<Mistake> {
  _ = parse(problem) catch e { return e.mistakes }
  []
}

pub fn columns_of(line: Str) -> List<Str> {
  line.split_text("  ").map(cell => cell.trim()).filter(cell => not cell.is_empty())
}

// Each printed step, as "statement: reason", and then "<- statement" for each number that it cites.
pub fn printed_steps(problem: Str) -> List<Text> {
  var statements = List<Text>(), steps = List<Text>()
  text = reply(problem)
  for line in text.lines() {
    [number, statement, reason] = columns_of(line) else continue
    if number != "{statements.size + 1}." { panic("the steps aren't numbered in order") }

    (name, cites) = reason.trim_suffix(")").cut_text(" (")
    var step = "{statement}: {name}"
    for cited in (cites else "").split(',').filter_map(word => word.trim().to_int()) {
      step += " <- {statements[cited - 1]}"
    }

    statements.push(statement)
    steps.push(step)
  }

  steps
}

// Why the last step of the only conflict says that the facts are impossible, or "possible".
pub fn why_not(facts: Str) -> Text {
  steps = printed_steps("{facts}; find XYZ")
  steps.last()?.strip_prefix("This is impossible: ") else "possible"
}
