// Helpers for tests that put a problem to the program.
import ./parse { parse }
import ./report { report }
import ./solve { solve }

pub fn reply(problem: Str) -> Text {
  stated = parse(problem)
  report(stated, solve(stated))
}

// Returns the first angle's value, or "open", or "contradiction".
pub fn verdict(problem: Str) -> Text {
  text = reply(problem)
  if text.starts_with("These rules leave") { return "open" }
  if text.starts_with("The facts contradict") { return "contradiction" }
  text.lines()[0].cut_text(" = ").1 else panic("the reply has no verdict")
}
