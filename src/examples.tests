// The problems in examples/, whose answers are known from textbooks.
import ./parse { parse }
import ./report { report }
import ./solve { solve }

const bisector: [u8] = embed "../examples/bisector.txt"
const square: [u8] = embed "../examples/square.txt"
const parallelogram: [u8] = embed "../examples/parallelogram.txt"
const langley: [u8] = embed "../examples/langley.txt"
const circle: [u8] = embed "../examples/circle.txt"

fn solved(example: [u8]) -> Text {
  problem = parse(example.utf8_lossy())
  report(problem, solve(problem))
}

expect solved(bisector).starts_with("∠BDC = 75°\n")
expect solved(square).starts_with("∠DEC = 150°\n")
expect solved(parallelogram).starts_with("∠AMB = 90°\n")
expect solved(langley).starts_with("∠BEF = 30°\n")
expect solved(circle).starts_with("∠BDC = 80°\n")

test "Langley's problem is open without its helper point" {
  (original, _) = langley.cut_bytes("# The helper")
  expect solved(original).starts_with("These rules leave ∠BEF open")
}
