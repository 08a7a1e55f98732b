// The problems in examples/, whose answers are known from textbooks.
import ./asking { reply }

const bisector: Str = embed "../examples/bisector.txt"
const square: Str = embed "../examples/square.txt"
const parallelogram: Str = embed "../examples/parallelogram.txt"
const langley: Str = embed "../examples/langley.txt"
const circle: Str = embed "../examples/circle.txt"

expect reply(bisector).starts_with("∠BDC = 75°\n")
expect reply(square).starts_with("∠DEC = 150°\n")
expect reply(parallelogram).starts_with("∠AMB = 90°\n")
expect reply(langley).starts_with("∠BEF = 30°\n")
expect reply(circle).starts_with("∠BDC = 80°\n")

test "Langley's problem is open without its helper point" {
  (original, _) = langley.cut_text("# The helper")
  expect reply(original).starts_with("These rules leave ∠BEF open")
}
