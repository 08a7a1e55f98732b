import random
import ./problem { parse }
import ./real_figures { RealFigure }

test "each finding is true, in any figure where the steps that it cites are" (seed: u32) {
  var rng = random.new(seed)
  figure = RealFigure(edit rng)
  problem = parse(figure.facts(edit rng, 12).join("\n"))
  steps = Chase(problem.facts, Drawing(problem)).findings.steps
  for step in steps { expect figure.satisfies(step.statement) }

  for _ in 0..6 {
    other = figure.disturbed(edit rng)
    is_true = steps.map(step => other.satisfies(step.statement))
    for position, step in steps {
      if step.reason is not :given(_) and step.cites.all(cited => is_true[cited]) {
        expect is_true[position]
      }
    }
  }
}
