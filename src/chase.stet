// Works out all that the rules can say about a figure.
import ./argument { Argument }
import ./drawing { Drawing }
import ./elimination { System }
import ./problem { Fact }
import ./rules/triangles

// `findings` has every step that was found, useful or not. `system` has its equations, numbered by
// their positions there.
pub data Chase { findings: Argument, system: System }

// Stops at the first contradiction.
pub fn Chase.new(facts: [Fact], drawing: Drawing) -> Chase {
  var chase = Chase { findings: Argument(), system: System() }
  for fact in facts {
    for statement in fact.statements { chase.findings.add(statement, :given(fact.line_number), []) }
  }

  triangles.add_angle_sums(edit chase.findings, drawing.triangles())
  chase.eliminate_from(0)
  chase
}

// Returns the position of the step that says that the figure is impossible.
pub fn Chase.contradiction(self) -> Int? { @findings.find(:impossible) }

fn Chase.eliminate_from(edit self, start: Int) {
  for position in start..@findings.steps.size {
    :equation(found) = @findings.steps[position].statement else continue
    @system.add(position, found) catch e {
      @findings.add(:impossible, :disagreement(e.row.sources), e.row.sources.keys())
      return
    }
  }
}
