// Works out all that the rules can say about a figure. The rules turn facts into equations, and
// solving those reveals new facts, until nothing more turns up.
import ./argument { Argument }
import ./drawing { Drawing }
import ./elimination { System }
import ./problem { Fact }
import ./ranges { Search }
import ./rules/circles
import ./rules/lines
import ./rules/parallels
import ./rules/rays
import ./rules/sides
import ./rules/tangents
import ./rules/triangles
import ./rules/zero_angles
import ./shapes { Triangle }
import ./solution { Solution }

// `findings` has every step that was found, useful or not. `system` has its equations, numbered by
// their positions there, and `search` has sizes that fit them. `drawing` includes the segments that
// were drawn along the way.
pub data Chase { findings: Argument, system: System, search: Search, drawing: Drawing }

// Stops at the first contradiction.
pub fn Chase.new(facts: [Fact], drawing: Drawing) -> Chase {
  var chase = Chase { findings: Argument(), system: System(), search: Search(), drawing }
  for fact in facts {
    for statement in fact.statements { chase.findings.add(statement, :given(fact.place), []) }
  }

  chase.run()
  chase
}

// Returns the position of the step that says that the figure is impossible.
pub fn Chase.contradiction(self) -> Int? { @findings.find(:impossible) }

// There mustn't be a contradiction.
pub fn Chase.solution(self) -> Solution {
  @search.solution(@system, triangles.known_ranges(@findings))
}

fn Chase.run(edit self) {
  var drawn = List<Triangle>(), done = 0, is_redrawn = true
  circles.add_consequences(edit @findings)
  loop {
    new_lines = lines.known_lines(@findings).filter(line => line.position >= done)
    is_redrawn = is_redrawn or not new_lines.is_empty()
    if is_redrawn {
      for line in new_lines { @drawing.join_all(line.points) }
      drawn = @drawing.triangles()
      circles.add_semicircles(edit @findings)
      tangents.add_equations(edit @findings)
      lines.add_equations(edit @findings, @drawing)
      parallels.add_equations(edit @findings, @drawing)
    }

    rays.add_equations(edit @findings, done)
    if is_redrawn { triangles.add_angle_sums(edit @findings, drawn) }
    sides.add_equations(edit @findings, drawn)
    sides.refute_equal_parts(edit @findings)

    @eliminate_from(done)
    if @contradiction() is none { tangents.refute_two_lines(edit @findings, @system) }
    if @contradiction() is none { tangents.refute_between_chords(edit @findings, @system) }
    if @contradiction() is not none { return }
    @search.fit(edit @system, triangles.known_ranges(@findings)) catch e {
      return triangles.refute_by_range(edit @findings, e.row)
    }

    done = @findings.steps.size
    lines.discover(edit @findings, @system)
    triangles.discover(edit @findings, @system, drawn)
    sides.discover(edit @findings, @system, drawn)
    is_redrawn = tangents.discover(edit @findings, edit @drawing, @system)

    // These come after those because they add equations that the system hasn't accepted yet, and a
    // substitution can only be explained if all the equations before it agree.
    size_before = @findings.steps.size
    circles.discover(edit @findings, @system)
    tangents.place_among_chords(edit @findings, @system)

    // Trying both ways round a point is slow, and a circle's new equations often settle it.
    if @findings.steps.size == size_before { rays.discover(edit @findings, @system, @search) }

    // Angles of 0° wait until nothing else turns up, as a straight line is the plainer reason.
    if @findings.steps.size == done {
      is_redrawn = zero_angles.discover(edit @findings, edit @drawing, @system)
    }

    if @findings.steps.size == done and not is_redrawn { return }
  }
}

fn Chase.eliminate_from(edit self, start: Int) {
  for position in start..@findings.steps.size {
    step = @findings.steps[position]
    if step.statement is :zero_equals(value) and not value.numerator.is_zero() {
      @findings.add(:impossible, :sides_differ, [position])
      return
    }

    if step.reason is :substitution(_) { continue }  // It came from the system.
    :equation(found) = step.statement else continue
    @system.add(position, found) catch e {
      @findings.add(:impossible, :disagreement(e.row.sources), e.row.sources.keys())
      return
    }
  }
}
