// Works out all that the rules can say about a figure. The rules turn facts into equations, and
// solving those reveals new facts, until nothing more turns up.
import ./argument { Argument }
import ./drawing { Drawing }
import ./elimination { System }
import ./problem { Fact }
import ./ranges { Search }
import ./rules/circles
import ./rules/lines
import ./rules/parallels
import ./rules/rays
import ./rules/sides
import ./rules/tangents
import ./rules/triangles
import ./rules/zero_angles
import ./shapes { Triangle }
import ./solution { Solution }

// `findings` has every step that was found, useful or not. `system` has its equations, numbered by
// their positions there, and `search` has sizes that fit them. `drawing` includes the segments that
// were drawn along the way.
pub data Chase { findings: Argument, system: System, search: Search, drawing: Drawing }

// Stops at the first contradiction.
pub fn Chase.new(facts: [Fact], drawing: Drawing) -> Chase {
  var chase = Chase { findings: Argument(), system: System(), search: Search(), drawing }
  for fact in facts {
    for statement in fact.statements { chase.findings.add(statement, :given(fact.place), []) }
  }

  chase.run()
  chase
}

// Returns the position of the step that says that the figure is impossible.
pub fn Chase.contradiction(self) -> Int? { @findings.find(:impossible) }

// There mustn't be a contradiction.
pub fn Chase.solution(self) -> Solution {
  @search.solution(@system, triangles.known_ranges(@findings))
}

// How much has been found and drawn. Nothing is ever taken away, so if this hasn't changed, the
// chase hasn't.
data Progress { findings: Size = 0, segments: Size = 0 }

fn Chase.progress(self) -> Progress {
  Progress { findings: @findings.steps.size, segments: @drawing.segment_count() }
}

// Each round has three stages. A new rule belongs in `apply_rules` if it doesn't ask the equations
// anything. If it does, it belongs in `solve` if it finds a contradiction, and else in `discover`.
//
// The order of the rules shows in the answers, since the first to find a statement gives its
// reason.
fn Chase.run(edit self) {
  circles.add_consequences(edit @findings)

  var solved = Progress {}  // What the rules have been applied to, and the system has accepted.
  loop {
    @draw_lines_from(solved.findings)
    drawn = @drawing.triangles()
    @apply_rules(drawn, solved)
    @solve(solved)
    if @contradiction() is not none { return }

    solved = @progress()
    @discover(drawn)
    if @progress() == solved { return }
  }
}

fn Chase.draw_lines_from(edit self, start: Size) {
  for step in @findings.steps[start..] {
    if step.statement is :line(points) { @drawing.join_all(points) }
  }
}

// Turns what's known of the figure into equations, and refutes what needs no algebra.
fn Chase.apply_rules(edit self, drawn: [Triangle], solved: Progress) {
  // The rules that go through the whole figure are slow, and find nothing new unless it has grown.
  has_grown = @has_figure_grown_since(solved)
  if has_grown {
    circles.add_semicircles(edit @findings)
    tangents.add_equations(edit @findings)
    tangents.refute_three_tangents(edit @findings)
    lines.add_equations(edit @findings, @drawing)
    parallels.add_equations(edit @findings, @drawing)
  }

  rays.add_equations(edit @findings, solved.findings)
  if has_grown { triangles.add_angle_sums(edit @findings, drawn) }
  sides.add_equations(edit @findings, drawn)
  sides.refute_equal_parts(edit @findings)
}

// Returns true if there's a new segment, line, parallel or tangent.
fn Chase.has_figure_grown_since(self, earlier: Progress) -> Bool {
  @drawing.segment_count() > earlier.segments or @findings.steps[earlier.findings..].any(step => {
    step.statement is :line(_) | :parallel(_, _) | :tangent(_)
  })
}

// Gives the system the new equations, and looks for a contradiction in what they force.
fn Chase.solve(edit self, solved: Progress) {
  @eliminate_from(solved.findings)
  if @contradiction() is none { tangents.refute_two_tangent_lines(edit @findings, @system) }
  if @contradiction() is none { tangents.refute_between_chords(edit @findings, @system) }
  if @contradiction() is none { @fit_ranges() }
}

fn Chase.eliminate_from(edit self, start: Int) {
  for position in start..@findings.steps.size {
    step = @findings.steps[position]
    if step.statement is :zero_equals(value) and not value.equals(0) {
      @findings.add(:impossible, :sides_differ, [position])
      return
    }

    if step.reason is :substitution(_) { continue }  // It came from the system.
    :equation(found) = step.statement else continue
    @system.add(position, found) catch e {
      @findings.add(:impossible, :disagreement(e.row.sources), e.row.sources.keys())
      return
    }
  }
}

fn Chase.fit_ranges(edit self) {
  @search.fit(edit @system, triangles.known_ranges(@findings)) catch e {
    triangles.refute_by_range(edit @findings, e.row)
  }
}

// Reads new facts off the solved system, for the next round to work on.
fn Chase.discover(edit self, drawn: [Triangle]) {
  before = @progress()
  @discover_shapes(drawn)

  // These come second because the system hasn't accepted them yet, and a substitution can only be
  // explained if all the equations before it agree.
  @discover_equations()

  // Angles of 0° wait until nothing else turns up, as a straight line is the plainer reason.
  if @progress() == before { zero_angles.discover(edit @findings, edit @drawing, @system) }
}

fn Chase.discover_shapes(edit self, drawn: [Triangle]) {
  lines.discover(edit @findings, @system)
  triangles.discover(edit @findings, @system, drawn)
  sides.discover(edit @findings, @system, drawn)
  tangents.discover(edit @findings, edit @drawing, @system)
}

fn Chase.discover_equations(edit self) {
  before = @progress()
  circles.discover(edit @findings, @system)
  tangents.place_among_chords(edit @findings, @system)

  // Trying both ways round a point is slow, and a circle's new equations often settle it.
  if @progress() == before { rays.discover(edit @findings, @system, @search) }
}
