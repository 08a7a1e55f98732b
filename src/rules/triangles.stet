// The rules about one triangle.
import /src/argument { Argument }
import /src/elimination { Row, System }
import /src/equation { Equation }
import /src/ranges { Ranges }
import /src/shapes { Angle, Triangle }

// A flat triangle's angles are 0°, 0° and 180°, so this needs no fact to rest on.
pub fn add_angle_sums(edit findings: Argument, triangles: [Triangle]) {
  for triangle in triangles {
    findings.add_equation(Equation(triangle.angles(), [], 180), :angle_sum(triangle), [])
  }
}

// Three points that weren't listed as a triangle are one if an angle is neither 0° nor 180°.
pub fn discover(edit findings: Argument, system: System, triangles: [Triangle]) {
  for triangle in triangles {
    if findings.find(:triangle(triangle)) is not none { continue }
    evidence = triangle.angles().filter_map(angle => bent_value(system, angle))
    simplest = evidence.min_by(row => row.sources.terms.size) else continue
    cited = findings.add_row(simplest)
    findings.add(:triangle(triangle), :not_flat, [cited])
  }
}

// Returns the row that gives the angle a value, if that's neither 0° nor 180°.
fn bent_value(system: System, angle: Angle) -> Row? {
  row = try system.value_of(angle)
  is_flat =
    [0, 180].any(degrees => row.equation.in_lowest_terms() == Equation([angle], [], degrees))
  if is_flat { none } else { row }
}

// A triangle's angles are neither 0° nor 180°.
pub fn known_ranges(findings: Argument) -> Ranges {
  var corners = Set<Angle>()
  for step in findings.steps {
    if step.statement is :triangle(triangle) { corners.extend(triangle.angles()) }
  }

  Ranges { above_zero: corners, below_straight: corners }
}

// Adds the step that says the figure is impossible, given a row that the known ranges rule out.
pub fn refute_by_range(edit findings: Argument, row: Row) {
  cites = [findings.add_row(row)] + needed_to_rule_out(findings, row.equation, Ranges {})
  findings.add(:impossible, :out_of_range, cites)
}

// Returns the triangle, if any, that it takes beside these ranges to rule the equation out. One is
// enough, since such an equation needs every angle at the very end of its range.
pub fn needed_to_rule_out(findings: Argument, equation: Equation, ranges: Ranges) -> List<Int> {
  if ranges.rule_out(equation) { return [] }
  known = equation.angles.keys().filter_map(angle => findings.find(:triangle(angle.triangle())))
  [known.min() else panic("nothing rules the equation out")]
}
