// The rules about one triangle.
import /src/argument { Argument }
import /src/elimination { Row, System }
import /src/equation { Equation }
import /src/ranges { Ranges }
import /src/shapes { Angle, Triangle }
import /src/sum { Sum }

// A flat triangle's angles are 0°, 0° and 180°, so this needs no fact to rest on.
pub fn add_angle_sums(edit findings: Argument, triangles: [Triangle]) {
  for triangle in triangles {
    findings.add_equation(Equation(triangle.angles(), [], 180), :angle_sum(triangle), [])
  }
}

// Three points that weren't listed as a triangle are one if an angle is neither 0° nor 180°. That's
// shown by its value, or by a tie to a known triangle's angle, such as being equal to it or half
// it.
pub fn discover(edit findings: Argument, system: System, triangles: [Triangle]) {
  ranges = known_ranges(findings)
  corners = ranges.above_zero.keys().group_by(corner => system.dependence(corner))
  for triangle in triangles {
    if findings.find(:triangle(triangle)) is not none { continue }
    evidence = triangle.angles().filter_map(angle => bent_value(system, angle))
    if evidence.min_by(row => row.sources.terms.size) is some(simplest) {
      cited = findings.add_row(simplest)
      findings.add(:triangle(triangle), :not_flat, [cited])
      continue
    }

    ties = triangle.angles().filter_map(angle => bent_tie(system, angle, corners, ranges))
    tie = ties.min_by(each => each.row.sources.terms.size) else continue
    known = findings.find(:triangle(tie.corner.triangle())) else panic("a corner has no triangle")
    cited = findings.add_row(tie.row)
    findings.add(:triangle(triangle), :not_flat, [cited, known])
  }
}

// A row that has just one angle besides this corner of a known triangle.
data Tie { row: Row, corner: Angle }

// Finds a tie that keeps the angle from 0° and 180°. `corners` are grouped by their dependence.
fn bent_tie(
  system: System,
  angle: Angle,
  corners: Map<Sum<Angle>, List<Angle>>,
  ranges: Ranges,
) -> Tie? {
  if system.value_of(angle) is not none { return none }

  // A corner at the same point makes for the plainest argument.
  alike = try corners.get(system.dependence(angle))
  for corner in alike.sorted_by(each => each.vertex != angle.vertex) {
    row = system.tie(angle, corner)
    if [0, 180].all(degrees => ranges.rule_out(row.equation.with_value(angle, degrees))) {
      return Tie { row, corner }
    }
  }

  none
}

// Returns the row that gives the angle a value, if that's neither 0° nor 180°.
pub fn bent_value(system: System, angle: Angle) -> Row? {
  row = try system.value_of(angle)
  value = row.value()
  if value.equals(0) or value.equals(180) { none } else { row }
}

// A triangle's angles are neither 0° nor 180°.
pub fn known_ranges(findings: Argument) -> Ranges {
  var corners = Set<Angle>()
  for step in findings.steps {
    if step.statement is :triangle(triangle) { corners.extend(triangle.angles()) }
  }

  Ranges { above_zero: corners, below_straight: corners }
}

// Adds the step that says the figure is impossible, given a row that the known ranges rule out.
pub fn refute_by_range(edit findings: Argument, row: Row) {
  cites = [findings.add_row(row)] + needed_to_rule_out(findings, row.equation, Ranges {})
  findings.add(:impossible, :out_of_range, cites)
}

// Returns the triangle, if any, that it takes beside these ranges to rule the equation out. One is
// enough, since such an equation needs every angle at the very end of its range.
pub fn needed_to_rule_out(findings: Argument, equation: Equation, ranges: Ranges) -> List<Int> {
  if ranges.rule_out(equation) { return [] }
  known = equation.angles.keys().filter_map(angle => findings.find(:triangle(angle.triangle())))
  [known.min() else panic("nothing rules the equation out")]
}
