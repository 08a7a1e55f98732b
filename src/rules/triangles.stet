// The rules about one triangle.
import /src/argument { Argument }
import /src/elimination { Row, System }
import /src/equation { Equation }
import /src/shapes { Angle, Triangle }

// A flat triangle's angles are 0°, 0° and 180°, so this needs no fact to rest on.
pub fn add_angle_sums(edit findings: Argument, triangles: [Triangle]) {
  for triangle in triangles {
    findings.add_equation(Equation(triangle.angles(), [], 180), :angle_sum(triangle), [])
  }
}

// Three points that weren't listed as a triangle are one if an angle is neither 0° nor 180°.
pub fn discover(edit findings: Argument, system: System, triangles: [Triangle]) {
  for triangle in triangles {
    if findings.find(:triangle(triangle)) is not none { continue }
    evidence = triangle.angles().filter_map(angle => bent_value(system, angle))
    simplest = evidence.min_by(row => row.sources.terms.size) else continue
    cited = findings.add_row(simplest)
    findings.add(:triangle(triangle), :not_flat, [cited])
  }
}

// Returns the row that gives the angle a value, if that's neither 0° nor 180°.
fn bent_value(system: System, angle: Angle) -> Row? {
  row = try system.value_of(angle)
  is_flat =
    [0, 180].any(degrees => row.equation.in_lowest_terms() == Equation([angle], [], degrees))
  if is_flat { none } else { row }
}
