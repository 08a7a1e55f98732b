// The rules about an angle of 0°, whose arms are one ray. It doesn't say which end is nearer.
import /src/argument { Argument }
import /src/drawing { Drawing }
import /src/elimination { System }
import /src/shapes { Angle, Arrow }
import ./lines { add_two_names, known_lines, straight_angles }

// An angle of 0°, and the position of the finding that says so.
data Zero { angle: Angle, position: Int }

// The arms point the same way, their ends are joined, and an angle from their ray has two names.
pub fn discover(edit findings: Argument, edit drawing: Drawing, system: System) {
  zeros = find_off_lines(edit findings, system)
  for zero in zeros {
    (a, vertex, b) = (zero.angle.first, zero.angle.vertex, zero.angle.last)
    (one, other) = (Arrow { from: vertex, to: a }, Arrow { from: vertex, to: b })
    drawing.join_all([a, b])
    findings.add(:parallel(one, other), :same_ray, [zero.position])
  }

  for zero in zeros {
    tips = drawing.neighbors_of(zero.angle.vertex)
      .filter(tip => tip != zero.angle.first and tip != zero.angle.last)
    add_two_names(edit findings, zero.angle, tips, zero.position)
  }
}

// If an angle's points are on a known line, that line says all that its 0° would.
fn find_off_lines(edit findings: Argument, system: System) -> List<Zero> {
  straight = straight_angles(known_lines(findings))
  var zeros = List<Zero>()
  for (angle, row) in system.angles_of(0) {
    if angle.triangle().angles().any(corner => straight.has(corner)) { continue }
    zeros.push(Zero { angle, position: findings.add_row(row) })
  }

  zeros
}
