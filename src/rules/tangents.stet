// The rules about tangents.
import /src/argument { Argument }
import /src/equation { Equation }
import /src/shapes { Angle, Point, Segment, Tangent }

// A tangent, and the positions of the findings that give it and its circle.
data KnownTangent { position: Int, circle_position: Int, tangent: Tangent }

// A tangent says nothing while its circle is set aside, in the search for a conflict.
fn known_tangents(findings: Argument) -> List<KnownTangent> {
  var tangents = List<KnownTangent>()
  for position, step in findings.steps {
    :tangent(tangent) = step.statement else continue
    circle_position = findings.find(:circle(tangent.circle)) else continue
    tangents.push(KnownTangent { position, circle_position, tangent })
  }

  tangents
}

pub fn add_equations(edit findings: Argument) {
  tangents = known_tangents(findings)
  for at, known in tangents {
    tangent = known.tangent
    if tangent.circle.center is some(center) {
      right_angle = Equation([Angle(tangent.from, tangent.at, center)], [], 90)
      findings.add_equation(right_angle, :tangent_meets_radius, [
        known.circle_position,
        known.position,
      ])
    }

    for earlier in tangents[..at] {
      if earlier.tangent.from == tangent.from and earlier.tangent.circle == tangent.circle {
        cites = [known.circle_position, earlier.position, known.position]
        add_two_tangents(edit findings, earlier.tangent, tangent.at, cites)
      }
    }
  }
}

// The second tangent starts where `first` does, and touches its circle at `b`.
fn add_two_tangents(edit findings: Argument, first: Tangent, b: Point, cites: [Int]) {
  (from, a) = (first.from, first.at)
  findings.add(:equal_sides(Segment(from, a), Segment(from, b)), :two_tangents, cites)

  center = first.circle.center else return
  for (vertex, opposite) in [(from, center), (center, from)] {
    for end in [a, b] {
      half = Angle(end, vertex, opposite)
      findings.add(:equation(Equation([Angle(a, vertex, b)], [half, half])), :two_tangents, cites)
    }
  }
}
