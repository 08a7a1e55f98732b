// The rules about the points on a circle.
import /src/argument { Argument }
import /src/equation { Equation }
import /src/shapes { Angle, Circle, Point, Rays, Segment, Triangle, triples }
import ./lines { known_lines, straight_angles }

// A circle, and the position of the fact that gives it. No other finding is a circle.
pub data KnownCircle { position: Int, circle: Circle }

pub fn known_circles(findings: Argument) -> List<KnownCircle> {
  var circles = List<KnownCircle>()
  for position, step in findings.steps {
    if step.statement is :circle(circle) { circles.push(KnownCircle { position, circle }) }
  }

  circles
}

// The circle's other points, in the order that they're met on the way round from `start`.
pub fn points_after(circle: Circle, start: Point) -> List<Point> {
  at = circle.points.find(start) else panic("the point isn't on the circle")
  circle.points[at + 1..] + circle.points[..at]
}

// Adds what follows from each circle alone.
pub fn add_consequences(edit findings: Argument) {
  for known in known_circles(findings) {
    (circle, cites) = (known.circle, [known.position])
    for (a, b, c) in triples(circle.points) {
      findings.add(:triangle(Triangle(a, b, c)), :inscribed_triangle, cites)
    }

    for vertex in circle.points {
      chords = Rays { vertex, ends: points_after(circle, vertex) }
      if chords.ends.size >= 3 { findings.add(:fan(chords), :order_of_chords, cites) }
      add_quadrilaterals(edit findings, chords, known.position)
    }

    center = circle.center else continue
    for at, b in circle.points {
      for a in circle.points[..at] {
        findings.add(:equal_sides(Segment(center, a), Segment(center, b)), :equal_radii, cites)
      }
    }
  }
}

// Each quadrilateral ABCD comes up once from each corner, so only the side AB and the corner A are
// looked at.
fn add_quadrilaterals(edit findings: Argument, chords: Rays, circle: Int) {
  a = chords.vertex
  for (b, c, d) in triples(chords.ends) {
    findings.add_equation(Equation([Angle(a, c, b)], [Angle(a, d, b)]), :same_segment, [circle])
    opposite = Equation([Angle(d, a, b), Angle(b, c, d)], [], 180)
    findings.add_equation(opposite, :cyclic_quadrilateral, [circle])
  }
}

pub fn add_semicircles(edit findings: Argument) {
  for known in known_circles(findings) {
    center = known.circle.center else continue
    line_of = straight_angles(known_lines(findings))
    for (a, b, c) in triples(known.circle.points) {
      for corner in Triangle(a, b, c).angles() {
        diameter = line_of.get(Angle(corner.first, center, corner.last)) else continue
        findings.add_equation(Equation([corner], [], 90), :semicircle, [known.position, diameter])
      }
    }
  }
}
