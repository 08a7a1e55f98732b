// The rules about the points on a circle.
import /src/argument { Argument }
import /src/elimination { System }
import /src/equation { Equation }
import /src/shapes { Angle, Circle, Point, Rays, Segment, Triangle, triples }
import ./lines { known_lines, straight_angles }
import ./orders { add_wedges, cite }

// A circle, and the position of the fact that gives it. No other finding is a circle.
pub data KnownCircle { position: Int, circle: Circle }

pub fn known_circles(findings: Argument) -> List<KnownCircle> {
  var circles = List<KnownCircle>()
  for position, step in findings.steps {
    if step.statement is :circle(circle) { circles.push(KnownCircle { position, circle }) }
  }

  circles
}

// The circle's other points, in the order that they're met on the way round from `start`.
pub fn points_after(circle: Circle, start: Point) -> List<Point> {
  at = circle.points.find(start) else panic("the point isn't on the circle")
  circle.points[at + 1..] + circle.points[..at]
}

// Adds what follows from each circle alone.
pub fn add_consequences(edit findings: Argument) {
  for known in known_circles(findings) {
    (circle, cites) = (known.circle, [known.position])
    for (a, b, c) in triples(circle.points) {
      findings.add(:triangle(Triangle(a, b, c)), :inscribed_triangle, cites)
    }

    for vertex in circle.points {
      chords = Rays { vertex, ends: points_after(circle, vertex) }
      if chords.ends.size >= 3 { findings.add(:fan(chords), :order_of_chords, cites) }
      add_quadrilaterals(edit findings, chords, known.position)
    }

    center = circle.center else continue
    for at, b in circle.points {
      for a in circle.points[..at] {
        findings.add(:equal_sides(Segment(center, a), Segment(center, b)), :equal_radii, cites)
      }
    }
  }
}

// Each quadrilateral ABCD comes up once from each corner, so only the side AB and the corner A are
// looked at.
fn add_quadrilaterals(edit findings: Argument, chords: Rays, circle: Int) {
  a = chords.vertex
  for (b, c, d) in triples(chords.ends) {
    findings.add_equation(Equation([Angle(a, c, b)], [Angle(a, d, b)]), :same_segment, [circle])
    opposite = Equation([Angle(d, a, b), Angle(b, c, d)], [], 180)
    findings.add_equation(opposite, :cyclic_quadrilateral, [circle])
  }
}

fn inscribed_angles(circle: Circle) -> List<Angle> {
  triples(circle.points).flat_map(((a, b, c)) => copy Triangle(a, b, c).angles()[..])
}

pub fn add_semicircles(edit findings: Argument) {
  for known in known_circles(findings) {
    center = known.circle.center else continue
    line_of = straight_angles(known_lines(findings))
    for inscribed in inscribed_angles(known.circle) {
      diameter = line_of.get(Angle(inscribed.first, center, inscribed.last)) else continue
      findings.add_equation(Equation([inscribed], [], 90), :semicircle, [known.position, diameter])
    }
  }
}

// Which arc of its chord the vertex of an inscribed angle is on. A diameter's arcs count as either.
type Arc = longer | shorter

// The angle at the center depends on the arc, which the circle's list doesn't give. It's shown by
// the order of the radii, or by the inscribed angle's value.
pub fn discover(edit findings: Argument, system: System) {
  for known in known_circles(findings) {
    center = known.circle.center else continue
    for wedge in add_wedges(edit findings, system, center, known.circle.points) {
      cites = [known.position] + cite(edit findings, wedge.evidence)
      for (arc, vertices) in [(Arc.longer, wedge.beyond), (Arc.shorter, wedge.inside)] {
        for vertex in vertices {
          found = at_center(center, Angle(wedge.from, vertex, wedge.to), arc)
          findings.add(:equation(found), :angle_at_center, cites)
        }
      }
    }

    for inscribed in inscribed_angles(known.circle) {
      row = system.value_of(inscribed) else continue
      found = at_center(center, inscribed, if row.value().exceeds(90) { :shorter } else { :longer })
      cites = [known.position, findings.add_row(row)]
      findings.add(:equation(found), :angle_at_center, cites)
    }
  }
}

// This is added as it's written, with the angle at the center on the left.
fn at_center(center: Point, inscribed: Angle, arc: Arc) -> Equation {
  central = Angle(inscribed.first, center, inscribed.last)
  match arc {
    :longer => Equation([central], [inscribed, inscribed])
    :shorter => Equation([central, inscribed, inscribed], [], 360)
  }
}
