// The rules about the points on a circle.
import /src/argument { Argument }
import /src/shapes { Circle, Point, Rays, Segment, Triangle, triples }

// A circle, and the position of the fact that gives it. No other finding is a circle.
pub data KnownCircle { position: Int, circle: Circle }

pub fn known_circles(findings: Argument) -> List<KnownCircle> {
  var circles = List<KnownCircle>()
  for position, step in findings.steps {
    if step.statement is :circle(circle) { circles.push(KnownCircle { position, circle }) }
  }

  circles
}

// The circle's other points, in the order that they're met on the way round from `start`.
pub fn points_after(circle: Circle, start: Point) -> List<Point> {
  at = circle.points.find(start) else panic("the point isn't on the circle")
  circle.points[at + 1..] + circle.points[..at]
}

// Adds what follows from each circle alone.
pub fn add_consequences(edit findings: Argument) {
  for known in known_circles(findings) {
    (circle, cites) = (known.circle, [known.position])
    for (a, b, c) in triples(circle.points) {
      findings.add(:triangle(Triangle(a, b, c)), :inscribed_triangle, cites)
    }

    for vertex in circle.points {
      chords = Rays { vertex, ends: points_after(circle, vertex) }
      if chords.ends.size >= 3 { findings.add(:fan(chords), :order_of_chords, cites) }
    }

    center = circle.center else continue
    for at, b in circle.points {
      for a in circle.points[..at] {
        findings.add(:equal_sides(Segment(center, a), Segment(center, b)), :equal_radii, cites)
      }
    }
  }
}
