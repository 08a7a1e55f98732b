// Checks the steps about tangents.
import /src/geometry { entails }
import /src/shapes { Circle, Segment, Tangent }
import /src/statement { Statement }
import ./reading { says }

fn touches(tangent: Tangent, circle: Circle) -> Bool {
  tangent.circle == circle and circle.points.has(tangent.at)
}

pub fn is_tangent_meets_radius(stated: Statement, cited: [Statement]) -> Bool {
  claim if result { entails(cited, stated) }

  [:circle(circle), :tangent(tangent)] = cited else return false
  center = circle.center else return false
  touches(tangent, circle) and says(stated, [(tangent.from, tangent.at, center)], [], 90)
}

pub fn is_two_tangents(stated: Statement, cited: [Statement]) -> Bool {
  claim if result { entails(cited, stated) }

  [:circle(circle), :tangent(one), :tangent(other)] = cited else return false
  (from, a, b) = (one.from, one.at, other.at)
  if not touches(one, circle) or not touches(other, circle) or other.from != from or a == b {
    return false
  }

  if stated is :equal_sides(left, right) {
    return left == Segment(from, a) and right == Segment(from, b)
  }

  center = circle.center else return false
  says(stated, [(a, from, b)], [(a, from, center), (a, from, center)])
    or says(stated, [(a, from, b)], [(b, from, center), (b, from, center)])
    or says(stated, [(a, center, b)], [(a, center, from), (a, center, from)])
    or says(stated, [(a, center, b)], [(b, center, from), (b, center, from)])
}
