// Checks the steps about the points on a circle.
import /src/geometry { entails }
import /src/shapes { Circle, Point, Rays, Segment }
import /src/statement { Statement }
import ./lines { has_between }
import ./reading { names_in, says }

// Returns true if all three are on the circle, and its list leads from `a` to `b` before `c`.
pub fn is_in_order(circle: Circle, a: Point, b: Point, c: Point) -> Bool {
  points = circle.points
  (some(i), some(j), some(k)) = (points.find(a), points.find(b), points.find(c)) else return false
  i < j < k or j < k < i or k < i < j
}

// Returns true if they're three different points on the circle.
pub fn has_three(circle: Circle, a: Point, b: Point, c: Point) -> Bool {
  is_in_order(circle, a, b, c) or is_in_order(circle, a, c, b)
}

pub fn is_inscribed_triangle(stated: Statement, cited: [Statement]) -> Bool {
  claim if result { entails(cited, stated) }

  (:triangle(triangle), [:circle(circle)]) = (stated, cited) else return false
  has_three(circle, triangle.a, triangle.b, triangle.c)
}

pub fn is_order_of_chords(stated: Statement, cited: [Statement]) -> Bool {
  claim if result { entails(cited, stated) }

  (:fan(rays), [:circle(circle)]) = (stated, cited) else return false
  ends = rays.ends
  ends.size >= 2
    and every at in 1..ends.size { is_in_order(circle, rays.vertex, ends[at - 1], ends[at]) }
}

pub fn is_equal_radii(stated: Statement, cited: [Statement]) -> Bool {
  claim if result { entails(cited, stated) }

  (:equal_sides(one, other), [:circle(circle)]) = (stated, cited) else return false
  is_radius(circle, one) and is_radius(circle, other)
}

fn is_radius(circle: Circle, segment: Segment) -> Bool {
  (circle.center == segment.first and circle.points.has(segment.last))
    or (circle.center == segment.last and circle.points.has(segment.first))
}

pub fn is_same_segment(stated: Statement, cited: [Statement]) -> Bool {
  claim if result { entails(cited, stated) }

  ([:circle(circle)], [(a, c, b), _, (_, d, _), _]) = (cited, names_in(stated)) else return false
  has_three(circle, a, b, c)
    and has_three(circle, a, b, d)
    and is_in_order(circle, a, b, c) == is_in_order(circle, a, b, d)
    and says(stated, [(a, c, b)], [(a, d, b)])
}

pub fn is_cyclic_quadrilateral(stated: Statement, cited: [Statement]) -> Bool {
  claim if result { entails(cited, stated) }

  ([:circle(circle)], [(a, c, b), _, (_, d, _), _]) = (cited, names_in(stated)) else return false
  has_three(circle, a, b, c)
    and has_three(circle, a, b, d)
    and is_in_order(circle, a, b, c) != is_in_order(circle, a, b, d)
    and says(stated, [(a, c, b), (a, d, b)], [], 180)
}

pub fn is_semicircle(stated: Statement, cited: [Statement]) -> Bool {
  claim if result { entails(cited, stated) }

  ([:circle(circle), line], [(a, c, b), _]) = (cited, names_in(stated)) else return false
  center = circle.center else return false
  has_three(circle, a, b, c)
    and has_between(line, a, center, b)
    and says(stated, [(a, c, b)], [], 90)
}
