// Checks the steps about the points on a circle.
import /src/geometry { Figure, entails }
import /src/shapes { Angle, Circle, Point, Rays, Segment }
import /src/statement { Statement }
import ./lines { has_between }
import ./orders { shows_inside, shows_outside }
import ./reading { names_in, says }

// Returns true if all three are on the circle, and its list leads from `a` to `b` before `c`.
pub fn is_in_order(circle: Circle, a: Point, b: Point, c: Point) -> Bool {
  points = circle.points
  (some(i), some(j), some(k)) = (points.find(a), points.find(b), points.find(c)) else return false
  i < j < k or j < k < i or k < i < j
}

// Returns true if they're three different points on the circle.
pub fn has_three(circle: Circle, a: Point, b: Point, c: Point) -> Bool {
  is_in_order(circle, a, b, c) or is_in_order(circle, a, c, b)
}

// Returns true if the way round from `start` meets the ends in turn. `is_forward` is the list's
// way.
pub fn go_one_way(circle: Circle, start: Point, ends: [Point], is_forward: Bool) -> Bool {
  ends.size >= 2 and every at in 1..ends.size {
    has_three(circle, start, ends[at - 1], ends[at])
      and is_in_order(circle, start, ends[at - 1], ends[at]) == is_forward
  }
}

pub fn is_inscribed_triangle(stated: Statement, cited: [Statement]) -> Bool {
  claim if result { entails(cited, stated) }

  (:triangle(triangle), [:circle(circle)]) = (stated, cited) else return false
  has_three(circle, triangle.a, triangle.b, triangle.c)
}

pub fn is_order_of_chords(stated: Statement, cited: [Statement]) -> Bool {
  claim if result { entails(cited, stated) }

  (:fan(rays), [:circle(circle)]) = (stated, cited) else return false
  go_one_way(circle, rays.vertex, rays.ends, is_forward: true)
}

pub fn is_equal_radii(stated: Statement, cited: [Statement]) -> Bool {
  claim if result { entails(cited, stated) }

  (:equal_sides(one, other), [:circle(circle)]) = (stated, cited) else return false
  is_radius(circle, one) and is_radius(circle, other)
}

fn is_radius(circle: Circle, segment: Segment) -> Bool {
  (circle.center == segment.first and circle.points.has(segment.last))
    or (circle.center == segment.last and circle.points.has(segment.first))
}

pub fn is_same_segment(stated: Statement, cited: [Statement]) -> Bool {
  claim if result { entails(cited, stated) }

  ([:circle(circle)], [(a, c, b), _, (_, d, _), _]) = (cited, names_in(stated)) else return false
  has_three(circle, a, b, c)
    and has_three(circle, a, b, d)
    and is_in_order(circle, a, b, c) == is_in_order(circle, a, b, d)
    and says(stated, [(a, c, b)], [(a, d, b)])
}

pub fn is_cyclic_quadrilateral(stated: Statement, cited: [Statement]) -> Bool {
  claim if result { entails(cited, stated) }

  ([:circle(circle)], [(a, c, b), _, (_, d, _), _]) = (cited, names_in(stated)) else return false
  has_three(circle, a, b, c)
    and has_three(circle, a, b, d)
    and is_in_order(circle, a, b, c) != is_in_order(circle, a, b, d)
    and says(stated, [(a, c, b), (a, d, b)], [], 180)
}

pub fn is_semicircle(stated: Statement, cited: [Statement]) -> Bool {
  claim if result { entails(cited, stated) }

  ([:circle(circle), line], [(a, c, b), _]) = (cited, names_in(stated)) else return false
  center = circle.center else return false
  has_three(circle, a, b, c)
    and has_between(line, a, center, b)
    and says(stated, [(a, c, b)], [], 90)
}

// After the circle, the step cites the order of the radii or the inscribed angle's value.
pub fn is_angle_at_center(stated: Statement, cited: [Statement]) -> Bool {
  claim if result { entails(cited, stated) }

  [:circle(circle), ..] = cited else return false
  center = circle.center else return false
  for (a, c, b) in names_in(stated) {
    if not has_three(circle, a, b, c) { continue }

    size = compare_to_right_angle(cited[1..], Angle(a, c, b))
    if says(stated, [(a, center, b)], [(a, c, b), (a, c, b)]) {
      return size is some(-1 | 0) or shows_outside(cited[1..], a, center, b, c)
    }

    if says(stated, [(a, center, b), (a, c, b), (a, c, b)], [], 360) {
      return size is some(0 | 1) or shows_inside(cited[1..], a, center, b, c)
    }
  }

  false
}

// Returns -1, 0 or 1 if the one cited step makes the angle acute, right or obtuse.
fn compare_to_right_angle(cited: [Statement], angle: Angle) -> Int? {
  claim if result is some(sign) {
    every figure: Figure {
      if figure.fits(cited) { (figure.size_of(angle) - figure.degrees(90)).sign() == sign }
    }
  }

  [:equation(known)] = cited else return none
  [term] = known.angles.terms else return none
  if term.key != angle or term.factor.is_zero() { return none }
  excess = known.degrees.sub(term.factor.mul_int(90)).sign()
  if term.factor.negative { -excess } else { excess }
}
