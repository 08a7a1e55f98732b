// Checks the steps about the points on a circle.
import /src/geometry { Figure, entails }
import /src/shapes { Angle, Circle, Point, Rays, Segment }
import /src/statement { Statement }
import ./arcs { are_met_in_turn, are_on_circle, come_in_order }
import ./lines { has_between }
import ./orders { shows_inside, shows_outside }
import ./reading { names_in, says }
import ./theorems
import ./turns

// Returns true if the circle's list leads from `a` to `b` before `c`, false if it leads to `c`
// first, and none unless they're three different points on it.
pub fn runs_forward(circle: Circle, a: Point, b: Point, c: Point) -> Bool? {
  claim if result is some(is_forward) {
    a != b and b != c and a != c and every figure: Figure, is_clockwise: Bool {
      if figure.is_plane() and figure.is_round(circle, is_clockwise) {
        come_in_order(figure, figure.center_of(circle), a, b, c, is_clockwise == is_forward)
      }
    }
  }

  points = circle.points
  (i, j, k) = (try points.find(a), try points.find(b), try points.find(c))
  if i == j or j == k or i == k { return none }
  i < j < k or j < k < i or k < i < j
}

pub fn has_three(circle: Circle, a: Point, b: Point, c: Point) -> Bool {
  claim if result {
    every figure: Figure {
      if figure.is_plane() and figure.satisfies(:circle(circle)) {
        are_on_circle(figure, figure.center_of(circle), a, b, c)
      }
    }
  }

  runs_forward(circle, a, b, c) is not none
}

// Returns true if the way round from the vertex meets the ends in turn, from position `first` on.
pub fn go_one_way(circle: Circle, rays: Rays, first: Size, is_forward: Bool) -> Bool {
  claim if result {
    rays.ends.size >= first + 2 and every figure: Figure, is_clockwise: Bool {
      if figure.is_plane() and figure.is_round(circle, is_clockwise) {
        are_met_in_turn(
          figure,
          figure.center_of(circle),
          rays.vertex,
          rays.ends,
          first,
          is_clockwise == is_forward,
        )
      }
    }
  }

  ends = rays.ends
  for at in first + 1..ends.size {
    invariant every figure: Figure, is_clockwise: Bool, done: Int {
      if figure.is_plane() and figure.is_round(circle, is_clockwise) and first < done < at {
        come_in_order(
          figure,
          figure.center_of(circle),
          rays.vertex,
          ends[done - 1],
          ends[done],
          is_clockwise == is_forward,
        )
      }
    }

    if runs_forward(circle, rays.vertex, ends[at - 1], ends[at]) != is_forward { return false }
  }

  ends.size >= first + 2
}

pub fn is_inscribed_triangle(stated: Statement, cited: [Statement]) -> Bool {
  claim if result { entails(cited, stated) }

  (:triangle(triangle), [:circle(circle)]) = (stated, cited) else return false
  if not has_three(circle, triangle.a, triangle.b, triangle.c) { return false }
  prove every figure: Figure {
    if figure.fits(cited) { figure.satisfies(stated) }
  } by {
    arcs.at_center(figure, figure.center_of(circle), triangle.a, triangle.c, triangle.b)
  }

  true
}

pub fn is_order_of_chords(stated: Statement, cited: [Statement]) -> Bool {
  claim if result { entails(cited, stated) }

  (:fan(rays), [:circle(circle)]) = (stated, cited) else return false
  if not go_one_way(circle, rays, first: 0, is_forward: true) { return false }
  prove every figure: Figure {
    if figure.fits(cited) { figure.satisfies(stated) }
  } by {
    (center, last) = (figure.center_of(circle), rays.ends.size - 1)
    is_clockwise = figure.is_round(circle, true)
    arcs.swept_by_chords(figure, center, rays.vertex, rays.ends, 0, last, is_clockwise)
  }

  true
}

pub fn is_equal_radii(stated: Statement, cited: [Statement]) -> Bool {
  claim if result { entails(cited, stated) }

  (:equal_sides(one, other), [:circle(circle)]) = (stated, cited) else return false
  is_radius(circle, one) and is_radius(circle, other)
}

fn is_radius(circle: Circle, segment: Segment) -> Bool {
  (circle.center == segment.first and circle.points.has(segment.last))
    or (circle.center == segment.last and circle.points.has(segment.first))
}

// Says whether `c` and `d` are on one side of the chord from `a` to `b`, if all are on the circle.
fn are_on_one_side(circle: Circle, a: Point, b: Point, c: Point, d: Point) -> Bool? {
  claim if result is some(is_one_side) {
    every figure: Figure {
      (at_c, at_d) = (figure.angle(a, c, b), figure.angle(a, d, b))
      if figure.is_plane() and figure.satisfies(:circle(circle)) {
        if is_one_side { at_c == at_d } else { at_c + at_d == figure.degrees(180) }
      }
    }
  }

  (to_c, to_d) = (try runs_forward(circle, a, b, c), try runs_forward(circle, a, b, d))
  prove every figure: Figure {
    (at_c, at_d) = (figure.angle(a, c, b), figure.angle(a, d, b))
    if figure.is_plane() and figure.satisfies(:circle(circle)) {
      if to_c == to_d { at_c == at_d } else { at_c + at_d == figure.degrees(180) }
    }
  } by {
    if figure.is_plane() and figure.satisfies(:circle(circle)) {
      is_clockwise = figure.is_round(circle, true)
      arcs.inscribed(figure, figure.center_of(circle), a, b, c, is_clockwise == to_c)
      arcs.inscribed(figure, figure.center_of(circle), a, b, d, is_clockwise == to_d)
    }
  }

  to_c == to_d
}

pub fn is_same_segment(stated: Statement, cited: [Statement]) -> Bool {
  claim if result { entails(cited, stated) }

  ([:circle(circle)], [(a, c, b), _, (_, d, _), _]) = (cited, names_in(stated)) else return false
  are_on_one_side(circle, a, b, c, d) == true and says(stated, [(a, c, b)], [(a, d, b)])
}

pub fn is_cyclic_quadrilateral(stated: Statement, cited: [Statement]) -> Bool {
  claim if result { entails(cited, stated) }

  ([:circle(circle)], [(a, c, b), _, (_, d, _), _]) = (cited, names_in(stated)) else return false
  are_on_one_side(circle, a, b, c, d) == false and says(stated, [(a, c, b), (a, d, b)], [], 180)
}

pub fn is_semicircle(stated: Statement, cited: [Statement]) -> Bool {
  claim if result { entails(cited, stated) }

  ([:circle(circle), line], [(a, c, b), _]) = (cited, names_in(stated)) else return false
  center = circle.center else return false
  if not has_three(circle, a, b, c) or not has_between(line, a, center, b) { return false }

  proof theorems.flat_angle(a, center, b)
  prove every figure: Figure {
    if figure.fits(cited) { figure.angle(a, c, b) == figure.degrees(90) }
  } by {
    arcs.at_center(figure, center, a, b, c)
  }

  says(stated, [(a, c, b)], [], 90)
}

// After the circle, the step cites the order of the radii or the inscribed angle's value.
pub fn is_angle_at_center(stated: Statement, cited: [Statement]) -> Bool {
  claim if result { entails(cited, stated) }

  [:circle(circle), ..] = cited else return false
  center = circle.center else return false
  for (a, c, b) in names_in(stated) {
    if says(stated, [(a, center, b)], [(a, c, b), (a, c, b)]) {
      return shows_arc(circle, cited[1..], a, b, c, is_longer: true)
    }

    if says(stated, [(a, center, b), (a, c, b), (a, c, b)], [], 360) {
      return shows_arc(circle, cited[1..], a, b, c, is_longer: false)
    }
  }

  false
}

// Returns true if the steps put `c` on the longer arc from `a` to `b`, or else on the shorter.
fn shows_arc(
  circle: Circle,
  cited: [Statement],
  a: Point,
  b: Point,
  c: Point,
  is_longer: Bool,
) -> Bool {
  claim every figure: Figure {
    if result and figure.fits(cited) and figure.satisfies(:circle(circle)) {
      figure.angle(a, figure.center_of(circle), b)
        == if is_longer {
          2 * figure.angle(a, c, b)
        } else {
          figure.degrees(360) - 2 * figure.angle(a, c, b)
        }
    }
  } by {
    arcs.at_center(figure, figure.center_of(circle), a, b, c)
  }

  center = circle.center else return false
  if not has_three(circle, a, b, c) { return false }
  if compare_to_right_angle(cited, a, c, b) is some(sign) {
    return if is_longer { sign <= 0 } else { sign >= 0 }
  }

  if is_longer {
    shows_outside(cited, a, center, b, c)
  } else {
    shows_inside(cited, a, center, b, c)
  }
}

// Returns -1, 0 or 1 if the one cited step makes the angle acute, right or obtuse.
fn compare_to_right_angle(cited: [Statement], a: Point, vertex: Point, b: Point) -> Int? {
  require a != vertex, b != vertex, a != b
  claim if result is some(sign) {
    every figure: Figure {
      if figure.fits(cited) {
        (figure.angle(a, vertex, b) - figure.degrees(90)).sign() == sign
      }
    }
  }

  [:equation(known)] = cited else return none
  [term] = known.angles.terms else return none
  if term.key != Angle(a, vertex, b) or term.factor.is_zero() { return none }

  excess = known.degrees.sub(term.factor.mul_int(90)).sign()
  sign = if term.factor.negative { -excess } else { excess }
  prove every figure: Figure {
    if figure.fits(cited) {
      (figure.angle(a, vertex, b) - figure.degrees(90)).sign() == sign
    }
  } by {
    theorems.measured(figure, term.key)
    sign_of_excess(
      term.factor.value(),
      known.degrees.value(),
      figure.size_of(term.key),
      figure.measure.degree,
    )
  }

  sign
}

proof fn sign_of_excess(factor: Int, degrees: Int, size: Int, degree: Int) {
  spec excess = (degrees - 90 * factor).sign()

  require factor != 0, degree > 0, factor * size == degrees * degree

  claim (size - 90 * degree).sign() == if factor < 0 { -excess } else { excess }
}
