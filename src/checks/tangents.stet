// Checks the steps about tangents.
import /src/geometry { Figure, entails }
import /src/shapes { Angle, Circle, Point, Rays, Segment, Tangent, Triangle }
import /src/statement { Statement }
import ./arcs { come_in_order, has_radii, is_halved, sets_off_clockwise }
import ./circles { go_one_way, has_three, runs_forward }
import ./lines { has_between, says_zero }
import ./orders { is_inside, shows_inside, shows_outside }
import ./reading { names_in, says }
import ./theorems { is_bent }
import ./triangles { is_not_flat }
import ./turns

fn touches(tangent: Tangent, circle: Circle) -> Bool {
  tangent.circle == circle and circle.points.has(tangent.at)
}

pub fn is_tangent_meets_radius(stated: Statement, cited: [Statement]) -> Bool {
  claim if result { entails(cited, stated) }

  [:circle(circle), :tangent(tangent)] = cited else return false
  center = circle.center else return false
  touches(tangent, circle) and says(stated, [(tangent.from, tangent.at, center)], [], 90)
}

pub fn is_two_tangents(stated: Statement, cited: [Statement]) -> Bool {
  claim if result { entails(cited, stated) }

  [:circle(circle), :tangent(one), :tangent(other)] = cited else return false
  (from, a, b) = (one.from, one.at, other.at)
  if not touches(one, circle) or not touches(other, circle) or other.from != from or a == b {
    return false
  }

  prove every figure: Figure {
    if figure.fits(cited) {
      figure.length(from, a) == figure.length(from, b)
        and is_halved(figure, figure.center_of(circle), from, a, b)
    }
  } by {
    arcs.equal_tangents(figure, figure.center_of(circle), from, a, b)
    arcs.kite(figure, figure.center_of(circle), from, a, b)
  }

  if stated is :equal_sides(left, right) {
    return left == Segment(from, a) and right == Segment(from, b)
  }

  center = circle.center else return false
  says(stated, [(a, from, b)], [(a, from, center), (a, from, center)])
    or says(stated, [(a, from, b)], [(b, from, center), (b, from, center)])
    or says(stated, [(a, center, b)], [(a, center, from), (a, center, from)])
    or says(stated, [(a, center, b)], [(b, center, from), (b, center, from)])
}

// The last cited step puts the new point in line with two that the others put on the tangent.
pub fn is_along_tangent(stated: Statement, cited: [Statement]) -> Bool {
  claim if result { entails(cited, stated) }

  (:tangent(found), [:tangent(known), ..]) = (stated, cited) else return false
  second = match cited[1..] {
    [_] => known.at
    [:tangent(other), _] if other.at == known.at and other.circle == known.circle => other.from
    else => return false
  }

  if found.at != known.at
      or found.circle != known.circle
      or not shows_flat(cited[cited.size - 1], known.from, second, found.from) {
    return false
  }

  prove every figure: Figure {
    if figure.fits(cited) { figure.satisfies(stated) }
  } by {
    at_right_angles(
      figure,
      figure.center_of(known.circle),
      known.at,
      known.from,
      second,
      found.from,
    )
  }

  true
}

// The two bearings are along one line, either way.
spec fn is_along(figure: Figure, one: Int, other: Int) -> Bool {
  one == other or (one - other).abs() == figure.degrees(180)
}

proof fn along_one_line(figure: Figure, a: Point, b: Point, c: Point) {
  require figure.is_plane(), a != b, b != c, a != c
  claim is_bent(figure, a, b, c) != is_along(figure, figure.bearing(b, a), figure.bearing(b, c))
  claim is_bent(figure, a, b, c) != is_along(figure, figure.bearing(a, b), figure.bearing(a, c))
}

// If `t` and `u` are on the line through `a` at right angles to `o`, so is any `s` in line with
// them.
proof fn at_right_angles(figure: Figure, o: Point, a: Point, t: Point, u: Point, s: Point) {
  require figure.is_plane(), t != a, s != a, t != u, u != s, t != s, not is_bent(figure, t, u, s)
  require figure.angle(t, a, o) == figure.degrees(90)
  require u == a or figure.angle(u, a, o) == figure.degrees(90)
  claim figure.angle(s, a, o) == figure.degrees(90)

  along_one_line(figure, t, u, s)
  if u != a { along_one_line(figure, t, a, u) }

  along_one_line(figure, t, a, s)
}

fn shows_flat(statement: Statement, a: Point, b: Point, c: Point) -> Bool {
  claim if result { a != b and b != c and a != c }
  claim if result {
    every figure: Figure {
      if figure.is_plane() and figure.satisfies(statement) { not is_bent(figure, a, b, c) }
    }
  }

  if a == b or b == c or a == c { return false }
  has_between(statement, a, b, c)
    or has_between(statement, b, c, a)
    or has_between(statement, c, a, b)
    or says_zero(statement, a, b, c)
    or says_zero(statement, b, c, a)
    or says_zero(statement, c, a, b)
}

pub fn cuts_circle(cited: [Statement]) -> Bool {
  claim if result { entails(cited, :impossible) }

  [:circle(circle), :tangent(tangent)] = cited else return false
  if not touches(tangent, circle) or not circle.names(tangent.from) { return false }
  prove every figure: Figure { not figure.fits(cited) } by {
    if figure.fits(cited) and circle.center != tangent.from {
      arcs.tangent_to_chord(
        figure,
        figure.center_of(circle),
        tangent.from,
        tangent.at,
        tangent.from,
      )
    }
  }

  true
}

// The last cited step is the triangle that the two tangents make, or a value that makes them one.
pub fn are_two_tangent_lines(cited: [Statement]) -> Bool {
  claim if result { entails(cited, :impossible) }

  [:circle(circle), :tangent(one), :tangent(other), bent] = cited else return false
  (t, a, s) = (one.from, one.at, other.from)
  if not touches(one, circle) or not touches(other, circle) or other.at != a or s == t {
    return false
  }

  triangle = Triangle(t, a, s)
  if bent != :triangle(triangle) and not is_not_flat(:triangle(triangle), cited[3..]) {
    return false
  }

  prove every figure: Figure { not figure.fits(cited) } by {
    if figure.fits(cited) {
      theorems.corner_is_bent(figure, triangle, Angle(t, a, s))
      one_perpendicular(figure, figure.center_of(circle), a, t, s)
    }
  }

  true
}

proof fn one_perpendicular(figure: Figure, o: Point, a: Point, t: Point, s: Point) {
  require figure.is_plane()
  require figure.angle(t, a, o) == figure.degrees(90), figure.angle(s, a, o) == figure.degrees(90)
  claim not is_bent(figure, t, a, s) and not is_bent(figure, s, a, t)
}

pub fn are_three_tangents(cited: [Statement]) -> Bool {
  claim if result { entails(cited, :impossible) }

  [:circle(circle), :tangent(one), :tangent(two), :tangent(three)] = cited else return false
  (from, a, b, c) = (one.from, one.at, two.at, three.at)
  if one.circle != circle or two.circle != circle or three.circle != circle { return false }
  if two.from != from or three.from != from or not has_three(circle, a, b, c) { return false }

  // There are only two ways round.
  prove every figure: Figure { not figure.fits(cited) } by {
    if figure.fits(cited) {
      arcs.opposite_ways(figure, figure.center_of(circle), from, a, b)
      arcs.opposite_ways(figure, figure.center_of(circle), from, a, c)
      arcs.opposite_ways(figure, figure.center_of(circle), from, b, c)
    }
  }

  true
}

// All the chords are on one side of a tangent. So if the chord to `far` isn't between the tangent's
// ray and the chord to `near`, it comes after both.
fn shows_order(cited: [Statement], tangent: Tangent, near: Point, far: Point) -> Bool {
  claim every figure: Figure {
    if result
        and figure.fits(cited)
        and figure.satisfies(:circle(tangent.circle))
        and figure.satisfies(:tangent(tangent)) {
      (center, from, at) = (figure.center_of(tangent.circle), tangent.from, tangent.at)
      figure.angle(from, at, near) == figure.angle(at, far, near)
        and come_in_order(
          figure,
          center,
          at,
          near,
          far,
          sets_off_clockwise(figure, center, from, at),
        )
    }
  } by {
    arcs.alternate_segment(
      figure,
      figure.center_of(tangent.circle),
      tangent.from,
      tangent.at,
      near,
      far,
    )
  }

  has_three(tangent.circle, tangent.at, near, far)
    and shows_outside(cited, tangent.from, tangent.at, near, far)
}

pub fn runs_between_chords(cited: [Statement]) -> Bool {
  claim if result { entails(cited, :impossible) }

  [:circle(circle), :tangent(tangent), _, ..] = cited else return false
  if tangent.circle != circle { return false }
  for b in circle.points {
    for c in circle.points {
      if shows_between(cited[2..], tangent, b, c) or shows_both_sides(cited[2..], tangent, b, c) {
        return true
      }
    }
  }

  false
}

// No figure has both this tangent and these steps.
spec fn rule_out(cited: [Statement], tangent: Tangent) -> Bool {
  every figure: Figure {
    not (figure.fits(cited)
      and figure.satisfies(:circle(tangent.circle))
      and figure.satisfies(:tangent(tangent)))
  }
}

fn shows_between(cited: [Statement], tangent: Tangent, b: Point, c: Point) -> Bool {
  claim if result { rule_out(cited, tangent) }

  (circle, from, at) = (tangent.circle, tangent.from, tangent.at)
  if not has_three(circle, at, b, c) or not shows_inside(cited, b, at, c, from) { return false }
  prove every figure: Figure {
    if figure.is_plane()
        and figure.satisfies(:circle(circle))
        and figure.satisfies(:tangent(tangent)) {
      not is_inside(figure, b, at, c, from)
    }
  } by {
    arcs.chords_on_one_side(figure, figure.center_of(circle), from, at, b, c)
  }

  true
}

// Returns true if a cited `around` leads from the tangent to `b` first one way, and to `c` first
// the other way. After it come the equation that each way needs, if any, to be within 180°.
fn shows_both_sides(cited: [Statement], tangent: Tangent, b: Point, c: Point) -> Bool {
  claim if result { rule_out(cited, tangent) }

  [:around(_), ..] = cited else return false
  for split in 1..=cited.size {
    if shows_order(cited[..split], tangent, b, c)
        and shows_order(cited[..1] + cited[split..], tangent, c, b) {
      return true
    }
  }

  false
}

pub fn is_alternate_segment(stated: Statement, cited: [Statement]) -> Bool {
  claim if result { entails(cited, stated) }

  [:circle(circle), :tangent(tangent), ..] = cited else return false
  for (at, far, near) in names_in(stated) {
    if at == tangent.at and says(stated, [(tangent.from, at, near)], [(at, far, near)]) {
      return tangent.circle == circle and shows_order(cited[2..], tangent, near, far)
    }
  }

  false
}

pub fn is_tangent_before_chords(stated: Statement, cited: [Statement]) -> Bool {
  claim if result { entails(cited, stated) }

  (:fan(rays), [:circle(circle), :tangent(tangent), ..]) = (stated, cited) else return false
  if tangent.circle != circle or rays.vertex != tangent.at or rays.ends.first() != tangent.from {
    return false
  }

  for near in rays.ends {
    for far in rays.ends {
      if goes_on_from(cited[2..], tangent, near, far, rays) { return true }
    }
  }

  false
}

// Returns true if the steps give the tangent an order with these two chords, and the rays after the
// tangent's go the same way round.
fn goes_on_from(cited: [Statement], tangent: Tangent, near: Point, far: Point, rays: Rays) -> Bool {
  require rays.vertex == tangent.at, rays.ends.first() == tangent.from
  claim if result {
    every figure: Figure {
      if figure.fits(cited)
          and figure.satisfies(:circle(tangent.circle))
          and figure.satisfies(:tangent(tangent)) {
        figure.satisfies(:fan(rays))
      }
    }
  }

  (circle, from, at, ends) = (tangent.circle, tangent.from, tangent.at, rays.ends)
  is_forward = runs_forward(circle, at, near, far) else return false
  if not shows_order(cited, tangent, near, far) or not go_one_way(circle, rays, 1, is_forward) {
    return false
  }

  prove every figure: Figure {
    if figure.fits(cited)
        and figure.satisfies(:circle(circle))
        and figure.satisfies(:tangent(tangent)) {
      figure.satisfies(:fan(rays))
    }
  } by {
    (center, last) = (figure.center_of(circle), ends.size - 1)
    is_clockwise = sets_off_clockwise(figure, center, from, at)
    prove come_in_order(figure, center, at, near, far, figure.is_round(circle, true) == is_forward)
    prove come_in_order(figure, center, at, near, far, is_clockwise)
    arcs.swept_by_chords(figure, center, at, ends, 1, last, is_clockwise)
    arcs.tangent_to_chord(figure, center, from, at, ends[1])
    prove figure.sweep(at, ends[..2], is_clockwise) == figure.gap(from, at, ends[1], is_clockwise)
  }

  true
}
