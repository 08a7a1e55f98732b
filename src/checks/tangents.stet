// Checks the steps about tangents.
import /src/geometry { Figure, entails }
import /src/shapes { Circle, Point, Segment, Tangent }
import /src/statement { Statement }
import ./circles { go_one_way, has_three, is_in_order }
import ./lines { has_between, says_zero }
import ./orders { shows_outside }
import ./reading { names_in, says }
import ./theorems { is_bent }

fn touches(tangent: Tangent, circle: Circle) -> Bool {
  tangent.circle == circle and circle.points.has(tangent.at)
}

pub fn is_tangent_meets_radius(stated: Statement, cited: [Statement]) -> Bool {
  claim if result { entails(cited, stated) }

  [:circle(circle), :tangent(tangent)] = cited else return false
  center = circle.center else return false
  touches(tangent, circle) and says(stated, [(tangent.from, tangent.at, center)], [], 90)
}

pub fn is_two_tangents(stated: Statement, cited: [Statement]) -> Bool {
  claim if result { entails(cited, stated) }

  [:circle(circle), :tangent(one), :tangent(other)] = cited else return false
  (from, a, b) = (one.from, one.at, other.at)
  if not touches(one, circle) or not touches(other, circle) or other.from != from or a == b {
    return false
  }

  if stated is :equal_sides(left, right) {
    return left == Segment(from, a) and right == Segment(from, b)
  }

  center = circle.center else return false
  says(stated, [(a, from, b)], [(a, from, center), (a, from, center)])
    or says(stated, [(a, from, b)], [(b, from, center), (b, from, center)])
    or says(stated, [(a, center, b)], [(a, center, from), (a, center, from)])
    or says(stated, [(a, center, b)], [(b, center, from), (b, center, from)])
}

// The last cited step puts the new point in line with two that the others put on the tangent.
pub fn is_along_tangent(stated: Statement, cited: [Statement]) -> Bool {
  claim if result { entails(cited, stated) }

  (:tangent(found), [:tangent(known), ..]) = (stated, cited) else return false
  second = match cited[1..] {
    [_] => known.at
    [:tangent(other), _] if other.at == known.at and other.circle == known.circle => other.from
    else => return false
  }

  found.at == known.at
    and found.circle == known.circle
    and shows_flat(cited[cited.size - 1], known.from, second, found.from)
}

fn shows_flat(statement: Statement, a: Point, b: Point, c: Point) -> Bool {
  claim if result { a != b and b != c and a != c }
  claim if result {
    every figure: Figure {
      if figure.is_plane() and figure.satisfies(statement) { not is_bent(figure, a, b, c) }
    }
  }

  if a == b or b == c or a == c { return false }
  has_between(statement, a, b, c)
    or has_between(statement, b, c, a)
    or has_between(statement, c, a, b)
    or says_zero(statement, a, b, c)
    or says_zero(statement, b, c, a)
    or says_zero(statement, c, a, b)
}

pub fn cuts_circle(cited: [Statement]) -> Bool {
  claim if result { entails(cited, :impossible) }

  [:circle(circle), :tangent(tangent)] = cited else return false
  touches(tangent, circle) and (circle.points.has(tangent.from) or circle.center == tangent.from)
}

// All the chords are on one side of a tangent. So if the chord to `far` isn't between the tangent's
// ray and the chord to `near`, it comes after both.
fn shows_order(cited: [Statement], tangent: Tangent, near: Point, far: Point) -> Bool {
  has_three(tangent.circle, tangent.at, near, far)
    and shows_outside(cited, tangent.from, tangent.at, near, far)
}

pub fn is_alternate_segment(stated: Statement, cited: [Statement]) -> Bool {
  claim if result { entails(cited, stated) }

  [:circle(circle), :tangent(tangent), ..] = cited else return false
  for (at, far, near) in names_in(stated) {
    if at == tangent.at and says(stated, [(tangent.from, at, near)], [(at, far, near)]) {
      return tangent.circle == circle and shows_order(cited[2..], tangent, near, far)
    }
  }

  false
}

pub fn is_tangent_before_chords(stated: Statement, cited: [Statement]) -> Bool {
  claim if result { entails(cited, stated) }

  (:fan(rays), [:circle(circle), :tangent(tangent), ..]) = (stated, cited) else return false
  (at, ends) = (tangent.at, rays.ends)
  if tangent.circle != circle or rays.vertex != at or ends.first() != tangent.from { return false }

  chords = ends[1..]
  for near in chords {
    for far in chords {
      if shows_order(cited[2..], tangent, near, far)
          and go_one_way(circle, at, chords, is_in_order(circle, at, near, far)) {
        return true
      }
    }
  }

  false
}
