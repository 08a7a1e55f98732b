// Checks the steps about straight lines, and about angles of 0°.
import /src/geometry { Figure, entails }
import /src/shapes { Point, Triangle }
import /src/statement { Statement }
import ./reading { ends_in, names_in, says }
import ./theorems

// The way from `a` to `b` goes straight on to `c`.
pub spec fn is_straight(figure: Figure, a: Point, b: Point, c: Point) -> Bool {
  figure.bearing(a, b) == figure.bearing(b, c) == figure.bearing(a, c)
    and figure.bearing(c, b) == figure.bearing(b, a) == figure.bearing(c, a)
}

// Returns true if the statement is a line that has `b` between the other two.
pub fn has_between(line: Statement, a: Point, b: Point, c: Point) -> Bool {
  claim if result { a != b and b != c and a != c }
  claim if result {
    every figure: Figure {
      if figure.is_plane() and figure.satisfies(line) { is_straight(figure, a, b, c) }
    }
  }

  :line(points) = line else return false
  (some(i), some(j), some(k)) = (points.find(a), points.find(b), points.find(c)) else return false
  i < j < k or k < j < i
}

// This goes either way, from a line to an angle of 180° or back.
pub fn is_straight_angle(stated: Statement, cited: [Statement]) -> Bool {
  claim if result { entails(cited, stated) }

  [premise] = cited else return false
  if stated is :line([a, b, c]) and says(premise, [(a, b, c)], [], 180) {
    prove every figure: Figure {
      if figure.fits(cited) { figure.satisfies(stated) }
    } by {
      theorems.both_ways(figure, a, b)
      theorems.both_ways(figure, b, c)
      theorems.postulates(figure, a, b, c)
    }

    return true
  }

  [(a, b, c), _] = names_in(stated) else return false
  proof theorems.flat_angle(a, b, c)
  has_between(premise, a, b, c) and says(stated, [(a, b, c)], [], 180)
}

// Returns true if the statement says that the angle is 0°.
pub fn says_zero(statement: Statement, a: Point, vertex: Point, b: Point) -> Bool {
  claim if result {
    every figure: Figure {
      if figure.is_plane() and figure.satisfies(statement) {
        figure.bearing(vertex, a) == figure.bearing(vertex, b)
      }
    }
  }

  proof theorems.flat_angle(a, vertex, b)
  says(statement, [(a, vertex, b)], [])
}

// This goes from a line to an angle of 0°, or from such an angle to its arms' one direction.
pub fn is_same_ray(stated: Statement, cited: [Statement]) -> Bool {
  claim if result { entails(cited, stated) }

  [premise] = cited else return false
  if stated is :parallel(one, other) {
    return one.from == other.from and says_zero(premise, one.to, one.from, other.to)
  }

  for (a, vertex, b) in names_in(stated) {
    if has_between(premise, vertex, a, b) { return says(stated, [(a, vertex, b)], []) }
  }

  false
}

pub fn is_same_angle(stated: Statement, cited: [Statement]) -> Bool {
  claim if result { entails(cited, stated) }

  [premise] = cited else return false
  for (tip, vertex, a) in names_in(stated) {
    for b in ends_in(stated) {
      is_one_ray = has_between(premise, vertex, a, b) or says_zero(premise, a, vertex, b)
      if is_one_ray and says(stated, [(tip, vertex, a)], [(tip, vertex, b)]) { return true }
    }
  }

  false
}

proof fn supplementary(a: Point, vertex: Point, b: Point, tip: Point) {
  require a != vertex
  claim every figure: Figure {
    if figure.is_plane() and is_straight(figure, a, vertex, b) {
      figure.angle(a, vertex, tip) + figure.angle(tip, vertex, b) == figure.degrees(180)
    }
  }
}

pub fn is_linear_pair(stated: Statement, cited: [Statement]) -> Bool {
  claim if result { entails(cited, stated) }

  [line] = cited else return false
  for (a, vertex, tip) in names_in(stated) {
    for b in ends_in(stated) {
      if has_between(line, a, vertex, b)
          and says(stated, [(a, vertex, tip), (tip, vertex, b)], [], 180) {
        proof supplementary(a, vertex, b, tip)
        return true
      }
    }
  }

  false
}

pub fn is_exterior_angle(stated: Statement, cited: [Statement], triangle: Triangle) -> Bool {
  claim if result { entails(cited, stated) }

  [line] = cited else return false
  for (vertex, corner, tip) in names_in(stated) {
    if Triangle(vertex, corner, tip) != triangle { continue }
    for beyond in ends_in(stated) {
      if has_between(line, corner, vertex, beyond)
          and says(
            stated,
            [(vertex, corner, tip), (corner, tip, vertex)],
            [(tip, vertex, beyond)],
          ) {
        proof supplementary(corner, vertex, beyond, tip)
        prove every figure: Figure {
          if figure.fits(cited) { figure.satisfies(stated) }
        } by {
          theorems.three_angles(figure, corner, vertex, tip)
        }

        return true
      }
    }
  }

  false
}

pub fn is_vertical_angles(stated: Statement, cited: [Statement]) -> Bool {
  claim if result { entails(cited, stated) }

  // A line with five points has such a pair by itself, of 0° or 180°.
  if cited.size is not 1..=2 { return false }
  for (a, vertex, near) in names_in(stated) {
    for (b, _, far) in names_in(stated) {
      if has_between(cited[0], a, vertex, b)
          and has_between(cited[cited.size - 1], near, vertex, far)
          and says(stated, [(a, vertex, near)], [(b, vertex, far)]) {
        proof supplementary(a, vertex, b, near)
        proof supplementary(near, vertex, far, b)
        return true
      }
    }
  }

  false
}
