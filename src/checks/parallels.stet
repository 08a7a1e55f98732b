// Checks the steps about parallels.
import /src/geometry { Figure, entails }
import /src/shapes { Arrow, Point }
import /src/statement { Statement }
import ./chains { Ends, is_chained, is_uniform }
import ./lines { has_between }
import ./reading { ends_in, names_in, says }
import ./theorems

// Wherever the statements are true, all the members of each group point the same way.
spec fn point_one_way(groups: [List<Ends>], statements: [Statement]) -> Bool {
  every figure: Figure {
    if figure.fits(statements) {
      every group in groups { is_uniform(group, figure.bearings) }
    }
  }
}

// The arrows that a parallel or a line shows to point one way.
fn arrows_of(statement: Statement) -> List<Ends> {
  claim every arrow in result { arrow.0 != arrow.1 }
  claim every figure: Figure {
    if figure.satisfies(statement) { is_uniform(result, figure.bearings) }
  }

  match statement {
    :parallel(a, b) => [(a.from, a.to), (b.from, b.to)]
    :line(points) => arrows_along(points)
    else => []
  }
}

fn arrows_along(points: List<Point>) -> List<Ends> {
  claim run_along(result, points)

  var arrows = List<Ends>()
  for j in 0..points.size {
    for i in 0..j {
      if points[i] != points[j] { arrows.push((points[i], points[j])) }
    }
  }

  arrows
}

spec fn run_along(arrows: [Ends], points: List<Point>) -> Bool {
  every arrow in arrows {
    points.size >= 2 and arrow.0 != arrow.1 and every figure: Figure {
      if figure.satisfies(:line(points)) {
        figure.bearing(arrow.0, arrow.1) == figure.bearing(points[0], points[1])
      }
    }
  }
}

fn turned_round(arrows: [Ends]) -> List<Ends> {
  proved require every arrow in arrows { arrow.0 != arrow.1 }
  claim every figure: Figure {
    if figure.is_plane() and is_uniform(arrows, figure.bearings) {
      is_uniform(result, figure.bearings)
    }
  }

  arrows.map(arrow => (arrow.1, arrow.0))
}

// Returns true if the statements show that two arrows point the same way.
fn show_same_way(statements: [Statement], a: Ends, b: Ends) -> Bool {
  claim if result {
    every figure: Figure {
      if figure.fits(statements) { figure.bearing(a.0, a.1) == figure.bearing(b.0, b.1) }
    }
  }

  var groups = List<List<Ends>>()
  for statement in statements {
    invariant point_one_way(groups, statements)

    arrows = arrows_of(statement)
    groups.push(turned_round(arrows))
    groups.push(arrows)
  }

  is_chained(groups, a, b)
}

// Returns true if the statement is a parallel between these two arrows.
fn says_parallel(statement: Statement, a: Ends, b: Ends) -> Bool {
  claim if result {
    every figure: Figure {
      if figure.is_plane() and figure.satisfies(statement) {
        figure.bearing(a.0, a.1) == figure.bearing(b.0, b.1)
      }
    }
  }

  statement is :parallel(_, _) and show_same_way([statement], a, b)
}

pub fn is_same_direction(stated: Statement, cited: [Statement]) -> Bool {
  claim if result { entails(cited, stated) }

  stated is :parallel(a, b) and show_same_way(cited, (a.from, a.to), (b.from, b.to))
}

pub fn points_both_ways(cited: [Statement], arrow: Arrow) -> Bool {
  claim if result { entails(cited, :impossible) }

  show_same_way(cited, (arrow.from, arrow.to), (arrow.to, arrow.from))
}

pub fn is_one_parallel(stated: Statement, cited: [Statement]) -> Bool {
  claim if result { entails(cited, stated) }

  [parallel] = cited else return false
  [(a, vertex, b), _] = names_in(stated) else return false
  proof theorems.flat_angle(a, vertex, b)
  if says_parallel(parallel, (vertex, a), (vertex, b)) { return says(stated, [(a, vertex, b)], []) }
  says_parallel(parallel, (a, vertex), (vertex, b)) and says(stated, [(a, vertex, b)], [], 180)
}

// Here and below, the transversal crosses the parallels at `p` and `q`.
proof fn interior_angles(a: Point, p: Point, q: Point, b: Point) {
  require p != q, q != b
  claim every figure: Figure {
    (at_p, at_q) = (figure.angle(a, p, q), figure.angle(p, q, b))
    if figure.is_plane() {
      (if figure.bearing(p, a) == figure.bearing(b, q) { at_p == at_q })
        and if figure.bearing(p, a) == figure.bearing(q, b) { at_p + at_q == figure.degrees(180) }
    }
  }
}

pub fn is_alternate_angles(stated: Statement, cited: [Statement]) -> Bool {
  claim if result { entails(cited, stated) }

  [parallel] = cited else return false
  for (a, p, q) in names_in(stated) {
    for b in ends_in(stated) {
      if says(stated, [(a, p, q)], [(p, q, b)]) {
        proof interior_angles(a, p, q, b)
        return says_parallel(parallel, (p, a), (b, q))
      }
    }
  }

  false
}

pub fn is_co_interior_angles(stated: Statement, cited: [Statement]) -> Bool {
  claim if result { entails(cited, stated) }

  [parallel] = cited else return false
  for (a, p, q) in names_in(stated) {
    for b in ends_in(stated) {
      if says(stated, [(a, p, q), (p, q, b)], [], 180) {
        proof interior_angles(a, p, q, b)
        return says_parallel(parallel, (p, a), (q, b))
      }
    }
  }

  false
}

pub fn is_corresponding_angles(stated: Statement, cited: [Statement]) -> Bool {
  claim if result { entails(cited, stated) }

  [parallel, transversal] = cited else return false
  for (beyond, p, a) in names_in(stated) {
    for (_, q, b) in names_in(stated) {
      if has_between(transversal, beyond, p, q)
          and says(stated, [(beyond, p, a)], [(beyond, q, b)])
          and says_parallel(parallel, (p, a), (q, b)) {
        return true
      }
    }
  }

  false
}
