// Checks the steps about equal sides.
import /src/geometry { Figure, entails }
import /src/shapes { Angle, Point, Segment, Triangle }
import /src/statement { Statement }
import ./chains { Ends, is_chained, is_uniform }
import ./reading { names_in, says }
import ./theorems { is_bent }

// Returns true if the statement says that the sides from `apex` to the other two points are equal.
fn says_legs_are_equal(statement: Statement, apex: Point, b: Point, c: Point) -> Bool {
  require apex != b, apex != c
  claim if result {
    every figure: Figure {
      if figure.is_plane() {
        figure.satisfies(statement) == (figure.length(apex, b) == figure.length(apex, c))
      }
    }
  }

  statement is :equal_sides(one, other) and one == Segment(apex, b) and other == Segment(apex, c)
}

// Equal legs make equal base angles even if the triangle is flat, but the reverse needs a real one.
pub proof fn isosceles(figure: Figure, apex: Point, b: Point, c: Point) {
  spec has_equal_legs = figure.length(apex, b) == figure.length(apex, c)
  spec has_equal_angles = figure.angle(apex, b, c) == figure.angle(apex, c, b)

  require figure.is_plane(), apex != b, b != c, apex != c

  claim if has_equal_legs { has_equal_angles }
  claim if has_equal_angles and is_bent(figure, apex, b, c) { has_equal_legs }

  // This is the fourth postulate, or the second if the triangle is flat.
  theorems.postulates(figure, apex, b, c)
}

pub fn is_base_angles(stated: Statement, cited: [Statement], triangle: Triangle) -> Bool {
  claim if result { entails(cited, stated) }

  [legs] = cited else return false
  for (apex, b, c) in names_in(stated) {
    if says(stated, [(apex, b, c)], [(apex, c, b)]) and says_legs_are_equal(legs, apex, b, c) {
      prove every figure: Figure {
        if figure.fits(cited) { figure.satisfies(stated) }
      } by {
        isosceles(figure, apex, b, c)
      }

      return Triangle(apex, b, c) == triangle
    }
  }

  false
}

pub fn is_opposite_sides(stated: Statement, cited: [Statement], triangle: Triangle) -> Bool {
  claim if result { entails(cited, stated) }

  [:triangle(not_flat), angles] = cited else return false
  for (apex, b, c) in names_in(angles) {
    if says(angles, [(apex, b, c)], [(apex, c, b)])
        and says_legs_are_equal(stated, apex, b, c)
        and not_flat.has_corner(Angle(apex, b, c)) {
      prove every figure: Figure {
        if figure.fits(cited) { figure.satisfies(stated) }
      } by {
        theorems.corner_is_bent(figure, not_flat, Angle(apex, b, c))
        isosceles(figure, apex, b, c)
      }

      return not_flat == triangle
    }
  }

  false
}

pub fn is_chain_of_lengths(stated: Statement, cited: [Statement]) -> Bool {
  claim if result { entails(cited, stated) }

  var groups = List<List<Ends>>()
  for link in cited {
    invariant every figure: Figure {
      if figure.fits(cited) {
        every group in groups { is_uniform(group, figure.lengths) }
      }
    }

    :equal_sides(a, b) = link else return false
    groups.push([(a.first, a.last), (b.first, b.last)])
  }

  stated is :equal_sides(a, b) and is_chained(groups, (a.first, a.last), (b.first, b.last))
}

proof fn longer_than_its_parts(figure: Figure, points: List<Point>, i: Int, j: Int, k: Int) {
  require figure.is_plane(), figure.satisfies(:line(points)), 0 <= i < j < k < points.size
  require points[i] != points[j], points[j] != points[k], points[i] != points[k]
  claim figure.length(points[i], points[k]) > figure.length(points[i], points[j])
  claim figure.length(points[i], points[k]) > figure.length(points[j], points[k])

  // Lengths add up along a line, by the second postulate.
  theorems.postulates(figure, points[i], points[j], points[k])
}

// The positions of a segment's ends on a line, in order.
fn find_ends(segment: Segment, points: [Point]) -> (Int, Int)? {
  claim if result is some((i, j)) {
    0 <= i < j < points.size
      and points.find(points[i]) == i
      and points.find(points[j]) == j
      and every figure: Figure {
        if figure.is_plane() {
          figure.length(points[i], points[j]) == figure.length(segment.first, segment.last)
        }
      }
  }

  (i, j) = (try points.find(segment.first), try points.find(segment.last))
  if i == j { none } else { (min(i, j), max(i, j)) }
}

pub fn is_part_equals_whole(cited: [Statement]) -> Bool {
  claim if result { entails(cited, :impossible) }

  match cited {
    [:line(points), :equal_sides(a, b)] => is_part(a, b, points) or is_part(b, a, points)
    [:line(inner), :line(outer), :equal_sides(a, b)] =>
      is_part_of_part(a, b, inner, outer) or is_part_of_part(b, a, inner, outer)
    else => false
  }
}

fn is_part_of_part(piece: Segment, whole: Segment, inner: List<Point>, outer: List<Point>) -> Bool {
  claim if result {
    every figure: Figure {
      if figure.is_plane() and figure.satisfies(:line(inner)) and figure.satisfies(:line(outer)) {
        figure.length(piece.first, piece.last) < figure.length(whole.first, whole.last)
      }
    }
  }

  for near in [piece.first, piece.last] {
    for far in [whole.first, whole.last] {
      if near == far { continue }
      between = Segment(near, far)
      if is_part(piece, between, inner) and is_part(between, whole, outer) { return true }
    }
  }

  false
}

fn is_part(piece: Segment, whole: Segment, points: List<Point>) -> Bool {
  claim if result {
    every figure: Figure {
      if figure.is_plane() and figure.satisfies(:line(points)) {
        figure.length(piece.first, piece.last) < figure.length(whole.first, whole.last)
      }
    }
  }

  (i, j) = find_ends(piece, points) else return false
  (start, end) = find_ends(whole, points) else return false
  if i < start or j > end or (i == start and j == end) { return false }

  prove every figure: Figure {
    if figure.is_plane() and figure.satisfies(:line(points)) {
      figure.length(points[i], points[j]) < figure.length(points[start], points[end])
    }
  } by {
    if start < i { longer_than_its_parts(figure, points, start, i, j) }
    if j < end { longer_than_its_parts(figure, points, start, j, end) }
  }

  true
}
