// The first consequences of the postulates, which the proofs of several rules share.
import /src/geometry { Figure }
import /src/shapes { Angle, Point, Triangle }

pub proof fn both_ways(figure: Figure, a: Point, b: Point) {
  require figure.is_plane()
  claim 0 <= figure.bearing(a, b) < figure.degrees(360)
  claim 0 <= figure.bearing(b, a) < figure.degrees(360)
  claim if a != b { figure.is_plane_between(a, b) }
}

pub proof fn postulates(figure: Figure, a: Point, b: Point, c: Point) {
  require figure.is_plane(), a != b, b != c, a != c
  claim figure.is_plane_among(a, b, c)
}

pub proof fn flat_angle(a: Point, vertex: Point, b: Point) {
  claim every figure: Figure {
    (size, onward) = (figure.angle(a, vertex, b), figure.bearing(vertex, b))
    if figure.is_plane() and a != vertex {
      (size == 0) == (figure.bearing(vertex, a) == onward)
        and (size == figure.degrees(180)) == (figure.bearing(a, vertex) == onward)
    }
  }
}

pub spec fn is_bent(figure: Figure, a: Point, vertex: Point, b: Point) -> Bool {
  0 < figure.angle(a, vertex, b) < figure.degrees(180)
}

// Any three points' angles add up to 180°, and if one of them is 0° or 180°, they all are.
pub proof fn three_angles(figure: Figure, a: Point, b: Point, c: Point) {
  require figure.is_plane(), a != b, b != c, a != c
  claim figure.angle(b, a, c) + figure.angle(a, b, c) + figure.angle(a, c, b) == figure.degrees(180)
  claim is_bent(figure, a, b, c) == is_bent(figure, b, a, c)
  claim is_bent(figure, a, b, c) == is_bent(figure, a, c, b)

  // The bearings fix the sum up to whole turns, and the three corners all turn the same way.
  both_ways(figure, a, b)
  both_ways(figure, b, c)
  both_ways(figure, a, c)
  postulates(figure, a, b, c)
  postulates(figure, b, c, a)
  postulates(figure, c, a, b)
}

pub proof fn measured(figure: Figure, angle: Angle) {
  require figure.is_plane()
  claim figure.size_of(angle) == figure.angle(angle.first, angle.vertex, angle.last)
  claim 0 <= figure.size_of(angle) <= figure.degrees(180)
}

pub proof fn corner_is_bent(figure: Figure, triangle: Triangle, angle: Angle) {
  require figure.is_plane()
  claim if triangle.has_corner(angle) {
    figure.satisfies(:triangle(triangle)) == is_bent(figure, angle.first, angle.vertex, angle.last)
  }
}
