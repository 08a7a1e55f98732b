// How the gaps between rays add up.
import /src/geometry { Figure }
import /src/shapes { Point, Rays }
import ./reading { Name, total }
import ./theorems

// The angle between each ray and the next.
pub fn gaps(vertex: Point, ends: [Point]) -> List<Name> {
  require not ends.is_empty()
  claim are_gaps(result, vertex, ends)

  List.filled_by(ends.size - 1, at => (ends[at], vertex, ends[at + 1]))
}

pub spec fn are_gaps(names: [Name], vertex: Point, ends: [Point]) -> Bool {
  names.size == ends.size - 1
    and every at, name in names { name == (ends[at], vertex, ends[at + 1]) }
}

// Each of these angles is a turn in this one direction.
pub spec fn turn_one_way(figure: Figure, names: [Name], is_clockwise: Bool) -> Bool {
  every name in names {
    figure.gap(name.0, name.1, name.2, is_clockwise) <= figure.degrees(180)
  }
}

pub proof fn angle_of_gap(figure: Figure, a: Point, vertex: Point, b: Point, is_clockwise: Bool) {
  spec gap = figure.gap(a, vertex, b, is_clockwise)

  require figure.is_plane()

  claim 0 <= gap < figure.degrees(360)
  claim figure.angle(a, vertex, b) == min(gap, figure.degrees(360) - gap)
  claim figure.angle(b, vertex, a) == figure.angle(a, vertex, b)
}

// Going from one ray to a later one sweeps out the turn between them, until that's a full turn.
pub proof fn swept_between(
  figure: Figure,
  vertex: Point,
  ends: [Point],
  is_clockwise: Bool,
  i: Int,
  j: Int,
) {
  spec swept = figure.sweep(vertex, ends[..j + 1], is_clockwise)
    - figure.sweep(vertex, ends[..i + 1], is_clockwise)
  spec gap = figure.gap(ends[i], vertex, ends[j], is_clockwise)

  require figure.is_plane(), 0 <= i <= j < ends.size
  decreases j

  claim 0 <= gap and (swept == gap or swept >= gap + figure.degrees(360))

  if i < j { swept_between(figure, vertex, ends, is_clockwise, i, j - 1) }
}

// If no gap is above 180°, the first `count` of them add up to what they sweep out.
pub proof fn gaps_add_up(
  figure: Figure,
  vertex: Point,
  ends: [Point],
  names: [Name],
  is_clockwise: Bool,
  count: Int,
) {
  require figure.is_plane(), are_gaps(names, vertex, ends), 0 <= count <= names.size
  decreases count
  claim if turn_one_way(figure, names, is_clockwise) {
    total(figure, names[..count]) == figure.sweep(vertex, ends[..count + 1], is_clockwise)
  }

  if count > 0 {
    gaps_add_up(figure, vertex, ends, names, is_clockwise, count - 1)
  }
}

// Within half a turn, the angles either side of a ray add up to the whole.
pub proof fn adjacent(figure: Figure, rays: Rays, i: Int, j: Int, k: Int) {
  require figure.is_plane(), figure.satisfies(:fan(rays)), 0 <= i < j < k < rays.ends.size
  claim figure.angle(rays.ends[i], rays.vertex, rays.ends[j])
      + figure.angle(rays.ends[j], rays.vertex, rays.ends[k])
    == figure.angle(rays.ends[i], rays.vertex, rays.ends[k])

  (vertex, ends) = (rays.vertex, rays.ends)
  is_clockwise = figure.sweep(vertex, ends, true) <= figure.degrees(180)
  swept_between(figure, vertex, ends, is_clockwise, 0, i)
  swept_between(figure, vertex, ends, is_clockwise, i, j)
  swept_between(figure, vertex, ends, is_clockwise, j, k)
  swept_between(figure, vertex, ends, is_clockwise, k, ends.size - 1)
}

// The gaps all the way round, back to the first ray.
pub fn gaps_round(rays: Rays) -> List<Name> {
  require not rays.ends.is_empty()
  claim are_gaps(result, rays.vertex, rays.ends + [rays.ends[0]])
  claim every figure: Figure {
    if figure.is_plane() and figure.satisfies(:around(rays)) {
      total(figure, result) == figure.degrees(360)
        and (turn_one_way(figure, result, true) or turn_one_way(figure, result, false))
    }
  }

  round = rays.ends + [rays.ends[0]]
  names = gaps(rays.vertex, round)
  prove every figure: Figure, is_clockwise: Bool {
    if figure.is_plane() and figure.goes_round(rays.vertex, rays.ends, is_clockwise) {
      turn_one_way(figure, names, is_clockwise) and total(figure, names) == figure.degrees(360)
    }
  } by {
    gaps_add_up(figure, rays.vertex, round, names, is_clockwise, names.size)
  }

  names
}
