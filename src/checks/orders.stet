// Checks what cited steps show of the order of three rays.
import /src/geometry { Figure, entails }
import /src/shapes { Point, Rays }
import /src/statement { Statement }
import ./lines { has_between, says_zero }
import ./reading { Name, says, total }
import ./turns
import ./ways_round { Ways, find_ways }

// The ray through `c` is inside the angle from `a` to `b`.
pub spec fn is_inside(figure: Figure, a: Point, vertex: Point, b: Point, c: Point) -> Bool {
  figure.angle(a, vertex, c) + figure.angle(c, vertex, b) == figure.angle(a, vertex, b)
}

// Either another of the three rays is the middle one, or no half turn holds them all.
pub spec fn is_outside(figure: Figure, a: Point, vertex: Point, b: Point, c: Point) -> Bool {
  all_round = figure.angle(a, vertex, b) + figure.angle(b, vertex, c) + figure.angle(c, vertex, a)
  is_inside(figure, a, vertex, c, b)
    or is_inside(figure, c, vertex, b, a)
    or all_round == figure.degrees(360)
}

pub fn shows_inside(cited: [Statement], a: Point, vertex: Point, b: Point, c: Point) -> Bool {
  claim if result {
    every figure: Figure {
      if figure.fits(cited) { is_inside(figure, a, vertex, b, c) }
    }
  }

  match cited {
    [:fan(rays)] =>
      rays.vertex == vertex and (has_in_order(rays, a, c, b) or has_in_order(rays, b, c, a))
    [:line(_)] => has_between(cited[0], a, c, b) and vertex != a and vertex != b and vertex != c
    [:equation(_)] => says(cited[0], [(a, vertex, c), (c, vertex, b)], [(a, vertex, b)])
    else => is_on_the_way(cited, a, vertex, b, c) or is_on_the_way(cited, b, vertex, a, c)
  }
}

pub fn shows_outside(cited: [Statement], a: Point, vertex: Point, b: Point, c: Point) -> Bool {
  claim if result {
    every figure: Figure {
      if figure.fits(cited) { is_outside(figure, a, vertex, b, c) }
    }
  }

  shows_inside(cited, a, vertex, c, b)
    or shows_inside(cited, c, vertex, b, a)
    or is_on_the_way_back(cited, a, vertex, b, c)
    or is_on_the_way_back(cited, b, vertex, a, c)
}

fn has_in_order(rays: Rays, a: Point, c: Point, b: Point) -> Bool {
  claim if result {
    every figure: Figure {
      if figure.is_plane() and figure.satisfies(:fan(rays)) {
        is_inside(figure, a, rays.vertex, b, c)
      }
    }
  }

  ends = rays.ends
  (some(i), some(j), some(k)) = (ends.find(a), ends.find(c), ends.find(b)) else return false
  if not (i < j < k) { return false }
  prove every figure: Figure {
    if figure.is_plane() and figure.satisfies(:fan(rays)) {
      is_inside(figure, a, rays.vertex, b, c)
    }
  } by {
    turns.adjacent(figure, rays, i, j, k)
  }

  true
}

// Returns both ways round if `this_way` is at most 180°. It is if it's one gap of the cited
// `around`, or if a cited equation says that its gaps add up to the whole angle.
fn short_way(cited: [Statement], whole: Name) -> Ways? {
  claim if result is some(ways) {
    every figure: Figure {
      if figure.fits(cited) {
        ways.go_round(figure, whole) and total(figure, ways.this_way) <= figure.degrees(180)
      }
    }
  }

  [:around(rays), ..] = cited else return none
  ways = try find_ways(rays, whole)
  is_short = match cited[1..] {
    [] => ways.this_way.size == 1
    [known] => says(known, ways.this_way, [whole])
    else => false
  }

  if is_short { ways } else { none }
}

// Returns true if these gaps of the cited `around` are those from `a` to `c`, and then on to `b`.
fn passes(gaps: [Name], cited: [Statement], a: Point, vertex: Point, b: Point, c: Point) -> Bool {
  // Each of the two parts turns through its angle, or through what that leaves of a full turn.
  claim if result {
    every figure: Figure {
      if figure.fits(cited) {
        (first, second) = (figure.angle(a, vertex, c), figure.angle(c, vertex, b))
        turn = total(figure, gaps)
        first + second == turn
          or figure.degrees(360) - first + second == turn
          or figure.degrees(360) + first - second == turn
          or figure.degrees(720) - first - second == turn
      }
    }
  }

  [:around(rays), ..] = cited else return false
  first = find_ways(rays, (a, vertex, c)) else return false
  second = find_ways(rays, (c, vertex, b)) else return false
  gaps == first.this_way + second.this_way
}

fn is_on_the_way(cited: [Statement], a: Point, vertex: Point, b: Point, c: Point) -> Bool {
  claim if result {
    every figure: Figure {
      if figure.fits(cited) { is_inside(figure, a, vertex, b, c) }
    }
  }

  short_way(cited, (a, vertex, b)) is some(ways) and passes(ways.this_way, cited, a, vertex, b, c)
}

fn is_on_the_way_back(cited: [Statement], a: Point, vertex: Point, b: Point, c: Point) -> Bool {
  claim if result {
    every figure: Figure {
      if figure.fits(cited) { is_outside(figure, a, vertex, b, c) }
    }
  }

  short_way(cited, (a, vertex, b)) is some(ways) and passes(ways.other_way, cited, b, vertex, a, c)
}

// The step repeats the first one that it cites. The others are an angle of 0° for each new name.
pub fn is_renamed_rays(stated: Statement, cited: [Statement]) -> Bool {
  claim if result { entails(cited, stated) }

  match (stated, cited) {
    (:fan(renamed), [:fan(known), _, ..]) => are_same_rays(cited, renamed, known)
    (:around(renamed), [:around(known), _, ..]) => {
      if not are_same_rays(cited, renamed, known) { return false }
      prove every figure: Figure {
        if figure.fits(cited) { figure.satisfies(stated) }
      } by {
        same_way_round(figure, known.vertex, renamed.ends, known.ends, true)

        // The other direction is alike.
        same_way_round(figure, known.vertex, renamed.ends, known.ends, false)
      }

      true
    }
    else => false
  }
}

spec fn have_same_bearings(figure: Figure, vertex: Point, one: [Point], other: [Point]) -> Bool {
  one.size == other.size and every at in 0..one.size {
    figure.bearing(vertex, one[at]) == figure.bearing(vertex, other[at])
  }
}

fn are_same_rays(cited: [Statement], one: Rays, other: Rays) -> Bool {
  claim if result {
    one.vertex == other.vertex and every figure: Figure {
      if figure.fits(cited) { have_same_bearings(figure, one.vertex, one.ends, other.ends) }
    }
  }

  if one.vertex != other.vertex or one.ends.size != other.ends.size { return false }
  for at, end in one.ends {
    if not is_one_ray(cited, end, one.vertex, other.ends[at]) { return false }
  }

  true
}

fn is_one_ray(cited: [Statement], a: Point, vertex: Point, b: Point) -> Bool {
  claim if result {
    every figure: Figure {
      if figure.fits(cited) { figure.bearing(vertex, a) == figure.bearing(vertex, b) }
    }
  }

  for zero in cited {
    if says_zero(zero, a, vertex, b) { return true }
  }

  a == b
}

proof fn same_way_round(
  figure: Figure,
  vertex: Point,
  one: [Point],
  other: [Point],
  is_clockwise: Bool,
) {
  require have_same_bearings(figure, vertex, one, other)
  claim if figure.goes_round(vertex, other, is_clockwise) {
    figure.goes_round(vertex, one, is_clockwise)
  }
}
