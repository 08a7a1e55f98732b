// Figures with coordinates, which say what's true without using any of the program's rules.
import math { tau }
import random { Rng }
import ./shapes { Angle, Arrow, Circle, Point, Rays, Segment, Triangle }
import ./statement { Statement }

pub data Spot { x: F64, y: F64 }

// Each point is on its own spot. The spots are chosen to make many lines, parallels and equal
// sides.
pub data RealFigure { points: List<Point>, spots: List<Spot> }

fn lattice(slant: F64, height: F64) -> List<Spot> {
  List.filled_by(12, n => Spot { x: F64(n % 4) + slant * F64(n / 4), y: height * F64(n / 4) })
}

pub fn polygon_and_center(corners: Int) -> List<Spot> {
  turn = tau / F64(corners)
  List.filled_by(corners, n => Spot { x: (turn * F64(n)).cos(), y: (turn * F64(n)).sin() })
    + [Spot { x: 0.0, y: 0.0 }]
}

pub fn RealFigure.new(edit rng: Rng) -> RealFigure {
  var spots = match rng.below(3) {
    0 => lattice(0.0, 1.0)
    1 => lattice(0.5, 0.75.sqrt())
    else => polygon_and_center(6 + rng.below(7))
  }

  rng.shuffle(edit spots)
  RealFigure { points: List.filled_by(4 + rng.below(4), n => Point { letter: 'A' + u8(n) }), spots }
}

// The same figure with one point moved, or two exchanged.
pub fn RealFigure.disturbed(self, edit rng: Rng) -> RealFigure {
  var spots = copy @spots
  spots.swap(rng.below(@points.size), rng.below(@spots.size))
  RealFigure { points: @points, spots }
}

fn is_near(a: F64, b: F64) -> Bool { (a - b).abs() < 1e-7 }

pub fn Spot.way_to(self, other: Spot) -> Spot { Spot { x: other.x - @x, y: other.y - @y } }

pub fn Spot.size(self) -> F64 { @x.hypot(@y) }

fn RealFigure.offset(self, from: Point, to: Point) -> Spot { @spot(from).way_to(@spot(to)) }

// The counterclockwise turn from one direction to another, from 0° to just under 360°.
fn turn(a: Spot, b: Spot) -> F64 {
  degrees = (a.x * b.y - a.y * b.x).atan2(a.x * b.x + a.y * b.y).to_degrees()
  if degrees < -1e-7 { degrees + 360.0 } else { degrees }
}

pub fn RealFigure.size_of(self, angle: Angle) -> F64 {
  degrees = turn(@offset(angle.vertex, angle.first), @offset(angle.vertex, angle.last))
  min(degrees, 360.0 - degrees)
}

// The clockwise turn from north.
pub fn RealFigure.bearing(self, from: Point, to: Point) -> F64 {
  turn(@offset(from, to), Spot { x: 0.0, y: 1.0 })
}

pub fn RealFigure.length(self, segment: Segment) -> F64 {
  @offset(segment.first, segment.last).size()
}

fn RealFigure.gaps(self, vertex: Point, ends: [Point]) -> List<F64> {
  List.filled_by(ends.size - 1, n => turn(@offset(vertex, ends[n]), @offset(vertex, ends[n + 1])))
}

fn RealFigure.spot(self, point: Point) -> Spot { @spots[point.letter - 'A'] }

// Returns none if the circle has no named center, and its first three points are on a line.
fn RealFigure.center_of(self, circle: Circle) -> Spot? {
  if circle.center is some(named) { return @spot(named) }

  start = circle.points[0]
  (b, c) = (@offset(start, circle.points[1]), @offset(start, circle.points[2]))
  (bb, cc, area) = (b.x * b.x + b.y * b.y, c.x * c.x + c.y * c.y, 2.0 * (b.x * c.y - b.y * c.x))
  if is_near(area, 0.0) { return none }
  Spot {
    x: @spot(start).x + (c.y * bb - b.y * cc) / area,
    y: @spot(start).y + (b.x * cc - c.x * bb) / area,
  }
}

fn RealFigure.has_circle(self, circle: Circle) -> Bool {
  center = @center_of(circle) else return false
  radii = circle.points.map(point => center.way_to(@spot(point)))
  turns = List.filled_by(radii.size, n => turn(radii[n], radii[(n + 1) % radii.size]))

  // Listed clockwise, each turn is a whole one less its gap.
  radii.all(radius => is_near(radius.size(), radii[0].size()))
    and [1, radii.size - 1].any(count => is_near(turns.sum(), 360.0 * F64(count)))
}

pub fn RealFigure.satisfies(self, statement: Statement) -> Bool {
  match statement {
    :triangle(triangle) => triangle.angles().all(angle => not is_near(@size_of(angle), 0.0))
    :line(points) => List
      .filled_by(points.size - 2, n => Angle(points[n], points[n + 1], points[n + 2]))
      .all(angle => is_near(@size_of(angle), 180.0))
    :parallel(a, b) => is_near(turn(@offset(a.from, a.to), @offset(b.from, b.to)), 0.0)
    :equal_sides(a, b) => is_near(@length(a), @length(b))
    :fan(rays) =>
      [rays.ends, rays.ends.reversed()].any(ends => @gaps(rays.vertex, ends).sum() < 180.001)
    :around(rays) => [rays.ends, rays.ends.reversed()].any(ends => {
      gaps = @gaps(rays.vertex, ends + [ends[0]])
      is_near(gaps.sum(), 360.0) and gaps.all(gap => gap < 180.001)
    })
    :circle(circle) => @has_circle(circle)
    :tangent(tangent) => {
      center = @center_of(tangent.circle) else return false
      (along, radius) = (@offset(tangent.at, tangent.from), center.way_to(@spot(tangent.at)))
      is_near(along.x * radius.x + along.y * radius.y, 0.0)
    }
    :equation(equation) => is_near(
      equation.angles.terms.sum(
        term => (term.factor.to_float() else panic("huge")) * @size_of(term.key)
      ),
      equation.degrees.to_float() else panic("huge"),
    )
    :zero_equals(value) => value.numerator.is_zero()
    :impossible => false
  }
}

// Returns `count` lines that are true of the figure, or as many as turn up.
pub fn RealFigure.facts(self, edit rng: Rng, count: Int) -> List<Text> {
  var facts = List<Text>()
  for _ in 0..count {
    kind = rng.below(8)
    for _ in 0..30 {
      facts.push(@try_fact(edit rng, kind) else continue)
      break
    }
  }

  facts
}

fn RealFigure.try_fact(self, edit rng: Rng, kind: Int) -> Text? {
  chosen = rng.sample(@points, 4 + rng.below(@points.size - 3))
  others = rng.sample(@points, 3)
  (a, b, c) = (chosen[0], chosen[1], chosen[2])
  (p, q, r) = (others[0], others[1], others[2])
  ends = chosen[1..].map(point => "{point}").join(" ")
  rays = Rays { vertex: a, ends: chosen[1..] }
  size = @size_of(Angle(a, b, c))

  (text, is_true) = match kind {
    0 => ("triangle {a}{b}{c}", @satisfies(:triangle(Triangle(a, b, c))))
    1 => ("line {ends}", @satisfies(:line(chosen[1..])))
    2 => ("rays {a}: {ends}", @satisfies(:fan(rays)))
    3 => ("around {a}: {ends}", @satisfies(:around(rays)))
    4 => ("{a}{b} = {p}{q}", @satisfies(:equal_sides(Segment(a, b), Segment(p, q))))
    5 => (
      "{a}{b} || {p}{q}",
      @satisfies(:parallel(Arrow { from: a, to: b }, Arrow { from: p, to: q })),
    )
    6 => ("{a}{b}{c} = {p}{q}{r}", is_near(size, @size_of(Angle(p, q, r))))
    else =>
      ("{a}{b}{c} = {(size * 14.0).round().abs()}/14", is_near(size * 14.0, (size * 14.0).round()))
  }

  if is_true { text } else { none }
}

pub fn RealFigure.questions(self, edit rng: Rng, count: Int) -> List<Text> {
  List.filled_by(count, _ => "find {rng.sample(@points, 3).map(point => "{point}").join("")}")
}
