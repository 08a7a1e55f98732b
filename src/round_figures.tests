// Real figures that are built on one circle, and problems about them.
import random { Rng }
import ./real_figures { RealFigure, Spot, polygon_and_center }
import ./tangles { round_tangle }
import ./shapes { Angle, Circle, Point, Rays, Tangent }

// `circle` has the center, which is the last of the figure's points.
pub data RoundFigure { real: RealFigure, circle: Circle }

// A point, and a direction from it.
type Track = (Spot, Spot)

// A tangent, a radius or a chord of the unit circle, at some of these spots.
fn any_track(edit rng: Rng, on_circle: [Spot]) -> Track {
  ends = rng.sample(on_circle, 2)
  match rng.below(5) {
    0..=2 => (ends[0], Spot { x: -ends[0].y, y: ends[0].x })
    3 => (ends[0], ends[0])
    else => (ends[0], ends[0].way_to(ends[1]))
  }
}

fn crossing(one: Track, other: Track) -> Spot? {
  (start, along) = one
  (apart, across) = (start.way_to(other.0), other.1)
  slant = along.x * across.y - along.y * across.x
  if slant.abs() < 1e-6 { return none }
  far = (apart.x * across.y - apart.y * across.x) / slant
  Spot { x: start.x + far * along.x, y: start.y + far * along.y }
}

// Has some corners of a regular polygon, and points where tangents, radii and chords cross.
pub fn RoundFigure.new(edit rng: Rng) -> RoundFigure {
  var spare = polygon_and_center([6, 7, 8, 10, 12][rng.below(5)])
  center = spare.remove(spare.size - 1)
  rng.shuffle(edit spare)
  count = [2, 3, 3, 3, 4, 4, 5][rng.below(7)]
  var spots = spare.split_off(spare.size - count).sorted_by(spot => spot.y.atan2(spot.x))
  for _ in 0..2 + rng.below(5) {
    one = any_track(edit rng, spots[..count])
    found = crossing(one, any_track(edit rng, spots[..count])) else continue
    is_new = (spots + spare + [center]).all(spot => spot.way_to(found).size() > 1e-6)
    if is_new and spots.size < 6 { spots.push(found) }
  }

  points = List.filled_by(spots.size + 1, n => Point { letter: 'A' + u8(n) })
  RoundFigure {
    real: RealFigure { points, spots: spots + [center] + spare },
    circle: Circle { center: points[spots.size], points: points[..count] },
  }
}

// The same points, from another start and perhaps the other way round.
pub fn relisted(edit rng: Rng, points: [Point]) -> List<Point> {
  start = rng.below(points.size)
  turned = points[start..] + points[..start]
  if rng.below(2) == 0 { turned } else { turned.reversed() }
}

fn spaced(points: [Point]) -> Text { points.map(point => "{point}").join(" ") }

pub fn circle_line(circle: Circle) -> Text {
  center: Text = if circle.center is some(named) { "{named}: " } else { "" }
  "circle {center}{spaced(circle.points)}"
}

// Every tangent that could be stated, whether it's true or not.
pub fn RoundFigure.tangents(self) -> List<Tangent> {
  @real.points.filter(point => not @circle.names(point)).flat_map(from => {
    @circle.points.map(at => Tangent { from, at, circle: @circle })
  })
}

// Returns lines that are true of the figure. The first is its circle.
pub fn RoundFigure.facts(self, edit rng: Rng) -> List<Text> {
  points = relisted(edit rng, @circle.points)
  center = if points.size < 3 or rng.below(3) > 0 { @circle.center } else { none }
  var lines: List<Text> = [circle_line(Circle { center, points })]

  second = Circle { center: none, points: rng.sample(@real.points, 3) }
  has_second = rng.below(6) == 0 and @real.satisfies(:circle(second))
  if has_second { lines.push(circle_line(second)) }

  tangents = @tangents().filter(tangent => {
    @real.satisfies(:tangent(tangent))
      and not (has_second and second.points.has(tangent.at))
      and rng.below(4) > 0
  })

  for tangent in tangents { lines.push("tangent {tangent.from}{tangent.at}") }
  for vertex in @real.points {
    is_central = vertex == center or tangents.any(tangent => tangent.at == vertex)
    if rng.below(if is_central { 2 } else { 6 }) == 0 { lines.append(@order_at(edit rng, vertex)) }
  }

  for _ in 0..30 {
    three = rng.sample(@real.points, 3)
    if not @real.satisfies(:line(three)) { continue }
    (a, b, c) = (three[0], three[1], three[2])
    lines.push(["line {a}{b}{c}", "line {a}{b}{c}", "{b}{a}{c} = 0"][rng.below(3)])
  }

  if @real.points.size < 4 { lines } else { lines + @real.facts(edit rng, rng.below(4)) }
}

// A `rays` or an `around` line, if one of a few tries is true.
fn RoundFigure.order_at(self, edit rng: Rng, vertex: Point) -> List<Text> {
  others = @real.points.filter(point => point != vertex)
  if others.size < 3 { return [] }
  for _ in 0..4 {
    chosen = rng.sample(others, 3 + rng.below(others.size - 2))
    ends = relisted(edit rng, chosen.sorted_by(end => @real.bearing(vertex, end)))
    if @real.satisfies(:fan(Rays { vertex, ends })) { return ["rays {vertex}: {spaced(ends)}"] }
    if @real.satisfies(:around(Rays { vertex, ends })) {
      return ["around {vertex}: {spaced(ends)}"]
    }
  }

  []
}

// The facts, a few values and some questions. Unless `is_true`, some facts are about another
// figure.
pub fn RoundFigure.problem(self, edit rng: Rng, is_true: Bool) -> List<Text> {
  var lines = @facts(edit rng)
  for _ in 0..rng.below(4) {
    three = rng.sample(@real.points, 3)
    angle = Angle(three[0], three[1], three[2])
    parts = @real.size_of(angle) * 14.0
    if (parts - parts.round()).abs() < 1e-7 { lines.push("{angle} = {parts.round().abs()}/14") }
  }

  if not is_true and @real.points.size >= 4 {
    other = RoundFigure { real: @real.disturbed(edit rng), circle: @circle }
    lines += other.real.facts(edit rng, rng.below(3))
    lines += other.order_at(edit rng, @real.points[rng.below(@real.points.size)])
  }

  lines + @real.questions(edit rng, 3)
}

// A problem that's true of a real figure, or nearly true of one, or tangled.
pub fn any_round_problem(edit rng: Rng) -> List<Text> {
  kind = rng.below(3)
  if kind == 2 { return round_tangle(edit rng) }
  figure = RoundFigure(edit rng)
  figure.problem(edit rng, is_true: kind == 0)
}
