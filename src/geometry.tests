// The proofs would say nothing if no figure obeyed the postulates, or if a statement were given the
// wrong meaning. So both are tried here on figures with coordinates.
import random
import ./parse { parse }
import ./real_figures { RealFigure }
import ./round_figures { RoundFigure }

// Every bearing in a regular polygon of 6 to 12 corners is a whole number of these.
const parts_of_a_degree = 308

// In this unit the lattices' diagonals still add up once they're rounded: √2 + √2 is 2√2, and so
// for √3. In millionths, they're out by one.
const parts_of_a_length = 1e8

// A real figure's bearings and lengths, rounded. `exact` has the bearings that needed no rounding.
data Survey {
  bearings: Map<(Point, Point), Integer> = Map(),
  lengths: Map<(Point, Point), Integer> = Map(),
  exact: Set<(Point, Point)> = Set(),
  centers: Map<List<Point>, Point> = Map(),
}

fn rounded(number: F64) -> Integer {
  Integer.from_float(number.round()) else panic("not a number")
}

fn Survey.new(real: RealFigure) -> Survey {
  var survey = Survey {}
  for a in real.points {
    for b in real.points.filter(point => point != a) {
      bearing = real.bearing(a, b) * F64(parts_of_a_degree)
      survey.bearings[(a, b)] = rounded(bearing)
      survey.lengths[(a, b)] = rounded(real.length(shapes.Segment(a, b)) * parts_of_a_length)
      if (bearing - bearing.round()).abs() < 1e-6 { survey.exact.add((a, b)) }
    }
  }

  survey
}

spec fn Survey.figure(self) -> Figure {
  Figure {
    bearings: SpecMap.of(@bearings),
    lengths: SpecMap.of(@lengths),
    measure: Measure { sizes: SpecMap<Angle, Integer>(), degree: parts_of_a_degree },
    centers: SpecMap.of(@centers),
  }
}

test "real figures obey the postulates, and have the angles that their bearings give" (seed: u32) {
  var rng = random.new(seed)
  real = RealFigure(edit rng)
  survey = Survey(real)
  for _ in 0..10 {
    points = rng.sample(real.points, 3)
    (a, b, c) = (points[0], points[1], points[2])
    if not [(a, b), (b, c), (a, c)].all(pair => survey.exact.has(pair)) { continue }

    size = rounded(real.size_of(Angle(a, b, c)) * F64(parts_of_a_degree))
    expect survey.exact.has((b, a))
    claim survey.figure().is_plane_between(a, b)
    claim survey.figure().is_plane_among(a, b, c)
    claim survey.figure().angle(a, b, c) == size.value()
  }
}

test "real kites obey the fifth postulate" (seed: u32) {
  var rng = random.new(seed)
  real = if each(false, true) { RealFigure(edit rng) } else { RoundFigure(edit rng).real }
  survey = Survey(real)
  for (p, q), _ in survey.bearings {
    others = real.points.filter(point => point != p and point != q)
    for (a, b) in survey.exact {
      is_exact = [(p, q), (p, a), (p, b)].all(pair => survey.exact.has(pair))
      if is_exact and others.has(a) and others.has(b) {
        claim survey.figure().is_plane_across(a, b, p, q)
      }
    }
  }
}

test "a statement about shape is true for the proofs just when it's true of the coordinates" (
  seed: u32,
) {
  var rng = random.new(seed)
  original = RealFigure(edit rng)
  facts = parse(original.facts(edit rng, 10).join("\n")).facts
  for real in [original, original.disturbed(edit rng)] {
    survey = Survey(real)
    for statement in facts.flat_map(fact => fact.statements) {
      if statement is :equation(_) { continue }  // A survey has no sizes of angles.
      expect original.satisfies(statement)
      is_true = real.satisfies(statement)
      claim survey.figure().satisfies(statement) == is_true
    }
  }
}

test "a statement about a circle is true for the proofs just when it's true of the coordinates" (
  seed: u32,
) {
  var rng = random.new(seed)
  round = RoundFigure(edit rng)
  shuffled = Circle {
    ..round.circle,
    points: rng.sample(round.circle.points, round.circle.points.size),
  }

  var statements: List<Statement> = [:circle(round.circle), :circle(shuffled)]
  for tangent in round.tangents() { statements.push(:tangent(tangent)) }
  expect round.real.satisfies(statements[0])
  for real in [round.real, round.real.disturbed(edit rng)] {
    survey = Survey(real)
    for statement in statements {
      is_true = real.satisfies(statement)
      claim survey.figure().satisfies(statement) == is_true
    }
  }
}

test "a circle with no named center is true for the proofs just when it's true of the coordinates" (
  seed: u32,
) {
  var rng = random.new(seed)
  round = RoundFigure(edit rng)
  circle = Circle {
    center: none,
    points: rng.sample(round.circle.points, round.circle.points.size),
  }

  if circle.points.size < 3 { return }

  var survey = Survey(round.real), statements: List<Statement> = [:circle(circle)]
  survey.centers[circle.points] = round.circle.center else panic("the figure has no center")
  for tangent in round.tangents() {
    statements.push(:tangent(shapes.Tangent { ..tangent, circle }))
  }

  for statement in statements {
    is_true = round.real.satisfies(statement)
    claim survey.figure().satisfies(statement) == is_true
  }
}
