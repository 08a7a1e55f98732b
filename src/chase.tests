import random
import ./equation { Equation }
import ./plain_chase { plain_chase }
import ./parse { parse }
import ./real_figures { RealFigure }
import ./round_figures { RoundFigure, any_round_problem, circle_line, relisted }
import ./shapes { Angle, Circle }
import ./tangles { tangent_tangle, tangle }

test "each finding is true, in any figure where the steps that it cites are" (seed: u32) {
  var rng = random.new(seed)
  figure = RealFigure(edit rng)
  facts = figure.facts(edit rng, 12)
  expect_true_findings(edit rng, figure, facts)
}

test "each finding about a circle is true, in any figure where the steps that it cites are" (
  seed: u32,
) {
  var rng = random.new(seed)
  figure = RoundFigure(edit rng)
  lines = figure.problem(edit rng, is_true: true)
  expect_true_findings(edit rng, figure.real, lines)
}

fn expect_true_findings(edit rng: random.Rng, figure: RealFigure, lines: [Text]) {
  problem = parse(lines.join("\n"))
  steps = Chase(problem.facts, Drawing(problem)).findings.steps
  for step in steps { expect figure.satisfies(step.statement) }

  for _ in 0..6 {
    other = figure.disturbed(edit rng)
    is_true = steps.map(step => other.satisfies(step.statement))
    for position, step in steps {
      if step.reason is not :given(_) and step.cites.all(cited => is_true[cited]) {
        expect is_true[position]
      }
    }
  }
}

fn missing_from(system: System, other: System) -> List<Text> {
  other.rows.filter_map((_, row) => if system.derive(row.equation) is none {
    some("{row.equation}")
  } else {
    none
  })
}

// Says how the chase differs from the plain one on this problem, if it does.
fn difference(lines: [Text]) -> Text? {
  problem = parse(lines.join("\n"))
  chase = Chase(problem.facts, Drawing(problem))
  what: Text = match (chase.contradiction(), plain_chase(problem)) {
    (some(_), none) => return none
    (some(_), some(_)) => "an extra contradiction"
    (none, none) => "a missed contradiction"
    (none, some(model)) if triangles.known_ranges(chase.findings).above_zero != model.bent =>
      "other triangles are known not to be flat"
    (none, some(model)) => {
      (missed, extra) =
        (missing_from(chase.system, model.system), missing_from(model.system, chase.system))
      if missed.is_empty() and extra.is_empty() { return none }
      "missed {missed}, extra {extra}"
    }
  }

  "{lines.join("; ")}: {what}"
}

// This compares every equation that follows, so a lost rule shows even if it costs no angle its
// value.
test "the chase finds just the equations and contradictions that its slow model does" (seed: u32) {
  var rng = random.new(seed)
  figure = RealFigure(edit rng)
  other = figure.disturbed(edit rng)
  var lines = figure.facts(edit rng, 1 + rng.below(8))
  lines += other.facts(edit rng, rng.below(3))
  lines += figure.questions(edit rng, rng.below(4))
  expect difference(lines) is none
}

test "the chase agrees with its slow model on tangled problems" (seed: u32) {
  var rng = random.new(seed)
  for _ in 0..4 { expect difference(tangle(edit rng)) is none }
}

test "the chase agrees with its slow model on circles" (seed: u32) {
  var rng = random.new(seed)
  expect difference(any_round_problem(edit rng)) is none
}

test "the chase agrees with its slow model on tangents, which are often impossible" (seed: u32) {
  var rng = random.new(seed)
  for _ in 0..2 { expect difference(tangent_tangle(edit rng)) is none }
}

test "the chase agrees with its slow model on radii and chords listed among other rays" {
  problem = each(
    "circle G: A E D C B; rays C: B G A E; around G: D C F B A E",
    "circle G: A B C; tangent DA FB; around C: B A D E G; around G: C E B F A D; line F A D",
    "circle O: A B C; around O: P C Q; AOP = 0; BOP = 0",
  )

  expect difference([problem]) is none
}

// The equations that follow from these lines, or none for a contradiction.
fn system_for(lines: [Text]) -> System? {
  problem = parse(lines.join("\n"))
  chase = Chase(problem.facts, Drawing(problem))
  if chase.contradiction() is none { chase.system } else { none }
}

fn expect_same_equations(lines: [Text], other_lines: [Text]) {
  (one, other) = (system_for(lines), system_for(other_lines))
  expect (one is none) == (other is none)
  if (one, other) is (some(a), some(b)) { expect missing_from(a, b) + missing_from(b, a) == [] }
}

// This needs no model, so it can't share a mistake with one.
test "as much follows from a line in pieces, or from its straight angles, as from the whole" (
  seed: u32,
) {
  var rng = random.new(seed)
  points = rng.sample(["A", "B", "C", "D", "E", "F"], 3 + rng.below(3))
  var others = tangle(edit rng)
  others.push("find {rng.sample(points, 2).join("Z")}")  // This joins Z to just two of the points.
  (start, end) = each(("line ", ""), ("", " = 180"))
  pieces = List.filled_by(points.size - 2, at => "{start}{points[at..at + 3].join("")}{end}")
  expect_same_equations(others + pieces, others + ["line {points.join(" ")}"])
}

// This needs no model. The last spelling leaves the 0° to be worked out.
test "as much follows from an angle of 0° as from parallels through its vertex" (seed: u32) {
  var rng = random.new(seed)
  figure = RealFigure(edit rng)
  others = if each(false, true) { tangle(edit rng) } else { figure.facts(edit rng, 4) }
  [a, b, c] = rng.sample(["A", "B", "C", "D", "E"], 3) else panic("three were asked for")
  zero = "{b}{a}{c}"
  spelling = each("{zero} = 0", "{zero} + XYZ = 50")
  expect_same_equations(others + ["XYZ = 50", spelling], others + ["XYZ = 50", "{a}{b} || {a}{c}"])
}

test "as much follows from a circle's list, wherever it starts and whichever way it goes" (
  seed: u32,
) {
  var rng = random.new(seed)
  lines = any_round_problem(edit rng)
  var other_lines = copy lines
  for fact in parse(lines.join("\n")).facts {
    [:circle(circle)] = fact.statements else continue
    other_lines[fact.place.line_number - 1] =
      circle_line(Circle { ..circle, points: relisted(edit rng, circle.points) })
  }

  expect_same_equations(lines, other_lines)
}

test "an angle from the ray of any 0° that's found has one size by either name" (seed: u32) {
  var rng = random.new(seed)
  system = system_for(tangle(edit rng)) else return
  angles = Set.of(system.rows.values().flat_map(row => row.equation.angles.keys())).keys()
  for zero in angles.filter(angle => system.derive(Equation([angle], [])) is not none) {
    for other in angles.filter(angle => angle.vertex == zero.vertex) {
      for tip in [other.first, other.last].filter(end => end != zero.first and end != zero.last) {
        names = [zero.first, zero.last].map(end => Angle(tip, zero.vertex, end))
        expect system.derive(Equation(names[..1], names[1..])) is not none
      }
    }
  }
}

// Ways to add a point D to the triangle ABC, each with the triangles that it can't leave flat.
const constructions: List<(Text, Text)> = [
  ("line B D C", "ABD ACD"),
  ("line B C D", "ABD ACD"),
  ("line D B C", "ABD ACD"),
  ("AD || BC", "ABD ACD BCD"),
  ("rays B: A D C; ABD = DBC", "ABD BCD"),
  ("rays B: A D C; 2 ABD = DBC", "ABD BCD"),
]

test "listing a triangle that plainly isn't flat adds nothing" (seed: u32) {
  var rng = random.new(seed)
  (construction, implied) = constructions[each(0..constructions.size)]
  var lines: List<Text> = ["triangle ABC", "find ADB BDC"]  // The question joins D to each corner.
  lines.push(construction)
  for _ in 0..1 + rng.below(2) {
    [a, b, c, d] = rng.sample(["A", "B", "C", "D"], 4) else panic("four were asked for")
    lines.extend(["{a}{b}{c} = {a}{c}{b}", "{a}{b} = {a}{d}"])
  }

  if rng.below(2) == 0 { lines += tangle(edit rng) }
  expect_same_equations(lines, lines + ["triangle {implied}"])
}
