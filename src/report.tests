// The reason is what a student copies out, so each one's words are pinned here, beside a step that
// it's right for and the steps that it cites.
import random
import ./asking { columns_of, printed_steps, reply, why_not }
import ./checks/stating { stated }
import ./real_figures { RealFigure }
import ./round_figures { any_round_problem }
import ./tangles { ray_tangle }

test "the reasons about one triangle" {
  expect printed_steps("ABC = 50; BCA = 60; find CAB")
    .has("∠ABC + ∠ACB + ∠BAC = 180°: angle sum of triangle ABC")

  // There's a triangle on each side of C.
  figure = "triangle ABC ACD; line B C D"
  expect printed_steps("{figure}; CAB = 50; ABC = 60; find ACD")
    .has("∠ABC + ∠BAC = ∠ACD: exterior angle of triangle ABC <- BCD is a straight line")
  expect printed_steps("{figure}; CAD = 50; ADC = 60; find ACB")
    .has("∠ACB = ∠ADC + ∠CAD: exterior angle of triangle ACD <- BCD is a straight line")
}

test "the reason that a part of a triangle isn't flat" {
  expect printed_steps("triangle ABC; line B D C; BAD = ABD; BD = DC; find BAC")
    .has("ABD is a triangle: an angle is neither 0° nor 180° <- ABC is a triangle <- ∠ABC = ∠ABD")
}

test "the reasons about straight lines" {
  line = "ABC is a straight line"
  expect printed_steps("line A B C; find ABC").has("∠ABC = 180°: straight angle <- {line}")
  expect printed_steps("line A B C; find BAC").has("∠BAC = 0°: both arms are one ray <- {line}")
  expect printed_steps("line A B C; PAB = 30; find PAC")
    .has("∠BAP = ∠CAP: two names for one angle <- {line}")
  expect printed_steps("line A B C; line P B Q; ABP = 35; find CBQ")
    .has("∠ABP = ∠CBQ: vertically opposite angles <- {line} <- PBQ is a straight line")

  steps = printed_steps("ABC = 180; ABD = 50; find DBC")
  expect steps.has("{line}: straight angle <- ∠ABC = 180°")
  expect steps.has("∠ABD + ∠CBD = 180°: angles on a straight line <- {line}")
}

test "the reason that the arms of 0° point the same way" {
  expect printed_steps("BAC = 0; AB || DE; ACD = 40; find CDE")
    .has("AB ∥ AC, pointing the same way: both arms are one ray <- ∠BAC = 0°")
}

test "the reasons about parallels" {
  way = "pointing the same way"
  expect printed_steps("AB || CD; ABC = 70; find BCD")
    .has("∠ABC = ∠BCD: alternate angles <- AB ∥ CD, {way}")
  expect printed_steps("AB || DC; ABC = 70; find BCD")
    .has("∠ABC + ∠BCD = 180°: co-interior angles <- AB ∥ DC, {way}")
  expect printed_steps("line A D B; DE || BC; ADE = 70; find ABC")
    .has("∠ABC = ∠ADE: corresponding angles <- ADB is a straight line <- DE ∥ BC, {way}")
  expect printed_steps("AB || AC; find BAC")
    .has("∠BAC = 0°: parallels through a point are one line <- AB ∥ AC, {way}")
  expect printed_steps("AB || PQ; PQ || DC; ABC = 70; find BCD")
    .has("BA ∥ CD, {way}: along or parallel to the same line <- AB ∥ PQ, {way} <- PQ ∥ DC, {way}")
}

test "the reasons about rays" {
  expect printed_steps("rays B: A D C; ABD = 20; DBC = 30; find ABC")
    .has("∠ABC = ∠ABD + ∠CBD: adjacent angles add up <- BA, BD, BC are in order within 180°")

  around = "OA, OB, OC, OD are in order all round O"
  expect printed_steps("around O: A B C D; AOB + BOC = 70; find AOC").has(
    "∠AOB + ∠BOC = ∠AOC: adjacent angles that total at most 180° <- {around} <- ∠AOB + ∠BOC = 70°"
  )

  steps = printed_steps("around O: A B C D; AOC = 100; AOB = 30; find BOC")
  expect steps.has("∠AOB + ∠AOD + ∠BOC + ∠COD = 360°: angles round a point <- {around}")
  expect steps.has(
    "∠AOB + ∠BOC = ∠AOC: adjacent angles, as a shorter way round would need ∠BOC = 230°"
      + " <- {around} <- ∠AOD + ∠BOC + ∠COD = ∠AOC + 230°"
  )

  expect printed_steps("around O: A B C D E F; AOD = 180; AOB = 30; COD = 40; find BOC").has(
    "OA, OB, OC, OD are in order within 180°: one side of a straight angle"
      + " <- OA, OB, OC, OD, OE, OF are in order all round O <- ∠AOD = 180°"
  )
}

test "the reasons about equal sides" {
  steps = printed_steps("ABC = ACB; ACB = 70; AB = AD; CAD = 50; find ACD")
  expect steps.has("ABC is a triangle: an angle is neither 0° nor 180° <- ∠ACB = 70°")
  expect steps.has(
    "AB = AC: sides opposite equal angles in ABC <- ∠ABC = ∠ACB <- ABC is a triangle"
  )
  expect steps.has("AC = AD: equal to the same length <- AB = AD <- AB = AC")
  expect steps.has("∠ACD = ∠ADC: base angles of isosceles triangle ACD <- AC = AD")
}

test "the reasons that a circle gives by itself" {
  circle = "A, B, C, D are in order on a circle"
  expect printed_steps("circle A B C D; ABC = 0; find ABC")
    .has("ABC is a triangle: three points on a circle <- {circle}")
  expect printed_steps("circle A B C D; BCA = 20; ACD = 30; find BCD")
    .has("CD, CA, CB are in order within 180°: chords come in the circle's order <- {circle}")
  expect printed_steps("circle O: A B C D; AOB = 100; find OAB")
    .has("AO = BO: radii of one circle <- {circle} with center O")
}

test "the reason that another point is on a tangent" {
  expect printed_steps("circle O: A B; tangent TA SB; line T A S; ASB = 50; find SAB").has(
    "SA is a tangent at A: on the line of a tangent"
      + " <- TA is a tangent at A <- TAS is a straight line"
  )
}

test "the reason that places a tangent among the chords" {
  expect printed_steps("circle A B C D; tangent TA; line T C D; TAB = 30; find ADB").has(
    "AT, AB, AC, AD are in order within 180°: chords follow a tangent in the circle's order"
      + " <- A, B, C, D are in order on a circle <- TA is a tangent at A <- TCD is a straight line"
  )
}

test "the reason that a radius has its place in an order" {
  expect printed_steps("circle O: A B C; line O A P; around O: P B C; AOB = 100; find ACB").has(
    "OA, OB, OC are in order all round O: two names for one ray"
      + " <- OP, OB, OC are in order all round O <- ∠AOP = 0°"
  )
}

test "the reasons that a figure is impossible" {
  way = "pointing the same way"
  expect why_not("line A B C; AB = AC")
    == "a segment is longer than a part of it <- ABC is a straight line <- AB = AC"
  expect why_not("AB || CD; AB || DC")
    == "AB would point the same way as BA <- AB ∥ CD, {way} <- AB ∥ DC, {way}"
  expect why_not("circle A B C; tangent TA; line T A B")
    == "a tangent misses the center and the rest of its circle"
      + " <- A, B, C are in order on a circle <- BA is a tangent at A"
  expect why_not("ABC = 200") == "every angle is from 0° to 180° <- ∠ABC = 200°"
  expect why_not("triangle ABC; ABC = 180")
    == "the triangle would be flat <- ABC is a triangle <- ∠ABC = 180°"
  expect why_not("ABC = ABC + 1") == "the two sides differ <- 0° = 1°"
  expect why_not("ABC = 1; ABC = 2") == "the equations disagree <- ∠ABC = 1° <- ∠ABC = 2°"
}

fn hint(center: Str) -> Text {
  "\nHint: the order of the radii isn't given. Try `around {center}:` or `rays {center}:`.\n"
}

test "an open angle gets a hint for each center whose radii have no order" {
  open = "These rules leave ∠ACB open: the equations don't force a value.\n"
  figure = "circle O: A B C\nAOB = 100\nfind ACB"
  expect reply(figure) == open + hint("O")
  expect reply("{figure}; circle O: D E F; rays A: B O C") == open + hint("O")
  expect reply("{figure}; circle P1: D E F") == open + hint("O") + hint("P1")
  expect reply("{figure} AOB").ends_with("given on line 2\n{hint("O")}")

  expect reply("{figure}; {each("rays O: X Y", "around O: X Y Z")}") == open
  expect reply("{each("circle A B C", "circle O: A B; circle O: C")}; find ACB") == open
  expect not reply("circle O: A B C; AOB = 100; find OAB").contains("Hint")
}

test "a given step names its line, counting comments and blank lines" {
  expect printed_steps("# A problem\n\nfind ABC\nABC = 40") == ["∠ABC = 40°: given on line 4"]
}

test "each value and equation that's printed reads back as true of a real figure" (seed: u32) {
  var rng = random.new(seed)
  figure = RealFigure(edit rng)
  var lines = figure.facts(edit rng, 8)
  lines += figure.questions(edit rng, 6)

  text = reply(lines.join("\n"))
  for answer in text.lines().filter(line => line.starts_with("∠")) {
    expect figure.satisfies(stated(answer))
  }

  for line in text.lines().filter(line => line.starts_with(" ")) {
    statement = columns_of(line)[1]
    if statement.contains(" = ") { expect figure.satisfies(stated(statement)) }
  }
}

// A printed equation's left side less its right: the factor of each angle, and the degrees at "°".
type Terms = Map<Text, F64>

fn number_in(text: Str) -> F64 {
  (top, bottom) = text.cut('/')
  (top.to_float() else panic("that isn't a number")) / (bottom?.to_float() else 1.0)
}

fn terms_of(printed: Str) -> Terms {
  var terms = Terms()
  for at, side in printed.split_text(" = ").list() {
    for term in side.split_text(" + ") {
      (factor, angle) = term.trim_suffix("°").cut_text("∠")
      size = if factor.is_empty() { 1.0 } else { number_in(factor) }
      terms[angle else "°"] = if at == 0 { size } else { -size }
    }
  }

  terms
}

fn is_nothing(parts: [(F64, Terms)]) -> Bool {
  parts.flat_map(part => part.1.keys()).all(key => {
    parts.sum(((times, terms)) => times * (terms.get(key) else 0.0)).abs() < 1e-7
  })
}

// What a student would call the step, going just by what's printed.
fn verb_for(step: Str, cited: [Text]) -> Str {
  (found, known) = (terms_of(step), cited.map(each => terms_of(each)))
  if known.any(terms => terms.any((key, _) => key != "°" and not found.has(key))) {
    return "substitute"
  }

  rights = cited.map(each => each.cut_text(" = ").1 else panic("that isn't an equation"))
  if rights is [one, other] and one == other and not one.contains("∠") {
    angle = found.keys()[0]
    times = ((known[0].get(angle) else 0.0) - (known[1].get(angle) else 0.0)) / found[angle]
    if is_nothing([(1.0, known[0]), (-1.0, known[1]), (-times, found)]) { return "substitute" }
  }

  if is_nothing(known.map(terms => (1.0, terms)) + [(-1.0, found)]) { "add" } else { "combine" }
}

test "each step of algebra is named for what it does to the equations as they're printed" (
  seed: u32,
) {
  var rng = random.new(seed)
  lines = if each(false, true) { ray_tangle(edit rng) } else { any_round_problem(edit rng) }
  var statements = Map<Int, Text>()
  text = reply(lines.join("\n"))
  for line in text.lines() {
    [number, statement, reason] = columns_of(line) else continue
    statements[number.trim_suffix(".").to_int() else continue] = statement
    verb = reason.cut(' ').0
    if not ["substitute", "add", "combine"].has(verb) { continue }

    cites = reason.split_in(ascii_set("(), ")).filter_map(word => word.to_int())
    expect verb == verb_for(statement, cites.map(cited => statements[cited]))
  }
}
