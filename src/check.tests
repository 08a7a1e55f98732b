import big { Integer }
import random
import ./argument { Reason }
import ./asking { verdict }
import ./chase { Chase }
import ./checks/stating { statements }
import ./drawing { Drawing }
import ./parse { parse }
import ./problem { Place }
import ./real_figures { RealFigure }
import ./round_figures { RoundFigure, any_round_problem }
import ./shapes { Triangle }
import ./sum { Sum }
import ./tangles { tangent_tangle, tangle }

fn weights(first: Int, second: Int) -> Sum<Int> {
  sum.combine(Integer.from_int(first), sum.single(0), Integer.from_int(second), sum.single(1))
}

fn accepts(facts: Str, statement: Statement, reason: Reason, cites: [Int] = [0, 1]) -> Bool {
  earlier = statements(facts)
  follows(Step { statement, reason, cites }, cites.map(cited => earlier[cited]))
}

test "a substitution has to be exact, and cite what it uses" {
  (facts, reason) = ("2 ABC + DEF = 90; DEF = 20", Reason.substitution(weights(1, -1)))
  expect accepts(facts, statements("ABC = 35")[0], reason)
  expect not accepts(facts, statements(each("ABC = 70", "XYZ = 35"))[0], reason)
  expect not accepts(facts, statements("ABC = 35")[0], reason, [0])
  expect not accepts(facts, statements("ABC = 35")[0], :substitution(weights(0, 0)))
}

test "equations that agree aren't a contradiction" {
  expect accepts("ABC = 10; ABC = 20", :impossible, :disagreement(weights(1, -1)))
  expect not accepts("ABC = 10; ABC = 10", :impossible, :disagreement(weights(1, -1)))
  expect not accepts("ABC = 10; DEF = 20", :impossible, :disagreement(weights(1, -1)))
}

test "a fact whose angles cancel is only impossible if its numbers differ" {
  expect accepts("ABC = ABC - 0.5", :impossible, :sides_differ, [0])
  expect not accepts(each("ABC + 1/2 = ABC + 0.5", "ABC = 200"), :impossible, :sides_differ, [0])
  expect verdict("ABC = 40 = 80/2; find ABC") == "40°"
}

test "the ends of an angle's range are only ruled out by its own triangle" {
  expect accepts(each("ABC = 181", "ABC + DEF = -1"), :impossible, :out_of_range, [0])
  expect not accepts(each("ABC = 180", "ABC - DEF = -1"), :impossible, :out_of_range, [0])
  expect accepts("ABC - DEF = 180; triangle DEF", :impossible, :out_of_range)
  expect not accepts("ABC - DEF = 180; triangle ABD", :impossible, :out_of_range)
}

test "a given value is read off, whichever side its angle is on" {
  expect verdict("40 = ABC; find ABC") == "40°"
  expect verdict("CBA=7ABC;findCBA") == "0°"
}

fn given(line_number: Int, text: Str) -> Step {
  Step {
    statement: statements(text)[0],
    reason: :given(Place { line_number, column: 1 }),
    cites: [],
  }
}

// The lines that the argument rests on, or none if it's refused.
fn lines_used(facts: Str, steps: [Step]) -> List<Int>? {
  checked = try check(steps, parse(facts).facts)
  checked.facts.map(fact => fact.place.line_number)
}

test "a given step has to say what its own line does" {
  facts = "ABC = 10\nDEF = GHI = 20"
  expect lines_used(facts, [given(1, "ABC = 10")]) == [1]
  expect lines_used(facts, [given(2, each("DEF = GHI", "GHI = 20"))]) == [2]
  expect lines_used(facts, [given(each(0, 2, 3), "ABC = 10")]) is none
  expect lines_used(facts, [given(1, "ABC = 11")]) is none
  expect lines_used(facts, [given(2, "DEF = 20")]) is none
}

test "an argument rests on just the facts that lead to its last step" {
  facts = "ABC = 10\nAB = AC\nABC = 20"
  (first, second) = (given(1, "ABC = 10"), given(3, "ABC = 20"))
  clash = Step { statement: :impossible, reason: :disagreement(weights(1, -1)), cites: [0, 1] }
  expect lines_used(facts, [first, second, clash]) == [1, 3]
  expect lines_used(facts, [first, second, given(2, "AB = AC"), clash]) is none
  expect lines_used(facts, [first, clash, second]) is none
}

// Every reason that holds nothing, or just one of these triangles.
fn reasons_about(named: [Triangle]) -> List<Reason> {
  var reasons: List<Reason> = [
    :straight_angle,
    :same_ray,
    :same_angle,
    :linear_pair,
    :vertical_angles,
    :adjacent_angles,
    :angles_at_a_point,
    :beside_straight_angle,
    :within_half_turn,
    :not_flat,
    :chain_of_lengths,
    :part_equals_whole,
    :same_direction,
    :one_parallel,
    :alternate_angles,
    :co_interior_angles,
    :corresponding_angles,
    :sides_differ,
    :out_of_range,
    :inscribed_triangle,
    :order_of_chords,
    :equal_radii,
    :same_segment,
    :cyclic_quadrilateral,
    :semicircle,
    :angle_at_center,
    :tangent_meets_radius,
    :two_tangents,
    :along_tangent,
    :tangent_cuts_circle,
    :tangent_between_chords,
    :two_tangent_lines,
    :three_tangents,
    :alternate_segment,
    :tangent_before_chords,
    :renamed_rays,
  ]

  for triangle in named {
    reasons.extend([:angle_sum(triangle), :exterior_angle(triangle)])
    reasons.extend([:base_angles(triangle), :opposite_sides(triangle)])
  }

  reasons
}

test "each finding passes the check with its own reason, and with no other" (seed: u32) {
  var rng = random.new(seed)
  figure = RealFigure(edit rng)
  other = figure.disturbed(edit rng)
  var facts = figure.facts(edit rng, 7)
  facts += other.facts(edit rng, 1)
  if each(false, true) { facts = tangle(edit rng) }
  expect_own_reasons(edit rng, facts)
}

test "each finding about a circle passes the check with just its own reason" (seed: u32) {
  var rng = random.new(seed)
  lines = any_round_problem(edit rng)
  expect_own_reasons(edit rng, lines)
}

test "each finding about tangents passes the check with just its own reason" (seed: u32) {
  var rng = random.new(seed)
  lines = tangent_tangle(edit rng)
  expect_own_reasons(edit rng, lines)
}

fn expect_own_reasons(edit rng: random.Rng, facts: [Text]) {
  problem = parse(facts.join("\n"))
  drawing = Drawing(problem)
  steps = Chase(problem.facts, drawing).findings.steps

  for step in steps {
    cited = step.cites.map(at => steps[at].statement)
    expect follows(step, cited)
    if step.reason is :given(_) or rng.below(8) > 0 { continue }

    for reason in reasons_about(drawing.triangles()) {
      expect follows(Step { ..step, reason }, cited) == (reason == step.reason)
    }
  }
}
