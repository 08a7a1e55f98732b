// Checks an argument against the problem before it's shown. This check is proved, so the code that
// finds and retells an argument needn't be.
import ./argument { Step }
import ./checks/algebra
import ./checks/circles
import ./checks/lines
import ./checks/orders
import ./checks/parallels
import ./checks/rays
import ./checks/sides
import ./checks/tangents
import ./checks/triangles
import ./checks/ways_round
import ./geometry { Figure, entails }
import ./problem { Fact }
import ./shapes { Angle }
import ./statement { Statement }
import ./value { Value }

pub spec fn describe(facts: [Fact], figure: Figure) -> Bool {
  figure.is_plane() and every fact in facts { figure.fits(fact.statements) }
}

pub spec fn all_true(steps: [Step], figure: Figure) -> Bool {
  every step in steps { figure.satisfies(step.statement) }
}

pub spec fn cited_by(step: Step, steps: [Step]) -> [Statement] {
  step.cites.map(cited => steps.get(cited)?.statement else Statement.impossible)
}

pub spec fn cites_only_earlier(steps: [Step]) -> Bool {
  every position, step in steps {
    every cited in step.cites { 0 <= cited < position }
  }
}

// Each step but the last is cited.
pub fn lead_to_last(steps: [Step]) -> Bool {
  every position in 0..steps.size - 1 { steps.any(step => step.cites.has(position)) }
}

// The step is marked as given at this fact's place, and says just what the fact does.
pub fn quotes(step: Step, fact: Fact) -> Bool {
  step.reason is :given(place) and place == fact.place and fact.statements.has(step.statement)
}

// An argument, and the facts that it rests on.
pub type Checked { pub readonly steps: List<Step>, pub readonly facts: List<Fact> }
  claim cites_only_earlier(@steps)
  claim lead_to_last(@steps)
  // Each given step quotes one of the facts, and each of the facts is quoted.
  claim every step in @steps {
    if step.reason is :given(_) {
      any fact in @facts { quotes(step, fact) }
    }
  }
  claim every fact in @facts {
    any step in @steps { quotes(step, fact) }
  }
  // Each other step follows from just the steps that it cites.
  claim every step in @steps {
    step.reason is :given(_) or entails(cited_by(step, @steps), step.statement)
  }
  // So every step is true of any figure that the facts are true of.
  claim every figure: Figure {
    if describe(@facts, figure) { all_true(@steps, figure) }
  }

pub spec fn Checked.rests_on(self, facts: [Fact]) -> Bool {
  claim if result {
    every figure: Figure {
      if describe(facts, figure) { describe(@facts, figure) }
    }
  }

  every fact in @facts { facts.has(fact) }
}

// Panics if the argument is faulty, which only a bug could cause.
pub fn Checked.new(steps: [Step], facts: [Fact]) -> Checked {
  claim result.steps == steps
  claim result.rests_on(facts)

  check(steps, facts) else panic("an argument doesn't follow from the facts")
}

fn check(steps: [Step], facts: [Fact]) -> Checked? {
  claim if result is some(checked) { checked.steps == steps and checked.rests_on(facts) }

  quoted = facts.filter(fact => steps.any(step => quotes(step, fact)))
  for position, step in steps {
    // The proof goes a step at a time: each is true because those before it are.
    invariant every figure: Figure {
      if describe(quoted, figure) { all_true(steps[..position], figure) }
    }

    if not step.cites.all(cited => 0 <= cited < position) { return none }
    if not follows(step, step.cites.map(cited => steps[cited].statement)) { return none }
    if step.reason is :given(_) and not quoted.any(fact => quotes(step, fact)) { return none }
  }

  if not lead_to_last(steps) { return none }
  Checked { steps, facts: quoted }
}

// Returns the value that the last step gives the angle.
pub fn Checked.value_of(self, angle: Angle) -> Value {
  // The angle can have no other size.
  claim result.denominator.value() > 0
  claim every figure: Figure {
    if describe(@facts, figure) {
      result.denominator.value() * figure.size_of(angle) == figure.degrees(result.numerator.value())
    }
  }

  if @steps[@steps.size - 1].statement is :equation(last)
      and last.angles.terms is [term]
      and term.key == angle
      and not term.factor.is_zero() {
    numerator = if term.factor.negative { last.degrees.neg() } else { last.degrees }
    return Value { numerator, denominator: term.factor.magnitude }
  }

  panic("the argument doesn't end with the angle's value")
}

// Returns true if the step is a use of the rule that it names, on the statements that it cites.
fn follows(step: Step, cited: [Statement]) -> Bool {
  claim if result { step.reason is :given(_) or entails(cited, step.statement) }

  stated = step.statement
  match step.reason {
    :given(_) => cited.is_empty()
    :substitution(sources) => algebra.is_substitution(stated, cited, step.cites, sources)
    :disagreement(sources) =>
      stated is :impossible and algebra.is_disagreement(cited, step.cites, sources)
    :sides_differ => stated is :impossible and algebra.sides_differ(cited)
    :out_of_range => stated is :impossible and algebra.is_out_of_range(cited)
    :angle_sum(triangle) => triangles.is_angle_sum(stated, cited, triangle)
    :not_flat => triangles.is_not_flat(stated, cited)
    :exterior_angle(triangle) => lines.is_exterior_angle(stated, cited, triangle)
    :straight_angle => lines.is_straight_angle(stated, cited)
    :same_ray => lines.is_same_ray(stated, cited)
    :same_angle => lines.is_same_angle(stated, cited)
    :linear_pair => lines.is_linear_pair(stated, cited)
    :vertical_angles => lines.is_vertical_angles(stated, cited)
    :base_angles(triangle) => sides.is_base_angles(stated, cited, triangle)
    :opposite_sides(triangle) => sides.is_opposite_sides(stated, cited, triangle)
    :chain_of_lengths => sides.is_chain_of_lengths(stated, cited)
    :part_equals_whole => stated is :impossible and sides.is_part_equals_whole(cited)
    :same_direction => parallels.is_same_direction(stated, cited)
    :one_parallel => parallels.is_one_parallel(stated, cited)
    :alternate_angles => parallels.is_alternate_angles(stated, cited)
    :co_interior_angles => parallels.is_co_interior_angles(stated, cited)
    :corresponding_angles => parallels.is_corresponding_angles(stated, cited)
    :points_both_ways(arrow) => stated is :impossible and parallels.points_both_ways(cited, arrow)
    :adjacent_angles => rays.is_adjacent_angles(stated, cited)
    :angles_at_a_point => rays.is_angles_at_a_point(stated, cited)
    :beside_straight_angle => ways_round.is_beside_straight_angle(stated, cited)
    :within_half_turn => ways_round.is_within_half_turn(stated, cited)
    :no_shorter_way(needed) => ways_round.is_no_shorter_way(stated, cited, needed)
    :inscribed_triangle => circles.is_inscribed_triangle(stated, cited)
    :order_of_chords => circles.is_order_of_chords(stated, cited)
    :equal_radii => circles.is_equal_radii(stated, cited)
    :same_segment => circles.is_same_segment(stated, cited)
    :cyclic_quadrilateral => circles.is_cyclic_quadrilateral(stated, cited)
    :semicircle => circles.is_semicircle(stated, cited)
    :angle_at_center => circles.is_angle_at_center(stated, cited)
    :tangent_meets_radius => tangents.is_tangent_meets_radius(stated, cited)
    :two_tangents => tangents.is_two_tangents(stated, cited)
    :along_tangent => tangents.is_along_tangent(stated, cited)
    :tangent_cuts_circle => stated is :impossible and tangents.cuts_circle(cited)
    :tangent_between_chords => stated is :impossible and tangents.runs_between_chords(cited)
    :two_tangent_lines => stated is :impossible and tangents.are_two_tangent_lines(cited)
    :three_tangents => stated is :impossible and tangents.are_three_tangents(cited)
    :alternate_segment => tangents.is_alternate_segment(stated, cited)
    :tangent_before_chords => tangents.is_tangent_before_chords(stated, cited)
    :renamed_rays => orders.is_renamed_rays(stated, cited)
  }
}
