// Words an outcome for the student.
import unicode
import ./argument { Step }
import ./conflict { Conflict }
import ./methods { method_of }
import ./problem { Problem }
import ./shapes { Point }
import ./solve { Answer, Outcome }

pub fn report(problem: Problem, outcome: Outcome) -> Text {
  match outcome {
    :answers(answers) if answers.all(answer => answer.argument is not none) =>
      answers.map(answer_text).join("\n")
    :answers(answers) => (answers.map(answer_text) + hints(problem)).join("\n")
    :contradiction(conflicts) => "The facts contradict each other, so no angle is worked out.\n\n"
      + conflicts.map(conflict_text).join("\n")
  }
}

// One for each center where the order of the radii could have given an angle.
fn hints(problem: Problem) -> List<Text> {
  var centers = Set<Point>(), ordered = Set<Point>()
  for statement in problem.facts.flat_map(fact => fact.statements) {
    match statement {
      :circle(circle) if circle.points.size >= 3 and circle.center is some(center) =>
        centers.add(center)
      :fan(rays) | :around(rays) => ordered.add(rays.vertex)
      else => {}
    }
  }

  centers.difference(ordered).map(center => {
    "Hint: the order of the radii isn't given. Try `around {center}:` or `rays {center}:`.\n"
  })
}

fn conflict_text(conflict: Conflict) -> Text {
  var text: Text = if conflict.facts().size == 1 {
    "This fact can't be true:\n"
  } else {
    "These facts can't all be true:\n"
  }

  for fact in conflict.facts() { text += "  line {fact.place.line_number}: {fact.text}\n" }
  text += "\n{argument_text(conflict.argument.steps)}"

  statements = conflict.facts().flat_map(fact => fact.statements)
  if statements.any(statement => statement is :parallel(_, _)) {
    text += "\nRemember: AB || DC also says that A to B and D to C point the same way.\n"
  }

  if statements.any(statement => statement is :around(_)) {
    text += "\nRemember: `around` says that no gap is more than 180°. At a corner, use `rays`.\n"
  }

  if statements.any(statement => statement is :circle(_)) {
    text += "\nRemember: `circle` lists its points in their order round it.\n"
  }

  text
}

fn answer_text(answer: Answer) -> Text {
  name = answer.question.name
  argument = answer.argument
    else return "These rules leave {name} open: the equations don't force a value.\n"
  value = argument.value_of(answer.question.angle)
  "{name} = {value}\n\n{argument_text(argument.steps)}"
}

fn argument_text(steps: [Step]) -> Text {
  var rows = List<List<Text>>()
  for position, step in steps {
    rows.push(["  {position + 1}.", "{step.statement}", reason_text(step, steps)])
  }

  unicode.format_table(rows, [:right])
}

fn reason_text(step: Step, steps: [Step]) -> Text {
  cites = step.cites
  name: Text = match step.reason {
    :given(place) => "given on line {place.line_number}"
    :angle_sum(triangle) => "angle sum of triangle {triangle}"
    :exterior_angle(triangle) => "exterior angle of triangle {triangle}"
    :straight_angle => "straight angle"
    :same_ray => "both arms are one ray"
    :same_angle => "two names for one angle"
    :linear_pair => "angles on a straight line"
    :vertical_angles => "vertically opposite angles"
    :adjacent_angles => "adjacent angles add up"
    :angles_at_a_point => "angles round a point"
    :beside_straight_angle => "one side of a straight angle"
    :within_half_turn => "adjacent angles that total at most 180°"
    :no_shorter_way(needed) => "adjacent angles, as a shorter way round would need {needed}"
    :not_flat => "an angle is neither 0° nor 180°"
    :base_angles(triangle) => "base angles of isosceles triangle {triangle}"
    :opposite_sides(triangle) => "sides opposite equal angles in {triangle}"
    :chain_of_lengths => "equal to the same length"
    :part_equals_whole => "a segment is longer than a part of it"
    :same_direction => "along or parallel to the same line"
    :one_parallel => "parallels through a point are one line"
    :alternate_angles => "alternate angles"
    :co_interior_angles => "co-interior angles"
    :corresponding_angles => "corresponding angles"
    :points_both_ways(arrow) => "{arrow} would point the same way as {arrow.reversed()}"
    :inscribed_triangle => "three points on a circle"
    :order_of_chords => "chords come in the circle's order"
    :equal_radii => "radii of one circle"
    :same_segment => "angles in the same segment"
    :cyclic_quadrilateral => "opposite angles of a cyclic quadrilateral"
    :semicircle => "angle in a semicircle"
    :angle_at_center => "angle at the center"
    :tangent_meets_radius => "tangent meets radius"
    :two_tangents => "two tangents from one point"
    :along_tangent => "on the line of a tangent"
    :tangent_cuts_circle => "a tangent misses the center and the rest of its circle"
    :tangent_between_chords => "a tangent can't run between two chords"
    :two_tangent_lines => "a circle has one tangent at each point"
    :three_tangents => "at most two tangents from one point"
    :alternate_segment => "alternate segment"
    :tangent_before_chords => "chords follow a tangent in the circle's order"
    :renamed_rays => "two names for one ray"
    :out_of_range if cites.size == 1 => "every angle is from 0° to 180°"
    :out_of_range => "the triangle would be flat"
    :substitution(_) => match method_of(step.equation(), cites.map(at => steps[at].equation())) {
      :substitute =>
        return "substitute{numbers(cites[..cites.size - 1])} into{numbers(cites.last_items(1))}"
      :add => "add"
      :combine => "combine"
    }
    :sides_differ => "the two sides differ"
    :disagreement(_) => "the equations disagree"
  }

  name + numbers(cites)
}

// Writes " (2, 5)", with its leading space, or nothing if no step is cited.
fn numbers(cites: [Int]) -> Text {
  if cites.is_empty() { return "" }
  " ({cites.sorted().map(position => "{position + 1}").join(", ")})"
}
