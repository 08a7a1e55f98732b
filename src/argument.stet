// An argument is a list of steps, each with its reason and the earlier steps that it rests on.
import graph { Graph }
import ./elimination { Row }
import ./equation { Equation }
import ./problem { Place }
import ./shapes { Arrow, Triangle }
import ./statement { Statement }
import ./sum { Sum }

pub type Reason =
  | given(Place)
  | angle_sum(Triangle)
  | exterior_angle(Triangle)
  | straight_angle
  | same_ray
  | same_angle
  | linear_pair
  | vertical_angles
  | adjacent_angles
  | angles_at_a_point
  | beside_straight_angle
  | within_half_turn
  | no_shorter_way(would_need: Equation)
  | not_flat
  | base_angles(Triangle)
  | opposite_sides(Triangle)
  | chain_of_lengths
  | part_equals_whole
  | same_direction
  | one_parallel
  | alternate_angles
  | co_interior_angles
  | corresponding_angles
  | points_both_ways(Arrow)
  | inscribed_triangle
  | order_of_chords
  | equal_radii
  | same_segment
  | cyclic_quadrilateral
  | semicircle
  | angle_at_center
  | tangent_meets_radius
  | two_tangents
  | along_tangent
  | tangent_cuts_circle
  | tangent_between_chords
  | two_tangent_lines  // Two tangents at one point aren't one line.
  | three_tangents     // Three tangents go from one point to one circle.
  | alternate_segment
  | tangent_before_chords
  | renamed_rays
  | sides_differ
  | out_of_range            // It cites an equation, and then a triangle if that matters.
  | substitution(Sum<Int>)  // These multiples of the cited equations add up to this one.
  | disagreement(Sum<Int>)  // They add up to something like 0° = 10°.

// `cites` holds positions in the argument. For a substitution, the last is what's substituted into.
// Some substitutions are shown as adding or combining, which `methods` decides.
pub data Step { statement: Statement, reason: Reason, cites: List<Int> }

pub fn Step.equation(self) -> Equation {
  :equation(found) = @statement else panic("the step isn't an equation")
  found
}

pub type Argument { pub readonly steps: List<Step> = [], positions: Map<Statement, Int> = Map() }

pub fn Argument.new() -> Argument { Argument {} }

pub fn Argument.find(self, statement: Statement) -> Int? {
  @positions.get(statement.standard_form())
}

// Returns the step's position. If an earlier step says the same thing, that one stands for it.
pub fn Argument.add(
  edit self,
  statement: Statement,
  reason: Reason,
  cites: [Int],
) -> ignorable Int {
  require cites.all(cited => 0 <= cited < @steps.size)

  position = @positions.get_or_insert(statement.standard_form(), @steps.size)
  if position == @steps.size {
    @steps.push(Step { statement, reason, cites: Set.of(cites).keys() })
  }

  position
}

pub fn Argument.add_equation(
  edit self,
  added: Equation,
  reason: Reason,
  cites: [Int],
) -> ignorable Int {
  @add(:equation(added.in_lowest_terms()), reason, cites)
}

// The row's sources have to be positions in this argument.
pub fn Argument.add_row(edit self, row: Row) -> Int {
  @add_equation(row.equation, :substitution(row.sources), row.sources.keys())
}

pub fn Argument.equation_at(self, position: Int) -> Equation { @steps[position].equation() }

// Returns just the steps that `conclusion` needs. The given facts come first, as they were
// written, and then each other step comes right before it's used.
pub fn Argument.leading_to(self, conclusion: Int) -> List<Step> {
  needed = Graph.of_lists(@steps.map(step => step.cites)).postorder([conclusion])
  order = needed.sorted_by(at => match @steps[at].reason {
    :given(place) => (0, place.line_number, place.column)
    else => (1, 0, 0)
  })

  var moved_to = Map<Int, Int>()
  for position, at in order { moved_to[at] = position }
  order.map(at => @steps[at].renumbered(moved_to))
}

fn Step.renumbered(self, moved_to: Map<Int, Int>) -> Step {
  reason: Reason = match @reason {
    :substitution(sources) => :substitution(sources.with_keys(at => moved_to[at]))
    :disagreement(sources) => :disagreement(sources.with_keys(at => moved_to[at]))
    else => @reason
  }

  Step { statement: @statement, reason, cites: @cites.map(at => moved_to[at]) }
}
