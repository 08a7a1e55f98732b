// Elimination reaches its result from many equations at once. This gets there as a student would,
// by small substitutions, which it adds to the argument `told`. Premises are positions in `told`.
import ./argument { Argument }
import ./elimination { Row, System }
import ./equation { Equation }
import ./shapes { Angle }
import ./sum { Sum }

// Adds steps that lead from the premises to the goal, and returns the position of the last.
pub fn derive(edit told: Argument, premises: [Int], goal: Equation) -> Int {
  known = with_values(edit told, premises)
  spell_out(edit told, consequence(told, known, goal))
}

// Adds steps that show that the premises are impossible, and returns the position of the last.
pub fn refute(edit told: Argument, premises: [Int]) -> Int {
  // This stops at two equations, since ∠ABC = 60° beside ∠ABC = 70° is clearer than 0° = 10°.
  last_two = simplify(edit told, disagreement(told, premises).keys(), sum.zero(), 2)
  sources = disagreement(told, last_two)
  told.add(:impossible, :disagreement(sources), sources.keys())
}

// Works out each value that the premises force, easiest first, since numbers are easier to follow
// than unknowns. Returns the positions of the values, and then the premises.
pub fn with_values(edit told: Argument, premises: [Int]) -> List<Int> {
  var values = Map<Angle, Int>()
  for position, step in told.steps {
    if step.statement is :equation(found) and found.angles.terms is [term] {
      values[term.key] = position
    }
  }

  while next_value(told, premises, values) is some((angle, row)) {
    values[angle] = spell_out(edit told, row)
  }

  after_their_values(told, premises, values)
}

fn next_value(told: Argument, premises: [Int], values: Map<Angle, Int>) -> (Angle, Row)? {
  with_one_unknown = premises.filter(premise => {
    told.equation_at(premise).angles.terms.count(term => not values.has(term.key)) == 1
  })

  easiest = with_one_unknown.min_by(premise => told.equation_at(premise).angle_count())
  needed: List<Int> = if easiest is some(premise) { [premise] } else { copy premises }
  system = agreeing_system(told, after_their_values(told, needed, values))
  system.rows.keys()
    .filter(angle => not values.has(angle))
    .filter_map(angle => system.value_of(angle).map(row => (angle, row)))
    .min_by(((_, row)) => row.sources.terms.size)
}

// A system prefers the equations that it meets first, so this has it use the values.
fn after_their_values(told: Argument, premises: [Int], values: Map<Angle, Int>) -> List<Int> {
  angles = premises.flat_map(premise => told.equation_at(premise).angles.keys())
  Set.of(angles.filter(angle => values.has(angle)).map(angle => values[angle]) + premises).keys()
}

fn system_of(told: Argument, premises: [Int]) -> System {
  var system = System()
  for premise in premises { system.add(premise, told.equation_at(premise)) }
  system
}

fn agreeing_system(told: Argument, premises: [Int]) -> System {
  system_of(told, premises) catch _ { panic("the premises disagree") }
}

fn consequence(told: Argument, premises: [Int], goal: Equation) -> Row {
  agreeing_system(told, premises).derive(goal) else panic("the premises don't lead to the goal")
}

fn disagreement(told: Argument, premises: [Int]) -> Sum<Int> {
  _ = system_of(told, premises) catch e { return e.row.sources }
  panic("the premises of a disagreement agree")
}

// Adds steps that lead from the row's sources to its equation, and returns the position of the
// last.
fn spell_out(edit told: Argument, row: Row) -> Int {
  remaining = simplify(edit told, row.sources.keys(), row.equation.angles, 1)
  told.add_row(consequence(told, remaining, row.equation))
}

// The equation of the step at `origin`, after some substitutions that aren't written down yet.
data Draft { origin: Int, row: Row }

fn Draft.new(told: Argument, origin: Int) -> Draft {
  Draft { origin, row: Row(origin, told.equation_at(origin)) }
}

fn Draft.write_down(take self, edit told: Argument) -> Draft {
  cites = @row.sources.keys().sorted_by(cited => cited == @origin)
  position = told.add_equation(@row.equation, :substitution(@row.sources), cites)
  Draft(told, position)
}

fn Draft.has(self, angle: Angle) -> Bool { @row.equation.angles.has(angle) }

// Keeps substituting the simplest equation into the others, until only the wanted angles or
// `fewest` equations are left. Returns the positions of those equations.
fn simplify(edit told: Argument, premises: [Int], wanted: Sum<Angle>, fewest: Int) -> List<Int> {
  var drafts = premises.map(position => Draft(told, position))
  while drafts.size > fewest {
    at = find_simplest(drafts, wanted) else break
    simplest = drafts.remove(at).write_down(edit told)
    unwanted = simplest.row.equation.angles.keys().filter(angle => not wanted.has(angle))
    rarest = unwanted.min_by(angle => drafts.count(draft => draft.has(angle)))
      else panic("the equation was chosen for an unwanted angle")

    for edit draft in drafts {
      if not draft.has(rarest) { continue }

      // The reader has to be able to see the angle that's replaced.
      if not told.equation_at(draft.origin).angles.has(rarest) {
        draft = draft.write_down(edit told)
      }

      draft.row = draft.row.without(rarest, simplest.row)
    }

    drafts.retain(draft => not draft.row.equation.says_nothing())
  }

  drafts.map(draft => draft.write_down(edit told).origin)
}

// Of the drafts that have an unwanted angle, finds the one with the fewest angles.
fn find_simplest(drafts: [Draft], wanted: Sum<Angle>) -> Int? {
  List
    .filled_by(drafts.size, at => at)
    .filter(at => drafts[at].row.equation.angles.terms.any(term => not wanted.has(term.key)))
    .min_by(at => drafts[at].row.equation.angle_count())
}
