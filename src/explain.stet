// Turns a chase's findings into an argument that a student can follow. Elimination reaches its
// result from many equations at once, and here that becomes a run of small substitutions.
import ./argument { Argument, Step }
import ./elimination { Row, System }
import ./equation { Equation }
import ./shapes { Angle }
import ./shorten { Shortener }
import ./sum { Sum }

// Returns an argument that ends with the row's equation. The row's sources are findings.
pub fn explain_row(findings: Argument, row: Row) -> List<Step> {
  var teller = Teller { shortener: Shortener(findings), told: Argument() }
  premises = teller.tell_sources(row.sources, findings.steps.size)
  conclusion = derive(edit teller.told, premises, row.equation)
  teller.told.leading_to(conclusion)
}

// Returns an argument that ends with one of the findings.
pub fn explain_finding(findings: Argument, position: Int) -> List<Step> {
  var teller = Teller { shortener: Shortener(findings), told: Argument() }
  conclusion = teller.tell(position)
  teller.told.leading_to(conclusion)
}

data Teller { shortener: Shortener, told: Argument }

// Adds a finding to `told`, after all that it rests on, and returns its position there.
fn Teller.tell(edit self, position: Int) -> Int {
  step = @shortener.findings.steps[position]
  if @told.find(step.statement) is some(earlier) { return earlier }

  match step.reason {
    :substitution(sources) => {
      premises = @tell_sources(sources, position)
      derive(edit @told, premises, @shortener.findings.equation_at(position))
    }
    :disagreement(sources) => {
      // The equations agreed until the last of these was added.
      last = sources.terms[sources.terms.size - 1].key
      premises = @tell_sources(sources.without_key(last), last) + [@tell(last)]
      refute(edit @told, premises)
    }
    else => {
      cites = step.cites.map(cited => @tell(cited))
      @told.add(step.statement, step.reason, cites)
    }
  }
}

fn Teller.tell_sources(edit self, sources: Sum<Int>, limit: Int) -> List<Int> {
  @shortener.premises(sources, limit).map(premise => @tell(premise))
}

fn derive(edit told: Argument, premises: [Int], goal: Equation) -> Int {
  var system = System()
  for position in simplify(edit told, premises, goal.angles, 1) {
    system.add(position, told.equation_at(position)) catch _ { panic("the premises disagree") }
  }

  told.add_row(system.derive(goal) else panic("the premises don't lead to their equation"))
}

// Stops at two equations, since ∠ABC = 60° beside ∠ABC = 70° is clearer than 0° = 10°.
fn refute(edit told: Argument, premises: [Int]) -> Int {
  var system = System()
  for position in simplify(edit told, premises, sum.zero(), 2) {
    system.add(position, told.equation_at(position)) catch e {
      return told.add(:impossible, :disagreement(e.row.sources), e.row.sources.keys())
    }
  }

  panic("the premises of a disagreement agree")
}

// The equation of the step at `origin`, after some substitutions that aren't written down yet.
data Draft { origin: Int, row: Row }

fn Draft.new(told: Argument, origin: Int) -> Draft {
  Draft { origin, row: Row(origin, told.equation_at(origin)) }
}

fn Draft.write_down(take self, edit told: Argument) -> Draft {
  cites = @row.sources.keys().sorted_by(cited => cited == @origin)
  position = told.add_equation(@row.equation, :substitution(@row.sources), cites)
  Draft(told, position)
}

fn Draft.has(self, angle: Angle) -> Bool { @row.equation.angles.has(angle) }

// Keeps substituting the simplest equation into the others, until only the wanted angles or
// `fewest` equations are left. Returns the positions of those equations.
fn simplify(edit told: Argument, premises: [Int], wanted: Sum<Angle>, fewest: Int) -> List<Int> {
  var drafts = premises.map(position => Draft(told, position))
  while drafts.size > fewest {
    at = find_simplest(drafts, wanted) else break
    simplest = drafts.remove(at).write_down(edit told)
    unwanted = simplest.row.equation.angles.keys().filter(angle => not wanted.has(angle))
    rarest = unwanted.min_by(angle => drafts.count(draft => draft.has(angle)))
      else panic("the equation was chosen for an unwanted angle")

    for edit draft in drafts {
      if not draft.has(rarest) { continue }

      // The reader has to be able to see the angle that's replaced.
      if not told.equation_at(draft.origin).angles.has(rarest) {
        draft = draft.write_down(edit told)
      }

      draft.row = draft.row.without(rarest, simplest.row)
    }

    drafts.retain(draft => not draft.row.equation.says_nothing())
  }

  drafts.map(draft => draft.write_down(edit told).origin)
}

// Of the drafts that have an unwanted angle, finds the one with the fewest angles.
fn find_simplest(drafts: [Draft], wanted: Sum<Angle>) -> Int? {
  List
    .filled_by(drafts.size, at => at)
    .filter(at => drafts[at].row.equation.angles.terms.any(term => not wanted.has(term.key)))
    .min_by(at => drafts[at].row.equation.angle_count())
}
