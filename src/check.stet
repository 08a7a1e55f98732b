// Checks an argument against the problem before it's shown. This check is proved, so the code that
// finds and retells an argument needn't be.
import big { Integer, Nat }
import ./argument { Step }
import ./equation { Equation, Measure }
import ./problem { Fact }
import ./shapes { Angle, Triangle }
import ./statement { Statement }
import ./sum { Sum, Term }

pub spec fn size_of(angle: Angle, measure: Measure) -> Int { sum.value_at(measure.sizes, angle) }

pub spec fn is_in_range(measure: Measure) -> Bool {
  measure.degree > 0 and every angle: Angle { 0 <= size_of(angle, measure) <= 180 * measure.degree }
}

// What a statement says about the sizes of angles, which is all that algebra can use.
pub spec fn is_true(statement: Statement, measure: Measure) -> Bool {
  match statement {
    :equation(stated) => stated.holds(measure)
    :triangle(triangle) => every angle: Angle {
      if triangle.has_corner(angle) { 0 < size_of(angle, measure) < 180 * measure.degree }
    }
    :impossible => false
    else => true
  }
}

pub spec fn all_true(steps: [Step], measure: Measure) -> Bool {
  every step in steps { is_true(step.statement, measure) }
}

// The sizes agree with the steps that are given facts or rules of geometry.
pub spec fn fits_geometry(steps: [Step], measure: Measure) -> Bool {
  is_in_range(measure) and every step in steps {
    step.reason is :substitution(_) | :disagreement(_) | :out_of_range
      or is_true(step.statement, measure)
  }
}

pub spec fn cites_only_earlier(steps: [Step]) -> Bool {
  every position, step in steps {
    every cited in step.cites { 0 <= cited < position }
  }
}

// The step is marked as given on this fact's line, and says just what that line does.
pub fn quotes(step: Step, fact: Fact) -> Bool {
  step.reason is :given(line_number)
    and line_number == fact.line_number
    and fact.statements.has(step.statement)
}

// An argument, and the facts that it rests on.
pub type Checked { pub readonly steps: List<Step>, pub readonly facts: List<Fact> }
  claim cites_only_earlier(@steps)
  // Each given step quotes one of the facts, and each of the facts is quoted.
  claim every step in @steps {
    if step.reason is :given(_) {
      any fact in @facts { quotes(step, fact) }
    }
  }
  claim every fact in @facts {
    any step in @steps { quotes(step, fact) }
  }
  // Every step leads to the last, since each of the others is cited by a later one.
  claim every position in 0..@steps.size - 1 {
    any step in @steps { step.cites.has(position) }
  }
  // Wherever the facts and the geometry hold, every step does. So if a step says that the figure is
  // impossible, they hold nowhere.
  claim every measure: Measure {
    if fits_geometry(@steps, measure) { all_true(@steps, measure) }
  }

// Panics if the argument is faulty, which only a bug could cause.
pub fn Checked.new(steps: [Step], facts: [Fact]) -> Checked {
  claim result.steps == steps
  claim every fact in result.facts { facts.has(fact) }

  check(steps, facts) else panic("an argument doesn't follow from the facts")
}

fn check(steps: [Step], facts: [Fact]) -> Checked? {
  claim if result is some(checked) {
    checked.steps == steps and every fact in checked.facts { facts.has(fact) }
  }

  quoted = facts.filter(fact => steps.any(step => quotes(step, fact)))
  for position, step in steps {
    // The proof goes a step at a time: each is true because those before it are.
    invariant every measure: Measure {
      if fits_geometry(steps, measure) { all_true(steps[..position], measure) }
    }

    if not step.cites.all(cited => 0 <= cited < position) { return none }
    if not follows(step, steps[..position]) { return none }
    if step.reason is :given(_) and not quoted.any(fact => quotes(step, fact)) { return none }
    if position < steps.size - 1 and not steps.any(later => later.cites.has(position)) {
      return none
    }
  }

  Checked { steps, facts: quoted }
}

// A number of degrees.
pub data Value { numerator: Integer, denominator: Nat }

// Returns the value that the last step gives the angle.
pub fn Checked.value_of(self, angle: Angle) -> Value {
  // The angle can have no other size.
  claim result.denominator.value() > 0
  claim every measure: Measure {
    if fits_geometry(@steps, measure) {
      result.denominator.value() * size_of(angle, measure)
        == result.numerator.value() * measure.degree
    }
  }

  if @steps[@steps.size - 1].statement is :equation(last)
      and last.angles.terms is [term]
      and term.key == angle
      and not term.factor.is_zero() {
    numerator = if term.factor.negative { last.degrees.neg() } else { last.degrees }
    return Value { numerator, denominator: term.factor.magnitude }
  }

  panic("the argument doesn't end with the angle's value")
}

// Returns false for a step of algebra that doesn't follow from the steps that it cites.
fn follows(step: Step, earlier: [Step]) -> Bool {
  match step.reason {
    :substitution(sources) => add_up(sources, step.cites, earlier) is some(total)
      and step.statement is :equation(stated)
      and is_multiple(total, stated)
    :disagreement(sources) => add_up(sources, step.cites, earlier) is some(total)
      and total.angle_count() == 0
      and is_out_of_range(total, none)
    :out_of_range => match step.cites.map(cited => earlier[cited].statement) {
      [:equation(stated)] => is_out_of_range(stated, none)
      [:equation(stated), :triangle(triangle)] => is_out_of_range(stated, triangle)
      else => false
    }
    else => true
  }
}

// Returns none unless every source is a cited equation.
fn add_up(sources: Sum<Int>, cites: [Int], earlier: [Step]) -> Equation? {
  claim if result is some(total) {
    every measure: Measure {
      if all_true(earlier, measure) { total.holds(measure) }
    }
  }

  var so_far = Equation { angles: sum.zero(), degrees: Integer.from_int(0) }
  for term in sources.terms {
    if not cites.has(term.key) { return none }
    :equation(source) = earlier[term.key].statement else return none
    so_far = equation.combine(Integer.from_int(1), so_far, term.factor, source)
  }

  so_far
}

// Returns true if `total` is `stated` times something other than zero.
fn is_multiple(total: Equation, stated: Equation) -> Bool {
  claim if result {
    every measure: Measure {
      if total.holds(measure) { stated.holds(measure) }
    }
  }

  if total.angle_count() == 0 or stated.angle_count() == 0 { return false }
  (a, b) = (total.angles.terms[0].factor, stated.angles.terms[0].factor)
  not a.is_zero() and equation.combine(a, stated, b.neg(), total).says_nothing()
}

// Returns true if the degrees are beyond the least or the most that the angles can add up to.
fn is_out_of_range(stated: Equation, triangle: Triangle?) -> Bool {
  claim if result {
    every measure: Measure {
      if obeys(measure, triangle) { not stated.holds(measure) }
    }
  }

  terms = stated.angles.terms
  var all = Span { least: Integer.from_int(0), most: Integer.from_int(0), is_open: false }
  for at, term in terms {
    invariant every measure: Measure {
      if obeys(measure, triangle) {
        all.has(sum.total(terms[..at], measure.sizes), measure.degree)
      }
    }

    all = all.plus(span_of(term, triangle))
  }

  all.leaves_out(stated.degrees)
}

spec fn obeys(measure: Measure, triangle: Triangle?) -> Bool {
  is_in_range(measure) and if triangle is some(known) { is_true(:triangle(known), measure) }
}

// A range of degrees. An open one doesn't have its ends.
data Span { least: Integer, most: Integer, is_open: Bool }

spec fn Span.has(self, size: Int, degree: Int) -> Bool {
  (least, most) = (@least.value() * degree, @most.value() * degree)
  if @is_open { least < size < most } else { least <= size <= most }
}

fn span_of(term: Term<Angle>, triangle: Triangle?) -> Span {
  claim every measure: Measure {
    if obeys(measure, triangle) {
      result.has(term.factor.value() * size_of(term.key, measure), measure.degree)
    }
  }

  (zero, far) = (Integer.from_int(0), term.factor.mul_int(180))
  is_open = triangle is some(known) and known.has_corner(term.key) and not far.is_zero()
  if far.negative {
    Span { least: far, most: zero, is_open }
  } else {
    Span { least: zero, most: far, is_open }
  }
}

fn Span.plus(self, other: Span) -> Span {
  Span {
    least: @least.add(other.least),
    most: @most.add(other.most),
    is_open: @is_open or other.is_open,
  }
}

fn Span.leaves_out(self, degrees: Integer) -> Bool {
  claim if result {
    every measure: Measure {
      if measure.degree > 0 { not @has(degrees.value() * measure.degree, measure.degree) }
    }
  }

  room = min(degrees.compare(@least), @most.compare(degrees))
  room < 0 or (room == 0 and @is_open)
}
