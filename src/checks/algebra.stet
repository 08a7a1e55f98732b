// Checks the steps that are only algebra.
import big { Integer }
import /src/equation { Equation, Measure }
import /src/geometry { Figure, entails }
import /src/shapes { Angle, Triangle }
import /src/statement { Statement }
import /src/sum { Sum, Term }
import ./theorems

// `cited` has the statements at the positions in `cites`.
pub fn is_substitution(
  stated: Statement,
  cited: [Statement],
  cites: [Int],
  sources: Sum<Int>,
) -> Bool {
  claim if result { entails(cited, stated) }

  add_up(sources, cites, cited) is some(total)
    and stated is :equation(concluded)
    and is_multiple(total, concluded)
}

pub fn is_disagreement(cited: [Statement], cites: [Int], sources: Sum<Int>) -> Bool {
  claim if result { entails(cited, :impossible) }

  add_up(sources, cites, cited) is some(total)
    and total.angle_count() == 0
    and is_ruled_out(total, Limits {})
}

pub fn sides_differ(cited: [Statement]) -> Bool {
  claim if result { entails(cited, :impossible) }

  cited is [:zero_equals(value)] and not value.numerator.is_zero()
}

pub fn is_out_of_range(cited: [Statement]) -> Bool {
  claim if result { entails(cited, :impossible) }

  match cited {
    [:equation(stated)] => is_ruled_out(stated, Limits {})
    [:equation(stated), :triangle(triangle)] => is_ruled_out(stated, Limits { triangle })
    else => false
  }
}

// Returns none unless every source is a cited equation.
fn add_up(sources: Sum<Int>, cites: [Int], cited: [Statement]) -> Equation? {
  claim if result is some(total) { entails(cited, :equation(total)) }

  var so_far = Equation { angles: sum.zero(), degrees: Integer.from_int(0) }
  for term in sources.terms {
    :equation(source) = cited[try cites.find(term.key)] else return none
    so_far = equation.combine(Integer.from_int(1), so_far, term.factor, source)
  }

  so_far
}

// Returns true if `total` is `stated` times something other than zero.
pub fn is_multiple(total: Equation, stated: Equation) -> Bool {
  claim if result {
    every measure: Measure {
      if total.holds(measure) { stated.holds(measure) }
    }
  }

  if total.angle_count() == 0 or stated.angle_count() == 0 { return false }
  (a, b) = (total.angles.terms[0].factor, stated.angles.terms[0].factor)
  not a.is_zero() and equation.combine(a, stated, b.neg(), total).says_nothing()
}

// What's known of the angles, besides that each is from 0° to 180°.
pub data Limits { triangle: Triangle? = none, below_straight: Angle? = none }

pub spec fn Limits.hold(self, figure: Figure) -> Bool {
  figure.is_plane()
    and (if @triangle is some(known) { figure.satisfies(:triangle(known)) })
    and if @below_straight is some(angle) { figure.size_of(angle) < figure.degrees(180) }
}

// Returns true if the degrees are beyond the least or the most that the angles can add up to.
pub fn is_ruled_out(stated: Equation, limits: Limits) -> Bool {
  claim if result {
    every figure: Figure {
      if limits.hold(figure) { not stated.holds(figure.measure) }
    }
  }

  terms = stated.angles.terms
  var all = Span { least: Integer.from_int(0), most: Integer.from_int(0) }
  for at, term in terms {
    invariant every figure: Figure {
      if limits.hold(figure) {
        all.has(sum.total(terms[..at], figure.measure.sizes), figure.measure.degree)
      }
    }

    all = all.plus(span_of(term, limits))
  }

  all.leaves_out(stated.degrees)
}

// A range of degrees, which may leave out either of its ends.
data Span { least: Integer, most: Integer, has_least: Bool = true, has_most: Bool = true }

spec fn Span.has(self, size: Int, degree: Int) -> Bool {
  (least, most) = (@least.value() * degree, @most.value() * degree)
  least <= size <= most and (@has_least or least < size) and (@has_most or size < most)
}

fn span_of(term: Term<Angle>, limits: Limits) -> Span {
  claim every figure: Figure {
    if limits.hold(figure) {
      result.has(term.factor.value() * figure.size_of(term.key), figure.measure.degree)
    }
  } by {
    theorems.measured(figure, term.key)
    if limits.triangle is some(known) { theorems.corner_is_bent(figure, known, term.key) }
  }

  (zero, far) = (Integer.from_int(0), term.factor.mul_int(180))
  has_zero = far.is_zero() or not (limits.triangle is some(known) and known.has_corner(term.key))
  has_far = far.is_zero() or (has_zero and limits.below_straight != term.key)
  if far.negative {
    Span { least: far, most: zero, has_least: has_far, has_most: has_zero }
  } else {
    Span { least: zero, most: far, has_least: has_zero, has_most: has_far }
  }
}

fn Span.plus(self, other: Span) -> Span {
  Span {
    least: @least.add(other.least),
    most: @most.add(other.most),
    has_least: @has_least and other.has_least,
    has_most: @has_most and other.has_most,
  }
}

fn Span.leaves_out(self, degrees: Integer) -> Bool {
  claim if result {
    every measure: Measure {
      if measure.degree > 0 { not @has(degrees.value() * measure.degree, measure.degree) }
    }
  }

  (above, below) = (degrees.compare(@least), @most.compare(degrees))
  above < 0 or below < 0 or (above == 0 and not @has_least) or (below == 0 and not @has_most)
}
