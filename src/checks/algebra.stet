// Checks the steps that are only algebra.
import big { Integer }
import /src/equation { Equation, Measure }
import /src/geometry { Figure, entails }
import /src/shapes { Angle, Triangle }
import /src/statement { Statement }
import /src/sum { Sum, Term }
import ./theorems

// `cited` has the statements at the positions in `cites`.
pub fn is_substitution(
  stated: Statement,
  cited: [Statement],
  cites: [Int],
  sources: Sum<Int>,
) -> Bool {
  claim if result { entails(cited, stated) }

  add_up(sources, cites, cited) is some(total)
    and stated is :equation(concluded)
    and is_multiple(total, concluded)
}

pub fn is_disagreement(cited: [Statement], cites: [Int], sources: Sum<Int>) -> Bool {
  claim if result { entails(cited, :impossible) }

  add_up(sources, cites, cited) is some(total)
    and total.angle_count() == 0
    and is_ruled_out(total, none)
}

pub fn is_out_of_range(cited: [Statement]) -> Bool {
  claim if result { entails(cited, :impossible) }

  match cited {
    [:equation(stated)] => is_ruled_out(stated, none)
    [:equation(stated), :triangle(triangle)] => is_ruled_out(stated, triangle)
    else => false
  }
}

// Returns none unless every source is a cited equation.
fn add_up(sources: Sum<Int>, cites: [Int], cited: [Statement]) -> Equation? {
  claim if result is some(total) { entails(cited, :equation(total)) }

  var so_far = Equation { angles: sum.zero(), degrees: Integer.from_int(0) }
  for term in sources.terms {
    :equation(source) = cited[try cites.find(term.key)] else return none
    so_far = equation.combine(Integer.from_int(1), so_far, term.factor, source)
  }

  so_far
}

// Returns true if `total` is `stated` times something other than zero.
pub fn is_multiple(total: Equation, stated: Equation) -> Bool {
  claim if result {
    every measure: Measure {
      if total.holds(measure) { stated.holds(measure) }
    }
  }

  if total.angle_count() == 0 or stated.angle_count() == 0 { return false }
  (a, b) = (total.angles.terms[0].factor, stated.angles.terms[0].factor)
  not a.is_zero() and equation.combine(a, stated, b.neg(), total).says_nothing()
}

// Returns true if the degrees are beyond the least or the most that the angles can add up to.
fn is_ruled_out(stated: Equation, triangle: Triangle?) -> Bool {
  claim if result {
    every figure: Figure {
      if obeys(figure, triangle) { not stated.holds(figure.measure) }
    }
  }

  terms = stated.angles.terms
  var all = Span { least: Integer.from_int(0), most: Integer.from_int(0), is_open: false }
  for at, term in terms {
    invariant every figure: Figure {
      if obeys(figure, triangle) {
        all.has(sum.total(terms[..at], figure.measure.sizes), figure.measure.degree)
      }
    }

    all = all.plus(span_of(term, triangle))
  }

  all.leaves_out(stated.degrees)
}

spec fn obeys(figure: Figure, triangle: Triangle?) -> Bool {
  figure.is_plane() and if triangle is some(known) { figure.satisfies(:triangle(known)) }
}

// A range of degrees. An open one doesn't have its ends.
data Span { least: Integer, most: Integer, is_open: Bool }

spec fn Span.has(self, size: Int, degree: Int) -> Bool {
  (least, most) = (@least.value() * degree, @most.value() * degree)
  if @is_open { least < size < most } else { least <= size <= most }
}

fn span_of(term: Term<Angle>, triangle: Triangle?) -> Span {
  claim every figure: Figure {
    if obeys(figure, triangle) {
      result.has(term.factor.value() * figure.size_of(term.key), figure.measure.degree)
    }
  } by {
    theorems.measured(figure, term.key)
    if triangle is some(known) { theorems.corner_is_bent(figure, known, term.key) }
  }

  (zero, far) = (Integer.from_int(0), term.factor.mul_int(180))
  is_open = triangle is some(known) and known.has_corner(term.key) and not far.is_zero()
  if far.negative {
    Span { least: far, most: zero, is_open }
  } else {
    Span { least: zero, most: far, is_open }
  }
}

fn Span.plus(self, other: Span) -> Span {
  Span {
    least: @least.add(other.least),
    most: @most.add(other.most),
    is_open: @is_open or other.is_open,
  }
}

fn Span.leaves_out(self, degrees: Integer) -> Bool {
  claim if result {
    every measure: Measure {
      if measure.degree > 0 { not @has(degrees.value() * measure.degree, measure.degree) }
    }
  }

  room = min(degrees.compare(@least), @most.compare(degrees))
  room < 0 or (room == 0 and @is_open)
}
