// What a student would call a step of algebra. That goes by the equations as they're written, which
// may be other multiples of them than the program works with.
import ./equation { Equation }

pub type Method = substitute | add | combine

// `found` has to follow from the cited equations, and they all have to have angles.
pub fn method_of(found: Equation, cited: [Equation]) -> Method {
  cancels = cited.any(known => known.angles.terms.any(term => not found.angles.has(term.key)))
  if cancels or sets_amounts_equal(found, cited) { return :substitute }
  if is_plain_sum(found, cited) { :add } else { :combine }
}

// Returns true if two amounts equal the same number, and `found` says that they equal each other.
fn sets_amounts_equal(found: Equation, cited: [Equation]) -> Bool {
  [one, other] = cited else return false
  difference = equation.combine(other.written_divisor(), one, one.written_divisor().neg(), other)
  gives_amount(one)
    and gives_amount(other)
    and difference.degrees.is_zero()
    and difference.in_lowest_terms() == found.in_lowest_terms()
}

// Returns true if it's written with just a number on the right.
fn gives_amount(known: Equation) -> Bool {
  known.angles.divided(known.written_divisor()).terms.all(term => not term.factor.negative)
}

// Takes each cited equation away from `found`, over a common denominator.
fn is_plain_sum(found: Equation, cited: [Equation]) -> Bool {
  var rest = copy found, denominator = found.written_divisor()
  for known in cited {
    rest = equation.combine(known.written_divisor(), rest, denominator.neg(), known)
    denominator = denominator.mul(known.written_divisor())
  }

  rest.says_nothing()
}
