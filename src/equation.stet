// Linear equations between angles.
import big { Integer, Nat }
import ./shapes { Angle }
import ./sum { Sum, Term }
import ./value { Value }

// Says that a weighted sum of angles is so many degrees.
pub data Equation { angles: Sum<Angle>, degrees: Integer }

// A size for every angle, counted in any unit that goes a whole number of times into a degree.
pub spec data Measure { sizes: SpecMap<Angle, Integer>, degree: Int }

// How much greater the left side is than the right.
pub spec fn Equation.excess(self, measure: Measure) -> Int {
  sum.total(@angles.terms, measure.sizes) - @degrees.value() * measure.degree
}

pub spec fn Equation.holds(self, measure: Measure) -> Bool { @excess(measure) == 0 }

// Says that the angles on the left add up to those on the right, plus `degrees`.
pub fn Equation.new(left: [Angle], right: [Angle], degrees: Int = 0) -> Equation {
  one = Integer.from_int(1)
  var angles = sum.zero<Angle>()
  for angle in left { angles = sum.combine(one, angles, one, sum.single(angle)) }
  for angle in right {
    angles = sum.combine(one, angles, one.neg(), sum.single(angle))
  }

  Equation { angles, degrees: Integer.from_int(degrees) }
}

// Returns `a * left + b * right`.
pub fn combine(a: Integer, left: Equation, b: Integer, right: Equation) -> Equation {
  claim every measure: Measure {
    result.excess(measure) == a.value() * left.excess(measure) + b.value() * right.excess(measure)
  }

  Equation {
    angles: sum.combine(a, left.angles, b, right.angles),
    degrees: a.mul(left.degrees).add(b.mul(right.degrees)),
  }
}

// What the equation says of its other angles, if this one is so many degrees.
pub fn Equation.with_value(self, angle: Angle, degrees: Int) -> Equation {
  combine(Integer.from_int(1), self, @angles.factor(angle).neg(), Equation([angle], [], degrees))
}

pub fn Equation.angle_count(self) -> Size { @angles.terms.size }

// Returns true for 0 = 0.
pub fn Equation.says_nothing(self) -> Bool { @angles.terms.is_empty() and @degrees.is_zero() }

// All the multiples of an equation that has angles give the same result, with a positive first
// factor.
pub fn Equation.in_lowest_terms(self) -> Equation {
  first = @angles.terms.first() else return self
  common = @angles.common_divisor(@degrees.magnitude)
  divisor = Integer.from_sign_and_magnitude(first.factor.negative, common)
  Equation { angles: @angles.divided(divisor), degrees: sum.quotient(@degrees, divisor) }
}

// Writes the equation as a student would, with no negative factor and no needless one.
pub Equation is Shown {
  fn text(self) -> Text {
    if @angle_count() == 0 { return "0° = {value.ratio(@degrees, Integer.from_int(1))}" }

    divisor = @written_divisor()
    terms = @angles.divided(divisor).terms
    degrees = value.ratio(@degrees, divisor)
    left = side_text(terms.filter(term => not term.factor.negative))
    right = side_text(terms.filter(term => term.factor.negative))

    if right.is_empty() { return "{left} = {degrees}" }
    if degrees.equals(0) { return "{left} = {right}" }
    "{left} = {right} + {degrees}"
  }
}

// What an equation that has angles is divided by when it's written. A negative one swaps its sides.
pub fn Equation.written_divisor(self) -> Integer {
  Integer.from_sign_and_magnitude(@reads_better_swapped(), @angles.common_divisor(Nat.zero()))
}

// The left side has an angle, and if the right side has one too, its degrees aren't negative.
fn Equation.reads_better_swapped(self) -> Bool {
  on_right = @angles.terms.count(term => term.factor.negative)
  on_right == @angle_count() or (on_right > 0 and @degrees.negative)
}

fn side_text(terms: [Term<Angle>]) -> Text {
  terms
    .map(term => {
      factor = term.factor.magnitude
      if factor.to_u64() == 1 { "{term.key}" } else { "{factor}{term.key}" }
    })
    .join(" + ")
}
