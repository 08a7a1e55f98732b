// An argument shows that something follows. To show that something doesn't, it takes sizes for the
// angles: one solution shows that the equations agree, and a second that an angle isn't forced.
import big { Integer }
import ./argument { Step }
import ./equation { Equation, Measure }
import ./shapes { Angle, Triangle }
import ./sum { value_at }

// Sizes that are counted in a unit, of which `degree` make a degree. An angle that isn't here is
// 0°.
pub data Solution { sizes: Map<Angle, Integer>, degree: Integer }

pub spec fn Solution.measure(self) -> Measure {
  Measure { sizes: SpecMap.of(@sizes), degree: @degree.value() }
}

pub spec fn solves(measure: Measure, steps: [Step]) -> Bool {
  measure.degree > 0 and every step in steps {
    if step.statement is :equation(found) { found.holds(measure) }
  }
}

// Every angle is from 0° to 180°, and a triangle's is neither.
pub spec fn is_in_range(measure: Measure, steps: [Step]) -> Bool {
  is_within_straight(measure) and every step in steps {
    if step.statement is :triangle(triangle) { is_bent(measure, triangle) }
  }
}

pub spec fn is_within_straight(measure: Measure) -> Bool {
  every angle: Angle { 0 <= value_at(measure.sizes, angle) <= 180 * measure.degree }
}

pub spec fn is_bent(measure: Measure, triangle: Triangle) -> Bool {
  every angle in triangle.angles() { 0 < value_at(measure.sizes, angle) < 180 * measure.degree }
}

// No algebra can get a contradiction from these steps.
pub spec fn agree(steps: [Step]) -> Bool {
  any measure: Measure { solves(measure, steps) and is_in_range(measure, steps) }
}

// No algebra can get a value for the angle from these steps' equations.
pub spec fn leave_open(steps: [Step], angle: Angle) -> Bool {
  any one: Measure, other: Measure {
    solves(one, steps)
      and solves(other, steps)
      and one.degree == other.degree
      and value_at(one.sizes, angle) != value_at(other.sizes, angle)
  }
}

pub fn Solution.size_of(self, angle: Angle) -> Integer {
  claim result.value() == value_at(@measure().sizes, angle)

  @sizes.get(angle) else Integer.from_int(0)
}

// How much greater the left side is than the right.
pub fn Solution.excess(self, found: Equation) -> Integer {
  claim result.value() == found.excess(@measure())

  var left = Integer.from_int(0)
  for term in found.angles.terms { left = left.add(term.factor.mul(@size_of(term.key))) }

  left.sub(found.degrees.mul(@degree))
}

fn Solution.solves(self, steps: [Step]) -> Bool {
  claim if result { solves(@measure(), steps) }

  if @degree.sign() <= 0 { return false }
  for step in steps {
    if step.statement is :equation(found) and not @excess(found).is_zero() { return false }
  }

  true
}

fn Solution.is_within_straight(self) -> Bool {
  claim if result { is_within_straight(@measure()) }

  straight = @degree.mul_int(180)
  for _, size in @sizes {
    if size.sign() < 0 or size.compare(straight) > 0 { return false }
  }

  @degree.sign() > 0
}

fn Solution.is_bent(self, triangle: Triangle) -> Bool {
  claim if result { is_bent(@measure(), triangle) }

  straight = @degree.mul_int(180)
  for angle in triangle.angles() {
    size = @size_of(angle)
    if size.sign() <= 0 or size.compare(straight) >= 0 { return false }
  }

  true
}

pub fn Solution.shows_agreement(self, steps: [Step]) -> Bool {
  claim if result { agree(steps) }

  for step in steps {
    if step.statement is :triangle(triangle) and not @is_bent(triangle) { return false }
  }

  @solves(steps) and @is_within_straight()
}

pub fn Solution.shows_open(self, other: Solution, steps: [Step], angle: Angle) -> Bool {
  claim if result { leave_open(steps, angle) }

  @degree.compare(other.degree) == 0
    and @size_of(angle).compare(other.size_of(angle)) != 0
    and @solves(steps)
    and other.solves(steps)
}
