// Equations can agree with each other and still need an angle of -20°. This looks for that with the
// simplex method, so it's found even when no single angle is forced.
import big { Integer }
import ./elimination { Row, System, Unsatisfiable }
import ./equation { Equation }
import ./shapes { Angle }
import ./solution { Solution }
import ./sum { quotient }

// Every angle is from 0° to 180°, and these can't be at one end of that.
pub data Ranges { above_zero: Set<Angle> = Set(), below_straight: Set<Angle> = Set() }

// Where a free angle is being tried. The middle is 60°, which suits most triangles.
type Trial = low | middle | high

// A size in degrees and hairs. A hair is positive but smaller than any number.
fn Ranges.size_at(self, angle: Angle, trial: Trial) -> (Int, Int) {
  match trial {
    :low => (0, if @above_zero.has(angle) { 1 } else { 0 })
    :middle => (60, 0)
    :high => (180, if @below_straight.has(angle) { -1 } else { 0 })
  }
}

// Returns -1, 0 or 1, as the left side is less than, equal to or more than the right at these
// sizes.
fn Ranges.compare_sides(self, equation: Equation, trial_of: fn(Angle) -> Trial) -> Int {
  var degrees = equation.degrees.neg(), hairs = Integer.from_int(0)
  for term in equation.angles.terms {
    size = @size_at(term.key, trial_of(term.key))
    degrees = degrees.add(term.factor.mul_int(size.0))
    hairs = hairs.add(term.factor.mul_int(size.1))
  }

  if degrees.is_zero() { hairs.sign() } else { degrees.sign() }
}

// Returns true if no sizes in these ranges satisfy the equation.
pub fn Ranges.rule_out(self, equation: Equation) -> Bool {
  angles = equation.angles
  @compare_sides(equation, angle => if angles.factor(angle).negative { :high } else { :low }) > 0
    or @compare_sides(equation, angle => if angles.factor(angle).negative { :low } else { :high })
      < 0
}

// Sizes for a system's free angles. Keeping them lets a search start where the last one ended.
pub type Search { trials: Map<Angle, Trial> }

pub fn Search.new() -> Search { Search { trials: Map() } }

fn Search.trial_of(self, angle: Angle) -> Trial { @trials.get(angle) else :middle }

// Looks for sizes in range that satisfy the system, and fails with a row that the ranges rule out
// if there are none. It changes which angles the system is solved for, but not what it says.
pub fn Search.fit(edit self, edit system: System, ranges: Ranges) {
  // A row that's impossible as it stands makes for a shorter argument than one that's searched for.
  obvious =
    system.rows.filter_map((_, row) => if ranges.rule_out(row.equation) { some(row) } else { none })
  if obvious.min_by(row => row.equation.angle_count() + row.sources.terms.size) is some(row) {
    fail Unsatisfiable { row }
  }

  // Always taking the least angle, here and below, is Bland's rule. Without it this could cycle.
  var unchecked = Heap.of(system.rows.keys(), (a, b) => a < b)
  while unchecked.pop((a, b) => a < b) is some(angle) {
    if unchecked.peek() == angle { continue }
    row = system.rows.get(angle) else continue
    (limit, excess) = @broken_limit(angle, row, ranges) else continue
    movable = row.equation.angles.terms.find_where(term => {
      helpful: Trial = if term.factor.sign() == excess { :low } else { :high }
      term.key != angle and @trial_of(term.key) != helpful
    })

    free = row.equation.angles.terms[movable else fail Unsatisfiable { row }].key
    for changed in system.rows_with(free) + [free] { unchecked.push(changed, (a, b) => a < b) }
    system.exchange(angle, free)
    @trials[angle] = limit
  }
}

// If the row puts its angle out of range, returns the limit that it passes, and how the row's sides
// compare with the angle held at that limit.
fn Search.broken_limit(self, angle: Angle, row: Row, ranges: Ranges) -> (Trial, Int)? {
  sign = row.equation.angles.factor(angle).sign()
  for (limit, bad) in [(Trial.low, sign), (Trial.high, -sign)] {
    excess = ranges.compare_sides(row.equation, other => if other == angle {
      limit
    } else {
      @trial_of(other)
    })

    if excess == bad { return (limit, excess) }
  }

  none
}

// The sizes that `fit` found for this system, as whole numbers of a small enough unit.
pub fn Search.solution(self, system: System, ranges: Ranges) -> Solution {
  // A hair can be divided by any factor that a row is solved by, and no row has a degree of hairs.
  var hair = Integer.from_int(1), most_hairs = Integer.from_int(0)
  for angle, row in system.rows {
    factor = row.equation.angles.factor(angle).abs()
    hair = hair.mul(quotient(factor, factor.magnitude.gcd(hair.magnitude).to_integer()))
    for term in row.equation.angles.terms { most_hairs = most_hairs.add(term.factor.abs()) }
  }

  var found = Solution { sizes: Map(), degree: hair.mul(most_hairs.add_int(1)) }
  for angle, row in system.rows {
    for free in row.equation.angles.keys().filter(key => key != angle) {
      (degrees, hairs) = ranges.size_at(free, @trial_of(free))
      found.sizes[free] = found.degree.mul_int(degrees).add(hair.mul_int(hairs))
    }

    found.sizes[angle] =
      quotient(found.excess(row.equation).neg(), row.equation.angles.factor(angle))
  }

  found
}

// Adds a degree to a free angle that `angle` depends on. The result needn't be in range.
pub fn other_solution(take known: Solution, system: System, angle: Angle) -> Solution {
  free = system.rows.get(angle)?.equation.angles.keys().first_where(key => key != angle) else angle
  var found = known
  found.sizes[free] = found.size_of(free).add(found.degree)
  for solved in system.rows_with(free) {
    row = system.rows[solved].equation
    found.sizes[solved] =
      found.size_of(solved).sub(quotient(found.excess(row), row.angles.factor(solved)))
  }

  found
}
