// Small systems of equations in three angles, for tests to generate.
import big { Integer }
import ./equation { Equation }
import ./shapes { Angle, Point }
import ./sum

pub type Factor = Int where -3 <= it <= 3

// Says that the three angles, times their factors, add up to so many times 90°.
pub data Small { factors: [Factor; 3], right_angles: Factor }

pub fn unknown(index: Size) -> Angle {
  Angle(Point { letter: 'A' }, Point { letter: 'B' }, Point { letter: 'C', primes: index })
}

pub fn Small.equation(self) -> Equation {
  var angles = sum.zero<Angle>()
  for index, factor in @factors {
    angle = sum.single(unknown(index))
    angles = sum.combine(Integer.from_int(1), angles, Integer.from_int(factor), angle)
  }

  Equation { angles, degrees: Integer.from_int(90 * @right_angles) }
}

// The three factors, and then the right side.
pub fn Small.numbers(self) -> List<Int> {
  @factors.map(factor => Int(factor)) + [Int(@right_angles)]
}

// Returns `a * left + b * right`.
pub fn mix(a: Int, left: [Int], b: Int, right: [Int]) -> List<Int> {
  List.filled_by(left.size, at => a * left[at] + b * right[at])
}
