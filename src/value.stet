// Exact numbers of degrees.
import big { Integer, Nat }
import ./sum

// The fraction needn't be in lowest terms.
pub data Value { numerator: Integer, denominator: Nat } where not denominator.is_zero()

// Returns `degrees / divisor`.
pub fn ratio(degrees: Integer, divisor: Integer) -> Value {
  numerator = if divisor.negative { degrees.neg() } else { degrees }
  Value { numerator, denominator: divisor.magnitude }
}

pub fn Value.equals(self, degrees: Int) -> Bool { @compare(degrees) == 0 }

pub fn Value.exceeds(self, degrees: Int) -> Bool { @compare(degrees) > 0 }

fn Value.compare(self, degrees: Int) -> Int {
  @numerator.compare(@denominator.to_integer().mul_int(degrees))
}

// Writes an exact decimal if there is one, as in 22.5°, and otherwise a fraction, as in 180/7°.
pub Value is Shown {
  fn text(self) -> Text {
    common = @denominator.gcd(@numerator.magnitude).to_integer()
    top = sum.quotient(@numerator.abs(), common)
    bottom = sum.quotient(@denominator.to_integer(), common)
    sign = if @numerator.negative { "-" } else { "" }

    // A number that divides any power of ten divides this one.
    places = bottom.magnitude.bit_length()
    shifted = top.mul(Integer.from_int(10).pow(places))
    division = shifted.div_rem_truncated(bottom) else panic("the denominator is zero")
    if not division.remainder.is_zero() { return "{sign}{top}/{bottom}°" }

    digits = division.quotient.decimal().pad_start(places + 1, '0')
    point = digits.size - places
    decimal = "{digits[..point]}.{digits[point..]}"
    "{sign}{decimal.without_trailing_zeros()}°"
  }
}
