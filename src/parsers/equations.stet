// Reads linear equations between angles, in exact fractions.
import big { Integer, Nat }
import scan { Scanner }
import /src/equation { Equation }
import /src/shapes { Angle }
import /src/statement { Statement }
import /src/sum
import /src/value
import ./points { is_at_angle, read_angle_name }
import ./tokens { digits, next_offset }

// One side of an equation. Its value is the angles of `top`, less its degrees, over `bottom`.
data Expression { top: Equation, bottom: Integer }

fn Expression.plus(self, sign: Int, other: Expression) -> Expression {
  top = equation.combine(other.bottom, @top, @bottom.mul_int(sign), other.top)
  Expression { top, bottom: @bottom.mul(other.bottom) }
}

// An equation's fractions are cleared. With no angle left to show by how much, they have to be
// kept.
fn Expression.equals(self, other: Expression) -> Statement {
  difference = @plus(-1, other)
  if difference.top.angle_count() > 0 { return :equation(difference.top) }
  :zero_equals(value.ratio(difference.top.degrees, difference.bottom))
}

// Reads ABC = 40, or ABD = DBC = 2 BAC - 10.
pub fn read_equations(edit scanner: Scanner) -> List<Statement> {
  var statements = List<Statement>(), left = read_expression(edit scanner, is_mid_chain: false)
  while statements.is_empty() or scanner.skip_to_token() is not none {
    scanner.expect_token("=")
    right = read_expression(edit scanner, is_mid_chain: scanner.rest.has('='))
    statements.push(left.equals(right))
    left = right
  }

  statements
}

fn eat_sign(edit scanner: Scanner) -> Int? {
  if scanner.eat_token("+") { return 1 }
  if scanner.eat_token("-") or scanner.eat_token("−") { -1 } else { none }
}

// `is_mid_chain` says that there's an = on both sides of it.
fn read_expression(edit scanner: Scanner, is_mid_chain: Bool) -> Expression {
  var total = Expression { top: Equation([], []), bottom: Integer.from_int(1) }
  var sign = eat_sign(edit scanner) else 1
  loop {
    total = total.plus(sign, read_term(edit scanner, is_mid_chain))
    sign = eat_sign(edit scanner) else return total
  }
}

// Reads ABC, 2 ABC, 1/2 * ABC or 40°.
fn read_term(edit scanner: Scanner, is_mid_chain: Bool) -> Expression {
  one = Integer.from_int(1)
  start = next_offset(edit scanner)
  (top, bottom) = if is_at_angle(scanner) { (one, one) } else { read_fraction(edit scanner) }
  has_star = scanner.eat_token("*")
  if has_star or is_at_angle(scanner) {
    angle_start = next_offset(edit scanner)
    is_spaced = not has_star and scanner.text_since(start).bytes.last()?.is_space() == true
    (a, vertex, b) = read_angle_name(edit scanner)
    angles = sum.single(Angle(a, vertex, b), top)

    // ABC = 40 ACB = 50 may be meant as two facts.
    if is_mid_chain and is_spaced {
      advice = "write one fact on each line, or put * between a number and its angle"
      fail scanner.error_at(angle_start, advice)
    }

    return Expression { top: Equation { angles, degrees: Integer.from_int(0) }, bottom }
  }

  _ = scanner.eat_token("°")
  Expression { top: Equation { angles: sum.zero(), degrees: top.neg() }, bottom }
}

// Reads 40, 22.5 or 180/7, as a numerator and a denominator.
fn read_fraction(edit scanner: Scanner) -> (Integer, Integer) {
  if scanner.skip_to_token() is not some('0'..='9') {
    fail scanner.error("expected a number or an angle, such as 40 or ABC")
  }

  var top = read_digits(edit scanner), bottom = Integer.from_int(1)
  if scanner.eat(".") {
    start = scanner.offset()
    decimals = read_digits(edit scanner)
    bottom = Integer.from_int(10).pow(scanner.offset() - start)
    top = top.mul(bottom).add(decimals)
  }

  if scanner.eat_token("/") {
    start = next_offset(edit scanner)
    bottom = bottom.mul(read_digits(edit scanner))
    if bottom.is_zero() { fail scanner.error_at(start, "can't divide by zero") }
  }

  (top, bottom)
}

fn read_digits(edit scanner: Scanner) -> Integer {
  written = scanner.eat_while(digits)
  number = Nat.parse_decimal(written, written.size) else fail scanner.error("expected a digit")
  number.to_integer()
}
