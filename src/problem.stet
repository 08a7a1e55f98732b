// Reads a problem, whose facts and questions are separated by new lines or semicolons. README.md
// describes the language.
import big { Integer, Nat }
import scan { Scanner }
import ./equation { Equation }
import ./shapes { Angle, Arrow, Circle, Point, Rays, Segment, Tangent, Triangle }
import ./statement { Statement }
import ./sum
import ./value

// Both count from 1, and the column counts characters.
pub data Place { line_number: Int, column: Int }

Place is Ordered

// No two facts start at the same place. AB = BC = CA is one fact, which makes two statements.
pub data Fact { place: Place, text: Text, statements: List<Statement> }

// `name` is the angle as the student spelled it.
pub data Question { name: Text, angle: Angle }

pub data Problem { facts: List<Fact> = [], questions: List<Question> = [] }

pub data Mistake { line_number: Int, column: Int, message: Text }
pub data Unreadable { mistakes: List<Mistake> }

const digits = ascii_set("0123456789")
const lower_case = ascii_set_where(c => c is 'a'..='z')
const upper_case = ascii_set_where(c => c is 'A'..='Z')

// Fails with the first mistake in each part that has any.
pub fn parse(text: Str) -> Problem {
  parts = parts_of(text)
  circles = parts.filter_map(part => circle_in(part.content))  // A tangent may precede its circle.
  var problem = Problem {}, mistakes = List<Mistake>()
  for part in parts {
    problem.add_part(part, circles) catch e {
      column = part.place.column + e.column - 1
      mistakes.push(Mistake { line_number: part.place.line_number, column, message: e.message })
    }
  }

  if not mistakes.is_empty() { fail Unreadable { mistakes } }
  problem
}

// What's between a line's semicolons, or the whole line if it has none, without any comment.
data Part { place: Place, content: Str }

fn parts_of(text: Str) -> List<Part> {
  var parts = List<Part>()
  for index, line in text.trim_prefix("\u{feff}").lines() {
    var column = 1
    for content in line.cut('#').0.split(';') {
      parts.push(Part { place: Place { line_number: index + 1, column }, content })
      column += content.char_count() + 1
    }
  }

  parts
}

// A mistake is passed over here, and reported when the part is read in its turn.
fn circle_in(content: Str) -> Circle? {
  var scanner = scan.new(content)
  if not scanner.eat_keyword("circle", lower_case) { return none }
  read_circle(edit scanner) catch _ { return none }
}

fn Problem.add_part(edit self, part: Part, circles: [Circle]) {
  var scanner = scan.new(part.content)
  if scanner.skip_to_token() is none { return }

  if scanner.eat_keyword("find", lower_case) {
    @questions.append(read_list(edit scanner, read_question))
  } else {
    statements = read_statements(edit scanner, circles)
    @facts.push(Fact { place: part.place, text: part.content.trim(), statements })
  }

  if scanner.skip_to_token() is not none { fail scanner.error("expected the end of the line") }
}

fn read_statements(edit scanner: Scanner, circles: [Circle]) -> List<Statement> {
  if scanner.eat_keyword("triangle", lower_case) { return read_list(edit scanner, read_triangle) }
  if scanner.eat_keyword("line", lower_case) { return [:line(read_points(edit scanner))] }
  if scanner.eat_keyword("circle", lower_case) { return [:circle(read_circle(edit scanner))] }
  if scanner.eat_keyword("tangent", lower_case) {
    return read_list(edit scanner, (edit rest) => read_tangent(edit rest, circles))
  }

  if scanner.eat_keyword("rays", lower_case) { return [:fan(read_rays(edit scanner))] }
  if scanner.eat_keyword("around", lower_case) {
    rays = read_rays(edit scanner)
    if rays.ends.size < 3 {
      fail scanner.error("it takes three rays to go all the way round")
    }

    return [:around(rays)]
  }

  var ahead = copy scanner
  word = ahead.eat_word(lower_case)
  if word != "" and word != "angle" {
    fail scanner.error(
      "expected triangle, line, rays, around, circle, tangent, find, "
        + "or a fact like AB = AC, AB || DC or ABC = 40"
    )
  }

  is_about_segments = word == "" and read_adjacent_points(edit ahead).size == 2
  if is_about_segments { read_segment_chain(edit scanner) } else { read_equations(edit scanner) }
}

// Reads items to the end of the part. Commas between them are optional.
fn read_list<T>(
  edit scanner: Scanner,
  read_item: fn(edit Scanner) -> T fails scan.ParseError,
) -> List<T> {
  var items = List<T>()
  loop {
    items.push(read_item(edit scanner))
    if not scanner.eat_token(",") and scanner.skip_to_token() is none { return items }
  }
}

fn next_offset(edit scanner: Scanner) -> Size {
  _ = scanner.skip_to_token()
  scanner.offset()
}

fn read_point(edit scanner: Scanner) -> Point {
  start = next_offset(edit scanner)
  letter = scanner.peek_byte() else ' '
  if letter is not 'A'..='Z' { fail scanner.error("expected a point, such as A, P1 or B'") }

  _ = scanner.next()
  written = scanner.eat_while(digits)
  primes = scanner.eat_while("'").size
  if written.is_empty() { return Point { letter, primes } }
  number = written.to_u64() else fail scanner.error_at(start, "this point's number is too long")
  Point { letter, width: written.size, number, primes }
}

fn read_adjacent_points(edit scanner: Scanner) -> List<Point> {
  var points = List<Point>()
  while scanner.peek_byte() is some('A'..='Z') { points.push(read_point(edit scanner)) }
  points
}

fn refuse_repeats(scanner: Scanner, start: Size, points: [Point]) {
  var seen = Set<Point>()
  for point in points {
    if seen.has(point) { fail scanner.error_at(start, "{point} is named twice") }
    seen.add(point)
  }
}

// Reads a name of `size` points with no spaces in it, such as ABC.
fn read_name(edit scanner: Scanner, size: Int, expected: Str) -> List<Point> {
  start = next_offset(edit scanner)
  points = read_adjacent_points(edit scanner)
  if points.size != size { fail scanner.error_at(start, "expected {expected}") }
  refuse_repeats(scanner, start, points)
  points
}

fn read_points(edit scanner: Scanner, fewest: Int = 2) -> List<Point> {
  start = next_offset(edit scanner)
  points = read_list(edit scanner, read_point)
  if points.size < fewest { fail scanner.error("expected another point") }
  if not is_evenly_spaced(scanner.text_since(start), points) {
    fail scanner.error_at(start, "expected one list of points, evenly spaced, such as A D C")
  }

  refuse_repeats(scanner, start, points)
  points
}

// `triangle ABC DEF` is two triangles, so `line ABC DEF` or `line A B C, D E F` may mean two lines.
// `written` is the text that the points were read from.
fn is_evenly_spaced(written: Str, points: [Point]) -> Bool {
  names = points.map(point => "{point}")
  var after_first = scan.new(written[names[0].size..])
  first_gap = after_first.eat_until_one_of(upper_case)
  written.starts_with(names.join(first_gap))
}

fn read_rays(edit scanner: Scanner, fewest: Int = 2) -> Rays {
  start = next_offset(edit scanner)
  vertex = read_point(edit scanner)
  scanner.expect_token(":")
  ends = read_points(edit scanner, fewest)
  refuse_repeats(scanner, start, ends + [vertex])
  Rays { vertex, ends }
}

// Reads A B C, or O: A B C.
fn read_circle(edit scanner: Scanner) -> Circle {
  if not scanner.rest.has(':') {
    refuse_lost_colon(scanner)
    return Circle { center: none, points: read_points(edit scanner, fewest: 3) }
  }

  radii = read_rays(edit scanner, fewest: 1)
  Circle { center: radii.vertex, points: radii.ends }
}

// `circle O A B C` is probably meant as `circle O: A B C`. The name is taken as text, so that this
// comes ahead of even a number that's too long.
fn refuse_lost_colon(take scanner: Scanner) {
  start = next_offset(edit scanner)
  if not scanner.eat("O") { return }

  scanner.skip_while(digits)
  scanner.skip_while("'")
  name = scanner.text_since(start)
  advice = "write `{name}:` if {name} is the center, or else start the list at another point"
  fail scanner.error_at(start, advice)
}

fn read_tangent(edit scanner: Scanner, circles: [Circle]) -> Statement {
  start = next_offset(edit scanner)
  ends = read_name(edit scanner, 2, "a tangent, such as TA")
  (from, at) = (ends[0], ends[1])
  [circle] = circles.filter(each => each.points.has(at))
    else fail scanner.error_at(start, "a tangent's second point must be on exactly one circle")
  if circle.names(from) {
    fail scanner.error_at(start, "a tangent's first point can't be on its circle or be the center")
  }

  :tangent(Tangent { from, at, circle })
}

fn read_triangle(edit scanner: Scanner) -> Statement {
  corners = read_name(edit scanner, 3, "a triangle, such as ABC")
  :triangle(Triangle(corners[0], corners[1], corners[2]))
}

fn read_arrow(edit scanner: Scanner) -> Arrow {
  ends = read_name(edit scanner, 2, "a segment, such as AB")
  Arrow { from: ends[0], to: ends[1] }
}

// Reads AB = CD = EF, or AB || CD || EF.
fn read_segment_chain(edit scanner: Scanner) -> List<Statement> {
  var statements = List<Statement>(), left = read_arrow(edit scanner)
  while statements.is_empty() or scanner.skip_to_token() is not none {
    is_parallel = scanner.eat_token("||") or scanner.eat_token("∥")
    if not is_parallel and not scanner.eat_token("=") { fail scanner.error("expected = or ||") }

    right = read_arrow(edit scanner)
    if is_parallel {
      statements.push(:parallel(left, right))
    } else {
      statements.push(:equal_sides(Segment(left.from, left.to), Segment(right.from, right.to)))
    }

    left = right
  }

  statements
}

fn eat_angle_sign(edit scanner: Scanner) -> Bool {
  scanner.eat_token("∠") or scanner.eat_keyword("angle", lower_case)
}

fn is_at_angle(scanner: Scanner) -> Bool {
  var ahead = copy scanner
  eat_angle_sign(edit ahead) or ahead.skip_to_token() is some('A'..='Z')
}

fn read_question(edit scanner: Scanner) -> Question {
  _ = eat_angle_sign(edit scanner)
  points = read_name(edit scanner, 3, "an angle, such as ABC")
  (a, vertex, b) = (points[0], points[1], points[2])
  Question { name: "∠{a}{vertex}{b}", angle: Angle(a, vertex, b) }
}

// One side of an equation. Its value is the angles of `top`, less its degrees, over `bottom`.
data Expression { top: Equation, bottom: Integer }

fn Expression.plus(self, sign: Int, other: Expression) -> Expression {
  top = equation.combine(other.bottom, @top, @bottom.mul_int(sign), other.top)
  Expression { top, bottom: @bottom.mul(other.bottom) }
}

// An equation's fractions are cleared. With no angle left to show by how much, they have to be
// kept.
fn Expression.equals(self, other: Expression) -> Statement {
  difference = @plus(-1, other)
  if difference.top.angle_count() > 0 { return :equation(difference.top) }
  :zero_equals(value.ratio(difference.top.degrees, difference.bottom))
}

// Reads ABC = 40, or ABD = DBC = 2 BAC - 10.
fn read_equations(edit scanner: Scanner) -> List<Statement> {
  var statements = List<Statement>(), left = read_expression(edit scanner, is_mid_chain: false)
  while statements.is_empty() or scanner.skip_to_token() is not none {
    scanner.expect_token("=")
    right = read_expression(edit scanner, is_mid_chain: scanner.rest.has('='))
    statements.push(left.equals(right))
    left = right
  }

  statements
}

fn eat_sign(edit scanner: Scanner) -> Int? {
  if scanner.eat_token("+") { return 1 }
  if scanner.eat_token("-") or scanner.eat_token("−") { -1 } else { none }
}

// `is_mid_chain` says that there's an = on both sides of it.
fn read_expression(edit scanner: Scanner, is_mid_chain: Bool) -> Expression {
  var total = Expression { top: Equation([], []), bottom: Integer.from_int(1) }
  var sign = eat_sign(edit scanner) else 1
  loop {
    total = total.plus(sign, read_term(edit scanner, is_mid_chain))
    sign = eat_sign(edit scanner) else return total
  }
}

// Reads ABC, 2 ABC, 1/2 * ABC or 40°.
fn read_term(edit scanner: Scanner, is_mid_chain: Bool) -> Expression {
  one = Integer.from_int(1)
  start = next_offset(edit scanner)
  (top, bottom) = if is_at_angle(scanner) { (one, one) } else { read_fraction(edit scanner) }
  has_star = scanner.eat_token("*")
  if has_star or is_at_angle(scanner) {
    angle_start = next_offset(edit scanner)
    is_spaced = not has_star and scanner.text_since(start).bytes.last()?.is_space() == true
    angles = sum.single(read_question(edit scanner).angle, top)

    // ABC = 40 ACB = 50 may be meant as two facts.
    if is_mid_chain and is_spaced {
      advice = "write one fact on each line, or put * between a number and its angle"
      fail scanner.error_at(angle_start, advice)
    }

    return Expression { top: Equation { angles, degrees: Integer.from_int(0) }, bottom }
  }

  _ = scanner.eat_token("°")
  Expression { top: Equation { angles: sum.zero(), degrees: top.neg() }, bottom }
}

// Reads 40, 22.5 or 180/7, as a numerator and a denominator.
fn read_fraction(edit scanner: Scanner) -> (Integer, Integer) {
  if scanner.skip_to_token() is not some('0'..='9') {
    fail scanner.error("expected a number or an angle, such as 40 or ABC")
  }

  var top = read_digits(edit scanner), bottom = Integer.from_int(1)
  if scanner.eat(".") {
    start = scanner.offset()
    decimals = read_digits(edit scanner)
    bottom = Integer.from_int(10).pow(scanner.offset() - start)
    top = top.mul(bottom).add(decimals)
  }

  if scanner.eat_token("/") {
    start = next_offset(edit scanner)
    bottom = bottom.mul(read_digits(edit scanner))
    if bottom.is_zero() { fail scanner.error_at(start, "can't divide by zero") }
  }

  (top, bottom)
}

fn read_digits(edit scanner: Scanner) -> Integer {
  written = scanner.eat_while(digits)
  number = Nat.parse_decimal(written, written.size) else fail scanner.error("expected a digit")
  number.to_integer()
}
