// Reads points, the names that are made of them, and lists of them.
import scan { Scanner }
import /src/shapes { Circle, Point, Rays }
import ./tokens { digits, lower_case, next_offset, read_list, upper_case }

fn read_point(edit scanner: Scanner) -> Point {
  start = next_offset(edit scanner)
  letter = scanner.peek_byte() else ' '
  if letter is not 'A'..='Z' { fail scanner.error("expected a point, such as A, P1 or B'") }

  _ = scanner.next()
  written = scanner.eat_while(digits)
  primes = scanner.eat_while("'").size
  if written.is_empty() { return Point { letter, primes } }
  number = written.to_u64() else fail scanner.error_at(start, "this point's number is too long")
  Point { letter, width: written.size, number, primes }
}

pub fn read_adjacent_points(edit scanner: Scanner) -> List<Point> {
  var points = List<Point>()
  while scanner.peek_byte() is some('A'..='Z') { points.push(read_point(edit scanner)) }
  points
}

fn refuse_repeats(scanner: Scanner, start: Size, points: [Point]) {
  var seen = Set<Point>()
  for point in points {
    if seen.has(point) { fail scanner.error_at(start, "{point} is named twice") }
    seen.add(point)
  }
}

// Reads a name of `size` points with no spaces in it, such as ABC.
pub fn read_name(edit scanner: Scanner, size: Int, expected: Str) -> List<Point> {
  start = next_offset(edit scanner)
  points = read_adjacent_points(edit scanner)
  if points.size != size { fail scanner.error_at(start, "expected {expected}") }
  refuse_repeats(scanner, start, points)
  points
}

pub fn read_points(edit scanner: Scanner, fewest: Int = 2) -> List<Point> {
  start = next_offset(edit scanner)
  points = read_list(edit scanner, read_point)
  if points.size < fewest { fail scanner.error("expected another point") }

  // `triangle ABC DEF` is two triangles, so `line ABC DEF` or `line A B C, D E F` may be two lines.
  gaps = gaps_in(scanner.text_since(start))
  if gaps.any(gap => gap != gaps[0]) {
    fail scanner.error_at(start, "expected one list of points, evenly spaced, such as A D C")
  }

  refuse_repeats(scanner, start, points)
  points
}

// Returns the text between each point and the next, in a list that has already been read.
fn gaps_in(list: Str) -> List<Str> {
  var scanner = scan.new(list), gaps = List<Str>()
  loop {
    skip_point(edit scanner)
    gap = scanner.eat_until_one_of(upper_case)
    if scanner.is_at_end() { return gaps }
    gaps.push(gap)
  }
}

// The scanner has to be at a point's letter.
fn skip_point(edit scanner: Scanner) {
  _ = scanner.next()
  scanner.skip_while(digits)
  scanner.skip_while("'")
}

pub fn read_rays(edit scanner: Scanner, fewest: Int = 2) -> Rays {
  start = next_offset(edit scanner)
  vertex = read_point(edit scanner)
  scanner.expect_token(":")
  ends = read_points(edit scanner, fewest)
  refuse_repeats(scanner, start, ends + [vertex])
  Rays { vertex, ends }
}

// Reads A B C, or O: A B C.
pub fn read_circle(edit scanner: Scanner) -> Circle {
  if not scanner.rest.has(':') {
    refuse_lost_colon(scanner)
    return Circle { center: none, points: read_points(edit scanner, fewest: 3) }
  }

  radii = read_rays(edit scanner, fewest: 1)
  Circle { center: radii.vertex, points: radii.ends }
}

// `circle O A B C` is probably meant as `circle O: A B C`. The name is taken as text, so that this
// comes ahead of even a number that's too long.
fn refuse_lost_colon(take scanner: Scanner) {
  start = next_offset(edit scanner)
  if scanner.peek_byte() != 'O' { return }

  skip_point(edit scanner)
  name = scanner.text_since(start)
  advice = "write `{name}:` if {name} is the center, or else start the list at another point"
  fail scanner.error_at(start, advice)
}

fn eat_angle_sign(edit scanner: Scanner) -> Bool {
  scanner.eat_token("∠") or scanner.eat_keyword("angle", lower_case)
}

pub fn is_at_angle(scanner: Scanner) -> Bool {
  var ahead = copy scanner
  eat_angle_sign(edit ahead) or ahead.skip_to_token() is some('A'..='Z')
}

// Reads ABC, ∠ABC or angle ABC, and returns the points as they're written.
pub fn read_angle_name(edit scanner: Scanner) -> (Point, Point, Point) {
  _ = eat_angle_sign(edit scanner)
  points = read_name(edit scanner, 3, "an angle, such as ABC")
  (points[0], points[1], points[2])
}
