// Reads a problem, whose facts and questions are separated by new lines or semicolons. README.md
// describes the language.
import scan { Scanner }
import ./parsers/equations { read_equations }
import ./parsers/points {
  read_adjacent_points, read_angle_name, read_circle, read_name, read_points, read_rays,
}
import ./parsers/tokens { lower_case, next_offset, read_list }
import ./problem { Fact, Place, Problem, Question }
import ./shapes { Angle, Arrow, Circle, Segment, Tangent, Triangle }
import ./statement { Statement }

pub data Mistake { place: Place, message: Text }
pub data Unreadable { mistakes: List<Mistake> }

// Fails with the first mistake in each part that has any.
pub fn parse(text: Str) -> Problem {
  parts = parts_of(text)
  circles = parts.filter_map(part => circle_in(part.content))  // A tangent may precede its circle.
  var problem = Problem {}, mistakes = List<Mistake>()
  for part in parts {
    read_part(edit problem, part, circles) catch e {
      place = Place { ..part.place, column: part.place.column + e.column - 1 }
      mistakes.push(Mistake { place, message: e.message })
    }
  }

  if not mistakes.is_empty() { fail Unreadable { mistakes } }
  problem
}

// What's between a line's semicolons, or the whole line if it has none, without any comment.
data Part { place: Place, content: Str }

fn parts_of(text: Str) -> List<Part> {
  var parts = List<Part>()
  for index, line in text.trim_prefix("\u{feff}").lines() {
    var column = 1
    for content in line.cut('#').0.split(';') {
      parts.push(Part { place: Place { line_number: index + 1, column }, content })
      column += content.char_count() + 1
    }
  }

  parts
}

// A mistake is passed over here, and reported when the part is read in its turn.
fn circle_in(content: Str) -> Circle? {
  var scanner = scan.new(content)
  if not scanner.eat_keyword("circle", lower_case) { return none }
  read_circle(edit scanner) catch _ { return none }
}

fn read_part(edit problem: Problem, part: Part, circles: [Circle]) {
  var scanner = scan.new(part.content)
  if scanner.skip_to_token() is none { return }

  if scanner.eat_keyword("find", lower_case) {
    problem.questions.append(read_list(edit scanner, read_question))
  } else {
    statements = read_statements(edit scanner, circles)
    problem.facts.push(Fact { place: part.place, text: part.content.trim(), statements })
  }

  if scanner.skip_to_token() is not none { fail scanner.error("expected the end of the line") }
}

fn read_question(edit scanner: Scanner) -> Question {
  (a, vertex, b) = read_angle_name(edit scanner)
  Question { name: "∠{a}{vertex}{b}", angle: Angle(a, vertex, b) }
}

fn read_statements(edit scanner: Scanner, circles: [Circle]) -> List<Statement> {
  if scanner.eat_keyword("triangle", lower_case) { return read_list(edit scanner, read_triangle) }
  if scanner.eat_keyword("line", lower_case) { return [:line(read_points(edit scanner))] }
  if scanner.eat_keyword("circle", lower_case) { return [:circle(read_circle(edit scanner))] }
  if scanner.eat_keyword("tangent", lower_case) {
    return read_list(edit scanner, (edit rest) => read_tangent(edit rest, circles))
  }

  if scanner.eat_keyword("rays", lower_case) { return [:fan(read_rays(edit scanner))] }
  if scanner.eat_keyword("around", lower_case) {
    rays = read_rays(edit scanner)
    if rays.ends.size < 3 {
      fail scanner.error("it takes three rays to go all the way round")
    }

    return [:around(rays)]
  }

  var ahead = copy scanner
  word = ahead.eat_word(lower_case)
  if word != "" and word != "angle" {
    fail scanner.error(
      "expected triangle, line, rays, around, circle, tangent, find, "
        + "or a fact like AB = AC, AB || DC or ABC = 40"
    )
  }

  is_about_segments = word == "" and read_adjacent_points(edit ahead).size == 2
  if is_about_segments { read_segment_chain(edit scanner) } else { read_equations(edit scanner) }
}

fn read_tangent(edit scanner: Scanner, circles: [Circle]) -> Statement {
  start = next_offset(edit scanner)
  ends = read_name(edit scanner, 2, "a tangent, such as TA")
  (from, at) = (ends[0], ends[1])
  [circle] = circles.filter(each => each.points.has(at))
    else fail scanner.error_at(start, "a tangent's second point must be on exactly one circle")
  if circle.names(from) {
    fail scanner.error_at(start, "a tangent's first point can't be on its circle or be the center")
  }

  :tangent(Tangent { from, at, circle })
}

fn read_triangle(edit scanner: Scanner) -> Statement {
  corners = read_name(edit scanner, 3, "a triangle, such as ABC")
  :triangle(Triangle(corners[0], corners[1], corners[2]))
}

fn read_arrow(edit scanner: Scanner) -> Arrow {
  ends = read_name(edit scanner, 2, "a segment, such as AB")
  Arrow { from: ends[0], to: ends[1] }
}

// Reads AB = CD = EF, or AB || CD || EF.
fn read_segment_chain(edit scanner: Scanner) -> List<Statement> {
  var statements = List<Statement>(), left = read_arrow(edit scanner)
  while statements.is_empty() or scanner.skip_to_token() is not none {
    is_parallel = scanner.eat_token("||") or scanner.eat_token("∥")
    if not is_parallel and not scanner.eat_token("=") { fail scanner.error("expected = or ||") }

    right = read_arrow(edit scanner)
    if is_parallel {
      statements.push(:parallel(left, right))
    } else {
      statements.push(:equal_sides(Segment(left.from, left.to), Segment(right.from, right.to)))
    }

    left = right
  }

  statements
}
