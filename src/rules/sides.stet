// The rules that go from equal sides to equal angles, and back.
import /src/argument { Argument }
import /src/elimination { System }
import /src/equation { Equation }
import /src/shapes { Angle, Segment, Triangle }
import ./lines { Line, known_lines, straight_angles }
import ./links { Links }

const corner_pairs = [(0, 1), (0, 2), (1, 2)]

fn equal_lengths(findings: Argument) -> Links<Segment> {
  var lengths = links.new<Segment>()
  for position, step in findings.steps {
    if step.statement is :equal_sides(a, b) and step.reason is not :chain_of_lengths {
      lengths.add(a, b, position)
    }
  }

  lengths
}

// The base angles are equal even if the triangle is flat, when both are 0°.
pub fn add_equations(edit findings: Argument, triangles: [Triangle]) {
  lengths = equal_lengths(findings)
  for triangle in triangles {
    (sides, angles) = (triangle.sides(), triangle.angles())
    for (i, j) in corner_pairs {
      chain = lengths.chain(sides[i], sides[j]) else continue
      legs = findings.add(:equal_sides(sides[j], sides[i]), :chain_of_lengths, chain)
      findings.add_equation(Equation([angles[i]], [angles[j]]), :base_angles(triangle), [legs])
    }
  }
}

// Finds the figure impossible if a segment on a line is as long as a part of itself.
pub fn refute_equal_parts(edit findings: Argument) {
  (lengths, lines) = (equal_lengths(findings), known_lines(findings))
  found =
    equal_part_on_one_line(lines, lengths) else equal_part_on_two_lines(lines, lengths) else return
  chain = lengths.chain(found.whole, found.piece) else panic("linked segments have no chain")
  equal = findings.add(:equal_sides(found.whole, found.piece), :chain_of_lengths, chain)
  findings.add(:impossible, :part_equals_whole, found.lines + [equal])
}

// `lines` has the positions of the findings that put the piece within the whole.
data EqualPart { whole: Segment, piece: Segment, lines: List<Int> }

fn equal_part_on_one_line(lines: [Line], lengths: Links<Segment>) -> EqualPart? {
  for line in lines {
    for end in 0..line.points.size {
      for start in 0..end {
        whole = Segment(line.points[start], line.points[end])
        inside = line.points[start..end + 1]
        others = lengths.linked_to(whole)
        piece = others.first_where(other => inside.has(other.first) and inside.has(other.last))
          else continue
        return EqualPart { whole, piece, lines: [line.position] }
      }
    }
  }

  none
}

// Lines that overlap are joined only three points at a time. So BC is found within AD from the
// lines ABC and ACD.
fn equal_part_on_two_lines(lines: [Line], lengths: Links<Segment>) -> EqualPart? {
  line_of = straight_angles(lines)
  for straight, outer in line_of {
    (whole, c) = (Segment(straight.first, straight.last), straight.vertex)
    for piece in lengths.linked_to(whole) {
      [b] = [piece.first, piece.last].filter(end => end != c) else continue
      for a in [whole.first, whole.last].filter(end => end != b) {
        inner = line_of.get(Angle(a, b, c)) else continue
        return EqualPart { whole, piece, lines: [inner, outer] }
      }
    }
  }

  none
}

// Equal angles reveal equal sides. That needs a real triangle, since any flat one has two of 0°.
pub fn discover(edit findings: Argument, system: System, triangles: [Triangle]) {
  var lengths = equal_lengths(findings)
  for triangle in triangles {
    not_flat = findings.find(:triangle(triangle)) else continue
    (sides, angles) = (triangle.sides(), triangle.angles())
    for (i, j) in corner_pairs {
      if lengths.chain(sides[i], sides[j]) is not none { continue }
      row = system.derive(Equation([angles[i]], [angles[j]])) else continue
      cites = [not_flat, findings.add_row(row)]
      legs = findings.add(:equal_sides(sides[j], sides[i]), :opposite_sides(triangle), cites)
      lengths.add(sides[i], sides[j], legs)
    }
  }
}
