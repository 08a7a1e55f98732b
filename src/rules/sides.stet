// The rules that go from equal sides to equal angles, and back.
import /src/argument { Argument }
import /src/elimination { System }
import /src/equation { Equation }
import /src/shapes { Segment, Triangle }
import ./lines { known_lines }
import ./links { Links }

const corner_pairs = [(0, 1), (0, 2), (1, 2)]

fn equal_lengths(findings: Argument) -> Links<Segment> {
  var lengths = links.new<Segment>()
  for position, step in findings.steps {
    if step.statement is :equal_sides(a, b) and step.reason is not :chain_of_lengths {
      lengths.add(a, b, position)
    }
  }

  lengths
}

// The base angles are equal even if the triangle is flat, when both are 0°.
pub fn add_equations(edit findings: Argument, triangles: [Triangle]) {
  lengths = equal_lengths(findings)
  for triangle in triangles {
    (sides, angles) = (triangle.sides(), triangle.angles())
    for (i, j) in corner_pairs {
      chain = lengths.chain(sides[i], sides[j]) else continue
      legs = findings.add(:equal_sides(sides[j], sides[i]), :chain_of_lengths, chain)
      findings.add_equation(Equation([angles[i]], [angles[j]]), :base_angles(triangle), [legs])
    }
  }
}

// Finds the figure impossible if a segment on a line is as long as a part of itself.
pub fn refute_equal_parts(edit findings: Argument) {
  lengths = equal_lengths(findings)
  for line in known_lines(findings) {
    for end in 0..line.points.size {
      for start in 0..end {
        whole = Segment(line.points[start], line.points[end])
        inside = line.points[start..end + 1]
        others = lengths.linked_to(whole)
        piece = others.first_where(other => inside.has(other.first) and inside.has(other.last))
          else continue
        chain = lengths.chain(whole, piece) else panic("linked segments have no chain")
        equal = findings.add(:equal_sides(whole, piece), :chain_of_lengths, chain)
        findings.add(:impossible, :part_equals_whole, [line.position, equal])
        return
      }
    }
  }
}

// Equal angles reveal equal sides. That needs a real triangle, since any flat one has two of 0°.
pub fn discover(edit findings: Argument, system: System, triangles: [Triangle]) {
  var lengths = equal_lengths(findings)
  for triangle in triangles {
    not_flat = findings.find(:triangle(triangle)) else continue
    (sides, angles) = (triangle.sides(), triangle.angles())
    for (i, j) in corner_pairs {
      if lengths.chain(sides[i], sides[j]) is not none { continue }
      row = system.derive(Equation([angles[i]], [angles[j]])) else continue
      cites = [not_flat, findings.add_row(row)]
      legs = findings.add(:equal_sides(sides[j], sides[i]), :opposite_sides(triangle), cites)
      lengths.add(sides[i], sides[j], legs)
    }
  }
}
