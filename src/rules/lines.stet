// The rules about straight lines.
import /src/argument { Argument }
import /src/drawing { Drawing }
import /src/elimination { System }
import /src/equation { Equation }
import /src/shapes { Angle, Point, Triangle, triples }

// A straight line, and the position of the finding that says so.
pub data Line { position: Int, points: List<Point> }

pub fn known_lines(findings: Argument) -> List<Line> {
  var lines = List<Line>()
  for position, step in findings.steps {
    if step.statement is :line(points) { lines.push(Line { position, points }) }
  }

  lines
}

pub fn add_equations(edit findings: Argument, drawing: Drawing) {
  lines = known_lines(findings)
  for line in lines {
    for (a, b, c) in triples(line.points) {
      findings.add_equation(Equation([Angle(a, b, c)], [], 180), :straight_angle, [line.position])
      add_along_one_ray(edit findings, drawing, line, Angle(b, a, c))
      add_along_one_ray(edit findings, drawing, line, Angle(b, c, a))
      add_beside_straight_angle(edit findings, drawing, line, Angle(a, b, c))
    }
  }

  add_vertical_angles(edit findings, lines)
}

// The points that are joined to `vertex` and aren't listed on the line.
fn Line.branches_at(self, vertex: Point, drawing: Drawing) -> List<Point> {
  drawing.neighbors_of(vertex).filter(point => not @points.has(point))
}

fn add_along_one_ray(edit findings: Argument, drawing: Drawing, line: Line, flat: Angle) {
  findings.add_equation(Equation([flat], []), :same_ray, [line.position])
  add_two_names(edit findings, flat, line.branches_at(flat.vertex, drawing), line.position)
}

// The finding at `cited` makes both arms of `flat` one ray, so the angle from that ray to each tip
// has two names.
pub fn add_two_names(edit findings: Argument, flat: Angle, tips: [Point], cited: Int) {
  for tip in tips {
    same = Equation([Angle(tip, flat.vertex, flat.first)], [Angle(tip, flat.vertex, flat.last)])
    findings.add_equation(same, :same_angle, [cited])
  }
}

fn add_beside_straight_angle(
  edit findings: Argument,
  drawing: Drawing,
  line: Line,
  straight: Angle,
) {
  (a, vertex, b) = (straight.first, straight.vertex, straight.last)
  cites = [line.position]
  for tip in line.branches_at(vertex, drawing) {
    pair = [Angle(a, vertex, tip), Angle(tip, vertex, b)]
    findings.add_equation(Equation(pair, [], 180), :linear_pair, cites)

    for (corner, beyond) in [(a, b), (b, a)] {
      if not drawing.joins(tip, corner) { continue }
      opposite = [Angle(vertex, corner, tip), Angle(vertex, tip, corner)]
      exterior = Equation(opposite, [Angle(tip, vertex, beyond)])
      findings.add_equation(exterior, :exterior_angle(Triangle(vertex, corner, tip)), cites)
    }
  }
}

fn add_vertical_angles(edit findings: Argument, lines: [Line]) {
  line_of = straight_angles(lines)
  for vertex, crossing in line_of.keys().group_by(angle => angle.vertex) {
    for at, one in crossing {
      for other in crossing[..at] {
        (a, b, c, d) = (one.first, one.last, other.first, other.last)
        if Set.of([a, b, c, d]).size < 4 { continue }
        for (near, far) in [(c, d), (d, c)] {
          opposite = Equation([Angle(a, vertex, near)], [Angle(b, vertex, far)])
          findings.add_equation(opposite, :vertical_angles, [line_of[other], line_of[one]])
        }
      }
    }
  }
}

// Each straight angle on these lines, with the position of the first line that has it.
pub fn straight_angles(lines: [Line]) -> Map<Angle, Int> {
  var line_of = Map<Angle, Int>()
  for line in lines {
    for (a, b, c) in triples(line.points) {
      _ = line_of.get_or_insert(Angle(a, b, c), line.position)
    }
  }

  line_of
}

// An angle that turns out to be 180° is a new line. That's also how ABC and BCD are joined up.
pub fn discover(edit findings: Argument, system: System) {
  known = straight_angles(known_lines(findings))
  for (angle, row) in system.angles_of(180) {
    if known.has(angle) { continue }
    cited = findings.add_row(row)
    findings.add(:line([angle.first, angle.vertex, angle.last]), :straight_angle, [cited])
  }
}
