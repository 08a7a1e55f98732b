// The rules about parallel lines.
import /src/argument { Argument }
import /src/drawing { Drawing }
import /src/equation { Equation }
import /src/shapes { Angle, Arrow }
import ./lines { Line, known_lines, straight_angles }
import ./links { Links }

// Two arrows that point the same way, and the position of the finding that says so.
data Parallel { a: Arrow, b: Arrow, position: Int }

pub fn add_equations(edit findings: Argument, drawing: Drawing) {
  all_lines = known_lines(findings)
  line_of = straight_angles(all_lines)
  var directions = links.new<Arrow>()
  for line in all_lines { link_along(edit directions, line) }

  var stated = Set<Arrow>()
  for position, step in findings.steps {
    if step.statement is :parallel(a, b) and step.reason is not :same_direction {
      link_both_ways(edit directions, a, b, position)
      stated.extend([a, b, a.reversed(), b.reversed()])
    }
  }

  var arrows = copy stated
  for arrow in stated {
    if directions.chain(arrow, arrow.reversed()) is some(chain) {
      findings.add(:impossible, :points_both_ways(arrow), chain)
      return
    }

    arrows.extend(directions.linked_to(arrow))
  }

  for a in arrows {
    for b in directions.linked_to(a) {
      if not has_transversal(a, b, drawing) or all_lines.any(line => has_both(line, a, b)) {
        continue
      }

      chain = directions.chain(a, b) else panic("linked arrows have no chain")
      parallel = Parallel { a, b, position: findings.add(:parallel(a, b), :same_direction, chain) }
      if Set.of([a.from, a.to, b.from, b.to]).size < 4 {
        parallel.add_flat_angle(edit findings)
      } else {
        parallel.add_interior_angles(edit findings, drawing)
        parallel.add_corresponding_angles(edit findings, drawing, line_of)
      }
    }
  }
}

fn link_both_ways(edit directions: Links<Arrow>, a: Arrow, b: Arrow, position: Int) {
  directions.add(a, b, position)
  directions.add(a.reversed(), b.reversed(), position)
}

// Every part of a line points the same way as its first part.
fn link_along(edit directions: Links<Arrow>, line: Line) {
  first = Arrow { from: line.points[0], to: line.points[1] }
  for at, from in line.points {
    for to in line.points[at + 1..] {
      link_both_ways(edit directions, first, Arrow { from, to }, line.position)
    }
  }
}

// Each pair comes up in both orders and both directions, so only the start of `a` is looked at.
fn has_transversal(a: Arrow, b: Arrow, drawing: Drawing) -> Bool {
  drawing.joins(a.from, b.from) or drawing.joins(a.from, b.to)
}

fn has_both(line: Line, a: Arrow, b: Arrow) -> Bool {
  [a.from, a.to, b.from, b.to].all(point => line.points.has(point))
}

fn Parallel.add_flat_angle(self, edit findings: Argument) {
  (a, b) = (@a, @b)
  if a.from == b.from {
    findings.add_equation(Equation([Angle(a.to, a.from, b.to)], []), :one_parallel, [@position])
  } else if a.from == b.to {
    findings.add_equation(Equation([Angle(a.to, a.from, b.from)], [], 180), :one_parallel, [
      @position,
    ])
  }
}

fn Parallel.add_interior_angles(self, edit findings: Argument, drawing: Drawing) {
  (a, b) = (@a, @b)
  if drawing.joins(a.from, b.to) {
    alternate = Equation([Angle(a.to, a.from, b.to)], [Angle(a.from, b.to, b.from)])
    findings.add_equation(alternate, :alternate_angles, [@position])
  }

  if drawing.joins(a.from, b.from) {
    same_side = Equation([Angle(a.to, a.from, b.from), Angle(a.from, b.from, b.to)], [], 180)
    findings.add_equation(same_side, :co_interior_angles, [@position])
  }
}

// These are where the transversal through the arrows' starts goes on past `a`.
fn Parallel.add_corresponding_angles(
  self,
  edit findings: Argument,
  drawing: Drawing,
  line_of: Map<Angle, Int>,
) {
  (a, b) = (@a, @b)
  for beyond in drawing.neighbors_of(a.from) {
    if [a.to, b.from, b.to].has(beyond) { continue }
    transversal = line_of.get(Angle(beyond, a.from, b.from)) else continue
    corresponding = Equation([Angle(beyond, a.from, a.to)], [Angle(beyond, b.from, b.to)])
    findings.add_equation(corresponding, :corresponding_angles, [@position, transversal])
  }
}
