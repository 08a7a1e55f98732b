// The rules about the order of the rays at a point.
import /src/argument { Argument }
import /src/equation { Equation }
import /src/shapes { Angle, Rays, triples }

// Adds the equations for the findings from `start` on.
pub fn add_equations(edit findings: Argument, start: Int) {
  for position in start..findings.steps.size {
    match copy findings.steps[position].statement {
      :fan(rays) => for (a, b, c) in triples(rays.ends) {
        parts = [Angle(a, rays.vertex, b), Angle(b, rays.vertex, c)]
        whole = Angle(a, rays.vertex, c)
        findings.add_equation(Equation(parts, [whole]), :adjacent_angles, [position])
      }
      :around(rays) => {
        full_turn = Rays { vertex: rays.vertex, ends: rays.ends + [rays.ends[0]] }
        findings.add_equation(Equation(gaps(full_turn), [], 360), :angles_at_a_point, [position])
      }
      else => {}
    }
  }
}

// The angle between each ray and the next.
fn gaps(rays: Rays) -> List<Angle> {
  List.filled_by(rays.ends.size - 1, at => Angle(rays.ends[at], rays.vertex, rays.ends[at + 1]))
}
