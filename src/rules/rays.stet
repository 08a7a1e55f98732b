// The rules about the order of the rays at a point.
import /src/argument { Argument }
import /src/elimination { Row, System }
import /src/equation { Equation }
import /src/ranges { Ranges, Search }
import /src/shapes { Angle, Rays, triples }
import ./triangles { known_ranges, needed_to_rule_out }

// Adds the equations for the findings from `start` on.
pub fn add_equations(edit findings: Argument, start: Int) {
  for position in start..findings.steps.size {
    match copy findings.steps[position].statement {
      :fan(rays) => for (a, b, c) in triples(rays.ends) {
        parts = [Angle(a, rays.vertex, b), Angle(b, rays.vertex, c)]
        whole = Angle(a, rays.vertex, c)
        findings.add_equation(Equation(parts, [whole]), :adjacent_angles, [position])
      }
      :around(rays) => {
        full_turn = Rays { vertex: rays.vertex, ends: rays.ends + [rays.ends[0]] }
        findings.add_equation(Equation(gaps(full_turn), [], 360), :angles_at_a_point, [position])
      }
      else => {}
    }
  }
}

// The angle between each ray and the next.
pub fn gaps(rays: Rays) -> List<Angle> {
  List.filled_by(rays.ends.size - 1, at => Angle(rays.ends[at], rays.vertex, rays.ends[at + 1]))
}

// Three or more rays in a row from the `around` fact at `position`, and the rest of the way round.
data Run { position: Int, this_way: Rays, other_way: Rays }

fn known_runs(findings: Argument) -> List<Run> {
  var runs = List<Run>()
  for position, step in findings.steps {
    :around(rays) = step.statement else continue
    (count, twice_round) = (rays.ends.size, rays.ends + rays.ends)
    for length in 2..count {
      for start in 0..count {
        this_way = Rays { vertex: rays.vertex, ends: twice_round[start..start + length + 1] }
        other_way = Rays {
          vertex: rays.vertex,
          ends: twice_round[start + length..start + count + 1],
        }

        runs.push(Run { position, this_way, other_way })
      }
    }
  }

  runs
}

// The angle between the run's first and last rays.
fn Run.whole(self) -> Angle {
  Angle(@this_way.ends[0], @this_way.vertex, @other_way.ends[0])
}

// The angle between two rays is the shorter of the two ways round. So a run's gaps only add up to
// it once something shows that the run is at most 180°.
pub fn discover(edit findings: Argument, system: System, search: Search) {
  runs = known_runs(findings)
  size_before = findings.steps.size
  for run in runs {
    row = system.derive(Equation([run.whole()], [], 180)) else continue
    cites = [run.position, findings.add_row(row)]
    findings.add(:fan(run.this_way), :beside_straight_angle, cites)
  }

  // A straight angle is the plainest reason, so its equations get their turn first.
  if findings.steps.size > size_before { return }

  ranges = known_ranges(findings)
  for run in runs {
    if run.is_settled(system) { continue }

    if run.total_within_half_turn(system) is some(row) {
      cites = [run.position, findings.add_row(row)]
      findings.add_equation(run.sum_along(run.this_way), :within_half_turn, cites)
    } else {
      run.try_other_way(edit findings, system, search, ranges)
    }
  }
}

// Says that the gaps along one way round add up to the whole angle.
fn Run.sum_along(self, way: Rays) -> Equation { Equation(gaps(way), [@whole()]) }

// It isn't enough that the other way round adds up to the whole angle. If that has to be 180°, this
// way does too, and a fact that gave one equation would hide the other.
fn Run.is_settled(self, system: System) -> Bool {
  if @other_way.ends.size == 2 or system.derive(@sum_along(@this_way)) is not none { return true }
  system.value_of(@whole()) is not none and system.derive(@sum_along(@other_way)) is not none
}

// Returns the row that gives the total of the run's gaps, if that's forced and at most 180°.
fn Run.total_within_half_turn(self, system: System) -> Row? {
  row = try system.evaluate(Equation(gaps(@this_way), []).angles)
  if row.value().exceeds(180) { none } else { row }
}

// Supposes that the other way round is under 180°, which makes it the whole angle. If that's
// impossible, adds the equation for this way round.
fn Run.try_other_way(
  self,
  edit findings: Argument,
  take system: System,
  take search: Search,
  take ranges: Ranges,
) {
  supposition = @sum_along(@other_way)
  ranges.below_straight.add(@whole())
  {
    system.suppose(supposition)
    search.fit(edit system, ranges)
  } catch e {
    supposed_range = Ranges { below_straight: Set.of([@whole()]) }
    triangle = needed_to_rule_out(findings, e.row.equation, supposed_range)
    cites = [@position, findings.add_row(e.row.without_supposing(supposition))] + triangle
    findings.add_equation(@sum_along(@this_way), :no_shorter_way(e.row.equation), cites)
  }
}
