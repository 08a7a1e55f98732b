// The rules about tangents.
import /src/argument { Argument }
import /src/drawing { Drawing }
import /src/elimination { System }
import /src/equation { Equation }
import /src/shapes { Angle, Point, Rays, Segment, Tangent }
import ./chord_orders { chord_orders, ray_ends }
import ./circles { points_after }
import ./lines { known_lines, straight_angles }
import ./orders { Orders, add_wedges, cite }
import ./triangles { bent_value }

// A tangent, and the positions of the findings that give it and its circle.
data KnownTangent { position: Int, circle_position: Int, tangent: Tangent }

// A tangent says nothing while its circle is set aside, in the search for a conflict.
fn known_tangents(findings: Argument) -> List<KnownTangent> {
  var tangents = List<KnownTangent>()
  for position, step in findings.steps {
    :tangent(tangent) = step.statement else continue
    if tangent.circle.names(tangent.from) { continue }  // That's already a contradiction.
    circle_position = findings.find(:circle(tangent.circle)) else continue
    tangents.push(KnownTangent { position, circle_position, tangent })
  }

  tangents
}

pub fn add_equations(edit findings: Argument) {
  tangents = known_tangents(findings)
  for at, known in tangents {
    tangent = known.tangent
    if tangent.circle.center is some(center) {
      right_angle = Equation([Angle(tangent.from, tangent.at, center)], [], 90)
      findings.add_equation(right_angle, :tangent_meets_radius, [
        known.circle_position,
        known.position,
      ])
    }

    for earlier in known.from_same_point(tangents[..at]) {
      cites = [known.circle_position, earlier.position, known.position]
      add_two_tangents(edit findings, earlier.tangent, tangent.at, cites)
    }
  }
}

// Those of the others that go from this tangent's point to its circle.
fn KnownTangent.from_same_point(self, others: [KnownTangent]) -> List<KnownTangent> {
  others.filter(
    each => each.tangent.from == @tangent.from and each.tangent.circle == @tangent.circle
  )
}

// The second tangent starts where `first` does, and touches its circle at `b`.
fn add_two_tangents(edit findings: Argument, first: Tangent, b: Point, cites: [Int]) {
  (from, a) = (first.from, first.at)
  findings.add(:equal_sides(Segment(from, a), Segment(from, b)), :two_tangents, cites)

  center = first.circle.center else return
  for (vertex, opposite) in [(from, center), (center, from)] {
    for end in [a, b] {
      half = Angle(end, vertex, opposite)
      findings.add(:equation(Equation([Angle(a, vertex, b)], [half, half])), :two_tangents, cites)
    }
  }
}

// Any other point on a tangent's line gives a tangent of its own.
pub fn discover(edit findings: Argument, edit drawing: Drawing, system: System) {
  tangents = known_tangents(findings)
  if tangents.is_empty() { return }

  (lines, zeros) = (known_lines(findings), system.angles_of(0))
  for known in tangents {
    for line in lines {
      cites = known.reaching_further(findings, line.points) else continue
      known.extend_to(edit findings, edit drawing, line.points, cites + [line.position])
    }

    for (angle, row) in zeros {
      points = [angle.first, angle.vertex, angle.last]
      cites = known.reaching_further(findings, points) else continue
      zero = findings.add_row(row)
      known.extend_to(edit findings, edit drawing, points, cites + [zero])
    }
  }
}

// The position of a finding that puts the point on this tangent's line.
fn KnownTangent.find_on_line(self, findings: Argument, point: Point) -> Int? {
  if point == @tangent.at { return @position }
  findings.find(:tangent(Tangent { ..@tangent, from: point }))
}

// The points are on one line. If that's this tangent's line, and not all of them are known to be on
// it yet, returns the positions of the findings that put two of them there.
fn KnownTangent.reaching_further(self, findings: Argument, points: [Point]) -> List<Int>? {
  if not points.has(@tangent.from) { return none }
  others = points.filter(point => point != @tangent.from)
  on_line = others.filter_map(point => @find_on_line(findings, point))
  if on_line.size == others.size { return none }
  if others.has(@tangent.at) { [@position] } else { [@position, try on_line.first()] }
}

fn KnownTangent.extend_to(
  self,
  edit findings: Argument,
  edit drawing: Drawing,
  points: [Point],
  cites: [Int],
) {
  for point in points.filter(each => each != @tangent.at) {
    found = Tangent { ..@tangent, from: point }
    position = findings.add(:tangent(found), :along_tangent, cites)
    drawing.draw_tangent(found)
    if found.circle.names(point) {
      findings.add(:impossible, :tangent_cuts_circle, [@circle_position, position])
    }
  }
}

// Which way a tangent runs isn't known until it has an order with two chords. That gives its order
// with them all, from which the next round gets the other alternate segments.
pub fn place_among_chords(edit findings: Argument, system: System) {
  tangents = known_tangents(findings)
  if tangents.is_empty() { return }

  line_of = straight_angles(known_lines(findings))
  for known in tangents {
    tangent = known.tangent
    wedges = add_wedges(edit findings, system, tangent.at, ray_ends(tangent))
    for order in chord_orders(tangent, :before, wedges, line_of, system) {
      cites = [known.circle_position, known.position] + cite(edit findings, order.evidence)
      add_before_chords(edit findings, tangent, order.first, order.second, cites)
    }
  }
}

// The tangent's ray, the chord to `near` and the chord to `far` come in that order.
fn add_before_chords(
  edit findings: Argument,
  tangent: Tangent,
  near: Point,
  far: Point,
  cites: [Int],
) {
  (from, at) = (tangent.from, tangent.at)
  equal = Equation([Angle(from, at, near)], [Angle(at, far, near)])
  findings.add(:equation(equal), :alternate_segment, cites)

  chords = points_after(tangent.circle, at)
  is_forward = chords.first_where(end => end == near or end == far) == near
  ends = [from] + if is_forward { chords } else { chords.reversed() }
  findings.add(:fan(Rays { vertex: at, ends }), :tangent_before_chords, cites)
}

// Finds the figure impossible if three tangents go from one point to one circle.
pub fn refute_three_tangents(edit findings: Argument) {
  tangents = known_tangents(findings)
  for at, known in tangents {
    [first, second] = known.from_same_point(tangents[..at]) else continue
    cites = [known.circle_position, first.position, second.position, known.position]
    findings.add(:impossible, :three_tangents, cites)
    return
  }
}

// Finds the figure impossible if two tangents at one point aren't one line.
pub fn refute_two_tangent_lines(edit findings: Argument, system: System) {
  tangents = known_tangents(findings)
  for at, known in tangents {
    for earlier in tangents[..at].filter(each => each.tangent.at == known.tangent.at) {
      angle = Angle(earlier.tangent.from, known.tangent.at, known.tangent.from)
      bent = findings.find(:triangle(angle.triangle()))
        else findings.add_row(bent_value(system, angle) else continue)
      cites = [known.circle_position, earlier.position, known.position, bent]
      findings.add(:impossible, :two_tangent_lines, cites)
      return
    }
  }
}

// Finds the figure impossible if a tangent's ray is between two chords.
pub fn refute_between_chords(edit findings: Argument, system: System) {
  tangents = known_tangents(findings)
  if tangents.is_empty() { return }

  line_of = straight_angles(known_lines(findings))
  var orders_at = Map<Point, Orders>()  // Tangents at one point share the names that they allow.
  for known in tangents {
    (tangent, ends) = (known.tangent, ray_ends(known.tangent))
    edit orders = orders_at.get_or_insert_by(tangent.at, () => Orders(findings, tangent.at))
    orders.allow_names(system, ends)

    wedges = orders.wedges_among(system, ends)
    [order, ..] = chord_orders(tangent, :between, wedges, line_of, system) else continue
    cites = [known.circle_position, known.position] + cite(edit findings, order.evidence)
    findings.add(:impossible, :tangent_between_chords, cites)
    return
  }
}
