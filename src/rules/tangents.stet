// The rules about tangents.
import /src/argument { Argument }
import /src/drawing { Drawing }
import /src/elimination { System }
import /src/equation { Equation }
import /src/shapes { Angle, Point, Rays, Segment, Tangent }
import ./circles { points_after }
import ./lines { known_lines, straight_angles }
import ./orders { Evidence, Orders, Wedge, add_wedges, cite }
import ./triangles { bent_value }

// A tangent, and the positions of the findings that give it and its circle.
data KnownTangent { position: Int, circle_position: Int, tangent: Tangent }

// A tangent says nothing while its circle is set aside, in the search for a conflict.
fn known_tangents(findings: Argument) -> List<KnownTangent> {
  var tangents = List<KnownTangent>()
  for position, step in findings.steps {
    :tangent(tangent) = step.statement else continue
    if tangent.circle.names(tangent.from) { continue }  // That's already a contradiction.
    circle_position = findings.find(:circle(tangent.circle)) else continue
    tangents.push(KnownTangent { position, circle_position, tangent })
  }

  tangents
}

pub fn add_equations(edit findings: Argument) {
  tangents = known_tangents(findings)
  for at, known in tangents {
    tangent = known.tangent
    if tangent.circle.center is some(center) {
      right_angle = Equation([Angle(tangent.from, tangent.at, center)], [], 90)
      findings.add_equation(right_angle, :tangent_meets_radius, [
        known.circle_position,
        known.position,
      ])
    }

    for earlier in known.from_same_point(tangents[..at]) {
      cites = [known.circle_position, earlier.position, known.position]
      add_two_tangents(edit findings, earlier.tangent, tangent.at, cites)
    }
  }
}

// Those of the others that go from this tangent's point to its circle.
fn KnownTangent.from_same_point(self, others: [KnownTangent]) -> List<KnownTangent> {
  others.filter(
    each => each.tangent.from == @tangent.from and each.tangent.circle == @tangent.circle
  )
}

// The second tangent starts where `first` does, and touches its circle at `b`.
fn add_two_tangents(edit findings: Argument, first: Tangent, b: Point, cites: [Int]) {
  (from, a) = (first.from, first.at)
  findings.add(:equal_sides(Segment(from, a), Segment(from, b)), :two_tangents, cites)

  center = first.circle.center else return
  for (vertex, opposite) in [(from, center), (center, from)] {
    for end in [a, b] {
      half = Angle(end, vertex, opposite)
      findings.add(:equation(Equation([Angle(a, vertex, b)], [half, half])), :two_tangents, cites)
    }
  }
}

// Any other point on a tangent's line gives a tangent of its own.
pub fn discover(edit findings: Argument, edit drawing: Drawing, system: System) {
  for known in known_tangents(findings) {
    for line in known_lines(findings) {
      cites = known.reaching_further(findings, line.points) else continue
      known.extend_to(edit findings, edit drawing, line.points, cites + [line.position])
    }

    for angle, row in system.rows {
      if row.equation.angle_count() > 1 or not row.equation.degrees.is_zero() { continue }
      points = [angle.first, angle.vertex, angle.last]
      cites = known.reaching_further(findings, points) else continue
      zero = findings.add_row(row)
      known.extend_to(edit findings, edit drawing, points, cites + [zero])
    }
  }
}

// The position of a finding that puts the point on this tangent's line.
fn KnownTangent.find_on_line(self, findings: Argument, point: Point) -> Int? {
  if point == @tangent.at { return @position }
  findings.find(:tangent(Tangent { ..@tangent, from: point }))
}

// The points are on one line. If that's this tangent's line, and not all of them are known to be on
// it yet, returns the positions of the findings that put two of them there.
fn KnownTangent.reaching_further(self, findings: Argument, points: [Point]) -> List<Int>? {
  if not points.has(@tangent.from) { return none }
  others = points.filter(point => point != @tangent.from)
  on_line = others.filter_map(point => @find_on_line(findings, point))
  if on_line.size == others.size { return none }
  if others.has(@tangent.at) { [@position] } else { [@position, try on_line.first()] }
}

fn KnownTangent.extend_to(
  self,
  edit findings: Argument,
  edit drawing: Drawing,
  points: [Point],
  cites: [Int],
) {
  for point in points.filter(each => each != @tangent.at) {
    found = Tangent { ..@tangent, from: point }
    position = findings.add(:tangent(found), :along_tangent, cites)
    drawing.draw_tangent(found)
    if found.circle.names(point) {
      findings.add(:impossible, :tangent_cuts_circle, [@circle_position, position])
    }
  }
}

// The tangent's ray, the chord to `near` and the chord to `far` come in that order. `cites` has the
// positions of the findings that show this.
data ChordOrder { near: Point, far: Point, cites: List<Int> }

// Which way a tangent runs isn't known until it has an order with two chords. That gives its order
// with them all, from which the next round gets the other alternate segments.
pub fn place_among_chords(edit findings: Argument, system: System) {
  for known in known_tangents(findings) {
    (from, at) = (known.tangent.from, known.tangent.at)
    chords = points_after(known.tangent.circle, at)
    for order in chord_orders(edit findings, system, known.tangent, chords) {
      cites = [known.circle_position, known.position] + order.cites
      equal = Equation([Angle(from, at, order.near)], [Angle(at, order.far, order.near)])
      findings.add(:equation(equal), :alternate_segment, cites)

      is_forward = chords.first_where(end => end == order.near or end == order.far) == order.near
      ends = [from] + if is_forward { chords } else { chords.reversed() }
      findings.add(:fan(Rays { vertex: at, ends }), :tangent_before_chords, cites)
    }
  }
}

fn chord_orders(
  edit findings: Argument,
  system: System,
  tangent: Tangent,
  chords: [Point],
) -> List<ChordOrder> {
  (from, at) = (tangent.from, tangent.at)
  var orders = List<ChordOrder>()
  for wedge in add_wedges(edit findings, system, at, [from] + chords) {
    if wedge.from != from { continue }
    for far in wedge.beyond {
      orders.push(ChordOrder { near: wedge.to, far, cites: cite(edit findings, wedge.evidence) })
    }
  }

  line_of = straight_angles(known_lines(findings))
  pairs = chords.flat_map(near => chords.filter(far => far != near).map(far => (near, far)))
  for (near, far) in pairs {
    secant = line_of.get(Angle(from, near, far)) else continue
    orders.push(ChordOrder { near, far, cites: [secant] })
  }

  // Failing a plainer reason, the equations may show that two angles add up.
  for (near, far) in pairs {
    if not orders.is_empty() { break }
    parts = [Angle(from, at, near), Angle(near, at, far)]
    row = system.derive(Equation(parts, [Angle(from, at, far)])) else continue
    orders.push(ChordOrder { near, far, cites: [findings.add_row(row)] })
  }

  orders
}

// Finds the figure impossible if three tangents go from one point to one circle.
pub fn refute_three_tangents(edit findings: Argument) {
  tangents = known_tangents(findings)
  for at, known in tangents {
    [first, second] = known.from_same_point(tangents[..at]) else continue
    cites = [known.circle_position, first.position, second.position, known.position]
    findings.add(:impossible, :three_tangents, cites)
    return
  }
}

// Finds the figure impossible if two tangents at one point aren't one line.
pub fn refute_two_tangent_lines(edit findings: Argument, system: System) {
  tangents = known_tangents(findings)
  for at, known in tangents {
    for earlier in tangents[..at].filter(each => each.tangent.at == known.tangent.at) {
      angle = Angle(earlier.tangent.from, known.tangent.at, known.tangent.from)
      bent = findings.find(:triangle(angle.triangle()))
        else findings.add_row(bent_value(system, angle) else continue)
      cites = [known.circle_position, earlier.position, known.position, bent]
      findings.add(:impossible, :two_tangent_lines, cites)
      return
    }
  }
}

// Finds the figure impossible if a tangent's ray is between two chords.
pub fn refute_between_chords(edit findings: Argument, system: System) {
  tangents = known_tangents(findings)
  if tangents.is_empty() { return }

  line_of = straight_angles(known_lines(findings))
  var orders_at = Map<Point, Orders>()
  for known in tangents {
    (from, at) = (known.tangent.from, known.tangent.at)
    ends = [from] + points_after(known.tangent.circle, at)
    edit orders = orders_at.get_or_insert_by(at, () => Orders(findings, at))
    orders.allow_names(system, ends)

    wedges = orders.wedges_among(system, ends)
    shown = find_between_chords(known.tangent, wedges, line_of, system) else continue
    cites = [known.circle_position, known.position] + cite(edit findings, shown)
    findings.add(:impossible, :tangent_between_chords, cites)
    return
  }
}

// Returns what puts the tangent between two chords, if anything does.
fn find_between_chords(
  tangent: Tangent,
  wedges: [Wedge],
  line_of: Map<Angle, Int>,
  system: System,
) -> List<Evidence>? {
  (from, at) = (tangent.from, tangent.at)
  chords = points_after(tangent.circle, at)
  if wedges.first_where(wedge => wedge.inside.has(from)) is some(across) { return across.evidence }

  // An `around` may have a chord within 180° on each side, without saying that both together are.
  onward = wedges.filter(wedge => wedge.from == from)
  for one in onward {
    for other in onward.filter(each => each.order_number == one.order_number) {
      if one.beyond.has(other.to) and other.beyond.has(one.to) {
        return one.evidence + other.evidence
      }
    }
  }

  pairs = chords.flat_map(b => chords.filter(c => b < c).map(c => (b, c)))
  for (b, c) in pairs {
    if line_of.get(Angle(b, from, c)) is some(line) { return [:finding(line)] }
  }

  // Asking the equations is slow. Once the tangent is known to come before the chords, this sum
  // would leave a chord along it, which the other rules refute.
  if onward.any(wedge => not wedge.beyond.is_empty()) { return none }

  for (b, c) in pairs {
    parts = [Angle(b, at, from), Angle(from, at, c)]
    row = system.derive(Equation(parts, [Angle(b, at, c)])) else continue
    return [:row(row)]
  }

  none
}
