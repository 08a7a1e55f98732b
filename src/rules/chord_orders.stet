// Looks up the order of a tangent and two chords, at the point where the tangent touches.
import /src/elimination { System }
import /src/equation { Equation }
import /src/shapes { Angle, Point, Tangent }
import ./circles { points_after }
import ./orders { Evidence, Wedge }

// Where the tangent's ray comes among two chords.
pub type TangentPlace = before | between

// The ends of the two chords, in their order, and what shows the tangent's place among them.
pub data ChordOrder { first: Point, second: Point, evidence: List<Evidence> }

// The ends of the tangent's ray, and of every chord from where it touches.
pub fn ray_ends(tangent: Tangent) -> List<Point> {
  [tangent.from] + points_after(tangent.circle, tangent.at)
}

// Returns the orders that give the tangent this place, with the plainest first. `wedges` are those
// among its `ray_ends`, and `line_of` has the known straight angles.
pub fn chord_orders(
  tangent: Tangent,
  place: TangentPlace,
  wedges: [Wedge],
  line_of: Map<Angle, Int>,
  system: System,
) -> List<ChordOrder> {
  var orders = match place {
    :before => before_chords(wedges, tangent.from)
    :between => between_chords(wedges, tangent.from)
  }

  pairs = place.pairs_of(points_after(tangent.circle, tangent.at))
  for (first, second) in pairs {
    (a, b, c) = place.in_order(tangent.from, first, second)
    line = line_of.get(Angle(a, b, c)) else continue
    orders.push(ChordOrder { first, second, evidence: [:finding(line)] })
  }

  // Asking the equations is slow. It's needless once the tangent is known to come before the
  // chords: to be between two as well, it would have a chord along it, which other rules refute.
  is_placed = wedges.any(wedge => wedge.from == tangent.from and not wedge.beyond.is_empty())
  if is_placed or not orders.is_empty() { return orders }

  for (first, second) in pairs {
    (a, b, c) = place.in_order(tangent.from, first, second)
    parts = [Angle(a, tangent.at, b), Angle(b, tangent.at, c)]
    row = system.derive(Equation(parts, [Angle(a, tangent.at, c)])) else continue
    return [ChordOrder { first, second, evidence: [:row(row)] }]
  }

  []
}

// To be between two chords is the same in either direction, so it takes just one of the two.
fn TangentPlace.pairs_of(self, chords: [Point]) -> List<(Point, Point)> {
  chords.flat_map(first => {
    seconds = chords.filter(end => if self is :between { first < end } else { first != end })
    seconds.map(second => (first, second))
  })
}

fn TangentPlace.in_order(
  self,
  tangent: Point,
  first: Point,
  second: Point,
) -> (Point, Point, Point) {
  match self {
    :before => (tangent, first, second)
    :between => (first, tangent, second)
  }
}

fn before_chords(wedges: [Wedge], tangent_end: Point) -> List<ChordOrder> {
  var orders = List<ChordOrder>()
  for wedge in wedges {
    if wedge.from != tangent_end { continue }
    for second in wedge.beyond {
      orders.push(ChordOrder { first: wedge.to, second, evidence: wedge.evidence })
    }
  }

  orders
}

fn between_chords(wedges: [Wedge], tangent_end: Point) -> List<ChordOrder> {
  var orders = wedges
    .filter(wedge => wedge.inside.has(tangent_end))
    .map(across => ChordOrder { first: across.from, second: across.to, evidence: across.evidence })

  // An `around` may have a chord within 180° on each side, without saying that both together are.
  onward = wedges.filter(wedge => wedge.from == tangent_end)
  for one in onward {
    for other in onward {
      if one.order_number != other.order_number { continue }
      if one.beyond.has(other.to) and other.beyond.has(one.to) {
        evidence = one.evidence + other.evidence
        orders.push(ChordOrder { first: one.to, second: other.to, evidence })
      }
    }
  }

  orders
}
