// What `rays` and `around` say of the order of some rays, which the rules about circles depend on.
import /src/argument { Argument }
import /src/elimination { System }
import /src/equation { Equation }
import /src/shapes { Angle, Point, Rays }
import ./rays { gaps }

// A turn of at most 180° from one ray to another. It passes the rays `inside`, and would meet those
// `beyond` if it went on. `cites` has the positions of the findings that show this.
pub data Wedge {
  from: Point,
  to: Point,
  inside: List<Point>,
  beyond: List<Point>,
  cites: List<Int>,
}

// Returns the wedges, in both directions, between the rays from `vertex` through these points.
pub fn wedges_among(
  edit findings: Argument,
  system: System,
  vertex: Point,
  points: [Point],
) -> List<Wedge> {
  for order in orders_at(findings, vertex) { order.rename(edit findings, system, vertex, points) }

  var wedges = List<Wedge>()
  for order in orders_at(findings, vertex) {
    for run in order.runs() {
      for at in 1..run.size {
        if not points.has(run[0]) or not points.has(run[at]) { continue }

        var cites: List<Int> = [order.position]
        if order.is_around and at > 1 {
          way = Rays { vertex, ends: run[..at + 1] }
          row = system.derive(Equation(gaps(way), [Angle(run[0], vertex, run[at])])) else continue
          cites.push(findings.add_row(row))
        }

        inside = run[1..at].filter(end => points.has(end))
        beyond = run[at + 1..].filter(end => points.has(end))
        wedges.push(Wedge { from: run[0], to: run[at], inside, beyond, cites })
      }
    }
  }

  wedges
}

// The ends of some rays in order, and the position of the finding that says so.
data Order { position: Int, ends: List<Point>, is_around: Bool }

fn orders_at(findings: Argument, vertex: Point) -> List<Order> {
  var orders = List<Order>()
  for position, step in findings.steps {
    (:fan(rays) | :around(rays)) = step.statement else continue
    if rays.vertex == vertex {
      orders.push(Order { position, ends: rays.ends, is_around: step.statement is :around(_) })
    }
  }

  orders
}

// Each ray, followed by those that come after it, in one direction and then in the other.
fn Order.runs(self) -> List<List<Point>> {
  var runs = List<List<Point>>()
  for ends in [@ends, @ends.reversed()] {
    for start in 0..ends.size {
      runs.push(if @is_around { ends[start..] + ends[..start] } else { copy ends[start..] })
    }
  }

  runs
}

// A ray may be listed by another point on it. This restates the order with the wanted names.
fn Order.rename(self, edit findings: Argument, system: System, vertex: Point, wanted: [Point]) {
  var ends = copy @ends, cites: List<Int> = [@position]
  for at, end in @ends {
    if wanted.has(end) { continue }
    for name in wanted {
      if ends.has(name) { continue }
      zero = system.derive(Equation([Angle(end, vertex, name)], [])) else continue
      cites.push(findings.add_row(zero))
      ends[at] = name
      break
    }
  }

  rays = Rays { vertex, ends }
  findings.add(if @is_around { :around(rays) } else { :fan(rays) }, :renamed_rays, cites)
}
