// What `rays` and `around` say of the order of some rays, which the rules about circles depend on.
import /src/argument { Argument }
import /src/elimination { Row, System }
import /src/equation { Equation }
import /src/shapes { Angle, Point, Rays }
import /src/statement { Statement }
import ./rays { gaps }

// A step that helps to show an order. It needn't be among the findings until it's cited.
pub type Evidence = finding(Int) | row(Row) | renaming(Statement, cites: List<Evidence>)

// Adds whichever of these steps are new to the findings, and returns the positions of them all.
pub fn cite(edit findings: Argument, evidence: [Evidence]) -> ignorable List<Int> {
  evidence.map(step => match step {
    :finding(position) => position
    :row(row) => findings.add_row(row)
    :renaming(statement, cited) => {
      cites = cite(edit findings, cited)
      findings.add(statement, :renamed_rays, cites)
    }
  })
}

// A turn of at most 180° from one ray to another. It passes the rays `inside`, and would meet those
// `beyond` if it went on. Two wedges have the same `order_number` if they're from one order.
pub data Wedge {
  from: Point,
  to: Point,
  inside: List<Point>,
  beyond: List<Point>,
  order_number: Int,
  evidence: List<Evidence>,
}

// Adds to the findings all that shows the wedges between the rays from `vertex` through these
// points, and returns the wedges. To leave the findings as they are, use `Orders`.
pub fn add_wedges(
  edit findings: Argument,
  system: System,
  vertex: Point,
  points: [Point],
) -> List<Wedge> {
  for order in Orders(findings, vertex).renamed(system, points) {
    cite(edit findings, [order.evidence])
  }

  wedges = Orders(findings, vertex).wedges_among(system, points)
  for wedge in wedges { cite(edit findings, wedge.evidence) }
  wedges
}

// The ends of some rays in order, and the step that says so.
data Order { ends: List<Point>, is_around: Bool, evidence: Evidence }

// The orders that are known for the rays from one point.
pub type Orders { vertex: Point, known: List<Order> }

pub fn Orders.new(findings: Argument, vertex: Point) -> Orders {
  var known = List<Order>()
  for position, step in findings.steps {
    (:fan(rays) | :around(rays)) = step.statement else continue
    if rays.vertex != vertex { continue }
    is_around = step.statement is :around(_)
    known.push(Order { ends: rays.ends, is_around, evidence: :finding(position) })
  }

  Orders { vertex, known }
}

// Lets the wanted names be used for rays that are listed by other points.
pub fn Orders.allow_names(edit self, system: System, wanted: [Point]) {
  for order in @renamed(system, wanted) {
    is_new = @known.all(each => each.ends != order.ends or each.is_around != order.is_around)
    if is_new { @known.push(order) }
  }
}

// A ray may be listed by another point on it. This restates such orders with the wanted names.
fn Orders.renamed(self, system: System, wanted: [Point]) -> List<Order> {
  @known.filter_map(order => order.renamed(system, @vertex, wanted))
}

// Returns the wedges, in both directions, between the rays that are listed by these points.
pub fn Orders.wedges_among(self, system: System, points: [Point]) -> List<Wedge> {
  var wedges = List<Wedge>()
  for order_number, order in @known {
    for run in order.runs() {
      for at in 1..run.size {
        (from, to) = (run[0], run[at])
        if not points.has(from) or not points.has(to) { continue }

        var evidence: List<Evidence> = [order.evidence]
        if order.is_around and at > 1 {
          way = Rays { vertex: @vertex, ends: run[..at + 1] }
          row = system.derive(Equation(gaps(way), [Angle(from, @vertex, to)])) else continue
          evidence.push(:row(row))
        }

        inside = run[1..at].filter(end => points.has(end))
        beyond = run[at + 1..].filter(end => points.has(end))
        wedges.push(Wedge { from, to, inside, beyond, order_number, evidence })
      }
    }
  }

  wedges
}

// Each ray, followed by those that come after it, in one direction and then in the other.
fn Order.runs(self) -> List<List<Point>> {
  var runs = List<List<Point>>()
  for ends in [@ends, @ends.reversed()] {
    for start in 0..ends.size {
      runs.push(if @is_around { ends[start..] + ends[..start] } else { copy ends[start..] })
    }
  }

  runs
}

// Returns none if no ray's name would change.
fn Order.renamed(self, system: System, vertex: Point, wanted: [Point]) -> Order? {
  var ends = copy @ends, cites: List<Evidence> = [@evidence]
  for at, end in @ends {
    if wanted.has(end) { continue }
    for name in wanted {
      if ends.has(name) { continue }
      zero = system.derive(Equation([Angle(end, vertex, name)], [])) else continue
      cites.push(:row(zero))
      ends[at] = name
      break
    }
  }

  if ends == @ends { return none }
  rays = Rays { vertex, ends }
  statement: Statement = if @is_around { :around(rays) } else { :fan(rays) }
  Order { ends, is_around: @is_around, evidence: :renaming(statement, cites) }
}
