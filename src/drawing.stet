// Which points are joined. The rules would hold for any points, but they're only applied to these
// segments, so that an argument stays within the student's figure.
import ./problem { Problem }
import ./shapes { Angle, Point, Segment, Tangent, Triangle }
import ./statement { Statement }

pub type Drawing { neighbors: Map<Point, Set<Point>> }

pub fn Drawing.new(problem: Problem) -> Drawing {
  var drawing = Drawing { neighbors: Map() }
  for fact in problem.facts {
    for statement in fact.statements { drawing.draw(statement) }
  }

  for question in problem.questions { drawing.draw_segments(question.angle.arms()) }
  drawing
}

fn Drawing.draw(edit self, statement: Statement) {
  match statement {
    :triangle(triangle) => @draw_segments(triangle.sides())
    :line(points) => @join_all(points)
    // The diagonals are what expose a parallel that's written the wrong way round.
    :parallel(a, b) => @join_all([a.from, a.to, b.from, b.to])
    :equal_sides(a, b) => @draw_segments([a, b])
    :fan(rays) | :around(rays) => for end in rays.ends { @join_all([rays.vertex, end]) }
    :circle(circle) => {
      @join_all(circle.points)
      if circle.center is some(center) { @join_all(circle.points + [center]) }
    }
    :tangent(tangent) => @draw_tangent(tangent)
    // BAC = 0 draws what AB || AC does, which stays drawn if the fact is set aside in a conflict.
    :equation(equation) if equation.angles.terms is [term] and equation.degrees.is_zero() =>
      @draw_segments(term.key.triangle().sides())
    :equation(equation) => for angle in equation.angles.keys() { @draw_segments(angle.arms()) }
    :zero_equals(_) | :impossible => {}
  }
}

pub fn Drawing.draw_tangent(edit self, tangent: Tangent) {
  @join_all([tangent.from, tangent.at])
  if tangent.circle.center is some(center) { @join_all([tangent.from, center]) }
}

fn Drawing.draw_segments(edit self, segments: [Segment]) {
  for segment in segments { @join_all([segment.first, segment.last]) }
}

pub fn Drawing.join_all(edit self, points: [Point]) {
  for a in points {
    for b in points {
      if a != b { @neighbors.get_or_insert(a, Set()).add(b) }
    }
  }
}

pub fn Drawing.joins(self, a: Point, b: Point) -> Bool { @neighbors.get(a)?.has(b) else false }

pub fn Drawing.segment_count(self) -> Size { @neighbors.map((_, others) => others.size).sum() / 2 }

pub fn Drawing.neighbors_of(self, point: Point) -> List<Point> {
  @neighbors.get(point)?.keys() else []
}

// Every three points that are joined to each other, even if they lie on one line.
pub fn Drawing.triangles(self) -> List<Triangle> {
  var found = List<Triangle>()
  for a, others in @neighbors {
    for b in others {
      for c in others {
        if a < b and b < c and @joins(b, c) { found.push(Triangle(a, b, c)) }
      }
    }
  }

  found
}
