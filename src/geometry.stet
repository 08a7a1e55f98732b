// What the proofs take a figure to be, and what each statement says about one. Only tests run this.
// The five postulates here are all the geometry that's assumed, and every rule is proved from them.
import big { Integer }
import ./equation { Measure }
import ./shapes { Angle, Circle, Point }
import ./statement { Statement }
import ./sum { value_at }

// The bearing and the length from each point to each other, and the sizes that those give angles.
// A circle that's given without a center still has one, which `centers` names.
pub spec data Figure {
  bearings: SpecMap<(Point, Point), Integer>,
  lengths: SpecMap<(Point, Point), Integer>,
  measure: Measure,
  centers: SpecMap<List<Point>, Point>,
}

// So many degrees, in the unit that the figure's bearings and angles are counted in.
pub spec fn Figure.degrees(self, count: Int) -> Int { count * @measure.degree }

pub spec fn Figure.bearing(self, from: Point, to: Point) -> Int { value_at(@bearings, (from, to)) }

pub spec fn Figure.length(self, from: Point, to: Point) -> Int { value_at(@lengths, (from, to)) }

// The clockwise turn from the ray through `a` to the ray through `b`.
pub spec fn Figure.turn(self, a: Point, vertex: Point, b: Point) -> Int {
  change = @bearing(vertex, b) - @bearing(vertex, a)
  if change < 0 { change + @degrees(360) } else { change }
}

// An angle is the shorter way round.
pub spec fn Figure.angle(self, a: Point, vertex: Point, b: Point) -> Int {
  opaque

  min(@turn(a, vertex, b), @turn(b, vertex, a))
}

pub spec fn Figure.size_of(self, angle: Angle) -> Int { value_at(@measure.sizes, angle) }

// The postulates, for two different points, for three and for four.
pub spec fn Figure.is_plane_between(self, a: Point, b: Point) -> Bool {
  // 1. The way back has the same length, which isn't zero, and the opposite bearing.
  @length(a, b) == @length(b, a)
    and @length(a, b) > 0
    and (@bearing(a, b) - @bearing(b, a)).abs() == @degrees(180)
}

pub spec fn Figure.is_plane_among(self, a: Point, b: Point, c: Point) -> Bool {
  // 2. Going straight on keeps the bearing, and adds the lengths.
  goes_straight = if @bearing(a, b) == @bearing(b, c) {
    @bearing(a, c) == @bearing(a, b) and @length(a, c) == @length(a, b) + @length(b, c)
  }

  // 3. If C is to the right of AB, then A is to the right of BC.
  is_clockwise = 0 < @turn(b, a, c) < @degrees(180)
  turns_one_way = if is_clockwise { 0 < @turn(c, b, a) < @degrees(180) }

  // 4. In such a triangle, two sides are equal just when the angles opposite them are.
  is_symmetric = if is_clockwise {
    (@length(a, b) == @length(a, c)) == (@angle(a, b, c) == @angle(a, c, b))
  }

  goes_straight and turns_one_way and is_symmetric
}

pub spec fn Figure.is_plane_across(self, a: Point, b: Point, p: Point, q: Point) -> Bool {
  // 5. If P and Q are each as far from A as from B, then PQ makes equal angles with PA and PB.
  if @length(p, a) == @length(p, b) and @length(q, a) == @length(q, b) {
    @angle(a, p, q) == @angle(b, p, q)
  }
}

pub spec fn Figure.is_plane(self) -> Bool {
  opaque

  claim if result { @measure.degree > 0 }

  @measure.degree > 0
    and (every angle: Angle {
      @size_of(angle) == @angle(angle.first, angle.vertex, angle.last)
    })
    and (every a: Point, b: Point { 0 <= @bearing(a, b) < @degrees(360) })
    and (every a: Point, b: Point {
      if a != b { @is_plane_between(a, b) }
    })
    and (every a: Point, b: Point, c: Point {
      if a != b and b != c and a != c { @is_plane_among(a, b, c) }
    })
    and (every a: Point, b: Point, p: Point, q: Point {
      if p != q and a != p and a != q and b != p and b != q { @is_plane_across(a, b, p, q) }
    })
}

// The turn from one ray to the next.
pub spec fn Figure.gap(self, a: Point, vertex: Point, b: Point, is_clockwise: Bool) -> Int {
  if is_clockwise { @turn(a, vertex, b) } else { @turn(b, vertex, a) }
}

// The whole turn from the first of the rays to the last, by way of the others.
pub spec fn Figure.sweep(self, vertex: Point, ends: [Point], is_clockwise: Bool) -> Int {
  if ends.size < 2 { return 0 }
  last = ends.size - 1
  @sweep(vertex, ends[..last], is_clockwise)
    + @gap(ends[last - 1], vertex, ends[last], is_clockwise)
}

pub spec fn Figure.goes_round(self, vertex: Point, ends: [Point], is_clockwise: Bool) -> Bool {
  if ends.is_empty() { return false }
  round = ends + [ends[0]]
  @sweep(vertex, round, is_clockwise) == @degrees(360) and every at in 1..round.size {
    @gap(round[at - 1], vertex, round[at], is_clockwise) <= @degrees(180)
  }
}

pub spec fn Figure.center_of(self, circle: Circle) -> Point {
  circle.center else @centers.get(circle.points) else Point { letter: 'O' }
}

// The points are equally far from the center, and each is further round it than the one before.
pub spec fn Figure.is_round(self, circle: Circle, is_clockwise: Bool) -> Bool {
  (center, points) = (@center_of(circle), circle.points)
  every j in 0..points.size {
    points[j] != center
      and @length(center, points[j]) == @length(center, points[0])
      and every i in 0..j {
        @gap(points[0], center, points[i], is_clockwise)
          < @gap(points[0], center, points[j], is_clockwise)
      }
  }
}

pub spec fn Figure.satisfies(self, statement: Statement) -> Bool {
  match statement {
    :triangle(triangle) => 0 < @angle(triangle.a, triangle.b, triangle.c) < @degrees(180)
    :line(points) => every j in 0..points.size {
      every i in 0..j {
        @bearing(points[i], points[j]) == @bearing(points[0], points[1])
      }
    }
    :parallel(a, b) => @bearing(a.from, a.to) == @bearing(b.from, b.to)
    :equal_sides(a, b) => @length(a.first, a.last) == @length(b.first, b.last)
    :fan(rays) => @sweep(rays.vertex, rays.ends, true) <= @degrees(180)
      or @sweep(rays.vertex, rays.ends, false) <= @degrees(180)
    :around(rays) =>
      @goes_round(rays.vertex, rays.ends, true) or @goes_round(rays.vertex, rays.ends, false)
    :circle(circle) => @is_round(circle, true) or @is_round(circle, false)
    :tangent(tangent) =>
      @angle(tangent.from, tangent.at, @center_of(tangent.circle)) == @degrees(90)
    :equation(stated) => stated.holds(@measure)
    :zero_equals(value) => value.numerator.is_zero()
    :impossible => false
  }
}

pub spec fn Figure.fits(self, statements: [Statement]) -> Bool {
  @is_plane() and every statement in statements { @satisfies(statement) }
}

// The conclusion is true of every figure that the premises are true of.
pub spec fn entails(premises: [Statement], conclusion: Statement) -> Bool {
  every figure: Figure {
    if figure.fits(premises) { figure.satisfies(conclusion) }
  }
}
