// A slow model of the chase, which tries every rule on every choice of points until nothing
// changes. It shares no rule and no drawing with the program. It does use its algebra and ranges,
// which have models of their own.
import ./elimination { System }
import ./equation { Equation }
import ./problem { Problem }
import ./ranges { Ranges, Search }
import ./shapes { Angle, Circle, Point, Rays, Tangent }
import ./statement { Statement }

type Pair = (Point, Point)

// Pairs that are alike have the same leader.
type Classes { leaders: Map<Pair, Pair> = Map() }

fn Classes.leader(self, pair: Pair) -> Pair { @leaders.get(pair) else pair }

fn Classes.are_alike(self, a: Pair, b: Pair) -> Bool { @leader(a) == @leader(b) }

fn Classes.merge(edit self, a: Pair, b: Pair) {
  (from, to) = (@leader(a), @leader(b))
  if from == to { return }
  for pair in @leaders.keys() + [from] {
    if @leader(pair) == from { @leaders[pair] = to }
  }
}

pub type PlainChase {
  pub readonly system: System = System(),
  drawn: Set<Pair> = Set(),
  lengths: Classes = Classes {},
  directions: Classes = Classes {},
  stated_parallel: Set<Pair> = Set(),  // An angle of 0° counts as stating one.
  tangents: Set<Tangent> = Set(),
  pub readonly bent: Set<Angle> = Set(),  // The angles of the triangles that can't be flat.
}

data Impossible {}

// Returns none if the facts contradict each other.
pub fn plain_chase(problem: Problem) -> PlainChase? {
  var model = PlainChase {}
  for question in problem.questions { model.draw_arms(question.angle) }
  model.run(problem.facts.flat_map(fact => fact.statements)) catch _ { return none }
  model
}

fn PlainChase.run(edit self, statements: [Statement]) {
  for statement in statements { @accept(statement) }

  points = Set.of(@drawn.map(pair => pair.0)).keys()
  loop {
    before = @amount_known()
    for a in points {
      for b in points.filter(point => point != a) {
        for c in points.filter(point => point != a and point != b) {
          @apply_to_three(a, b, c)
          for d in points {
            if d != a and d != b and d != c { @apply_to_four(a, b, c, d, points) }
          }
        }

        if @are_parallel((a, b), (b, a)) { fail Impossible {} }
      }
    }

    if not is_possible(@system, @ranges()) { fail Impossible {} }
    for statement in statements {
      if statement is :around(rays) { @choose_ways_round(rays) }
      if statement is :circle(circle) { @apply_to_circle(circle, statements) }
    }

    for tangent in @tangents.keys() {
      if @is_impossible(tangent, statements) { fail Impossible {} }
      @apply_to_tangent(tangent, points)
      @apply_to_chords(tangent, statements)
    }

    if @amount_known() == before { return }
  }
}

fn PlainChase.amount_known(self) -> Int {
  @system.rows.size
    + @drawn.size
    + @bent.size
    + @lengths.leaders.size
    + @directions.leaders.size
    + @stated_parallel.size
    + @tangents.size
}

fn PlainChase.draw(edit self, points: [Point]) {
  for a in points {
    for b in points.filter(point => point != a) {
      @drawn.add((a, b))
      @lengths.merge((a, b), (b, a))
    }
  }
}

fn PlainChase.draw_arms(edit self, angle: Angle) {
  for end in [angle.first, angle.last] { @draw([angle.vertex, end]) }
}

fn PlainChase.add(edit self, left: [Angle], right: [Angle], degrees: Int = 0) {
  @system.add(0, Equation(left, right, degrees))
}

fn PlainChase.knows(self, left: [Angle], right: [Angle], degrees: Int = 0) -> Bool {
  @system.derive(Equation(left, right, degrees)) is not none
}

fn PlainChase.is_straight(self, a: Point, b: Point, c: Point) -> Bool {
  @system.value_of(Angle(a, b, c)) is not none and @knows([Angle(a, b, c)], [], 180)
}

fn PlainChase.is_zero(self, angle: Angle) -> Bool {
  @system.value_of(angle) is not none and @knows([angle], [])
}

fn PlainChase.point_one_way(edit self, a: Pair, b: Pair) {
  @directions.merge(a, b)
  @directions.merge((a.1, a.0), (b.1, b.0))
}

fn PlainChase.are_parallel(self, a: Pair, b: Pair) -> Bool {
  @directions.are_alike(a, b) and @stated_parallel.any(stated => @directions.are_alike(stated, a))
}

fn in_order(points: [Point]) -> List<(Point, Point, Point)> {
  var found = List<(Point, Point, Point)>()
  for k in 0..points.size {
    for j in 0..k {
      for i in 0..j { found.push((points[i], points[j], points[k])) }
    }
  }

  found
}

// The `count` gaps that follow the ray at `start`.
fn gaps_from(rays: Rays, start: Int, count: Int) -> List<Angle> {
  (ends, size) = (rays.ends, rays.ends.size)
  List.filled_by(
    count,
    n => Angle(ends[(start + n) % size], rays.vertex, ends[(start + n + 1) % size]),
  )
}

fn PlainChase.accept(edit self, statement: Statement) {
  match statement {
    :triangle(triangle) => {
      @draw([triangle.a, triangle.b, triangle.c])
      @bent.extend(triangle.angles())
    }
    :line(points) => {
      @draw(points)
      for (a, b, c) in in_order(points) { @add([Angle(a, b, c)], [], 180) }
    }
    :parallel(a, b) => {
      @draw([a.from, a.to, b.from, b.to])
      @point_one_way((a.from, a.to), (b.from, b.to))
      @stated_parallel.extend([(a.from, a.to), (a.to, a.from)])
    }
    :equal_sides(a, b) => {
      for side in [a, b] { @draw([side.first, side.last]) }
      @lengths.merge((a.first, a.last), (b.first, b.last))
    }
    :fan(Rays { vertex, ends }) => {
      for end in ends { @draw([vertex, end]) }
      for (a, b, c) in in_order(ends) {
        @add([Angle(a, vertex, b), Angle(b, vertex, c)], [Angle(a, vertex, c)])
      }
    }
    :around(rays) => {
      for end in rays.ends { @draw([rays.vertex, end]) }
      @add(gaps_from(rays, 0, rays.ends.size), [], 360)
    }
    :circle(circle) => @accept_circle(circle)
    :tangent(tangent) => {
      @draw([tangent.from, tangent.at])
      @tangents.add(tangent)
    }
    :equation(given) => {
      for angle in given.angles.keys() { @draw_arms(angle) }
      @system.add(0, given)
    }
    :zero_equals(value) => if not value.numerator.is_zero() { fail Impossible {} }
    :impossible => fail Impossible {}
  }
}

fn PlainChase.accept_circle(edit self, circle: Circle) {
  points = circle.points
  @draw(points)
  for (a, b, c) in in_order(points) {
    @bent.extend([Angle(b, a, c), Angle(a, b, c), Angle(a, c, b)])
  }

  for at, vertex in points {
    for (b, c, d) in in_order((points + points)[at + 1..at + points.size]) {
      @add([Angle(b, vertex, c), Angle(c, vertex, d)], [Angle(b, vertex, d)])
    }

    center = circle.center else continue
    @draw([center, vertex])
    @lengths.merge((center, vertex), (center, points[0]))
  }
}

fn PlainChase.apply_to_circle(edit self, circle: Circle, statements: [Statement]) {
  points = circle.points
  for j, b in points {
    for i, a in points[..j] {
      (one_side, other_side) = (points[i + 1..j], points[..i] + points[j + 1..])
      for c in one_side + other_side {
        for d in one_side + other_side {
          if one_side.has(c) == one_side.has(d) {
            @add([Angle(a, c, b)], [Angle(a, d, b)])
          } else {
            @add([Angle(a, c, b), Angle(a, d, b)], [], 180)
          }
        }

        center = circle.center else continue
        if @is_straight(a, center, b) { @add([Angle(a, c, b)], [], 90) }
        @apply_at_center(center, a, b, c, statements)
      }
    }
  }
}

fn PlainChase.apply_at_center(
  edit self,
  o: Point,
  a: Point,
  b: Point,
  c: Point,
  statements: [Statement],
) {
  (central, inscribed) = (Angle(a, o, b), Angle(a, c, b))
  var is_longer = false, is_shorter = false
  if @system.value_of(inscribed) is some(row) {
    degrees = (row.equation.degrees.to_float() else panic("huge"))
      / (row.equation.angles.factor(inscribed).to_float() else panic("huge"))
    (is_longer, is_shorter) = (degrees <= 90.0, degrees >= 90.0)
  }

  for statement in statements {
    places = [@place_of(statement, o, a, b, c), @place_of(statement, o, b, a, c)]
    if places.has(:after) { is_longer = true }
    if places.has(:between) { is_shorter = true }
  }

  if is_longer { @add([central], [inscribed, inscribed]) }
  if is_shorter { @add([central, inscribed, inscribed], [], 360) }
}

type Place = between | after | unknown

// Where the fact puts the ray through `c`, if it's known to go from `a` to `b` within 180°.
fn PlainChase.place_of(
  self,
  fact: Statement,
  vertex: Point,
  a: Point,
  b: Point,
  c: Point,
) -> Place {
  (:fan(rays) | :around(rays)) = fact else return :unknown
  if rays.vertex != vertex { return :unknown }
  for ends in [rays.ends, rays.ends.reversed()] {
    [some(i), some(j), some(k)] =
      [a, b, c].map(point => @find_ray(vertex, ends, point)) else return :unknown
    (to_b, to_c) = ((j - i).floor_mod(ends.size), (k - i).floor_mod(ends.size))
    if Set.of([i, j, k]).size < 3 { return :unknown }

    is_known = if fact is :fan(_) {
      i < j and i < k
    } else {
      @knows_short(Rays { vertex, ends }, i, to_b)
    }

    if is_known {
      return if to_c < to_b { :between } else { :after }
    }
  }

  :unknown
}

// The position of the ray through this point, by any name.
fn PlainChase.find_ray(self, vertex: Point, ends: [Point], point: Point) -> Size? {
  ends.find(point) else ends.find_where(end => @is_zero(Angle(end, vertex, point)))
}

fn PlainChase.knows_short(self, rays: Rays, start: Int, count: Int) -> Bool {
  whole = Angle(rays.ends[start], rays.vertex, rays.ends[(start + count) % rays.ends.size])
  count == 1 or @knows(gaps_from(rays, start, count), [whole])
}

fn PlainChase.is_impossible(self, tangent: Tangent, statements: [Statement]) -> Bool {
  (t, a, circle) = (tangent.from, tangent.at, tangent.circle)
  if circle.points.has(t) or circle.center == t { return true }

  others = @tangents.keys().filter(other => other != tangent and other.circle == circle)
  if others.count(other => other.from == t) >= 2 { return true }
  for other in others.filter(each => each.at == a) {
    angle = Angle(t, a, other.from)
    is_flat = @is_zero(angle) or @is_straight(t, a, other.from)
    if @bent.has(angle) or (@system.value_of(angle) is not none and not is_flat) { return true }
  }

  chords = circle.points.filter(point => point != a)
  chords.any(b => chords.any(c => {
    b != c
      and (@is_straight(b, t, c)
        or @knows([Angle(b, a, t), Angle(t, a, c)], [Angle(b, a, c)])
        or statements.any(fact => @place_of(fact, a, b, c, t) == :between))
  }))
}

fn PlainChase.apply_to_tangent(edit self, tangent: Tangent, points: [Point]) {
  (t, a, circle) = (tangent.from, tangent.at, tangent.circle)
  @draw([t, a])
  for u in points.filter(point => point != t) {
    if u != a and not @tangents.has(Tangent { ..tangent, from: u }) { continue }
    for s in points.filter(point => point != t and point != u and point != a) {
      if [Angle(s, t, u), Angle(t, u, s), Angle(u, s, t)].any(angle => @is_zero(angle)) {
        @tangents.add(Tangent { ..tangent, from: s })
      }
    }
  }

  if circle.center is some(o) {
    @draw([t, o])
    @add([Angle(t, a, o)], [], 90)
  }

  for b in circle.points.filter(point => point != a) {
    if not @tangents.has(Tangent { ..tangent, at: b }) { continue }
    @lengths.merge((t, a), (t, b))
    o = circle.center else continue
    @add([Angle(a, t, b)], [Angle(a, t, o), Angle(a, t, o)])
    @add([Angle(a, o, b)], [Angle(a, o, t), Angle(a, o, t)])
  }
}

fn PlainChase.apply_to_chords(edit self, tangent: Tangent, statements: [Statement]) {
  (t, a, points) = (tangent.from, tangent.at, tangent.circle.points)
  start = points.find(a) else panic("the tangent is off its circle")
  onward = (points + points)[start + 1..start + points.size]
  for chords in [copy onward, onward.reversed()] {
    fan = in_order([t] + chords)
    is_placed = fan.any(((first, b, c)) => {
      first == t
        and (@is_straight(t, b, c)
          or @knows([Angle(t, a, b), Angle(b, a, c)], [Angle(t, a, c)])
          or statements.any(fact => @place_of(fact, a, t, b, c) == :after))
    })

    if not is_placed { continue }
    for (first, b, c) in fan {
      @add([Angle(first, a, b), Angle(b, a, c)], [Angle(first, a, c)])
      if first == t { @add([Angle(t, a, b)], [Angle(a, c, b)]) }
    }
  }
}

// Returns true if the angle's value keeps it from 0° and 180°, or one other angle does, by having
// to be flat or out of range at both.
fn PlainChase.is_kept_bent(self, angle: Angle) -> Bool {
  var culprits = @bent.keys()
  for degrees in [0, 180] {
    var system = copy @system
    system.add(0, Equation([angle], [], degrees)) catch _ { continue }
    if @system.value_of(angle) is not none { return false }
    culprits.retain(corner => {
      system.value_of(corner) is some(row) and @ranges().rule_out(row.equation)
    })

    if culprits.is_empty() { return false }
  }

  true
}

fn PlainChase.apply_to_three(edit self, a: Point, b: Point, c: Point) {
  (at_a, at_b, at_c) = (Angle(b, a, c), Angle(a, b, c), Angle(a, c, b))
  if @drawn.has((a, b)) and @drawn.has((b, c)) and @drawn.has((a, c)) {
    @add([at_a, at_b, at_c], [], 180)
    if not @bent.has(at_b) and @is_kept_bent(at_b) { @bent.extend([at_a, at_b, at_c]) }

    if @lengths.are_alike((a, b), (a, c)) { @add([at_b], [at_c]) }
    if @bent.has(at_b) and @knows([at_b], [at_c]) { @lengths.merge((a, b), (a, c)) }
  }

  if @is_straight(a, b, c) {
    @draw([a, b, c])
    if @lengths.are_alike((a, b), (a, c)) { fail Impossible {} }
    @add([at_a], [])
    @point_one_way((a, b), (a, c))
  }

  if @is_zero(at_a) {
    @draw([b, c])
    @point_one_way((a, b), (a, c))
    @stated_parallel.extend([(a, b), (b, a)])
  }

  // Parallels through one point are one line.
  if @drawn.has((a, b)) and @are_parallel((b, a), (b, c)) { @add([at_b], []) }
  if @drawn.has((a, b)) and @are_parallel((a, b), (b, c)) { @add([at_b], [], 180) }
}

fn PlainChase.apply_to_four(edit self, a: Point, b: Point, c: Point, d: Point, points: [Point]) {
  if @is_zero(Angle(b, a, c)) and @drawn.has((a, d)) { @add([Angle(d, a, b)], [Angle(d, a, c)]) }

  if @is_straight(a, b, c) {
    if @drawn.has((b, d)) { @add([Angle(a, b, d), Angle(d, b, c)], [], 180) }
    if @drawn.has((a, d)) and @drawn.has((b, d)) {
      @add([Angle(b, a, d), Angle(a, d, b)], [Angle(d, b, c)])
    }

    if @is_straight(b, c, d) and @lengths.are_alike((a, d), (b, c)) { fail Impossible {} }

    for e in points.filter(point => not [a, b, c, d].has(point)) {
      if @is_straight(d, b, e) { @add([Angle(a, b, d)], [Angle(c, b, e)]) }
      if @drawn.has((a, b)) and @drawn.has((b, c)) and @are_parallel((b, d), (c, e)) {
        @add([Angle(a, b, d)], [Angle(a, c, e)])
      }
    }
  }

  // BC is a transversal.
  if @drawn.has((b, c)) {
    if @are_parallel((a, b), (c, d)) { @add([Angle(a, b, c)], [Angle(b, c, d)]) }
    if @are_parallel((b, a), (c, d)) { @add([Angle(a, b, c), Angle(b, c, d)], [], 180) }
  }
}

fn PlainChase.ranges(self) -> Ranges { Ranges { above_zero: @bent, below_straight: @bent } }

fn is_possible(take system: System, ranges: Ranges, supposed: Equation = Equation([], [])) -> Bool {
  var search = Search()
  system.add(0, supposed) catch _ { return false }
  search.fit(edit system, ranges) catch _ { return false }
  true
}

// Gaps add up to the angle across them if the other way round can't be under 180°.
fn PlainChase.choose_ways_round(edit self, rays: Rays) {
  size = rays.ends.size
  for start in 0..size {
    for count in 2..size - 1 {
      whole = Angle(rays.ends[start], rays.vertex, rays.ends[(start + count) % size])
      var ranges = @ranges()
      ranges.below_straight.add(whole)
      if not is_possible(@system, ranges, Equation(gaps_from(rays, start + count, size - count), [
        whole,
      ])) {
        @add(gaps_from(rays, start, count), [whole])
      }
    }
  }
}
