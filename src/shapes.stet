// The parts of a figure. Points with different names are different points, and a part that can be
// spelled in several ways, such as the angle ABC or CBA, is one value.

// A capital letter, which may have a number or primes after it: A, P12, B'. The number's
// `width` is how many digits it's written with, so that P01 isn't P1.
pub data Point { letter: u8, width: Size = 0, number: u64 = 0, primes: Size = 0 }

Point is Ordered

pub Point is Shown {
  fn text(self) -> Text {
    number = if @width > 0 { @number.zero_pad(@width) } else { "" }
    "{Char(@letter)}{number}{"'".repeat(@primes)}"
  }
}

pub type Segment { pub readonly first: Point, pub readonly last: Point }

Segment is Ordered

pub Segment is Shown {
  fn text(self) -> Text { "{@first}{@last}" }
}

pub fn Segment.new(a: Point, b: Point) -> Segment {
  require a != b

  if a < b { Segment { first: a, last: b } } else { Segment { first: b, last: a } }
}

// A segment with a direction.
pub data Arrow { from: Point, to: Point } where from != to

Arrow is Ordered

pub Arrow is Shown {
  fn text(self) -> Text { "{@from}{@to}" }
}

pub fn Arrow.reversed(self) -> Arrow { Arrow { from: @to, to: @from } }

// The angle between two rays, from 0° to 180°.
pub type Angle { pub readonly first: Point, pub readonly vertex: Point, pub readonly last: Point }

Angle is Ordered

pub Angle is Shown {
  fn text(self) -> Text { "∠{@first}{@vertex}{@last}" }
}

pub fn Angle.new(a: Point, vertex: Point, b: Point) -> Angle {
  require a != vertex, b != vertex, a != b

  if a < b { Angle { first: a, vertex, last: b } } else { Angle { first: b, vertex, last: a } }
}

pub fn Angle.arms(self) -> [Segment; 2] { [Segment(@vertex, @first), Segment(@vertex, @last)] }

pub type Triangle { pub readonly a: Point, pub readonly b: Point, pub readonly c: Point }
  claim @a != @b and @b != @c and @a != @c

Triangle is Ordered

pub Triangle is Shown {
  fn text(self) -> Text { "{@a}{@b}{@c}" }
}

pub fn Triangle.new(a: Point, b: Point, c: Point) -> Triangle {
  require a != b, b != c, a != c

  corners = [a, b, c].sorted()
  Triangle { a: corners[0], b: corners[1], c: corners[2] }
}

pub fn Triangle.angles(self) -> [Angle; 3] {
  [Angle(@b, @a, @c), Angle(@a, @b, @c), Angle(@a, @c, @b)]
}

// Each side is opposite the angle that has its position in `angles`.
pub fn Triangle.sides(self) -> [Segment; 3] { [Segment(@b, @c), Segment(@a, @c), Segment(@a, @b)] }

pub fn Triangle.has_corner(self, angle: Angle) -> Bool {
  points = [angle.first, angle.vertex, angle.last]
  points.has(@a) and points.has(@b) and points.has(@c)
}

pub fn Angle.triangle(self) -> Triangle { Triangle(@first, @vertex, @last) }

// The rays from a vertex through each of `ends`, in the order that a turn one way meets them.
pub data Rays { vertex: Point, ends: List<Point> }

pub Rays is Shown {
  fn text(self) -> Text { @ends.map(end => "{@vertex}{end}").join(", ") }
}

// The points are in their order round the circle, either way. The center needn't have a name.
pub data Circle { center: Point?, points: List<Point> }

// Returns true if the point is on the circle, or is its center.
pub fn Circle.names(self, point: Point) -> Bool { @points.has(point) or @center == point }

// The line through `from` that touches the circle at `at`.
pub data Tangent { from: Point, at: Point, circle: Circle } where from != at

// Every choice of three of the points, each in the order that they're listed.
pub fn triples(points: [Point]) -> List<(Point, Point, Point)> {
  var found = List<(Point, Point, Point)>()
  for middle, b in points {
    for a in reverse points[..middle] {
      for c in points[middle + 1..] { found.push((a, b, c)) }
    }
  }

  found
}
