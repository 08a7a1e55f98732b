// What can be said about a figure, whether a student gives it or a step concludes it.
import ./equation { Equation }
import ./shapes { Arrow, Circle, Point, Rays, Segment, Tangent, Triangle }
import ./value { Value }

pub type Statement =
  | triangle(Triangle)      // Its corners aren't on one line.
  | line(List<Point>)       // The points are on a straight line, in this order.
  | parallel(Arrow, Arrow)  // Both point the same way.
  | equal_sides(Segment, Segment)
  | fan(Rays)     // The turn from the first ray to the last is at most 180°.
  | around(Rays)  // The rays go once round, and no gap is more than 180°.
  | circle(Circle)
  | tangent(Tangent)
  | equation(Equation)
  | zero_equals(Value)  // A given equation whose angles cancel, as its right side less its left.
  | impossible          // There's no such figure.

// Gives the same value for AB = CD as for CD = AB, and so on, so that nothing is said twice.
pub fn Statement.standard_form(self) -> Statement {
  match self {
    :line(points) => :line(min(points, points.reversed()))
    :parallel(a, b) => {
      (c, d) = (a.reversed(), b.reversed())
      (first, second) = min(min((a, b), (b, a)), min((c, d), (d, c)))
      :parallel(first, second)
    }
    :equal_sides(a, b) => :equal_sides(min(a, b), max(a, b))
    :equation(equation) => :equation(equation.in_lowest_terms())
    :triangle(_)
      | :fan(_)
      | :around(_)
      | :circle(_)
      | :tangent(_)
      | :zero_equals(_)
      | :impossible => self
  }
}

pub Statement is Shown {
  fn text(self) -> Text {
    match self {
      :triangle(triangle) => "{triangle} is a triangle"
      :line(points) => "{points.map(point => "{point}").join("")} is a straight line"
      :parallel(a, b) => "{a} ∥ {b}, pointing the same way"
      :equal_sides(a, b) => "{a} = {b}"
      :fan(rays) => "{rays} are in order within 180°"
      :around(rays) => "{rays} are in order all round {rays.vertex}"
      :circle(circle) => circle_text(circle)
      :tangent(tangent) => "{tangent.from}{tangent.at} is a tangent at {tangent.at}"
      :equation(equation) => "{equation}"
      :zero_equals(value) => "0° = {value}"
      :impossible => "This is impossible"
    }
  }
}

fn circle_text(circle: Circle) -> Text {
  points = circle.points.map(point => "{point}").join(", ")
  verb = if circle.points.size == 1 { "is" } else { "are in order" }
  center: Text = if circle.center is some(named) { " with center {named}" } else { "" }
  "{points} {verb} on a circle{center}"
}
