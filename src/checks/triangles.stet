// Checks the steps about one triangle.
import big { Integer }
import /src/equation { Equation }
import /src/geometry { Figure, entails }
import /src/shapes { Angle, Triangle }
import /src/statement { Statement }
import /src/sum
import ./algebra { Limits, is_ruled_out }
import ./reading { Name, says }
import ./theorems

pub fn is_angle_sum(stated: Statement, cited: [Statement], triangle: Triangle) -> Bool {
  claim if result { entails(cited, stated) }

  (a, b, c) = (triangle.a, triangle.b, triangle.c)
  if not cited.is_empty() or not says(stated, [(b, a, c), (a, b, c), (a, c, b)], [], 180) {
    return false
  }

  prove every figure: Figure {
    if figure.fits(cited) { figure.satisfies(stated) }
  } by {
    theorems.three_angles(figure, a, b, c)
  }

  true
}

// The cited equation keeps one of the triangle's angles from 0° and 180°, perhaps because another
// angle in it belongs to a cited triangle.
pub fn is_not_flat(stated: Statement, cited: [Statement]) -> Bool {
  claim if result { entails(cited, stated) }

  (:triangle(triangle), [:equation(known), ..]) = (stated, cited) else return false
  limits = match cited[1..] {
    [] => Limits {}
    [:triangle(other)] => Limits { triangle: other }
    else => return false
  }

  for angle in known.angles.keys() {
    if triangle.has_corner(angle)
        and rules_out_size(known, limits, angle, 0)
        and rules_out_size(known, limits, angle, 180) {
      prove every figure: Figure {
        if figure.fits(cited) { figure.satisfies(stated) }
      } by {
        theorems.measured(figure, angle)
        theorems.corner_is_bent(figure, triangle, angle)
      }

      return true
    }
  }

  false
}

fn rules_out_size(known: Equation, limits: Limits, angle: Angle, degrees: Int) -> Bool {
  claim if result {
    every figure: Figure {
      if limits.hold(figure) and known.holds(figure.measure) {
        figure.size_of(angle) != figure.degrees(degrees)
      }
    }
  }

  supposed = Equation { angles: sum.single(angle), degrees: Integer.from_int(degrees) }
  factor = known.angles.factor(angle).neg()
  is_ruled_out(equation.combine(Integer.from_int(1), known, factor, supposed), limits)
}
