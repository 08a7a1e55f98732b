// Checks the steps about one triangle.
import /src/equation { Equation, Measure }
import /src/geometry { Figure, entails }
import /src/shapes { Angle, Triangle }
import /src/statement { Statement }
import /src/sum { value_at }
import ./reading { Name, says }
import ./theorems

pub fn is_angle_sum(stated: Statement, cited: [Statement], triangle: Triangle) -> Bool {
  claim if result { entails(cited, stated) }

  (a, b, c) = (triangle.a, triangle.b, triangle.c)
  if not cited.is_empty() or not says(stated, [(b, a, c), (a, b, c), (a, c, b)], [], 180) {
    return false
  }

  prove every figure: Figure {
    if figure.fits(cited) { figure.satisfies(stated) }
  } by {
    theorems.three_angles(figure, a, b, c)
  }

  true
}

// The cited equation gives one of the triangle's angles a value other than 0° or 180°.
pub fn is_not_flat(stated: Statement, cited: [Statement]) -> Bool {
  claim if result { entails(cited, stated) }

  (:triangle(triangle), [:equation(value)]) = (stated, cited) else return false
  angle = bent_angle(value) else return false
  if not triangle.has_corner(angle) { return false }

  prove every figure: Figure {
    if figure.fits(cited) { figure.satisfies(stated) }
  } by {
    theorems.measured(figure, angle)
  }

  true
}

fn bent_angle(value: Equation) -> Angle? {
  claim if result is some(angle) {
    every measure: Measure {
      size = value_at(measure.sizes, angle)
      if measure.degree > 0 and value.holds(measure) { size != 0 and size != 180 * measure.degree }
    }
  }

  [term] = value.angles.terms else return none
  is_flat = value.degrees.is_zero() or value.degrees.sub(term.factor.mul_int(180)).is_zero()
  if is_flat { none } else { term.key }
}
