// The rules about one triangle.
import /src/argument { Argument }
import /src/equation { Equation }
import /src/shapes { Triangle }

// A flat triangle's angles are 0°, 0° and 180°, so this needs no fact to rest on.
pub fn add_angle_sums(edit findings: Argument, triangles: [Triangle]) {
  for triangle in triangles {
    findings.add_equation(Equation(triangle.angles(), [], 180), :angle_sum(triangle), [])
  }
}
