// Reads a step's equation in terms of points, to compare it with what a rule would say.
import big { Integer }
import /src/equation { Equation }
import /src/geometry { Figure }
import /src/shapes { Angle, Point }
import /src/statement { Statement }
import /src/sum
import ./algebra { is_multiple }
import ./theorems

// One way to spell an angle, with its vertex in the middle.
pub type Name = (Point, Point, Point)

pub fn is_proper(name: Name) -> Bool { name.0 != name.1 and name.1 != name.2 and name.0 != name.2 }

pub spec fn total(figure: Figure, names: [Name]) -> Int {
  names.sum(name => figure.angle(name.0, name.1, name.2))
}

// Both spellings of each angle in the statement.
pub fn names_in(statement: Statement) -> List<Name> {
  :equation(stated) = statement else return []
  var names = List<Name>()
  for angle in stated.angles.keys() {
    names.push((angle.first, angle.vertex, angle.last))
    names.push((angle.last, angle.vertex, angle.first))
  }

  names
}

// The ends of the arms of the statement's angles.
pub fn ends_in(statement: Statement) -> List<Point> { names_in(statement).map(name => name.0) }

// Returns true if the statement says that the angles on the left add up to those on the right, plus
// `degrees`.
pub fn says(statement: Statement, left: [Name], right: [Name], degrees: Int = 0) -> Bool {
  claim if result { left.all(is_proper) and right.all(is_proper) }
  claim if result {
    every figure: Figure {
      if figure.is_plane() {
        figure.satisfies(statement)
          == (total(figure, left) == total(figure, right) + figure.degrees(degrees))
      }
    }
  }

  statement is :equation(stated)
    and equation_of(left, right, degrees) is some(expected)
    and is_multiple(expected, stated)
    and is_multiple(stated, expected)
}

// Returns none if a name has a point twice.
pub fn equation_of(left: [Name], right: [Name], degrees: Int = 0) -> Equation? {
  claim if result is some(built) {
    left.all(is_proper) and right.all(is_proper) and every figure: Figure {
      if figure.is_plane() {
        built.excess(figure.measure)
          == total(figure, left) - total(figure, right) - figure.degrees(degrees)
      }
    }
  }

  one = Integer.from_int(1)
  equation.combine(one, try adding_up_to(left, degrees), one.neg(), try adding_up_to(right, 0))
}

fn adding_up_to(names: [Name], degrees: Int) -> Equation? {
  claim if result is some(built) {
    names.all(is_proper) and every figure: Figure {
      if figure.is_plane() {
        built.excess(figure.measure) == total(figure, names) - figure.degrees(degrees)
      }
    }
  }

  one = Integer.from_int(1)
  var angles = sum.zero<Angle>()
  for at, name in names {
    invariant every figure: Figure {
      if figure.is_plane() {
        sum.total(angles.terms, figure.measure.sizes) == total(figure, names[..at])
      }
    }

    if not is_proper(name) { return none }
    angle = Angle(name.0, name.1, name.2)
    prove every figure: Figure {
      if figure.is_plane() {
        figure.size_of(angle) == figure.angle(name.0, name.1, name.2)
      }
    } by {
      theorems.measured(figure, angle)
    }

    angles = sum.combine(one, angles, one, sum.single(angle))
  }

  Equation { angles, degrees: Integer.from_int(degrees) }
}
