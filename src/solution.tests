import ./checks/stating { angle, statements }
import ./problem { Place }

fn given(facts: Str) -> List<Step> {
  place = Place { line_number: 1, column: 1 }
  statements(facts).map(statement => Step { statement, reason: :given(place), cites: [] })
}

// Sizes in degrees for the angles at A, B and C.
fn corners(a: Int, b: Int, c: Int) -> Solution {
  sizes = Map.of(
    [("BAC", a), ("ABC", b), ("ACB", c)],
    ((name, size)) => (angle(name), Integer.from_int(size)),
  )
  Solution { sizes, degree: Integer.from_int(1) }
}

test "equations are only shown to agree by sizes that satisfy them and are in range" {
  steps = given("ABC + BAC + ACB = 180; ABC = ACB")
  expect corners(40, 70, 70).shows_agreement(steps + given("triangle ABC"))
  expect not corners(40, 60, 80).shows_agreement(steps)
  expect not corners(-20, 100, 100).shows_agreement(steps)
  expect corners(180, 0, 0).shows_agreement(steps)
  expect not corners(180, 0, 0).shows_agreement(steps + given("triangle ABC"))
}

test "an angle is only shown to be open by two solutions that differ on it" {
  (steps, one) = (given("ABC + ACB = 140; BAC = 40"), corners(40, 70, 70))
  expect one.shows_open(corners(40, 60, 80), steps, angle("ABC"))
  expect not one.shows_open(corners(40, 60, 80), steps, angle("BAC"))
  expect not one.shows_open(corners(50, 70, 70), steps, angle("BAC"))
}
