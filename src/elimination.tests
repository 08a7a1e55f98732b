import ./small_systems { Small, mix, unknown }

// The rank of the matrix's first `width` columns, worked out the textbook way.
fn rank(matrix: [List<Int>], width: Int) -> Int {
  var rows = copy matrix, found = 0
  for column in 0..width {
    at = rows.find_where(row => row[column] != 0) else continue
    pivot = rows.remove(at)
    rows = rows.map(row => mix(pivot[column], row, -row[column], pivot))
    found += 1
  }

  found
}

fn added_up(sources: Sum<Int>, smalls: [Small]) -> Equation {
  var all = Equation([], [])
  for term in sources.terms {
    all = equation.combine(Integer.from_int(1), all, term.factor, smalls[term.key].equation())
  }

  all
}

test "finds just the contradictions and values that ranks do, with their sources" (
  smalls: [Small; 5],
  asked: Small,
) {
  var system = System(), kept = List<List<Int>>()
  for number, small in smalls {
    with_it = kept + [small.numbers()]
    var is_refused = false
    system.add(number, small.equation()) catch e {
      is_refused = true
      expect e.row.equation.angle_count() == 0 and not e.row.equation.says_nothing()
      expect added_up(e.row.sources, smalls) == e.row.equation
    }

    expect is_refused == (rank(with_it, 4) > rank(with_it, 3))
    if not is_refused { kept = with_it }

    is_forced = rank(kept + [[1, 0, 0, 0]], 3) == rank(kept, 3)
    expect (system.value_of(unknown(0)) is not none) == is_forced

    for question in [asked, Small { factors: [1, 0, 0], right_angles: 0 }] {
      answer = system.evaluate(question.equation().angles)
      with_question = kept + [question.numbers()]
      expect (answer is not none) == (rank(with_question, 3) == rank(kept, 3))
      if answer is some(row) { expect added_up(row.sources, smalls) == row.equation }
      expect (system.derive(question.equation()) is not none)
        == (rank(with_question, 4) == rank(kept, 4))
    }
  }

  expect system.identities.all(identity => added_up(identity, smalls).says_nothing())
}

test "an angle is found by its value, however its row is scaled" {
  var system = System()
  system.add(0, Small { factors: [each(1, -1), 0, 0], right_angles: 0 }.equation())
  system.add(1, Small { factors: [0, -3, 0], right_angles: -3 }.equation())
  system.add(2, Equation([unknown(2), unknown(3)], [], 90))
  expect system.angles_of(0).map(found => found.0) == [unknown(0)]
  expect system.angles_of(90).map(found => found.0) == [unknown(1)]
}

test "an angle that's halved 100 times is still exact" {
  var system = System()
  system.add(0, Equation([unknown(0)], [], 1))
  for n in 1..=100 {
    system.add(n, Equation([unknown(n), unknown(n)], [unknown(n - 1)]))
  }

  angles = sum.single(unknown(100), Integer.from_int(2).pow(100))
  expect system.derive(Equation { angles, degrees: Integer.from_int(1) }) is not none
}
