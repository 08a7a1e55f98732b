import ./small_systems { Small, mix, unknown }

// Says that a weighted sum of the three angles is at most, or less than, so many times 90°.
data Inequality { numbers: List<Int>, is_strict: Bool = false }

// Fourier-Motzkin elimination: an angle can be chosen if each limit below it is under each above
// it.
fn has_solution(take inequalities: List<Inequality>) -> Bool {
  var left = inequalities
  for column in 0..3 {
    var next = Set.of(left.filter(one => one.numbers[column] == 0))
    for upper in left.filter(one => one.numbers[column] > 0) {
      for lower in left.filter(one => one.numbers[column] < 0) {
        numbers = mix(-lower.numbers[column], upper.numbers, upper.numbers[column], lower.numbers)
        next.add(Inequality { numbers, is_strict: upper.is_strict or lower.is_strict })
      }
    }

    left = next.keys()
  }

  left.all(one => if one.is_strict { one.numbers[3] > 0 } else { one.numbers[3] >= 0 })
}

test "fails just when no sizes in range satisfy the equations" (
  smalls: [Small; 2],
  open_ends: [(Bool, Bool); 3],
) {
  var system = System(), ranges = Ranges {}, model = List<Inequality>()
  for number, small in smalls {
    system.add(number, small.equation()) catch _ { continue }  // It's left out of both.
    model.push(Inequality { numbers: small.numbers() })
    model.push(Inequality { numbers: small.numbers().map(n => -n) })
  }

  for index, (is_above, is_below) in open_ends {
    if is_above { ranges.above_zero.add(unknown(index)) }
    if is_below { ranges.below_straight.add(unknown(index)) }
    alone = List.filled_by(3, at => if at == index { 1 } else { 0 })
    model.push(Inequality { numbers: alone.map(n => -n) + [0], is_strict: is_above })
    model.push(Inequality { numbers: alone + [2], is_strict: is_below })
  }

  var search = Search()
  search.fit(edit system, ranges) catch e {
    expect ranges.rule_out(e.row.equation) and system.derive(e.row.equation) is not none
    expect not has_solution(model)
    return
  }

  expect has_solution(model)
}
