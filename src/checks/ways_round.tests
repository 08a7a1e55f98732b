import ./stating { stated, statements }

test "either side of a straight angle is within half a turn, and nothing more is" {
  cited = statements("around O: A B C D E; AOD = 180")
  expect is_beside_straight_angle(stated(each("rays O: A B C D", "rays O: D E A")), cited)
  expect not is_beside_straight_angle(
    stated(each("rays O: A B C D E", "rays O: A C B D", "rays O: A B E D", "rays P: A B C D")),
    cited,
  )
}

test "gaps add up to the angle across them if they total at most 180°" {
  (step, around) = (stated("DOA + AOB = DOB"), "around O: A B C D")
  expect is_within_half_turn(
    step,
    statements("{around}; {each("DOA + AOB = 180", "7.5 = DOA + AOB")}"),
  )
  expect not is_within_half_turn(
    step,
    statements(
      "{around}; {each("DOA + AOB = 180.5", "200 = DOA + AOB", "DOA = 10", "BOC + COD = 70")}"
    ),
  )
}

fn accepts(cited: Str, needed: Str) -> Bool {
  :equation(would_need) = stated(needed) else panic("that isn't an equation")
  is_no_shorter_way(stated("AOB + BOC = AOC"), statements("around O: A B C D; {cited}"), would_need)
}

test "a shorter way round has to need just what the step says, and that has to be impossible" {
  other_way = "AOD + BOC + COD - AOC"
  expect accepts("{other_way} = 230", "BOC = 230")
  expect not accepts("{other_way} = 230", each("BOC = 231", "AOB = 230"))
  expect not accepts("{other_way} = 180", "BOC = 180")
  expect accepts("{other_way} = 180; triangle BOC", "BOC = 180")
  expect not accepts("{other_way} = 180; triangle AOB", "BOC = 180")
}

test "a shorter way round can't be 180°, but it can be 0°" {
  expect accepts("AOD + COD = 180", "AOC = 180")
  expect not accepts("AOD + COD = 0", "AOC = 0")
}
