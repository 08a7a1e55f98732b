import ./stating { stated, statements }

test "a tangent is at right angles to its own radius" {
  cited = statements("circle O: A B; tangent TA")
  expect is_tangent_meets_radius(stated("TAO = 90"), cited)
  expect not is_tangent_meets_radius(stated(each("TBO = 90", "ATO = 90", "TAB = 90")), cited)
}

test "two tangents have to come from one point to one circle" {
  step = stated(each("TA = TB", "ATB = 2 ATO", "ATB = 2 BTO", "AOB = 2 AOT", "AOB = 2 BOT"))
  expect is_two_tangents(step, statements("circle O: A B; tangent TA TB"))
  expect not is_two_tangents(step, statements("circle O: A B; tangent TA SB"))
  expect not is_two_tangents(step, statements("circle O: A; tangent TA TB; circle O: B")[..3])
}

// Says whether the steps make SA a tangent to the circle O: A B.
fn puts_s_on_tangent(steps: Str) -> Bool {
  all = statements("circle O: A B; tangent SA; {steps}")
  is_along_tangent(all[1], all[2..])
}

test "a point is on a tangent if it's in line with two that are" {
  expect puts_s_on_tangent("tangent TA; {each("line T A S", "line S T A", "TAS = 0", "TSA = 0")}")
  expect puts_s_on_tangent("tangent TA UA; line T S U")
  expect not puts_s_on_tangent("tangent TA; {each("line T S U", "line U A S", "TAS = 1")}")
  expect not puts_s_on_tangent(each("tangent TA UB; line T S U", "tangent TB; line T B S"))
}

test "a tangent that misses the center and the other points is possible" {
  expect not cuts_circle(statements("circle O: A B; tangent TA"))
}

// Says whether the steps give the circle O: A B two tangents at one point.
fn makes_two_tangent_lines(steps: Str) -> Bool {
  are_two_tangent_lines(statements("circle O: A B; {steps}"))
}

test "two tangents are only impossible at one point, and at an angle" {
  expect makes_two_tangent_lines("tangent TA SA; {each("TAS = 50", "2 SAT = 359", "triangle SAT")}")
  flat = each("TAS = 0", "TAS = 180", "TAB = 50", "TAS = ABO", "triangle TAB")
  expect not makes_two_tangent_lines("tangent TA SA; {flat}")
  expect not makes_two_tangent_lines("tangent {each("TA SB", "TB SA", "TA TA")}; TAS = 50")
}

test "three tangents are only impossible from one point to one circle" {
  expect are_three_tangents(statements("circle A B C; tangent TA TB TC"))
  tangents = each("SA TB TC", "TA SB TC", "TA TB SC", "TA TB TA", "TA TB TD")
  expect not are_three_tangents(statements("circle A B C; tangent {tangents}; circle O: D")[..4])
}

test "the alternate segment needs the order of the tangent and two chords" {
  figure = "circle A B C D; tangent TA"
  order =
    each("rays A: T B C", "rays A: C B T", "line T B C", "around A: T B P C Q", "TAB + BAC = TAC")
  cited = statements("{figure}; {order}")
  expect is_alternate_segment(stated("TAB = ACB"), cited)
  expect not is_alternate_segment(stated("TAB = ABC"), cited)
  expect is_tangent_before_chords(stated("rays A: T B C D"), cited)
  expect not is_tangent_before_chords(stated(each("rays A: T D C B", "rays A: T B D C")), cited)
}

test "the alternate segment doesn't follow from the wrong order of rays, or from none" {
  order = each("", "rays A: T C B", "line T C B", "around A: T P B C Q", "rays D: T B C")
  cited = statements("circle A B C D; tangent TA; {order}")
  expect not is_alternate_segment(stated("TAB = ACB"), cited)
  expect not is_tangent_before_chords(stated("rays A: T B C D"), cited)
}

// Says whether the steps put the tangent TA between two chords of the circle A B C D.
fn puts_t_between(steps: Str) -> Bool {
  runs_between_chords(statements("circle A B C D; tangent TA; {steps}"))
}

test "a tangent is only between two chords if the steps put it there" {
  expect puts_t_between(
    each("rays A: D P T B", "line B T C", "BAT + TAC = BAC", "around A: B T C P")
  )
  expect not puts_t_between(each("rays A: T B C", "rays A: B T P", "rays D: B T C", "line T B C"))
  expect not puts_t_between(each("line B T A", "TAB + BAC = TAC", "around A: B T P C"))

  expect puts_t_between("around A: B T P C; TAP + PAC = TAC")
  expect not puts_t_between("around A: B P T Q C; TAQ + QAC = TAC")
}
