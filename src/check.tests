import ./argument { Reason }
import ./asking { verdict }
import ./problem { parse }

fn statements(text: Str) -> List<Statement> {
  parse(text.replace(";", "\n")).facts.map(fact => fact.statements[0])
}

fn weights(first: Int, second: Int) -> Sum<Int> {
  sum.combine(Integer.from_int(first), sum.single(0), Integer.from_int(second), sum.single(1))
}

fn accepts(facts: Str, statement: Statement, reason: Reason, cites: [Int] = [0, 1]) -> Bool {
  earlier = statements(facts).map(fact => Step { statement: fact, reason: :given(1), cites: [] })
  follows(Step { statement, reason, cites }, earlier)
}

test "a substitution has to be exact, and cite what it uses" {
  (facts, reason) = ("2 ABC + DEF = 90; DEF = 20", Reason.substitution(weights(1, -1)))
  expect accepts(facts, statements("ABC = 35")[0], reason)
  expect not accepts(facts, statements(each("ABC = 70", "XYZ = 35"))[0], reason)
  expect not accepts(facts, statements("ABC = 35")[0], reason, [0])
  expect not accepts(facts, statements("ABC = 35")[0], :substitution(weights(0, 0)))
}

test "equations that agree aren't a contradiction" {
  expect accepts("ABC = 10; ABC = 20", :impossible, :disagreement(weights(1, -1)))
  expect not accepts("ABC = 10; ABC = 10", :impossible, :disagreement(weights(1, -1)))
  expect not accepts("ABC = 10; DEF = 20", :impossible, :disagreement(weights(1, -1)))
}

test "the ends of an angle's range are only ruled out by its own triangle" {
  expect accepts(each("ABC = 181", "ABC + DEF = -1"), :impossible, :out_of_range, [0])
  expect not accepts(each("ABC = 180", "ABC - DEF = -1"), :impossible, :out_of_range, [0])
  expect accepts("ABC - DEF = 180; triangle DEF", :impossible, :out_of_range)
  expect not accepts("ABC - DEF = 180; triangle ABD", :impossible, :out_of_range)
}

test "a given value is read off, whichever side its angle is on" {
  expect verdict("40 = ABC; find ABC") == "40°"
  expect verdict("CBA=7ABC;findCBA") == "0°"
}
