import ./checks/stating { statements }

// The last equation is the step, and the others are those that it cites.
fn method_in(text: Str) -> Method {
  all = statements(text).filter_map(each => if each is :equation(found) { found } else { none })
  method_of(all[all.size - 1], all[..all.size - 1])
}

test "a step substitutes if an angle cancels, even in a plain sum" {
  expect method_in("ABC = DEF; DEF = 20; ABC = 20") == :substitute
}

test "a step substitutes if it sets equal two amounts that equal the same number" {
  expect method_in("2 ABC = 45; 22.5 = DEF + GHI; ABC = DEF + GHI") == :substitute
  expect method_in("ABC = 0; DEF = 0; DEF = ABC") == :substitute
  expect method_in("ABC = 40; DEF = 80; 2 ABC = DEF") == :combine
  expect method_in("ABC = DEF + 10; GHI = 10; ABC = DEF + GHI") == :combine
}

test "a step adds only if it's the sum of the equations as they're written" {
  expect method_in("2 ABC = 45; 10 = DEF; GHI = 180/7; ABC + DEF + GHI = 32.5 + 180/7") == :add
  expect method_in("ABC = 0; DEF = 0; ABC + DEF = 0") == :add
  expect method_in("ABC = DEF; GHI = JKL; ABC + GHI = DEF + JKL") == :add
  expect method_in("ABC = DEF; GHI = JKL; ABC + JKL = DEF + GHI") == :combine
  expect method_in("ABC = 2 DEF; ABC = 2 GHI; ABC = DEF + GHI") == :combine
}
