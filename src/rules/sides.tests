import /src/asking { reply, verdict }

test "base angles are equal" {
  expect verdict("triangle ABC; AB = AC; BAC = 45; find ABC") == "67.5°"
  expect verdict("triangle ABC; AB = BC = CA; find ABC") == "60°"
  expect verdict("triangle ABC; AB = PQ; PQ = RS; SR = CA; BAC = 40; find ABC") == "70°"
}

test "equal angles reveal equal sides, which make another triangle isosceles" {
  problem = "triangle ABC ACD; ABC = ACB; AB = AD; CAD = 50; find ACD"
  expect verdict(problem) == "65°"
  expect reply(problem).contains("sides opposite equal angles in ABC")
}

test "one discovery leads to the next" {
  first = "triangle ABC ACD PQR PRS; ABC = ACB; AB = AD; CAD = 50"
  expect verdict("{first}; PQR = ACD; PRQ = 65; PQ = PS; RPS = 20; find PRS") == "80°"
}

test "equal angles reveal nothing in a triangle that may be flat" {
  expect verdict("ABC = ACB; AB = AD; CAD = 50; find ACD") == "open"
  expect verdict("line B A C; AB = AD; CAD = 50; find ACD") == "open"
}

test "an angle's value can show that a triangle isn't flat" {
  expect verdict("ABC = ACB = 70; AB = AD; CAD = 50; find ACD") == "65°"
}

test "a segment can't equal a part of itself" {
  expect verdict("line A B C D; AD = PQ = BC; find ABC") == "contradiction"
  expect verdict("line A B C; AB = AC; find ABC") == "contradiction"
  expect verdict("line A B C D; AC = BD; AB = BC; find ABC") == "180°"
}

test "a segment can't equal a part of itself, even if their line is given in pieces" {
  expect verdict("line A B C; {each("line B C D", "line A C D", "BCD = 180")}; AD = BC; find ABC")
    == "contradiction"
  expect verdict("line A B C; line A B D; AD = BC; find ABC") == "180°"
}

test "of two segments on a line, just those that lie one within the other can't be equal" {
  (a, c) = (each(0..4), each(0..4))
  (b, d) = (each(a + 1..5), each(c + 1..5))
  is_nested = ((a <= c and d <= b) or (c <= a and b <= d)) and (a, b) != (c, d)
  expect verdict("line P0 P1 P2 P3 P4; P{a}P{b} = P{c}P{d}; find P0P1P2")
    == if is_nested { "contradiction" } else { "180°" }
}

test "equal angles reveal equal sides in a part of a triangle, though the part isn't listed" {
  median = "triangle ABC; line B D C; BAD = ABD; BD = DC"
  expect verdict("{median}; find BAC") == "90°"
  expect verdict("{median}; BAC = 80; find BAC") == "contradiction"
}
