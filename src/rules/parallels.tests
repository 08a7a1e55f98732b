import /src/asking { verdict }

test "a transversal" {
  figure = "line A P B; line C Q D; line E P Q F; AB || CD; EPB = 70"
  expect verdict("{figure}; find {each("PQD", "APQ", "CQF")}") == "70°"
  expect verdict("{figure}; find {each("PQC", "BPQ", "DQF")}") == "110°"
}

test "the direction decides between equal angles and supplementary ones" {
  expect verdict("AB || DC; ABC = 70; find BCD") == "110°"
  expect verdict("AB || CD; ABC = 70; find BCD") == "70°"
}

test "parallels to the same line are parallel" {
  expect verdict("AB || PQ; line P Q R S; SR || CD; ABC = 70; find BCD") == "110°"
}

test "parallels through one point are one line" {
  expect verdict("AB || PQ || BC; ABD = 70; find DBC") == "110°"
  expect verdict("AB || AC; find BAC") == "0°"
}

test "a segment can't point both ways" {
  expect verdict("AB || CD; AB || DC; find ABC") == "contradiction"
  expect verdict("AB || BA; find ABC") == "contradiction"
}

test "a parallelogram with a side written backwards gets no answer" {
  expect verdict("AB || DC; AD || BC; DAB = 70; find BCD") == "70°"
  expect verdict("AB || CD; {each("AD || BC", "DA || BC")}; DAB = 70; find BCD") == "contradiction"
}

test "two sides of a triangle can't be parallel" {
  expect verdict("triangle ABC; AB || {each("AC", "CA")}; find ABC") == "contradiction"
}
