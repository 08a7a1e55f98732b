import random { Rng }
import ./asking { mistakes_in }
import ./checks/stating { statements }

// What the facts say, in the program's words.
fn restated(text: Str) -> Text { statements(text).map(each => "{each}").join("; ") }

// Each mistake's line, column and message, or "" if the text can be read.
fn refusal_of(text: Str) -> Text {
  mistakes_in(text).map(m => "{m.place.line_number}:{m.place.column} {m.message}").join("; ")
}

test "each kind of fact is read" {
  expect restated("triangle CAB, A1B'C2'' PQR")
    == "ABC is a triangle; A1B'C2'' is a triangle; PQR is a triangle"
  expect restated("line C D A\nline P, Q, R") == "CDA is a straight line; PQR is a straight line"
  expect restated("AB = CA = BC") == "AB = AC; AC = BC"
  expect restated(each("AB || DC", "AB∥DC")) == "AB ∥ DC, pointing the same way"
  expect restated("rays B: A D C") == "BA, BD, BC are in order within 180°"
  expect restated("around P: A, B, C") == "PA, PB, PC are in order all round P"
}

test "equations are read exactly" {
  expect restated(each("ABC = 40", "angle CBA = 40°", "40.0=∠ABC", "-ABC = -80/2")) == "∠ABC = 40°"
  expect restated("ABC = 0.1 + 0.02") == "∠ABC = 0.12°"
  expect restated("ABD = DBC = 180/7") == "∠ABD = ∠CBD; ∠CBD = 180/7°"
  expect restated("1/2 ABC = 1.5 * BAC - 10") == "3∠BAC = ∠ABC + 20°"
}

test "comments, blank lines, CR LF and a byte-order mark are skipped" {
  problem = parse("\u{feff}# A problem\r\n\r\n  AB = AC  # legs\r\nfind CBA, angle BAC")
  expect problem.facts.map(fact => "{fact.place.line_number} {fact.text}") == ["3 AB = AC"]
  expect problem.questions.map(question => question.name) == ["∠CBA", "∠BAC"]
}

test "each line's mistake is reported with its place" {
  expect refusal_of("triangle ABA\nAB = AC\nfind AB")
    == "1:10 A is named twice; 3:6 expected an angle, such as ABC"
  expect refusal_of("line A") == "1:7 expected another point"
  expect refusal_of(each("line AEB CFD", "line A E B, C F D"))
    == "1:6 expected one list of points, evenly spaced, such as A D C"
  expect refusal_of("line A b") == "1:8 expected a point, such as A, P1 or B'"
  expect refusal_of("rays B: A B C") == "1:6 B is named twice"
  expect refusal_of("around B: A C") == "1:14 it takes three rays to go all the way round"
  expect refusal_of("AB = 5") == "1:6 expected a segment, such as AB"
  expect refusal_of("AB") == "1:3 expected = or ||"
  expect refusal_of("ABC = 1/0") == "1:9 can't divide by zero"
  expect refusal_of("ABC = 1.") == "1:9 expected a digit"
  expect refusal_of("ABC = x") == "1:7 expected a number or an angle, such as 40 or ABC"
  expect refusal_of("line A99999999999999999999 B") == "1:6 this point's number is too long"
  expect refusal_of("square ABCD").starts_with("1:1 expected triangle, line, rays")
}

test "a part can't see the rest of its line" {
  expect restated("ABC = 2 ACB; ACB = 50") == "∠ABC = 2∠ACB; ∠ACB = 50°"
  expect restated("circle A B C; rays A: B C")
    == "A, B, C are in order on a circle; AB, AC are in order within 180°"
  expect refusal_of("triangle ABC,; find ABC") == "1:14 expected a triangle, such as ABC"
}

test "a column counts the characters of earlier parts, but no byte-order mark" {
  expect refusal_of("\u{feff}∠ABC = 40°;;AB ∥ CD; AB ; find ABA")
    == "1:25 expected = or ||; 1:32 A is named twice"
}

test "circles that share a line are as separate as any others" {
  expect refusal_of("circle A B C;circle A B C;tangent TA")
    == "1:35 a tangent's second point must be on exactly one circle"
}

test "a circle has three points or more, or a center and one or more" {
  expect restated(each("circle C A B", "circle CAB", "circle C, A, B"))
    == "C, A, B are in order on a circle"
  expect restated("circle O1: A B C") == "A, B, C are in order on a circle with center O1"
  expect restated("circle O:A") == "A is on a circle with center O"
  expect refusal_of("circle A B") == "1:11 expected another point"
  expect refusal_of("circle O:") == "1:10 expected a point, such as A, P1 or B'"
  expect refusal_of("circle O P: A") == "1:10 expected `:`"
  expect refusal_of(each("circle A B A", "circle A: B A")) == "1:8 A is named twice"
}

test "a tangent touches the one circle that has its second point, on whichever line that is" {
  expect restated("tangent TA, P1B\ncircle O: A B")
    .starts_with("TA is a tangent at A; P1B is a tangent at B")
  expect refusal_of("circle O: A\ncircle P: B\ntangent BA PA") == ""

  second = "a tangent's second point must be on exactly one circle"
  expect refusal_of("tangent TA\n{each("", "circle A: B", "circle O: A\ncircle A B C")}")
    == "1:9 {second}"
  expect refusal_of("circle O: A B\ntangent TA {each("BA", "OA")}")
    == "2:12 a tangent's first point can't be on its circle or be the center"
  expect refusal_of("tangent TAB") == "1:9 expected a tangent, such as TA"
}

test "a printed equation reads back as the same equation" (x: i8, y: i8, z: i8, degrees: i16) {
  if x == 0 and y == 0 and z == 0 { return }
  text = "{x} ABC + {y} BCA + {z} CAB = {degrees}".replace("+ -", "- ")
  expect parse(restated(text)).facts[0].statements[0].standard_form()
    == parse(text).facts[0].statements[0].standard_form()
}

const gaps: List<Text> = ["", " ", "  ", "\t", ",", ", ", " ,", " , ", ",  "]

// Makes a list of 2 to 4 points.
fn some_points(size: u8) -> List<Text> { List.filled_by(2 + size % 3, at => "P1{at}") }

test "one list of points is read in order, however it's spaced" (size: u8) {
  points = some_points(size)
  expect restated("line {points.join(gaps[each(0..gaps.size)])}")
    == "{points.join("")} is a straight line"
}

// The gaps within two or three lists of 2 to 4 points, and between one list and the next.
fn side_by_side(edit rng: Rng, within: Text, between: Text) -> List<Text> {
  lists = List.filled_by(2 + rng.below(2), _ => List.filled(1 + rng.below(3), within))
  lists.join([between])
}

// The gaps in a list of 3 to 7 points, most of which are the usual one.
fn scattered(edit rng: Rng, usual: Text) -> List<Text> {
  count = 2 + rng.below(5)
  List.filled_by(count, _ => if rng.below(4) > 0 { usual } else { any_of(edit rng, gaps) })
}

const point_names: List<Text> = ["A", "B'", "C1", "D22''", "E", "F", "G", "H", "I", "J", "K", "L"]

test "a list is read just if all its gaps are written alike" (seed: u32) {
  var rng = random.new(seed)
  usual = gaps[each(0..gaps.size)]
  layouts = gaps.flat_map(odd => [side_by_side(edit rng, usual, odd), scattered(edit rng, usual)])
  for between in layouts { expect_read_just_if_even(edit rng, between) }
}

fn expect_read_just_if_even(edit rng: Rng, between: [Text]) {
  start = any_of(edit rng, ["line", "rays O:", "around O:", "circle", "circle O:"])
  points = rng.sample(point_names, between.size + 1)
  var list = copy points[0]
  for at, gap in between { list += gap + points[at + 1] }

  written = "{start} {list}{any_of(edit rng, blanks)}"
  if between.all(gap => gap == between[0]) {
    expect restated(written) == restated("{start} {points.join(" ")}")
  } else {
    expect refusal_of(written)
      == "1:{start.size + 2} expected one list of points, evenly spaced, such as A D C"
  }
}

// The list after it may have any mistake of its own.
test "a center with the letter O is never read as a point on its circle" (
  number: i128,
  size: u8,
  gap: Size,
) {
  center = "O{each("", "{number}".trim_prefix("-"))}{each("", "'", "''")}"
  list = some_points(size).join(gaps[gap % gaps.size])
  rest = each(list, "", "A", "{list} {center}", "{list},,", "{list}  x")
  expect refusal_of("circle  {center}{gaps[each(0..gaps.size)]}{rest}")
    == "1:9 write `{center}:` if {center} is the center, or else start the list at another point"
}

test "only a circle that starts at the letter O is suspected of a lost colon" {
  letter = Char(u8(each(65..=90)))
  expect refusal_of("circle P1 O1 {letter}\ncircle O1: {letter} O2\nline O1 {letter}") == ""
  expect (refusal_of("circle {letter} P1 P2") == "") == (letter != 'O')
}

test "P01 isn't P1" {
  expect restated("P01QR = 40\nP1QR = 50") == "∠P01QR = 40°; ∠P1QR = 50°"
}

// A name that's printed as it was written can't have been confused with another.
test "every point keeps the name that it was given" (letter: u8, numerals: [u8; 3]) {
  number = numerals[..each(0..=3)].map(numeral => "{numeral % 10}").join("")
  name = "{Char('A' + letter % 24)}{number}{each("", "'", "''")}"
  expect parse("find {name}YZ").questions[0].name == "∠{name}YZ"
  expect restated("line {name} Y Z") == "{name}YZ is a straight line"
}

const blanks: List<Text> = [" ", "   ", "\t", "\r", "\u{c}"]
const numbers: List<Text> = ["40", "0", "22.5", "180/7", "1 / 2"]
const angles: List<Text> = ["ACB", "∠ACB", "∠ P1QR", "angle A'CB"]

fn any_of(edit rng: Rng, choices: [Text]) -> Text { choices[rng.below(choices.size)] }

// Up to two more terms for a side of an equation, each with its sign before it.
fn more_terms(edit rng: Rng) -> Text {
  List
    .filled_by(rng.below(3), _ => {
      term = any_of(edit rng, ["DEF", "2DEF", "3 * ∠GHI", "10", "7.5°"])
      " {any_of(edit rng, ["+", "-"])} {term}"
    })
    .join("")
}

test "a fact that ends with a number never runs into one that begins with an angle" (seed: u32) {
  var rng = random.new(seed)
  start =
    any_of(edit rng, ["ABC = ", "2 ∠ABC=", "ABC = XYZ = ", "ABC = XYZ{more_terms(edit rng)} - "])
  first = start + any_of(edit rng, numbers) + any_of(edit rng, blanks)
  second = "{any_of(edit rng, angles)}{more_terms(edit rng)}{any_of(edit rng, ["=", " = "])}50"
  expect refusal_of("{first}\n{second}") == ""
  expect refusal_of(first + second).starts_with("1:{first.char_count() + 1} write one fact")
}

test "a number before an angle multiplies it, unless it could be the end of a fact" (seed: u32) {
  var rng = random.new(seed)
  (number, angle) = (any_of(edit rng, numbers), any_of(edit rng, angles))
  rest = more_terms(edit rng)
  starred = "{number} * {angle}{rest}"
  expect restated("ABC = {number}{each("", "*", " *", "* ")}{angle}{rest} = 80")
    == restated("ABC = {starred} = 80")

  spaced = "{number}{any_of(edit rng, blanks)}{angle}{rest}"
  for chain in ["_ = ABC = 80", "ABC = 80 = _", "ABC = _ # = 80"] {
    expect restated(chain.replace("_", spaced)) == restated(chain.replace("_", starred))
  }
}

// Numbers as they may be written, each with how many 840ths it is.
const amounts: List<(Text, Int)> = [
  ("0", 0),
  ("40", 33600),
  ("50.5", 42420),
  ("0.250", 210),
  ("180/7", 21600),
  ("4/6", 560),
  ("1.5/3", 420),
]

test "a fact whose angles cancel says that 0° is its right side less its left" (seed: u32) {
  var rng = random.new(seed)
  common = any_of(edit rng, ["0", "ABC", "1/3 ABC - 0.5 DEF", "2.50 * ABC"])
  var sides = List<Text>(), totals = List<Int>()
  for _ in 0..2 {
    var side = copy common, total = 0
    for (written, parts) in rng.sample(amounts, rng.below(3)) {
      is_added = rng.below(2) == 0
      side += " {if is_added { "+" } else { "-" }} {written}"
      total += if is_added { parts } else { -parts }
    }

    sides.push(side)
    totals.push(total)
  }

  expect restated(sides.join(" = "))
    == restated("ABC = {totals[1] - totals[0]}/840").replace("∠ABC", "0°")
}
