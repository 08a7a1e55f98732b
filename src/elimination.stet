// Gauss-Jordan elimination that remembers its sources.
import big { Integer }
import ./equation { Equation }
import ./shapes { Angle }
import ./sum { Sum }
import ./value { Value }

// An equation, and the multiples of numbered equations that add up to it.
pub data Row { equation: Equation, sources: Sum<Int> }

// The number of an equation that's only being tried out.
const supposed = -1

pub fn Row.new(number: Int, equation: Equation) -> Row {
  Row { equation, sources: sum.single(number) }
}

fn combine(a: Integer, left: Row, b: Integer, right: Row) -> Row {
  combined = equation.combine(a, left.equation, b, right.equation)
  sources = sum.combine(a, left.sources, b, right.sources)
  common = sources.common_divisor(combined.angles.common_divisor(combined.degrees.magnitude))
  if common.bit_length() <= 1 { return Row { equation: combined, sources } }

  divisor = common.to_integer()
  angles = combined.angles.divided(divisor)
  degrees = sum.quotient(combined.degrees, divisor)
  Row { equation: Equation { angles, degrees }, sources: sources.divided(divisor) }
}

// Solves `other` for the angle, and substitutes that into this row.
pub fn Row.without(self, angle: Angle, other: Row) -> Row {
  require other.equation.angles.has(angle)

  combine(other.equation.angles.factor(angle), self, @equation.angles.factor(angle).neg(), other)
}

// The value that the row gives its one angle, or the plain sum of its angles.
pub fn Row.value(self) -> Value {
  require @equation.angles.terms is [first, ..]
    and @equation.angles.terms.all(term => term.factor == first.factor)

  value.ratio(@equation.degrees, @equation.angles.terms[0].factor)
}

// A row that no figure can satisfy.
pub data Unsatisfiable { row: Row }

pub type System {
  // Each row is solved for its key, which is in no other row. The other angles are free.
  pub readonly rows: Map<Angle, Row> = Map(),
  // For each free angle, the keys of the rows that have it.
  users: Map<Angle, Set<Angle>> = Map(),
  // Sums of equations that come to 0 = 0. There's one for each equation that said nothing new.
  pub readonly identities: List<Sum<Int>> = [],
}

pub fn System.new() -> System { System {} }

// Fails, and changes nothing, if the equation contradicts those before it.
pub fn System.add(edit self, number: Int, added: Equation) {
  row = @reduce(Row(number, added))

  // Solving for the rarest angle keeps the rows short.
  if row.equation.angles.keys().min_by(angle => @users.get(angle)?.size else 0) is some(angle) {
    @solve_for(angle, row)
  } else if row.equation.says_nothing() {
    @identities.push(row.sources)
  } else {
    fail Unsatisfiable { row }
  }
}

// Adds an equation just to try it out. A system can have only one of those.
pub fn System.suppose(edit self, supposition: Equation) { @add(supposed, supposition) }

// Substitutes into the row until it has only free angles.
fn System.reduce(self, take row: Row) -> Row {
  var reduced = row
  for angle in reduced.equation.angles.keys() {
    if @rows.get(angle) is some(solved) { reduced = reduced.without(angle, solved) }
  }

  reduced
}

fn System.solve_for(edit self, angle: Angle, take row: Row) {
  for key in @rows_with(angle) {
    other = @remove_row(key)
    @insert_row(key, other.without(angle, row))
  }

  @insert_row(angle, row)
}

// Solves the row that was solved for one angle for one of its free angles instead.
pub fn System.exchange(edit self, solved: Angle, free: Angle) {
  row = @remove_row(solved)
  @solve_for(free, row)
}

// The keys of the rows that have this free angle.
pub fn System.rows_with(self, free: Angle) -> List<Angle> { @users.get(free)?.keys() else [] }

fn System.insert_row(edit self, key: Angle, take row: Row) {
  for term in row.equation.angles.terms {
    if term.key != key { @users.get_or_insert(term.key, Set()).add(key) }
  }

  @rows[key] = row
}

fn System.remove_row(edit self, key: Angle) -> Row {
  row = @rows.swap_remove(key) else panic("no row is solved for this angle")
  for term in row.equation.angles.terms {
    if edit @users.get(term.key) is some(keys) { _ = keys.swap_remove(key) }
  }

  row
}

// If the equations force a value on this sum of angles, returns a row that gives it.
pub fn System.evaluate(self, angles: Sum<Angle>) -> Row? {
  asked = Equation { angles, degrees: Integer.from_int(0) }
  rest = @reduce(Row(supposed, asked))
  if rest.equation.angle_count() == 0 { rest.without_supposing(asked) } else { none }
}

// Takes the supposed equation back out of the row, which leaves what the real ones say.
pub fn Row.without_supposing(self, supposition: Equation) -> Row {
  combine(Integer.from_int(1), self, @sources.factor(supposed).neg(), Row(supposed, supposition))
}

// Returns a row that says the same as `wanted`, if the equations force it.
pub fn System.derive(self, wanted: Equation) -> Row? {
  row = try @evaluate(wanted.angles)
  if row.equation.in_lowest_terms() == wanted.in_lowest_terms() { row } else { none }
}

// If the equations force a value on the angle, returns a row that gives it.
pub fn System.value_of(self, angle: Angle) -> Row? {
  row = try @rows.get(angle)
  if row.equation.angle_count() == 1 { row } else { none }
}

// Each angle that the equations force to be so many degrees, with the row that gives it.
pub fn System.angles_of(self, degrees: Int) -> List<(Angle, read Row)> {
  var found = List<(Angle, read Row)>()
  for angle, row in @rows {
    if row.equation.angle_count() == 1 and row.value().equals(degrees) { found.push((angle, row)) }
  }

  found
}

// The free angles that this one's size depends on, in lowest terms. Two angles that have no value
// get the same result just if the size of either fixes the other's.
pub fn System.dependence(self, angle: Angle) -> Sum<Angle> {
  row = @rows.get(angle) else return sum.single(angle)
  Equation {
    angles: row.equation.angles.without_key(angle),
    degrees: Integer.from_int(0),
  }.in_lowest_terms().angles
}

// Returns a row that has just these two angles, which have no value and the same dependence.
pub fn System.tie(self, a: Angle, b: Angle) -> Row {
  row = @rows.get(a) else return @rows[b]
  other = @rows.get(b) else return row
  row.without(row.equation.angles.without_key(a).terms[0].key, other)
}
