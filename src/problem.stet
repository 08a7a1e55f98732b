// The facts that a student gives, and the angles that they ask for.
import ./shapes { Angle }
import ./statement { Statement }

// Both count from 1, and the column counts characters.
pub data Place { line_number: Int, column: Int }

Place is Ordered

// No two facts start at the same place. AB = BC = CA is one fact, which makes two statements.
pub data Fact { place: Place, text: Text, statements: List<Statement> }

// `name` is the angle as the student spelled it.
pub data Question { name: Text, angle: Angle }

pub data Problem { facts: List<Fact> = [], questions: List<Question> = [] }
