// Helpers for tests that write statements as a student would.
import /src/parse { parse }
import /src/shapes { Angle, Triangle }
import /src/statement { Statement }

pub fn statements(text: Str) -> List<Statement> {
  parse(text).facts.flat_map(fact => fact.statements)
}

pub fn stated(text: Str) -> Statement { statements(text)[0] }

pub fn triangle(name: Str) -> Triangle {
  :triangle(named) = stated("triangle {name}") else panic("that isn't a triangle")
  named
}

pub fn angle(name: Str) -> Angle { parse("find {name}").questions[0].angle }
