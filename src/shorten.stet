// Elimination uses whichever equations it met first, which is often the long way round. This looks
// for fewer and simpler ones that say the same. It finds a short argument, but not always the
// shortest.
import big { Integer, Nat }
import ./argument { Argument }
import ./elimination { System }
import ./sum { Sum }

pub type Shortener {
  pub readonly findings: read Argument,
  costs: List<Int>,  // Roughly how much each finding takes to read, with what it rests on.
}

pub fn Shortener.new(findings: Argument) -> Shortener {
  var costs = List<Int>()
  for step in findings.steps {
    own = match step.statement {
      _ if step.reason is :given(_) => 1
      :equation(found) => 2 + found.angle_count() + step.cites.size
      else => 2 + step.cites.size
    }

    costs.push(own + (step.cites.map(cited => costs[cited]).max() else 0))
  }

  Shortener { findings, costs }
}

fn Shortener.cost(self, sources: Sum<Int>) -> Int { sources.terms.sum(term => @costs[term.key]) }

// Returns the positions of equations that lead to what the sources add up to. They're all before
// `limit`, which keeps an argument from going in a circle. Those equations mustn't disagree.
pub fn Shortener.premises(self, sources: Sum<Int>, limit: Int) -> List<Int> {
  var best = copy sources
  loop {
    cost_before = @cost(best)
    for identity in @identities_near(best.keys(), limit) {
      for term in identity.terms {
        if not best.has(term.key) { continue }

        // Adding a multiple of 0 = 0 trades this equation for the others in the identity.
        traded = sum.combine(term.factor, best, best.factor(term.key).neg(), identity)
        if @cost(traded) < @cost(best) {
          best = traded.divided(traded.common_divisor(Nat.zero()).to_integer())
        }
      }
    }

    if @cost(best) == cost_before { return best.keys() }
  }
}

// Returns identities among these equations and the others that bring in at most one new angle.
fn Shortener.identities_near(self, used: [Int], limit: Int) -> List<Sum<Int>> {
  angles = Set.of(used.flat_map(position => @findings.equation_at(position).angles.keys()))
  var near = List<(Int, Int, Int)>()
  for position, step in @findings.steps[..limit] {
    if step.statement is :equation(found) and step.reason is not :substitution(_) {
      new_angles = found.angles.terms.count(term => not angles.has(term.key))
      if new_angles <= 1 { near.push((new_angles, @costs[position], position)) }
    }
  }

  var system = System()
  for position in Set.of(used + near.sorted().map(ranked => ranked.2)) {
    system.add(position, @findings.equation_at(position)) catch _ {
      panic("earlier findings disagree")
    }
  }

  system.identities
}
