// Picks out the findings that lead to one conclusion, and retells them for a student.
import ./algebra { derive, refute, with_values }
import ./argument { Argument, Step }
import ./elimination { Row }
import ./shorten { Shortener }
import ./sum { Sum }

// Returns an argument that ends with the row's equation. The row's sources are findings.
pub fn explain_row(findings: Argument, row: Row) -> List<Step> {
  var teller = Teller { shortener: Shortener(findings), told: Argument() }
  premises = teller.tell_sources(row.sources, findings.steps.size)
  conclusion = derive(edit teller.told, premises, row.equation)
  teller.told.leading_to(conclusion)
}

// Returns an argument that ends with one of the findings.
pub fn explain_finding(findings: Argument, position: Int) -> List<Step> {
  var teller = Teller { shortener: Shortener(findings), told: Argument() }
  conclusion = teller.tell(position)
  teller.told.leading_to(conclusion)
}

data Teller { shortener: Shortener, told: Argument }

// Adds a finding to `told`, after all that it rests on, and returns its position there.
fn Teller.tell(edit self, position: Int) -> Int {
  step = @shortener.findings.steps[position]
  if @told.find(step.statement) is some(earlier) { return earlier }

  match step.reason {
    :substitution(sources) => {
      premises = @tell_sources(sources, position)
      derive(edit @told, premises, @shortener.findings.equation_at(position))
    }
    :disagreement(sources) => {
      // The equations agreed until the last of these was added.
      last = sources.terms[sources.terms.size - 1].key
      premises = @tell_sources(sources.without_key(last), last)
      agreed = with_values(edit @told, premises)
      clashing = @tell(last)
      refute(edit @told, agreed + [clashing])
    }
    else => {
      cites = step.cites.map(cited => @tell(cited))
      @told.add(step.statement, step.reason, cites)
    }
  }
}

fn Teller.tell_sources(edit self, sources: Sum<Int>, limit: Int) -> List<Int> {
  @shortener.premises(sources, limit).map(premise => @tell(premise))
}
