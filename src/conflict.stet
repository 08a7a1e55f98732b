// Finds which facts contradict each other.
import ./argument { Step }
import ./chase { Chase }
import ./check { Checked, describe }
import ./drawing { Drawing }
import ./explain { explain_finding }
import ./geometry { Figure }
import ./problem { Fact }

// An argument which shows that its facts can't all be true.
pub type Conflict { pub readonly argument: Checked }
  claim @argument.steps.last() is some(step) and step.statement is :impossible
  claim every figure: Figure { not describe(@argument.facts, figure) }

pub fn Conflict.facts(self) -> [Fact] { @argument.facts }

// Returns conflicts that share no fact, until the facts that are left have none. `chase` has to be
// the chase of all the facts.
pub fn find_conflicts(
  take chase: Chase,
  take facts: List<Fact>,
  drawing: Drawing,
) -> List<Conflict> {
  claim if chase.contradiction() is not none { not result.is_empty() }
  claim every conflict in result { conflict.argument.rests_on(facts) }

  var conflicts = List<Conflict>()
  while chase.contradiction() is some(position) {
    invariant every fact in facts { (old facts).has(fact) }
    invariant every found in conflicts { found.argument.rests_on(old facts) }

    // A step needn't cite the fact that drew its segments, so the suspects may need the chase's.
    suspects = given_in(chase.findings.leading_to(position), facts)
    needs_segments = Chase(suspects, drawing).contradiction() is none
    conflict = narrow(suspects, if needs_segments { chase.drawing } else { drawing })
    facts.retain(fact => not conflict.facts().has(fact))
    conflicts.push(conflict)
    chase = Chase(facts, drawing)
  }

  conflicts.sorted_by(conflict => conflict.facts()[0].place)
}

fn given_in(steps: [Step], facts: [Fact]) -> List<Fact> {
  places = Set.of(steps.filter_map(step => if step.reason is :given(at) { at } else { none }))
  facts.filter(fact => places.has(fact.place))
}

// Leaves out each suspect in turn, and for good if the rest still contradict each other.
fn narrow(suspects: [Fact], drawing: Drawing) -> Conflict {
  claim result.argument.rests_on(suspects)

  var needed = copy suspects
  for suspect in reverse suspects {
    rest = needed.filter(fact => fact.place != suspect.place)
    if Chase(rest, drawing).contradiction() is not none { needed = rest }
  }

  chase = Chase(needed, drawing)
  position =
    chase.contradiction() else panic("a contradiction rests on a fact that it doesn't cite")
  argument = Checked(explain_finding(chase.findings, position), needed)
  if argument.steps.last()?.statement is not some(:impossible) {
    panic("the argument doesn't end with a contradiction")
  }

  Conflict { argument }
}
