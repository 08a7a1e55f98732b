// Decides what a student is told about a problem.
import ./argument { Step }
import ./chase { Chase }
import ./check { Checked, describe }
import ./conflict { Conflict, find_conflicts }
import ./drawing { Drawing }
import ./explain { explain_row }
import ./geometry { Figure }
import ./problem { Fact, Problem, Question }
import ./ranges { other_solution }
import ./solution { Solution, agree, leave_open }

// The argument's last step gives the angle's value. If there's no argument, the angle is open.
pub data Answer { question: Question, argument: Checked? }

// An argument rests only on these facts, and an open angle really is left open by these findings.
spec fn Answer.is_backed(self, facts: [Fact], findings: [Step]) -> Bool {
  if @argument is some(checked) {
    checked.rests_on(facts)
  } else {
    leave_open(findings, @question.angle)
  }
}

pub type Outcome = answers(List<Answer>) | contradiction(List<Conflict>)

pub fn solve(problem: Problem) -> Outcome {
  // Each question has its answer, in order.
  claim if result is :answers(answers) {
    answers.map(answer => answer.question) == problem.questions
  }

  // There are only answers if the rules found no contradiction, and all their equations agree.
  claim if result is :answers(answers) and Chase(problem.facts, Drawing(problem)) returns found {
    found.contradiction() is none
      and agree(found.findings.steps)
      and every answer in answers { answer.is_backed(problem.facts, found.findings.steps) }
  }

  claim if result is :contradiction(conflicts) {
    not conflicts.is_empty()
      and every conflict in conflicts { conflict.argument.rests_on(problem.facts) }
  }

  // Facts that are true of some figure are never called contradictory.
  claim every figure: Figure {
    if describe(problem.facts, figure) { result is :answers(_) }
  }

  drawing = Drawing(problem)
  chase = Chase(problem.facts, drawing)
  if chase.contradiction() is not none {
    return :contradiction(find_conflicts(chase, problem.facts, drawing))
  }

  :answers(answer_all(chase, problem))
}

// Panics if the chase missed a contradiction or a value, which only a bug could cause.
fn answer_all(chase: Chase, problem: Problem) -> List<Answer> {
  claim result.map(answer => answer.question) == problem.questions
  claim agree(chase.findings.steps)
  claim every answer in result { answer.is_backed(problem.facts, chase.findings.steps) }

  sizes = chase.solution()
  if not sizes.shows_agreement(chase.findings.steps) { panic("a contradiction was missed") }
  problem.questions.map(question => answer_to(question, chase, problem.facts, sizes))
}

fn answer_to(question: Question, chase: Chase, facts: [Fact], sizes: Solution) -> Answer {
  claim result.question == question
  claim result.is_backed(facts, chase.findings.steps)

  angle = question.angle
  if chase.system.value_of(angle) is some(row) {
    return Answer { question, argument: Checked(explain_row(chase.findings, row), facts) }
  }

  other = other_solution(sizes, chase.system, angle)
  if not sizes.shows_open(other, chase.findings.steps, angle) { panic("a value was missed") }
  Answer { question, argument: none }
}

// A student who measures the angle, in any figure that the facts describe, gets the value given.
pub proof fn no_answer_is_wrong(problem: Problem, figure: Figure) {
  require describe(problem.facts, figure)
  claim if solve(problem) returns :answers(answers) {
    every answer in answers {
      angle = answer.question.angle
      if answer.argument is some(argument) and argument.value_of(angle) returns value {
        value.denominator.value() * figure.size_of(angle) == figure.degrees(value.numerator.value())
      }
    }
  }
}
