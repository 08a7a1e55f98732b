// Decides what a student is told about a problem.
import ./chase { Chase }
import ./check { Checked, describe }
import ./conflict { Conflict, find_conflicts }
import ./drawing { Drawing }
import ./explain { explain_row }
import ./geometry { Figure }
import ./problem { Fact, Problem, Question }

// The argument's last step gives the angle's value. If there's no argument, the angle is open.
pub data Answer { question: Question, argument: Checked? }

pub type Outcome = answers(List<Answer>) | contradiction(List<Conflict>)

pub fn solve(problem: Problem) -> Outcome {
  // Each question has its answer, in order.
  claim if result is :answers(answers) {
    answers.map(answer => answer.question) == problem.questions
  }

  // An argument rests only on this problem's facts.
  claim if result is :answers(answers) {
    every answer in answers {
      if answer.argument is some(argument) { argument.rests_on(problem.facts) }
    }
  }

  claim if result is :contradiction(conflicts) {
    not conflicts.is_empty()
      and every conflict in conflicts { conflict.argument.rests_on(problem.facts) }
  }

  // Facts that are true of some figure are never called contradictory.
  claim every figure: Figure {
    if describe(problem.facts, figure) { result is :answers(_) }
  }

  drawing = Drawing(problem)
  chase = Chase(problem.facts, drawing)
  if chase.contradiction() is not none {
    return :contradiction(find_conflicts(chase, problem.facts, drawing))
  }

  :answers(problem.questions.map(question => answer_to(chase, problem.facts, question)))
}

fn answer_to(chase: Chase, facts: [Fact], question: Question) -> Answer {
  claim result.question == question
  claim if result.argument is some(argument) { argument.rests_on(facts) }

  row = chase.system.value_of(question.angle)
  Answer {
    question,
    argument: row.map(found => Checked(explain_row(chase.findings, found), facts)),
  }
}

// A student who measures the angle, in any figure that the facts describe, gets the value given.
pub proof fn no_answer_is_wrong(problem: Problem, figure: Figure) {
  require describe(problem.facts, figure)
  claim if solve(problem) returns :answers(answers) {
    every answer in answers {
      angle = answer.question.angle
      if answer.argument is some(argument) and argument.value_of(angle) returns value {
        value.denominator.value() * figure.size_of(angle) == figure.degrees(value.numerator.value())
      }
    }
  }
}
