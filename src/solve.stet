// Decides what a student is told about a problem.
import ./chase { Chase }
import ./check { Checked }
import ./conflict { Conflict, find_conflicts }
import ./drawing { Drawing }
import ./explain { explain_row }
import ./problem { Fact, Problem, Question }

// The argument's last step gives the angle's value. If there's no argument, the angle is open.
pub data Answer { question: Question, argument: Checked? }

pub type Outcome = answers(List<Answer>) | contradiction(List<Conflict>)

pub fn solve(problem: Problem) -> Outcome {
  drawing = Drawing(problem)
  chase = Chase(problem.facts, drawing)
  if chase.contradiction() is not none {
    return :contradiction(find_conflicts(chase, problem.facts, drawing))
  }

  :answers(problem.questions.map(question => answer(chase, problem.facts, question)))
}

fn answer(chase: Chase, facts: [Fact], question: Question) -> Answer {
  row = chase.system.value_of(question.angle)
  Answer {
    question,
    argument: row.map(found => Checked(explain_row(chase.findings, found), facts)),
  }
}
