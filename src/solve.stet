// Decides what a student is told about a problem.
import ./argument { Step }
import ./chase { Chase }
import ./drawing { Drawing }
import ./explain { explain_finding, explain_row }
import ./problem { Problem, Question }

// The argument's last step gives the angle's value. If there's no argument, the angle is open.
pub data Answer { question: Question, steps: List<Step>? }

pub type Outcome = answers(List<Answer>) | contradiction(List<Step>)

pub fn solve(problem: Problem) -> Outcome {
  chase = Chase(problem.facts, Drawing(problem))
  if chase.contradiction() is some(position) {
    return :contradiction(explain_finding(chase.findings, position))
  }

  :answers(problem.questions.map(question => answer(chase, question)))
}

fn answer(chase: Chase, question: Question) -> Answer {
  row = chase.system.value_of(question.angle)
  Answer { question, steps: row.map(found => explain_row(chase.findings, found)) }
}
