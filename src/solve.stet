// Decides what a student is told about a problem.
import ./argument { Step }
import ./chase { Chase }
import ./conflict { Conflict, find_conflicts }
import ./drawing { Drawing }
import ./explain { explain_row }
import ./problem { Problem, Question }

// The argument's last step gives the angle's value. If there's no argument, the angle is open.
pub data Answer { question: Question, steps: List<Step>? }

pub type Outcome = answers(List<Answer>) | contradiction(List<Conflict>)

pub fn solve(problem: Problem) -> Outcome {
  drawing = Drawing(problem)
  chase = Chase(problem.facts, drawing)
  if chase.contradiction() is not none {
    return :contradiction(find_conflicts(chase, problem.facts, drawing))
  }

  :answers(problem.questions.map(question => answer(chase, question)))
}

fn answer(chase: Chase, question: Question) -> Answer {
  row = chase.system.value_of(question.angle)
  Answer { question, steps: row.map(found => explain_row(chase.findings, found)) }
}
