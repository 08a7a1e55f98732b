// angles [FILE]
import cli
import io
import ./parse { Mistake, parse }
import ./report { report }
import ./solve { Outcome, solve }

// Finds angles from facts about a figure, and gives the reason for every step.
//
// FILE, or standard input, has facts and questions, separated by new lines or semicolons:
//   triangle ABC       three points that aren't on one line
//   line A D C         points on a straight line, in order
//   AB || DC           parallels, where A to B and D to C point the same way
//   AB = AC            equal sides
//   rays B: A D C      the rays BA, BD and BC in order, within 180°
//   around P: A B C    rays in order all the way round P, with no gap above 180°
//   circle A B C D     points on a circle, in order. With its center, circle O: A B C D
//   tangent TA         the line TA touches a circle at A
//   ABC = 40           the angle at B, in degrees. Also ABD = DBC, or ABC = 2 ACB + 10
//   find BDC           the angle to work out
//
// Exits with 0 if every angle is found, 1 if one is left open, 2 if the problem can't be read,
// 3 if the facts contradict each other, and 4 if the output can't be written.
data Options { file: cli.File? }

Options is cli.Cli { file as "FILE" }

table Exit      | code: u8 {
  found         | 0
  left_open     | 1
  unreadable    | 2
  contradiction | 3
  output_lost   | 4
}

fn exit_for(outcome: Outcome) -> Exit {
  match outcome {
    :answers(answers) if answers.all(answer => answer.argument is not none) => :found
    :answers(_) => :left_open
    :contradiction(_) => :contradiction
  }
}

fn complain(exit: Exit, message: Str) -> ignorable u8 {
  io.print_error("angles: {message}")
  exit.code
}

fn main() -> u8 {
  options = cli.read<Options>("angles") catch e { return cli.report(e) }
  input = io.reader_or_stdin(options.file?.path()).read_all() catch e {
    return complain(:unreadable, "{e}")
  }

  text = input.utf8() else return complain(:unreadable, "the problem isn't UTF-8 text")
  stated = parse(text) catch e {
    for Mistake { place, message } in e.mistakes {
      complain(:unreadable, "line {place.line_number}, column {place.column}: {message}")
    }

    return Exit.unreadable.code
  }

  if stated.questions.is_empty() {
    return complain(:unreadable, "no angle is asked for: add a line such as `find ABC`")
  }

  outcome = solve(stated)
  io.with_stdout(print => print(report(stated, outcome))) catch e {
    return complain(:output_lost, "the output is incomplete: {e}")
  }

  exit_for(outcome).code
}
