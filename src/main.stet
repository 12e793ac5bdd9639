// wrong-answers [--options N] [--steps N] [--seed N] [--language en|ko] PROGRAM
//
// Exits with 1 if the question is rejected, 2 for a bad command line or a file that can't be read,
// and 3 if the output was lost.
import cli
import io
import random
import sha256
import ./python { StepLimit }
import ./questions { OptionCount, Question }
import ./sheets
import ./trials

// Builds a multiple-choice question on what a Python program prints.
data Arguments {
  program: cli.FileOrDash,
  options: OptionCount = 5,         // how many options, counting the right one
  steps: StepLimit = 100_000,       // how many steps the program and each variant may take
  seed: Int = 0,                    // another seed puts the options in another order
  language: sheets.Language = :en,  // the language of the question and its explanations
}

Arguments is cli.Cli { program as "PROGRAM", language as "--language" }

type Rejection { reason: Text }

fn make_sheet(file: [u8], arguments: Arguments) -> Text {
  program = trials.read_program(file) catch problem { fail rejection_for(problem) }
  tried = trials.run(program, arguments.steps) catch problem { fail rejection_for(problem) }

  // The source is part of the seed, or every question in a paper would have the same key.
  var rng = random.stream(sha256.sha256(program.source).load_le64(0), arguments.seed)
  question = Question(tried.correct, tried.mistakes, arguments.options, edit rng) catch shortage {
    fail Rejection { reason: sheets.shortage_report(shortage, tried) }
  }

  sheets.question_sheet(program.source, question, arguments.language)
}

fn rejection_for(problem: trials.Problem) -> Rejection {
  Rejection { reason: "the program {problem.phrase()}" }
}

fn main() -> u8 {
  arguments = cli.read<Arguments>("wrong-answers") catch e { return cli.report(e) }
  file = io.reader_or_stdin(arguments.program.path()).read_all() catch e {
    return io.report(2, "wrong-answers: {e}")
  }

  sheet = make_sheet(file, arguments) catch rejection {
    io.print_error("wrong-answers: question rejected: {rejection.reason}")
    return 1
  }

  io.write_stdout(sheet) catch e { return io.report(3, "wrong-answers: output was lost: {e}") }
  0
}
