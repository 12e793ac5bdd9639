// wrong-answers [--options N] [--pairs] [--one-line] [--steps N] [--seed N] [--language en|ko]
//   PROGRAM
//
// Exits with 1 if the question is rejected, 2 for a bad command line or a file that can't be read,
// and 3 if the output was lost.
import cli
import io
import random
import sha256
import ./answers { Layout }
import ./python { Python, StepLimit }
import ./questions { OptionCount, Question }
import ./sheets
import ./trials { Mistake }

// Builds a multiple-choice question on what a Python program prints.
data Arguments {
  program: cli.FileOrDash,
  options: OptionCount = 5,  // how many options, counting the right one
  pairs: Bool,  // fill any empty places from students with two misunderstandings
  one_line: Bool,  // show each option on one line, with spaces for its line breaks
  steps: StepLimit = 100_000,  // how many steps the program and each variant may take
  seed: Int = 0,  // another seed puts the options in another order
  language: sheets.Language = :en,  // the language of the question and its explanations
}

Arguments is cli.Cli { program as "PROGRAM", language as "--language" }

fn Arguments.layout(self) -> Layout {
  if @one_line { :one_line } else { :as_printed }
}

type Rejection { reason: Text }

fn make_sheet(file: [u8], arguments: Arguments) -> Text {
  claim before Python.run(_, _, limit, _) { limit == arguments.steps }

  // The program that's shown is the one in the file, and is the one that's run.
  claim before trials.run(program, limit, _) {
    trials.read_program(file) returned program and limit == arguments.steps
  }

  claim before sheets.question_sheet(source, _, _, _) {
    any trials.run(program, _, _) returned _ { source == program.source }
  }

  // The key is right for the program that a student reads off the paper, too.
  claim before sheets.question_sheet(source, question, _, _) {
    trials.holds_on_paper(source, question.options[question.key].answer, none)
  }

  // The wrong answers are held to that too, whether they're single ones or a pair's.
  claim before Question.new(correct, mistakes, _, _) {
    trials.check_on_paper(_, correct, mistakes, _) returned _
  }

  claim before trials.run_pairs(program, tried, limit) {
    trials.run(program, limit, _) returned tried
  }

  // The options are chosen from all that the trials found. Pairs have a part just when they were
  // asked for, and the question would be rejected without them.
  claim before Question.new(correct, mistakes, count, _) {
    count == arguments.options and any trials.run returned tried {
      correct == tried.correct
        and if arguments.pairs and questions.are_too_few(correct, tried.mistakes, count) {
          any trials.run_pairs returned paired { mistakes == tried.mistakes + paired }
        } else {
          mistakes == tried.mistakes
        }
    }
  }

  // No pair is named for an answer that one misunderstanding explains.
  claim before sheets.question_sheet(_, question, _, _) {
    every trials.run returned tried {
      every option in question.options {
        if tried.mistakes.any(single => single.answer.look == option.answer.look) {
          every cause in option.causes { cause is :single(_) }
        }
      }
    }
  }

  // The sheet is of that question, whose options are what the runs printed.
  claim before sheets.question_sheet(_, question, language, _) {
    Question.new returned question and is_truthful(question) and language == arguments.language
  }

  // Just with --one-line, the question has its note and every option is joined.
  claim before sheets.question_sheet(_, question, _, shown) {
    (shown == :one_line) == arguments.one_line
      and every option in question.options { option.answer.layout == shown }
  }

  claim if succeeds { sheets.question_sheet returned result }

  claim fails
    == (trials.read_program failed _
      or trials.run failed _
      or trials.check_on_paper failed _
      or Question.new failed _)

  program = trials.read_program(file) catch problem { fail rejection_for(problem) }
  layout = arguments.layout()
  tried = trials.run(program, arguments.steps, layout) catch problem { fail rejection_for(problem) }
  needs_pairs =
    arguments.pairs and questions.are_too_few(tried.correct, tried.mistakes, arguments.options)
  paired: List<Mistake> = if needs_pairs {
    trials.run_pairs(program, tried, arguments.steps)
  } else {
    []
  }

  mistakes = tried.mistakes + paired
  prove every mistake in mistakes {
    mistake.cause is :single(_)
      or every single in tried.mistakes { mistake.answer.look != single.answer.look }
  }

  trials.check_on_paper(program, tried.correct, mistakes, arguments.steps) catch problem {
    fail rejection_for(problem)
  }

  // The source is part of the seed, or every question in a paper would have the same key.
  var rng = random.stream(sha256.sha256(program.source).load_le64(0), arguments.seed)
  question = Question(tried.correct, mistakes, arguments.options, edit rng) catch shortage {
    fail Rejection { reason: sheets.shortage_report(shortage, tried) }
  }

  prove every option in question.options {
    every cause in option.causes {
      any mistake in mistakes {
        mistake.cause == cause and mistake.answer.look == option.answer.look
      }
    }
  }

  sheets.question_sheet(program.source, question, arguments.language, layout)
}

// The key is what the program printed as it's written. Each other option is what it printed under a
// cause that's named for that option.
spec fn is_truthful(question: Question) -> Bool {
  every at, option in question.options {
    if at == question.key {
      trials.was_printed(option.answer.text, none)
    } else {
      any cause in option.causes { trials.was_printed(option.answer.text, cause) }
    }
  }
}

fn rejection_for(problem: trials.Problem) -> Rejection {
  Rejection { reason: "the program {problem.phrase()}" }
}

fn main() -> u8 {
  // It writes one whole sheet or nothing, and its exit code doesn't hide a rejection or a loss.
  claim before io.write_stdout(bytes) {
    not io.write_stdout called and any make_sheet returned sheet { bytes == sheet.bytes }
  }

  claim make_sheet never failed or result == 1
  claim io.write_stdout never failed or result == 3

  // A sheet that's made is written, and then the command succeeds.
  claim after make_sheet returned _ { io.write_stdout called }
  claim if io.write_stdout returned _ { result == 0 }

  // Once the file is read, the question is made from just those bytes.
  claim after io.Reader.read_all returned _ { make_sheet called }
  claim before make_sheet(file, _) {
    any io.Reader.read_all returned bytes { file == bytes }
  }

  arguments = cli.read<Arguments>("wrong-answers") catch e { return cli.report(e) }
  file = io.reader_or_stdin(arguments.program.path()).read_all() catch e {
    return io.report(2, "wrong-answers: {e}")
  }

  sheet = make_sheet(file, arguments) catch rejection {
    io.print_error("wrong-answers: question rejected: {rejection.reason}")
    return 1
  }

  io.write_stdout(sheet) catch e { return io.report(3, "wrong-answers: output was lost: {e}") }
  0
}
