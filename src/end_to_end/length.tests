// Whole questions that have a long wrong answer.
import server/scenarios { run_command }
import /src/main { expect_sheet, with_tool }
import ./numbers { binary }

test "an answer that's too long doesn't count, and a rejection says so" with scenarios {
  too_long = "prints an answer too long to be an option"
  with_tool(() => {
    digits = run_command("- --options 7", input: binary)
    expect digits.exit_code == 1 and digits.stdout == ""
    expect digits.stderr.contains("it needs 6 distinct wrong answers, and has 5\n")
    expect digits.stderr.contains("\n  double_slash_keeps_fraction: {too_long}\n")

    crosses = run_command("- --options 2", input: "print('x' * (163 % 2))")
    expect crosses.exit_code == 1 and crosses.stdout == ""
    expect crosses.stderr.contains("\n  percent_is_quotient: {too_long}\n")
  })
}

test "a question with enough usable answers isn't rejected for a long one" with scenarios {
  with_tool(() => {
    outcome = run_command("- --options 3", input: binary)
    expect outcome.exit_code == 0
    expect not outcome.stdout.contains("double_slash_keeps_fraction")
  })
}

test "a wrong answer may be five times as long as the right one" with scenarios {
  ending = """
    ① {"x".repeat(20)}
    ② {"x".repeat(100)}

    Key: ①

    Explanations
    ① Correct. This is what the program prints.
    ② [percent_is_quotient] Thinks % gives the quotient. It gives the remainder.
    """

  expect_sheet("print('x' * (2120 % 21))", "--options 2", ending)
}
