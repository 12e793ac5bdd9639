// These tests run the real main, and the real Python, on a simulated machine. Those on a single
// subject, such as sets or --pairs, are in end_to_end/, and share the helpers here.
import server/scenarios { CommandResult, run_command }

const letters = "for i in range(2):\n    print('abcdef'[i + 1:3])\n"

pub fn with_tool(scene: fn()) {
  scenarios.run(main, autostart: false, files: [("letters.py", letters)], scene)
}

pub fn rejected(reason: Str) -> CommandResult {
  CommandResult { exit_code: 1, stderr: "wrong-answers: question rejected: {reason}\n" }
}

const english_heading = "What does this program print?"
pub const korean_heading = "다음 프로그램의 실행 결과로 옳은 것은?"

// `ending` is all of the sheet that comes after the program.
pub fn expect_sheet(source: Str, flags: Str, ending: Str, heading: Str = english_heading) {
  listing = source.lines().map(line => "    {line}\n").join("")
  sheet = "{heading}\n\n{listing}\n{ending}\n"
  with_tool(() => {
    expect run_command("- {flags}", input: "{source}\n") == CommandResult { stdout: sheet }
  })
}

test "it prints the question, the key and an explanation for each option" with scenarios {
  sheet = """
    What does this program print?

        for i in range(2):
            print('abcdef'[i + 1:3])

    ① ab
      b
    ② bc
      c
    ③ c
    ④ bcd
      cd

    Key: ②

    Explanations
    ① [index_from_one] Thinks a[1] is the first item. Positions start at 0.
    ② Correct. This is what the program prints.
    ③ [range_from_one] Thinks range(n) counts from 1 to n. It counts from 0 to n - 1.
    ④ [inclusive_slice] Thinks a[i:j] includes a[j]. A slice stops just before it.
    """

  with_tool(() => {
    expect run_command("letters.py --options 4") == CommandResult { stdout: "{sheet}\n" }
  })
}

test "in Korean, only the wording changes" with scenarios {
  with_tool(() => {
    english = run_command("letters.py --options 4").stdout
    korean = run_command("letters.py --options 4 --language ko").stdout
    expect korean.starts_with("{korean_heading}\n")
    expect korean.lines()[1..13] == english.lines()[1..13]
    expect korean.contains("\n정답: ②\n\n해설\n① [index_from_one] a[1]을 첫 번째 원소로 본다.")
  })
}

test "a question with too few distinct answers is rejected with the reason" with scenarios {
  reason = """
    it needs 5 distinct wrong answers, and has 4
      range_from_one: prints c
      index_from_one: prints ab ⏎ b
      inclusive_slice: prints bcd ⏎ cd
      loop_runs_once: prints bc
      inclusive_range: prints what looks like the right answer
      No other misunderstanding changes the output.
    """

  with_tool(() => {
    expect run_command("letters.py --options 6") == rejected(reason)
  })
}

test "a program with no answer of its own is rejected with the reason" with scenarios {
  with_tool(() => {
    expect run_command("letters.py --steps 2")
      == rejected("the program doesn't finish within 2 steps")
    expect run_command("- --steps 3", input: "for i in range(3):\n    print(i)\n")
      == rejected("the program doesn't finish within 3 steps")
    expect run_command("-", input: "print(")
      == rejected("the program isn't valid Python: '(' was never closed (line 1)")
    expect run_command("-", input: "1 / 0")
      == rejected("the program raises ZeroDivisionError: division by zero (line 1)")
    expect run_command("-", input: "") == rejected("the program prints nothing visible")
  })
}

test "a question can't turn on what's invisible in the program" with scenarios {
  hidden = each("a  \nb", "a\u{200b}b", "\u{1112}\u{1161}\u{11ab}", "a\u{a0}b", "a\tb")
  start = "s = '''{hidden}'''\n"
  refusal = rejected("the program depends on white space or characters that can't be seen on paper")
  with_tool(() => {
    expect run_command("- --options 2", input: "{start}print(ascii(s), 1 < 1)") == refusal
    expect run_command("- --options 2", input: "{start}print(1 < 1 and ascii(s))") == refusal

    // They do no harm if the options look the same without them.
    expect run_command("- --options 2", input: "{start}if s: \n\tprint(s, 1 < 1)").exit_code == 0
  })
}

test "a program that calls id is rejected, with the line" with scenarios {
  source = each(
    "n = 1000\nn += 1\nbefore = id(n)\nn += 1\nn += 1\nprint(id(n) == before)\n",
    "a = []\nb = a\nprint(id(a) == id(b))\n",
  )

  reason = "the program calls id(), so its output doesn't follow from its text (line 3)"
  with_tool(() => {
    expect run_command("- --options 2", input: source) == rejected(reason)
  })
}

test "a variable named id still makes a question" with scenarios {
  ending = """
    ① [7] False
    ② [7, 8] True

    Key: ②

    Explanations
    ① [assignment_copies] Thinks b = a copies a list or dict. Both names share one object.
    ② Correct. This is what the program prints.
    """

  expect_sheet("id = [7]\nb = id\nb.append(8)\nprint(id, b is id)", "--options 2", ending)
}

test "a bad command line or a missing file isn't a rejection" with scenarios {
  with_tool(() => {
    for line in ["", "missing.py", "letters.py --options 1", "letters.py --steps 0"] {
      expect run_command(line).exit_code == 2
    }
  })
}

test "a question needs at least two options" with scenarios {
  with_tool(() => {
    outcome = run_command("- --options 1", input: "print(7 // 2)\n")
    expect outcome.exit_code == 2 and outcome.stdout == "" and outcome.stderr.contains("at least 2")
  })
}
