// These tests run the real main, and the real Python, on a simulated machine.
import server/scenarios { CommandResult, run_command }

const letters = "for i in range(2):\n    print('abcdef'[i + 1:3])\n"

pub fn with_tool(scene: fn()) {
  scenarios.run(main, autostart: false, files: [("letters.py", letters)], scene)
}

fn rejected(reason: Str) -> CommandResult {
  CommandResult { exit_code: 1, stderr: "wrong-answers: question rejected: {reason}\n" }
}

const english_heading = "What does this program print?"
const korean_heading = "다음 프로그램의 실행 결과로 옳은 것은?"
const one_line_heading = "What does this program print? (Line breaks are shown as spaces.)"

// `ending` is all of the sheet that comes after the program.
fn expect_sheet(source: Str, flags: Str, ending: Str, heading: Str = english_heading) {
  listing = source.lines().map(line => "    {line}\n").join("")
  sheet = "{heading}\n\n{listing}\n{ending}\n"
  with_tool(() => {
    expect run_command("- {flags}", input: "{source}\n") == CommandResult { stdout: sheet }
  })
}

test "it prints the question, the key and an explanation for each option" with scenarios {
  sheet = """
    What does this program print?

        for i in range(2):
            print('abcdef'[i + 1:3])

    ① ab
      b
    ② bc
      c
    ③ c
    ④ bcd
      cd

    Key: ②

    Explanations
    ① [index_from_one] Thinks a[1] is the first item. Positions start at 0.
    ② Correct. This is what the program prints.
    ③ [range_from_one] Thinks range(n) counts from 1 to n. It counts from 0 to n - 1.
    ④ [inclusive_slice] Thinks a[i:j] includes a[j]. A slice stops just before it.
    """

  with_tool(() => {
    expect run_command("letters.py --options 4") == CommandResult { stdout: "{sheet}\n" }
  })
}

test "in Korean, only the wording changes" with scenarios {
  with_tool(() => {
    english = run_command("letters.py --options 4").stdout
    korean = run_command("letters.py --options 4 --language ko").stdout
    expect korean.starts_with("{korean_heading}\n")
    expect korean.lines()[1..13] == english.lines()[1..13]
    expect korean.contains("\n정답: ②\n\n해설\n① [index_from_one] a[1]을 첫 번째 원소로 본다.")
  })
}

test "a question with too few distinct answers is rejected with the reason" with scenarios {
  reason = """
    it needs 5 distinct wrong answers, and has 4
      range_from_one: prints c
      index_from_one: prints ab ⏎ b
      inclusive_slice: prints bcd ⏎ cd
      loop_runs_once: prints bc
      inclusive_range: prints what looks like the right answer
      No other misunderstanding changes the output.
    """

  with_tool(() => {
    expect run_command("letters.py --options 6") == rejected(reason)
  })
}

test "a program with no answer of its own is rejected with the reason" with scenarios {
  with_tool(() => {
    expect run_command("letters.py --steps 2")
      == rejected("the program doesn't finish within 2 steps")
    expect run_command("-", input: "print(")
      == rejected("the program isn't valid Python: '(' was never closed (line 1)")
    expect run_command("-", input: "1 / 0")
      == rejected("the program raises ZeroDivisionError: division by zero (line 1)")
    expect run_command("-", input: "") == rejected("the program prints nothing visible")
  })
}

test "a question can't turn on what's invisible in the program" with scenarios {
  hidden = each("a  \nb", "a\u{200b}b", "\u{1112}\u{1161}\u{11ab}", "a\u{a0}b", "a\tb")
  start = "s = '''{hidden}'''\n"
  refusal = rejected("the program depends on white space or characters that can't be seen on paper")
  with_tool(() => {
    expect run_command("- --options 2", input: "{start}print(ascii(s), 1 < 1)") == refusal
    expect run_command("- --options 2", input: "{start}print(1 < 1 and ascii(s))") == refusal

    // They do no harm if the options look the same without them.
    expect run_command("- --options 2", input: "{start}if s: \n\tprint(s, 1 < 1)").exit_code == 0
  })
}

test "a bad command line or a missing file isn't a rejection" with scenarios {
  with_tool(() => {
    for line in ["", "missing.py", "letters.py --options 1", "letters.py --steps 0"] {
      expect run_command(line).exit_code == 2
    }
  })
}

test "assigning a slice isn't blamed on assignment_copies" with scenarios {
  ending = """
    ① [[1, 2, 5], [3, 4]]
    ② [[1, 2], [3, 4]]

    Key: ①

    Explanations
    ① Correct. This is what the program prints.
    ② [shallow_copy_is_deep] Thinks a[:] or a.copy() copies inner lists too. They're shared.
    """

  expect_sheet("a = [[1, 2], [3, 4]]\nb = a[:]\nb[0].append(5)\nprint(a)", "--options 2", ending)
}

test "passing a slice isn't blamed on call_copies" with scenarios {
  ending = """
    ① [[0], [0]]
    ② [[1], [0]]

    Key: ②

    Explanations
    ① [shallow_copy_is_deep] Thinks a[:] or a.copy() copies inner lists too. They're shared.
    ② Correct. This is what the program prints.
    """

  source = "def f(g):\n    g[0][0] = 1\na = [[0], [0]]\nf(a[:])\nprint(a)"
  expect_sheet(source, "--options 2", ending)
}

test "a question on repeated rows offers the answer with separate rows" with scenarios {
  source = """
    grid = [[0] * 4] * 2
    for i in range(2):
        grid[1][i + 1] += i + 2 * 3
    print(grid)
    """

  ending = """
    ① [[0, 6, 7, 8], [0, 6, 7, 8]]
    ② [[0, 0, 7, 8], [0, 0, 7, 8]]
    ③ [[6, 7, 0, 0], [6, 7, 0, 0]]
    ④ [[0, 0, 0, 0], [0, 6, 7, 0]]
    ⑤ [[0, 6, 7, 0], [0, 6, 7, 0]]

    Key: ⑤

    Explanations
    ① [inclusive_range] Thinks range() includes its stop value. It stops just before it.
    ② [range_from_one] Thinks range(n) counts from 1 to n. It counts from 0 to n - 1.
    ③ [index_from_one] Thinks a[1] is the first item. Positions start at 0.
    ④ [repeated_rows_separate] Thinks [row] * n makes n separate rows. It repeats the same one.
    ⑤ Correct. This is what the program prints.
    """

  expect_sheet(source, "--options 5", ending)
}

test "a new list that a function returns isn't blamed on assignment_copies" with scenarios {
  source = """
    def make():
        g = [[0] * 2] * 2
        return g
    grid = make()
    grid[0][0] = 5
    print(grid)
    """

  ending = """
    ① [[5, 0], [5, 0]]
    ② [[5, 0], [0, 0]]

    Key: ①

    Explanations
    ① Correct. This is what the program prints.
    ② [repeated_rows_separate] Thinks [row] * n makes n separate rows. It repeats the same one.
    """

  expect_sheet(source, "--options 2", ending)
}

test "a returned list that's still held is blamed on assignment_copies" with scenarios {
  source = """
    def add(x, box=[]):
        box.append(x)
        return box
    a = add(1)
    b = add(2)
    print(a, b)
    """

  ending = """
    ① [1] [2]
    ② [1, 2] [1, 2]
    ③ [1] [1, 2]

    Key: ②

    Explanations
    ① [default_is_fresh] Thinks a default argument is new in each call. It's made once.
    ② Correct. This is what the program prints.
    ③ [assignment_copies] Thinks b = a copies a list or dict. Both names share one object.
    """

  expect_sheet(source, "--options 3", ending)
}

test "the same set in another order isn't a wrong answer" with scenarios {
  source = each(
    "def show(s): print(s)\nnumbers = set([10, 20, 30, 40, 50])\nshow(numbers)",
    "a = [8, 0]\nsorted(a)\nprint(set(a))",
  )

  with_tool(() => {
    expect run_command("- --options 2", input: source).stdout == ""
  })
}

test "nor is it beside a stray brace, or inside a string" with scenarios {
  set_time_limit(120s)
  start =
    "s = \{1, 2, 3, 4, 5, 6, 7, 8, 9, 16}\nfor i in [1, 2, 3, 4, 5, 6]:\n    s.remove(i)\nt = s"
  (arguments, shown) = each((`'{', t`, `{ SET`), (`{'left': str(t)}`, `{'left': 'SET'}`))
  ending = """
    ① {shown.replace("SET", `{2, 3, 4, 5, 6, 7, 8, 9, 16}`)}
    ② {shown.replace("SET", `{7, 8, 9, 16}`)}

    Key: ②

    Explanations
    ① [loop_runs_once] Thinks a loop's body runs only once. It repeats.
    ② Correct. This is what the program prints.
    """

  expect_sheet("{start}\nprint({arguments})", "--options 2", ending)
}

test "a program that relies on the order of a set is rejected, with the line" with scenarios {
  source = each(
    "a = [30, 10, 20, 10]\nb = list(set(a))\nprint(b[1])\n",
    "s = \{str(i) for i in range(200)}\ns.pop()\nprint('1' in s, 7 // 2)\n",
  )

  with_tool(() => {
    expect run_command("- --options 2", input: source)
      == rejected("the program relies on the order of a set (line 2)")
  })
}

test "a loop over a dict's items may use the names of min and max" with scenarios {
  source = """
    d = \{'kim': [70, 81]}
    for name, scores in d.items():
        for f in (min, max):
            print(name, f.__name__, f(scores))
    """

  ending = """
    ① kim min 70
      kim max 81
    ② kim min 70

    Key: ①

    Explanations
    ① Correct. This is what the program prints.
    ② [loop_runs_once] Thinks a loop's body runs only once. It repeats.
    """

  expect_sheet(source, "--options 2", ending)
}

test "looking at max doesn't hide that a program relies on the order of a set" with scenarios {
  code = each(
    "try:\n    print(max.__name__, list(s), 7 // 2)\nexcept Exception:\n    print('error')\n",
    "if type(max) == type(len):\n    print(list(s), 7 // 2)\nelse:\n    print('other')\n",
  )

  with_tool(() => {
    expect run_command("- --options 2", input: "s = \{30, 10, 20}\n{code}")
      == rejected("the program relies on the order of a set (line 3)")
  })
}

test "a program that calls id is rejected, with the line" with scenarios {
  source = each(
    "n = 1000\nn += 1\nbefore = id(n)\nn += 1\nn += 1\nprint(id(n) == before)\n",
    "a = []\nb = a\nprint(id(a) == id(b))\n",
  )

  reason = "the program calls id(), so its output doesn't follow from its text (line 3)"
  with_tool(() => {
    expect run_command("- --options 2", input: source) == rejected(reason)
  })
}

test "a variable named id still makes a question" with scenarios {
  ending = """
    ① [7] False
    ② [7, 8] True

    Key: ②

    Explanations
    ① [assignment_copies] Thinks b = a copies a list or dict. Both names share one object.
    ② Correct. This is what the program prints.
    """

  expect_sheet("id = [7]\nb = id\nb.append(8)\nprint(id, b is id)", "--options 2", ending)
}

test "copying isn't blamed for separating rows" with scenarios {
  ending = """
    ① [[1, 0], [0, 0]]
    ② [[1, 0], [1, 0]]

    Key: ②

    Explanations
    ① [repeated_rows_separate] Thinks [row] * n makes n separate rows. It repeats the same one.
    ② Correct. This is what the program prints.
    """

  source = "grid = [[0] * 2] * 2\nb = grid\nc = b[:]\nc[0][0] = 1\nprint(c)"
  expect_sheet(source, "--options 2", ending)
}

test "an argument's copy still has its repeated rows" with scenarios {
  source = """
    def mark(g):
        g[0][0] = 1
        print(g)
    grid = [[0] * 2] * 2
    mark(grid)
    print(grid)
    """

  ending = """
    ① [[1, 0], [0, 0]]
      [[1, 0], [0, 0]]
    ② [[1, 0], [1, 0]]
      [[0, 0], [0, 0]]
    ③ [[1, 0], [1, 0]]
      [[1, 0], [1, 0]]

    Key: ③

    Explanations
    ① [repeated_rows_separate] Thinks [row] * n makes n separate rows. It repeats the same one.
    ② [call_copies] Thinks a function gets a copy of a list or dict. It's shared.
    ③ Correct. This is what the program prints.
    """

  expect_sheet(source, "--options 3", ending)
}

test "a deque, a Counter and a lambda are misread like the usual forms" with scenarios {
  source = """
    from collections import Counter, deque
    def f(x):
        x.append(3)
    g = lambda x: x.append(4)
    q = deque([1, 2])
    c = Counter('aab')
    a = [1]
    r = q
    d = c
    b = a
    r.append(3)
    d['a'] = 9
    b.append(2)
    f(a)
    g(a)
    print(len(q), c['a'], a)
    """

  ending = """
    ① 3 9 [1, 2, 3, 4]
    ② 2 2 [1, 3, 4]
    ③ 3 9 [1, 2]

    Key: ①

    Explanations
    ① Correct. This is what the program prints.
    ② [assignment_copies] Thinks b = a copies a list or dict. Both names share one object.
    ③ [call_copies] Thinks a function gets a copy of a list or dict. It's shared.
    """

  expect_sheet(source, "--options 3", ending)
}

test "a default, a chain of methods and an item are misread all the way" with scenarios {
  source = """
    n = 1
    def f(x=n, box=[]):
        box.append(x)
        return box
    f()
    n = 2
    s = ' hi '
    s.strip().upper()
    words = ['ab', 'cd']
    words[-1].upper()
    print(f(), '[' + s + ']', words)
    """

  ending = """
    ① [2] [ hi ] ['ab', 'cd']
    ② [1, 1] [HI] ['ab', 'CD']
    ③ [1, 1] [ hi ] ['ab', 'cd']

    Key: ③

    Explanations
    ① [default_is_fresh] Thinks a default argument is new in each call. It's made once.
    ② [string_changes_in_place] Thinks a method like s.upper() changes s. It returns a new string.
    ③ Correct. This is what the program prints.
    """

  expect_sheet(source, "--options 3", ending)
}

test "a set that's sorted and summed still makes a question" with scenarios {
  source = """
    s = set([30, 10, 20, 10])
    for x in sorted(s):
        print(x, end=' ')
    print(len(s), sum(s) // 2)
    """

  ending = """
    ① 10 20 30 3 30
    ② 10 20 30 3 30.0

    Key: ①

    Explanations
    ① Correct. This is what the program prints.
    ② [double_slash_keeps_fraction] Reads // as /, so 7 // 2 is 3.5 and 6 // 2 is 3.0. Both are 3.
    """

  expect_sheet(source, "--options 2", ending)
}

test "the explanation of // fits a division with nothing left over" with scenarios {
  ending = """
    ① 3
    ② 3.0

    정답: ①

    해설
    ① 정답. 프로그램의 실제 실행 결과이다.
    ② [double_slash_keeps_fraction] //를 /로 보아 7 // 2를 3.5, 6 // 2를 3.0으로 본다. 실제로는 둘 다 3이다.
    """

  expect_sheet("print(6 // 2)", "--options 2 --language ko", ending, korean_heading)
}

const binary = """
  n = 13
  s = ""
  while n > 0:
      s = str(n % 2) + s
      n = n // 2
  print(s)
  """

test "what's worked out from digits compares as a number" with scenarios {
  ending = """
    ① 33 text
    ② 6 number

    Key: ①

    Explanations
    ① Correct. This is what the program prints.
    ② [digits_are_numbers] Thinks '1' + '2' is 3 and '2' * 3 is 6. They're '12' and '222'.
    """

  source = "b = '3' * 2\nif b == 6:\n    print(b, 'number')\nelse:\n    print(b, 'text')"
  expect_sheet(source, "--options 2", ending)
}

test "what's worked out from digits is an int that can be joined to text" with scenarios {
  ending = """
    ① 합: 3 [3] True <class 'int'>
    ② 합: 12 ['12'] False <class 'str'>

    Key: ②

    Explanations
    ① [digits_are_numbers] Thinks '1' + '2' is 3 and '2' * 3 is 6. They're '12' and '222'.
    ② Correct. This is what the program prints.
    """

  expect_sheet("c = '1' + '2'\nprint('합: ' + c, [c], c == 3, type(c))", "--options 2", ending)
}

test "an answer that's too long doesn't count, and a rejection says so" with scenarios {
  too_long = "prints an answer too long to be an option"
  with_tool(() => {
    digits = run_command("- --options 7", input: binary)
    expect digits.exit_code == 1 and digits.stdout == ""
    expect digits.stderr.contains("it needs 6 distinct wrong answers, and has 5\n")
    expect digits.stderr.contains("\n  double_slash_keeps_fraction: {too_long}\n")

    crosses = run_command("- --options 2", input: "print('x' * (163 % 2))")
    expect crosses.exit_code == 1 and crosses.stdout == ""
    expect crosses.stderr.contains("\n  percent_is_quotient: {too_long}\n")
  })
}

test "a question with enough usable answers isn't rejected for a long one" with scenarios {
  with_tool(() => {
    outcome = run_command("- --options 3", input: binary)
    expect outcome.exit_code == 0
    expect not outcome.stdout.contains("double_slash_keeps_fraction")
  })
}

test "one more pass gives a binary number a leading zero" with scenarios {
  ending = """
    ① 3
    ② 0136
    ③ 1101
    ④ 01101

    Key: ③

    Explanations
    ① [digits_are_numbers] Thinks '1' + '2' is 3 and '2' * 3 is 6. They're '12' and '222'.
    ② [percent_is_quotient] Thinks % gives the quotient. It gives the remainder.
    ③ Correct. This is what the program prints.
    ④ [while_one_more_pass] Thinks while makes one more pass after a false test. It stops.
    """

  expect_sheet(binary, "--options 4", ending)
}

test "a wrong answer may be five times as long as the right one" with scenarios {
  ending = """
    ① {"x".repeat(20)}
    ② {"x".repeat(100)}

    Key: ①

    Explanations
    ① Correct. This is what the program prints.
    ② [percent_is_quotient] Thinks % gives the quotient. It gives the remainder.
    """

  expect_sheet("print('x' * (2120 % 21))", "--options 2", ending)
}

test "a textbook sum gives five options" with scenarios {
  source = """
    i = 0
    s = 0
    while s <= 10:
        i += 1
        s += i
    print(i, s)
    """

  ending = """
    ① 1 1
    ② 5 15
    ③ 6 21
    ④ 1 1
      2 3
      3 6
      4 10
      5 15
    ⑤ 4 10

    Key: ②

    Explanations
    ① [loop_runs_once] Thinks a loop's body runs only once. It repeats.
    ② Correct. This is what the program prints.
    ③ [while_one_more_pass] Thinks while makes one more pass after a false test. It stops.
    ④ [next_line_in_loop] Reads the line after a loop as inside it. It runs afterwards.
    ⑤ [equal_left_out] Thinks <= and >= are false of equal values. They're true.
    """

  expect_sheet(source, "--options 5", ending)
}

test "the whole of the line after a loop is read as inside it" with scenarios {
  ending = """
    ① 22 3
    ② 20 1
    ③ 12 1
    ④ 2 1
    ⑤ 6 1

    Key: ③

    Explanations
    ① [next_line_in_loop] Reads the line after a loop as inside it. It runs afterwards.
    ② [inclusive_range] Thinks range() includes its stop value. It stops just before it.
    ③ Correct. This is what the program prints.
    ④ [loop_runs_once] Thinks a loop's body runs only once. It repeats.
    ⑤ [plus_equals_replaces] Thinks x += y replaces x with y. It adds y to x.
    """

  source = "s = 0; n = 0\nfor i in range(1, 4):\n    s += i\nn += 1; s *= 2\nprint(s, n)"
  expect_sheet(source, "--options 5", ending)
}

test "a textbook branch gives six options" with scenarios {
  source = """
    t = 0
    for s in [70, 85, 40]:
        if s >= 70 and s != 85:
            t = t + s
        else:
            t = t + 1
    print(t)
    """

  ending = """
    ① 70
      71
      72
    ② 195
    ③ 3
    ④ 70
    ⑤ 72
    ⑥ 73

    Key: ⑤

    Explanations
    ① [next_line_in_loop] Reads the line after a loop as inside it. It runs afterwards.
    ② [and_or_swapped] Reads 'and' as 'or', and 'or' as 'and'. Only 'and' needs both.
    ③ [equal_left_out] Thinks <= and >= are false of equal values. They're true.
      [for_gives_positions] Thinks for x in a gives positions. It gives the items.
    ④ [loop_runs_once] Thinks a loop's body runs only once. It repeats.
    ⑤ Correct. This is what the program prints.
    ⑥ [else_always_runs] Thinks else always runs. It runs only if no test was true.
    """

  expect_sheet(source, "--options 6", ending)
}

test "a textbook recursion offers its base case" with scenarios {
  source = """
    def f(n):
        if n >= 2:
            return n + f(n - 1)
        return 5
    print(f(4), f(2))
    """

  ending = """
    ① 5 5
    ② 12 5
    ③ 14 7

    Key: ③

    Explanations
    ① [base_case_ends_all] Thinks the base case ends every call. Each caller goes on.
    ② [equal_left_out] Thinks <= and >= are false of equal values. They're true.
    ③ Correct. This is what the program prints.
    """

  expect_sheet(source, "--options 3", ending)
}

test "a pair fills the place that single misunderstandings leave" with scenarios {
  source = """
    a = [1, 2, 3]
    b = a
    b.append(4)
    print(a[1:3], len(a))
    """

  ending = """
    ① [2, 3] 4
    ② [2, 3, 4] 4
    ③ [1, 2, 3] 4
    ④ [2, 3] 3
    ⑤ [1, 2] 4

    Key: ①

    Explanations
    ① Correct. This is what the program prints.
    ② [inclusive_slice] Thinks a[i:j] includes a[j]. A slice stops just before it.
    ③ [index_from_one + inclusive_slice] Thinks a[1] is the first item. Positions start at 0. Thinks a[i:j] includes a[j]. A slice stops just before it.
    ④ [assignment_copies] Thinks b = a copies a list or dict. Both names share one object.
    ⑤ [index_from_one] Thinks a[1] is the first item. Positions start at 0.
    """

  expect_sheet(source, "--options 5 --pairs", ending)
}

test "a shared single answer is used before any pair's" with scenarios {
  source = """
    total = 0
    for i in range(3):
        total += i * 2
    print(total)
    """

  ending = """
    ① 6
    ② 12
    ③ 4
    ④ 2
    ⑤ 0
    ⑥ 0
      2
      6
      12
    ⑦ 0
      2
      6

    Key: ①

    Explanations
    ① Correct. This is what the program prints.
    ② [inclusive_range] Thinks range() includes its stop value. It stops just before it.
      [range_from_one] Thinks range(n) counts from 1 to n. It counts from 0 to n - 1.
    ③ [plus_equals_replaces] Thinks x += y replaces x with y. It adds y to x.
    ④ [range_from_one + loop_runs_once] Thinks range(n) counts from 1 to n. It counts from 0 to n - 1. Thinks a loop's body runs only once. It repeats.
    ⑤ [loop_runs_once] Thinks a loop's body runs only once. It repeats.
    ⑥ [inclusive_range + next_line_in_loop] Thinks range() includes its stop value. It stops just before it. Reads the line after a loop as inside it. It runs afterwards.
    ⑦ [next_line_in_loop] Reads the line after a loop as inside it. It runs afterwards.
    """

  expect_sheet(source, "--options 7 --pairs", ending)
}

test "a misunderstanding that only gives an error is still paired" with scenarios {
  source = """
    a = [4, 7, 9]
    t = 0
    for i in range(3):
        t = t + a[i] * i
    print(t)
    """

  ending = """
    ① 25
    ② 32
    ③ 45
    ④ 0
      7
      25
    ⑤ 0

    Key: ①

    Explanations
    ① Correct. This is what the program prints.
    ② [left_to_right] Works out arithmetic from left to right, ignoring precedence.
    ③ [range_from_one + index_from_one] Thinks range(n) counts from 1 to n. It counts from 0 to n - 1. Thinks a[1] is the first item. Positions start at 0.
    ④ [next_line_in_loop] Reads the line after a loop as inside it. It runs afterwards.
    ⑤ [loop_runs_once] Thinks a loop's body runs only once. It repeats.
    """

  expect_sheet(source, "--options 5 --pairs", ending)
}

test "a pair is explained in Korean too" with scenarios {
  ending = """
    ① 3.5 3
    ② 3.5 3.5
    ③ 3 3.5
    ④ 3 3

    정답: ①

    해설
    ① 정답. 프로그램의 실제 실행 결과이다.
    ② [double_slash_keeps_fraction] //를 /로 보아 7 // 2를 3.5, 6 // 2를 3.0으로 본다. 실제로는 둘 다 3이다.
    ③ [slash_drops_fraction + double_slash_keeps_fraction] 7 / 2를 3으로 본다. 실제로는 /의 결과가 실수이므로 3.5이다. //를 /로 보아 7 // 2를 3.5, 6 // 2를 3.0으로 본다. 실제로는 둘 다 3이다.
    ④ [slash_drops_fraction] 7 / 2를 3으로 본다. 실제로는 /의 결과가 실수이므로 3.5이다.
    """

  expect_sheet("print(7 / 2, 7 // 2)", "--pairs --options 4 --language ko", ending, korean_heading)
}

test "a rejection counts and lists the pairs' answers" with scenarios {
  reason = """
    it needs 5 distinct wrong answers, and has 4
      double_slash_keeps_fraction: prints -3.5 2
      division_toward_zero: prints -3 -1
      percent_is_quotient: prints -4 -3
      double_slash_keeps_fraction + percent_is_quotient: prints -3.5 -3
      No other misunderstanding changes the output.
    """

  with_tool(() => {
    expect run_command("- --pairs --options 6", input: "print(-7 // 2, -7 % 3)\n")
      == rejected(reason)
  })
}

test "a pair's answer can't turn on what's invisible, or spoil an accepted question"
    with scenarios {
  source = "a, b = 1 < 1, 2 ** 3 == 6\nprint(a, b, a * b * len('\u{200b}'))"
  with_tool(() => {
    accepted = run_command("- --options 3", input: source)
    expect accepted.exit_code == 0
      and run_command("- --options 3 --pairs", input: source) == accepted
    expect run_command("- --options 4 --pairs", input: source)
      == rejected("the program depends on white space or characters that can't be seen on paper")
  })
}

test "with --one-line, a loop's lines are joined into one option" with scenarios {
  source = """
    i = 0
    s = 0
    while s <= 10:
        i += 1
        s += i
    print(i, s)
    """

  ending = """
    ① 1 1
    ② 5 15
    ③ 6 21
    ④ 1 1 2 3 3 6 4 10 5 15
    ⑤ 4 10

    Key: ②

    Explanations
    ① [loop_runs_once] Thinks a loop's body runs only once. It repeats.
    ② Correct. This is what the program prints.
    ③ [while_one_more_pass] Thinks while makes one more pass after a false test. It stops.
    ④ [next_line_in_loop] Reads the line after a loop as inside it. It runs afterwards.
    ⑤ [equal_left_out] Thinks <= and >= are false of equal values. They're true.
    """

  expect_sheet(source, "--one-line", ending, one_line_heading)
}

test "with --one-line, the right option is trimmed and joined too" with scenarios {
  source = """
    for i in range(3):
        print(' ' * (2 - i) + '*' * (2 * i + 1))
    """

  ending = """
    ① * *** ***** *******
    ② *** ***** *******
    ③ * *** *****
    ④ *
    ⑤ * * * * *****

    Key: ③

    Explanations
    ① [inclusive_range] Thinks range() includes its stop value. It stops just before it.
    ② [range_from_one] Thinks range(n) counts from 1 to n. It counts from 0 to n - 1.
    ③ Correct. This is what the program prints.
    ④ [loop_runs_once] Thinks a loop's body runs only once. It repeats.
    ⑤ [left_to_right] Works out arithmetic from left to right, ignoring precedence.
    """

  expect_sheet(source, "--one-line", ending, one_line_heading)
}

test "with --one-line, a pair's option is on one line, and two causes still take two lines"
    with scenarios {
  source = """
    a, b = 48, 18
    while b != 0:
        a, b = b, a % b
    print(a)
    """

  ending = """
    ① 18 2 9
    ② 6
    ③ 18
    ④ 18 12 6
    ⑤ 9

    Key: ②

    Explanations
    ① [percent_is_quotient + next_line_in_loop] Thinks % gives the quotient. It gives the remainder. Reads the line after a loop as inside it. It runs afterwards.
    ② Correct. This is what the program prints.
    ③ [swap_in_sequence] Thinks a, b = b, a assigns in turn. It reads both values first.
      [loop_runs_once] Thinks a loop's body runs only once. It repeats.
    ④ [next_line_in_loop] Reads the line after a loop as inside it. It runs afterwards.
    ⑤ [percent_is_quotient] Thinks % gives the quotient. It gives the remainder.
    """

  expect_sheet(source, "--one-line --pairs", ending, one_line_heading)
}

test "with --one-line, the note is in Korean too" with scenarios {
  source = """
    scores = [70, 85, 60, 90, 55]
    count = 0
    for s in scores:
        if s >= 70:
            count += 1
    print(count)
    """

  ending = """
    ① 3
    ② 0
    ③ 1 2 2 3 3
    ④ 2
    ⑤ 1

    정답: ①

    해설
    ① 정답. 프로그램의 실제 실행 결과이다.
    ② [for_gives_positions] for x in a의 x를 인덱스로 본다. 실제로는 원소이다.
    ③ [next_line_in_loop] 반복문 다음 줄이 반복문 안에 있다고 본다. 실제로는 끝난 뒤에 실행된다.
    ④ [equal_left_out] 두 값이 같을 때 <=와 >=가 거짓이라고 본다. 실제로는 참이다.
    ⑤ [plus_equals_replaces] x += y가 x를 y로 바꾼다고 본다. 실제로는 x에 y를 더한다.
      [loop_runs_once] 반복문의 본문이 한 번만 실행된다고 본다. 실제로는 반복된다.
    """

  heading = "다음 프로그램의 실행 결과로 옳은 것은? (단, 줄 바꿈은 공백으로 나타낸다.)"
  expect_sheet(source, "--one-line --language ko --seed 3", ending, heading)
}

test "with --one-line, the note is there even if no option had a line break" with scenarios {
  source = """
    a = 7
    b = 2
    print(a / b, a // b, a % b, a ** b)
    """

  ending = """
    ① 3.5 3 1 49
    ② 3.5 3 1 14
    ③ 3 3 1 49
    ④ 3.5 3.5 1 49
    ⑤ 3.5 3 3 49

    Key: ①

    Explanations
    ① Correct. This is what the program prints.
    ② [power_is_product] Thinks 2 ** 3 is 2 * 3. It's 2 * 2 * 2.
    ③ [slash_drops_fraction] Thinks 7 / 2 is 3. It's 3.5, as / always gives a float.
    ④ [double_slash_keeps_fraction] Reads // as /, so 7 // 2 is 3.5 and 6 // 2 is 3.0. Both are 3.
    ⑤ [percent_is_quotient] Thinks % gives the quotient. It gives the remainder.
    """

  expect_sheet(source, "--one-line", ending, one_line_heading)
}

test "with --one-line, blank lines are left out, and spaces within a line stay" with scenarios {
  source = """
    print('  total:  ', 7 // 2)
    print()
    print('\\t', 2 ** 3, '  ')
    """

  ending = """
    ① total:   3.5 8
    ② total:   3 6
    ③ total:   3 8

    Key: ③

    Explanations
    ① [double_slash_keeps_fraction] Reads // as /, so 7 // 2 is 3.5 and 6 // 2 is 3.0. Both are 3.
    ② [power_is_product] Thinks 2 ** 3 is 2 * 3. It's 2 * 2 * 2.
    ③ Correct. This is what the program prints.
    """

  expect_sheet(source, "--one-line --options 3", ending, one_line_heading)
}

test "with --one-line, an option of twenty lines takes one" with scenarios {
  source = """
    c = 0
    for i in range(1, 21):
        if i % 2 == 0 and i % 3 == 0 or i == 5:
            c += 1
    print(c)
    """

  ending = """
    ① 1
    ② 0
    ③ 0 0 0 0 1 2 2 2 2 2 2 3 3 3 3 3 3 4 4 4
    ④ 2
    ⑤ 4

    Key: ⑤

    Explanations
    ① [plus_equals_replaces] Thinks x += y replaces x with y. It adds y to x.
    ② [and_or_swapped] Reads 'and' as 'or', and 'or' as 'and'. Only 'and' needs both.
      [loop_runs_once] Thinks a loop's body runs only once. It repeats.
    ③ [next_line_in_loop] Reads the line after a loop as inside it. It runs afterwards.
    ④ [percent_is_quotient] Thinks % gives the quotient. It gives the remainder.
    ⑤ Correct. This is what the program prints.
    """

  expect_sheet(source, "--one-line", ending, one_line_heading)
}

test "with --one-line, a rejection still shows line breaks" with scenarios {
  source = """
    a = [3, 9, 4, 9, 1]
    best = 0
    for i in range(1, len(a)):
        if a[i] > a[best]:
            best = i
    print(best, a[best])
    """

  with_tool(() => {
    rejection = run_command("- --one-line", input: source)
    expect rejection.exit_code == 1 and rejection.stderr.contains("prints 1 9 ⏎ 1 9 ⏎ 1 9 ⏎ 1 9\n")
    expect rejection == run_command("-", input: source)
    expect run_command("- --one-line --steps 2", input: source)
      == rejected("the program doesn't finish within 2 steps")
  })
}

test "an answer that's the key once it's joined is no wrong answer" with scenarios {
  source = `print(1, 2, sep='\n' if 1 < 1 else ' ')`
  reason = """
    it needs 1 distinct wrong answer, and has 0
      strict_includes_equal: prints what looks like the right answer
      No other misunderstanding changes the output.
    """

  with_tool(() => {
    expect run_command("- --options 2", input: source).exit_code == 0
    expect run_command("- --options 2 --one-line", input: source) == rejected(reason)
  })
}

test "answers that are the same once they're joined share an option, and a pair fills the gap"
    with scenarios {
  source = """
    a, b = 2 ** 3 == 6, 1 < 1
    print(a + b, 5, sep='\\n' if a else ' ')
    """

  ending = """
    ① 2 5
    ② 0 5
    ③ 1 5

    Key: ②

    Explanations
    ① [power_is_product + strict_includes_equal] Thinks 2 ** 3 is 2 * 3. It's 2 * 2 * 2. Thinks < and > are true of equal values. Only <= and >= are.
    ② Correct. This is what the program prints.
    ③ [power_is_product] Thinks 2 ** 3 is 2 * 3. It's 2 * 2 * 2.
      [strict_includes_equal] Thinks < and > are true of equal values. Only <= and >= are.
    """

  expect_sheet(source, "--one-line --options 3 --pairs", ending, one_line_heading)
}

test "the limit on length counts an output before it's joined" with scenarios {
  with_tool(() => {
    long_wrong =
      run_command("- --options 2 --one-line", input: `print('\n' * 80 + 'b' if 1 < 1 else 'a')`)
    expect long_wrong.exit_code == 1
    expect long_wrong.stderr.contains("strict_includes_equal: prints an answer too long")

    long_key = `print('b' * 100 if 1 < 1 else '\n' * 19 + 'a')`
    expect run_command("- --options 2 --one-line", input: long_key).stdout
      .contains(" {"b".repeat(100)}\n")
  })
}
