// Some variants never end, and use all of these. They're enough to recurse until the stack is full.
const trial_steps = 10_000

pub fn trials_of(source: Str, steps: StepLimit = trial_steps) -> Trials {
  run(read_program(source), steps, :as_printed)
}

test "each misunderstanding that changes the output gives a mistake or a dead end" {
  trials = trials_of("print('abc'[0:2])")
  expect trials.correct.text == "ab\n"
  expect trials.mistakes == [Mistake { cause: :single(:inclusive_slice), answer: Answer("abc\n") }]
  expect trials.dead_ends.map(end => "{end.misunderstanding.name} {end.problem.phrase()}")
    == ["index_from_one raises IndexError: there's no position 0 (line 1)"]
}

test "a variant that never ends doesn't stop the others" {
  trials = trials_of("while 2 in range(0, 2): pass\nprint('abc'[1])", steps: 1000)
  expect trials.dead_ends == [
    DeadEnd { misunderstanding: :inclusive_range, problem: :out_of_steps(1000) },
    DeadEnd { misunderstanding: :next_line_in_loop, problem: :unshowable(:blank) },
  ]
  expect trials.mistakes.map(mistake => mistake.answer.text) == ["a\n"]
}

test "a program with no single output has no answer" {
  expect trials_of(each(`print({'가', '나', '다'})`, "print(hash('a'))")) fails :unsteady
  expect trials_of("print(*set('abc'))") fails :relies_on_set_order(_)
}

test "a variant that calls id gives no answer" {
  trials = trials_of("print(id(1) == id(1) if 1 < 1 else 0)")
  expect trials.mistakes == []
  expect trials.dead_ends.map(end => "{end.misunderstanding.name} {end.problem.phrase()}")
    == ["strict_includes_equal calls id(), so its output doesn't follow from its text (line 1)"]
}

test "a program that catches our own limits has no answer" {
  counting = "def f(n):\n  try: return f(n + 1)\n  except RecursionError: return n\nprint(f(1))"
  expect trials_of(counting) fails :unsteady
  expect trials_of("try: print(len([0] * 10 ** 8))\nexcept: print('error')") fails :faulted(_)
}

// Each of these carries on after whatever RISKY raises.
const catchers: List<Text> = [
  "try: RISKY\nexcept Exception: pass",
  "try: RISKY\nexcept: 'ignored'",
  "try: RISKY\nexcept* Exception: pass",
  "for _ in 'a':\n  try: RISKY\n  finally: break",
  "class A:\n  def __enter__(self): pass\n  def __exit__(self, *error): return 1\nwith A(): RISKY",
]

test "no way of catching an error lets the depth of the stack into an answer" {
  catcher = each(catchers).replace("RISKY", "f()")
  source = "n = 0\ndef f():\n  global n\n  n += 1\n  f()\n{catcher}"
  expect trials_of("{source}\nprint({each("n", "n % 2", "n > 995")})") fails :unsteady
}

test "no way of catching an error gets past the memory limit" {
  catcher = each(catchers).replace("RISKY", "print(len([0] * 10 ** 8))")
  source = "{catcher}\nprint(1)"
  expect trials_of(source) fails :faulted(Fault { message: "raises MemoryError", .. })
}

test "a program may catch a recursion that never ends" {
  source = "def f(): f()\ntry: f()\nexcept RecursionError: print('too deep')"
  expect trials_of(source).correct.text == "too deep\n"
}

test "a set is fine if its order doesn't show" {
  expect trials_of("print(*sorted(set('aba')))").correct.text == "a b\n"
}

test "a program that can't be put on paper has no answer" {
  expect trials_of(each("", "print(' ')")) fails :unshowable(:blank)
  expect trials_of(`print('1\r2')`) fails :unshowable(:control_characters)
  expect trials_of("print(1)  # \u{202e}") fails :faulted(_)
}

test "a run that's late or broken has no answer" {
  Python.run.answer_next(:timed_out)
  expect trials_of("print(1)") fails :out_of_time
  Python.run.answer_next(:malformed)
  expect trials_of("print(1)") fails :crashed
}

// The program prints `right`, or `wrong` under strict_includes_equal. Both are Python expressions.
fn is_usable(right: Str, wrong: Str) -> Bool {
  trials = trials_of("print({wrong} if 1 < 1 else {right})")
  if trials.mistakes.size == 1 { return true }
  expect trials.dead_ends
    == [DeadEnd { misunderstanding: :strict_includes_equal, problem: :too_long }]
  false
}

test "a wrong answer is unusable just when it's over both limits" {
  expect is_usable("1", "'가' * 80") and not is_usable("1", "'가' * 81")
  expect is_usable("'가' * 17", "'x' * 85") and not is_usable("'가' * 17", "'x' * 86")
  expect is_usable("1", "('x' * 80).ljust(89)") and not is_usable("'a'.ljust(99)", "'x' * 81")
  expect is_usable("'x' * 30000", "1")
}

test "an answer that's too long adds no cause to one that looks like it" {
  trials = trials_of("print(' ' * 80 + 'b' if 1 < 1 else 'b' if 2 ** 3 == 6 else 'a')")
  expect trials.mistakes.map(mistake => mistake.cause) == [:single(:power_is_product)]
}

test "a variable with an invisible name can't be put on paper" {
  program = read_program("\u{3164} = 1\nprint(\u{3164})")
  tried = trials_of(program.source)
  expect check_on_paper(program, tried.correct, tried.mistakes, trial_steps) fails :illegible
}

test "no wrong answer has words that a rewrite made up" {
  source = each(
    "try: print('ab'[0])\nexcept IndexError as error: print(error)",
    "try: sorted([1], True)\nexcept TypeError as error: print(error)",
    "print(range(3))",
  )

  expect trials_of(source).mistakes == []
}

fn pair_answers_of(source: Str, steps: StepLimit = trial_steps) -> List<Text> {
  mistakes = run_pairs(read_program(source), trials_of(source, steps), steps)
  mistakes.map(mistake => "{mistake.cause.names()}: {mistake.answer.text.trim_end()}")
}

// `n` is 1 under power_is_product, 2 under strict_includes_equal, and 3 under both.
const telling_start = "n = (2 ** 3 == 6) | ((1 < 1) << 1)\n"

test "a misunderstanding is paired whatever difference it makes, unless it runs out of memory" {
  (alone, is_paired) = each(
    ("raise Exception", true),
    ("[0 for _ in iter(int, 1)]", true),
    ("print(' ')", true),
    ("print('x' * 99)", true),
    ("pass", false),
    ("bytearray(1 << 40)", false),
    ("[print('x'.ljust(1 << 20)) for _ in bytes(300)]", false),
  )

  expect pair_answers_of("{telling_start}if n == 1: {alone}\nprint(n >> 1, n == 3)", steps: 1000)
    == if is_paired { ["power_is_product + strict_includes_equal: 1 True"] } else { [] }
}

test "a pair's answer has to meet the rules, and to be new" {
  together = each(
    "print(' 0')",
    "print('２')",
    "print('x' * 99)",
    "print(object())",
    "print(*set([5, 6]))",
    "print()",
    "raise Exception",
  )

  expect pair_answers_of("{telling_start}if n != 3: print(n)\nif n == 3: {together}") == []
}

test "only five pairs contradict each other" {
  dead_ends =
    Misunderstanding.all.map(misunderstanding => DeadEnd { misunderstanding, problem: :crashed })
  names = Trials { correct: Answer("1"), dead_ends }.pairs().map(pair => pair.names())
  left_out: List<Text> = [
    "break_skips_one + break_leaves_all_loops",
    "double_slash_keeps_fraction + division_toward_zero",
    "division_toward_zero + percent_is_quotient",
    "while_stops_at_once + while_one_more_pass",
    "while_one_more_pass + loop_runs_once",
  ]

  expect names.size == 35 * 34 / 2 - 5 and not left_out.any(name => names.has(name))
}
