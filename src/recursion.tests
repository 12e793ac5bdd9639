// Tries each way for a function to call itself, under base_case_ends_all.
import ./misunderstandings { Misunderstanding }
import ./running { expect_no_difference, misread }

const student = Misunderstanding.base_case_ends_all

// Each of these makes an `f` whose base case gives 5.
const recursive_functions: List<Text> = [
  "def f(n): return n + f(n - 1) if n else 5",
  "def f(n): return f(n - 1) + f(print('second')) if n else 5",
  "f = lambda n: n + f(n - 1) if n else 5",
  "class A:\n  def f(self, n): return n + A().f(n - 1) if n else 5\nf = A().f",
  "def f(n):\n  def g(n): return n + g(n - 1) if n else 4\n  return g(n) + 1",
  "def f(n): return n + g(n) if n else 5\ndef g(n): return print(f(n - 1))",
  "def f(n): return n + sum(f(m) for m in [n - 1, None]) if n else 5",
  "def f(n): return n + max(map(lambda m: 2 * f(m), [n - 1])) if n else 5",
  "def passed(g): return lambda n: g(n)\n@passed\ndef f(n): return n + f(n - 1) if n else 5",
]

test "the base case gives the outermost call its value, each time" {
  expect misread(student, "{each(recursive_functions)}\nprint(f(3), f(0), f(2) + 1)") == "5 5 6\n"
}

test "a recursion may go as deep as it did" {
  expect misread(student, "{each(recursive_functions[..3])}\nprint(f(900))") == "5\n"
}

test "a call that falls off its end has finished" {
  expect misread(student, "def f(n):\n  if n: f(n - 1)\n  print(n)\nprint(f(2))") == "0\nNone\n"
}

test "the calls end as if by return, whatever stands around them" {
  (code, output) = each(
    ("try: f(0)\n  except: print('caught')\n  else: print('else')", "5"),
    ("try: f(0)\n  except* BaseException: print('caught')", "5"),
    ("try: 1 / 0\n  except: f(0)", "5"),
    ("try: f(0)\n  finally: print('finally')", "finally\n5"),
    ("with A(): f(0)", "None\n5"),
  )

  manager = "class A:\n  def __enter__(a): pass\n  def __exit__(a, kind, *_): return [print(kind)]"
  source = "{manager}\ndef f(n):\n  if not n: return 5\n  {code}\n  return 9\nprint(f(1))"
  expect misread(student, source) == "{output}\n"
}

test "anything else is left as it is" {
  source = each(
    "def f(n): return n + 1\ndef g(n): return f(f(n)) + f(n)\nprint(g(1))",
    "def f(n):\n  if n: yield from f(n - 1)\n  yield n\nprint(*f(2))",
    "f = lambda n: [n and (yield from f(n - 1)), (yield n)]\nprint(*f(2))",
    "def more(g):\n  def f(): return g() + 1\n  return f\nprint(more(more(int))())",
    "more = lambda g: lambda: g() + 1\nprint(more(more(int))())",
    "def f(n):\n  assert n\n  try: f(0)\n  except AssertionError: return n\nprint(f(1))",
    "class A:\n  def __del__(a): print('freed')\ndef f(a):\n  del a\n  print('end')\nf(A())",
    "def f(): f()\ng = lambda: g()\nfor h in f, g, f:\n  try: h()\n  except RecursionError: print(1)",
  )

  expect_no_difference(student, source)
}

test "ending the calls takes no steps" {
  source = "def f(n): return f(n - 1) + 1 if n else 5\nprint(f(2))"
  expect misread(student, source, steps: 5) == "5\n"
}
