// Under default_is_fresh, leaving an argument out is like passing its default's expression, as it
// reads where the function is defined. These tests try each kind of function in each kind of place.
import ./misunderstandings { Misunderstanding }
import ./running { ending_of, expect_no_difference, misread }

const student = Misunderstanding.default_is_fresh

// `definition` makes an `f` whose `x` has a default, and `reading` gets x from a call's result.
// A function's own `n` isn't the one that its default means.
table Function | definition: Str                         | reading: Str {
  plain        | "def f(x=DEFAULT): return x"            | "got"
  by_keyword   | "def f(*rest, x=DEFAULT): return x"     | "got"
  by_position  | "def f(x=DEFAULT, /, **more): return x" | "got"
  shadowing    | "def f(n=0, x=DEFAULT): return x"       | "got"
  anonymous    | "f = lambda x=DEFAULT, n=0: x"          | "got"
  generator    | "def f(x=DEFAULT): yield x"             | "next(got)"
  yielding     | "f = lambda *, x=DEFAULT: (yield x)"    | "next(got)"
  coroutine    | "async def f(x=DEFAULT): return x"      | "result(got)"
}

const setup = """
  import dataclasses, enum, typing
  def result(coroutine):
    try: coroutine.send(None)
    except StopIteration as stop: return stop.value
  """

// In each of these, `n` is 1 at the definition, 2 at the call, and 3 by the time x is read.
const places: List<Text> = [
  "n = 1\nDEFINE\nn = 2\ngot = f()\nn = 3",
  "n = 1\nDEFINE\nn = 2\ndef caller(n): return f()\ngot = caller(9)\nn = 3",
  "n = 9\ndef outer(n):\n  DEFINE\n  n = 2\n  got = f()\n  n = 3\n  return got\ngot = outer(1)",
  "n = 1\nclass A:\n  DEFINE\nn = 2\ngot = A.f()\nn = 3",
  "n = 1\nclass A:\n  DEFINE\n  def n(self): pass\nn = 2\ngot = A.f()\nn = 3",
  "n = 9\nclass A:\n  n = 1\n  DEFINE\nA.n = 2\ngot = A.f()\nA.n = 3",
  "class A:\n  n = 1\n  DEFINE\n  n = 2\n  got = f()\n  n = 3\ngot = A.got",
  "class A:\n  n = 1\n  DEFINE\n  n = 2\nclass B(A): n = 9\ngot = B.f()",
  "def make():\n  class A:\n    n = 1\n    DEFINE\n  return A\n"
    + "A, B = make(), make()\nA.n = 2\ngot = A.f()",
]

test "a default's names mean what they do at the definition, with their values at the call" {
  set_time_limit(120s)
  function = each(Function.all)
  defaults = ["n", "n * 1", "[each for each in [n]][0]", "(lambda y=n: y)()"]
  cases = defaults.map(default => function.definition.replace("DEFAULT", default))
  place = each(places)
  source = cases.map(case => "{place.replace("DEFINE", case)}\nprint({function.reading})")
  expect misread(student, "{setup}\n{source.join("\n")}") == "2\n2\n2\n2\n"
}

test "a default is worked out once in each call that leaves it out, and at no other time" {
  function = each(Function.all)
  start = "{setup}\n{function.definition.replace("DEFAULT", "print('made')")}\nprint('defined')"
  passing = if function is :by_position { "f(1)" } else { "f(x=1)" }
  calls = ["f()", passing, "f()"].map(call => "got = {call}\nprint({function.reading})")
  expect misread(student, "{start}\n{calls.join("\n")}") == "defined\nmade\nNone\n1\nmade\nNone\n"
}

test "a call with the wrong arguments has Python's own message" {
  start = each(Function.all).definition.replace("DEFAULT", "[]")
  source = "{start}\ntry: f(1, 2, 3, y=4)\nexcept TypeError as e: print(e)\nprint(f.__defaults__)"
  expect_no_difference(student, source)
}

test "a default is the very object that its name has" {
  expect misread(student, "a = []\ndef f(x=a): x.append(1)\nf(), f()\nprint(a)") == "[1, 1]\n"
}

test "lambdas that are made in a loop all see its last value" {
  expect misread(student, "print([f() for f in [lambda i=i: i for i in (1, 2)]])") == "[2, 2]\n"
}

test "a class's variable has the value that was written, whatever a library makes of it" {
  (start, name) = each(
    ("class A(enum.Enum):\n  n = 1", "n"),
    ("class A(typing.NamedTuple):\n  n: int = 1", "n"),
    ("@dataclasses.dataclass(slots=True)\nclass A:\n  n: int = 1", "n"),
    ("class A:\n  __n = 1", "__n"),
  )

  expect misread(student, "{setup}\n{start}\n  def f(x={name}): return x\nprint(A.f())") == "1\n"
}

test "code inside a method's default can't see the class's variables" {
  default = each("lambda: n", "lambda: [n for _ in 'a'][0]")
  source = "n = 1\nclass A:\n  n = 9\n  def f(x={default}): return x\nprint(A.f()())"
  expect misread(student, source) == "1\n"
}

test "a method's default keeps no other variable of its class alive" {
  mortal = "class M:\n  def __del__(self): print('freed')"
  source = "{mortal}\nclass A:\n  m, n = M(), 1\n  def f(x=n): pass\nA.m = None\nprint('end')"
  expect misread(student, source) == "freed\nend\n"
}

test "working out a default takes no steps" {
  source = "n = 1\nclass A:\n  def f(x=n): print(x)\nA.f()"
  expect misread(student, source, steps: 5) == "1\n"
}

test "a default that only makes sense at the definition gives no answer" {
  source = "def g():\n  def f(x=({each("n := 1", "yield")})): pass\nprint(1)"
  expect ending_of(source, :single(student)) is :faulted(_)
}
