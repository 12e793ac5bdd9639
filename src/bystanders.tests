// Code that all the students read rightly, though a rewrite has to handle it. If one of them prints
// something else, that option would be published with a false explanation.
import ./misunderstandings { Misunderstanding }
import ./running { expect_no_difference }

fn expect_all_agree(lines: [Text], except: [Misunderstanding] = []) {
  student = each(Misunderstanding.all.filter(other => not except.has(other)))
  expect_no_difference(student, lines.join("\n"))
}

// These two rightly change nearly any loop.
const loop_changers: List<Misunderstanding> = [:loop_runs_once, :next_line_in_loop]

// Each has the same value under every misunderstanding.
const constants: List<Text> = [
  "'a' + 'b'",
  "'ab' * 2",
  "500 + 500",
  "10 * 100 - 1",
  "-(250 * 4)",
  "5.0 / 2",
  "2000.0 // 2",
  "300300 % 1000",
  "2.0 ** 2",
  "(1, 1000)[-1]",
]

test "equal constants stay one object" {
  expect_all_agree(constants.map(constant => "a = {constant}\nb = {constant}\nprint(a is b)"))
}

test "a set of constants keeps its order" {
  sets = constants[2..].map(constant => "\{10, 20, 30, 40, {constant}}")
  expect_all_agree(sets.map(set => "print({set})\nfor x in {set}: print(x)"), except: loop_changers)
}

test "a postponed type hint keeps its text" {
  hints = ["list[int]", "range(1 + 2 * 3 // 4 < 5)", "sorted(s.upper()[1:2])"]
  uses = hints.map(hint => {
    "x: {hint} = 0\ndef f(a: {hint}) -> {hint}: pass\nprint(__annotations__, f.__annotations__)"
  })

  expect_all_agree(["from __future__ import annotations"] + uses)
}

// VALUE is handed on to `x` in each way that some student takes for a copy.
const handovers: List<Text> = [
  "a = VALUE\nx = a\nUSE",
  "a = x = VALUE\nUSE",
  "def f(x): USE\na = VALUE\nf(a)",
  "def f(x=VALUE): USE\nf()",
  "for x in iter([VALUE][:]): USE\nelse: pass",
  "match [VALUE] * 2:\n  case x, a: USE\nfor x in iter([a]): USE\nelse: pass",
]

fn handed_on(values: [Text], use: Str) -> List<Text> {
  handovers.flat_map(code => values.map(value => code.replace("VALUE", value).replace("USE", use)))
}

test "a set that's handed on keeps its order" {
  sets = List.filled_by(9, size => "set(b'{"(2<FPZdnx".first_bytes(size)}')")
  expect_all_agree(handed_on(sets + [`{10, 20, 30, 40, 50}`], "print(*x)"))
}

test "an object that's handed on is freed at the same time" {
  mortal = "class A:\n  def __del__(self): print('freed')"
  uses = handed_on(["A()", "[A()]", "dict(key=A())"], "print('used')")
  expect_all_agree([mortal] + uses.map(use => "{use}\na = x = f = None\nprint('dropped')"))
}

test "a function's defaults can be looked at" {
  expect_all_agree([
    "def f(a=[1], b=2, *, c=(3,)): pass\ndef g(): pass",
    "print(f.__defaults__, f.__kwdefaults__, g.__defaults__, g.__kwdefaults__)",
  ])
}

test "a container that's handed on keeps its shape, even if it contains itself" {
  wraps = ["it", "[it]", "(it, 1)", "dict(parent=it)", "[it, it]"]
  values = wraps.flat_map(wrap => {
    ["[1, 2], -1", "dict(), 'next'"].map(start => {
      "[it for it, key in [({start})] if not it.__setitem__(key, {wrap})].pop()"
    })
  })

  expect_all_agree(handed_on(values, "print(x)"))
}

test "what a slice or * gives is left as it is, if it has no container inside" {
  expect_all_agree([
    "t, a = (1, 2), [1, 2]",
    "class A:\n  def __getitem__(self, at): return a\n  def __mul__(self, count): return a",
    "import copy\nprint(t[:] is t, t * 1 is t, copy.copy(t) is t, A()[:] is a, A() * 2 is a)",
  ])
}

test "a call with the wrong arguments has Python's own message" {
  functions = [
    "sorted", "enumerate", "range", "list", "dict", "a.copy", "a.index", "a.insert", "a.pop",
    "s.find", "s.strip",
  ]
  calls = functions.flat_map(function => {
    ["", "None", "a, a, a, a", "wrong=1", "a, wrong=1"].map(arguments => {
      "a, s = [1], 's'\ntry: {function}({arguments})\nexcept Exception as error: print(repr(error))"
    })
  })

  expect_all_agree(calls)
}

test "no rewrite calls a class's own methods more often" {
  (method, test) = each(
    ("def __len__(self)", "a"),
    ("def __bool__(self)", "a"),
    ("def __contains__(self, item)", "0 in a"),
    ("def __getitem__(self, at)", "a[1]"),
    ("def __gt__(self, other)", "a > 0"),
    ("@property\n  def left(self)", "a.left"),
  )

  expect_all_agree(
    [
      "class A:\n  n = 2\n  {method}:\n    self.calls.append(1)\n    return bool(self.n)",
      "a = A()\na.calls = []\nwhile {test}: a.n -= 1\nprint(a.calls)",
    ],
    except: loop_changers,
  )
}

test "comparing two objects prints no more than it did" {
  expect_all_agree([
    "class A:\n  def __lt__(a, b): return bool(print('<'))",
    "  def __eq__(a, b): return bool(print('=='))",
    "print(A() < A(), A() > A(), [A()] < [A()])",
  ])
}

test "looking at a loop's test uses up and adds nothing" {
  tests = [
    "1 in items", "2 not in items", "sum(items)", "[*items]", "[x for x in items]", "counts[key]",
  ]
  loops = tests.map(test => {
    "items, counts, key = iter([1, 0, 1]), collections.defaultdict(int, a=1), 'a'\n"
      + "while {test}:\n  key = 'b'\n  print(*counts)\n  break"
  })

  expect_all_agree(["import collections"] + loops, except: [:break_skips_one, :next_line_in_loop])
}

test "a program's own words aren't taken for a rewrite's" {
  expect_all_agree([`print("there's no position 0 in range(1, 4)")`])
}
