// These tests run each rewrite in the real Python. The outputs were worked out by hand.
// What holds of all the rewrites comes first, and then each one's own tests, in the order of
// misunderstandings.stet.
import ./python { Fault }
import ./running { fault_of, misread, output_of }

test "every misunderstanding has a rewrite, which leaves unrelated code alone" {
  expect misread(each(Misunderstanding.all), "x = 1\nprint(x + 2)") == "3\n"
}

test "a rewrite's bookkeeping takes no steps" {
  source = "def f(n):\n  for i in [n]:\n    if n: print(n)\nf(1)"
  expect misread(each(Misunderstanding.all), source, steps: 5) == "1\n"
}

test "a rewrite's bookkeeping can't be seen, and keeps nothing alive" {
  source = """
    class A:
      n = 1
      def __del__(self): print('freed')
    def f():
      a, s = A(), 'S'
      a.n *= 1
      del a
      for _ in 'a':
        if s.upper() == '': pass
        elif s:
          for _ in 'a': break
      print(*locals())
    f()
    """

  expect misread(each(Misunderstanding.all), source) == "freed\ns _\n"
}

test "the + in a pattern isn't an operator" {
  source = "match 1 + 2j:\n  case 1 + 2j: print('1' + '2')"
  expect misread(:digits_are_numbers, source) == "3\n"
}

test "a constant that's read rightly is still one object" {
  expect misread(:digits_are_numbers, "a = 'ab'\nb = 'a' + 'b'\nprint(a is b)") == "True\n"
}

test "a type hint isn't a position" {
  source =
    "from __future__ import annotations\nclass A: x: list[int]\nprint(A.__annotations__['x'])"
  expect misread(:index_from_one, source) == "list[int]\n"
}

// A program may print the message of an error that it catches.
fn expect_same_error(student: Misunderstanding, code: Str) {
  source = "try: {code}\nexcept Exception as error: print(repr(error))"
  error = output_of(source)
  expect error.contains("Error(") and misread(student, source) == error
}

test "an operation that fails does so as it really would" {
  (student, code) = each(
    (Misunderstanding.slash_drops_fraction, "7 / 0"),
    (Misunderstanding.double_slash_keeps_fraction, "7 // 0"),
    (Misunderstanding.double_slash_keeps_fraction, "'a' // 2"),
    (Misunderstanding.percent_is_quotient, "7 % 0"),
    (Misunderstanding.power_is_product, "'a' ** 2"),
    (Misunderstanding.strict_includes_equal, "'a' < 1"),
    (Misunderstanding.index_from_one, "[1]['a']"),
    (Misunderstanding.index_from_one, "[1][0.0]"),
    (Misunderstanding.inclusive_slice, "[1][:'a']"),
  )

  expect_same_error(student, code)
}

test "a variant gives no answer if it shows what its rewrite made up" {
  (student, start, text) = each(
    (Misunderstanding.inclusive_range, "for x in [range(3)]:", "range(0, 4)"),
    (Misunderstanding.range_from_one, "for x in [range(3)]:", "range(1, 4)"),
    (
      Misunderstanding.index_from_one,
      "try: [1][0]\nexcept Exception as x:",
      "there's no position 0",
    ),
  )

  source = "{start} print({each("x", "[x]", `f'<{x}>'`)})"
  expect fault_of(source, :single(student)).message
    == "prints \"{text}\", which no student would write"
}

test "async code is misread as plain code is" {
  source = """
    x, a = 0, []
    async def letters(): yield 'a'
    async def f(passed, default=[]):
      x = 1
      for n in 'ab':
        async for _ in letters(): break
        print(n)
      passed.append(1), default.append(1)
      print(default)
    for _ in 'ab':
      try: f(a).send(None)
      except (StopIteration, AttributeError): print(x, a)
    """

  student = each(Misunderstanding.all)
  expect misread(student, source) == misread(student, source.replace("async ", ""))
}

test "inclusive_range" {
  student = Misunderstanding.inclusive_range
  expect misread(student, "print(*range(2), '/', *range(1, 3))") == "0 1 2 / 1 2 3\n"
  expect misread(student, "print(*range(0, 4, 2), '/', *range(0, 3, 2))") == "0 2 4 / 0 2\n"
  expect misread(student, "print(*range(2, 0, -1))") == "2 1 0\n"
  expect misread(student, "def range(n): return n\nprint(range(3))") == "3\n"
}

test "range_from_one" {
  student = Misunderstanding.range_from_one
  expect misread(student, "print(*range(3), '/', *range(0, 2), *range(*[5, 6]))")
    == "1 2 3 / 0 1 5\n"
}

test "index_from_one" {
  student = Misunderstanding.index_from_one
  expect misread(student, "s = 'abcde'\nprint(s[1], s[-1], s[2:4], s[::-1])") == "a e bc edcba\n"
  expect misread(student, "a = [1, 2, 3]\na[1] += 5\ndel a[2]\nprint(a)") == "[6, 3]\n"
  expect misread(student, `print({0: 'a', 1: 'b'}[1])`) == "b\n"
  expect fault_of("print('abc'[0])", :single(student)).message
    == "raises IndexError: there's no position 0"
}

test "index_from_one covers every position, and not just those in brackets" {
  student = Misunderstanding.index_from_one
  expect misread(student, "s = 'abc'\nprint(s.index('b'), s[s.find('b')], s.find('a', 2))")
    == "2 b -1\n"
  expect misread(student, "a = [5, 6, 7]\na.insert(1, 4)\nprint(a.pop(2), a.pop(), a)")
    == "5 7 [4, 6]\n"
  expect misread(student, "print(*enumerate('a'), *enumerate('a', 0))") == "(1, 'a') (0, 'a')\n"
  expect misread(student, `print({0: 'a'}.pop(0))`) == "a\n"
}

test "index_from_one leaves the arguments of a class's own method alone" {
  source = "class Bag(list):\n  def insert(self, item): print(item)\nBag().insert(5)"
  expect misread(:index_from_one, source) == "5\n"
}

test "index_from_one moves a position once, however a class passes it on" {
  wrapper = """
    def __init__(self, items): self.items = items
      def __len__(self): return len(self.items)
      def __getitem__(self, at): return self.items[at]
      def index(self, item): return self.items.index(item)
      def pop(self, at): return self.items.pop(at)
    """

  (base, body) = each(
    ("object", wrapper),
    ("abc.Sequence", wrapper),
    ("list", "pass"),
    ("UserList", "pass"),
    ("list", "def pop(self, at): return super().pop(at)"),
    ("list", "def pop(self, at): return self[at]"),
  )

  start = "from collections import UserList, abc\nclass A({base}):\n  {body}\na = A([*'abcd'])"
  expect misread(:index_from_one, "{start}\nprint(a[3], a.index('c'), a.pop(3))") == "c 3 c\n"
}

test "index_from_one works out a call's arguments before it refuses position 0" {
  expect_same_error(:index_from_one, "[].insert(0, [].index(2))")
}

test "inclusive_slice" {
  student = Misunderstanding.inclusive_slice
  expect misread(student, "s = 'abcde'\nprint(s[1:3], s[:-1], s[:-2], s[3:])")
    == "bcd abcde abcd de\n"
  expect misread(student, "s = 'abcde'\nprint(s[3:1:-1], s[2:0:-1], s[0:4:2])") == "dcb cba ace\n"
  expect misread(student, "a = [1, 2, 3]\na[0:1] = []\nprint(a)") == "[3]\n"
}

test "assignment_copies" {
  student = Misunderstanding.assignment_copies
  expect misread(student, "a = [[1]]\nb = a\nb[0].append(2)\nprint(a, b)") == "[[1]] [[1, 2]]\n"
  expect misread(student, "a = b = []\nc, d = a, a\nb.append(1)\nc.append(2)\nprint(a, d)")
    == "[] []\n"
  expect misread(student, "a = dict(x=1)\nb: dict = a\nb['x'] = 2\nprint(a['x'])") == "1\n"
  expect misread(student, "def f(x): x.append(1)\na = []\nf(a)\nprint(a)") == "[1]\n"
}

test "assignment_copies copies a deque as it does a list" {
  source = "from collections import deque\nq, a = deque([1]), [1]\nr = q\nb = a\n"
    + "r.append(3), b.append(3)\nprint(q, a)"
  expect misread(:assignment_copies, source) == "deque([1]) [1]\n"
}

const passed_and_default = """
  def add(item, items=[], *, other=None):
    items.append(item)
    return len(items)
  a = []
  print(add(1), add(2), add(3, a), add(4, items=a), a)
  """

test "call_copies" {
  expect misread(:call_copies, passed_and_default) == "1 2 1 1 []\n"
}

test "shallow_copy_is_deep" {
  source = "a = [[1]]\nb = {each("a[:]", "a.copy()", "list(a)")}\nb[0][0] = 2\nprint(a, b)"
  expect misread(:shallow_copy_is_deep, source) == "[[1]] [[2]]\n"
}

test "shallow_copy_is_deep isn't blamed where nothing is copied" {
  code = each(
    "b = list(reversed(a))",
    "b = dict([(0, a[0])])",
    "b = [dict(key=a[0])['key']]",
    "def copy(x): return x\nb = copy(a)",
  )

  source = "a = [[1]]\n{code}\nb[0][0] = 2\nprint(a)"
  expect misread(:shallow_copy_is_deep, source) == "[[2]]\n"
}

test "repeated_rows_separate" {
  source = "a = [[0] * 2] * 2\na[0][0] = 2 * 3\nprint(a)"
  expect misread(:repeated_rows_separate, source) == "[[6, 0], [0, 0]]\n"
}

test "default_is_fresh" {
  expect misread(:default_is_fresh, passed_and_default) == "1 1 1 2 [3, 4]\n"
}

test "default_is_fresh works out a default again" {
  source = "n = 1\ndef f(x=n, box=[]):\n  box.append(x)\n  return box\nf()\nn = 2\nprint(f())"
  expect misread(:default_is_fresh, source) == "[2]\n"
}

test "sorted_in_place" {
  source = "a = [1, 3, 2]\nsorted(a, reverse=True)\nprint(a, *sorted('ba'))"
  expect misread(:sorted_in_place, source) == "[3, 2, 1] a b\n"
}

test "string_changes_in_place" {
  student = Misunderstanding.string_changes_in_place
  expect misread(student, "s = 'ab'\ns.upper()\nprint(s, s.replace('A', 'C'), s)") == "AB CB CB\n"
  expect misread(student, "s = 'aB'\nprint(*[c.upper() for c in s.lower()])") == "A B\n"

  own_method = "class A:\n  def strip(self): return 1\na = A()\nprint(a.strip(), a.strip())"
  expect misread(student, own_method) == "1 1\n"
}

test "string_changes_in_place reaches a variable outside the function" {
  student = Misunderstanding.string_changes_in_place
  expect misread(student, "s = 'a'\ndef f(): s.upper()\nf()\nprint(s)") == "A\n"
  expect misread(student, "def f(s):\n  def g(): s.upper()\n  g()\n  print(s)\nf('a')") == "A\n"
  expect misread(student, "def f(s): print(str.upper(s), s)\nf('a')") == "A a\n"
}

test "slash_drops_fraction" {
  student = Misunderstanding.slash_drops_fraction
  expect misread(student, "print(7 / 2, -7 / 2, 4 / 2, 7.0 / 2)") == "3 -3 2 3.5\n"
  expect misread(student, "a = [7, 9]\nb = [0, 1]\na[b.pop()] /= 2\nprint(a, b)") == "[7, 4] [0]\n"
}

test "double_slash_keeps_fraction" {
  source = "x = 9\nx //= 2\nprint(x, 7 // 2)"
  expect misread(:double_slash_keeps_fraction, source) == "4.5 3.5\n"
}

test "division_toward_zero" {
  source = "print(-7 // 2, -7 % 2, 7 // -2, 7 % -2, -7 // -2, 7 % 2)"
  expect misread(:division_toward_zero, source) == "-3 -1 -3 1 3 1\n"
}

test "division_toward_zero gives no zero a sign of its own" {
  source = "print(-4.0 % 2, -1.0 // 2)"
  expect misread(:division_toward_zero, source) == "0.0 0.0\n"
}

test "percent_is_quotient" {
  expect misread(:percent_is_quotient, "print('%d' % (17 % 5))") == "3\n"
}

test "power_is_product" {
  expect misread(:power_is_product, "x = 2 ** 3\nx **= 2\nprint(x)") == "12\n"
}

test "digits_are_numbers" {
  student = Misunderstanding.digits_are_numbers
  expect misread(student, "print('1' + '2' + '점', '2' * 3, 'a' * 2, 1 + 2)") == "3점 6 aa 3\n"
  expect misread(student, "a = b = [1]\nb += [2]\nb[:1] += [3]\nprint(a)") == "[1, 3, 2]\n"
}

test "left_to_right" {
  student = Misunderstanding.left_to_right
  expect misread(student, "print(1 + 2 * 3, 1 + 2 * 3 + 4 * 5, 2 ** 3 ** 2)") == "9 65 64\n"
  expect misread(student, "print(1 + (2 * 3), 1 + (2) * (3), 2 * (1 + 2 * 3))") == "7 9 18\n"
  expect misread(student, `print(f'값 {1 + 2 * 3} {1 + (2 * 3)}')`) == "값 9 7\n"
}

test "strict_includes_equal" {
  source = "print(1 < 1 < 2, 2 > 2, 2 < 1)"
  expect misread(:strict_includes_equal, source) == "True True False\n"
}

test "strict_includes_equal needs no <= of a class, and works in any chain" {
  student = Misunderstanding.strict_includes_equal
  expect misread(student, "class A:\n  def __lt__(a, b): return True\nprint(A() < A())") == "True\n"
  expect misread(student, "print(1 < 1 in [1], 2 > 2 == 2 != 3 >= 3 <= 4)") == "True True\n"
}

test "plus_equals_replaces" {
  expect misread(:plus_equals_replaces, "x = 1\nx += 5\nx -= 2\nprint(x)") == "3\n"
}

test "every_true_branch" {
  source = """
    for x in [0, 1, 2]:
      if x > 1: print('a', end='')
      elif x > 0: print('b', end='')
      elif x > 5: print('c', end='')
      else:
        if x >= 0: print('d', end='')
    """

  expect misread(:every_true_branch, source) == "dbab"
}

test "every_true_branch keeps track of each call's own branches" {
  source = """
    def f(n):
      if n == 1: yield from f(0)
      elif n == 2: yield 'b'
      else: yield 'c'
    print(*f(1))
    """

  expect misread(:every_true_branch, source) == "c\n"
}

const nested_loops = """
  for row in 'ab':
    for n in [1, 2, 3, 4, 5]:
      if n == 2: continue
      if n == 4: break
      print(row, n, sep='', end=' ')
  for row in 'cd':
    for n in [1]: print(row, end='')
  """

test "break_skips_one" {
  expect misread(:break_skips_one, nested_loops) == "a1 a3 a5 b1 b3 b5 cd"
}

test "continue_ends_loop" {
  expect misread(:continue_ends_loop, nested_loops) == "a1 b1 cd"
}

test "break_leaves_all_loops" {
  expect misread(:break_leaves_all_loops, nested_loops) == "a1 a3 cd"
}

test "break_leaves_all_loops lets a finally finish" {
  source = "for i in 'ab':\n  try: break\n  finally:\n    for j in 'c': pass\n    print(i, j)"
  expect misread(:break_leaves_all_loops, source) == "a c\n"
}

test "while_stops_at_once" {
  student = Misunderstanding.while_stops_at_once
  expect misread(student, "n = 0\nwhile n < 2:\n  n += 1\n  print(n)\nelse: print('end')")
    == "1\nend\n"
  expect misread(student, "a = [0, 2, 1]\nwhile a.pop():\n  print(a)") == "[0, 2]\n[0]\n"
}

test "while_stops_at_once stops inside an inner loop too, but not inside a finally" {
  student = Misunderstanding.while_stops_at_once
  loop_start = "n = 0\nwhile n < 2:\n"
  expect misread(student, "{loop_start}  for c in 'abc':\n    n += 1\n    print(c)") == "a\n"
  expect misread(student, "{loop_start}  try: n += 2\n  finally:\n    pass\n    print(n)") == "2\n"
}

test "while_stops_at_once adds no error or effect by looking at a test" {
  source = each(
    "a, i = [1], 0\nwhile a[i]:\n  i += 1\n  print(i)\n  break",
    "items = iter('aba')\nwhile 'a' in items:\n  pass\n  print(len([*items]) - 1)",
    "def sum(): return not print(1)\nwhile sum():\n  pass\n  break",
    "while max('a', key=lambda _: print(1)):\n  pass\n  break",
  )

  expect misread(:while_stops_at_once, source) == "1\n"
}

test "while_stops_at_once still applies beside a class's own methods" {
  (method, test) = each(("__len__(s): return s.n", "a"), ("__add__(s, t): print(t)", "n"))
  source =
    "class A:\n  def {method}\na = A()\nn = a.n = 2\nwhile {test}:\n  n = a.n = n - 1\n  print(n)"
  expect misread(:while_stops_at_once, source) == "1\n"
}

test "swap_in_sequence" {
  source = "a, b = 1, 2\na, b = b, a + b\nc, *d = a, b\nprint(a, b, d)"
  expect misread(:swap_in_sequence, source) == "2 4 [4]\n"
}

test "swap_in_sequence takes one step for a swap" {
  expect misread(:swap_in_sequence, "a, b = 1, 2\nprint(a, b)", steps: 2) == "1 2\n"
}

test "swap_in_sequence applies to every swap" {
  source = "a, b, c, d = 1, 2, 3, 4\n[a, b] = [b, a]\nc, d = d, c\nprint(a, b, c, d)"
  expect misread(:swap_in_sequence, source) == "2 2 4 4\n"
}

test "a swap is misread in any brackets" {
  brackets = ["ITEMS", "(ITEMS)", "[ITEMS]"]
  swap = "{each(brackets).replace("ITEMS", "a, b")} = {each(brackets).replace("ITEMS", "b, a")}"
  expect misread(:swap_in_sequence, "a = 1\nb = 2\n{swap}\nprint(a, b)") == "2 2\n"
}

test "local_changes_global" {
  source = """
    x = y = z = 0
    def f(y):
      x = y = z = 1
      def g():
        nonlocal z
        z = 2
      g()
    f(0)
    print(x, y, z)
    """

  expect misread(:local_changes_global, source) == "1 0 0\n"
}

test "a global is changed wherever it was first assigned" {
  start = each("x = 0", "for x in [0]: pass", "def start():\n  global x\n  x = 0\nstart()")
  expect misread(:local_changes_global, "{start}\ndef f(): x = 1\nf()\nprint(x)") == "1\n"
}

test "equal_left_out" {
  student = Misunderstanding.equal_left_out
  expect misread(student, "print(1 <= 1.0, 'a' >= 'a', [1] <= [2], 1 >= 2)")
    == "False False True False\n"
  expect misread(student, "print(1 <= 2 <= 2, 1 < 2 <= 3 == 3, 1 <= 1 in [1])")
    == "False True False\n"
  expect misread(student, "class A:\n  def __le__(a, b): return 'own'\nprint(A() <= A())")
    == "own\n"
}

test "and_or_swapped" {
  student = Misunderstanding.and_or_swapped
  expect misread(student, "print(1 and 0, 1 or 0, 2 and print('skipped'))") == "1 0 2\n"
  expect misread(student, "print(1 and 2 or 0, 0 or 1 and 2, (lambda: 3)())") == "0 0 3\n"
}

test "else_always_runs" {
  source = """
    for x in [3, 2, 1, 0]:
      if x > 2: continue
      elif x > 1: print('a', end='')
      elif x > 0: print('b' if x else 'z', end='')
      else:
        if x == 1: print('c', end='')
        else: print('d', end='')
    """

  expect misread(:else_always_runs, source) == "adbcdd"
}

test "else_always_runs leaves the else of a loop or a try alone" {
  start = each("while 1: break", "for _ in 'a': break", "try: 1 / 0\nexcept: pass")
  expect misread(:else_always_runs, "{start}\nelse: print(1)\nprint(2)") == "2\n"
}

test "an else that always runs keeps its own line" {
  expect fault_of("if 1: pass\nelse: assert 0", :single(:else_always_runs))
    == Fault { message: "raises AssertionError", line: 2 }
}

test "for_gives_positions" {
  student = Misunderstanding.for_gives_positions
  expect misread(student, "for x in {each("[5, 6]", "5, 6", "'ab'")}: print(x)") == "0\n1\n"
  expect misread(student, `print([x + y for x in 'ab' for y in 'c'], {x: 1 for x in 'a'})`)
    == "[0, 1] \{0: 1}\n"
  expect misread(student, "a = [5, 6, 7]\nfor x in a: print(x, a.pop())") == "0 7\n1 6\n"
}

test "for_gives_positions leaves other loops alone" {
  head =
    each("x, _ in [(5, 6)]", "x, in [[5]]", "x in range(5, 6)", `x in {5: 6}`, "x in iter([5])")
  expect misread(:for_gives_positions, "for {head}: print(x, [x for {head}])") == "5 [5]\n"
}

test "while_one_more_pass" {
  student = Misunderstanding.while_one_more_pass
  expect misread(student, "a = [1, 0, 1]\nwhile a.pop(): print(a)\nprint(a)")
    == "[1, 0]\n[1]\n[1]\n"
  expect misread(student, "for c in 'ab':\n  while 0: print(c)") == "a\nb\n"
  expect misread(student, "while 0:\n  print(1)\n  continue\nelse: print(2)") == "1\n2\n"
  expect misread(student, "while 0:\n  print(1)\n  break\nelse: print(2)") == "1\n"
}

test "while_one_more_pass keeps track of each call's own loop" {
  source =
    "def f(n):\n  while n < 2: yield (n := n + 1)\na, b = f(0), f(5)\n" + "print(next(a), *b, *a)"
  expect misread(:while_one_more_pass, source) == "1 6 2 3\n"
}

test "loop_runs_once" {
  student = Misunderstanding.loop_runs_once
  start = "a = iter('abc')\n{each("for c in a", "while c := next(a)")}:\n  print(c)\n"
  expect misread(student, "{start}  continue\nelse: print(*[c for c in a])") == "a\nb c\n"
  expect misread(student, "{start}  break\nelse: print('else')") == "a\n"
  expect misread(student, "for _ in '': print(1)\nwhile 0: print(2)\nelse: print(3)") == "3\n"
  expect misread(student, "def f():\n  while 1: print(1)\nf(), f()") == "1\n1\n"
  expect_same_error(student, "\n  for _ in 5: pass")
}

test "next_line_in_loop" {
  student = Misunderstanding.next_line_in_loop
  expect misread(student, "n = 2\nwhile n: n -= 1\nprint(n); print('end')") == "1\nend\n0\nend\n"
  expect misread(student, "for a in 'ab':\n  for b in 'cd': pass\nprint(a, b)") == "a d\nb d\n"
  expect misread(student, "def f():\n  for c in 'ab': pass\n  return c\nprint(f())") == "a\n"
  expect misread(student, "for a in 'ab':\n  for b in 'cd': print(a, b)\n  break") == "a c\nb c\n"
  expect misread(student, "try: pass\nfinally:\n  for c in 'ab': pass\n  print(c)") == "a\nb\n"
}

// Python takes each of these as one line.
const whole_lines: List<Text> = [
  "print(1)",
  "print(1);",
  "print(1); print(2)",
  "print('가나'); (print(2)) ; print(3);  # A comment \\",
  "print(1,\n2); print('''3\n;'''); print(4)",
  "print(1); \\\nprint(2) \\\n  ; print(3)",
]

test "next_line_in_loop prints what Python does once the line is indented" {
  place = each(
    "for c in 'ab':\n  print(0)\nLINE\nprint(8); print(9)",
    "a = [1, 2]\nwhile a:\n  print(a.pop())\n\n# A comment\nLINE\nprint(9)",
    "def f():\n  for c in 'ab':\n    print(0)\n  LINE\n  print(9)\nf()",
    "for c in 'ab':\n  for d in 'cd':\n    print(0)\n  LINE",
  )

  line = each(whole_lines)
  indented = output_of(place.replace("LINE", "  {line}"))
  expect misread(:next_line_in_loop, place.replace("LINE", line)) == indented
}

test "next_line_in_loop moves no block, and nothing past an else" {
  rest = each(
    "if c: print(c)",
    "if c: pass; print(c)",
    "match c:\n  case _: print(c)",
    "else: pass\nprint(c)",
  )
  expect misread(:next_line_in_loop, "for c in 'ab': pass\n{rest}") == "b\n"
}
