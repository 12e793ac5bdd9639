// Tries each way of coming by a container with each way of assigning or passing it. A student who
// thinks that these copy gets a copy just when the program already holds the container.
import random
import ./misunderstandings { Misunderstanding }
import ./running { expect_no_difference, misread, output_of }

const setup = """
  import functools, itertools
  row = [0]
  grid = [row, row]
  cube = [[row, row]]
  table = dict(key=[row, row])
  pairs = zip(grid, grid)
  product = itertools.product(grid, grid)
  class Shelf:
    grid = [row, row]
  def make():
    new = [row, row]
    return new
  def make_recursively():
    new = []
    def fill():
      new.append(row)
      if len(new) < 2: fill()
    fill()
    return new
  def from_global(): return grid
  def from_default(kept=[row, row]): return kept
  from_closure = (lambda kept: lambda: kept)([row, row])
  from_cache = functools.cache(make)
  """

// Each of these, and of the held containers, has `row` in it twice.
const new_containers: List<Text> = [
  "grid[:]",
  "grid.copy()",
  "list(grid)",
  "[row] * 2",
  "[row, row]",
  "(row, row)",
  "grid + []",
  "sorted(grid)",
  "[each for each in grid]",
  "make()",
  "make_recursively()",
  "next(pairs)",
  "next(product)",
  "(grid[:] if grid else grid)",
  "([] or grid[:])",
  "cube.pop()",
]

const held_containers: List<Text> = [
  "grid",
  "cube[0]",
  "cube[:][0]",
  "table.get('key')",
  "Shelf.grid",
  "max(cube)",
  "from_global()",
  "from_default()",
  "from_closure()",
  "from_cache()",
  "(grid if grid else [])",
  "([] or grid)",
  "table.setdefault('new', grid[:])",
]

// In `code`, VALUE stands for a container, and USE for a statement that changes it through `x`.
fn expect_copies_only_held(student: Misunderstanding, code: Str) {
  value = each(new_containers + held_containers)
  program = code.replace("VALUE", value).replace("USE", "x[0].append(1); print(*x, row)")
  output = if held_containers.has(value) { "[0, 1] [0, 1] [0]\n" } else { "[0, 1] [0, 1] [0, 1]\n" }
  expect misread(student, "{setup}\n{program}") == output
}

test "assignment_copies copies just the containers that are already held" {
  set_time_limit(120s)
  code = each(
    "x = VALUE\nUSE",
    "x: list = VALUE\nUSE",
    "if x := VALUE: USE",
    "x, y = VALUE, 0\nUSE",
    "y, *z, [x] = 0, 1, 2, [VALUE]\nUSE",
    "def f(): return VALUE, grid[0]\nx, y = f()\nUSE",
    "def f():\n  x = VALUE\n  USE\nf()",
    "a = [0]\na[0] = VALUE\nfor x in a: USE",
    "Shelf.a, Shelf.b = VALUE, 0\nfor x in [Shelf.a]: USE",
    "class A:\n  a = VALUE\nfor x in [A.a]: USE",
  )

  expect_copies_only_held(:assignment_copies, code)
}

test "call_copies copies just the containers that are already held" {
  set_time_limit(120s)
  code = each(
    "def f(x): USE\nf(VALUE)",
    "def f(*, x=None): USE\nf(x=VALUE)",
    "def f(x): USE\nf(*[VALUE])",
    "def f(*args):\n  for x in args: USE\nf(VALUE)",
    "def f(**named):\n  for x in named.values(): USE\nf(a=VALUE)",
    "def f(x):\n  def g(): USE\n  g()\nf(VALUE)",
    "def f(x):\n  USE\n  yield\nsteps = f(VALUE)\nnext(steps)",
    "class A:\n  def __init__(self, x): USE\nA(VALUE)",
    "class A:\n  def f(self, x): USE\nA().f(VALUE)",
    "def f(x): USE\nlist(map(f, map(lambda _: VALUE, [0])))",
  )

  expect_copies_only_held(:call_copies, code)
}

// Each of these defines `f`, with the parameters and the expression that it's given.
const functions: List<Text> = [
  "def f(PARAMETERS): return BODY",
  "f = lambda PARAMETERS: BODY",
  "[f] = [each for each in [lambda PARAMETERS: BODY]]",
  "def outer(): return lambda PARAMETERS: BODY\nf = outer()",
  "class A: f = staticmethod(lambda PARAMETERS: BODY)\nf = A.f",
]

fn function_of(form: Str, parameters: Str, body: Str) -> Text {
  form.replace("PARAMETERS", parameters).replace("BODY", body)
}

test "a lambda's arguments are copied just as a def's are" {
  set_time_limit(120s)
  (parameters, x, call) = each(
    ("x", "x", "f(VALUE)"),
    ("x, /, y=0", "x", "[*map(f, map(lambda _: VALUE, [0]))]"),
    ("*, x=None", "x", "f(x=VALUE)"),
    ("*rest", "rest[0]", "f(VALUE)"),
    ("**named", "named['a']", "f(a=VALUE)"),
    ("x", "(lambda: x)()", "f(VALUE)"),
  )

  function = function_of(each(functions), parameters, "{x}[0].append(1) or print(*{x}, row)")
  (value, row) = each(("grid", "[0]"), ("from_closure()", "[0]"), ("make()", "[0, 1]"))
  source = "{setup}\n{function}\n{call.replace("VALUE", value)}"
  expect misread(:call_copies, source) == "[0, 1] [0, 1] {row}\n"
}

test "call_copies leaves a lambda's default, its steps and its depth as they were" {
  function = function_of(each(functions), "x=[]", "x.append(1) or x")
  expect_no_difference(:call_copies, "{function}\nprint(f(), f(), f.__defaults__)")
  source = "f = lambda n: n and f(n - 1)\nprint(f(900))"
  expect misread(:call_copies, source, steps: 903) == "0\n"
}

// No rewrite reaches inside `exec`. `shape` numbers the containers as it meets them, so two values
// have the same shape just when their parts are shared in the same way. The program's `id` is
// refused, so this takes Python's own.
const shapes = """
  exec('''
  from builtins import id
  def shape(value, seen):
    if not hasattr(value, '__len__'): return value
    if id(value) in seen: return 'part', seen[id(value)]
    seen[id(value)] = len(seen)
    parts = value.values() if isinstance(value, dict) else value
    return type(value), [shape(part, seen) for part in parts]
  def compare(*values):
    seen = [\{} for _ in values]
    first, *others = map(shape, values, seen)
    print(all(other == first for other in others), len(set().union(*seen)) == sum(map(len, seen)))
  def link(at, part):
    if isinstance(nodes[at], dict): nodes[at][len(nodes[at])] = part
    else: nodes[at].append(part)
  ''')
  """

// Each of these makes two copies of `nodes`, as its student reads it.
const copyings: List<(Misunderstanding, Text)> = [
  (:assignment_copies, "x = nodes\ny = nodes\ncompare(nodes, x, y)"),
  (:assignment_copies, "x = y = nodes\ncompare(nodes, x, y)"),
  (:assignment_copies, "x, y = nodes, nodes\ncompare(nodes, x, y)"),
  (:call_copies, "def f(x, y): compare(nodes, x, y)\nf(nodes, nodes)"),
  (:call_copies, "def f(*both): compare(nodes, *both)\nf(nodes, nodes)"),
  (:shallow_copy_is_deep, "compare(nodes, nodes[:], nodes.copy())"),
  (:shallow_copy_is_deep, "compare(nodes, list(nodes), copy.copy(nodes))"),
]

fn expect_true_copies(building: Str) {
  (student, code) = each(copyings)
  expect misread(student, "{library}\n{shapes}\n{building}\n{code}") == "True True\n"
}

const library = "import copy\nfrom collections import Counter, OrderedDict, defaultdict, deque"

const node_kinds: List<Text> = [
  "[]", "dict()", "deque()", "Counter()", "defaultdict(list)", "OrderedDict()",
]

test "a copy has its original's shape, and shares no part with it or with another copy" {
  var rng = random.new(each(0..12))
  count = rng.between(1, 6)
  nodes = List.filled_by(count, _ => node_kinds[rng.below(node_kinds.size)])
  var building = "nodes = [{nodes.join(", ")}]"
  for _ in 0..rng.between(1, 10) {
    node = "nodes[{rng.below(count)}]"
    part = [node, "({node}, 1)", "set([1])", "1"][rng.below(4)]
    holders = (rng.below(count), rng.below(count))
    building.add("\nfor part in [{part}]: link({holders.0}, part), link({holders.1}, part)")
  }

  expect_true_copies(building)
}

test "a dozen lists that all hold each other are copied in good time" {
  expect_true_copies("nodes = [[] for _ in range(12)]\nfor node in nodes: node.extend(nodes)")
}

// `start` holds `row` at the key -1, `remake` builds another from it, and `use` shows what the type
// does that a plain list or dict doesn't.
table Collection | start: Str                         | remake: Str           | use: Str {
  deque          | "deque([0, row], 2)"               | "deque(a, 2)"         | "x.appendleft(5)"
  counter        | `Counter({0: 0, -1: row})`         | "Counter(a)"          | "x[7] += 1"
  with_default   | `defaultdict(int, {-1: row})`      | "defaultdict(int, a)" | "x[7] += 1"
  ordered        | "OrderedDict([(-1, row), (0, 0)])" | "OrderedDict(a)"      | "x.move_to_end(-1)"
}

test "a library's container is copied as a list or dict is, and keeps its type and behavior" {
  set_time_limit(120s)
  kind = each(Collection.all)
  (student, code) = each(
    (Misunderstanding.assignment_copies, "x = a\nUSE"),
    (Misunderstanding.assignment_copies, "b = [a]\nc = b\nfor x in c: USE"),
    (Misunderstanding.call_copies, "def f(x): USE\nf(a)"),
    (Misunderstanding.shallow_copy_is_deep, "x = a.copy()\nUSE"),
    (Misunderstanding.shallow_copy_is_deep, "x = type(a).copy(a)\nUSE"),
    (Misunderstanding.shallow_copy_is_deep, "x = copy.copy(a)\nUSE"),
    (Misunderstanding.shallow_copy_is_deep, "x = {kind.remake}\nUSE"),
    (
      Misunderstanding.shallow_copy_is_deep,
      "import collections\nx = collections.{kind.remake}\nUSE",
    ),
    (Misunderstanding.shallow_copy_is_deep, "for x in [a][:]: USE"),
  )

  start = "{library}\nrow = [0]\na = {kind.start}"
  use = "x[-1].append(1); {kind.use}; print(type(x), [*x], 7 in a, x[-1], [*a], row)"
  output = output_of("{start}\nx = copy.deepcopy(a)\n{use}")
  expect misread(student, "{start}\n{code.replace("USE", use)}") == output
}

test "a list or dict is copied when it's turned into a library's container, or back" {
  value = each(
    "list(deque([row]))",
    "deque([row])",
    "dict(defaultdict(int, [(0, row)]))",
    `OrderedDict({0: row})`,
  )

  source = "{library}\nrow = [0]\n{value}[0].append(1)\nprint(row)"
  expect misread(:shallow_copy_is_deep, source) == "[0]\n"
}

test "a library's container that has just been built isn't copied" {
  value = each(
    "deque([0, row])",
    "OrderedDict([(1, row)])",
    "defaultdict(int, [(1, row)])",
    "next(items)",
  )

  start = "{library}\nrow = [0]\nitems = iter(OrderedDict(key=row).items())"
  source = "{start}\nx = {value}\nx[1].append(1)\nprint(row)"
  expect_no_difference(:assignment_copies, source)
  expect_no_difference(:call_copies, "{start}\ndef f(x): x[1].append(1)\nf({value})\nprint(row)")
}

test "repeated_rows_separate doesn't reach a library's containers" {
  code = each("a = [deque()] * 2", "a = deque([[]]) * 2", "a = [[deque()]] * 2\na = sum(a, [])")
  expect_no_difference(:repeated_rows_separate, "{library}\n{code}\na[0].append(1)\nprint(a)")
}

test "a default that's made afresh has the shape that the program gave it" {
  default = each("[[0]] * 2", "[[0], [0]]", "([0],) * 2", "dict.fromkeys([0, 1], [0])")
  function = "def f(x={default}):\n  x[0].append(1)\n  print(x)\n"
  first_call = output_of("{function}f()")
  expect misread(:default_is_fresh, "{function}f()\nf()") == first_call.repeat(2)
}

test "a set that a default repeats stays one set" {
  expect_no_difference(:default_is_fresh, "def f(x=[set()] * 2): print(x[0].add(1), x)\nf()")
}

test "an assignment that gives no container a further name copies nothing" {
  code = each(
    "x = []\nx[:] = grid",
    "_, *x = grid",
    "x = row, row",
    "x = \{0: row}",
    "def f(a): return a\nx = [row]\nx = f(x)",
    "def f(a): return a, 0\nx = [row]\nx, y = f(x)",
    "x, y = [], [row]\nx, y = y, x",
  )

  expect_no_difference(:assignment_copies, "{setup}\n{code}\nx[0].append(1)\nprint(x, row)")
}

test "unpacking a container, even a new one, gives its held items further names" {
  (student, code) = each(
    (Misunderstanding.assignment_copies, "x, y = VALUE\nx.append(1)"),
    (Misunderstanding.assignment_copies, "*y, x = VALUE\nx.append(1)"),
    (Misunderstanding.call_copies, "def f(x, y): x.append(1)\nf(*VALUE)"),
  )

  program = code.replace("VALUE", each("grid", "grid[:]", "make()", "deque(grid)"))
  expect misread(student, "{library}\n{setup}\n{program}\nprint(row)") == "[0]\n"
}

test "two names that are given one new container each have their own" {
  code = each(
    "x = y = make()",
    "x = (y := make())",
    "x, y = [make()] * 2",
    "Shelf.a, y = [make()] * 2\nfor x in [Shelf.a]: pass",
  )

  source = "{setup}\n{code}\nx.pop()\nprint(x, y)"
  expect misread(:assignment_copies, source) == "[[0]] [[0], [0]]\n"
}

test "finding out what's held doesn't disturb a program" {
  source = each(
    "a = b = 0\ntry: a, b = [1]\nexcept ValueError as e: print(a, b, e)",
    "try: a, *b, c = []\nexcept ValueError as e: print(e)",
    "a = 0\ntry: a = 1 / a\nexcept ZeroDivisionError: print(a)",
    "a = [0, 0]\ni = 0\na[i], i, a[i] = 5, 1, 6\nprint(a)",
    "a = (1, 2)\nb = (1, 2)\nprint(a is b)",
    "n = 0\nprint([n := n + i for i in range(3)], n)",
    "import enum\nclass E(enum.Enum):\n  A, B = 1, 2\n  C = D = 3\n  F = 4\nprint(*E)",
    "class A:\n  def __del__(self): print(1)\ndef f(g):\n  a = A()\n  g.append([[0]] * 2)\n"
      + "  h = g[0]\n  del a\n  print(2)\nf([])",
  )

  expect_no_difference(each(:assignment_copies, :call_copies), source)
}

test "one parameter's default is an ordinary argument to another" {
  source = "a = []\ndef f(x=a): pass\ndef g(x): x.append(1)\ng(a)\nprint(a)"
  expect_no_difference(:default_is_fresh, source)
}

test "a list that the caller passes is an argument, even if it's also the default" {
  source = "a = []\ndef f(x=a): x.append(1)\nf(a)\nprint(a)"
  expect_no_difference(:default_is_fresh, source)
  expect misread(:call_copies, source) == "[]\n"
}

test "a default doesn't keep the program's objects alive" {
  source = "class A:\n  def __del__(self): print('freed')\ndef f(key=lambda: 0): pass\na = A()"
  expect_no_difference(each(:call_copies, :default_is_fresh), source)
}

test "a default is made afresh just when it's left out, and copied just when it's passed" {
  signature = each("x=b", "x=b, *rest, y=b", "x=b, **named")
  passed = ["f(a)", "f(x=a)", "f(*[a])", "f(**dict(x=a))", "[*map(f, [a])]", "f(*defaults)"]
  call = each(passed[..] + ["f()", "f(*[])"])
  student = each(Misunderstanding.call_copies, Misunderstanding.default_is_fresh)
  start = "a = b = []\ndef f({signature}): x.append(1)\ndefaults = f.__defaults__\nb = []"
  source = "{start}\n{call}\nprint(a)"
  output = if passed.has(call) == (student is :call_copies) { "[]\n" } else { "[1]\n" }
  expect misread(student, source) == output
}

test "a list that contains itself can be copied" {
  source = "a = [1]\na.append(a)\ntry: b = a\nexcept Exception: print('error')\nprint(len(a))"
  expect_no_difference(:assignment_copies, source)
}

test "a tuple of numbers has no inner lists or rows to copy" {
  source = "t = (1, 2)\nprint(t[:] is t, t * 1 is t)"
  expect_no_difference(each(:shallow_copy_is_deep, :repeated_rows_separate), source)
}
