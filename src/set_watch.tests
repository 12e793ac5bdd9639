// Tries each way of coming by a set with each way of taking its items. No answer may come of that.
import ./python { Fault, Python }
import ./running { ample_steps, fault_of, output_of }
import ./trials { Problem, trials_of }

const setup = """
  import array, bisect, collections, copy, functools, heapq, itertools, json, math, operator
  import statistics
  d = dict.fromkeys([1, 2])
  class Own(set): pass
  """

// The last line of the code is the one at fault.
fn expect_rejected(code: Str) {
  source = "{setup}\n{code}"
  _ = trials_of("{source}\nprint(1)") catch problem {
    expect problem == :relies_on_set_order(source.lines().size)
    return
  }

  panic("this was accepted:\n{code}")
}

// The watch only vouches for a program that takes the same path with its stand-ins.
fn expect_same_when_watched(source: Str) {
  expect Python.run(source, none, ample_steps, :watching_sets) == :ok(:printed(output_of(source)))
}

// Each of these has two items.
const sets: List<Text> = [
  `{1, 2}`,
  `{n for n in d}`,
  "set('ab')",
  "frozenset(d)",
  "Own(d)",
  "Own(d) - set()",
  "set() | set(d)",
  "frozenset() ^ set(d)",
  "set(d).copy()",
  "copy.copy(set(d))",
  "copy.deepcopy([frozenset(d)])[0]",
  "next(map(set.union, [set()], [d]))",
  "functools.reduce(operator.and_, [set(d), set(d)])",
  "collections.defaultdict(set)[0].union(d)",
  "d.keys() & d.keys()",
  "d.items() - []",
  "[1] | d.keys()",
  "set(d) & d.keys()",
  "collections.OrderedDict(d).keys() ^ set()",
  "collections.ChainMap(d).keys() & d",
  "set()\ns |= d.keys()",
  "d.keys()\ns &= d",
  `eval('{1, 2}')`,
]

const takings: List<Text> = [
  "for x in s: pass",
  "[x for x in s]",
  `{x for x in s}`,
  "sum(1 for x in s)",
  "a, b = s",
  "for a, *b in [s]: pass",
  "print(*s)",
  "[*s]",
  "a = []\na += s",
  "a = []\na[:] = s",
  "a = []\na.extend(s)",
  "set(s).pop()",
  "[*map(set.pop, [set(s)])]",
  "f = list\nf(s)",
  "sorted(list(s))",
  "sorted(map(tuple, [s]))",
  "dict([s])",
  "'-'.join(map(str, s))",
  "s.__iter__()",
  "[*itertools.chain.from_iterable([s])]",
  "json.dumps(s, default=list)",
  "eval('list(s)')",
  "(lambda: (yield from s))().send(None)",
  "max(s, key=str)",
  "any(s)",
]

test "no way of coming by a set lets its items be taken in its order" {
  expect_rejected("s = {each(sets)}\nlist(s)")
}

test "no way of taking a set's items in its order is accepted" {
  expect_rejected("s = {each(`{1, 2}`, "frozenset('ab')")}\n{each(takings)}")
}

test "a program can't get round the rule by catching an error, or at its exit" {
  start = each(
    "try: list(\{1, 2})\nexcept BaseException: pass",
    "class A: __del__ = lambda _: list(\{1, 2})\na = A()",
    "[][list(\{1, 2})[0]]",
  )

  expect trials_of("print(1)\n{start}") fails Problem.relies_on_set_order(some(2))
}

// 1 and 9 want the same place in a set, so they come out in the order that they went in. This
// prints each call of a library whose result shows that order, other than by showing the set.
const search = """
  def result(call, items):
    try:
      value = eval(call, globals(), dict(s=set(items), a=[]))
      text = repr([*itertools.islice(value, 4)] if hasattr(value, '__next__') else value)
    except Exception: return None
    return None if ' at 0x' in text else text.replace(str(set(items)), 's')
  owners = '''array bisect collections copy functools heapq itertools json math operator statistics
    a dict set() str() bytes() collections.deque() collections.Counter()'''.split()
  a = []
  functions = [f'\{owner}.\{name}' for owner in owners for name in dir(eval(owner))]
  functions += 'bytes dict enumerate filter iter list map max min sorted sum tuple zip'.split()
  for function in functions:
    for arguments in ['s', 's, 1', '1, s', 's, s', 'a, s', 'str, s', 'pow, s', 's, key=bool']:
      call = f'\{function}(\{arguments})'
      if '._' not in call and result(call, [1, 9]) != result(call, [9, 1]): print(call)
  """

test "no call of a library shows a set's order and is accepted" {
  set_time_limit(120s)
  found = output_of("{setup}\n{search}")
  expect ["zip(s, s)", "dict.fromkeys(s)", "min(s, key=bool)"].all(call => found.contains(call))
  for call in found.lines() {
    expect_rejected("a, s = [], set([1, 9])\nif hasattr(it := {call}, '__next__'): next(it)")
  }
}

// None of these depends on the order of `s`.
const harmless_uses: List<Text> = [
  "print(len(s), 1 in s, 1 not in s, bool(s), type(s), isinstance(s, (set, frozenset)))",
  "print(sorted(s), sorted(s, reverse=True), sorted(s, key=None), min(s), max(s, default=0))",
  "print(s == set(s), s != d.keys(), s <= d.keys(), d.keys() >= s, s in [s], s in \{frozenset(s)})",
  "print(len(s | s), len(s & s), len(s - s), len(s ^ s), len(d.keys() & s), len(s - d.keys()))",
  "print(s.issubset(s), s.issuperset(s), s.isdisjoint(s), s.isdisjoint(d))",
  "print(d.keys().isdisjoint(s), len(s.union(s, s)), len(s.intersection(s, d)))",
  "print(s.difference(s), s.symmetric_difference(s))",
  "t = set(s)\nt.update(s)\nt |= s\nt &= s\nt.add(0)\nt -= s\nprint(t.pop(), *t, *frozenset('a'))",
  "t = s\ndef f(x): return len(x)\nprint(f(t), len(copy.copy(s)), len(copy.deepcopy(s)))",
  "a = [s][:] * 2\na.append(s)\nprint(len(max(a, key=len)), d.get(0, s) == min(s, s))",
  "print(len(str(s)), len(f'\{s} \{[s]}'), len('%s' % s), [*map(sorted, [s])], len(\{*s, 0}))",
  "print(*d.keys(), *reversed(d.items()), d.keys(), dict(d.items()), 1 in d.keys())",
]

test "a set may be used in any way that doesn't take its items in its order" {
  set_time_limit(120s)
  source = setup + sets.map(set => "\ns = {set}\n{harmless_uses.join("\n")}").join("")
  expect trials_of(source).correct.text == output_of(source)
  expect_same_when_watched(source)
}

test "an error has Python's own message, though the sets are watched" {
  code = each(
    "set()[0]",
    "set().pop()",
    "set().union(1)",
    "set() | []",
    "frozenset().pop()",
    "\{set()}",
    "d.keys()[0]",
    "d.items().sort()",
    "max(set())",
    "sorted()",
    "sum(set('a'))",
  )

  source = "{setup}\n{code}"
  fault = fault_of(source)
  expect trials_of(source) fails Problem.faulted(fault)
}

fn looking_at(things: Str, looks: [Text]) -> Text {
  tries = looks.map(look => "  try: print({look})\n  except Exception as error: print(repr(error))")
  "{setup}\nfrom collections import abc\nfor x in {things}:\n{tries.join("\n")}"
}

const names: List<Text> = ["x.__name__, x.__qualname__", "x.__doc__", "callable(x)"]

const kinds: List<Text> = [
  "type(x), x.__class__ is type(x), type(x) is type(len), isinstance(x, type(len))",
  "[(isinstance(x, k), issubclass(type(x), k)) for k in (abc.Hashable, abc.Set, abc.ItemsView)]",
  "[name for name in dir(x) if name[0] != '_']",
  "len(\{x: 1})",
  "copy.copy(x) == x == copy.deepcopy(x)",
  "setattr(x, 'name', 1)",
  "x + 1",
]

test "every built-in function looks the same to a program whose sets are watched" {
  functions = "[f for f in vars(len.__self__).values() if type(f) is type(len) or f in (max, sum)]"
  more: List<Text> = ["x, x.__module__, x.__text_signature__, dir(x)", "x is eval(x.__name__)"]
  expect_same_when_watched(looking_at(functions, names + kinds + more))
}

test "so do sets and a dict's views, and the names of their types and methods" {
  owner = each("d", "collections.OrderedDict(d)", "collections.UserDict(d)")
  values = "[set(d), frozenset(d), {owner}.keys(), {owner}.items()]"
  methods = "[getattr(v, n) for v in {values} for n in dir(v) if n[0] != '_' and n != 'mapping']"
  expect_same_when_watched(looking_at(values, kinds))
  expect_same_when_watched(looking_at("[*map(type, {values})]", names))
  expect_same_when_watched(looking_at(methods, names))
}

test "a program whose sets are watched can recurse as deeply, through any function" {
  call = each("max(CALLS)", "min(CALLS)", "sum(CALLS)", "sorted(CALLS)[0]", "len(set(CALLS))")
  calls = each("f(m) for m in [n - 1]", "map(f, [n - 1])")
  expect_same_when_watched("def f(n): return n and {call.replace("CALLS", calls)}\nprint(f(300))")
}

test "a postponed type hint keeps its text, though the sets are watched" {
  expect_same_when_watched(
    "from __future__ import annotations\ndef f(a: range(3)) -> \{1}: pass\nprint(f.__annotations__)"
  )
}

test "a program is only said to raise what it does raise" {
  start = "s = \{1, 2}\nassert set.__bases__ == (object,)\n"
  expect trials_of("{start}1 / 0") fails Problem.faulted(Fault {
    message: "raises ZeroDivisionError: division by zero",
    ..,
  })

  // The watch stops short of the last line, so it can't vouch for it.
  _ = trials_of("{start}print(*s)") catch problem {
    expect problem.phrase() == "can't be checked for relying on the order of a set"
    return
  }

  panic("this was accepted")
}

test "a set may be printed and summed" {
  expect trials_of("s = set([3, 1, 2])\nprint(s, sum(s))").correct.text == "\{1, 2, 3} 6\n"
}

test "a variant that takes a set's items in its order gives no answer" {
  tried = trials_of("s = set(range(1))\nprint(*s)")
  expect tried.mistakes.map(mistake => mistake.cause) == [:single(:range_from_one)]
  expect tried.dead_ends
    == [trials.DeadEnd { misunderstanding: :inclusive_range, problem: :relies_on_set_order(2) }]
}

test "a variant is watched as its student reads it" {
  set_time_limit(120s)
  (student, code) = each(
    ("assignment_copies", "t = s\nt.clear()"),
    ("call_copies", "def f(t): t.clear()\nf(s)"),
    ("shallow_copy_is_deep", "[s][:][0].clear()"),
    ("repeated_rows_separate", "([s] * 2)[-1].clear()"),
    ("sorted_in_place", "a = [2, 1]\nsorted(a)\nif a == [2, 1]: s.clear()"),
  )

  tried = trials_of("s = \{1, 2}\n{code}\nprint([*s])")
  ends = tried.dead_ends.filter(end => end.misunderstanding.name == student)
  expect ends.map(end => end.problem) == [:relies_on_set_order(code.lines().size + 2)]

  // A rewrite's own copying doesn't count as taking the items.
  expect trials_of("s = \{1, 2}\n{code}\nprint(s)").mistakes
    .any(mistake => { mistake.cause.names() == student })
}
