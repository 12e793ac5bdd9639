// These tests call the real Python, in its sandbox.
import ./running { ending_of, fault_of, output_of }

fn parsed(file: [u8]) -> Parsed {
  :ok(answer) = Python.parse(file) else fail NoAnswer {}
  answer
}

test "a file is decoded as Python would decode it" {
  expect parsed("\u{feff}a = 1\r\n")
    == :valid(Program { source: "a = 1\n", needs_watch_and_repeats: false })
  expect parsed(concat(["# coding: cp949\n'", [0xb0, 0xa1], "'"]))
    == :valid(Program { source: "# coding: cp949\n'가'", needs_watch_and_repeats: false })
  expect parsed(concat(["\n\n'", [0xb0, 0xa1], "'"])) is :invalid(_)
  expect parsed(each("a\0", "# coding: runes", "# coding: hex")) is :invalid(_)
}

test "a syntax error is reported with its line" {
  expect parsed("a = 1\nbreak")
    == :invalid(Fault { message: "isn't valid Python: 'break' outside loop", line: 2 })
}

test "a program can't depend on the outside world" {
  expect parsed(
    each("import random", "from time import time", "import math, os.path", "__import__('time')")
  ) is :invalid(_)
  expect ending_of("try:\n  input()\nexcept:\n  print(1)") is :faulted(Fault { line: some(2), .. })
  expect ending_of("import math\ninput = 9\nprint(math.isqrt(input))") == :printed("3\n")
}

// This prints each built-in function whose result tells two equal lists apart. It takes them from
// Python's own module, where none is refused.
const address_search = """
  a, b = [1], [1]
  for name, function in vars(len.__self__).items():
    if type(function) is not type(len) or name in ('breakpoint', 'input', 'print'): continue
    try: results = function(a), function(b)
    except Exception: continue
    if results[0] != results[1] and not hasattr(results[0], '__next__'): print(name)
  """

// Each calls NAME on its second line.
const ways_to_call: List<Text> = [
  "a = []\nNAME(a)",
  "f = NAME\nf([])",
  "def f(a):\n  return NAME(a)\nf([])",
  "a = [[], []]\n[*map(NAME, a)]",
  "import heapq\nheapq.nsmallest(2, [[], [], []], key=NAME)",
  "a = []\neval('NAME(a)')",
  "try:\n  NAME([])\nexcept BaseException: pass",
  "class A:\n  def __del__(self): NAME(self)\na = A()",
]

test "no built-in function that tells two equal lists apart can be called, in any way" {
  found = output_of(address_search)
  expect not found.is_empty()
  for name in found.lines() {
    message = "calls {name}(), so its output doesn't follow from its text"
    for way in ways_to_call {
      expect ending_of(way.replace("NAME", name)) == :faulted(Fault { message, line: 2 })
    }
  }
}

const refused_names: List<Text> = ["id", "input", "open", "breakpoint"]

test "a program may give a refused function's name to something of its own" {
  source = each(
    "NAME = 7\nprint(NAME)",
    "def NAME(n): return n\nprint(NAME(7))",
    "def f(NAME): return NAME(7)\nprint(f(abs))",
    "class A:\n  def NAME(self): return 7\nprint(A().NAME())",
    "import dataclasses\n@dataclasses.dataclass\nclass A: NAME: int\nprint(repr(A(7))[-2])",
  )

  expect ending_of(source.replace("NAME", each(refused_names))) == :printed("7\n")
}

test "a refused function that isn't called looks like Python's own" {
  source = """
    def seen(f):
      return repr(f), f.__name__, f.__qualname__, f.__module__, f.__doc__, type(f), dir(f)
    print(seen(NAME) == seen(len.__self__.NAME))
    """

  expect ending_of(source.replace("NAME", each(refused_names))) == :printed("True\n")
}

test "a program whose output could turn on a hash is marked" {
  source = each(`{'a', 'b'}`, "set('ab')", "a.keys() & b", "hash('a') % 2")
  expect parsed(source) is :valid(Program { needs_watch_and_repeats: true, .. })
}

test "so is one that reaches a hash in a way that its syntax doesn't show" {
  source = each(`eval("{'a', 'b'}")`, `exec("print({'a', 'b'})")`, "'a'.__hash__() % 2")
  expect parsed(source) is :valid(Program { needs_watch_and_repeats: true, .. })
}

test "counting steps doesn't change what a program prints" {
  source = each(
    "print('가', end='\\n')",
    "def f():\n  '가'\nprint(f.__doc__)",
    "print(__doc__ or '가')",
    "from __future__ import annotations\nx: Unknown = '가'\nprint(x)",
    "print(*[(lambda: c)() for c in '가나' if c < '나'])",
    "if __name__ == '__main__':\n  print('가')\n  exit()\nprint('나')",
    "class A:\n  def __del__(self): print('가')\na = A()",
    "from dataclasses import dataclass\n@dataclass\nclass A:\n  x: str\nprint(A('가').x)",
  )

  expect ending_of(source) == :printed("가\n")
}

test "an object is freed at the end, even if a type hint names its class" {
  source = """
    from typing import Optional
    class Node:
      def __del__(self): print('freed')
    head: Optional[Node] = Node()
    """

  expect ending_of(source) == :printed("freed\n")
}

test "the program is the main module, where a library looks up its names" {
  source = """
    from dataclasses import dataclass
    from typing import ClassVar
    @dataclass
    class A:
      x: int
      count: 'ClassVar[int]' = 0
    print(A(1))
    """

  expect ending_of(source) == :printed("A(x=1)\n")
}

test "an exception is reported with its line" {
  expect ending_of("print(1)\n[][0]")
    == :faulted(Fault { message: "raises IndexError: list index out of range", line: 2 })
  expect ending_of("[0] * 10**9")
    == :faulted(Fault { message: "raises MemoryError", line: 1, is_out_of_memory: true })
  expect ending_of(each("exit(3)", `print('\ud800')`, `raise Exception('\ud800')`)) is :faulted(_)
}

test "an exception's message can't garble the reason for a rejection" {
  expect ending_of(`raise Exception('\x1b[8m가')`)
    == :faulted(Fault { message: `raises Exception: \x1b[8m가`, line: 1 })
  expect ending_of("class E(Exception):\n  def __str__(self): return 1\nraise E")
    == :faulted(Fault { message: "raises E", line: 3 })
}

test "no character in a fault is unsafe to print" {
  fault = fault_of("raise Exception(''.join(map(chr, range(0x10000))))")
  expect not fault.message.chars.any(char => char.is_unsafe_to_print())
}

test "the step limit is exact" {
  source = "for i in range(3):\n  print(i)"
  expect ending_of(source, steps: 4) == :printed("0\n1\n2\n")
  expect ending_of(source, steps: 3) == :out_of_steps
}

test "every kind of loop runs out of steps" {
  source = each(
    "while True: pass",
    "while True: 'text'",
    "while True:\n  try:\n    while True: pass\n  except BaseException: pass",
    "[0 for _ in iter(int, 1) if False]",
    "list(iter(lambda: 0, 1))",
  )

  expect ending_of(source, steps: 1000) == :out_of_steps
}
