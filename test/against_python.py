#!/usr/bin/env python3
"""Reads the built program's sheets as a student would, and compares each key with plain Python."""
import os
import random
import re
import subprocess
import sys
from concurrent.futures import ThreadPoolExecutor

PROGRAMS = [
    """\
scores = [3, 1, 4]
backup = scores
for i in range(3):
    backup.append(i + 2)
print(len(scores), sum(scores[1:5]))
""",
    """\
total = 0
for i in range(1, 10):
    if i % 3 == 0:
        continue
    if total > 12:
        break
    total += i
print("합계:", total)
""",
    """\
for i in range(3):
    print(" " * (3 - i) + "*" * (1 + 2 * i), "②③④⑤"[1:3])
""",
    """\
class Counter:
    def __init__(self, items):
        self.items = items
    def __del__(self):
        print("끝", self.items[1:3])
def squares(n):
    yield from (i ** 2 for i in range(n))
numbers = [9]
counter = Counter(numbers)
numbers += squares(3)
""",
    # This takes every step that the default limit allows.
    """\
for i in range(99_999):
    print(i // 2, i % 7, i ** 2)
""",
]

MORTAL = """\
import dataclasses, functools, typing
class A:
    def __init__(self, name): self.name = name
    def __del__(self): print("freed", self.name)
def paused(name):
    try: yield
    finally: print("closed", name)
print(2 ** 3)
"""

# Ways to leave something for Python to free as it exits. VAR is a variable, and NUM is a number.
LEFTOVERS = [
    "VAR = None",
    "VAR = A(NUM)",
    "VAR = [A(NUM), A(-NUM)]",
    "VAR = dict(first=A(NUM), second=A(-NUM))",
    "VAR = A(NUM)\nVAR.next = A(-NUM)",
    "VAR = A(NUM)\nVAR.next = VAR",
    "VAR: typing.Optional[A] = A(NUM)",
    "VAR = paused(NUM)\nnext(VAR)",
    "VAR = functools.cache(A)\nVAR(NUM)",
    "A.VAR = A(NUM)",
    "def VAR(kept=A(NUM)): pass",
    "@dataclasses.dataclass\nclass VAR:\n    n: 'typing.ClassVar[int]' = NUM\nprint(VAR())",
]
ENDINGS = ["", "", "exit()", "def stop(last): exit()\nstop(A(0))"]


def program_with_leftovers(rng):
    parts = [
        rng.choice(LEFTOVERS).replace("VAR", rng.choice(["a", "b", "c", "_d"])).replace("NUM", n)
        for n in "12345"
    ]
    return MORTAL + "\n".join([*parts, rng.choice(ENDINGS)])


def output_of(command, source):
    options = {"stdout": subprocess.PIPE, "encoding": "utf-8", "check": True}
    return subprocess.run(command, input=source, **options).stdout


def sheet_for(source, *arguments):
    return output_of([os.environ["PROGRAM"], "-", *arguments], source)


def entries(block):
    parts = re.split("^([①-⑳]) ", block, flags=re.MULTILINE)
    texts = [text.replace("\n  ", "\n") for text in parts[2::2]]
    return dict(zip(parts[1::2], texts))


def checked_key(source, count=5, flags=()):
    sheet = sheet_for(source, "--options", str(count), *flags)
    question, key, explanations = re.split(r"\nKey: (.)\n", sheet)
    options, reasons = entries(question), entries(explanations)
    printed = output_of([sys.executable, "-X", "utf8", "-"], source)
    assert [label for label, text in options.items() if text == printed] == [key], source
    assert len({tuple(text.split()) for text in options.values()}) == count, source
    for label in options:
        assert reasons[label].startswith("Correct" if label == key else "["), source
    return key


keys = {checked_key(source) for source in PROGRAMS}
assert len(keys) > 1, "every question has the same key"
assert sheet_for(PROGRAMS[0]) == sheet_for(PROGRAMS[0]) != sheet_for(PROGRAMS[0], "--seed", "1")

with ThreadPoolExecutor(3) as pool:
    checks = [pool.submit(checked_key, PROGRAMS[-1], count=12, flags=["--pairs"])]
    for seed in range(20):
        source = program_with_leftovers(random.Random(seed))
        checks.append(pool.submit(checked_key, source, count=2))
for check in checks:
    check.result()
