#!/usr/bin/env python3
"""Gives --one-line a program that takes every step allowed, and compares the key with Python's."""
import os
import subprocess
import sys

SOURCE = """\
for i in range(99_999):
    print(' ' * (i & 3), i // 2, '{', i % 7, ' ', i ** 2, '\\n')
"""


def output_of(*command):
    return subprocess.check_output(command, input=SOURCE, encoding="utf-8")


lines = [line.strip() for line in output_of(sys.executable, "-").split("\n")]
joined = " ".join(line for line in lines if line)

sheet = output_of(os.environ["PROGRAM"], "-", "--one-line", "--pairs", "--options", "12")
_, _, options, key, _ = sheet.split("\n\n")
texts = dict(line.split(" ", 1) for line in options.split("\n"))
assert "".join(texts) == "①②③④⑤⑥⑦⑧⑨⑩⑪⑫"
assert [f"Key: {label}" for label, text in texts.items() if text == joined] == [key]
assert len({tuple(text.split()) for text in texts.values()}) == 12
