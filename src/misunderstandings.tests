// These tests run each rewrite in the real Python. The outputs were worked out by hand.
import ./python { Python }

fn Misunderstanding.output(self, source: Str) -> Text {
  match Python.run(source, self, 1000) {
    :ok(:printed(text)) => copy text.trim_end()
    :ok(:faulted(fault)) => fault.message
    else => fail NoAnswer {}
  }
}

test "every misunderstanding has a rewrite, which leaves unrelated code alone" {
  expect each(Misunderstanding.all).output("x = 1\nprint(x + 2)") == "3"
}

test "inclusive_range" {
  student = Misunderstanding.inclusive_range
  expect student.output("print(*range(2), '/', *range(1, 3))") == "0 1 2 / 1 2 3"
  expect student.output("print(*range(0, 4, 2), '/', *range(0, 3, 2))") == "0 2 4 / 0 2"
  expect student.output("print(*range(2, 0, -1))") == "2 1 0"
  expect student.output("def range(n): return n\nprint(range(3))") == "3"
}

test "range_from_one" {
  student = Misunderstanding.range_from_one
  expect student.output("print(*range(3), '/', *range(0, 2), *range(*[5, 6]))") == "1 2 3 / 0 1 5"
}

test "index_from_one" {
  student = Misunderstanding.index_from_one
  expect student.output("s = 'abcde'\nprint(s[1], s[-1], s[2:4], s[::-1])") == "a e bc edcba"
  expect student.output("a = [1, 2, 3]\na[1] += 5\ndel a[2]\nprint(a)") == "[6, 3]"
  expect student.output(`print({0: 'a', 1: 'b'}[1])`) == "b"
  expect student.output("print('abc'[0])") == "raises IndexError: there's no position 0"
}

test "inclusive_slice" {
  student = Misunderstanding.inclusive_slice
  expect student.output("s = 'abcde'\nprint(s[1:3], s[:-1], s[:-2], s[3:])") == "bcd abcde abcd de"
  expect student.output("s = 'abcde'\nprint(s[3:1:-1], s[2:0:-1], s[0:4:2])") == "dcb cba ace"
  expect student.output("a = [1, 2, 3]\na[0:1] = []\nprint(a)") == "[3]"
}
