// Runs the pairs whose rewrites meet in one piece of code. The outputs were worked out by hand.
import ./misunderstandings { Misunderstanding }
import ./running { misread_by_pair }

test "two misunderstandings can trade places" {
  jumps = "for n in 1, 2, 3, 4:\n  if n == 1: break\n  if n == 3: continue\n  print(n)"
  expect misread_by_pair(:break_skips_one, :continue_ends_loop, jumps) == "2\n"

  tests = "print(1 < 1, 1 <= 1, 1 < 1 <= 2, 1 > 1 in [1], 1 >= 1 in [1])"
  expect misread_by_pair(:strict_includes_equal, :equal_left_out, tests)
    == "True False True True False\n"
}

test "a range that counts from 1 already has its stop" {
  expect misread_by_pair(:inclusive_range, :range_from_one, "print(*range(3), *range(5, 6))")
    == "1 2 3 5 6\n"
}

test "positions start at 1 wherever the other misunderstanding uses one" {
  (other, source, expected) = each(
    (
      Misunderstanding.for_gives_positions,
      "for i in 'ab': print('cd'[i], [j for j in 'e'])",
      "c [1]\nd [1]",
    ),
    (
      Misunderstanding.inclusive_slice,
      "s = 'abcd'\nprint(s[1:3], s[3:1:-1], s[:-2])",
      "abc cba abc",
    ),
    (Misunderstanding.string_changes_in_place, "a = ['a', 'b']\na[1].upper()\nprint(*a)", "A b"),
    (Misunderstanding.percent_is_quotient, "a = [7, 9]\na[1] %= 2\nprint(*a)", "3 9"),
  )

  expect misread_by_pair(:index_from_one, other, source) == "{expected}\n"
}

test "a constant that one reads rightly is still misread by the other" {
  expect misread_by_pair(:power_is_product, :digits_are_numbers, "print(2 ** 3 + 1, (1 + 2) ** 2)")
    == "7 6\n"
  expect misread_by_pair(:power_is_product, :left_to_right, "print(1 + 2 ** 3)") == "9\n"

  repeating = "a = 'ab' * 2\nprint(a is 'abab')"
  expect misread_by_pair(:repeated_rows_separate, :digits_are_numbers, repeating) == "True\n"
}

test "neither misreads the other's reading" {
  adding = "a, b = [1], []\nb += a\nprint(a is b)"
  expect misread_by_pair(:assignment_copies, :plus_equals_replaces, adding) == "True\n"
  expect misread_by_pair(:digits_are_numbers, :plus_equals_replaces, "s = '1'\ns += '2'\nprint(s)")
    == "2\n"
  expect misread_by_pair(
    :slash_drops_fraction,
    :double_slash_keeps_fraction,
    "print(7 / 2, 7 // 2)",
  ) == "3 3.5\n"

  nested = "for c in 'ab':\n  for _ in 'a': continue\n  print(c)"
  expect misread_by_pair(:continue_ends_loop, :break_leaves_all_loops, nested) == "a\nb\n"
}

test "a number that's worked out from digits is one to the other misunderstanding too" {
  start = "c = '1' + '2'\n"
  expect misread_by_pair(:index_from_one, :digits_are_numbers, "{start}print('abcd'[c])") == "c\n"
  expect misread_by_pair(:digits_are_numbers, :strict_includes_equal, "{start}print(c < 3)")
    == "True\n"
  expect misread_by_pair(:digits_are_numbers, :left_to_right, "{start}print(c + '1' * 2 + '점')")
    == "8점\n"

  halving = "print('3' * (3 // 2) + '점')"
  expect misread_by_pair(:double_slash_keeps_fraction, :digits_are_numbers, halving) == "4.5점\n"
}

test "each turn of a swap copies" {
  source = "a = [1]\nb, _ = a, a.append(2)\nprint(a, b)"
  expect misread_by_pair(:assignment_copies, :swap_in_sequence, source) == "[1, 2] [1]\n"
}

test "an argument is copied, and a fresh default isn't" {
  start =
    each("def f(x=a): return [x is a]", "def f(x=a): yield x is a", "f = lambda x=a: [x is a]")
  source = "a = []\n{start}\na = [1]\nprint(*f(), *f(a), f.__defaults__)"
  expect misread_by_pair(:call_copies, :default_is_fresh, source) == "True False ([1],)\n"
}

test "every true branch runs, and then the else" {
  source = "if 1: print('a')\nelif 0: print('b')\nelif 1: print('c')\nelse: print('d')"
  expect misread_by_pair(:every_true_branch, :else_always_runs, source) == "a\nc\nd\n"
}

test "while_stops_at_once looks at the test as its student reads it" {
  // For that student, each is first false when n is 3.
  (other, test) = each(
    (Misunderstanding.index_from_one, "[1, 1, 1, 0][n + 1]"),
    (Misunderstanding.inclusive_slice, "'abcd'[n:2]"),
    (Misunderstanding.percent_is_quotient, "n < 7 % 2"),
    (Misunderstanding.left_to_right, "n < 2 - 1 * (1 + 2)"),
    (Misunderstanding.strict_includes_equal, "n < 2"),
    (Misunderstanding.equal_left_out, "n <= 3"),
    (Misunderstanding.and_or_swapped, "n < 3 and n < 1"),
    (Misunderstanding.for_gives_positions, "n in [x for x in 'abc']"),
  )

  source = "n = 0\nwhile {test}:\n  n += 1\n  print(n)"
  expect misread_by_pair(other, :while_stops_at_once, source) == "1\n2\n"
}

test "while_stops_at_once lets a swap finish" {
  source = "a = b = 1\nwhile a: a, b = 0, a\nprint(a, b)"
  expect misread_by_pair(:while_stops_at_once, :swap_in_sequence, source) == "0 0\n"
}

test "a line that's read as inside a loop is misread there" {
  counting = "n = 0\nwhile n < 2: n += 1\nprint(n)"
  expect misread_by_pair(:while_stops_at_once, :next_line_in_loop, counting) == "1\n"
  expect misread_by_pair(:while_one_more_pass, :next_line_in_loop, counting) == "1\n2\n3\n"
  expect misread_by_pair(:loop_runs_once, :next_line_in_loop, counting) == "1\n"

  swapping = "a = 1\nfor _ in 'ab': print(a)\nb, a = a + 1, b * 2"
  expect misread_by_pair(:swap_in_sequence, :next_line_in_loop, swapping) == "1\n4\n"

  branching = "if 1: pass\nelse:\n  for c in 'ab': pass\nprint(c)"
  expect misread_by_pair(:else_always_runs, :next_line_in_loop, branching) == "b\n"
}
