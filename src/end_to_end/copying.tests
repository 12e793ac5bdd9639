// Whole questions on what's copied and what's shared.
import server/scenarios
import /src/main { expect_sheet }

test "assigning a slice isn't blamed on assignment_copies" with scenarios {
  ending = """
    ① [[1, 2, 5], [3, 4]]
    ② [[1, 2], [3, 4]]

    Key: ①

    Explanations
    ① Correct. This is what the program prints.
    ② [shallow_copy_is_deep] Thinks a[:] or a.copy() copies inner lists too. They're shared.
    """

  expect_sheet("a = [[1, 2], [3, 4]]\nb = a[:]\nb[0].append(5)\nprint(a)", "--options 2", ending)
}

test "passing a slice isn't blamed on call_copies" with scenarios {
  ending = """
    ① [[0], [0]]
    ② [[1], [0]]

    Key: ②

    Explanations
    ① [shallow_copy_is_deep] Thinks a[:] or a.copy() copies inner lists too. They're shared.
    ② Correct. This is what the program prints.
    """

  source = "def f(g):\n    g[0][0] = 1\na = [[0], [0]]\nf(a[:])\nprint(a)"
  expect_sheet(source, "--options 2", ending)
}

test "a new list that a function returns isn't blamed on assignment_copies" with scenarios {
  source = """
    def make():
        g = [[0] * 2] * 2
        return g
    grid = make()
    grid[0][0] = 5
    print(grid)
    """

  ending = """
    ① [[5, 0], [5, 0]]
    ② [[5, 0], [0, 0]]

    Key: ①

    Explanations
    ① Correct. This is what the program prints.
    ② [repeated_rows_separate] Thinks [row] * n makes n separate rows. It repeats the same one.
    """

  expect_sheet(source, "--options 2", ending)
}

test "a returned list that's still held is blamed on assignment_copies" with scenarios {
  source = """
    def add(x, box=[]):
        box.append(x)
        return box
    a = add(1)
    b = add(2)
    print(a, b)
    """

  ending = """
    ① [1] [2]
    ② [1, 2] [1, 2]
    ③ [1] [1, 2]

    Key: ②

    Explanations
    ① [default_is_fresh] Thinks a default argument is new in each call. It's made once.
    ② Correct. This is what the program prints.
    ③ [assignment_copies] Thinks b = a copies a list or dict. Both names share one object.
    """

  expect_sheet(source, "--options 3", ending)
}

test "a question on repeated rows offers the answer with separate rows" with scenarios {
  source = """
    grid = [[0] * 4] * 2
    for i in range(2):
        grid[1][i + 1] += i + 2 * 3
    print(grid)
    """

  ending = """
    ① [[0, 6, 7, 8], [0, 6, 7, 8]]
    ② [[0, 0, 7, 8], [0, 0, 7, 8]]
    ③ [[6, 7, 0, 0], [6, 7, 0, 0]]
    ④ [[0, 0, 0, 0], [0, 6, 7, 0]]
    ⑤ [[0, 6, 7, 0], [0, 6, 7, 0]]

    Key: ⑤

    Explanations
    ① [inclusive_range] Thinks range() includes its stop value. It stops just before it.
    ② [range_from_one] Thinks range(n) counts from 1 to n. It counts from 0 to n - 1.
    ③ [index_from_one] Thinks a[1] is the first item. Positions start at 0.
    ④ [repeated_rows_separate] Thinks [row] * n makes n separate rows. It repeats the same one.
    ⑤ Correct. This is what the program prints.
    """

  expect_sheet(source, "--options 5", ending)
}

test "copying isn't blamed for separating rows" with scenarios {
  ending = """
    ① [[1, 0], [0, 0]]
    ② [[1, 0], [1, 0]]

    Key: ②

    Explanations
    ① [repeated_rows_separate] Thinks [row] * n makes n separate rows. It repeats the same one.
    ② Correct. This is what the program prints.
    """

  source = "grid = [[0] * 2] * 2\nb = grid\nc = b[:]\nc[0][0] = 1\nprint(c)"
  expect_sheet(source, "--options 2", ending)
}

test "an argument's copy still has its repeated rows" with scenarios {
  source = """
    def mark(g):
        g[0][0] = 1
        print(g)
    grid = [[0] * 2] * 2
    mark(grid)
    print(grid)
    """

  ending = """
    ① [[1, 0], [0, 0]]
      [[1, 0], [0, 0]]
    ② [[1, 0], [1, 0]]
      [[0, 0], [0, 0]]
    ③ [[1, 0], [1, 0]]
      [[1, 0], [1, 0]]

    Key: ③

    Explanations
    ① [repeated_rows_separate] Thinks [row] * n makes n separate rows. It repeats the same one.
    ② [call_copies] Thinks a function gets a copy of a list or dict. It's shared.
    ③ Correct. This is what the program prints.
    """

  expect_sheet(source, "--options 3", ending)
}

test "a deque, a Counter and a lambda are misread like the usual forms" with scenarios {
  source = """
    from collections import Counter, deque
    def f(x):
        x.append(3)
    g = lambda x: x.append(4)
    q = deque([1, 2])
    c = Counter('aab')
    a = [1]
    r = q
    d = c
    b = a
    r.append(3)
    d['a'] = 9
    b.append(2)
    f(a)
    g(a)
    print(len(q), c['a'], a)
    """

  ending = """
    ① 3 9 [1, 2, 3, 4]
    ② 2 2 [1, 3, 4]
    ③ 3 9 [1, 2]

    Key: ①

    Explanations
    ① Correct. This is what the program prints.
    ② [assignment_copies] Thinks b = a copies a list or dict. Both names share one object.
    ③ [call_copies] Thinks a function gets a copy of a list or dict. It's shared.
    """

  expect_sheet(source, "--options 3", ending)
}
