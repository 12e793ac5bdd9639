# Reviews

## 2027-01-08, at da9fcb1
I ran about 120 programs through the built command, and read their answers beside plain Python's:
textbook loops and recursion, copying, classes, sets, odd characters and text that resembles a set
or a range. I also tried encodings, a link, a file cut short, a sheet piped back in, a full disk,
the edges of the flags and of the length limit, slow variants with `--pairs`, and 20,000 lines of
output. `--one-line` matched a model of its ticket on 120 drawn questions, and I found no bug in it.

### Bugs, worst first
Run each with `--options 2`, unless it says otherwise.

**1. `digits_are_numbers` gives an option that contradicts its own explanation.**

    b = '3' * 2
    if b == 6:
        print(b, 'number')
    else:
        print(b, 'text')

It offers `6 text`, explained by "Thinks '1' + '2' is 3 and '2' * 3 is 6. They're '12' and '222'."
That student would answer `6 number`. NOTES.md's rules 3 and 9 ask for the student's answer to the
whole program, and it gives this misunderstanding no limit of reach. In the same way,
`c = '1' + '2'` and then `print(c, type(c), c == 3)` offers `3 <class 'str'> False`.

**2. A correct program is rejected for an error that it doesn't raise.**

    d = {'kim': [70, 81]}
    for name, scores in d.items():
        for f in (min, max):
            print(name, f.__name__, f(scores))

Python prints `kim min 70` and `kim max 81`, and `loop_runs_once` gives a wrong answer, so there
should be a question. There is one with `for name in d` and `d[name]`. The command exits with 1:
"the program raises AttributeError: 'functools.partial' object has no attribute '\_\_name\_\_'
(line 4)". A program with a set in place of `d.items()` gets the same. And this one, which README.md
says is rejected for relying on a set's order, is accepted with the key `max [10, 20, 30] 3`:

    s = {30, 10, 20}
    try:
        print(max.__name__, list(s), 7 // 2)
    except Exception:
        print('error')

**3. A label that reads like a range loses a good answer, and so the question.** With `--options 3`:

    print("range(3):", list(range(3)))
    print("range(1, 4):", list(range(1, 4)))

`range_from_one` should give `range(3): [1, 2, 3]` ⏎ `range(1, 4): [1, 2, 3]`, the second wrong
answer. NOTES.md drops a variant only if it prints a miscounted range itself, and this prints the
setter's own string. The question is rejected, with `range_from_one: prints "range(1, 4)", which no
student would write`. With the labels `A:` and `B:` it's accepted.

**4. The key's own set, in another order, is offered as a wrong answer.**

    s = {1, 2, 3, 4, 5, 6, 7, 8, 9, 16}
    for i in [1, 2, 3, 4, 5, 6]:
        s.remove(i)
    t = s
    print('{', t)

The key is `{ {7, 8, 9, 16}`, and the other option is `{ {8, 9, 16, 7}`, blamed on
`assignment_copies`. NOTES.md says that the order in a printed set is no difference, so both are
right. The wrong option should be `loop_runs_once`'s. It's the same with `print({'left': str(t)})`
as the last line. Such programs should be rare. The closing note on `--one-line` mentions the stray
brace, but README.md and NOTES.md don't.

### For the owner to decide
Each of these can hurt a setter, though it may be meant. README.md or NOTES.md names the first five.
- **Partly misread options come with no warning.** After `self.name.upper()` and `s.upper()`, the
  option is `kim LEE`. If `b = a` shares both an object and a list, only the list is copied.
- **Some keys can't be worked out.** `str({30, 10, 20})[1:3]` is accepted as `10`, and `a is b` as
  `True` for `1000` and `10 ** 3`.
- **The list of lookalikes is short.** `ㅇ` and `○`, `a·b` and `aㆍb`, or `''` and `"` can be two
  options. Nor is the program checked for them: `'А' == 'A'`, with a Cyrillic А, has the key `False`.
- **`base_case_ends_all` is named where there's no base case.** A helper that's entered again
  through a callback is enough, as in `twice(add2, 0)` where `add2` calls `twice(inc, x)`.
- **A set of strings can't be printed.** `print({'a', 'b'})` "doesn't print the same thing every
  time", though README.md says that you can still print a set.
- **Two limits of reach aren't written down.** `print(7 / 2, 7.0 / 2)` offers `3 3.5`, and
  `call_copies` doesn't copy a list that's given to a dataclass's constructor.
- **The program isn't run quite as a file is.** The key for `print(dir())` lacks the `__cached__`
  and `__file__` that `python3 q.py` prints, and `help(f)` is rejected as a NameError.
- **A loop that a variant makes endless can be slow.** Short `while` loops that call `max` on a
  growing list took 6 to 12 seconds, and one took 22 with `--pairs`, where README.md says that pairs
  add about a second. `--steps 1000` brought that down to 2.

## 2027-01-08, at bebbab6
A second review of the same code, so the bugs above still stand. I ran about 100 more programs
through the built command, beside plain Python: `id` and `is`, several statements on a line,
generators, `__del__`, decorators, `match`, closures, sorts and searches, blocking queues, deep
recursion, and library calls that stand in for an operator or an index. I also tried Python's
environment variables, the C locale, files named like Python's modules in the working folder, a link
to the command, a missing main.foreign, three commands at once, and killing one mid-run. Those last
seven gave no trouble.

### Bugs, worst first
Run each with `--options 2`, unless it says otherwise.

**5. With `id`, the key can be wrong, and Python's own answer is offered as a mistake.**

    n = 1000
    n += 1
    before = id(n)
    n += 1
    n += 1
    print(id(n) == before)

`python3 q.py` printed `True` in 20 runs of 20. The sheet's key is `False`, and `True` is the wrong
option, blamed on `plus_equals_replaces`. It exits with 0 and gives no warning. The answer turns on
whether Python reuses a freed address, so the question should be rejected, or at the least have this
Python's key, as README.md promises for `is`. Asking whether `+=` keeps an `id` is a common way to
teach what's mutable.

Where the key is right, a wrong option can still be an accident of the same kind:

    a = [1]
    before = id(a)
    a = a + [2]
    a = a + [3]
    print(id(a) == before)

The key is `False`, and `True` is explained by "Thinks b = a copies a list or dict." Believing in
more copies can't lead a student to think that it's the same list, so this breaks NOTES.md's rule 3.

**6. `next_line_in_loop` moves only part of the line.** With `--options 5`:

    s = 0; n = 0
    for i in range(1, 4):
        s += i
    n += 1; s *= 2
    print(s, n)

It offers `12 3`, explained by "Reads the line after a loop as inside it." That student would answer
`22 3`, which Python prints once the line is indented, and which isn't offered. `12 3` takes
`n += 1` into the loop and leaves `s *= 2` outside. A line such as `if s > 0: print(s)` isn't taken
in at all, even while the line after another loop is. NOTES.md gives neither limit.

**7. `inclusive_range` shows its miscounted stop.**

    r = range(1, 5)
    print(r.start, r.stop, len(r))

It offers `1 6 5`. A student who thinks that the stop is included still reads it as 5, and would
answer `1 5 5`. With `print(r[1:], len(r))` it offers `range(2, 6) 5`, though NOTES.md says that a
variant gives no answer if it prints a miscounted range. Such programs should be rare.

### For the owner to decide
- **An option can be explained by a student who'd print another character.** With `--options 4`,
  `for c in 'hello'[:2]: last = c` and then `print(last)` has the option `l`. It names
  `for_gives_positions`, which prints `1`. README.md allows this, but a marker would be puzzled.
- **`and_or_swapped` keeps the original grouping.** For `y = 2024`, the leap-year test
  `y % 4 == 0 and y % 100 != 0 or y % 400 == 0` gives `False`. A setter who checks that by swapping
  the two words gets `True`. The tests mean it, but neither README.md nor NOTES.md says so.
- **More limits of reach aren't written down,** and each gives a partly misread option.
  - `for_gives_positions` skips `reversed(a)` and a `deque`. Printing the items of `[5, 7]`, and then
    of `reversed([5, 7])`, gives `0 1 7 5`.
  - `index_from_one` skips `itemgetter(1)` and `'{0[1]}'.format(a)`. For `p = ('kim', 70, 'A')`,
    `print(p[1], itemgetter(1)(p))` gives `kim 70`.
  - `call_copies` skips a library's functions, such as `heapq.heappush(h, 3)`.
  - `swap_in_sequence` skips the inner swap of `(a, b), c = (b, a), a`.
  - Nothing applies inside `eval`, so `print(eval('7 // 2'), 7 // 2)` gives `3 3.5`.
- **Recursion just short of Python's limit is blamed on the program.** A recursive sum to 988 or 998
  runs in plain Python, but is rejected because "the program raises RecursionError". 980 is accepted.
- **A `queue.Queue` costs 10 seconds for each variant that waits on it.** A breadth-first search of
  five nodes took 23 seconds with `--pairs`, nearly all of it idle, where most programs take 3.
