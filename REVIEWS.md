# Reviews

## 2027-01-08, at da9fcb1
I ran about 120 programs through the built command, and read their answers beside plain Python's:
textbook loops and recursion, copying, classes, sets, odd characters and text that resembles a set
or a range. I also tried encodings, a link, a file cut short, a sheet piped back in, a full disk,
the edges of the flags and of the length limit, slow variants with `--pairs`, and 20,000 lines of
output. `--one-line` matched a model of its ticket on 120 drawn questions, and I found no bug in it.

### Bugs, worst first
Run each with `--options 2`, unless it says otherwise.

**1. `digits_are_numbers` gives an option that contradicts its own explanation.**

    b = '3' * 2
    if b == 6:
        print(b, 'number')
    else:
        print(b, 'text')

It offers `6 text`, explained by "Thinks '1' + '2' is 3 and '2' * 3 is 6. They're '12' and '222'."
That student would answer `6 number`. NOTES.md's rules 3 and 9 ask for the student's answer to the
whole program, and it gives this misunderstanding no limit of reach. In the same way,
`c = '1' + '2'` and then `print(c, type(c), c == 3)` offers `3 <class 'str'> False`.

**2. A correct program is rejected for an error that it doesn't raise.**

    d = {'kim': [70, 81]}
    for name, scores in d.items():
        for f in (min, max):
            print(name, f.__name__, f(scores))

Python prints `kim min 70` and `kim max 81`, and `loop_runs_once` gives a wrong answer, so there
should be a question. There is one with `for name in d` and `d[name]`. The command exits with 1:
"the program raises AttributeError: 'functools.partial' object has no attribute '\_\_name\_\_'
(line 4)". A program with a set in place of `d.items()` gets the same. And this one, which README.md
says is rejected for relying on a set's order, is accepted with the key `max [10, 20, 30] 3`:

    s = {30, 10, 20}
    try:
        print(max.__name__, list(s), 7 // 2)
    except Exception:
        print('error')

**3. A label that reads like a range loses a good answer, and so the question.** With `--options 3`:

    print("range(3):", list(range(3)))
    print("range(1, 4):", list(range(1, 4)))

`range_from_one` should give `range(3): [1, 2, 3]` ⏎ `range(1, 4): [1, 2, 3]`, the second wrong
answer. NOTES.md drops a variant only if it prints a miscounted range itself, and this prints the
setter's own string. The question is rejected, with `range_from_one: prints "range(1, 4)", which no
student would write`. With the labels `A:` and `B:` it's accepted.

**4. The key's own set, in another order, is offered as a wrong answer.**

    s = {1, 2, 3, 4, 5, 6, 7, 8, 9, 16}
    for i in [1, 2, 3, 4, 5, 6]:
        s.remove(i)
    t = s
    print('{', t)

The key is `{ {7, 8, 9, 16}`, and the other option is `{ {8, 9, 16, 7}`, blamed on
`assignment_copies`. NOTES.md says that the order in a printed set is no difference, so both are
right. The wrong option should be `loop_runs_once`'s. It's the same with `print({'left': str(t)})`
as the last line. Such programs should be rare. The closing note on `--one-line` mentions the stray
brace, but README.md and NOTES.md don't.

### For the owner to decide
Each of these can hurt a setter, though it may be meant. README.md or NOTES.md names the first five.
- **Partly misread options come with no warning.** After `self.name.upper()` and `s.upper()`, the
  option is `kim LEE`. If `b = a` shares both an object and a list, only the list is copied.
- **Some keys can't be worked out.** `str({30, 10, 20})[1:3]` is accepted as `10`, and `a is b` as
  `True` for `1000` and `10 ** 3`.
- **The list of lookalikes is short.** `ㅇ` and `○`, `a·b` and `aㆍb`, or `''` and `"` can be two
  options. Nor is the program checked for them: `'А' == 'A'`, with a Cyrillic А, has the key `False`.
- **`base_case_ends_all` is named where there's no base case.** A helper that's entered again
  through a callback is enough, as in `twice(add2, 0)` where `add2` calls `twice(inc, x)`.
- **A set of strings can't be printed.** `print({'a', 'b'})` "doesn't print the same thing every
  time", though README.md says that you can still print a set.
- **Two limits of reach aren't written down.** `print(7 / 2, 7.0 / 2)` offers `3 3.5`, and
  `call_copies` doesn't copy a list that's given to a dataclass's constructor.
- **The program isn't run quite as a file is.** The key for `print(dir())` lacks the `__cached__`
  and `__file__` that `python3 q.py` prints, and `help(f)` is rejected as a NameError.
- **A loop that a variant makes endless can be slow.** Short `while` loops that call `max` on a
  growing list took 6 to 12 seconds, and one took 22 with `--pairs`, where README.md says that pairs
  add about a second. `--steps 1000` brought that down to 2.
