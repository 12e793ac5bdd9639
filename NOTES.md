# Notes

## Rules that must always hold
1. Exactly one option is what the program prints, and the key names that option.
2. No two options look the same, as the sheet shows them. So none is the key with a set in another
   order, within README.md's limit.
3. Every wrong option is what the student who's named for it would get for the whole program, within
   the reach given below. It's explained only by misunderstandings that, as they're worded, would
   lead a student to it. A pair's student holds both of the program as it's written.
4. The most telling answers come first. None is passed over for one that more misunderstandings, or
   more pairs, share.
5. Pairs only fill the places that single misunderstandings leave. So `--pairs` never changes a
   question that's accepted without it, and no pair is offered or named where one misunderstanding
   explains the answer.
6. If too few distinct answers arise, the question is rejected with the reason. It's never padded.
7. No wrong option is too long, by the limit in README.md. A question that has enough usable answers
   isn't rejected for having a long one too.
8. No program or variant keeps the command running forever.
9. No key or option comes from taking a set's items in its own order, within README.md's limit.
10. Having a set or `d.items()` never gets a program rejected for an error that it doesn't raise.
11. With `--one-line`, no option takes more than one line, and an option loses nothing but white
    space.

## Which programs are accepted
- A file is decoded as Python would: UTF-8, unless a line such as `# coding: cp949` says otherwise.
- The program is rejected if it raises an exception, exits with an error, prints nothing visible,
  or prints or contains control characters other than tabs and line ends. Standard error is ignored.
- It's rejected for calling `input`, `open` or `breakpoint`, as it is for `id`. It may mention those
  four without calling them, or use their names itself.
- It may only import the modules in `PURE_MODULES` in src/interpreter.py. That rules out `sys`,
  `time` and `random`, even with a seed.
- It isn't run quite as a file is. Recursion about 990 deep is rejected as a RecursionError, though
  plain Python may allow it. `help` isn't defined, and `dir()` lacks `__file__` and `__cached__`.
- It's rejected if any answer, even a pair's, would look different for the program as a reader would
  retype it: with no spaces at the ends of lines, no invisible characters, plain spaces for tabs and
  other gaps, and whole syllables for jamo.
- An output has to repeat in one more run, or in 24 more if the program may use sets, hashes, a
  dict's `keys` or `items`, `eval` or `exec`. Those runs have a larger stack, so it can't depend on
  the stack's size.
- Asking for a set's items counts as taking them, even if their order couldn't matter, as in
  `all(s)`, `Counter(s)` or `sum(x for x in s)`. `{*a, *b}` counts as a union.
- A program that runs, but fails when it's given the stand-ins that watch for a set's order, is
  rejected because it "can't be checked for relying on the order of a set". That takes something
  like `assert set.__bases__ == (object,)`.
- A step is a statement, an item of a comprehension or a call of a lambda. Since one step can take
  any time or memory, each run also gets 10 seconds and 512 MiB. A MemoryError counts even if the
  program catches it.
- A variant that breaks any of these rules gives no answer, and the others are still used. So an
  error, or printing nothing, is never an option.
- Rejections and other messages are always in English.

## Comparing and choosing answers
- Outputs that differ only in indentation, blank lines or the number of spaces look the same. A line
  break in place of a space is a difference, except with `--one-line`. A space in place of none
  always is.
- The order of the items in a printed set, or in any braces with no colon, is no difference, even
  inside a string or beside a stray bracket or quote. The order of a dict's entries is one. A colon
  doesn't make a dict if it's in an item's own quotes or brackets, as in `<Day.MON: 1>`.
- The white space that `--one-line` takes off is Unicode's, so it includes no-break and full-width
  spaces. Invisible characters stay, even a byte order mark, and a line that has one isn't blank.
- An answer that several misunderstandings share is explained by each, even by one whose own output
  is indented differently.
- Among equally telling answers, the order in src/misunderstandings.stet decides. For pairs, it goes
  by the earlier member, and then by the later one.

## The reach of each misunderstanding
A misunderstanding applies throughout the program, but not inside a type hint, or inside a string
for `eval` or `exec`. These have further rules.

### Counting and positions
- Under `inclusive_range` and `range_from_one`, a variant gives no answer if it prints a miscounted
  range itself, as `range(0, 4)`. A label that reads the same, such as `range(1, 4):`, can lose a
  good answer in that way. `r.stop` and `r[1:]` can still show a miscounted range.
- Under `index_from_one`, position 0 is an error, and a variant that prints its message gives no
  answer. Negative positions are read rightly, and a class's own methods get their arguments as
  they're written. It doesn't reach `itemgetter(1)` or `'{0[1]}'.format(a)`.
- `for_gives_positions` applies to subclasses too, but not to `reversed(a)` or a `deque`. If a list
  changes size in the loop, the positions go on for as long as its items would.

### Copying
- The copying misunderstandings apply to lists, tuples, dicts and sets, and not to other objects. A
  copy keeps its type and behavior.
- `assignment_copies`, `call_copies` and `shallow_copy_is_deep` treat a `deque` as a list, and a
  `Counter`, `defaultdict` or `OrderedDict` as a dict. Their copy has its original's shape: parts
  that were one object are one new object. No two copies share a part.
- `assignment_copies` and `call_copies` apply only where a container that the program already holds
  gets a further name or place, and there they copy at every depth. One that has just been built
  isn't copied, whatever it contains. If a program hands on many thousands of containers with shared
  parts, the search for what holds them can make those variants run out of time.
- Under `assignment_copies`, every target of `a = b = value` gets a copy, and unpacking goes item by
  item. `*rest` and `b[:] = a` copy nothing, and nor does `a = f(a)` or a swap of variables, unless
  something else still holds the container.
- `call_copies` applies to a lambda as to any function, but not to a dataclass's constructor or a
  library's functions, such as `heapq.heappush`. `*args` and `**keywords` go item by item. A
  generator's arguments are copied when it starts.
- `shallow_copy_is_deep` applies to a slice, a built-in `copy`, `list` of a list and `dict` of a
  dict, and so to `deque(a)` and `list(q)` too. If `a` contains itself, `a[:]` contains a copy of
  `a`.
- `repeated_rows_separate` applies to `*`, and not to `*=`. It alone separates parts that were one
  object, which it does at every depth. It can run out of time if `*` repeats a dozen containers
  that all hold each other.

### Operators and strings
- The misunderstandings of `/`, `//`, `%` and `**` apply to numbers, and not to a class's own
  operators. An operation that fails for the student too has Python's own message.
- `slash_drops_fraction` applies only between two integers, so `7.0 / 2` is still 3.5.
- Under `digits_are_numbers`, what `+` or `*` works out from digits is an `int` from then on, so
  `len` or a slice of it is an error. But `+` still joins it to text that isn't digits, and so too
  any `int` or `float` that `+` and `*` make of it. Any other number plus such text is an error.
- `left_to_right` doesn't reach a minus sign, so `-2 ** 2` is still -4.
- `equal_left_out` takes values to be equal if `==` says so.
- `and_or_swapped` keeps the original grouping, so `a and b or c` is read as `(a or b) and c`.
- `string_changes_in_place` applies to a plain variable, even one from outside the function, and to
  an item of a list or dict, unless its class has its own `__getitem__` or `__setitem__`. It doesn't
  apply to an attribute, or in comprehensions and lambdas. Its methods are `capitalize`, `lower`,
  `upper`, `swapcase`, `title`, `replace` and the three strips. Each one in a chain changes the
  string, until anything else breaks the chain.

### Branches and loops
- Under `else_always_runs`, the `else` runs after whichever branch was taken, unless that branch
  leaves by `return`, `break`, `continue` or an error.
- `while_stops_at_once` looks at the test after each statement in the loop, including those in inner
  loops, but lets a call or a `finally` finish. A test that raises there doesn't stop the loop. It
  doesn't look where that may have effects, as a call, an iterator or a class's own method may.
- Under `while_one_more_pass` and `loop_runs_once`, `continue` ends the last pass like any other,
  and the loop's `else` then runs. `loop_runs_once` takes no second item, makes no second test and
  doesn't reach comprehensions.
- Under `next_line_in_loop`, all the statements that semicolons join on the line move in together,
  and into one loop only. A `break` or `continue` that moves then belongs to that loop. A line that
  opens a block, such as `if s > 0: print(s)`, stays where it is.

### Assignments and functions
- `swap_in_sequence` doesn't reach an inner swap, as in `(a, b), c = (b, a), a`.
- `local_changes_global` doesn't reach parameters, annotated locals or `nonlocal` names.
- `default_is_fresh` works out a default in each call that leaves it out, and not at the definition.
  Its names mean what they do where the function or lambda is defined, even in a class, with their
  values at the call. So `x=a` is `a` itself, and `lambda i=i: i` sees the latest `i`. A default
  with `:=`, `yield` or `await` in it makes that variant give no answer.
- `base_case_ends_all` applies to methods and lambdas, but not to generators or coroutines. It
  applies to a function that calls itself through others, which end too. So it's also named for a
  helper that's entered again through a callback, though that has no base case. Two closures from
  one `def` are two functions. A call that raises hasn't finished. The calls end as if by `return`,
  so a `finally` runs and an `except` doesn't.

## Pairs
- Every two misunderstandings that each make some difference alone are paired. That includes an
  error, a crash, running out of steps, and an output that's unusable or only looks like the key.
  It doesn't include running out of time or memory.
- These contradict each other, and are the only ones that are never paired:
  - `break_skips_one` and `break_leaves_all_loops`
  - `division_toward_zero` and either `double_slash_keeps_fraction` or `percent_is_quotient`
  - `while_one_more_pass` and either `while_stops_at_once` or `loop_runs_once`
- Neither member misreads the other's reading. So `break` and `continue` can trade places, and so
  can `<` and `<=`. Under `inclusive_range` with `range_from_one`, `range(3)` is 1, 2, 3. Under
  `index_from_one`, the positions that a `for` gives start at 1.
- `assignment_copies` copies in each turn of `swap_in_sequence`, but not at a `+=` that
  `plus_equals_replaces` misreads.
- `while_stops_at_once` looks at the test as its student reads it, before and after a line that
  `next_line_in_loop` moves in, but not between the turns of a swap.
- A pair's answer has to meet the same rules as a single one, and is dropped if it looks like the
  key or like a usable single answer. A rejection counts and lists the pairs' answers, and leaves
  out the pairs that gave none, or whose answer was dropped.
