# Notes

## Open questions
- A set of objects that print as `kim: 70` reads just like a dict. It's taken for one, so its order
  counts as a difference. Should a program that prints such a set be rejected instead?

## Rules that must always hold
1. Exactly one option is what the program prints, and the key names that option.
2. No two options look the same, as the sheet shows them. So none is the key with a set in another
   order, within README.md's limit.
3. Every wrong option is what the program would print under the misunderstanding, or the pair, named
   for it. It's explained only by ones that, as they're worded, would lead a student to it.
4. A single misunderstanding's answer is never passed over for a pair's, or for one that more
   misunderstandings share. Nor is a pair's for one that more pairs share.
5. If too few distinct answers arise, the question is rejected with the reason. It's never padded.
6. No program or variant keeps the command running forever.
7. No wrong option is too long, by the limit in README.md. A question that has enough usable answers
   isn't rejected for having a long one too.
8. No key or option comes from taking a set's items in its own order, within README.md's limit.
9. A wrong option is what its student would get for the whole program, within the reach given below.
   A pair's student holds both misunderstandings of the program as it's written.
10. `--pairs` never changes a question that's accepted without it.
11. No pair is offered or named where one misunderstanding explains the answer.
12. With `--one-line`, no option takes more than one line, and an option loses nothing but white
    space.
13. Having a set or `d.items()` never gets a program rejected for an error that it doesn't raise.

## Other rules
- A file is decoded as Python would: UTF-8, unless a line such as `# coding: cp949` says otherwise.
- The program is rejected if it raises an exception, exits with an error, prints nothing visible,
  or prints or contains control characters other than tabs and line ends. Standard error is ignored.
- It's also rejected if it calls `input`, `open`, `breakpoint` or `id`, or imports a module that
  isn't in `PURE_MODULES` in src/interpreter.py. That rules out `sys`, `time` and `random`, even
  with a seed. It may mention those four without calling them, or use their names itself.
- It's rejected if any answer would look different for the program as a reader would retype it: with
  no spaces at the ends of lines, no invisible characters, plain spaces for tabs and other gaps, and
  whole syllables for jamo.
- An output has to repeat in one more run, or in 24 more if the program may use sets or hashes, or
  uses `eval` or `exec`. Those runs have a larger stack, so it can't depend on the stack's size.
- Asking for a set's items counts as taking them, even if their order couldn't matter, as in
  `all(s)`, `Counter(s)` or `sum(x for x in s)`. `{*a, *b}` counts as a union.
- A program that runs, but fails when it's given the stand-ins that watch for a set's order, is
  rejected because it "can't be checked for relying on the order of a set". That takes something
  like `assert set.__bases__ == (object,)`.
- A step is a statement, an item of a comprehension or a call of a lambda. Since one step can take
  any time or memory, each run also gets 10 seconds and 512 MiB. A MemoryError counts even if the
  program catches it.
- A variant that breaks any of those rules gives no answer, and the others are still used. So an
  error, or printing nothing, is never an option.
- Nor does a variant give an answer if it prints a miscounted range itself, as `range(0, 4)`, or the
  message for position 0.
- Each variant has one misunderstanding, or with `--pairs` two, applied throughout the program.
- Outputs that differ only in indentation, blank lines or the number of spaces look the same. A line
  break in place of a space is a difference, except with `--one-line`. A space in place of none
  always is.
- The order of the items in a printed set, or in any braces with no colon, is no difference, even
  inside a string or beside a stray bracket or quote. The order of a dict's entries is one. A colon
  doesn't make a dict if it's in an item's own quotes or brackets, as in `<Day.MON: 1>`.
- With `--one-line`, answers are compared once their lines are joined. One that then looks like the
  key is no wrong answer, and those that look like each other are one option with all their causes.
  So a question that's accepted without it may need pairs, or be rejected.
- The white space that `--one-line` takes off is Unicode's, so it includes no-break and full-width
  spaces. Invisible characters stay, even a byte order mark, and a line that has one isn't blank.
- An answer that several misunderstandings share is used only when needed, and is explained by each,
  even by one whose own output is indented differently.
- Among equally telling answers, the order in src/misunderstandings.stet decides.
- Under `index_from_one`, position 0 is an error, and negative positions are unchanged. A class's
  own methods get their arguments as they're written.
- The misunderstandings of `/`, `//`, `%` and `**` apply to numbers, and not to a class's own
  operators. An operation that fails for the student too has Python's own message.
- Under `digits_are_numbers`, what `+` or `*` works out from digits is an `int` from then on, so
  `len` or a slice of it is an error. But `+` still joins it to text that isn't digits, and so too
  any `int` or `float` that `+` and `*` make of it. Any other number plus such text is an error.
- `left_to_right` leaves a minus sign alone, so `-2 ** 2` is still -4.
- `shallow_copy_is_deep` applies to a slice, a built-in `copy`, `list` of a list and `dict` of a
  dict. `repeated_rows_separate` applies to `*`, and not to `*=`.
- The copying misunderstandings apply to lists, tuples, dicts and sets, and not to other objects.
  All but `repeated_rows_separate` treat a `deque` as a list, and a `Counter`, `defaultdict` or
  `OrderedDict` as a dict, so `deque(a)` and `list(q)` are shallow copies too. A copy keeps its type
  and behavior.
- `call_copies` applies to a lambda as to any function. A generator's arguments are copied when it
  starts.
- `assignment_copies` and `call_copies` apply only where a container that the program already holds
  gets a further name or place, and there they copy at every depth. One that has just been built is
  left as it is, whatever it contains.
- A copy under those two or `shallow_copy_is_deep` has its original's shape: parts that were one
  object are one new object. No two copies share a part. Only `repeated_rows_separate` separates
  parts, which it does at every depth. If `a` contains itself, `a[:]` contains a copy of `a`.
- In `a = b = value`, every target gets a copy. Unpacking, `*args` and `**keywords` go item by item.
  `*rest` and `b[:] = a` copy nothing, and nor does `a = f(a)` or a swap of variables, unless
  something else still holds the container.
- Telling whether a container with shared parts is held can take a search of the program's data. If
  a program hands on many thousands of those, that variant can run out of time. So can
  `repeated_rows_separate`, if `*` repeats a dozen containers that all hold each other.
- `default_is_fresh` works out a default in each call that leaves it out, and not at the definition.
  Its names mean what they do where the function or lambda is defined, even in a class, with their
  values at the call. So `x=a` is `a` itself, and `lambda i=i: i` sees the latest `i`. A default
  with `:=`, `yield` or `await` in it makes that variant give no answer.
- `string_changes_in_place` applies to a plain variable, even one from outside the function, and to
  an item of a list or dict, unless its class has its own `__getitem__` or `__setitem__`. It doesn't
  apply to an attribute, or in comprehensions and lambdas. Its methods are `capitalize`, `lower`,
  `upper`, `swapcase`, `title`, `replace` and the three strips. Each one in a chain changes the
  string, until anything else breaks the chain.
- `while_stops_at_once` looks at the test after each statement in the loop, including those in inner
  loops, but lets a call or a `finally` finish. A test that raises there doesn't stop the loop. It
  doesn't look where that may have effects, as a call, an iterator or a class's own method may.
- `local_changes_global` leaves parameters, annotated locals and `nonlocal` names alone.
- `equal_left_out` takes values to be equal if `==` says so.
- Under `else_always_runs`, the `else` runs after whichever branch was taken, unless that branch
  leaves by `return`, `break`, `continue` or an error.
- `for_gives_positions` applies to subclasses too. If a list changes size in the loop, the positions
  go on for as long as its items would.
- Under `while_one_more_pass` and `loop_runs_once`, `continue` ends the last pass like any other,
  and the loop's `else` then runs. `loop_runs_once` takes no second item, makes no second test and
  leaves comprehensions alone.
- `base_case_ends_all` applies to methods and lambdas, and to a function that calls itself through
  others, which end too. Two closures from one `def` are two functions. A call that raises hasn't
  finished. The calls end as if by `return`, so a `finally` runs and an `except` doesn't. Coroutines
  are left alone, like generators.
- Under `next_line_in_loop`, all the statements that semicolons join on the line move in together,
  and into one loop only. A `break` or `continue` that moves then belongs to that loop. A line that
  opens a block, such as `if s > 0: print(s)`, stays where it is.
- No misunderstanding applies inside a type hint.
- A misunderstanding is paired even if its own output is unusable or only looks like the key, or if
  it crashes Python.
- A rejection leaves out the pairs that gave no answer, or whose answer was dropped.
- A pair's answer that would look different for the retyped program rejects the question, as a
  single one does.
- In a pair, `assignment_copies` copies in each turn of `swap_in_sequence`, but not at a `+=` that
  `plus_equals_replaces` misreads. `while_stops_at_once` looks at the test as its student reads it,
  before and after a line that `next_line_in_loop` moves in, but not between the turns of a swap.
- Rejections and other messages are always in English.
