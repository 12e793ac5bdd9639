# Notes

## Open questions
- Should the copy that `b = a` or `f(a)` makes keep repeated rows together? Today it separates them,
  so `a = b = [[0] * 2] * 2` can give an option that `assignment_copies` explains along with
  `repeated_rows_separate`.
- Should `double_slash_keeps_fraction` make `6 // 2` into `3.0`? Today it does, as `/` would, though
  its explanation only speaks of `7 // 2`.
- What should a program print if it catches the error for position 0 under `index_from_one`, and
  prints the message? Today the option has "there's no position 0", which Python never says.

## Rules that must always hold
1. Exactly one option is what the program prints, and the key names that option.
2. No two options look the same.
3. Every wrong option is what the program would print under the misunderstanding named for it. It's
   explained only by misunderstandings that, as they're worded, would lead a student to it.
4. An answer that points to fewer misunderstandings is never passed over for one that points to
   more.
5. If too few distinct answers arise, the question is rejected with the reason. It's never padded.
6. No program or variant keeps the command running forever.
7. No wrong option is too long, by the limit in README.md. A question that has enough usable answers
   isn't rejected for having a long one too.

## Other rules
- A file is decoded as Python would: UTF-8, unless a line such as `# coding: cp949` says otherwise.
- The program is rejected if it raises an exception, exits with an error, prints nothing visible,
  or prints or contains control characters other than tabs and line ends. Standard error is ignored.
- It's also rejected if it calls `input`, `open` or `breakpoint`, or imports a module that isn't in
  `PURE_MODULES` in src/interpreter.py. That rules out `sys`, `time` and `random`, even with a seed.
- An output has to repeat in one more run, or in 24 more if the program may use sets or hashes.
- A step is a statement, an item of a comprehension or a call of a lambda. Since one step can take
  any time or memory, each run also gets 10 seconds and 512 MiB.
- A variant that breaks any of those rules gives no answer, and the others are still used. So an
  error, or printing nothing, is never an option.
- Each variant has one misunderstanding, applied throughout the program.
- Outputs that differ only in indentation, blank lines or the number of spaces look the same. A line
  break in place of a space is a difference, and so is a space in place of none.
- An answer that several misunderstandings share is used only when needed, and is explained by each.
- Among equally telling answers, the order in src/misunderstandings.stet decides.
- Under `index_from_one`, position 0 is an error, and negative positions are unchanged.
- The misunderstandings of `/`, `//`, `%` and `**` apply to numbers, and not to a class's own
  operators. An operation that fails for the student too has Python's own message.
- `left_to_right` leaves a minus sign alone, so `-2 ** 2` is still -4.
- `shallow_copy_is_deep` applies to a slice, a built-in `copy`, `list` of a list and `dict` of a
  dict. `repeated_rows_separate` applies to `*`, and not to `*=`.
- The copying misunderstandings apply to lists, tuples, dicts and sets, and not to other objects or
  to a lambda's parameters.
- `assignment_copies` and `call_copies` apply only where a container that the program already holds
  gets a further name or place, and there they copy at every depth. One that has just been built is
  left as it is, whatever it contains.
- In `a = b = value`, every target gets a copy. Unpacking, `*args` and `**keywords` go item by item.
  `*rest` and `b[:] = a` copy nothing, and nor does `a = f(a)` or a swap of variables, unless
  something else still holds the container.
- Telling whether a container with shared parts is held can take a search of the program's data. If
  a program hands on many thousands of those, that variant can run out of time.
- A parameter's own default counts as its default, even if the caller passes that very object.
  `default_is_fresh` copies it in each call, but rows that it repeats stay one object.
- `string_changes_in_place` applies to a plain variable, even one from outside the function, but not
  in comprehensions and lambdas.
- `while_stops_at_once` looks at the test after each statement in the loop, including those in inner
  loops, but lets a call or a `finally` finish. A test that raises there doesn't stop the loop. It
  leaves a loop alone if its test may have effects.
- `local_changes_global` leaves parameters, annotated locals and `nonlocal` names alone.
- Rejections and other messages are always in English.
