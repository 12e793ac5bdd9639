# Wrong Answers With Reasons

This command is for exam setters who need believable wrong answers to the question "What does this
program print?" You give it a short Python program. It rewrites the program as students with each of
35 misunderstandings would read it, and runs those variants under a step limit. It then picks the
wrong answers that best tell those students apart, and prints the question, the key and an
explanation for each option.

## Running it
Build it with `stet build`, which needs CPython 3.11 or later, with ctypes, and a C compiler. That
writes tmp/main, and the folder tmp/main.foreign, which has to stay beside it. Then give it a
program:

```
$ tmp/main examples/scores.py
What does this program print?

    scores = [3, 1, 4]
    backup = scores
    for i in range(3):
        backup.append(i + 2)
    print(len(scores), sum(scores[1:5]))

① 7 10
② 3 5
③ 6 10
④ 6 14
⑤ 6 12

Key: ③

Explanations
① [inclusive_range] Thinks range() includes its stop value. It stops just before it.
② [assignment_copies] Thinks b = a copies a list or dict. Both names share one object.
③ Correct. This is what the program prints.
④ [inclusive_slice] Thinks a[i:j] includes a[j]. A slice stops just before it.
⑤ [range_from_one] Thinks range(n) counts from 1 to n. It counts from 0 to n - 1.
```

If too few distinct answers arise, it says why, on standard error:

```
$ tmp/main examples/fibonacci.py
wrong-answers: question rejected: it needs 4 distinct wrong answers, and has 3
  inclusive_range: prints 결과: 13
  swap_in_sequence: prints 결과: 32
  loop_runs_once, next_line_in_loop: prints 결과: 1
  No other misunderstanding changes the output.
```

| Option | Default | Meaning |
|-|-|-|
| `--options N` | 5 | It sets how many options there are, counting the right one. |
| `--pairs` | off | It fills any empty places from students who hold two misunderstandings. |
| `--one-line` | off | It shows each option on one line, with spaces for its line breaks. |
| `--steps N` | 100000 | It sets how many steps the program and each variant may take. |
| `--seed N` | 0 | It shuffles the options. The same program and seed give the same order. |
| `--language en\|ko` | en | It puts the question and its explanations in English or Korean. |

Give `-` as the program to read standard input. The exit code is 1 for a rejected question, 2 for a
bad command line or a file that can't be read, and 3 if the output was lost. NOTES.md says which
programs are accepted.

A wrong answer is unusable if it's longer than 80 characters and also more than five times as long
as the right answer, which may have any length. Characters are Unicode code points. A line break
counts as one, and white space at the very end is left out. An unusable answer is never offered or
counted, and adds no cause to another option. A rejection lists it as too long.

A program's text can't settle what `id` gives, so a program that calls it is rejected, even for
`id(a) == id(b)`, and a variant that calls it gives no answer. **Write `a is b` instead.** Other
ways of seeing an address, such as comparing two objects' `hash` or `repr`, aren't caught.

## What to check by hand
Each misunderstanding has a limited reach, which NOTES.md gives. **A program that goes beyond that
reach can get an option that's only partly misread,** which no student would write.

No two options look the same, but the command knows nothing of your font. It ignores the amount of
white space, invisible characters, Unicode forms, the order in a set and a short list of lookalikes
such as O and 0. Private and unassigned characters count as one.

A key that turns on `is` between equal constants, or on the order in which `__del__` runs at exit,
is accepted. It's this Python's key, and another Python may print something else.

## Pairs
With `--pairs`, if single misunderstandings give too few answers, the remaining places are filled
from students who hold two at once. It never changes a question that's accepted without it.

```
③ [index_from_one + inclusive_slice] Thinks a[1] is the first item. Positions start at 0. Thinks a[i:j] includes a[j]. A slice stops just before it.
```

NOTES.md says which misunderstandings are paired, and how a student holds two.

Each pair is another variant to run. That adds about a second for a short program, and ten or more
if it may use sets or a dict's `keys` or `items`, since each answer is then run 24 more times.

A variant that loops over a growing list, or waits on a `queue.Queue`, can take the whole 10 seconds
that a run is allowed, and pairs multiply that. A lower `--steps` helps with the first.

## One line for each option
With `--one-line`, each line of an output loses the white space at both its ends, blank lines are
left out, and the rest are joined with one space. Spaces within a line stay, and a long line isn't
wrapped or cut. The question always has a note, so that it gives no hint:

```
What does this program print? (Line breaks are shown as spaces.)
```

Answers are compared as they're shown, so two that differ only in where their lines break count as
one. A question on line breaks, such as one on `end=' '`, may then have too few answers. The limit
on length still counts what the program prints, and a rejection still shows a line break as ⏎.

## Sets
A set has no order, so a program is rejected if it takes items from a set or frozenset of two or
more in the set's own order: by a loop, a comprehension, unpacking, `pop`, `list`, `join`, `zip`,
`any` or any other function that loops over it. The reason gives the line. A variant that does so
gives no answer. **Write `sorted(s)` in place of `s`.**

You can still print a set, compare sets, and use `len`, `in`, the other set operations, and
`sorted`, `sum`, `min` or `max` of a set with no `key`. But a program that prints a set of two or
more strings is rejected, since their order changes between runs.

These ways round the rule remain, so check for them yourself:
- Taking a set's text apart, as in `str(s)[1]`, or going by its hashes or its `__reduce__`.
- `sum` where the order matters, as it does for tuples or in the rounding of floats, and `sorted`,
  `min` or `max` of items that tie or have no order, such as frozensets.
- A set that's written in a string for `eval` or `exec`, or that a library makes and keeps, such as
  a class's `__abstractmethods__`. Nor is `a & b` watched if both come from `map(dict.keys, ...)`.
- Choosing what to run by the inner workings of a set or a dict's view, such as `set.__bases__`,
  `type(s.union)` or `frozenset(f) is f`. The check uses stand-ins, which differ there.

A printed set is known only by its text, so another order of it can sometimes count as a different
answer. A set of objects that print as `kim: 70` is taken for a dict. A set with strings such as
`'}'` in it can be missed, if a stray brace and a stray quote both come before it.

## What's proved
The proofs cover the Stet code, whatever Python answers. They stop where Python is asked to run a
program, so they don't show that it applies the misunderstanding or the step limit rightly.

Nor do they show that every usable answer is kept. It's only tested that a program or an answer is
turned away just for a good reason, such as an error or being over the limit on length.

These are proved of the runs (src/trials.stet):
- Every answer comes from a run of the program in the file, and every run is given the step limit.
- The right answer is what Python printed for the program as it's written. Each wrong answer is what
  it printed under the misunderstanding, or the pair, that's given as its cause.
- Each of those answers was printed again by a further run.
- If the program has something that paper hides, such as a space at the end of a line, it's also run
  as a reader would retype it, and its answers look the same. What retyping changes is only tested.
- If the program may use sets, each answer has passed a run that watches for any use of their order.
  Which programs may, and what the watch notices, are only tested.
- If the program, or one misunderstanding's variant, is said to raise an error, it raised it in a
  run without that watch. The watch can still turn it away for a set's order, for the limits on
  steps and time, for a crash, or as one that can't be checked.
- No misunderstanding is overlooked: each gives an answer, is recorded as giving none, or was seen
  to make no difference.
- Pairs are used just when `--pairs` is given and single misunderstandings give too few answers.
- Then every pair that qualifies is run, and no other gives an answer. Which ones qualify, and their
  order, are only tested.

These are proved of the options, which are chosen from the answers that were kept
(src/questions.stet):
- Exactly one option is the program's own output, and the key is that option.
- No two options look the same as the sheet shows them. What "look the same" means is only tested.
- No wrong option is over the limit on length.
- Every wrong option is exactly the output of a misunderstanding or a pair that it names. It names
  all those whose answers look like it, and no others. It names no pair if one misunderstanding
  explains it.
- A single misunderstanding's answer is never passed over for a pair's, or for one that more
  misunderstandings share. No pair's is passed over for one that more pairs share.
- There are as many options as were asked for, unless too few distinct wrong answers were kept. Then
  the question is rejected.

These are proved of the sheet (src/sheets.stet, src/answers.stet and src/main.stet):
- Each option stands beside a number of its own, and the key gives the right option's number.
- Each explanation has its option's number. The key's says that it's correct, and any other gives
  the names and the wordings of each of that option's misunderstandings or pairs.
- The program loses nothing on paper but white space and byte order marks. That it keeps its
  indentation and line breaks is only tested.
- The program, and each line of an option after the first, are indented, so none can pose as an
  option or as the key.
- With `--one-line`, the question has its note, and every option takes one line and loses nothing
  but white space. Which spaces it keeps is only tested.
- Without `--one-line`, there's no note. That each option then shows its whole output, line by line,
  is only tested.
- The command writes one whole sheet, or none if the question is rejected. It exits with 0 if the
  sheet was written, with 3 if writing it failed, and with 1 for a rejection.

## What's only tested, or checked as it runs
- All the Python is only tested: the rewrites, the limits on a run and the watch on sets. Each
  rewrite, and each of the 590 pairs, is run on drawn programs, and has to print what plain Python
  prints for the student's own reading. Each rewrite also has cases that were worked out by hand.
- What "look the same" means, counting an answer's characters, the wording of a rejection, and
  reading the command line and the file are only tested.
- Whole sheets are compared with expected ones, and their keys with what plain Python prints.
- That a program prints the same thing every time is checked on each run, by running it again. That
  can miss an output that only rarely changes.
- Nothing but a reader checks that an explanation's words fit its rewrite, in either language.

## Changing it
`stet prove --thorough` proves the claims, and `stet test --thorough --scripts` runs all the tests.
A test runs Python through the helpers in src/running.tests, and the tests of whole questions are in
src/main.tests and src/end_to_end/.

src/misunderstandings.stet names and explains all the misunderstandings. To add one:
1. List it there.
2. Write a rewrite of the same name in src/rewrites/. src/node_facts.py says what to mark on the
   code that it builds. If it has to go before another in a pair, list it in `EARLY_TURNS` in
   `src/rewrites/__init__.py`.
3. Give it a test in src/misunderstandings.tests, and say in src/forms.tests how its student reads
   the code that it's about.
