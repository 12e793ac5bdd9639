fn trials_of(source: Str) -> Trials { run(read_program(source), 1000) }

test "each misunderstanding that changes the output gives a mistake or a dead end" {
  trials = trials_of("print('abc'[0:2])")
  expect trials.correct.text == "ab\n"
  expect trials.mistakes
    == [Mistake { misunderstanding: :inclusive_slice, answer: Answer("abc\n") }]
  expect trials.dead_ends.map(end => "{end.misunderstanding.name} {end.problem.phrase()}")
    == ["index_from_one raises IndexError: there's no position 0 (line 1)"]
}

test "a variant that never ends doesn't stop the others" {
  trials = trials_of("while 2 in range(0, 2): pass\nprint('abc'[1])")
  expect trials.dead_ends
    == [DeadEnd { misunderstanding: :inclusive_range, problem: :out_of_steps(1000) }]
  expect trials.mistakes.map(mistake => mistake.answer.text) == ["a\n"]
}

test "a program with no single output has no answer" {
  expect trials_of(
    each(`print({'가', '나', '다'})`, "print(*set('abc'))", "print(hash('a'))")
  ) fails :unsteady
}

test "a set is fine if its order doesn't show" {
  expect trials_of("print(*sorted(set('aba')))").correct.text == "a b\n"
}

test "a program that can't be put on paper has no answer" {
  expect trials_of(each("", "print(' ')")) fails :unshowable(:blank)
  expect trials_of(`print('1\r2')`) fails :unshowable(:control_characters)
  expect trials_of("print(1)  # \u{202e}") fails :faulted(_)
}

test "a run that's late or broken has no answer" {
  Python.run.answer_next(:timed_out)
  expect trials_of("print(1)") fails :out_of_time
  Python.run.answer_next(:malformed)
  expect trials_of("print(1)") fails :crashed
}
