// Whole questions with --one-line.
import server/scenarios { run_command }
import /src/main { expect_sheet, rejected, with_tool }

const one_line_heading = "What does this program print? (Line breaks are shown as spaces.)"

test "with --one-line, a loop's lines are joined into one option" with scenarios {
  source = """
    i = 0
    s = 0
    while s <= 10:
        i += 1
        s += i
    print(i, s)
    """

  ending = """
    ① 1 1
    ② 5 15
    ③ 6 21
    ④ 1 1 2 3 3 6 4 10 5 15
    ⑤ 4 10

    Key: ②

    Explanations
    ① [loop_runs_once] Thinks a loop's body runs only once. It repeats.
    ② Correct. This is what the program prints.
    ③ [while_one_more_pass] Thinks while makes one more pass after a false test. It stops.
    ④ [next_line_in_loop] Reads the line after a loop as inside it. It runs afterwards.
    ⑤ [equal_left_out] Thinks <= and >= are false of equal values. They're true.
    """

  expect_sheet(source, "--one-line", ending, one_line_heading)
}

test "with --one-line, a while that ends early or late is told by its last numbers" with scenarios {
  source = """
    n = -7
    while n != -1 and n != 0:
        n = n // 2
        print(n)
    """

  ending = """
    ① -4 -2
    ② -4 -2 -1 -1
    ③ -3 -1
    ④ -4 -2 -1

    Key: ④

    Explanations
    ① [while_stops_at_once] Thinks while stops once its test is false. It finishes the pass.
    ② [while_one_more_pass] Thinks while makes one more pass after a false test. It stops.
    ③ [division_toward_zero] Thinks -7 // 2 is -3 and -7 % 2 is -1. They're -4 and 1.
    ④ Correct. This is what the program prints.
    """

  expect_sheet(source, "--options 4 --one-line", ending, one_line_heading)
}

test "with --one-line, the right option is trimmed and joined too" with scenarios {
  source = """
    for i in range(3):
        print(' ' * (2 - i) + '*' * (2 * i + 1))
    """

  ending = """
    ① * *** ***** *******
    ② *** ***** *******
    ③ * *** *****
    ④ *
    ⑤ * * * * *****

    Key: ③

    Explanations
    ① [inclusive_range] Thinks range() includes its stop value. It stops just before it.
    ② [range_from_one] Thinks range(n) counts from 1 to n. It counts from 0 to n - 1.
    ③ Correct. This is what the program prints.
    ④ [loop_runs_once] Thinks a loop's body runs only once. It repeats.
    ⑤ [left_to_right] Works out arithmetic from left to right, ignoring precedence.
    """

  expect_sheet(source, "--one-line", ending, one_line_heading)
}

test "with --one-line, a pair's option is on one line, and two causes still take two lines"
    with scenarios {
  source = """
    a, b = 48, 18
    while b != 0:
        a, b = b, a % b
    print(a)
    """

  ending = """
    ① 18 2 9
    ② 6
    ③ 18
    ④ 18 12 6
    ⑤ 9

    Key: ②

    Explanations
    ① [percent_is_quotient + next_line_in_loop] Thinks % gives the quotient. It gives the remainder. Reads the line after a loop as inside it. It runs afterwards.
    ② Correct. This is what the program prints.
    ③ [swap_in_sequence] Thinks a, b = b, a assigns in turn. It reads both values first.
      [loop_runs_once] Thinks a loop's body runs only once. It repeats.
    ④ [next_line_in_loop] Reads the line after a loop as inside it. It runs afterwards.
    ⑤ [percent_is_quotient] Thinks % gives the quotient. It gives the remainder.
    """

  expect_sheet(source, "--one-line --pairs", ending, one_line_heading)
}

test "with --one-line, the note is in Korean too" with scenarios {
  source = """
    scores = [70, 85, 60, 90, 55]
    count = 0
    for s in scores:
        if s >= 70:
            count += 1
    print(count)
    """

  ending = """
    ① 3
    ② 0
    ③ 1 2 2 3 3
    ④ 2
    ⑤ 1

    정답: ①

    해설
    ① 정답. 프로그램의 실제 실행 결과이다.
    ② [for_gives_positions] for x in a의 x를 인덱스로 본다. 실제로는 원소이다.
    ③ [next_line_in_loop] 반복문 다음 줄이 반복문 안에 있다고 본다. 실제로는 끝난 뒤에 실행된다.
    ④ [equal_left_out] 두 값이 같을 때 <=와 >=가 거짓이라고 본다. 실제로는 참이다.
    ⑤ [plus_equals_replaces] x += y가 x를 y로 바꾼다고 본다. 실제로는 x에 y를 더한다.
      [loop_runs_once] 반복문의 본문이 한 번만 실행된다고 본다. 실제로는 반복된다.
    """

  heading = "다음 프로그램의 실행 결과로 옳은 것은? (단, 줄 바꿈은 공백으로 나타낸다.)"
  expect_sheet(source, "--one-line --language ko --seed 3", ending, heading)
}

test "with --one-line, the note is there even if no option had a line break" with scenarios {
  source = """
    a = 7
    b = 2
    print(a / b, a // b, a % b, a ** b)
    """

  ending = """
    ① 3.5 3 1 49
    ② 3.5 3 1 14
    ③ 3 3 1 49
    ④ 3.5 3.5 1 49
    ⑤ 3.5 3 3 49

    Key: ①

    Explanations
    ① Correct. This is what the program prints.
    ② [power_is_product] Thinks 2 ** 3 is 2 * 3. It's 2 * 2 * 2.
    ③ [slash_drops_fraction] Thinks 7 / 2 is 3. It's 3.5, as / always gives a float.
    ④ [double_slash_keeps_fraction] Reads // as /, so 7 // 2 is 3.5 and 6 // 2 is 3.0. Both are 3.
    ⑤ [percent_is_quotient] Thinks % gives the quotient. It gives the remainder.
    """

  expect_sheet(source, "--one-line", ending, one_line_heading)
}

test "with --one-line, blank lines are left out, and spaces within a line stay" with scenarios {
  source = """
    print('  total:  ', 7 // 2)
    print()
    print('\\t', 2 ** 3, '  ')
    """

  ending = """
    ① total:   3.5 8
    ② total:   3 6
    ③ total:   3 8

    Key: ③

    Explanations
    ① [double_slash_keeps_fraction] Reads // as /, so 7 // 2 is 3.5 and 6 // 2 is 3.0. Both are 3.
    ② [power_is_product] Thinks 2 ** 3 is 2 * 3. It's 2 * 2 * 2.
    ③ Correct. This is what the program prints.
    """

  expect_sheet(source, "--one-line --options 3", ending, one_line_heading)
}

test "with --one-line, an option of twenty lines takes one" with scenarios {
  source = """
    c = 0
    for i in range(1, 21):
        if i % 2 == 0 and i % 3 == 0 or i == 5:
            c += 1
    print(c)
    """

  ending = """
    ① 1
    ② 0
    ③ 0 0 0 0 1 2 2 2 2 2 2 3 3 3 3 3 3 4 4 4
    ④ 2
    ⑤ 4

    Key: ⑤

    Explanations
    ① [plus_equals_replaces] Thinks x += y replaces x with y. It adds y to x.
    ② [and_or_swapped] Reads 'and' as 'or', and 'or' as 'and'. Only 'and' needs both.
      [loop_runs_once] Thinks a loop's body runs only once. It repeats.
    ③ [next_line_in_loop] Reads the line after a loop as inside it. It runs afterwards.
    ④ [percent_is_quotient] Thinks % gives the quotient. It gives the remainder.
    ⑤ Correct. This is what the program prints.
    """

  expect_sheet(source, "--one-line", ending, one_line_heading)
}

test "with --one-line, a rejection still shows line breaks" with scenarios {
  source = """
    a = [3, 9, 4, 9, 1]
    best = 0
    for i in range(1, len(a)):
        if a[i] > a[best]:
            best = i
    print(best, a[best])
    """

  with_tool(() => {
    rejection = run_command("- --one-line", input: source)
    expect rejection.exit_code == 1 and rejection.stderr.contains("prints 1 9 ⏎ 1 9 ⏎ 1 9 ⏎ 1 9\n")
    expect rejection == run_command("-", input: source)
    expect run_command("- --one-line --steps 2", input: source)
      == rejected("the program doesn't finish within 2 steps")
  })
}

test "an answer that's the key once it's joined is no wrong answer" with scenarios {
  source = `print(1, 2, sep='\n' if 1 < 1 else ' ')`
  reason = """
    it needs 1 distinct wrong answer, and has 0
      strict_includes_equal: prints what looks like the right answer
      No other misunderstanding changes the output.
    """

  with_tool(() => {
    expect run_command("- --options 2", input: source).exit_code == 0
    expect run_command("- --options 2 --one-line", input: source) == rejected(reason)
  })
}

test "answers that are the same once they're joined share an option, and a pair fills the gap"
    with scenarios {
  source = """
    a, b = 2 ** 3 == 6, 1 < 1
    print(a + b, 5, sep='\\n' if a else ' ')
    """

  ending = """
    ① 2 5
    ② 0 5
    ③ 1 5

    Key: ②

    Explanations
    ① [power_is_product + strict_includes_equal] Thinks 2 ** 3 is 2 * 3. It's 2 * 2 * 2. Thinks < and > are true of equal values. Only <= and >= are.
    ② Correct. This is what the program prints.
    ③ [power_is_product] Thinks 2 ** 3 is 2 * 3. It's 2 * 2 * 2.
      [strict_includes_equal] Thinks < and > are true of equal values. Only <= and >= are.
    """

  expect_sheet(source, "--one-line --options 3 --pairs", ending, one_line_heading)
}

test "the limit on length counts an output before it's joined" with scenarios {
  with_tool(() => {
    long_wrong =
      run_command("- --options 2 --one-line", input: `print('\n' * 80 + 'b' if 1 < 1 else 'a')`)
    expect long_wrong.exit_code == 1
    expect long_wrong.stderr.contains("strict_includes_equal: prints an answer too long")

    long_key = `print('b' * 100 if 1 < 1 else '\n' * 19 + 'a')`
    expect run_command("- --options 2 --one-line", input: long_key).stdout
      .contains(" {"b".repeat(100)}\n")
  })
}
