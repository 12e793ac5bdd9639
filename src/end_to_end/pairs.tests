// Whole questions with --pairs.
import server/scenarios { run_command }
import /src/main { expect_sheet, korean_heading, rejected, with_tool }

test "a pair fills the place that single misunderstandings leave" with scenarios {
  source = """
    a = [1, 2, 3]
    b = a
    b.append(4)
    print(a[1:3], len(a))
    """

  ending = """
    ① [2, 3] 4
    ② [2, 3, 4] 4
    ③ [1, 2, 3] 4
    ④ [2, 3] 3
    ⑤ [1, 2] 4

    Key: ①

    Explanations
    ① Correct. This is what the program prints.
    ② [inclusive_slice] Thinks a[i:j] includes a[j]. A slice stops just before it.
    ③ [index_from_one + inclusive_slice] Thinks a[1] is the first item. Positions start at 0. Thinks a[i:j] includes a[j]. A slice stops just before it.
    ④ [assignment_copies] Thinks b = a copies a list or dict. Both names share one object.
    ⑤ [index_from_one] Thinks a[1] is the first item. Positions start at 0.
    """

  expect_sheet(source, "--options 5 --pairs", ending)
}

test "a shared single answer is used before any pair's" with scenarios {
  source = """
    total = 0
    for i in range(3):
        total += i * 2
    print(total)
    """

  ending = """
    ① 6
    ② 12
    ③ 4
    ④ 2
    ⑤ 0
    ⑥ 0
      2
      6
      12
    ⑦ 0
      2
      6

    Key: ①

    Explanations
    ① Correct. This is what the program prints.
    ② [inclusive_range] Thinks range() includes its stop value. It stops just before it.
      [range_from_one] Thinks range(n) counts from 1 to n. It counts from 0 to n - 1.
    ③ [plus_equals_replaces] Thinks x += y replaces x with y. It adds y to x.
    ④ [range_from_one + loop_runs_once] Thinks range(n) counts from 1 to n. It counts from 0 to n - 1. Thinks a loop's body runs only once. It repeats.
    ⑤ [loop_runs_once] Thinks a loop's body runs only once. It repeats.
    ⑥ [inclusive_range + next_line_in_loop] Thinks range() includes its stop value. It stops just before it. Reads the line after a loop as inside it. It runs afterwards.
    ⑦ [next_line_in_loop] Reads the line after a loop as inside it. It runs afterwards.
    """

  expect_sheet(source, "--options 7 --pairs", ending)
}

test "a misunderstanding that only gives an error is still paired" with scenarios {
  source = """
    a = [4, 7, 9]
    t = 0
    for i in range(3):
        t = t + a[i] * i
    print(t)
    """

  ending = """
    ① 25
    ② 32
    ③ 45
    ④ 0
      7
      25
    ⑤ 0

    Key: ①

    Explanations
    ① Correct. This is what the program prints.
    ② [left_to_right] Works out arithmetic from left to right, ignoring precedence.
    ③ [range_from_one + index_from_one] Thinks range(n) counts from 1 to n. It counts from 0 to n - 1. Thinks a[1] is the first item. Positions start at 0.
    ④ [next_line_in_loop] Reads the line after a loop as inside it. It runs afterwards.
    ⑤ [loop_runs_once] Thinks a loop's body runs only once. It repeats.
    """

  expect_sheet(source, "--options 5 --pairs", ending)
}

test "a pair may edit the string at a position that it miscounts" with scenarios {
  source = """
    words = ['ab', 'cd', 'ef']
    words[1].upper()
    print(words[1], words)
    """

  ending = """
    ① AB ['AB', 'cd', 'ef']
    ② ab ['ab', 'cd', 'ef']
    ③ cd ['ab', 'cd', 'ef']
    ④ CD ['ab', 'CD', 'ef']

    Key: ③

    Explanations
    ① [index_from_one + string_changes_in_place] Thinks a[1] is the first item. Positions start at 0. Thinks a method like s.upper() changes s. It returns a new string.
    ② [index_from_one] Thinks a[1] is the first item. Positions start at 0.
    ③ Correct. This is what the program prints.
    ④ [string_changes_in_place] Thinks a method like s.upper() changes s. It returns a new string.
    """

  expect_sheet(source, "--pairs --options 4", ending)
}

test "a pair is explained in Korean too" with scenarios {
  ending = """
    ① 3.5 3
    ② 3.5 3.5
    ③ 3 3.5
    ④ 3 3

    정답: ①

    해설
    ① 정답. 프로그램의 실제 실행 결과이다.
    ② [double_slash_keeps_fraction] //를 /로 보아 7 // 2를 3.5, 6 // 2를 3.0으로 본다. 실제로는 둘 다 3이다.
    ③ [slash_drops_fraction + double_slash_keeps_fraction] 7 / 2를 3으로 본다. 실제로는 /의 결과가 실수이므로 3.5이다. //를 /로 보아 7 // 2를 3.5, 6 // 2를 3.0으로 본다. 실제로는 둘 다 3이다.
    ④ [slash_drops_fraction] 7 / 2를 3으로 본다. 실제로는 /의 결과가 실수이므로 3.5이다.
    """

  expect_sheet("print(7 / 2, 7 // 2)", "--pairs --options 4 --language ko", ending, korean_heading)
}

test "a rejection counts and lists the pairs' answers" with scenarios {
  reason = """
    it needs 5 distinct wrong answers, and has 4
      double_slash_keeps_fraction: prints -3.5 2
      division_toward_zero: prints -3 -1
      percent_is_quotient: prints -4 -3
      double_slash_keeps_fraction + percent_is_quotient: prints -3.5 -3
      No other misunderstanding changes the output.
    """

  with_tool(() => {
    expect run_command("- --pairs --options 6", input: "print(-7 // 2, -7 % 3)\n")
      == rejected(reason)
  })
}

test "a pair's answer can't turn on what's invisible, or spoil an accepted question"
    with scenarios {
  source = "a, b = 1 < 1, 2 ** 3 == 6\nprint(a, b, a * b * len('\u{200b}'))"
  with_tool(() => {
    accepted = run_command("- --options 3", input: source)
    expect accepted.exit_code == 0
      and run_command("- --options 3 --pairs", input: source) == accepted
    expect run_command("- --options 4 --pairs", input: source)
      == rejected("the program depends on white space or characters that can't be seen on paper")
  })
}
