// Whole questions on loops, branches and functions, as a textbook would set them.
import server/scenarios
import /src/main { expect_sheet, korean_heading }

test "a textbook sum gives five options" with scenarios {
  source = """
    i = 0
    s = 0
    while s <= 10:
        i += 1
        s += i
    print(i, s)
    """

  ending = """
    ① 1 1
    ② 5 15
    ③ 6 21
    ④ 1 1
      2 3
      3 6
      4 10
      5 15
    ⑤ 4 10

    Key: ②

    Explanations
    ① [loop_runs_once] Thinks a loop's body runs only once. It repeats.
    ② Correct. This is what the program prints.
    ③ [while_one_more_pass] Thinks while makes one more pass after a false test. It stops.
    ④ [next_line_in_loop] Reads the line after a loop as inside it. It runs afterwards.
    ⑤ [equal_left_out] Thinks <= and >= are false of equal values. They're true.
    """

  expect_sheet(source, "--options 5", ending)
}

test "the whole of the line after a loop is read as inside it" with scenarios {
  ending = """
    ① 22 3
    ② 20 1
    ③ 12 1
    ④ 2 1
    ⑤ 6 1

    Key: ③

    Explanations
    ① [next_line_in_loop] Reads the line after a loop as inside it. It runs afterwards.
    ② [inclusive_range] Thinks range() includes its stop value. It stops just before it.
    ③ Correct. This is what the program prints.
    ④ [loop_runs_once] Thinks a loop's body runs only once. It repeats.
    ⑤ [plus_equals_replaces] Thinks x += y replaces x with y. It adds y to x.
    """

  source = "s = 0; n = 0\nfor i in range(1, 4):\n    s += i\nn += 1; s *= 2\nprint(s, n)"
  expect_sheet(source, "--options 5", ending)
}

test "a break and a continue in an inner loop give six options" with scenarios {
  source = """
    t = 0
    for i in (1, 2):
        for j in (1, 2, 3, 4, 5):
            if j == 2:
                continue
            if j == 4:
                break
            t = t + j
    print(t)
    """

  ending = """
    ① 1
    ② 18
    ③ 8
    ④ 4
      8
    ⑤ 4
    ⑥ 2

    Key: ③

    Explanations
    ① [loop_runs_once] Thinks a loop's body runs only once. It repeats.
    ② [break_skips_one] Thinks break skips one pass of the loop. It ends the loop.
    ③ Correct. This is what the program prints.
    ④ [next_line_in_loop] Reads the line after a loop as inside it. It runs afterwards.
    ⑤ [break_leaves_all_loops] Thinks break ends every loop around it. It ends the innermost.
    ⑥ [continue_ends_loop] Thinks continue ends the loop. It goes on to the next pass.
    """

  expect_sheet(source, "--options 6", ending)
}

test "a textbook branch gives six options" with scenarios {
  source = """
    t = 0
    for s in [70, 85, 40]:
        if s >= 70 and s != 85:
            t = t + s
        else:
            t = t + 1
    print(t)
    """

  ending = """
    ① 70
      71
      72
    ② 195
    ③ 3
    ④ 70
    ⑤ 72
    ⑥ 73

    Key: ⑤

    Explanations
    ① [next_line_in_loop] Reads the line after a loop as inside it. It runs afterwards.
    ② [and_or_swapped] Reads 'and' as 'or', and 'or' as 'and'. Only 'and' needs both.
    ③ [equal_left_out] Thinks <= and >= are false of equal values. They're true.
      [for_gives_positions] Thinks for x in a gives positions. It gives the items.
    ④ [loop_runs_once] Thinks a loop's body runs only once. It repeats.
    ⑤ Correct. This is what the program prints.
    ⑥ [else_always_runs] Thinks else always runs. It runs only if no test was true.
    """

  expect_sheet(source, "--options 6", ending)
}

test "a chain of elifs is explained in Korean" with scenarios {
  source = """
    score = 80
    grade = 'F'
    if score > 80:
        grade = 'A'
    elif score > 70:
        grade = 'B'
    elif score > 60:
        grade = 'C'
    print(grade)
    """

  ending = """
    ① C
    ② B
    ③ A

    정답: ②

    해설
    ① [every_true_branch] 참인 elif가 모두 실행된다고 본다. 처음 참인 분기만 실행된다.
    ② 정답. 프로그램의 실제 실행 결과이다.
    ③ [strict_includes_equal] 두 값이 같을 때에도 <와 >가 참이라고 본다. 실제로는 거짓이다.
    """

  expect_sheet(source, "--options 3 --language ko", ending, korean_heading)
}

test "a textbook recursion offers its base case" with scenarios {
  source = """
    def f(n):
        if n >= 2:
            return n + f(n - 1)
        return 5
    print(f(4), f(2))
    """

  ending = """
    ① 5 5
    ② 12 5
    ③ 14 7

    Key: ③

    Explanations
    ① [base_case_ends_all] Thinks the base case ends every call. Each caller goes on.
    ② [equal_left_out] Thinks <= and >= are false of equal values. They're true.
    ③ Correct. This is what the program prints.
    """

  expect_sheet(source, "--options 3", ending)
}

test "a default, a chain of methods and an item are misread all the way" with scenarios {
  source = """
    n = 1
    def f(x=n, box=[]):
        box.append(x)
        return box
    f()
    n = 2
    s = ' hi '
    s.strip().upper()
    words = ['ab', 'cd']
    words[-1].upper()
    print(f(), '[' + s + ']', words)
    """

  ending = """
    ① [2] [ hi ] ['ab', 'cd']
    ② [1, 1] [HI] ['ab', 'CD']
    ③ [1, 1] [ hi ] ['ab', 'cd']

    Key: ③

    Explanations
    ① [default_is_fresh] Thinks a default argument is new in each call. It's made once.
    ② [string_changes_in_place] Thinks a method like s.upper() changes s. It returns a new string.
    ③ Correct. This is what the program prints.
    """

  expect_sheet(source, "--options 3", ending)
}

test "a function may be thought to sort its argument, or to change a global" with scenarios {
  source = """
    count = 0
    def rank(a):
        count = len(a)
        return sorted(a)
    scores = [3, 1, 2]
    print(rank(scores), scores, count)
    """

  ending = """
    ① [1, 2, 3] [1, 2, 3] 0
    ② [1, 2, 3] [3, 1, 2] 3
    ③ [1, 2, 3] [3, 1, 2] 0

    Key: ③

    Explanations
    ① [sorted_in_place] Thinks sorted(a) changes a. It returns a new list.
    ② [local_changes_global] Thinks x = 1 in a function changes the global x. It sets a local.
    ③ Correct. This is what the program prints.
    """

  expect_sheet(source, "--options 3", ending)
}
