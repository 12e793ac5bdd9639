// Whole questions on programs that use sets, or that are watched in case they do.
import server/scenarios { run_command }
import /src/main { expect_sheet, rejected, with_tool }

test "a program that relies on the order of a set is rejected, with the line" with scenarios {
  source = each(
    "a = [30, 10, 20, 10]\nb = list(set(a))\nprint(b[1])\n",
    "s = \{str(i) for i in range(200)}\ns.pop()\nprint('1' in s, 7 // 2)\n",
  )

  with_tool(() => {
    expect run_command("- --options 2", input: source)
      == rejected("the program relies on the order of a set (line 2)")
  })
}

test "looking at max doesn't hide that a program relies on the order of a set" with scenarios {
  code = each(
    "try:\n    print(max.__name__, list(s), 7 // 2)\nexcept Exception:\n    print('error')\n",
    "if type(max) == type(len):\n    print(list(s), 7 // 2)\nelse:\n    print('other')\n",
  )

  with_tool(() => {
    expect run_command("- --options 2", input: "s = \{30, 10, 20}\n{code}")
      == rejected("the program relies on the order of a set (line 3)")
  })
}

test "a program that fails only with the watch's stand-ins can't be checked" with scenarios {
  source = "s = \{1, 2}\nassert set.__bases__ == (object,)\nprint(len(s) // 2)\n"
  with_tool(() => {
    expect run_command("- --options 2", input: source)
      == rejected("the program can't be checked for relying on the order of a set")
  })
}

test "a set that's sorted and summed still makes a question" with scenarios {
  source = """
    s = set([30, 10, 20, 10])
    for x in sorted(s):
        print(x, end=' ')
    print(len(s), sum(s) // 2)
    """

  ending = """
    ① 10 20 30 3 30
    ② 10 20 30 3 30.0

    Key: ①

    Explanations
    ① Correct. This is what the program prints.
    ② [double_slash_keeps_fraction] Reads // as /, so 7 // 2 is 3.5 and 6 // 2 is 3.0. Both are 3.
    """

  expect_sheet(source, "--options 2", ending)
}

test "a loop over a dict's items may use the names of min and max" with scenarios {
  source = """
    d = \{'kim': [70, 81]}
    for name, scores in d.items():
        for f in (min, max):
            print(name, f.__name__, f(scores))
    """

  ending = """
    ① kim min 70
      kim max 81
    ② kim min 70

    Key: ①

    Explanations
    ① Correct. This is what the program prints.
    ② [loop_runs_once] Thinks a loop's body runs only once. It repeats.
    """

  expect_sheet(source, "--options 2", ending)
}

test "the same set in another order isn't a wrong answer" with scenarios {
  source = each(
    "def show(s): print(s)\nnumbers = set([10, 20, 30, 40, 50])\nshow(numbers)",
    "a = [8, 0]\nsorted(a)\nprint(set(a))",
  )

  with_tool(() => {
    expect run_command("- --options 2", input: source).stdout == ""
  })
}

test "nor is it beside a stray brace, or inside a string" with scenarios {
  set_time_limit(120s)
  start =
    "s = \{1, 2, 3, 4, 5, 6, 7, 8, 9, 16}\nfor i in [1, 2, 3, 4, 5, 6]:\n    s.remove(i)\nt = s"
  (arguments, shown) = each((`'{', t`, `{ SET`), (`{'left': str(t)}`, `{'left': 'SET'}`))
  ending = """
    ① {shown.replace("SET", `{2, 3, 4, 5, 6, 7, 8, 9, 16}`)}
    ② {shown.replace("SET", `{7, 8, 9, 16}`)}

    Key: ②

    Explanations
    ① [loop_runs_once] Thinks a loop's body runs only once. It repeats.
    ② Correct. This is what the program prints.
    """

  expect_sheet("{start}\nprint({arguments})", "--options 2", ending)
}
