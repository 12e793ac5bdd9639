// Whole questions on division and on strings of digits.
import server/scenarios
import /src/main { expect_sheet, korean_heading }

test "the explanation of // fits a division with nothing left over" with scenarios {
  ending = """
    ① 3
    ② 3.0

    정답: ①

    해설
    ① 정답. 프로그램의 실제 실행 결과이다.
    ② [double_slash_keeps_fraction] //를 /로 보아 7 // 2를 3.5, 6 // 2를 3.0으로 본다. 실제로는 둘 다 3이다.
    """

  expect_sheet("print(6 // 2)", "--options 2 --language ko", ending, korean_heading)
}

test "what's worked out from digits compares as a number" with scenarios {
  ending = """
    ① 33 text
    ② 6 number

    Key: ①

    Explanations
    ① Correct. This is what the program prints.
    ② [digits_are_numbers] Thinks '1' + '2' is 3 and '2' * 3 is 6. They're '12' and '222'.
    """

  source = "b = '3' * 2\nif b == 6:\n    print(b, 'number')\nelse:\n    print(b, 'text')"
  expect_sheet(source, "--options 2", ending)
}

test "what's worked out from digits is an int that can be joined to text" with scenarios {
  ending = """
    ① 합: 3 [3] True <class 'int'>
    ② 합: 12 ['12'] False <class 'str'>

    Key: ②

    Explanations
    ① [digits_are_numbers] Thinks '1' + '2' is 3 and '2' * 3 is 6. They're '12' and '222'.
    ② Correct. This is what the program prints.
    """

  expect_sheet("c = '1' + '2'\nprint('합: ' + c, [c], c == 3, type(c))", "--options 2", ending)
}

pub const binary = """
  n = 13
  s = ""
  while n > 0:
      s = str(n % 2) + s
      n = n // 2
  print(s)
  """

test "one more pass gives a binary number a leading zero" with scenarios {
  ending = """
    ① 3
    ② 0136
    ③ 1101
    ④ 01101

    Key: ③

    Explanations
    ① [digits_are_numbers] Thinks '1' + '2' is 3 and '2' * 3 is 6. They're '12' and '222'.
    ② [percent_is_quotient] Thinks % gives the quotient. It gives the remainder.
    ③ Correct. This is what the program prints.
    ④ [while_one_more_pass] Thinks while makes one more pass after a false test. It stops.
    """

  expect_sheet(binary, "--options 4", ending)
}
