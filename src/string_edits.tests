// Tries each chain of methods on a string in each place, under string_changes_in_place.
import ./misunderstandings { Misunderstanding }
import ./running { expect_no_difference, misread, output_of }

const student = Misunderstanding.string_changes_in_place

// The first part of each changes the string, and the rest only works on the result.
const chains: List<(Text, Text)> = [
  (".upper()", ""),
  (".strip().upper()", ""),
  (".strip().replace('a', 'c').title().swapcase()", ""),
  (".strip().upper()", ".split()"),
  (".strip()", ".center(6, '.').upper()"),
  (".strip()", "[::-1].upper()"),
  (".upper()", ".split()[0].lower().title()"),
  ("", ".join('xy').upper()"),
  ("", "[1].upper()"),
]

// In each of these, USE is a statement, and the second part is the place that holds ' ab '.
const places: List<(Text, Text)> = [
  ("s = ' ab '\nUSE", "s"),
  ("def f(s): USE\nf(' ab ')", "s"),
  ("s = ' ab '\ndef f(): USE\nf()", "globals()['s']"),
  ("class A:\n  s = ' ab '\n  USE", "s"),
  ("a = ['x', ' ab ']\nUSE", "a[1]"),
  ("a = [[' ab ']]\ndef f(): USE\nf()", "a[0][-1]"),
  ("d = \{(1, 2): ' ab '}\nUSE", "d[1, 2]"),
  ("import collections\nd = collections.defaultdict(lambda: ' ab ')\nUSE", "d['key']"),
  ("class A(list): pass\nA.items = A([' ab '])\nUSE", "A.items[0]"),
]

test "each method in an unbroken chain changes a variable or an item" {
  (code, place) = each(places)
  written = chains.map(((edits, rest)) => {
    code.replace("USE", "print([{place}{edits}{rest}], [{place}])")
  })

  as_read = chains.map(((edits, rest)) => {
    code.replace("USE", "{place} = {place}{edits}; print([{place}{rest}], [{place}])")
  })

  expect misread(student, written.join("\n")) == output_of(as_read.join("\n"))
}

test "each method has changed the string before the next one's arguments are worked out" {
  (start, place) = each(("s = ' a '", "s"), ("a = [' a ']", "a[0]"))
  source = "{start}\ndef f(): {place}.strip().replace({place}, 'b').upper()\nf()\nprint({place})"
  expect misread(student, source) == "B\n"
}

test "an item's owner and key are worked out once" {
  source = "a, b = ['x', ' y'], [0, 1]\n(print('owner') or a)[b.pop()].strip().upper()\nprint(a, b)"
  expect misread(student, source) == "owner\n['x', 'Y'] [0]\n"
}

test "anything else is left as it is" {
  source = each(
    "t = ('a',)\nprint(t[0].upper().lower(), t)",
    "a = [b'a']\nprint(a[0].upper().strip(), a)",
    "a = ['a']\nprint([a[0].upper() for _ in a], (lambda: a[0].upper())(), a[:][0].upper(), a)",
    "class A: s = 'a'\nprint(A.s.strip().upper(), A.s)",
    "class A:\n  def strip(self): return 'a'\nx = A()\n"
      + "print(x.strip().upper(), [x][0].strip(), type(x))",
    "class A(list):\n  def __setitem__(*_): print('set')\nprint(A('a')[0].upper())",
    "a = ['a']\ntry: a[1].upper()\nexcept IndexError as error: print(error)",
    "a = ['a']\ntry: a[0].strip(wrong=1)\nexcept TypeError as error: print(error)",
    "a = ['a']\ntry: a[0].upper(1)\nexcept TypeError as error: print(error)",
  )

  expect_no_difference(student, source)
}
