// Tries each way of working a number out from digits with each use of it. Apart from being joined
// to text, it has to do just what Python's own number does.
import ./running { misread, output_of }

// Each line is tried on its own, and an error is printed in place of its value.
fn trying(start: Str, uses: [Text]) -> Text {
  tries = uses.map(use => "try: print(repr(({use})))\nexcept Exception as e: print(repr(e))")
  "import copy, json\nsix = 6\n{start}\n{tries.join("\n")}"
}

// The student takes `c` to be 6 after each of these.
const workings: List<Text> = [
  "c = '2' + '4'",
  "c = '3' * 2",
  "c = 2 * '03'",
  "c = '1' + '2' + '3'",
  "c = 2 + '2' * 1 * 2",
  "c = ('1' + '1') * ('1' + '2')",
  "c = ''\nfor digit in '123': c += digit",
  "a = ['1']\na[0] += '2'\na[0] *= 2\n[c] = copy.deepcopy(a)",
  "class A: n = '3'\nA.n *= 2\nc = A.n",
]

const number_uses: List<Text> = [
  "c, [c], \{c: c}, str(c), f'\{c:3}\{c!r}', '%d %s' % (c, c), json.dumps([c])",
  "c == 6, c == '6', c != 6, c < 10, c is six, six is not c, c in [6], c in ['6'], \{6: 1}[c]",
  "type(c), type(c).__name__, type(c) == int, type(c) != int, type(c) is int, c.__class__ is int",
  "isinstance(c, int), isinstance(c, str), isinstance(1, type(c)), issubclass(int, type(c))",
  "set(map(type, [c, 1])), [kind is int for kind in map(type, [c])], \{int: 'int'}[type(c)]",
  "c + 1, c * c, c - 1, -c, c / 4, c // 4, c % 4, c ** 2, c * 0.5, type(c * 0.5) is float",
  "'ab' * c, c * [0], 'abcdefg'[c], [*range(c)], sum([c, c]), sorted([10, c]), int(c), float(c)",
  "len(c)",
  "c[0]",
  "c[:1]",
  "[*c]",
  "'6' in c",
  "c in '6'",
  "c < '7'",
  "c.isdigit()",
  "'-'.join([c])",
  "int(c, 8)",
  "c + [1]",
  "c + None",
  "setattr(c, 'name', 1)",
  "c - 1 + 'a'",
  "'a' + int(c)",
  "'a' + 6",
  "'a' + 2 * 3",
  "'a' * '2'",
]

test "a number that's worked out from digits does just what Python's own does" {
  expect misread(:digits_are_numbers, trying(each(workings), number_uses))
    == output_of(trying("c = 6", number_uses))
}

test "it can be joined to other text, and so can what + and * make of it" {
  number = each("c", "c + 1", "1 + c", "c * 2", "-2 * c", "c + c", "c * c + 1", "c * 0.5")
  joins = ["(N) + '점'", "'합: ' + (N)", "'' + (N)", "'a' + (N) + '1'", "(N) + ' ' + (N)"]
  start = "n = NUMBER\ns = 'a'\ns += n\nn += 'b'"
  uses = joins.map(join => join.replace("N", number)) + ["s, n"]
  as_text = joins.map(join => join.replace("N", "str({number})")) + ["s, n"]
  expected = output_of(trying("c = 6\n{start.replace("NUMBER", "str({number})")}", as_text))
  for working in workings {
    source = trying("{working}\n{start.replace("NUMBER", number)}", uses)
    expect misread(:digits_are_numbers, source) == expected
  }
}
