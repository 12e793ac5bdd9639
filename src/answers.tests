import random

fn look_alike(first: Str, second: Str, layout: Layout = :as_printed) -> Bool {
  Answer(first, layout).look == Answer(second, layout).look
}

test "the amount of white space doesn't tell two outputs apart" {
  spaced = each("1 2", "1 2 \n", "  1   2\n", "1\t2\n", "\n1 2\n\n", "1\u{a0}2", "1\u{3000}2")
  expect look_alike("1 2\n", spaced)
}

test "nor does the way that a character is encoded" {
  expect look_alike("한", "\u{1112}\u{1161}\u{11ab}")
  expect look_alike("12", "１２")
  expect look_alike("ab", "a\u{200b}b")
  expect look_alike("가 나", "가\u{3164}나")
}

test "nor do characters that many fonts draw alike" {
  expect look_alike("10", "lO")
  expect look_alike("cop", "\u{441}\u{3bf}\u{440}")
  expect look_alike("-3", "\u{2212}3")
}

test "nor do characters that are drawn as a gap, or as the same empty box" {
  expect look_alike("a\u{2800}", "a\u{2800}\u{2800}")
  expect look_alike("\u{e008}", "\u{e006}")
}

test "all the characters that have no agreed shape look the same" {
  box = Answer("\u{e000}").look
  for code in 0..=0x10ffff {
    char = Char.of(u32(code)) else continue
    if char.is_unsafe_to_print() or unicode.is_default_ignorable(char) { continue }
    if unicode.category(char).label is "Co" | "Cn" { expect Answer("{char}").look == box }
  }
}

fn set_text(numbers: [Int], item: Str) -> Text {
  "\{{numbers.map(number => item.replace("N", "{number}")).join(", ")}}"
}

test "two sets look the same just when they have the same items" (seed: Int) {
  var rng = random.new(seed), first = [0, 1, 10, -1], second = first
  rng.shuffle(edit first)
  rng.shuffle(edit second)
  item = each("N", "'N'", "'N, a: \}'", `"N'"`, "(N, 1)", "(1, (N, 2))", "frozenset(\{N, 7})")
  place = each("SET", "it's SET (1, 2", "[SET, SET]", "\{'a': SET, 'b': 1}", "1\nSET\n2")
  texts = [first, second].map(numbers => place.replace("SET", set_text(numbers[..3], item)))
  expect look_alike(texts[0], texts[1], each(Layout.all)) == (first[3] == second[3])
}

test "on one line, a brace or a quote from another line doesn't hide a set" {
  before = each("", `{`, `['{']`, `{ it's`, `{"`, `{a:`)
  after = each("", `}`, `['}']`, `it's }`, `"}`)
  texts = [[8, 0], [0, 8], [0, 9]].map(numbers => "{before}\n{set_text(numbers, "N")}\n{after}")
  expect look_alike(texts[0], texts[1], :one_line) and not look_alike(texts[0], texts[2], :one_line)
}

const clutter: List<Text> = [
  `{`,
  `}`,
  "(",
  ")",
  "[",
  "]",
  "<",
  ">",
  "'",
  `"`,
  `\`,
  ":",
  ", ",
  " ",
  "a",
  "\n",
  `{'k': `,
]

fn drawn_clutter(edit rng: random.Rng) -> Text {
  List.filled_by(rng.below(7), _ => clutter[rng.below(clutter.size)]).join("")
}

test "whatever stands around them, a set's order is no difference and a dict's is one" {
  item = each("N", "'N'", "'N, a: \}'", `"N'"`, "(N, 1)", "frozenset(\{N, 7})", "<Day.A: N>")
  layout = each(Layout.all)
  var rng = random.new(0)
  for _ in 0..2000 {
    place = "{drawn_clutter(edit rng)}@{drawn_clutter(edit rng)}"
    sets = [[8, 0], [0, 8], [0, 9]].map(numbers => place.replace("@", set_text(numbers, item)))
    dicts = [[8, 0], [0, 8]].map(keys => place.replace("@", set_text(keys, "{item}: 1")))
    expect Answer(sets[0], layout).look == Answer(sets[1], layout).look
    expect Answer(sets[0], layout).look != Answer(sets[2], layout).look
    expect Answer(dicts[0], layout).look != Answer(dicts[1], layout).look
  }
}

test "order does count outside a set" {
  expect not look_alike("[1, 2]", "[2, 1]")
  expect not look_alike(`{1: 0, 2: 0}`, `{2: 0, 1: 0}`)
  expect not look_alike(`{(1, 2), (3, 4)}`, `{(1, 4), (3, 2)}`)
}

test "differences that a reader can see do" {
  expect not look_alike("1 2", each("12", "1\n2", "2 1", "1.0 2", "[1, 2]"))
  expect not look_alike("True", "true")
  expect not look_alike("간", "가ㄴ")
}

test "an output that can't be put on paper is no answer" {
  expect Answer(each("", "\n", " \t\n", "\u{200b}", "\u{3164}")) fails :blank
  expect Answer(each("1\r2", "12\x08", "\x1b[8m1", "\u{202e}21")) fails :control_characters
}

test "an answer keeps its exact text" { expect Answer("  １ \n").text == "  １ \n" }

test "a length counts code points, apart from white space at the very end" {
  text = each("abc", "가나😀", "\u{1112}\u{1161}\u{11ab}", "a\nb", " \na", "a\u{3000}b")
  expect Answer("{text}{each("", "\n", " \t\n\n", "\u{3000}\u{a0}\n")}").length() == 3
  expect Answer("a \nb").length() == 4
}

test "on paper, an output keeps its indentation and its inner blank lines" {
  expect Answer("\n  1  2 \n\n\t3\t\n \n").lines == ["", "  1  2", "", "\t3"]
}

test "on one line, an output's lines are trimmed and joined, and keep their inner spaces" {
  expect Answer("\n  1  2 \n\n\t3\t4\t\n \n5", :one_line).lines == ["1  2 3\t4 5"]
  expect Answer("\u{3000}가\u{3000}나\u{a0}\n\u{3000}\n다\n", :one_line).lines
    == ["가\u{3000}나 다"]
}

test "on one line, an output keeps its invisible characters" {
  mark = each("\u{feff}", "\u{200b}", "\u{3164}")
  expect Answer("{mark}1\n{mark}\n2{mark}\n", :one_line).lines == ["{mark}1 {mark} 2{mark}"]
}

fn joined_slowly(text: Str) -> Text {
  text.split('\n').map(line => unicode.trim(line)).filter(line => not line.is_empty()).join(" ")
}

type Piece = Int where 0 <= it < 8

test "joining lines matches a plain model" (pieces: List<Piece>) {
  text =
    pieces.map(at => ["\n", " ", "\t", "\u{a0}", "\u{3000}", "\u{feff}", "1", "가"][at]).join("")
  expect on_one_line(text) == joined_slowly(text)
}

test "on one line, a line break looks like a space" {
  expect look_alike("1 2\n", each("1\n2\n", " 1 \n\n\t2", "1\n\u{200b}\n2"), :one_line)
  expect look_alike(`{1, 2}`, "\{2,\n1}", :one_line)
  expect not look_alike("1\n2\n", each("12", "2\n1", "1"), :one_line)
  expect Answer("1\n2", :one_line).looks_like("1 2") and not Answer("1\n2").looks_like("1 2")
}

test "joining its lines doesn't make an output fit for paper, or any shorter" {
  expect Answer(each("", "\n\n", "\u{200b}\n\u{3164}"), :one_line) fails :blank
  expect Answer(
    "1{each("\r", "\r\n", "\x0b", "\x0c", "\u{85}", "\u{2028}")}2",
    :one_line,
  ) fails :control_characters
  expect Answer("  a \n\n b\n", :one_line).length() == 8
}

test "retyping changes only what can't be seen" {
  expect retyped("if x:\n  print('한  ①O')\n") == "if x:\n  print('한  ①O')\n"
  expect retyped("\ta\u{3000}\u{1112}\u{1161}\u{11ab}\u{200b} \nb") == "    a 한\nb"
}
