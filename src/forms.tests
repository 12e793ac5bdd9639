// The forms that programs are drawn from. Each is a piece of Python, in which a hole such as $digit
// or $digit2 stands for more code of that kind. A hole that's repeated gets the same code.
//
// A form also says, in plain Python, how it's read by each student whose misunderstanding speaks of
// it. Every other student has to read it as it's written. These readings follow the explanations
// and NOTES.md, and mustn't borrow anything from the rewrites that they check.
import ./misunderstandings { Misunderstanding }

pub type Form {
  pub written: Text,
  readings: Map<List<Misunderstanding>, Text> = Map(),
  parts: List<PartReading> = [],
  unfit_for: List<Misunderstanding> = [],
}

type PartReading { student: Misunderstanding, written: Text, reading: Text }

fn Form.new(written: Str) -> Form { Form { written } }

fn Form.reads(take self, student: Misunderstanding, reading: Str) -> Form {
  var form = self
  form.readings[[student]] = reading
  form
}

// A form needs this wherever both of a pair have a reading of the whole of it.
fn Form.both_read(
  take self,
  earlier: Misunderstanding,
  later: Misunderstanding,
  reading: Str,
) -> Form {
  var form = self
  form.readings[[earlier, later]] = reading
  form
}

// The student misreads just this part of the form, wherever it stands.
fn Form.reads_part(take self, student: Misunderstanding, written: Str, reading: Str) -> Form {
  Form { ..self, parts: @parts + [PartReading { student, written, reading }] }
}

// The form isn't drawn for this student, who has no reading of it that could be run.
fn Form.not_for(take self, student: Misunderstanding) -> Form {
  Form { ..self, unfit_for: @unfit_for + [student] }
}

pub fn Form.is_fit_for(self, student: Misunderstanding) -> Bool { not @unfit_for.has(student) }

pub fn Form.is_misread_by(self, student: Misunderstanding) -> Bool {
  @readings.has([student]) or @parts.any(part => part.student == student)
}

pub fn Form.as_read_by(self, held: [Misunderstanding]) -> Text {
  alone = held.filter_map(student => @readings.get([student]))
  if alone.size > 1 and not @readings.has(held) { panic("{@written} needs a reading for {held}") }
  var text: Text = @readings.get(held) else alone.first() else @written
  for part in @parts {
    if held.has(part.student) { text = text.replace(part.written, part.reading) }
  }

  text
}

// `top` is code outside any function, a `step` is a statement inside a loop, an `open_loop` has
// no `else`, and a `name` is a variable that nothing else uses.
pub type Kind =
  | case
  | top
  | block
  | statement
  | loop
  | open_loop
  | steps
  | step
  | jump
  | simple
  | number
  | atom
  | digit
  | test
  | range
  | position
  | first_position
  | slice
  | text
  | held_row
  | new_row
  | row
  | new_grid
  | error
  | bystander
  | name

// Code that's already nested deeply gets the first form of its kind.
pub fn of(kind: Kind) -> List<Form> {
  match kind {
    :case => [Form(case)]
    :top => tops
    :block => [Form("$statement\n$statement2")]
    :statement => statements + branches("$block")
    // A form that ends in an open loop can't say what line comes next.
    :loop => open_loops.map(form => form.not_for(:next_line_in_loop)) + loops_with_else
    :open_loop => open_loops
    :steps => [Form("$step\n$step2")]
    :step => steps + branches("$steps")
    :jump => jumps
    :simple => simple_statements + sequence_statements + sharing_statements
    :number => numbers
    :atom => atoms
    :digit => ["2", "0", "1", "3", "4"].map(Form.new)
    :test => tests
    :range => ranges
    :position => positions
    :first_position => [Form("0").reads(:index_from_one, "1")]
    :slice => slices
    :text => texts
    :held_row => ["a", "b", "g[$position]", "h[-1]"].map(Form.new)
    :new_row => new_rows
    :row => ["$held_row", "$new_row"].map(Form.new)
    :new_grid => new_grids
    :error => errors
    :bystander => bystanders.map(Form.new) + [with_else(enumeration)]
    :name => []
  }
}

// An error's message is printed too, since that's no more a student's to change than the rest.
// Its case is swapped, or a made-up message would cost all the cases in a program their outputs.
// Adding to each row at the end shows which are shared.
const case = """
  import copy
  x = 3
  y = -7
  i = 1
  n = 2
  s = ' aBcd'
  t = '12'
  a = [3, 1, 2, 5]
  b = [4, 6]
  g = [[1, 2], [3]]
  h = [b, a]
  d = dict(enumerate('abc', 0))
  try:
    $top
  except Exception as error:
    print(repr(error).swapcase())
  [$name.append(0) for $name in iter((*g, *h))]
  print(x, y, i, n, s, t, a, b, g, h, d)
  """

// The functions that the readings call. Most begin with the real operation, for its errors.
pub const beliefs = """
  def whole(a, b):
    a / b
    return toward_zero(a, b) if type(a) is type(b) is int else a / b
  def with_fraction(a, b):
    a // b
    return a / b
  def toward_zero(a, b):
    return a // b + 1 if a // b < 0 and a % b else a // b
  def left_over(a, b):
    return abs(a) % abs(b) * (-1 if a < 0 else 1) if a % b else a % b
  def quotient(a, b):
    a % b
    return a // b
  def position(i):
    if type(i) is not int or i < 0: return i
    if i == 0: raise IndexError("there's no position 0")
    return i - 1
  def through(items, start, stop, step=1):
    items[start:stop:step]
    places = range(len(items))
    last = stop + len(items) if stop < 0 else stop
    kept = [items[i] for i in places[start::step] if (i <= last if step > 0 else i >= last)]
    return ''.join(kept) if type(items) is str else kept
  def on_digits(a, sign, b):
    are_digits = all(str(each).strip('0123456789') == '' != each for each in (a, b))
    return eval(f'int(a) \{sign} int(b)') if are_digits else eval(f'a \{sign} b')
  def in_order(items, **keywords):
    items.sort(**keywords)
    return items[:]
  def positions(items, first):
    return items if type(items) is range else range(first, first + len(items))
  def one_more(test):
    while test(): yield
    yield
  def apart(value): return eval(repr(value))
  from copy import deepcopy as alike
  class Leave(BaseException): pass
  watches = []
  class Watch(BaseException):
    def __init__(self, test): self.test = test
    def __enter__(self): watches.append(self)
    def __exit__(self, kind, error, trace): return watches.pop() is error
  def glance():
    for watch in watches:
      try: is_over = not watch.test()
      except Exception: is_over = False
      if is_over: raise watch
  """

const tops: List<Form> = [
  Form("$block"),
  Form("$block"),
  Form("$block"),
  Form(function("", "a, b, g, h"))
    .reads(:local_changes_global, function("global y, i", "a, b, g, h"))
    .reads(:call_copies, function("", "alike(a), alike(b), alike(g), alike(h)"))
    .both_read(
      :call_copies,
      :local_changes_global,
      function("global y, i", "alike(a), alike(b), alike(g), alike(h)"),
    ),
  Form(function("", "[1, 2, 3], h=$new_grid, g=[a, a], b=$new_row")).reads(
    :local_changes_global,
    function("global y, i", "[1, 2, 3], h=$new_grid, g=[a, a], b=$new_row"),
  ),
  Form("def $name():\n  print($text)\n$name()")
    .reads(:string_changes_in_place, "def $name():\n  global s, t\n  print($text)\n$name()"),
  Form("class $name:\n  print($text)")
    .reads(:string_changes_in_place, "class $name:\n  global s, t\n  print($text)"),
  Form(closure("")).reads(:string_changes_in_place, closure("nonlocal s, t")),
  Form(mortal("+= $digit")).reads(:plus_equals_replaces, mortal("= $digit")),
  Form(mortal("*= $digit")),
  Form("$bystander\n$statement"),
  Form("$bystander\n$statement"),
]

// Its last line shows any variables that a rewrite has added.
fn function(declaration: Str, containers: Str) -> Text {
  """
    def $name(x, n, s, t, a, b, g, h):
      {declaration}
      y, i = 5, 2
      $block
      g[-1].append(9)
      print(x, y, i, n, s, t, a, b, g, h)
      print([name for name in locals() if not name.isidentifier()])
    $name(x, n, s, t, {containers})
    """
}

// This shows just when an object is freed.
fn mortal(change: Str) -> Text {
  """
    class $name:
      __count = 1
      def __del__(self): print('freed', self.__count)
      def run():
        $name2 = $name()
        $name2.__count {change}
        del $name2
        print('deleted')
    $name.run()
    """
}

fn closure(declaration: Str) -> Text {
  """
    def $name(s, t):
      def $name2():
        {declaration}
        print($text)
      $name2()
      print(s, t)
    $name(s, t)
    """
}

const statements: List<Form> = [
  Form("$simple"),
  Form("$simple"),
  Form("$simple"),
  Form("$simple"),
  Form("$loop").reads(:break_leaves_all_loops, "try:\n  $loop\nexcept Leave: pass"),
  Form("$loop").reads(:break_leaves_all_loops, "try:\n  $loop\nexcept Leave: pass"),
  Form("$open_loop\nprint(i, $number); print(n)")
    .reads(
      :break_leaves_all_loops,
      "try:\n  $open_loop\nexcept Leave: pass\nprint(i, $number); print(n)",
    )
    .reads(:next_line_in_loop, "$open_loop\n  print(i, $number); print(n)")
    .both_read(
      :break_leaves_all_loops,
      :next_line_in_loop,
      "try:\n  $open_loop\n    print(i, $number); print(n)\nexcept Leave: pass",
    ),
]

// `body` is the hole for what they contain.
fn branches(body: Str) -> List<Form> {
  every_branch = """
    $name = $test
    if $name:
      {body}
    $name2 = $test2
    if $name2:
      $simple
    if not ($name or $name2):
      $simple2
    """

  [
    Form("if $test:\n  {body}"),
    with_else("if $test:\n  $simple\nelse:\n  {body}"),
    with_else("if $test:\n  $simple\nelse:\n  if $test2:\n    {body}"),
    Form("if $test:\n  $simple\nelif $test2:\n  {body}")
      .reads(:every_true_branch, "if $test:\n  $simple\nif $test2:\n  {body}"),
    with_else("if $test:\n  {body}\nelif $test2:\n  $simple\nelse:\n  $simple2")
      .reads(:every_true_branch, every_branch)
      .reads_part(:else_always_runs, "not ($name or $name2)", "True"),
    Form("try:\n  {body}\nexcept Exception as error:\n  print(repr(error).swapcase())"),
  ]
}

fn with_else(written: Str) -> Form {
  Form(written).reads_part(:else_always_runs, "else:", "if True:")
}

// The form has a `for` statement over these items.
fn Form.over(take self, items: Str) -> Form {
  @reads_part(:loop_runs_once, items, "{items}[:1]")
    .reads_part(:for_gives_positions, items, "positions({items}, $first_position)")
}

const open_loops: List<Form> = [
  Form("for i in $range:\n  $steps").over("$range"),
  Form("for $name in 'ab':\n  for i in (1, 2, 3):\n    $jump\n    $step\n  print($name)")
    .over("'ab'")
    .over("(1, 2, 3)")
    .reads_part(:next_line_in_loop, "print", "  print"),
]

const loops_with_else: List<Form> = [
  Form("for i in (1, 2, 3):\n  print(i)\n  $steps\nelse:\n  print('else')").over("(1, 2, 3)"),
  while_loop("$name >= 1"),
  while_loop("$name >= 1 and $name >= 0").reads_part(:and_or_swapped, " and ", " or "),
  while_loop("$name >= 1 and abs(n)").not_for(:and_or_swapped),    // With `or`, it may never end.
  while_loop("$name >= 1 and d[n - 1]").not_for(:and_or_swapped),  // This fails once n is 0.
]

// The student glances at the tests of all the loops that are running, after anything that they read
// has changed.
fn while_loop(test: Str) -> Form {
  watched = """
    $name = 3
    while {test}:
      with Watch(lambda: {test}):
        $name -= 1
        glance()
        $steps
    else:
      print('else')
    """

  Form("$name = 3\nwhile {test}:\n  $name -= 1\n  $steps\nelse:\n  print('else')")
    .reads(:while_stops_at_once, watched)
    .reads_part(:while_one_more_pass, "while {test}:", "for $name2 in one_more(lambda: {test}):")
    .reads_part(:loop_runs_once, "while {test}:", "for $name2 in 'a' * bool({test}):")
    .reads_part(:equal_left_out, ">=", ">")
}

const steps: List<Form> = [
  Form("$simple").reads(:while_stops_at_once, "$simple\nglance()"),
  Form("$simple").reads(:while_stops_at_once, "$simple\nglance()"),
  Form("n -= 1\nprint(n)").reads(:while_stops_at_once, "n -= 1\nglance()\nprint(n)"),
  Form("n -= 1\nprint(n)").reads(:while_stops_at_once, "n -= 1\nglance()\nprint(n)"),
  Form("$jump"),
  Form("$jump"),
  Form("$loop"),
  Form("$loop"),
  Form("for _ in 'a': pass\nelse:\n  $step"),
  Form("try:\n  $step\nfinally:\n  for _ in 'a': pass\n  print('finally')"),
]

const jumps: List<Form> = [
  Form("if $test: break")
    .reads(:break_skips_one, "if $test: continue")
    .reads(:break_leaves_all_loops, "if $test: raise Leave"),
  Form("if $test: continue").reads(:continue_ends_loop, "if $test: break"),
]

const numbers: List<Form> = [
  Form("$atom"),
  Form("$atom + $atom2"),
  Form("$atom - $atom2"),
  Form("$atom * $digit"),
  Form("$atom / $atom2").reads(:slash_drops_fraction, "whole($atom, $atom2)"),
  Form("$atom // $atom2")
    .reads(:double_slash_keeps_fraction, "with_fraction($atom, $atom2)")
    .reads(:division_toward_zero, "toward_zero($atom, $atom2)"),
  Form("$atom % $atom2")
    .reads(:percent_is_quotient, "quotient($atom, $atom2)")
    .reads(:division_toward_zero, "left_over($atom, $atom2)"),
  Form("$digit ** $digit2").reads(:power_is_product, "$digit * $digit2"),
  Form("$atom - $atom2 * $digit").reads(:left_to_right, "($atom - $atom2) * $digit"),
  Form("$atom * $digit - $atom2 + 1"),
  Form("$atom + $atom2 * $digit - 3 * 2")
    .reads(:left_to_right, "(($atom + $atom2) * $digit - 3) * 2"),
  Form("$atom + 3 * $digit ** 2")
    .reads(:left_to_right, "(($atom + 3) * $digit) ** 2")
    .reads(:power_is_product, "$atom + 3 * ($digit * 2)")
    .both_read(:power_is_product, :left_to_right, "(($atom + 3) * $digit) * 2"),
]

const atoms: List<Form> = [
  Form("$digit"),
  Form("x"),
  Form("y"),
  Form("i"),
  Form("2.5"),
  Form("(-$digit)"),
  Form("($number)"),
  Form("($number)"),
  Form("len($text)"),
  Form("sum($range)"),
  Form("sum($name for $name in b)")
    .reads(:for_gives_positions, "sum(positions(b, $first_position))"),
  Form("a[$position]"),
  Form("a.index(2)").reads(:index_from_one, "(a.index(2) + 1)"),
  Form("s.find('c', $position)").reads(:index_from_one, "(s.find('c', $position) + 1 or -1)"),
]

const tests: List<Form> = [
  Form("$atom <= $atom2").reads(:equal_left_out, "$atom < $atom2"),
  Form("$atom >= $digit").reads(:equal_left_out, "$atom > $digit"),
  Form("x >= 3").reads(:equal_left_out, "x > 3"),
  Form("$atom != $digit"),
  Form("i != $digit"),
  Form("x > 3").reads(:strict_includes_equal, "x >= 3"),
  Form("$digit < $atom").reads(:strict_includes_equal, "$digit <= $atom"),
  Form("$atom > $digit").reads(:strict_includes_equal, "$atom >= $digit"),
  Form("$digit < $atom <= $number")
    .reads(:strict_includes_equal, "$digit <= $atom <= $number")
    .reads(:equal_left_out, "$digit < $atom < $number")
    .both_read(:strict_includes_equal, :equal_left_out, "$digit <= $atom < $number"),
  Form("not ($test) or $test2").reads(:and_or_swapped, "not ($test) and $test2"),
  Form("($atom and $atom2 or $digit)").reads(:and_or_swapped, "(($atom or $atom2) and $digit)"),
]

const simple_statements: List<Form> = [
  Form("print($number)"),
  Form("print($test)"),
  Form(`print(f"값 {$number}", '%s' % x)`),
  Form("x = $number"),
  Form("y -= $number"),
  Form("x *= $digit"),
  Form("x += $number").reads(:plus_equals_replaces, "x = $number"),
  Form("y /= $atom").reads(:slash_drops_fraction, "y = whole(y, $atom)"),
  Form("y //= $atom")
    .reads(:double_slash_keeps_fraction, "y = with_fraction(y, $atom)")
    .reads(:division_toward_zero, "y = toward_zero(y, $atom)"),
  Form("y %= $atom")
    .reads(:percent_is_quotient, "y = quotient(y, $atom)")
    .reads(:division_toward_zero, "y = left_over(y, $atom)"),
  Form("x = $digit\nx **= $digit2").reads(:power_is_product, "x = $digit * $digit2"),
  Form(
    "def $name(depth):\n  return depth * $name(depth - 1) - 1 if depth else $digit\nx = $name($digit2)"
  ).reads(:base_case_ends_all, "x = $digit"),
  Form("x, y = y, $number").reads(:swap_in_sequence, "x = y\ny = $number"),
]

const ranges: List<Form> = [
  Form("range($digit)")
    .reads(:inclusive_range, "range($digit + 1)")
    .reads(:range_from_one, "range(1, $digit + 1)")
    .both_read(:inclusive_range, :range_from_one, "range(1, $digit + 1)"),
  Form("range($digit, $digit2)").reads(:inclusive_range, "range($digit, $digit2 + 1)"),
  Form("range(0, $digit, 2)").reads(:inclusive_range, "range(0, $digit + 1, 2)"),
  Form("range(4, $digit, -1)").reads(:inclusive_range, "range(4, $digit - 1, -1)"),
  Form("range(*[1, $digit])").reads(:inclusive_range, "range(1, $digit + 1)"),
  Form("(1, 2, 3)"),
]

const positions: List<Form> = [
  Form("$digit").reads(:index_from_one, "position($digit)"),
  Form("2").reads(:index_from_one, "1"),
  Form("x").reads(:index_from_one, "position(x)"),
  Form("-1"),
  Form("-3"),
]

const slices: List<Form> = [
  Form("a[$position:]"),
  Form("s[::-1]"),
  Form("a[:$position]").reads(:inclusive_slice, "through(a, None, $position)"),
  Form("s[$position:$position2]").reads(:inclusive_slice, "through(s, $position, $position2)"),
  Form("s[$position:0:-1]")
    .reads(:inclusive_slice, "s[$position::-1]")
    .reads(:index_from_one, "s[$position:position(0):-1]")
    .both_read(:index_from_one, :inclusive_slice, "s[$position:position(0):-1]"),
  Form("s[:$position:2]").reads(:inclusive_slice, "through(s, None, $position, 2)"),
  Form("a[$position:$position2:-1]")
    .reads(:inclusive_slice, "through(a, $position, $position2, -1)"),
]

const texts: List<Form> = [
  Form("s"),
  Form("t"),
  Form("'$digit'"),
  Form("s[$position]"),
  Form("($text + '$digit')").reads(:digits_are_numbers, "on_digits($text, '+', '$digit')"),
  Form("('$digit' + $text)").reads(:digits_are_numbers, "on_digits('$digit', '+', $text)"),
  Form("(t * $digit)").reads(:digits_are_numbers, "on_digits(t, '*', $digit)"),
  Form("s.upper()").reads(:string_changes_in_place, "(s := s.upper())"),
  Form("s.strip().lower()").reads(:string_changes_in_place, "(s := s.strip().lower())"),
  Form("t.replace('1', '$digit')")
    .reads(:string_changes_in_place, "(t := t.replace('1', '$digit'))"),
  Form("s.center(7, '.')"),
  Form("''.join([s.swapcase() for _ in 'a'])"),
]

const sequence_statements: List<Form> = [
  Form("print($text, s)"),
  Form("print($text, $text2)"),
  Form("s = $text"),
  Form("t += '$digit'")
    .reads(:digits_are_numbers, "t = on_digits(t, '+', '$digit')")
    .reads(:plus_equals_replaces, "t = '$digit'")
    .both_read(:digits_are_numbers, :plus_equals_replaces, "t = '$digit'"),
  Form("print(*$range, 2 in $range2)"),
  Form("print($slice, $slice2)"),
  Form("print(*enumerate(t), *enumerate(t, $digit))")
    .reads(:index_from_one, "print(*enumerate(t, 1), *enumerate(t, $digit))"),
  Form("print(sorted(a, reverse=True), sorted(s))")
    .reads(:sorted_in_place, "print(in_order(a, reverse=True), sorted(s))"),
  Form("a[$position] = $number"),
  Form("a[$position] //= 2")
    .reads(:double_slash_keeps_fraction, "a[$position] = with_fraction(a[$position], 2)")
    .reads(:division_toward_zero, "a[$position] = toward_zero(a[$position], 2)"),
  Form("a += [$number]").reads(:plus_equals_replaces, "a = [$number]"),
  Form("a[$position], a[-1] = a[-1], a[$position]")
    .reads(:swap_in_sequence, "a[$position] = a[-1]\na[-1] = a[$position]"),
  Form("a.insert($position, $number)")
    .reads(:index_from_one, "$name = $number\na.insert($position, $name)"),
  Form("print(a.pop($position), a.pop())"),
  Form("a[1:2] = [7, 8, 9]")
    .reads(:index_from_one, "a[0:1] = [7, 8, 9]")
    .reads(:inclusive_slice, "a[1:3] = [7, 8, 9]")
    .both_read(:index_from_one, :inclusive_slice, "a[0:2] = [7, 8, 9]"),
  Form("del a[$position]"),
  Form("d[$digit] = d.pop($digit2)"),
  Form("print($error)"),
]

const new_rows: List<Form> = [
  Form("[$digit, $digit2]"),
  Form("[0] * 3"),
  Form("a[:]"),
  Form("b.copy()"),
  Form("list($range)"),
  Form("b + [1]"),
  Form("sorted(a)").reads(:sorted_in_place, "in_order(a)"),
]

const new_grids: List<Form> = [
  Form("[$row, $row2]"),
  Form("[$row] * 2").reads(:repeated_rows_separate, "apart([$row] * 2)"),
  Form("2 * [$row]").reads(:repeated_rows_separate, "apart(2 * [$row])"),
  Form("h[:]").reads(:shallow_copy_is_deep, "alike(h)"),
  Form("g[::-1]").reads(:shallow_copy_is_deep, "alike(g[::-1])"),
  Form("h.copy()").reads(:shallow_copy_is_deep, "alike(h)"),
  Form("list(g)").reads(:shallow_copy_is_deep, "alike(g)"),
  Form("copy.copy(h)").reads(:shallow_copy_is_deep, "alike(h)"),
  Form(`[*dict({0: $row}).values()]`).reads(:shallow_copy_is_deep, "[alike($row)]"),
  Form("copy.deepcopy(h)"),
  Form("h + [$row]"),
  Form("[$name for $name in g]").not_for(:for_gives_positions),  // It would have no rows.
  Form("list(reversed(h))"),
  Form("list(dict(key=$row).values())"),
]

const sharing_statements: List<Form> = [
  Form("b = $held_row").reads(:assignment_copies, "b = alike($held_row)"),
  Form("g[$position] = $held_row").reads(:assignment_copies, "g[$position] = alike($held_row)"),
  Form("g = h").reads(:assignment_copies, "g = alike(h)"),
  Form("a = b = $row").reads(:assignment_copies, "a = alike($row)\nb = alike(a)"),
  Form("b = $new_row"),
  Form("g = $new_grid"),
  Form("g = $new_grid"),
  Form("g = h + [a]\nh = $new_grid"),
  Form("g.append($row)"),
  Form("$held_row.append($number)"),
  Form("print(a is b, g == h)"),
  Form(with_default("[[0]]", "g"))
    .reads(:default_is_fresh, with_default("None", "g"))
    .reads(:call_copies, with_default("[[0]]", "alike(g)"))
    .both_read(:call_copies, :default_is_fresh, with_default("None", "alike(g)")),
  Form("def $name(v=x): print(v)\nx = $digit\n$name()")
    .reads(:default_is_fresh, "x = $digit\nprint(x)"),
]

fn with_default(default: Str, argument: Str) -> Text {
  """
    def $name(item, rows={default}):
      if rows is None: rows = [[0]]
      rows[-1].append(item)
      print(rows)
    $name(1), $name(2), $name(3, {argument})
    """
}

// A question may well ask what these raise.
const errors: List<Form> = [
  Form("s + 1").reads(:digits_are_numbers, "on_digits(s, '+', 1)"),
  Form("s < 1"),
  Form("None > x"),
  Form("s <= 1"),
  Form("s ** 2"),
  Form("a[s]"),
  Form("a[0.0]"),
  Form("a[:s]"),
  Form("range(2.5)"),
  Form("sorted(x)"),
  Form("x.upper()"),
]

// No misunderstanding speaks of these, though each looks like something that one does speak of.
const bystanders: List<Text> = [
  "def $name(range, sorted, enumerate, list): print(range(1), sorted(2), enumerate(3), list(4))\n"
    + "$name(str, float, bool, hex)",
  "class $name:\n  def __getitem__(self, at): return at\nprint($name()[0], $name()[1:2])",
  "class $name:\n  def __pow__(a, b): return 'power'\n  def __floordiv__(a, b): return 'floor'\n"
    + "  def __mod__(a, b): return 'mod'\nprint($name() ** 2, $name() // 2, $name() % 2)",
  "class $name:\n  def upper(self): return 1\n  def pop(self, at): return at\n"
    + "$name2 = $name()\nprint($name2.upper(), $name2.upper(), $name2.pop(0))",
  "class $name:\n  def copy(self): return g\nprint($name().copy() is g)",
  "import dataclasses\n@dataclasses.dataclass\nclass $name:\n  'Text.'\n  items: list[int]\n"
    + "print($name([1]), $name.__doc__, $name.__annotations__)",
  "def $name(*, key=0):\n  'Text.'\n  yield key\nprint(*$name(), $name.__doc__)",
  "match a:\n  case [3, *$name]: print($name)\n  case 1 + 2j: pass",
  "print('%d%%' % 5, 'ab' * 2, '1' '2', divmod(-7, 2), pow(2, 3), 1 << 2, d[0])",
  "$name, $name2 = divmod(7, 2)\n$name, *$name2 = 1, $name, $name2\nprint($name, $name2)",
  "$name = [-1, -2]\na[$name.pop()] *= 2\nprint($name)",
]

const enumeration =
  "import enum\nclass $name(enum.Enum):\n  A = B = 1\n  if x: C = 2\n  else: D = 3\nprint(*$name)"
