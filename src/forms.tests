// The forms that programs are drawn from. Each is a piece of Python, in which a hole such as $digit
// or $digit2 stands for more code of that kind. A hole that's repeated gets the same code.
//
// A form also says, in plain Python, how it's read by each student whose misunderstanding speaks of
// it. Every other student has to read it as it's written. These readings follow the explanations
// and NOTES.md, and mustn't borrow anything from the rewrites that they check.
import ./misunderstandings { Misunderstanding }

pub type Form { pub written: Text, readings: Map<Misunderstanding, Text> = Map() }

fn Form.new(written: Str) -> Form { Form { written } }

fn Form.reads(take self, student: Misunderstanding, reading: Str) -> Form {
  var form = self
  form.readings[student] = reading
  form
}

pub fn Form.as_read_by(self, student: Misunderstanding) -> Text {
  @readings.get(student) else @written
}

// A `name` is a variable that nothing else uses.
pub type Kind = case | simple | number | atom | digit | test | name

// Code that's already nested deeply gets the first form of its kind.
pub fn of(kind: Kind) -> List<Form> {
  match kind {
    :case => [Form(case)]
    :simple => simple_statements
    :number => numbers
    :atom => ["$digit", "x", "y", "(-$digit)", "($number)", "2.5"].map(Form.new)
    :digit => ["2", "0", "1", "3", "4"].map(Form.new)
    :test => tests
    :name => []
  }
}

// An error's message is printed too, since that's no more a student's to change than the rest.
const case = """
  x = 3
  y = -7
  try:
    $simple
    $simple2
  except Exception as error:
    print(repr(error))
  print(x, y)
  """

// The functions that the readings call. Most begin with the real operation, for its errors.
pub const beliefs = """
  def whole(a, b):
    a / b
    return toward_zero(a, b) if type(a) is type(b) is int else a / b
  def with_fraction(a, b):
    a // b
    return a / b
  def toward_zero(a, b):
    return a // b + 1 if a // b < 0 and a % b else a // b
  def left_over(a, b):
    return abs(a) % abs(b) * (-1 if a < 0 else 1) if a % b else a % b
  def quotient(a, b):
    a % b
    return a // b
  """

const numbers: List<Form> = [
  Form("$atom"),
  Form("$atom + $atom2"),
  Form("$atom - $atom2"),
  Form("$atom * $digit"),
  Form("$atom / $atom2").reads(:slash_drops_fraction, "whole($atom, $atom2)"),
  Form("$atom // $atom2")
    .reads(:double_slash_keeps_fraction, "with_fraction($atom, $atom2)")
    .reads(:division_toward_zero, "toward_zero($atom, $atom2)"),
  Form("$atom % $atom2")
    .reads(:percent_is_quotient, "quotient($atom, $atom2)")
    .reads(:division_toward_zero, "left_over($atom, $atom2)"),
  Form("$digit ** $digit2").reads(:power_is_product, "$digit * $digit2"),
  Form("$atom - $atom2 * $digit").reads(:left_to_right, "($atom - $atom2) * $digit"),
  Form("$atom * $digit - $atom2 + 1"),
  Form("$atom + $atom2 * $digit - 3 * 2")
    .reads(:left_to_right, "(($atom + $atom2) * $digit - 3) * 2"),
  Form("$atom + 3 * $digit ** 2")
    .reads(:left_to_right, "(($atom + 3) * $digit) ** 2")
    .reads(:power_is_product, "$atom + 3 * ($digit * 2)"),
]

const tests: List<Form> = [
  Form("$atom <= $atom2"),
  Form("$atom >= $digit"),
  Form("$atom != $digit"),
  Form("$digit < $atom").reads(:strict_includes_equal, "$digit <= $atom"),
  Form("$atom > $digit").reads(:strict_includes_equal, "$atom >= $digit"),
  Form("$digit < $atom <= $number").reads(:strict_includes_equal, "$digit <= $atom <= $number"),
  Form("not ($test) or $test2"),
]

const simple_statements: List<Form> = [
  Form("print($number)"),
  Form("print($test)"),
  Form(`print(f'값 {$number}', '%s' % x)`),
  Form("x = $number"),
  Form("y -= $number"),
  Form("x *= $digit"),
  Form("x += $number").reads(:plus_equals_replaces, "x = $number"),
  Form("y /= $atom").reads(:slash_drops_fraction, "y = whole(y, $atom)"),
  Form("y //= $atom")
    .reads(:double_slash_keeps_fraction, "y = with_fraction(y, $atom)")
    .reads(:division_toward_zero, "y = toward_zero(y, $atom)"),
  Form("y %= $atom")
    .reads(:percent_is_quotient, "y = quotient(y, $atom)")
    .reads(:division_toward_zero, "y = left_over(y, $atom)"),
  Form("x = $digit\nx **= $digit2").reads(:power_is_product, "x = $digit * $digit2"),
  Form("x, y = y, $number").reads(:swap_in_sequence, "x = y\ny = $number"),
]
