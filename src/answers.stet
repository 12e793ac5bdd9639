// A program's output as it would stand on an exam paper, and when two outputs look the same.
import unicode
import ./set_order

pub type Layout = as_printed | one_line

// A sheet shows just the `lines`, so the look is judged from those.
pub type Answer {
  pub readonly text: Text,
  pub readonly layout: Layout,
  pub readonly lines: List<Text>,
  pub readonly look: Text,
}
  claim @lines == laid_out(@text, @layout)
  claim @look == look_of(@lines)

  // A joined answer takes one line, and loses nothing but white space.
  claim if @layout == :one_line {
    @lines is [line] and not line.has('\n') and without_spaces(line) == without_spaces(@text)
  }

// Why an output can't be an option.
pub type Unshowable = blank | control_characters

pub fn Answer.new(text: Str, layout: Layout = :as_printed) -> Answer {
  claim if succeeds { result.text == text }
  claim if succeeds { result.layout == layout }

  if has_control_characters(text) { fail Unshowable.control_characters }
  lines = laid_out(text, layout)
  look = look_of(lines)
  if look.is_empty() { fail Unshowable.blank }
  Answer { text, layout, lines, look }
}

fn laid_out(text: Str, layout: Layout) -> List<Text> {
  match layout {
    :as_printed => lines_on_paper(text)
    :one_line => [on_one_line(text)]
  }
}

// Drops the white space at both ends, and makes one space of any run of it that has a line break.
fn on_one_line(text: Str) -> Text {
  claim not result.has('\n')
  claim without_spaces(result) == without_spaces(text)

  var line = "", spaces = ""
  for char in text.chars {
    invariant not line.has('\n')
    invariant without_spaces(line) + without_spaces(_rest) == without_spaces(text)
    invariant without_spaces(spaces) == []

    if char.is_space() {
      spaces.push_char(char)
    } else {
      proof utf8_chars_join(line, spaces)
      proof utf8_chars_join(line, " ")
      if not line.is_empty() {
        line.add(if spaces.has('\n') { " " } else { spaces })
      }

      line.push_char(char)
      spaces.clear()
    }
  }

  line
}

spec fn without_spaces(text: [u8]) -> [Int] { utf8_chars(text).filter(code => not is_white(code)) }

// Unicode's White_Space.
spec fn is_white(code: Int) -> Bool {
  code is 9..=13 | 32 | 0x85 | 0xa0 | 0x1680 | 0x2000..=0x200a
    or code is 0x2028 | 0x2029 | 0x202f | 0x205f | 0x3000
}

// Leaves out the white space at the end of each line, and of the whole text.
pub fn lines_on_paper(text: Str) -> List<Text> {
  claim every line in result { not line.has('\n') }
  claim result.flat_map(line => ink_of(line)) == ink_of(text)

  lines = text.trim_end().lines()
  trimmed = lines.map(line => copy line.trim_end())
  proof trimming_keeps_ink(text)
  proof utf8_chars_lines(text.trim_end(), code => is_ink(code))
  prove every line in lines { ink_of(line.trim_end()) == ink_of(line) } by {
    trimming_keeps_ink(line)
  }

  proof flat_map_same(trimmed, line => ink_of(line), lines, line => ink_of(line))
  trimmed
}

// The characters of a text, apart from ASCII's white space and byte order marks.
spec fn ink_of(text: [u8]) -> [Int] { utf8_chars(text).filter(code => is_ink(code)) }

spec fn is_ink(code: Int) -> Bool { code is not 9..=13 | 32 | 0xfeff }

proof fn trimming_keeps_ink(text: Str) {
  claim ink_of(text.trim_end()) == ink_of(text)

  spec rest = text.bytes[text.trim_end().size..]
  utf8_chars_cut(text, text.trim_end().size)
  utf8_chars_trimmed(rest, code => is_ink(code))
  prove rest.trim().size == 0
}

pub fn Answer.looks_like(self, output: Str) -> Bool { @look == look_of(laid_out(output, @layout)) }

// Counts code points, leaving out any white space at the very end.
pub fn Answer.length(self) -> Int {
  (shown, _) = unicode.split_suffix_where(@text, char => char.is_space())
  shown.char_count()
}

// Nobody would believe a wrong answer that's long, and far longer than the right one.
pub fn Answer.is_too_long_beside(self, correct: Answer) -> Bool {
  @length() > max(always_usable_length, max_length_ratio * correct.length())
}

const always_usable_length = 80
const max_length_ratio = 5

// A backspace, an escape or a direction mark can make any text look like any other.
pub fn has_control_characters(text: Str) -> Bool {
  text.chars.any(char => char.is_unsafe_to_print() and char is not '\n' | '\t')
}

// Keeps only what a reader can be sure of seeing: the words, and how they're divided into lines.
// A set's order doesn't count. It errs toward calling two outputs the same, since that only costs
// an option.
fn look_of(lines: [Text]) -> Text {
  var shapes = ""
  for char in unicode.nfkd(lines.join("\n")).chars {
    if shape_of(char) is some(shape) { shapes.push_char(shape) }
  }

  spaced = shapes.lines().map(line => unicode.words(line).join(" "))
  spaced.filter(line => not line.is_empty()).map(set_order.with_sets_sorted).join("\n")
}

// Returns what a reader would type in from the paper.
pub fn retyped(text: Str) -> Text {
  var typed = ""
  for char in text.replace("\t", "    ").chars {
    if is_gap(char) {
      typed.push(' ')
    } else if not unicode.is_default_ignorable(char) {
      typed.push_char(char)
    }
  }

  unicode.nfc(typed).split('\n').map(line => copy line.trim_end()).join("\n")
}

// Returns the character that stands for all those drawn like this one, or none if it's invisible.
fn shape_of(char: Char) -> Char? {
  if is_gap(char) { return ' ' }
  if unicode.is_default_ignorable(char) { return none }
  if unicode.category(char) is :private_use | :unassigned { return '□' }
  lookalikes.get(char) else char
}

// Unicode calls the Hangul fillers ignorable and the Braille blank a symbol, but fonts draw them as
// a space.
fn is_gap(char: Char) -> Bool {
  char is '\u{115f}' | '\u{1160}' | '\u{3164}' | '\u{ffa0}' | '\u{2800}'
    or (char.is_space() and char != '\n')
}

// Each group begins with an ASCII character. Most of the others are Greek or Cyrillic.
const lookalike_groups = """
  0OΟО 1lI|ΙІ AΑА BΒВ CС EΕЕ HΗН KΚК MΜМ NΝ PΡР TΤТ XΧХ YΥ ZΖ
  aа cс eе iі oοо pр xх yу -‐‒–− '‘’
  """

const lookalikes: Map<Char, Char> = map_to_first(lookalike_groups)

fn map_to_first(groups: Str) -> Map<Char, Char> {
  var firsts = Map<Char, Char>()
  for group in groups.words() {
    chars = group.char_list()
    for char in chars { firsts[char] = chars[0] }
  }

  firsts
}
