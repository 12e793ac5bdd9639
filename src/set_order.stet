// Takes the order out of printed sets, since {1, 2} and {2, 1} are the same answer.

// A bracket that's still open. The last of its items is the one being read.
type Group { opener: Char, items: List<Text> = [""], has_colon: Bool = false }

// Each level is copied into the next, so this bounds the work.
const max_nesting = 100

// Sorts the items of each set in a line. From a brace that's never closed, the line is left as it
// is.
pub fn with_sets_sorted(line: Str) -> Text {
  var done = "", rest = line
  while rest.find('{') is some(start) and sorted_group(rest[start..]) is some((group, size)) {
    done.add(rest[..start])
    done.add(group)
    rest = rest[start + size..]
  }

  done + rest
}

// For a line that's joined from several, where a stray brace or quote from one mustn't hide a set
// from another. So each pair of braces is first read on its own.
pub fn with_joined_sets_sorted(line: Str) -> Text {
  var done = "", starts = Deque<Int>()
  for char in line.chars {
    if char == '{' { starts.push_back(done.size) }
    if starts.size > max_nesting { _ = starts.pop_front() }
    done.push_char(char)
    if char == '}' and starts.pop_back() is some(start) {
      done.replace_range(start, done.size, with_sets_sorted(done[start..]))
    }
  }

  with_sets_sorted(done)
}

// Reads from an opening brace to the one that closes it, and also returns how many bytes that is.
fn sorted_group(text: Str) -> (Text, Int)? {
  var group = Group { opener: '{' }, outer = List<Group>(), at = 1
  while at < text.size and outer.size <= max_nesting {
    token = first_token(text[at..])
    at += token.size
    match token {
      "\{" | "(" | "[" => outer.push(replace(edit group, Group { opener: Char(token[0]) }))
      "}" | ")" | "]" => {
        closed = "{group.text()}{token}"
        group = outer.pop() else return (closed, at)
        group.add(closed)
      }
      ", " => group.items.push("")
      else => {
        if token == ":" { group.has_colon = true }
        group.add(token)
      }
    }
  }

  none
}

// That's a quoted string, the comma and space between items, or one character.
fn first_token(text: Str) -> Str {
  if text.starts_with(", ") { return text[..2] }
  if text[0] is '\'' | '"' {
    var at = 1
    while at < text.size and text[at] != text[0] {
      at += if text[at] == '\\' { 2 } else { 1 }
    }

    return text[..min(at + 1, text.size)]
  }

  (_, size) = text.bytes.decode_char(0) else panic("the text isn't empty")
  text[..size]
}

fn Group.add(edit self, text: Str) { @items[@items.size - 1].add(text) }

fn Group.text(self) -> Text {
  items = if @opener == '{' and not @has_colon { @items.sorted() } else { @items }
  "{@opener}{items.join(", ")}"
}

expect with_sets_sorted(`{2, 1} {'k': {'b', 'a\''}, 0: 1} {4, 3`)
  == `{1, 2} {'k': {'a\'', 'b'}, 0: 1} {4, 3`

type Piece = Int where 0 <= it < 11

test "sorting sets only moves characters" (pieces: List<Piece>) {
  line = pieces.map(at => [`{`, `}`, "(", ")", ", ", ":", "'", `"`, `\`, "가", "1"][at]).join("")
  expect with_sets_sorted(line).char_list().sorted() == line.char_list().sorted()
  expect with_joined_sets_sorted(line).char_list().sorted() == line.char_list().sorted()
}
