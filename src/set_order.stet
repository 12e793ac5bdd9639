// Takes the order out of printed sets, since {1, 2} and {2, 1} are the same answer.

// A bracket that's still open, and where each of its items starts in the sorted line.
type Group { may_be_set: Bool, starts: List<Size>, open_angles: Size = 0 }

// Each level is copied into the next, so this bounds the work.
const max_nesting = 100

// Sorts the items of each set in a line, even one that's in a string. A set is sorted as it closes,
// so a bracket that's never closed can't hide it.
pub fn with_sets_sorted(line: Str) -> Text {
  var done = "", groups = Deque<Group>(), rest = line
  while not rest.is_empty() {
    is_outside = groups.is_empty() and rest[0] != '{'
    token = if is_outside { rest[..rest.find_or_end('{')] } else { first_token(rest) }
    rest = rest[token.size..]
    if is_outside {
      done.add(token)
    } else if token is "\{" | "(" | "[" {
      done.add(token)
      groups.push_back(Group { may_be_set: token == "\{", starts: [done.size] })
      if groups.size > max_nesting { _ = groups.pop_front() }
    } else if token is "}" | ")" | "]" {
      if groups.pop_back() is some(group) and group.may_be_set { group.sort_items(edit done) }
      done.add(token)
    } else {
      groups[groups.size - 1].add(token, edit done)
    }
  }

  done
}

fn Group.add(edit self, token: Str, edit done: Text) {
  if token.size > 1 and token[0] is '\'' | '"' {
    done.add(token[..1])
    done.add(with_sets_sorted(token[1..token.size - 1]))
    done.add(token[..1])
    return
  }

  done.add(token)
  match token {
    ", " => @starts.push(done.size)
    "<" => @open_angles += 1
    ">" if @open_angles > 0 => @open_angles -= 1
    // A colon marks a dict, unless it's in an item such as <Day.MON: 1>.
    ":" if @open_angles == 0 => @may_be_set = false
    else => {}
  }
}

// The group's last item runs to the end of `done`.
fn Group.sort_items(self, edit done: Text) {
  items = List.filled_by(@starts.size, at => {
    end = if @starts.get(at + 1) is some(next) { next - ", ".size } else { done.size }
    copy done[@starts[at]..end]
  })

  done.replace_range(@starts[0], done.size, items.sorted().join(", "))
}

// That's a quoted string, an escape, the comma and space between items, or one character.
fn first_token(text: Str) -> Str {
  if text.bytes is [',', ' ', ..] | ['\\', '\\' | '\'' | '"', ..] { return text[..2] }
  if text[0] is '\'' | '"' {
    var at = 1
    while at < text.size and text[at] != text[0] {
      at += if text[at] == '\\' { 2 } else { 1 }
    }

    // Unless it ends as a string in a container does, it's a stray quote, as in "it's".
    if text.get(at + 1) is some(',' | ':' | ')' | ']' | '}' | '>') { return text[..at + 1] }
  }

  (_, size) = text.bytes.decode_char(0) else panic("the text isn't empty")
  text[..size]
}

expect with_sets_sorted(`{2, 1} {'k': {'b', 'a\''}, 0: 1} {4, 3`)
  == `{1, 2} {'k': {'a\'', 'b'}, 0: 1} {4, 3`

type Piece = Int where 0 <= it < 11

test "sorting sets only moves characters" (pieces: List<Piece>) {
  line = pieces.map(at => [`{`, `}`, "(", ")", ", ", ":", "'", `"`, `\`, "가", "1"][at]).join("")
  expect with_sets_sorted(line).char_list().sorted() == line.char_list().sorted()
}
