// Draws Python code from the forms in forms.tests, both as it's written and as a student reads it.
import random
import ./forms { Kind }
import ./misunderstandings { Misunderstanding }

pub data Code { written: Text, as_read: Text, misread_by: Set<Misunderstanding> = Set() }

// Each misunderstanding that's `held` makes a form that it misreads `favor` times as likely.
pub type Drawer { held: List<Misunderstanding>, favor: F64, rng: random.Rng, names_used: Int = 0 }

pub fn Drawer.new(held: [Misunderstanding], favor: F64, seed: Int) -> Drawer {
  Drawer { held, favor, rng: random.stream(seed, held.sum(student => Int(student))) }
}

// `outer` has the kinds of the forms that this code stands inside.
pub fn Drawer.draw(edit self, kind: Kind, outer: [Kind] = []) -> Code {
  if kind is :name {
    @names_used += 1
    return Code { written: "v{@names_used}", as_read: "v{@names_used}" }
  }

  choices = forms.of(kind).filter(choice => @held.all(student => choice.is_fit_for(student)))
  is_deep = outer.count(each => each == kind) >= 2
  weights =
    choices.map(choice => @favor.powi(@held.count(student => choice.is_misread_by(student))))
  form = choices[if is_deep { 0 } else { @rng.weighted(weights) else panic("no {kind.name} fits") }]
  var parts = Map<Text, Code>()
  reading = form.as_read_by(@held)
  for piece in "{form.written}\n{reading}".split('$').list()[1..] {
    hole = hole_at(piece)
    if not parts.has(hole) { parts[hole] = @draw(kind_of(hole), outer + [kind]) }
  }

  var misread_by = Set.of(@held.filter(student => form.is_misread_by(student)))
  for _, part in parts { misread_by.add_all(part.misread_by) }
  Code {
    misread_by,
    written: filled(form.written, hole => parts[hole].written),
    as_read: filled(reading, hole => parts[hole].as_read),
  }
}

const hole_chars = ascii_set("abcdefghijklmnopqrstuvwxyz_0123456789")

fn hole_at(piece: Str) -> Str { piece[..piece.skip(0, hole_chars)] }

fn kind_of(hole: Str) -> Kind {
  Kind.from_name(hole.trim_end_chars(ascii_set("0123456789"))) else panic("no kind fits {hole}")
}

// Code that takes several lines is indented like the line that has its hole.
fn filled(template: Str, code_for: fn(Str) -> Text) -> Text {
  var lines = List<Text>()
  for line in template.lines() {
    margin = line[..line.skip(0, " ")]
    pieces = line.split('$').list()
    var text = copy pieces[0]
    for piece in pieces[1..] {
      hole = hole_at(piece)
      text.add(code_for(hole).replace("\n", "\n{margin}"))
      text.add(piece[hole.size..])
    }

    lines.push(text)
  }

  lines.join("\n")
}

expect filled("if $a:\n  $b2", hole => "{hole}\n{hole}") == "if a\na:\n  b2\n  b2"
