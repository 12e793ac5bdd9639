// Runs the real main with drawn outputs in Python's place, and reads the sheet back.
import random
import unicode
import server/scenarios { run_command }
import /src/answers { Layout }
import /src/main { with_tool }
import /src/misunderstandings { Cause, Misunderstanding }
import /src/python { Python, StepLimit }
import /src/questions { OptionCount }
import /src/sheets

// A run prints a number, in one of these ways. Those of one `family` look the same, and those of
// none can't be options. On one line, family 5 looks like family 2.
table Style   | start: Str       | end: Str               | family: Int? {
  plain       | ""               | "\n"                   | 1
  unfinished  | ""               | ""                     | 1
  padded      | "\n \t"          | "  \n\n"               | 1
  invisible   | "\u{200b}"       | "\u{3000}\n"           | 1
  like_option | ""               | "\n② 2\n"              | 2
  gapped      | " "              | " \n\n②  2\n"          | 2
  like_key    | ""               | "\n\nKey: ①\n\n해설\n" | 3
  like_reason | "[call_copies] " | "\n"                   | 4
  unbroken    | ""               | " ② 2\n"               | 5
  too_long    | ""               | long_line              | none
  erased      | ""               | "\x08"                 | none
}

const long_line = "x".repeat(200)

data Output { number: Int, style: Style }

fn Output.text(self) -> Text { "{@style.start}{@number}{@style.end}" }

fn Output.look(self, layout: Layout) -> (Int, Int?) {
  (@number, if layout == :one_line and @style.family == 5 { some(2) } else { @style.family })
}

fn Output.looks_like(self, other: Output, layout: Layout) -> Bool {
  @look(layout) == other.look(layout)
}

fn Output.on_paper(self, layout: Layout) -> Text {
  text = @text()
  lines = text.split('\n').list()
  match layout {
    :as_printed => lines.map(line => line.trim_end()).join("\n").trim_end()
    :one_line => lines.map(line => unicode.trim(line)).filter(line => line != "").join(" ")
  }
}

fn flag_for(layout: Layout) -> Str {
  if layout == :one_line { "--one-line" } else { "" }
}

// `variants` has an output for each misunderstanding in turn, or none if that run never ends.
shared type FakePython {
  correct: Output,
  variants: List<Output?>,
  pairs: Map<Cause, Output> = Map(),
  too_slow: Misunderstanding? = none,
}

FakePython is Python {
  fn parse(self, file: [u8]) -> Python.parse {
    :ok(:valid(python.Program { source: file.utf8_lossy(), needs_watch_and_repeats: false }))
  }

  fn run(
    self,
    _source: Str,
    student: Cause?,
    _step_limit: StepLimit,
    manner: python.Manner,
  ) -> Python.run {
    if manner is :watching_sets { panic("the program has no sets") }
    output = match student {
      none => some(@correct)
      some(:single(mistaken)) if mistaken == @too_slow => return :timed_out
      some(:single(mistaken)) => @variants[Int(mistaken)]
      some(pair) => some(@pairs[pair])
    }

    :ok(if output is some(printed) { :printed(printed.text()) } else { :out_of_steps })
  }
}

// A line that starts at the left edge, along with the indented lines below it.
data Entry { label: Text, text: Text }

fn entries_of(sheet: Str) -> List<Entry> {
  var entries = List<Entry>()
  for line in sheet.lines() {
    (label, rest) = line.cut(' ')
    if not label.is_empty() {
      entries.push(Entry { label, text: rest else "" })
    } else {
      edit entry = entries[entries.size - 1]
      margin = " ".repeat(entry.label.char_count() + 1)
      entry.text.add("\n{line.trim_prefix(margin)}")
    }
  }

  entries.map(entry => Entry { ..entry, text: entry.text.trim_end() })
}

// Reads a sheet as a student and a marker would, knowing only what each run printed.
fn expect_true_sheet(
  sheet: Str,
  count: OptionCount,
  correct: Output,
  variants: [Output?],
  layout: Layout,
) {
  entries = entries_of(sheet)
  expect entries.size == 2 * count + 3
  options = entries[1..count + 1]
  key = entries[count + 1].text
  explanations = entries[count + 3..]
  expect Set.of(options.map(option => option.label)).size == count
  expect options
      .filter(option => option.text == correct.on_paper(layout))
      .map(option => option.label)
    == [key]

  outputs = [correct] + variants.filter_map(variant => variant)
  var shown = List<Output>()
  for at, option in options {
    output = outputs.first_where(other => other.on_paper(layout) == option.text)
      else fail NoAnswer {}
    expect output.style.family is not none
      and not shown.any(other => other.looks_like(output, layout))
    shown.push(output)

    explanation = explanations[at]
    expect explanation.label == option.label
    if option.label == key {
      expect explanation.text.starts_with("Correct.") or explanation.text.starts_with("정답.")
    } else {
      causes = Misunderstanding.all.filter(cause => {
        variants[Int(cause)] is some(variant) and variant.looks_like(output, layout)
      })

      expect explanation.text.lines().map(line => copy line.cut(' ').0)
        == causes.map(cause => "[{cause.name}]")
    }
  }
}

test "a sheet is true to any outputs" (seed: Int, language: sheets.Language) with scenarios {
  var rng = random.new(seed)
  layout = each(Layout.all)
  highest = rng.between(2, 60)
  outputs = List.filled_by(Misunderstanding.all.size + 1, _ => {
    Output { number: rng.between(2, highest), style: Style.all[rng.below(Style.all.size)] }
  })

  usable = Style.all.filter(style => style.family is not none)
  correct = Output { ..outputs[0], style: usable[rng.below(usable.size)] }
  variants = outputs[1..].map(output => if rng.chance(0.05) { none } else { some(output) })
  wrong = variants.filter_map(variant => variant).filter(output => {
    output.style.family is not none and not output.looks_like(correct, layout)
  })

  most = Set.of(wrong.map(output => output.look(layout))).size + 1
  source = "'''\nKey: ①\n② 2\n'''\n"
  command = "- --seed={seed} --language {language.name} {flag_for(layout)} --options"
  with Python = FakePython { correct, variants } {
    with_tool(() => {
      for count in [2, 5, most].filter(wanted => 2 <= wanted <= most) {
        outcome = run_command("{command} {count}", input: source)
        expect outcome.exit_code == 0
        expect_true_sheet(outcome.stdout, count, correct, variants, layout)
      }

      rejection = run_command("{command} {most + 1}", input: source)
      expect rejection.exit_code == 1 and rejection.stdout == ""
      expect rejection.stderr.contains(", and has {most - 1}\n")
    })
  }
}

// Just a few misunderstandings make a difference. A pair that mustn't be run has no output.
fn python_with_pairs(edit rng: random.Rng) -> FakePython {
  correct = Output { number: 2, style: :plain }

  // None of these contradict.
  var members = Misunderstanding.all[..12].filter(_ => rng.chance(0.6))
  too_slow = members.pop()
  var variants = Misunderstanding.all.map(_ => some(correct)), pairs = Map<Cause, Output>()
  for at, earlier in members {
    variants[Int(earlier)] = if rng.chance(0.2) { none } else { some(drawn_output(edit rng, 3, 4)) }
    for later in members[at + 1..] { pairs[:pair(earlier, later)] = drawn_output(edit rng, 2, 6) }
  }

  FakePython { correct, variants, pairs, too_slow }
}

fn drawn_output(edit rng: random.Rng, lowest: Int, highest: Int) -> Output {
  Output { number: rng.between(lowest, highest), style: Style.all[rng.below(Style.all.size)] }
}

// The names that explain each wrong answer, from the first answer to be used to the last.
fn FakePython.ranked_names(self, layout: Layout) -> List<List<Text>> {
  singles = Misunderstanding.all.filter_map(only => {
    @variants[Int(only)].map(output => (copy only.name, output))
  })

  var seen: List<Output> = [@correct], ranked = List<List<Text>>()
  for runs in [singles, @pairs.map((pair, output) => (pair.names(), output))] {
    var groups = List<List<Text>>()
    for (_, output) in runs {
      if output.style.family is none or seen.any(other => other.looks_like(output, layout)) {
        continue
      }

      seen.push(output)
      groups.push(runs.filter(run => run.1.looks_like(output, layout)).map(run => run.0))
    }

    ranked += groups.sorted_by(group => group.size)
  }

  ranked
}

fn names_on(sheet: Str) -> List<List<Text>> {
  explanations = entries_of(sheet.cut_text("\nExplanations\n").1 else fail NoAnswer {})
  explanations
    .filter(entry => entry.text.starts_with("["))
    .map(entry => entry.text.lines().map(line => copy line[1..].cut(']').0))
}

test "pairs fill just the empty places, whatever the outputs" (seed: Int) with scenarios {
  var rng = random.new(seed)
  fake = python_with_pairs(edit rng)
  layout = each(Layout.all)
  ranked = fake.ranked_names(layout)
  command = "- {flag_for(layout)} --options"
  with Python = fake {
    with_tool(() => {
      for count in [2, 5, ranked.size, ranked.size + 1].filter(n => 2 <= n <= ranked.size + 1) {
        outcome = run_command("{command} {count} --pairs", input: "1")
        expect names_on(outcome.stdout).sorted() == ranked[..count - 1].sorted()
        without = run_command("{command} {count}", input: "1")
        needs_pairs = ranked[count - 2][0].contains(" + ")
        expect if needs_pairs { without.exit_code == 1 } else { without == outcome }
      }

      rejection = run_command("{command} {ranked.size + 2} --pairs", input: "1")
      expect rejection.exit_code == 1 and rejection.stderr.contains(", and has {ranked.size}\n")
      expect ranked.all(names => rejection.stderr.contains("\n  {names.join(", ")}: prints "))
      expect rejection.stderr.count(" + ") == ranked.sum(names => names.join("").count(" + "))
    })
  }
}
