// Runs each rewrite on drawn programs. It has to print just what Python prints for the program that
// the student has in mind, which forms.tests spells out.
import ./drawing { Code, Drawer }
import ./forms
import ./misunderstandings { Misunderstanding }
import ./python { Python }

// Starting Python takes longer than a case does, so each program has many cases.
const cases_per_program = 20
const program_count = 3  // For each misunderstanding. Raise it for a longer search.
const divider = "next case"

fn outputs_of(cases: [Text], student: Misunderstanding?, prelude: Str = "") -> List<Text> {
  source = "{prelude}\n{cases.join("\nprint('{divider}')\n")}"
  match Python.run(source, student, 1_000_000) {
    :ok(:printed(output)) => output.split_text("{divider}\n").map(part => copy part)
    :ok(:faulted(fault)) => panic("{fault.message} in\n{source}")
    else => fail NoAnswer {}
  }
}

fn drawn_cases(student: Misunderstanding, seed: Int, is_wanted: fn(Code) -> Bool) -> List<Code> {
  var drawer = Drawer(student, seed), cases = List<Code>()
  for _ in 0..500 {
    case = drawer.draw(:case)
    if is_wanted(case) { cases.push(case) }
    if cases.size == cases_per_program { break }
  }

  cases
}

// A failure shows the first case that differs, which can be run alone.
fn expect_outputs(cases: [Code], student: Misunderstanding, expected: [Text]) {
  outputs = outputs_of(cases.map(case => case.written), student)
  for at, case in cases {
    expect "{case.written}\n# {outputs[at]}" == "{case.written}\n# {expected[at]}"
  }
}

test "a rewrite changes just what its explanation speaks of" {
  student = each(Misunderstanding.all)
  cases = drawn_cases(student, each(0..program_count), case => case.as_read != case.written)
  expect_outputs(cases, student, outputs_of(cases.map(case => case.as_read), none, forms.beliefs))
}

test "a rewrite leaves alone a program without its construct" {
  student = each(Misunderstanding.all)
  cases = drawn_cases(student, each(0..program_count), case => case.as_read == case.written)
  expect_outputs(cases, student, outputs_of(cases.map(case => case.written), none))
}
