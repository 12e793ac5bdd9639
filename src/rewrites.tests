// Runs each rewrite on drawn programs. It has to print just what Python prints for the program that
// the student has in mind, which forms.tests spells out.
import codec
import ./drawing { Code, Drawer }
import ./forms
import ./misunderstandings { Cause, Misunderstanding }
import ./running { output_of }

// Starting Python takes longer than a case does, so each program has many cases.
const cases_per_program = 20
const program_count = 3  // For each misunderstanding. Raise it for a longer search.
const cases_per_pair = 4
const divider = "next case"

fn outputs_of(cases: [Text], student: Cause?, prelude: Str = "") -> List<Text> {
  source = "{prelude}\n{cases.join("\nprint('{divider}')\n")}"
  output = output_of(source, student)
  output.split_text("{divider}\n").map(part => copy part)
}

fn drawn_cases(
  held: [Misunderstanding],
  seed: Int,
  is_misread: Bool,
  count: Int = cases_per_program,
) -> List<Code> {
  var drawer = Drawer(held, if is_misread { 10.0 } else { 1.0 }, seed), cases = List<Code>()
  for _ in 0..5000 {
    case = drawer.draw(:case)
    if held.all(student => case.misread_by.has(student) == is_misread) { cases.push(case) }
    if cases.size == count { return cases }
  }

  panic("forms.tests needs more forms for {held}")
}

// A failure shows the first case that differs, which can be run alone.
fn expect_outputs(cases: [Code], cause: Cause, expected: [Text]) {
  outputs = outputs_of(cases.map(case => case.written), cause)
  for at, case in cases {
    expect "{case.written}\n# {outputs[at]}" == "{case.written}\n# {expected[at]}"
  }
}

test "a rewrite changes just what its explanation speaks of" {
  set_time_limit(120s)
  student = each(Misunderstanding.all)
  var changed = 0
  for seed in 0..program_count {
    cases = drawn_cases([student], seed, is_misread: true)
    expected = outputs_of(cases.map(case => case.as_read), none, forms.beliefs)
    expect_outputs(cases, :single(student), expected)
    for at, output in outputs_of(cases.map(case => case.written), none) {
      if output != expected[at] { changed += 1 }
    }
  }

  // The cases show little unless the misunderstanding matters in some of them.
  expect changed >= 5
}

test "a rewrite leaves alone a program without its construct" {
  set_time_limit(120s)
  student = each(Misunderstanding.all)
  cases = drawn_cases([student], each(0..program_count), is_misread: false)
  expect_outputs(cases, :single(student), outputs_of(cases.map(case => case.written), none))
}

test "a pair's rewrites change what both explanations speak of, and nothing else" {
  set_time_limit(120s)
  earlier = each(Misunderstanding.all)
  later = each(Misunderstanding.all)
  if Int(earlier) >= Int(later) or misunderstandings.contradict(earlier, later) { return }
  cases = drawn_cases([earlier, later], Int(earlier), is_misread: true, count: cases_per_pair)
  expected = outputs_of(cases.map(case => case.as_read), none, forms.beliefs)
  expect_outputs(cases, :pair(earlier, later), expected)
}

// The tests above count steps on both sides, as the run that gives the key does.
test "counting steps doesn't change what a drawn program prints" {
  student = each(Misunderstanding.all)
  cases = drawn_cases([student], program_count, is_misread: true).map(case => case.written)
  uncounted = cases.map(case => "exec(bytes.fromhex('{codec.hex(case)}'))")
  expect outputs_of(cases, none) == outputs_of(uncounted, none)
}
