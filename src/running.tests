// Runs a program once in the real Python, for any test. An output is exactly what was printed.
import ./misunderstandings { Cause, Misunderstanding }
import ./python { Ending, Fault, Python, StepLimit }

// This is only to stop a runaway. A test that's about steps gives its own limit.
pub const ample_steps = 1_000_000

// With no cause, the program is run as it's written.
pub fn ending_of(source: Str, cause: Cause? = none, steps: StepLimit = ample_steps) -> Ending {
  :ok(ending) = Python.run(source, cause, steps, :plain) else panic("no reply for\n{source}")
  ending
}

pub fn output_of(source: Str, cause: Cause? = none, steps: StepLimit = ample_steps) -> Text {
  match ending_of(source, cause, steps) {
    :printed(output) => output
    :faulted(fault) => panic("this {fault.message}:\n{source}")
    :out_of_steps => panic("this runs out of steps:\n{source}")
    :took_set_order(_) => panic("a plain run doesn't watch sets")
  }
}

pub fn fault_of(source: Str, cause: Cause? = none) -> Fault {
  :faulted(fault) = ending_of(source, cause) else panic("this has no fault:\n{source}")
  fault
}

// What the student takes the program to print.
pub fn misread(student: Misunderstanding, source: Str, steps: StepLimit = ample_steps) -> Text {
  output_of(source, :single(student), steps)
}

pub fn misread_by_pair(earlier: Misunderstanding, later: Misunderstanding, source: Str) -> Text {
  output_of(source, :pair(earlier, later))
}

pub fn expect_no_difference(student: Misunderstanding, source: Str) {
  expect misread(student, source) == output_of(source)
}
