// Reads and runs the setter's program. python.py answers the port, in a new sandboxed process for
// each call, so one run can't affect another.
import ./misunderstandings { Cause }

pub type StepLimit = Int where it >= 1, "must be at least 1"

// A plain run lets calls nest a little less deeply than Python alone does, because of our own
// calls. The other two let them nest a little more deeply.
pub type Manner =
  | plain
  | larger_stack
  // The program gets stand-ins for its sets, so what it prints or raises may not be its own.
  | watching_sets

pub data Program {
  source: Text,

  // Its output may turn on a hash or on a set's order. So each of its answers has to pass a run
  // that's watching sets, and to repeat many times. It's a cautious guess from the syntax, which is
  // true of any program with `d.items()` or `eval`, too.
  needs_watch_and_repeats: Bool,
}

// Something that's wrong with a program, or that went wrong as it ran.
pub data Fault { message: Text, line: Int?, is_out_of_memory: Bool = false }

pub type Parsed = valid(Program) | invalid(Fault)

pub type Ending =
  | printed(Text)
  | faulted(Fault)
  | out_of_steps
  | took_set_order(line: Int?)  // Only a run that's watching sets can tell.

// The step limit can't interrupt one long step, such as 9 ** 9 ** 9, so there's a time limit too.
pub const time_limit = 10s

pub port Python {
  parse(file: [u8]) readonly within time_limit -> Parsed

  // With no cause, this runs the program as it's written.
  run(source: Str, cause: Cause?, step_limit: StepLimit, manner: Manner) readonly within time_limit
    -> Ending
}
