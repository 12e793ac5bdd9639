// Finds the answer that a program gives, as it's written and under each misunderstanding or pair.
import tasks
import ./answers { Answer, Layout, Unshowable }
import ./misunderstandings { Cause, Misunderstanding }
import ./python { Fault, Manner, Program, Python, StepLimit }

// Why a program or a variant gives no answer.
pub type Problem =
  | faulted(Fault)
  | out_of_steps(limit: StepLimit)
  | out_of_time
  | crashed
  | unsteady
  | relies_on_set_order(line: Int?)
  | unwatchable
  | illegible
  | unshowable(Unshowable)
  | too_long

// Completes a sentence that begins "the program".
pub fn Problem.phrase(self) -> Text {
  match self {
    :faulted(fault) => with_line(fault.message, fault.line)
    :out_of_steps(limit) => "doesn't finish within {limit.with_noun("step", "steps")}"
    :out_of_time => "doesn't finish within {python.time_limit}"
    :crashed => "crashes Python"
    :unsteady => "doesn't print the same thing every time"
    :relies_on_set_order(line) => with_line("relies on the order of a set", line)
    :unwatchable => "can't be checked for relying on the order of a set"
    :illegible => "depends on white space or characters that can't be seen on paper"
    :unshowable(:blank) => "prints nothing visible"
    :unshowable(:control_characters) => "prints control characters"
    :too_long => "prints an answer too long to be an option"
  }
}

fn with_line(phrase: Str, line: Int?) -> Text {
  if line is some(number) { "{phrase} (line {number})" } else { phrase }
}

pub data Mistake { cause: Cause, answer: Answer }
pub data DeadEnd { misunderstanding: Misunderstanding, problem: Problem }

// A misunderstanding that makes no difference to the output is in neither list.
pub type Trials {
  pub readonly correct: Answer,
  pub readonly mistakes: List<Mistake> = [],
  pub readonly dead_ends: List<DeadEnd> = [],
}
  claim every mistake in @mistakes { not mistake.answer.is_too_long_beside(@correct) }
  claim every mistake in @mistakes { mistake.cause is :single(_) }
  claim every mistake in @mistakes { mistake.answer.layout == @correct.layout }

fn Trials.add_mistake(edit self, mistake: Mistake) {
  proved require mistake.cause is :single(_)
  proved require mistake.answer.layout == @correct.layout

  // A wrong answer is turned away just when it's too long, and the others are kept either way.
  claim fails == (mistake.answer.length() > 80 and mistake.answer.length() > 5 * @correct.length())
  claim @mistakes == if succeeds { old @mistakes + [mistake] } else { old @mistakes }

  if mistake.answer.is_too_long_beside(@correct) { fail Problem.too_long }
  @mistakes.push(mistake)
}

pub fn read_program(file: [u8]) -> Program {
  claim if succeeds { Python.parse(file) returned :ok(:valid(result)) }

  program = match Python.parse(file) {
    :ok(:valid(valid)) => valid
    :ok(:invalid(fault)) => fail Problem.faulted(fault)
    :timed_out | :canceled => fail Problem.out_of_time
    :malformed => fail Problem.crashed
  }

  // Students have to see the same program that Python ran.
  if answers.has_control_characters(program.source) {
    fail Problem.faulted(Fault { message: "contains control characters", line: none })
  }

  program
}

// Python printed exactly this in an unwatched run with that cause, or with none.
pub spec fn was_printed(output: Str, cause: Cause?) -> Bool {
  any Python.run(_, asked, _, manner) returned :ok(:printed(text)) {
    manner != :watching_sets and asked == cause and text == output
  }
}

// Retyping the source changes nothing, or gave a program that printed something like this answer.
pub spec fn holds_on_paper(source: Str, answer: Answer, cause: Cause?) -> Bool {
  answers.retyped(source) == source
    or any Python.run(typed, asked, _, manner) returned :ok(:printed(text)) {
      manner != :watching_sets
        and typed == answers.retyped(source)
        and asked == cause
        and answer.looks_like(text)
    }
}

spec fn was_confirmed(answer: Answer, cause: Cause?) -> Bool {
  any confirmed(_, _, _, asked, _) returned found { asked == cause and found == answer }
}

// A run that watched the sets got to its end, so it took no set's items in the set's own order.
spec fn passed_set_watch(cause: Cause?) -> Bool {
  any Python.run(_, asked, _, manner) returned :ok(:printed(_)) {
    manner == :watching_sets and asked == cause
  }
}

// A run with no stand-ins for its sets ended with this fault.
spec fn was_raised(fault: Fault, cause: Cause?) -> Bool {
  any Python.run(_, asked, _, manner) returned :ok(:faulted(found)) {
    manner != :watching_sets and asked == cause and found == fault
  }
}

// The watch on sets is never believed about a fault.
spec fn is_fair(problem: Problem, cause: Cause?) -> Bool {
  if problem is :faulted(fault) { was_raised(fault, cause) }
}

spec fn was_always_printed(output: Str, cause: Cause?) -> Bool {
  every Python.run(_, asked, _, manner) returned reply {
    manner != :watching_sets and asked == cause and reply is :ok(:printed(text)) and text == output
  }
}

// Fails if the program as it's written gives no answer.
pub fn run(program: Program, step_limit: StepLimit, layout: Layout) -> Trials {
  // Every run is of this program, and has the step limit.
  claim before Python.run(source, _, limit, _) { source == program.source and limit == step_limit }

  // The right answer comes from the program as it's written.
  claim if succeeds { was_printed(result.correct.text, none) }
  claim if succeeds { result.correct.layout == layout }

  // Each wrong answer comes from the cause that's given for it.
  claim if succeeds {
    every mistake in result.mistakes { was_printed(mistake.answer.text, mistake.cause) }
  }

  // No answer rests on just one run.
  claim if succeeds { was_confirmed(result.correct, none) }
  claim if succeeds {
    every mistake in result.mistakes { was_confirmed(mistake.answer, mistake.cause) }
  }

  // If the program may use sets, no answer escapes the watch on their order.
  claim if succeeds and program.needs_watch_and_repeats { passed_set_watch(none) }
  claim if succeeds and program.needs_watch_and_repeats {
    every mistake in result.mistakes { passed_set_watch(mistake.cause) }
  }

  // Neither the program nor a variant is blamed for an error that it doesn't raise.
  claim if fails Problem(problem) { is_fair(problem, none) }
  claim if succeeds {
    every end in result.dead_ends { is_fair(end.problem, :single(end.misunderstanding)) }
  }

  // Every misunderstanding is accounted for, unless it was seen to make no difference.
  claim if succeeds {
    every misunderstanding in Misunderstanding.all {
      result.mistakes.any(mistake => mistake.cause == :single(misunderstanding))
        or result.dead_ends.any(end => end.misunderstanding == misunderstanding)
        or was_printed(result.correct.text, :single(misunderstanding))
    }
  }

  check_set_order(program, none, step_limit)
  printed = output_of(program, none, step_limit)
  var tried = Trials { correct: confirmed(printed, layout, program, none, step_limit) }
  for misunderstanding in Misunderstanding.all {
    cause = Cause.single(misunderstanding)
    {
      output = output_of(program, cause, step_limit)
      if output != printed {
        check_set_order(program, cause, step_limit)
        answer = confirmed(output, layout, program, cause, step_limit)
        tried.add_mistake(Mistake { cause, answer })
      }
    } catch problem {
      tried.dead_ends.push(DeadEnd { misunderstanding, problem })
    }
  }

  tried
}

// Finds the answers that take two misunderstandings at once.
pub fn run_pairs(program: Program, tried: Trials, step_limit: StepLimit) -> List<Mistake> {
  claim before Python.run(source, _, limit, _) { source == program.source and limit == step_limit }

  // Just the right pairs are tried.
  claim every pair in tried.pairs() { output_of(cause: some(pair), manner: Manner.plain) called }
  claim every mistake in result { tried.pairs().has(mistake.cause) }

  // A pair's answer meets the rules that a single one does.
  claim every mistake in result { was_printed(mistake.answer.text, mistake.cause) }
  claim every mistake in result { was_confirmed(mistake.answer, mistake.cause) }
  claim every mistake in result {
    not program.needs_watch_and_repeats or passed_set_watch(mistake.cause)
  }

  claim every mistake in result { not mistake.answer.is_too_long_beside(tried.correct) }
  claim every mistake in result { mistake.answer.layout == tried.correct.layout }

  // It doesn't look like the right answer, or like a single one.
  claim every mistake in result {
    mistake.answer.look != tried.correct.look
      and every single in tried.mistakes { mistake.answer.look != single.answer.look }
  }

  layout = tried.correct.layout
  var mistakes = List<Mistake>()
  for cause in tried.pairs() {
    {
      output = output_of(program, cause, step_limit)
      if tried.has_use_for(Answer(output, layout)) {
        check_set_order(program, cause, step_limit)
        answer = confirmed(output, layout, program, cause, step_limit)
        mistakes.push(Mistake { cause, answer })
      }
    } catch _ {}  // There may be hundreds that give no answer, so a rejection doesn't list them.
  }

  mistakes
}

// They come in the order of their earlier member, and then of their later one.
fn Trials.pairs(self) -> List<Cause> {
  claim every pair in result { pair is :pair(earlier, later) and @can_pair(earlier, later) }
  claim every earlier: Misunderstanding, later: Misunderstanding {
    if @can_pair(earlier, later) { result.has(:pair(earlier, later)) }
  }

  var pairs = List<Cause>()
  for at, earlier in Misunderstanding.all {
    invariant every done: Misunderstanding, later: Misunderstanding {
      if Int(done) < at and @can_pair(done, later) { pairs.has(:pair(done, later)) }
    }

    pairs += @pairs_from(earlier)
  }

  pairs
}

fn Trials.pairs_from(self, earlier: Misunderstanding) -> List<Cause> {
  claim every pair in result { pair is :pair(first, later) and @can_pair(first, later) }
  claim every later in Misunderstanding.all {
    if @can_pair(earlier, later) { result.has(:pair(earlier, later)) }
  }

  var pairs = List<Cause>()
  for later in Misunderstanding.all {
    if @can_pair(earlier, later) { pairs.push(:pair(earlier, later)) }
  }

  pairs
}

fn Trials.can_pair(self, earlier: Misunderstanding, later: Misunderstanding) -> Bool {
  Int(earlier) < Int(later)
    and @is_worth_pairing(earlier)
    and @is_worth_pairing(later)
    and not misunderstandings.contradict(earlier, later)
}

// It made some difference alone, other than by running out of time or memory.
fn Trials.is_worth_pairing(self, misunderstanding: Misunderstanding) -> Bool {
  @mistakes.any(mistake => mistake.cause == :single(misunderstanding)) or @dead_ends.any(end => {
    end.misunderstanding == misunderstanding
      and end.problem is not :out_of_time | :faulted(Fault { is_out_of_memory: true, .. })
  })
}

fn Trials.has_use_for(self, answer: Answer) -> Bool {
  answer.look != @correct.look
    and @mistakes.all(mistake => mistake.answer.look != answer.look)
    and not answer.is_too_long_beside(@correct)
}

// Paper doesn't show a space at the end of a line, or how a syllable is stored. This fails if an
// answer depends on something like that.
pub fn check_on_paper(
  program: Program,
  correct: Answer,
  mistakes: [Mistake],
  step_limit: StepLimit,
) {
  claim before Python.run(_, _, limit, _) { limit == step_limit }
  claim if succeeds { holds_on_paper(program.source, correct, none) }
  claim if succeeds {
    every mistake in mistakes {
      holds_on_paper(program.source, mistake.answer, mistake.cause)
    }
  }

  // A program that hides nothing is never turned away.
  claim if answers.retyped(program.source) == program.source { succeeds }

  typed = Program { ..program, source: answers.retyped(program.source) }
  if typed.source == program.source { return }
  if not prints_like(correct, typed, none, step_limit) { fail Problem.illegible }
  for mistake in mistakes {
    if not prints_like(mistake.answer, typed, mistake.cause, step_limit) { fail Problem.illegible }
  }
}

fn prints_like(answer: Answer, program: Program, cause: Cause?, step_limit: StepLimit) -> Bool {
  output = output_of(program, cause, step_limit) catch _ { return false }
  answer.looks_like(output)
}

// A set has no order that a student could work out, even if this Python always gives the same one.
fn check_set_order(program: Program, cause: Cause?, step_limit: StepLimit) {
  claim if succeeds and program.needs_watch_and_repeats { passed_set_watch(cause) }
  claim if fails Problem(problem) { is_fair(problem, cause) }

  if not program.needs_watch_and_repeats { return }
  _ = output_of(program, cause, step_limit, :watching_sets) catch :faulted(_) {
    // The watch's stand-ins may be to blame, so only a run without them can say what's wrong.
    _ = output_of(program, cause, step_limit)
    fail Problem.unwatchable
  }
}

// Each process has its own addresses and string hashes. One more run exposes a printed address, but
// a set of two strings comes out in the same order half the time.
const usual_repeats = 1
const many_repeats = 24

// Makes an answer of an output, if further runs print it too. They have more stack, which exposes
// an output that depends on where a RecursionError comes.
fn confirmed(
  output: Str,
  layout: Layout,
  program: Program,
  cause: Cause?,
  step_limit: StepLimit,
) -> Answer {
  claim if succeeds { result.text == output }
  claim if succeeds { result.layout == layout }
  claim if succeeds {
    Python.run.calls.size >= if program.needs_watch_and_repeats { 24 } else { 1 }
  }

  claim if succeeds { was_always_printed(output, cause) }
  claim if fails Problem(problem) { is_fair(problem, cause) }

  answer = Answer(output, layout) catch reason { fail Problem.unshowable(reason) }
  count = if program.needs_watch_and_repeats { many_repeats } else { usual_repeats }
  for _ in 0..count {
    if output_of(program, cause, step_limit, :larger_stack) != output { fail Problem.unsteady }
  }

  answer
}

fn output_of(
  program: Program,
  cause: Cause?,
  step_limit: StepLimit,
  manner: Manner = :plain,
) -> Text {
  claim if succeeds and manner == :watching_sets { passed_set_watch(cause) }
  claim if succeeds and manner != :watching_sets { was_printed(result, cause) }
  claim if succeeds and manner != :watching_sets { was_always_printed(result, cause) }
  claim if fails Problem(problem) { manner == :watching_sets or is_fair(problem, cause) }

  // If Python's process dies, the call panics.
  reply = tasks.isolated(() => { Python.run(program.source, cause, step_limit, manner) }) catch _ {
    fail Problem.crashed
  }

  match reply {
    :ok(:printed(output)) => output
    :ok(:faulted(fault)) => fail Problem.faulted(fault)
    :ok(:out_of_steps) => fail Problem.out_of_steps(step_limit)
    :ok(:took_set_order(line)) => fail Problem.relies_on_set_order(line)
    :timed_out | :canceled => fail Problem.out_of_time
    :malformed => fail Problem.crashed
  }
}
