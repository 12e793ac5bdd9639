"""The Python side of python.stet."""
from importlib.util import decode_source

import interpreter
import rewrites
import set_watch
from stet import Cause, Ending, Fault, Manner, Parsed, Program


def parse(file):
    try:
        source = decode_source(bytes(file))
        tree = interpreter.parse(source)
    except SyntaxError as error:
        return Parsed.invalid(syntax_fault(error))
    except (ValueError, LookupError) as error:
        return Parsed.invalid(Fault(f"can't be decoded: {error}", None))
    except (RecursionError, MemoryError):
        return Parsed.invalid(Fault("is nested too deeply for Python", None))
    except interpreter.ProgramFault as fault:
        return Parsed.invalid(Fault(fault.message, fault.line))
    return Parsed.valid(Program(source, interpreter.needs_watch_and_repeats(tree)))


def run(source, cause, step_limit, manner):
    interpreter.limit_space(has_more_stack=manner != Manner.plain)
    try:
        output = output_of(source, cause, step_limit, watches_sets=manner == Manner.watching_sets)
    except interpreter.ProgramFault as fault:
        return Ending.faulted(Fault(fault.message, fault.line, fault.is_out_of_memory))
    except SyntaxError as error:
        return Ending.faulted(syntax_fault(error))
    except interpreter.OutOfSteps:
        return Ending.out_of_steps
    except set_watch.TookSetOrder as taking:
        return Ending.took_set_order(taking.line)
    except RecursionError:
        return Ending.faulted(Fault("is nested too deeply to rewrite", None))
    except MemoryError:  # The program left too little for our own work.
        return Ending.faulted(Fault("raises MemoryError", None, is_out_of_memory=True))
    if text := rewrites.made_up_text_in(output):
        return Ending.faulted(Fault(f'prints "{text}", which no student would write', None))
    return Ending.printed(output)


def output_of(source, cause, step_limit, watches_sets):
    supervisor = interpreter.Supervisor(step_limit)
    tree = interpreter.parse(source)
    match cause:
        case Cause.single(only):
            tree = rewrites.misread(tree, source, only)
        case Cause.pair(earlier, later):
            tree = rewrites.misread(tree, source, earlier, later)
    stand_ins = set_watch.start(tree, supervisor) if watches_sets else {}
    return interpreter.run(tree, rewrites.HELPERS | stand_ins, supervisor)


def syntax_fault(error):
    return Fault(f"isn't valid Python: {error.msg}", error.lineno)
