"""Runs a program's syntax tree under a step limit, and collects what it prints.

This changes the state of the process, which is only used for one run. The refusals here catch a
setter's mistakes. It's the sandbox that holds a hostile program.
"""
import ast
import builtins
import contextlib
import functools
import gc
import io
import resource
import sys
import traceback
import types
import warnings

from disguises import disguised
from node_facts import is_uncounted

FILE_NAME = "<program>"
MAX_MEMORY_BYTES = 512 << 20
EXTRA_FRAMES = 101  # It's more than we use ourselves, and prime, so that depth % 10 changes too.

# This isn't an identifier, so none of the program's own names can hide it.
STEP = "<step>"

# A question has one right answer only if the output follows from the program's text alone.
PURE_MODULES = set("""
    __future__ abc array bisect cmath collections copy dataclasses decimal enum fractions functools
    heapq itertools json math operator queue re statistics string textwrap typing
""".split())
IMPURE_BUILTINS = ["input", "open", "breakpoint", "id"]


class ProgramFault(Exception):
    """The message completes a sentence that begins "the program"."""

    def __init__(self, message, line, is_out_of_memory=False):
        one_line = " ".join(message.split())
        self.message = "".join(c if c.isprintable() else ascii(c)[1:-1] for c in one_line)
        self.line = line
        self.is_out_of_memory = is_out_of_memory


class OutOfSteps(Exception):
    pass


def limit_space(has_more_stack):
    resource.setrlimit(resource.RLIMIT_DATA, (MAX_MEMORY_BYTES, MAX_MEMORY_BYTES))
    if has_more_stack:
        sys.setrecursionlimit(sys.getrecursionlimit() + EXTRA_FRAMES)


def parse(source):
    warnings.simplefilter("ignore")
    compile(source, FILE_NAME, "exec")  # Only this finds a misplaced `break` or `return`.
    tree = ast.parse(source, FILE_NAME)
    for node in ast.walk(tree):
        for module in imported_modules(node):
            if module.partition(".")[0] not in PURE_MODULES:
                message = f"imports {module}, so its output may not follow from its text"
                raise ProgramFault(message, node.lineno)
    return tree


def imported_modules(node):
    if isinstance(node, ast.Import):
        return [alias.name for alias in node.names]
    if isinstance(node, ast.ImportFrom):
        return ["." * node.level + (node.module or "")]
    if isinstance(node, ast.Name) and node.id == "__import__":
        return ["a module through __import__"]
    return []


def needs_watch_and_repeats(tree):
    """Says whether the program might come by a set or a hash, though it may well not."""
    for node in ast.walk(tree):
        match node:
            case ast.Set() | ast.SetComp() | ast.Name(id="set" | "frozenset" | "hash"):
                return True
            case ast.Attribute(attr="__hash__"):
                return True
            case ast.Name(id="eval" | "exec"):  # The string may have anything in it.
                return True
            case ast.Attribute(attr="keys" | "items"):  # As in a.keys() & b.keys().
                return True
    return False


class CountSteps(ast.NodeTransformer):
    """Takes a step for each statement, each item of a comprehension and each call of a lambda."""

    def visit(self, node):
        self.generic_visit(node)
        if is_uncounted(node):
            return node
        step = ast.Call(ast.Name(STEP, ast.Load()), [], [])
        match node:
            case ast.Expr(ast.Constant(str())) | ast.ImportFrom(module="__future__"):
                return node  # These have to stay first in their block.
            case ast.While() | ast.For() | ast.ExceptHandler() if not any(map(is_step, node.body)):
                node.body.insert(0, ast.Expr(step))
            case ast.comprehension():
                node.ifs.insert(0, step)
            case ast.Lambda():
                node.body = ast.BoolOp(ast.And(), [step, node.body])
        if isinstance(node, ast.stmt):
            return [ast.copy_location(ast.Expr(step), node), node]
        return node


def is_step(statement):
    match statement:
        case ast.Expr(ast.Call(ast.Name(name))):
            return name == STEP
    return False


class Supervisor:
    """Stops a program. Every later step raises again, so an `except` can't keep it going."""

    def __init__(self, step_limit):
        self.steps_left = step_limit
        self.stop = None

    def step(self):
        self.steps_left -= 1
        if self.stop is None:
            if self.steps_left < 0:
                self.stop = OutOfSteps()
            elif (caught := sys.exception()) is not None:
                self.stop = memory_fault(caught)
        if self.stop is not None:
            raise self.stop
        return True

    def refuse(self, error_at):
        """Stops the program with the error that `error_at` gives for the line that it's on."""
        self.stop = self.stop or error_at(last_line(traceback.extract_stack()))
        raise self.stop

    def refusal(self, name):
        message = f"calls {name}(), so its output doesn't follow from its text"
        return lambda *_args, **_keywords: self.refuse(functools.partial(ProgramFault, message))


def memory_fault(error):
    """A MemoryError counts even if it's caught, since plain Python might have had enough."""
    if isinstance(error, BaseExceptionGroup):
        return next(filter(None, map(memory_fault, error.exceptions)), None)
    return fault_from(error) if isinstance(error, MemoryError) else None


def last_line(frames):
    return next((frame.lineno for frame in reversed(frames) if frame.filename == FILE_NAME), None)


def exit_program(code=None):
    raise SystemExit(code)


def fault_from(error):
    detail = ""
    with contextlib.suppress(BaseException):  # The program's own __str__ may do anything.
        detail = f": {error}" if str(error) else ""
    line = last_line(traceback.extract_tb(error.__traceback__))
    is_out_of_memory = isinstance(error, MemoryError)
    return ProgramFault(f"raises {type(error).__name__}{detail}", line, is_out_of_memory)


def refusals(tree, supervisor):
    """A program that may name one of these can look at it, so long as it doesn't call it."""
    named = {node.id for node in ast.walk(tree) if isinstance(node, ast.Name)}
    for name in IMPURE_BUILTINS:
        refusal = supervisor.refusal(name)
        may_be_seen = named & {name, "eval", "exec", "__builtins__"}
        yield name, disguised(refusal, getattr(builtins, name)) if may_be_seen else refusal


def run(tree, helpers, supervisor):
    """Returns what the program prints, or raises ProgramFault or the supervisor's stop."""
    names = vars(builtins) | helpers | dict(refusals(tree, supervisor))
    names |= {STEP: supervisor.step, "exit": exit_program, "quit": exit_program}
    code = compile(ast.fix_missing_locations(CountSteps().visit(tree)), FILE_NAME, "exec")

    output = io.TextIOWrapper(io.BytesIO(), encoding="utf-8", newline="\n", write_through=True)
    with contextlib.redirect_stdout(output), contextlib.redirect_stderr(io.StringIO()):
        fault = execute(code, names)
    if failure := supervisor.stop or fault:
        raise failure
    return output.buffer.getvalue().decode()


def execute(code, names):
    """Runs the code as the main module, and returns its fault if it has one."""
    gc.freeze()  # Our own objects have no part in the program's garbage collection.
    sys.modules["__main__"] = main = types.ModuleType("__main__")
    vars(main).update(__annotations__={}, __builtins__=names)
    gc.collect()  # This makes the module older than all that the program builds, as Python's is.
    try:
        exec(code, vars(main))
    except BaseException as error:
        if not (isinstance(error, SystemExit) and error.code in (None, 0)):
            return fault_from(error)

    # As Python exits, it frees what's left, which may print. It collects once before it lets go of
    # the modules, and that decides the order.
    gc.collect()
    del sys.modules["__main__"], main
    for clear_cache in getattr(sys.modules.get("typing"), "_cleanups", []):
        clear_cache()  # This may hold the program's classes.
    gc.collect()
    return None
