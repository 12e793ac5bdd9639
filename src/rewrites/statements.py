"""Misunderstandings of branches, loops, assignments and scope."""
import ast
import inspect
import itertools
import re

from .rechecking import harmless_test
from .registry import call, helper, rewrite
from .syntax import (
    FUNCTIONS, LOOPS, SCOPES, loop_around, module_of, scope_of, start_with, uncounted, written,
)


def when(test, *body):
    return uncounted(ast.If(test, list(body), []))


def negated(test):
    return ast.UnaryOp(ast.Not(), test)


# A flag belongs to one call, as a local would, but locals() and an Enum can't see it. It's always
# set before it's read, so it doesn't matter that a later call may get the same id.
FLAGS = {}


def set_flag(name, value):
    return uncounted(ast.Expr(setting_flag(name, value)))


def setting_flag(name, value):
    """Returns an expression that has the flag's new value."""
    return call(write_flag, ast.Constant(name), ast.Constant(value))


def flag(name):
    return call(read_flag, ast.Constant(name))


@helper
def write_flag(name, value):
    FLAGS[id(inspect.currentframe().f_back), name] = value
    return value


@helper
def read_flag(name):
    return FLAGS[id(inspect.currentframe().f_back), name]


@rewrite
def every_true_branch(node):
    if not isinstance(node, ast.If) or is_elif(node) or not any(map(is_elif, node.orelse[:1])):
        return None
    matched = f"matched on line {node.lineno}"
    statements = [set_flag(matched, False)]
    while True:
        statements.append(when(node.test, set_flag(matched, True), *node.body))
        if not node.orelse:
            return statements
        if not is_elif(node.orelse[0]):
            return [*statements, when(negated(flag(matched)), *node.orelse)]
        node = node.orelse[0]


def is_elif(node):
    """An `if` inside an `else` has the same tree as an `elif`, but it's indented."""
    return (
        isinstance(node, ast.If)
        and isinstance(node.parent, ast.If)
        and node.col_offset == node.parent.col_offset
    )


@rewrite
def else_always_runs(node):
    if not isinstance(node, ast.If) or is_elif(node):
        return None
    last = node
    while any(map(is_elif, last.orelse[:1])):
        last = last.orelse[0]
    otherwise, last.orelse = last.orelse, []
    return [node, *otherwise]


@rewrite
def break_skips_one(node):
    if isinstance(node, ast.Break):
        return ast.Continue()


@rewrite
def continue_ends_loop(node):
    if isinstance(node, ast.Continue):
        return ast.Break()


@rewrite
def break_leaves_all_loops(node):
    def leave(loop):
        return [set_flag(leaving(loop), True), ast.Break()]

    match node:
        case ast.Break():
            return leave(loop_around(node))
        case ast.For() | ast.AsyncFor() | ast.While() if outer := loop_around(node):
            return [set_flag(leaving(node), False), node, when(flag(leaving(node)), *leave(outer))]


def leaving(loop):
    """Each loop has its own flag, since a `finally` may run another loop on the way out."""
    return f"leaving the loop on line {loop.lineno}"


@rewrite
def while_stops_at_once(node):
    if not isinstance(node, ast.stmt):
        return None
    # `continue` leaves through a loop's own test, so that its `else` still runs. After a `break`,
    # the check that follows the inner loop takes over.
    checks = [
        jump_unless(test, ast.Continue() if loop is loop_around(node) else ast.Break())
        for loop in loops_open_to(node)
        if (test := harmless_test(loop))
    ]
    return [node, *checks]


def loops_open_to(statement):
    """Returns the loops that may be left from here, outermost first. A `finally` has to finish."""
    parent = statement.parent
    if isinstance(parent, SCOPES) or statement in getattr(parent, "finalbody", []):
        return []
    return loops_open_to(parent) + ([parent] if parent is loop_around(statement) else [])


def jump_unless(test, jump):
    """A test that raises partway through a pass, as a[i] may, isn't false."""
    ignore = ast.ExceptHandler(None, None, [uncounted(ast.Pass())])
    return uncounted(ast.Try([when(negated(test), uncounted(jump))], [ignore], [], []))


@rewrite
def while_one_more_pass(node):
    if isinstance(node, ast.While):
        return with_last_pass(node, when_test_is=False)


@rewrite
def loop_runs_once(node):
    match node:
        case ast.While():
            return with_last_pass(node, when_test_is=True)
        case ast.For():
            node.iter = call(first_item, node.iter)
        case ast.AsyncFor():
            node.iter = call(first_awaited_item, node.iter)


@helper
def first_item(items):
    return itertools.islice(items, 1)


@helper
async def first_awaited_item(items):
    async for item in items:
        yield item
        return


def with_last_pass(loop, when_test_is):
    """After such a test, the `while` makes one pass, and then ends as if it had run out."""
    is_last = f"last pass of the loop on line {loop.lineno}"
    join = ast.And() if when_test_is else ast.Or()
    test = ast.BoolOp(join, [loop.test, setting_flag(is_last, True)])
    loop.test = ast.BoolOp(ast.And(), [negated(flag(is_last)), test])
    return [set_flag(is_last, False), loop]


@rewrite
def next_line_in_loop(node):
    for _, block in ast.iter_fields(node):
        if not isinstance(block, list):
            continue
        for after, loop in enumerate(block, 1):
            if isinstance(loop, LOOPS) and not loop.orelse:
                line = first_plain_line(block[after:])
                del block[after : after + len(line)]
                loop.body += line


def first_plain_line(statements):
    """Returns those on the first line, unless it opens a block."""
    if not statements or has_block(statements[0]):
        return []
    line = statements[:1]
    for statement in statements[1:]:
        if not are_joined(line[-1], statement):
            break
        line.append(statement)
    return line


def are_joined(first, second):
    """The tree has no semicolons, and a backslash may carry a line on after one."""
    gap = ast.Pass(
        lineno=first.end_lineno, col_offset=first.end_col_offset,
        end_lineno=second.lineno, end_col_offset=second.col_offset,
    )
    return re.fullmatch(r"([; \t\f]|\\\n)*", ast.get_source_segment(module_of(first).source, gap))


def has_block(statement):
    return hasattr(statement, "body") or isinstance(statement, ast.Match)


@rewrite
def swap_in_sequence(node):
    match node:
        case ast.Assign([ast.Tuple() | ast.List() as left], ast.Tuple() | ast.List() as right):
            targets, values = left.elts, right.elts
            has_star = any(isinstance(part, ast.Starred) for part in targets + values)
            if len(targets) == len(values) and not has_star:
                steps = [written(ast.Assign([each], value)) for each, value in zip(targets, values)]
                return [*steps[:1], *map(uncounted, steps[1:])]


@rewrite
def local_changes_global(node):
    if not isinstance(node, ast.Module):
        return
    declarations = [each.names for each in ast.walk(node) if isinstance(each, ast.Global)]
    global_names = assigned_names(node).union(*declarations)
    functions = [each for each in ast.walk(node) if isinstance(each, FUNCTIONS)]
    for function in functions:
        if names := (assigned_names(function) & global_names) - declared_names(function):
            start_with(function, [uncounted(ast.Global(sorted(names)))])


def assigned_names(scope):
    return {
        node.id
        for node in ast.walk(scope)
        if isinstance(node, ast.Name) and isinstance(node.ctx, ast.Store)
        if scope_of(node) is scope
    }


def declared_names(function):
    """Returns the names that a function plainly marks as not being global."""
    names = set()
    for node in ast.walk(function):
        match node:
            case ast.arg(name) | ast.AnnAssign(ast.Name(name)) if scope_of(node) is function:
                names.add(name)
            case ast.Nonlocal(listed):
                names.update(listed)
    return names
