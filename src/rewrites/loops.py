"""Misunderstandings of when a loop ends, and of what's inside it."""
import ast
import itertools
import re

from node_facts import source_of, uncounted

from .flags import flag, set_flag, setting_flag
from .rechecking import harmless_test
from .registry import call, helper, rewrite
from .syntax import LOOPS, SCOPES, loop_around, module_of, negated, when


@rewrite
def break_skips_one(node):
    if isinstance(node, ast.Break):
        return ast.Continue()


@rewrite
def continue_ends_loop(node):
    if isinstance(node, ast.Continue):
        return ast.Break()


@rewrite
def break_leaves_all_loops(node):
    def leave(loop):
        return [set_flag(leaving(loop), True), ast.Break()]

    match node:
        case ast.Break():
            return leave(loop_around(node))
        case ast.For() | ast.AsyncFor() | ast.While() if outer := loop_around(node):
            return [set_flag(leaving(node), False), node, when(flag(leaving(node)), *leave(outer))]


def leaving(loop):
    """Each loop has its own flag, since a `finally` may run another loop on the way out."""
    return f"leaving the loop on line {loop.lineno}"


@rewrite
def while_stops_at_once(node):
    if not isinstance(node, ast.stmt):
        return None
    # `continue` leaves through a loop's own test, so that its `else` still runs. After a `break`,
    # the check that follows the inner loop takes over.
    checks = [
        jump_unless(test, ast.Continue() if loop is loop_around(node) else ast.Break())
        for loop in loops_open_to(node)
        if (test := harmless_test(loop))
    ]
    return [node, *checks]


def loops_open_to(statement):
    """Returns the loops that may be left from here, outermost first. A `finally` has to finish."""
    parent = statement.parent
    if isinstance(parent, SCOPES) or statement in getattr(parent, "finalbody", []):
        return []
    return loops_open_to(parent) + ([parent] if parent is loop_around(statement) else [])


def jump_unless(test, jump):
    """A test that raises partway through a pass, as a[i] may, isn't false."""
    ignore = ast.ExceptHandler(None, None, [uncounted(ast.Pass())])
    return uncounted(ast.Try([when(negated(test), uncounted(jump))], [ignore], [], []))


@rewrite
def while_one_more_pass(node):
    if isinstance(node, ast.While):
        return with_last_pass(node, when_test_is=False)


@rewrite
def loop_runs_once(node):
    match node:
        case ast.While():
            return with_last_pass(node, when_test_is=True)
        case ast.For():
            node.iter = call(first_item, node.iter)
        case ast.AsyncFor():
            node.iter = call(first_awaited_item, node.iter)


@helper
def first_item(items):
    return itertools.islice(items, 1)


@helper
async def first_awaited_item(items):
    async for item in items:
        yield item
        return


def with_last_pass(loop, when_test_is):
    """After such a test, the `while` makes one pass, and then ends as if it had run out."""
    is_last = f"last pass of the loop on line {loop.lineno}"
    join = ast.And() if when_test_is else ast.Or()
    test = ast.BoolOp(join, [loop.test, setting_flag(is_last, True)])
    loop.test = ast.BoolOp(ast.And(), [negated(flag(is_last)), test])
    return [set_flag(is_last, False), loop]


@rewrite
def next_line_in_loop(node):
    for _, block in ast.iter_fields(node):
        if not isinstance(block, list):
            continue
        for after, loop in enumerate(block, 1):
            if isinstance(loop, LOOPS) and not loop.orelse:
                line = first_plain_line(block[after:])
                del block[after : after + len(line)]
                loop.body += line


def first_plain_line(statements):
    """Returns those on the first line, unless it opens a block."""
    if not statements or has_block(statements[0]):
        return []
    line = statements[:1]
    for statement in statements[1:]:
        if not are_joined(line[-1], statement):
            break
        line.append(statement)
    return line


def are_joined(first, second):
    """The tree has no semicolons, and a backslash may carry a line on after one."""
    gap = ast.Pass(
        lineno=first.end_lineno, col_offset=first.end_col_offset,
        end_lineno=second.lineno, end_col_offset=second.col_offset,
    )
    between = ast.get_source_segment(source_of(module_of(first)), gap)
    return re.fullmatch(r"([; \t\f]|\\\n)*", between)


def has_block(statement):
    return hasattr(statement, "body") or isinstance(statement, ast.Match)
