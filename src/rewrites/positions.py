"""Misunderstandings of where counting starts and stops."""
import ast
import functools
import operator
import re
from array import array
from collections import UserList, UserString, deque

from .registry import call, helper, is_call_of, rewrite
from .values import Reindexed, is_programs_own

# A sequence that the program defines keeps its items in one of these, so its positions move there.
SEQUENCES = (
    list, str, tuple, range, bytes, bytearray, memoryview, array, deque, UserList, UserString,
)

NO_POSITION = "there's no position 0"

# How the values that the helpers have made up would be printed. A student who miscounts range(3)
# still wouldn't write it as range(0, 4).
MADE_UP = set()


def made_up(value):
    MADE_UP.add(str(value))
    return value


def made_up_text_in(output):
    suspects = re.findall(rf"range\([-\d, ]+\)|{NO_POSITION}", output)
    return min(MADE_UP.intersection(suspects), default=None)


@rewrite
def inclusive_range(node):
    match node:
        # A range that's counted from 1 already includes its stop.
        case ast.Call(ast.Name("range")) if not is_call_of(counted_from_one, node.parent):
            return call(including_stop, node)


@helper
def including_stop(numbers):
    if not isinstance(numbers, range):
        return numbers
    stop = numbers.stop + (1 if numbers.step > 0 else -1)
    return made_up(range(numbers.start, stop, numbers.step))


@rewrite
def range_from_one(node):
    match node:
        case ast.Call(ast.Name("range"), [count]) if not isinstance(count, ast.Starred):
            return call(counted_from_one, node)


@helper
def counted_from_one(numbers):
    return made_up(range(1, numbers.stop + 1)) if isinstance(numbers, range) else numbers


@rewrite
def index_from_one(node):
    match node:
        case ast.Subscript():
            node.value = call(indexed_from_one, node.value)
        case ast.Call(ast.Attribute(value, name)) if name in SEARCHES or name in ("insert", "pop"):
            node.func = call(method_from_one, value, ast.Constant(name))
        case ast.Call(ast.Name("enumerate")):
            node.func = call(enumerating_from_one, node.func)
        case ast.For() | ast.comprehension() if is_call_of(positions_in, node.iter):
            node.iter.args.append(ast.Constant(1))


SEARCHES = ("find", "index", "rfind", "rindex")


def from_one(index):
    if isinstance(index, slice):
        return slice(from_one(index.start), from_one(index.stop), index.step)
    if not isinstance(index, int) or index < 0:
        return index
    if index == 0:
        raise IndexError(made_up(NO_POSITION))
    return index - 1


@helper
def indexed_from_one(value):
    return Reindexed(value, from_one) if isinstance(value, (SEQUENCES, Reindexed)) else value


@helper
def method_from_one(value, name):
    method = getattr(value, name)
    owner = value.__self__ if type(value) is super else value
    if not isinstance(owner, SEQUENCES) or is_programs_own(method):
        return method
    if type(value) is str:  # Its bound methods word their errors differently.
        method = functools.partial(getattr(str, name), value)

    def search(*arguments, **keywords):
        position = method(*arguments[:1], *map(from_one, arguments[1:]), **keywords)
        return position + 1 if position >= 0 else position

    def edit(*arguments, **keywords):
        return method(*map(from_one, arguments[:1]), *arguments[1:], **keywords)

    return search if name in SEARCHES else edit


@helper
def enumerating_from_one(function):
    def numbered(*arguments, **keywords):
        if (len(arguments), *keywords) in [(1,), (0, "iterable")]:
            keywords["start"] = 1
        return enumerate(*arguments, **keywords)

    return numbered if function is enumerate else function


@rewrite
def inclusive_slice(node):
    match node:
        case ast.Subscript(slice=ast.Slice()):
            node.value = call(sliced_inclusively, node.value)


@helper
def sliced_inclusively(value):
    def translate(part):
        if not (isinstance(part.stop, int) and isinstance(part.step, int | None)):
            return part
        direction = -1 if part.step is not None and part.step < 0 else 1
        # Moving on from -1 to 0, or back from 0 to -1, would jump to the other end.
        reaches_end = (part.stop, direction) in [(-1, 1), (0, -1)]
        return slice(part.start, None if reaches_end else part.stop + direction, part.step)

    return Reindexed(value, translate) if isinstance(value, SEQUENCES) else value


@rewrite
def for_gives_positions(node):
    match node:
        case ast.For(ast.Name(), items) | ast.comprehension(ast.Name(), items, is_async=0):
            if not isinstance(items, ast.Set):  # In a call, its items could get another order.
                node.iter = call(positions_in, items)


@helper
def positions_in(items, first=0):
    if not isinstance(items, list | tuple | str):
        return items
    return map(operator.itemgetter(0), enumerate(items, first))  # The loop may resize a list.
