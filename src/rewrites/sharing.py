"""Misunderstandings of what's copied and what's shared."""
import ast
import copy
from collections import Counter
from types import BuiltinMethodType, MethodDescriptorType, MethodType

from .holding import CONTAINERS, DICTS, LISTS, SETS, counts_as_held
from .parameters import Default, convert_parameters, defaults_as_values
from .registry import call, helper, rewrite
from .syntax import FUNCTIONS, assign, boxed, load, scope_of


def copied(value, made=None):
    """Copies containers at every depth. Parts that were one object are one new object."""
    kind, made = type(value), {} if made is None else made
    if kind not in CONTAINERS:
        return value
    if id(value) in made:  # It's shared, or it contains itself.
        return made[id(value)]
    if kind is tuple:  # If it contains itself, copying its parts has already made it.
        return made.setdefault(id(value), tuple(copied(part, made) for part in value))
    made[id(value)] = new = copied_set(value) if kind is set else value.copy()
    if kind not in SETS:
        for key, part in value.items() if kind in DICTS else enumerate(value):
            if type(part) in CONTAINERS:
                new[key] = copied(part, made)
    return new


@helper
def with_rows_copied(value, kinds=CONTAINERS, copy_of=copied):
    """Copies one of these kinds of container, if it has another inside it."""
    if type(value) not in kinds or type(value) in SETS:
        return value
    parts = value.values() if type(value) in DICTS else value
    return copy_of(value) if any(type(part) in kinds for part in parts) else value


def copied_set(value):
    """A set's order follows from how it was filled, so this looks for a way that keeps it."""
    order, plain = list(value), value.copy()
    if list(plain) == order or not set(map(type, order)) <= {int, float, tuple}:
        return plain  # Other items have no steady order, or have a __hash__ that mustn't be run.
    refilled = (set(order[start:] + order[:start]) for start in range(REFILL_TRIES))
    return next((each for each in refilled if list(each) == order), plain)


REFILL_TRIES = 10


@rewrite
def assignment_copies(node):
    match node:
        case ast.Assign([_, _, *_] as targets):
            node.targets = [ast.Tuple(targets, ast.Store())]
            node.value = call(copies, node.value, ast.Constant(len(targets)))
        case ast.Assign([ast.Tuple(targets)]) if all(map(is_variable, targets)):
            # Whether a, b = f(a) gives anything a further name only shows once it's done.
            return [node, *(assign(each.id, as_assigned(load(each.id), each)) for each in targets)]
        case ast.Assign([ast.Name()], ast.Tuple()):
            pass  # Python keeps a constant such as (1, 2), which would make it seem to be held.
        case ast.Assign([target]) | ast.AnnAssign(target, value=ast.expr()) | ast.NamedExpr(target):
            node.value = as_assigned(node.value, target)


@helper
def copies(value, count):
    return [copied(value) for _ in range(count)]


def is_variable(target):
    """A name in a class's body isn't one, since an Enum's can't be assigned twice."""
    return isinstance(target, ast.Name) and not isinstance(scope_of(target), ast.ClassDef)


def as_assigned(value, target):
    # In a = f(a), `a` isn't a further name for what only `a` held.
    box = boxed(value, giving_up=target.id if is_variable(target) else None)
    return call(copied_if_assigned, box, ast.Constant(kept_by(target)))


WHOLE = "whole"


def kept_by(target):
    """Says what a target keeps of a value: WHOLE, or pairs of a position and what's kept there."""
    match target:
        case ast.Tuple(parts) | ast.List(parts):
            pairs, shift = [], 0
            for at, part in enumerate(parts):
                if isinstance(part, ast.Starred):  # This gets a new list.
                    shift = len(parts)  # The positions after it count from the end.
                else:
                    pairs.append((at - shift, kept_by(part)))
            return tuple(pairs)
        case ast.Subscript(slice=ast.Slice()):  # b[:] = a is a shallow copy.
            return ()
    return WHOLE


@helper
def copied_if_assigned(box, kept, key=0):
    if kept == WHOLE:
        return copied_if_held(box, key)
    if type(box[key]) in (tuple, *LISTS) and kept:
        items = box[key] = list(box[key])  # This drops a tuple that only carried the items.
        for at, kept_there in kept:
            if -len(items) <= at < len(items):  # If not, unpacking is about to raise its own error.
                items[at] = copied_if_assigned(items, kept_there, at)
    return box[key]


def copied_if_held(box, key):
    return copied(box[key]) if counts_as_held(box, key) else box[key]


@rewrite
def call_copies(node):
    if isinstance(node, FUNCTIONS | ast.Lambda):
        convert_parameters(node, as_passed, lambda default: call(Default, default))
    return defaults_as_values(node)


def as_passed(parameter):
    gathers = parameter in (parameter.parent.vararg, parameter.parent.kwarg)
    return each_copied_if_held if gathers else copied_if_passed


@helper
def copied_if_passed(box):
    return box[0].value if type(box[0]) is Default else copied_if_held(box, 0)


@helper
def each_copied_if_held(box):
    """*args and **keywords are always new, but the arguments that they gather may not be."""
    if type(box[0]) is dict:
        keywords = box.pop()
        return {name: copied_if_held(keywords, name) for name in keywords}
    arguments = list(box.pop())
    return tuple(copied_if_held(arguments, at) for at in range(len(arguments)))


@rewrite
def shallow_copy_is_deep(node):
    match node:
        case ast.Subscript(slice=ast.Slice(), ctx=ast.Load()):
            return call(with_rows_copied, node)
        case ast.Call(ast.Attribute(attr=name) | ast.Name(name)) if name in COPIERS:
            node.func = call(copying_deeply, node.func)


COPIERS = ["copy", *(kind.__name__ for kind in LISTS + DICTS)]


@helper
def copying_deeply(function):
    def convert(*arguments, **keywords):
        """list(zip(a, b)) and dict(key=row) build a container, and don't copy one."""
        alike = LISTS if function in LISTS else DICTS
        arguments = [copied(each) if type(each) in alike else each for each in arguments]
        return function(*arguments, **keywords)

    if type(function) is type and function in LISTS + DICTS:
        return convert
    is_built_in = isinstance(function, BuiltinMethodType | MethodDescriptorType)
    unbound = function.__func__ if type(function) is MethodType else function
    if is_built_in or unbound is copy.copy or unbound is Counter.copy:
        return lambda *arguments, **keywords: with_rows_copied(function(*arguments, **keywords))
    return function


@rewrite
def repeated_rows_separate(node):
    match node:
        case ast.BinOp(op=ast.Mult()):
            return call(with_rows_separate, node)


# repeated_rows_separate reaches only these.
SEPARABLE = (list, tuple, dict, *SETS)


@helper
def with_rows_separate(value):
    return with_rows_copied(value, SEPARABLE, separated)


def separated(value, unfinished=None):
    """Copies containers at every depth, and makes a new one for each place that held a part."""
    kind, unfinished = type(value), {} if unfinished is None else unfinished
    if kind not in SEPARABLE:
        return value
    if id(value) in unfinished:  # It contains itself.
        return unfinished[id(value)]
    if kind is tuple:
        return tuple(separated(part, unfinished) for part in value)
    if kind in SETS:
        return copied_set(value) if kind is set else value.copy()
    unfinished[id(value)] = new = value.copy()
    for key, part in value.items() if kind is dict else enumerate(value):
        if type(part) in SEPARABLE:
            new[key] = separated(part, unfinished)
    return unfinished.pop(id(value))
