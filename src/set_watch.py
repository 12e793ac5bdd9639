"""Stops a program that takes items from a set of two or more, in the set's own order.

Syntax can't show that, since any call may loop over its argument. So the program gets sets that
notice. They may print in another order than real ones, so this takes a run of its own, whose output
isn't used. A library's own sets are real ones, and it may do as it likes with them.
"""
import ast
import builtins
import collections
import functools
import reprlib

# This isn't an identifier, so none of the program's own names can hide it.
WATCHED = "<watched>"

OPERATORS = [f"__{side}{name}__" for name in ("and", "or", "sub", "xor") for side in ("", "r")]
METHODS = ["copy", "difference", "intersection", "symmetric_difference", "union"]
COMPARISONS = ["__eq__", "__ne__", "__lt__", "__le__", "__gt__", "__ge__"]

supervisor = None


def start(tree, run_supervisor):
    """Edits the tree, and returns the names that its code then needs."""
    global supervisor
    supervisor = run_supervisor
    WatchSets().visit(tree)
    # A rewrite knows `sorted` by its identity, so it has to see the same one as the program.
    for function in (max, min, sorted, sum):
        setattr(builtins, function.__name__, functools.partial(call_without_order, function))
    return {WATCHED: watched, "set": WatchedSet, "frozenset": WatchedFrozenset}


class WatchSets(ast.NodeTransformer):
    def visit(self, node):
        self.generic_visit(node)
        if isinstance(node, ast.Set | ast.SetComp | ast.Call):
            return ast.copy_location(ast.Call(ast.Name(WATCHED, ast.Load()), [node], []), node)
        return node


def watched(value):
    stand_in = STAND_INS.get(type(value))
    return value if stand_in is None else stand_in(value)


def real(value):
    """Returns what a stand-in stands for, which can be looped over unnoticed."""
    if isinstance(value, WatchedView):
        return value.view
    return value.real_type(value) if isinstance(value, Watched) else value


def call_without_order(function, /, *arguments, **keywords):
    """With a key, ties would be left in the set's order."""
    takes_items = len(arguments) == 1 or arguments and function.__name__ == "sum"
    if takes_items and keywords.get("key") is None:
        arguments = real(arguments[0]), *arguments[1:]
    return function(*arguments, **keywords)


def named_as(real_type, stand_in):
    """A type's name shows in the messages of errors."""
    stand_in.__name__ = stand_in.__qualname__ = real_type.__name__
    stand_in.__module__ = real_type.__module__
    return stand_in


class Watched:
    __slots__ = ()

    def __iter__(self):
        refuse_if_ordered(self)
        return super().__iter__()

    # Python's own versions of these three loop over a set.
    @reprlib.recursive_repr("set(...)")
    def __repr__(self):
        items = repr(set(self)) if self else ""
        return items if items and type(self) is WatchedSet else f"{type(self).__name__}({items})"

    def __reduce__(self):
        return type(self), (list(real(self)),), self.__getstate__()

    def isdisjoint(self, other):
        return not self & other if isinstance(other, Watched) else super().isdisjoint(other)


def refuse_if_ordered(items):
    if len(items) > 1:
        supervisor.refuse("relies on the order of a set")


class WatchedSet(Watched, set):
    __slots__ = ()
    real_type = set

    def pop(self):
        refuse_if_ordered(self)
        return super().pop()


class WatchedFrozenset(Watched, frozenset):
    __slots__ = ()
    real_type = frozenset


def set_operation(real_type, name):
    operation = getattr(real_type, name)
    return lambda *operands: watched(operation(*operands))


for kind in (WatchedSet, WatchedFrozenset):
    named_as(kind.real_type, kind)
    for name in OPERATORS + METHODS:
        setattr(kind, name, set_operation(kind.real_type, name))


class WatchedView:
    """A dict's keys or items have an order, but the set that d.keys() & s makes doesn't."""

    def __init__(self, view):
        self.view = view

    @property
    def __class__(self):
        return type(self.view)

    def __getattr__(self, name):
        return getattr(self.view, name)

    def __contains__(self, item):
        return item in self.view

    def __reversed__(self):
        return reversed(self.view)


def view_operation(name):
    return lambda self, *others: watched(getattr(self.view, name)(*map(real, others)))


for name in [*OPERATORS, *COMPARISONS, "isdisjoint", "__iter__", "__len__", "__repr__"]:
    setattr(WatchedView, name, view_operation(name))

DICTS = [{}, collections.OrderedDict(), collections.UserDict()]
VIEWS = [type(view) for each in DICTS for view in (each.keys(), each.items())]
STAND_INS = {set: WatchedSet, frozenset: WatchedFrozenset} | {
    view: named_as(view, type("", (WatchedView,), {})) for view in VIEWS
}
