"""Stops a program that takes items from a set of two or more, in the set's own order.

Syntax can't show that, since any call may loop over its argument. So the program gets sets that
notice. They may print in another order than real ones, so this takes a run of its own, whose output
isn't used. A library's own sets are real ones, and it may do as it likes with them.

That run only vouches for a program that takes the same path, so stand-ins must pass for real.
disguises.py sees to their names and their use of the stack.
"""
import ast
import builtins
import collections.abc
import functools
import reprlib

from disguises import forwarding_to, named_as

# This isn't an identifier, so none of the program's own names can hide it.
WATCHED = "<watched>"

OPERATORS = [f"__{side}{name}__" for name in ("and", "or", "sub", "xor") for side in ("", "r")]
METHODS = ["copy", "difference", "intersection", "symmetric_difference", "union"]
COMPARISONS = ["__eq__", "__ne__", "__lt__", "__le__", "__gt__", "__ge__"]
VIEW_METHODS = ["isdisjoint", "__dir__", "__iter__", "__len__", "__reduce_ex__", "__repr__"]

DICTS = [{}, collections.OrderedDict(), collections.UserDict()]
VIEWS = [type(view) for each in DICTS for view in (each.keys(), each.items())]

# `start` fills these in.
STAND_INS = {}  # By the real type.
supervisor = None


class TookSetOrder(Exception):
    def __init__(self, line):
        self.line = line


def start(tree, run_supervisor):
    """Edits the tree, and returns the names that its code then needs."""
    global supervisor
    supervisor = run_supervisor
    STAND_INS.update({set: WatchedSet, frozenset: WatchedFrozenset})
    STAND_INS.update({view: view_stand_in(view) for view in VIEWS})
    WatchSets(postponed_hints(tree)).visit(tree)
    # A rewrite knows `sorted` by its identity, so it has to see the same one as the program.
    for function in (max, min, sorted, sum):
        setattr(builtins, function.__name__, forwarding_to(function, with_items_unwatched))
    return {WATCHED: watched, "set": WatchedSet, "frozenset": WatchedFrozenset}


def postponed_hints(tree):
    """These are kept as text, and aren't run."""
    futures = [node for node in tree.body if getattr(node, "module", None) == "__future__"]
    if not any(alias.name == "annotations" for node in futures for alias in node.names):
        return set()
    fields = ("annotation", "returns")
    return {getattr(node, field, None) for node in ast.walk(tree) for field in fields}


class WatchSets(ast.NodeTransformer):
    def __init__(self, skipped):
        self.skipped = skipped

    def visit(self, node):
        if node in self.skipped:
            return node
        self.generic_visit(node)
        if isinstance(node, ast.Set | ast.SetComp | ast.Call):
            return ast.copy_location(ast.Call(ast.Name(WATCHED, ast.Load()), [node], []), node)
        return node


def watched(value):
    stand_in = STAND_INS.get(type(value))
    return value if stand_in is None else stand_in(value)


def real(value):
    """Returns what a stand-in stands for, which can be looped over unnoticed."""
    if isinstance(value, WatchedView):
        return value._view
    return value._real_type(value) if isinstance(value, Watched) else value


def with_items_unwatched(function, arguments, keywords):
    """max, min, sorted and sum don't show a set's order, unless a key leaves ties in it."""
    takes_items = len(arguments) == 1 or arguments and function.__name__ == "sum"
    if takes_items and keywords.get("key") is None:
        return real(arguments[0]), *arguments[1:]
    return arguments


def refuse_if_ordered(items):
    if len(items) > 1:
        supervisor.refuse(TookSetOrder)


def with_methods(names, method_for):
    """Makes a decorator that gives a class a method of each name."""

    def add_methods(stand_in):
        for name in names:
            setattr(stand_in, name, method_for(name))
        return stand_in

    return add_methods


def set_operation(real_type, name):
    operation = getattr(real_type, name)
    return lambda *operands: watched(operation(*operands))


def view_operation(name):
    return lambda self, *others: watched(getattr(self._view, name)(*map(real, others)))


class Watched:
    __slots__ = ()

    def __iter__(self):
        refuse_if_ordered(self)
        return super().__iter__()

    # Python's own versions of these three loop over a set.
    @reprlib.recursive_repr("set(...)")
    def __repr__(self):
        items = repr(set(self)) if self else ""
        return items if items and type(self) is WatchedSet else f"{type(self).__name__}({items})"

    def __reduce__(self):
        return type(self), (list(real(self)),), self.__getstate__()

    def isdisjoint(self, other):
        return not self & other if isinstance(other, Watched) else super().isdisjoint(other)


@named_as(set)
@with_methods(OPERATORS + METHODS, functools.partial(set_operation, set))
class WatchedSet(Watched, set):
    __slots__ = ()
    _real_type = set

    def pop(self):
        refuse_if_ordered(self)
        return super().pop()


@named_as(frozenset)
@with_methods(OPERATORS + METHODS, functools.partial(set_operation, frozenset))
class WatchedFrozenset(Watched, frozenset):
    __slots__ = ()
    _real_type = frozenset


@with_methods(OPERATORS + COMPARISONS + VIEW_METHODS, view_operation)
class WatchedView:
    """A dict's keys or items have an order, but the set that d.keys() & s makes doesn't."""

    __slots__ = ("_view",)
    __hash__ = None

    def __init__(self, view):
        self._view = view

    def __getattr__(self, name):
        return getattr(self._view, name)

    def __contains__(self, item):
        return item in self._view

    def __reversed__(self):
        return reversed(self._view)


def view_stand_in(view):
    kinds = collections.abc.KeysView, collections.abc.ItemsView
    [kind] = [each for each in kinds if issubclass(view, each)]
    stand_in = type("", (WatchedView,), {"__slots__": ()})
    return kind.register(named_as(view)(stand_in))
