"""Stops a program that takes items from a set of two or more, in the set's own order.

Syntax can't show that, since any call may loop over its argument. So the program gets sets that
notice. They may print in another order than real ones, so this takes a run of its own, whose output
isn't used. A library's own sets are real ones, and it may do as it likes with them.

That run only vouches for a program that takes the same path, so stand-ins must pass for real.
"""
import ast
import builtins
import collections.abc
import functools
import reprlib
import sys
import types

from disguises import disguised

# This isn't an identifier, so none of the program's own names can hide it.
WATCHED = "<watched>"

OPERATORS = [f"__{side}{name}__" for name in ("and", "or", "sub", "xor") for side in ("", "r")]
METHODS = ["copy", "difference", "intersection", "symmetric_difference", "union"]
COMPARISONS = ["__eq__", "__ne__", "__lt__", "__le__", "__gt__", "__ge__"]
VIEW_METHODS = ["isdisjoint", "__dir__", "__iter__", "__len__", "__reduce_ex__", "__repr__"]

supervisor = None


class TookSetOrder(Exception):
    def __init__(self, line):
        self.line = line


def start(tree, run_supervisor):
    """Edits the tree, and returns the names that its code then needs."""
    global supervisor
    supervisor = run_supervisor
    WatchSets(postponed_hints(tree)).visit(tree)
    # A rewrite knows `sorted` by its identity, so it has to see the same one as the program.
    for function in (max, min, sorted, sum):
        stand_in = functools.partial(call_without_order, function)
        setattr(builtins, function.__name__, disguised(stand_in, function))
    return {WATCHED: watched, "set": WatchedSet, "frozenset": WatchedFrozenset}


def postponed_hints(tree):
    """These are kept as text, and aren't run."""
    futures = [node for node in tree.body if getattr(node, "module", None) == "__future__"]
    if not any(alias.name == "annotations" for node in futures for alias in node.names):
        return set()
    fields = ("annotation", "returns")
    return {getattr(node, field, None) for node in ast.walk(tree) for field in fields}


class WatchSets(ast.NodeTransformer):
    def __init__(self, skipped):
        self.skipped = skipped

    def visit(self, node):
        if node in self.skipped:
            return node
        self.generic_visit(node)
        if isinstance(node, ast.Set | ast.SetComp | ast.Call):
            return ast.copy_location(ast.Call(ast.Name(WATCHED, ast.Load()), [node], []), node)
        return node


def watched(value):
    stand_in = STAND_INS.get(type(value))
    return value if stand_in is None else stand_in(value)


def real(value):
    """Returns what a stand-in stands for, which can be looped over unnoticed."""
    if isinstance(value, WatchedView):
        return value._view
    return value._real_type(value) if isinstance(value, Watched) else value


def call_without_order(function, /, *arguments, **keywords):
    """With a key, ties would be left in the set's order."""
    takes_items = len(arguments) == 1 or arguments and function.__name__ == "sum"
    if takes_items and keywords.get("key") is None:
        arguments = real(arguments[0]), *arguments[1:]
    sys.setrecursionlimit(sys.getrecursionlimit() + STAND_IN_FRAMES)
    try:
        return function(*arguments, **keywords)
    finally:
        sys.setrecursionlimit(sys.getrecursionlimit() - STAND_IN_FRAMES)


# What a call through a stand-in adds to the stack, at most. A program may recurse through max.
STAND_IN_FRAMES = 4


def named_as(real_type, stand_in):
    """Gives a type and its methods the names and the documentation of the real ones."""
    stand_in.__name__ = stand_in.__qualname__ = real_type.__name__
    stand_in.__module__, stand_in.__doc__ = real_type.__module__, real_type.__doc__
    for name in dir(real_type):
        if isinstance(method := getattr(stand_in, name, None), types.FunctionType):
            setattr(stand_in, name, named_copy(method, real_type, name))
    return stand_in


def named_copy(method, real_type, name):
    """Several stand-ins may share the method."""
    real_method = getattr(real_type, name)
    own = types.FunctionType(method.__code__, method.__globals__, closure=method.__closure__)
    own.__name__, own.__doc__ = name, real_method.__doc__
    is_built_in = not isinstance(real_method, types.FunctionType)
    own.__qualname__ = f"{real_type.__name__}.{name}" if is_built_in else real_method.__qualname__
    return own


class Watched:
    __slots__ = ()

    def __iter__(self):
        refuse_if_ordered(self)
        return super().__iter__()

    # Python's own versions of these three loop over a set.
    @reprlib.recursive_repr("set(...)")
    def __repr__(self):
        items = repr(set(self)) if self else ""
        return items if items and type(self) is WatchedSet else f"{type(self).__name__}({items})"

    def __reduce__(self):
        return type(self), (list(real(self)),), self.__getstate__()

    def isdisjoint(self, other):
        return not self & other if isinstance(other, Watched) else super().isdisjoint(other)


def refuse_if_ordered(items):
    if len(items) > 1:
        supervisor.refuse(TookSetOrder)


class WatchedSet(Watched, set):
    __slots__ = ()
    _real_type = set

    def pop(self):
        refuse_if_ordered(self)
        return super().pop()


class WatchedFrozenset(Watched, frozenset):
    __slots__ = ()
    _real_type = frozenset


def set_operation(real_type, name):
    operation = getattr(real_type, name)
    return lambda *operands: watched(operation(*operands))


for kind in (WatchedSet, WatchedFrozenset):
    for name in OPERATORS + METHODS:
        setattr(kind, name, set_operation(kind._real_type, name))
    named_as(kind._real_type, kind)


class WatchedView:
    """A dict's keys or items have an order, but the set that d.keys() & s makes doesn't."""

    __slots__ = ("_view",)
    __hash__ = None

    def __init__(self, view):
        self._view = view

    def __getattr__(self, name):
        return getattr(self._view, name)

    def __contains__(self, item):
        return item in self._view

    def __reversed__(self):
        return reversed(self._view)


def view_operation(name):
    return lambda self, *others: watched(getattr(self._view, name)(*map(real, others)))


for name in OPERATORS + COMPARISONS + VIEW_METHODS:
    setattr(WatchedView, name, view_operation(name))


def view_stand_in(view):
    kinds = collections.abc.KeysView, collections.abc.ItemsView
    [kind] = [each for each in kinds if issubclass(view, each)]
    return kind.register(named_as(view, type("", (WatchedView,), {"__slots__": ()})))


DICTS = [{}, collections.OrderedDict(), collections.UserDict()]
VIEWS = [type(view) for each in DICTS for view in (each.keys(), each.items())]
STAND_INS = {set: WatchedSet, frozenset: WatchedFrozenset} | {
    view: view_stand_in(view) for view in VIEWS
}
