"""Tells a container that the running program holds from one that has just been built.

Syntax can't, since f() may return either. A value comes here in a *box*, a list or a dict that has
the rewrite's only reference to it, so that any other reference can be counted.
"""
import gc
import inspect
import itertools
import sys
from collections import Counter, OrderedDict, defaultdict, deque

from interpreter import FILE_NAME
from set_watch import WatchedSet

LISTS = (list, deque)
DICTS = (dict, Counter, defaultdict, OrderedDict)
SETS = (set, WatchedSet)
CONTAINERS = (tuple, *LISTS, *DICTS, *SETS)

# These keep a tuple that they've given out, but only to use its memory again.
TUPLE_RECYCLERS = {
    zip, enumerate, type(iter({}.items())), itertools.zip_longest, itertools.product,
    itertools.permutations, itertools.combinations, itertools.combinations_with_replacement,
    type(iter(OrderedDict().items())),
}


def counts_as_held(box, key):
    """It may be true of a new container too, but only if a copy would act just like it."""
    # The box has one reference, and the argument is another.
    if type(box[key]) not in CONTAINERS or sys.getrefcount(box[key]) == 2:
        return False

    # The others may be Python's own, such as a constructor's arguments or a finished closure. It
    # takes a slow search to tell, so that's only done where a copy would separate something.
    if not has_shared_parts(box[key]):
        return True
    value, box[key] = box[key], None
    is_found = id(value) in map(id, variables()) or is_reachable(value, [box, list(variables())])
    box[key] = value
    return is_found


def has_shared_parts(container):
    parts = [container]
    while parts := [part for part in gc.get_referents(*parts) if type(part) in CONTAINERS]:
        # Its container has one reference, `parts` has one, and the argument is another.
        if max(map(sys.getrefcount, parts)) > 3:
            return True
    return False


def variables():
    """Yields the values of the program's globals, and of the locals of its unfinished calls."""
    frames = program_frames()
    innermost = next(frames)
    yield from innermost.f_globals.values()
    for frame in itertools.chain([innermost], frames):
        names = frame.f_locals
        values = list(names.values())
        # Before Python 3.13, a function keeps this snapshot, which would keep its values alive.
        if frame.f_code.co_flags & inspect.CO_OPTIMIZED and type(names) is dict:
            names.clear()
        yield from values


def program_frames():
    frame = inspect.currentframe()
    while frame := frame.f_back:
        if frame.f_code.co_filename == FILE_NAME:
            yield frame


def is_reachable(value, holders):
    seen = set()
    while holders:
        owners = [holder for holder in holders if type(holder) not in TUPLE_RECYCLERS]
        if id(value) in map(id, gc.get_referents(*owners)):
            return True
        parts = {id(part): part for part in gc.get_referents(*holders) if id(part) not in seen}
        seen.update(parts)
        holders = [part for part in parts.values() if not is_module_namespace(part)]
    return False


def is_module_namespace(value):
    """Every function leads to one, and from there to the whole interpreter."""
    return type(value) is dict and "__name__" in value
