"""Looks at a loop's test more often than the program does, without leaving a trace."""
import ast
import functools
import gc
from collections import defaultdict

from node_facts import all_written

from .registry import call, helper
from .syntax import module_of
from .values import is_programs_object

PURE_BUILTINS = {"abs", "len", "max", "min", "sum"}

# A test can't reach these special methods without a call that can be seen.
UNREACHED = {
    f"__{name}__" for name in "call del delitem enter exit init next repr setitem str".split()
}


def harmless_test(loop):
    """Returns a copy of the test that raises where reading a value might change something.

    It returns None if the loop has no test, or one that plainly may have effects.
    """
    if not isinstance(loop, ast.While):
        return None
    has_plain_effects, avoids_objects = effects_of_test(loop)
    if has_plain_effects:
        return None

    class Guarded(ast.NodeTransformer):
        def visit(self, node):
            self.generic_visit(node)
            if not (isinstance(node, PLACES) and isinstance(node.ctx, ast.Load)):
                return node
            if isinstance(node, ast.Subscript):
                node.value = call(without_new_keys, node.value)
            return call(inert, node, ast.Constant(avoids_objects))

    return Guarded().visit(all_written(ast.parse(ast.unparse(loop.test), mode="eval").body))


@functools.cache
def effects_of_test(loop):
    """Says whether the test may have effects, and whether a method that it runs unseen may."""
    functions = [node for node in ast.walk(module_of(loop)) if isinstance(node, ast.FunctionDef)]
    pure = PURE_BUILTINS - {function.name for function in functions}
    methods = [function for function in functions if may_run_unseen(function.name, loop.test)]
    unseen = [node for method in methods for node in ast.walk(method)]
    return (
        any(may_have_effects(node, pure) for node in ast.walk(loop.test)),
        any(may_have_effects(node, pure) for node in unseen),
    )


PLACES = ast.Name | ast.Attribute | ast.Subscript


def may_run_unseen(name, test):
    """A test runs a special method or a property without a call."""
    if name.endswith("__"):
        return name not in UNREACHED
    return any(isinstance(node, ast.Attribute) and node.attr == name for node in ast.walk(test))


def may_have_effects(node, pure_functions):
    match node:
        case ast.Call(ast.Name(name), keywords=[]):
            return name not in pure_functions
        case ast.Attribute(ctx=context) | ast.Subscript(ctx=context):
            return not isinstance(context, ast.Load)
        case ast.Global() | ast.Nonlocal():
            return True
    return isinstance(node, ast.Call | ast.NamedExpr | ast.Yield | ast.YieldFrom | ast.Await)


@helper
def inert(value, avoids_objects):
    if hasattr(type(value), "__next__"):
        raise TypeError("reading it may use it up")
    if avoids_objects and any(map(is_programs_object, [value, *gc.get_referents(value)])):
        raise TypeError("reading it may run a method that has effects")
    return value


@helper
def without_new_keys(owner):
    return ExistingItems(owner) if isinstance(owner, defaultdict) else owner


class ExistingItems:
    def __init__(self, owner):
        self.owner = owner

    def __getitem__(self, key):
        if key not in self.owner:
            raise KeyError(key)
        return self.owner[key]
