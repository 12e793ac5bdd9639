"""Looks at a loop's test more often than the program does, without leaving a trace."""
import ast
import functools
import gc
from collections import defaultdict

from .registry import call, helper
from .syntax import module_of

PURE_BUILTINS = {"abs", "len", "max", "min", "sum"}

# A test can't reach these special methods without a call that can be seen.
UNREACHED = {
    f"__{name}__" for name in "call del delitem enter exit init next repr setitem str".split()
}


@functools.cache
def harmless_test(loop):
    """Returns a copy of the test that raises where reading a value might change something.

    It returns None if the loop has no test, or one that plainly may have effects.
    """
    if not isinstance(loop, ast.While):
        return None
    functions = [node for node in ast.walk(module_of(loop)) if isinstance(node, ast.FunctionDef)]
    pure = PURE_BUILTINS - {function.name for function in functions}
    if any(may_have_effects(node, pure) for node in ast.walk(loop.test)):
        return None
    methods = [function for function in functions if may_run_unseen(function.name, loop.test)]
    unseen = [node for method in methods for node in ast.walk(method)]
    avoids_objects = any(may_have_effects(node, pure) for node in unseen)

    class Guarded(ast.NodeTransformer):
        def visit(self, node):
            self.generic_visit(node)
            if not (isinstance(node, PLACES) and isinstance(node.ctx, ast.Load)):
                return node
            if isinstance(node, ast.Subscript):
                node = call(existing_item, node.value, node.slice)
            return call(inert, node, ast.Constant(avoids_objects))

    return Guarded().visit(ast.parse(ast.unparse(loop.test), mode="eval").body)


PLACES = ast.Name | ast.Attribute | ast.Subscript


def may_run_unseen(name, test):
    """A test runs a special method or a property without a call."""
    if name.endswith("__"):
        return name not in UNREACHED
    return any(isinstance(node, ast.Attribute) and node.attr == name for node in ast.walk(test))


def may_have_effects(node, pure_functions):
    match node:
        case ast.Call(ast.Name(name), keywords=[]):
            return name not in pure_functions
        case ast.Attribute(ctx=context) | ast.Subscript(ctx=context):
            return not isinstance(context, ast.Load)
        case ast.Global() | ast.Nonlocal():
            return True
    return isinstance(node, ast.Call | ast.NamedExpr | ast.Yield | ast.YieldFrom | ast.Await)


@helper
def inert(value, avoids_objects):
    if hasattr(type(value), "__next__"):
        raise TypeError("reading it may use it up")
    if avoids_objects and any(map(is_programs_object, [value, *gc.get_referents(value)])):
        raise TypeError("reading it may run a method that has effects")
    return value


def is_programs_object(value):
    return type(value).__module__ == "__main__"


@helper
def existing_item(owner, key):
    if isinstance(owner, defaultdict) and key not in owner:
        raise KeyError(key)
    return owner[key]
