"""Small tools for building and inspecting syntax trees.

A rewrite adds no variable, since that would show in locals() and could keep an object alive.
"""
import ast
import functools

from node_facts import uncounted

EXPRESSION_SCOPES = ast.Lambda | ast.ListComp | ast.SetComp | ast.DictComp | ast.GeneratorExp
FUNCTIONS = ast.FunctionDef | ast.AsyncFunctionDef
LOOPS = ast.For | ast.AsyncFor | ast.While
SCOPES = ast.Module | FUNCTIONS | ast.ClassDef | EXPRESSION_SCOPES


def load(name):
    return ast.Name(name, ast.Load())


def store(name):
    return ast.Name(name, ast.Store())


def first_of(*expressions):
    """Returns an expression that evaluates them all in turn, and has the value of the first."""
    return item(ast.Tuple(list(expressions), ast.Load()), 0)


def item(sequence, index):
    return ast.Subscript(sequence, ast.Constant(index), ast.Load())


def boxed(value, giving_up=None):
    """Returns the syntax for [value], which then clears the variable that's named, if one is."""
    box = ast.List([value], ast.Load())
    if giving_up is None:
        return box
    return first_of(box, ast.NamedExpr(store(giving_up), ast.Constant(None)))


def closure_of(expression):
    return uncounted(ast.Lambda(ast.arguments([], [], None, [], [], None, []), expression))


def assign(name, value):
    return uncounted(ast.Assign([store(name)], value))


def when(test, *body):
    return uncounted(ast.If(test, list(body), []))


def negated(test):
    return ast.UnaryOp(ast.Not(), test)


def has_any(operators, kinds):
    return any(isinstance(each, kinds) for each in operators)


def is_type_hint(node):
    parent = getattr(node, "parent", None)
    return node in (getattr(parent, "annotation", None), getattr(parent, "returns", None))


def scope_of(node):
    return node.parent if isinstance(node.parent, SCOPES) else scope_of(node.parent)


@functools.cache
def own_variables(scope):
    """Returns a scope's parameters, and the names that it assigns."""
    names, nodes = set(), list(ast.iter_child_nodes(scope))
    while nodes:
        match node := nodes.pop():
            case ast.arg(name) | ast.Name(name, ast.Store()):
                names.add(name)
        if not isinstance(node, SCOPES):
            nodes.extend(ast.iter_child_nodes(node))
    return names


def module_of(node):
    return node if isinstance(node, ast.Module) else module_of(node.parent)


def mangled(name, node):
    """Returns the real name of an attribute at this node. In class A, __x is _A__x."""
    if isinstance(node, ast.Module) or not name.startswith("__") or name.endswith("__"):
        return name
    if isinstance(node, ast.ClassDef):
        return f"_{owner}{name}" if (owner := node.name.lstrip("_")) else name
    return mangled(name, node.parent)


def loop_around(node):
    """Returns the loop that a `break` in this statement's place would leave, if there is one."""
    parent = node.parent
    if isinstance(parent, SCOPES):
        return None
    if isinstance(parent, LOOPS) and node not in parent.orelse:
        return parent
    return loop_around(parent)


def start_with(function, statements):
    start = start_of(function)
    function.body[start:start] = statements


def start_of(function):
    return 0 if ast.get_docstring(function) is None else 1
