"""Misunderstandings of what's copied, what's shared and what's changed in place."""
import ast

from .registry import call, helper, rewrite
from .syntax import EXPRESSION_SCOPES, assign, load, scope_of, start_with, store


@helper
def copied(value):
    """Copies containers at every depth. Unlike deepcopy, it separates items that were shared."""
    kind = type(value)
    if kind in (list, tuple):
        return kind(map(copied, value))
    if kind is dict:
        return {key: copied(item) for key, item in value.items()}
    return value.copy() if kind is set else value


@rewrite
def assignment_copies(node):
    match node:
        case ast.Assign(targets=[_]) | ast.AnnAssign(value=ast.expr()) | ast.NamedExpr():
            node.value = call(copied, node.value)
        case ast.Assign(targets, value):
            copies = [ast.Assign([target], call(copied, load("<value>"))) for target in targets]
            return [assign("<value>", value), *copies]


DEFAULT_VALUES = []


@helper
def noted_as_default(value):
    DEFAULT_VALUES.append(value)
    return value


def is_default(value):
    return any(value is default for default in DEFAULT_VALUES)


def convert_parameters(function, convert):
    """Makes a function begin by passing each of its parameters through a helper."""
    signature = function.args
    for defaults in (signature.defaults, signature.kw_defaults):
        defaults[:] = [value and call(noted_as_default, value) for value in defaults]

    parameters = signature.posonlyargs + signature.args + signature.kwonlyargs
    names = [each.arg for each in [*parameters, signature.vararg, signature.kwarg] if each]
    start_with(function, [assign(name, call(convert, load(name))) for name in names])


@rewrite
def call_copies(node):
    if isinstance(node, ast.FunctionDef):
        convert_parameters(node, copied_if_passed)


@helper
def copied_if_passed(value):
    return value if is_default(value) else copied(value)


@rewrite
def default_is_fresh(node):
    if isinstance(node, ast.FunctionDef):
        convert_parameters(node, copied_if_default)


@helper
def copied_if_default(value):
    return copied(value) if is_default(value) else value


@rewrite
def shallow_copy_is_deep(node):
    match node:
        case (
            ast.Subscript(slice=ast.Slice(), ctx=ast.Load())
            | ast.Call(ast.Attribute(attr="copy") | ast.Name("copy" | "list" | "dict"))
        ):
            return call(copied, node)


@rewrite
def repeated_rows_separate(node):
    match node:
        case ast.BinOp(op=ast.Mult()):
            return call(copied, node)


@rewrite
def sorted_in_place(node):
    match node:
        case ast.Call(ast.Name("sorted")):
            node.func = call(sorting_in_place, node.func)


@helper
def sorting_in_place(function):
    def sort(items, **keywords):
        result = sorted(items, **keywords)
        if isinstance(items, list):
            items[:] = result
        return result

    return sort if function is sorted else function


STRING_EDITS = "capitalize lower lstrip replace rstrip strip swapcase title upper".split()


@rewrite
def string_changes_in_place(node):
    match node:
        case ast.Call(ast.Attribute(ast.Name(name), method)) if method in STRING_EDITS:
            if not isinstance(scope_of(node), EXPRESSION_SCOPES):  # These restrict `:=`.
                # This builds (result := s.upper(), s := edited_string(s, result))[0].
                result = ast.NamedExpr(store("<result>"), node)
                edit = ast.NamedExpr(store(name), call(edited_string, load(name), load("<result>")))
                pair = ast.Tuple([result, edit], ast.Load())
                return ast.Subscript(pair, ast.Constant(0), ast.Load())


@helper
def edited_string(receiver, result):
    return result if isinstance(receiver, str) else receiver
