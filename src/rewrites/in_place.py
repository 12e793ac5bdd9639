"""The beliefs that sorted() and a string's methods change what they're given."""
import ast

from .registry import call, helper, rewrite
from .syntax import (
    EXPRESSION_SCOPES, closure_of, first_of, item, load, own_variables, scope_of, store,
)
from .values import Reindexed, is_programs_own


@rewrite
def sorted_in_place(node):
    match node:
        case ast.Call(ast.Name("sorted")):
            node.func = call(sorting_in_place, node.func)


@helper
def sorting_in_place(function):
    def sort(*arguments, **keywords):
        result = sorted(*arguments, **keywords)
        if isinstance(items := arguments[0], list):
            items[:] = result
        return result

    return sort if function is sorted else function


STRING_EDITS = "capitalize lower lstrip replace rstrip strip swapcase title upper".split()


@rewrite
def string_changes_in_place(node):
    """Rewrites a whole chain, such as s.strip().upper(), when it comes to the last call."""
    if not is_string_edit(node) or is_continued(node):
        return None
    if isinstance(scope := scope_of(node), EXPRESSION_SCOPES):  # These restrict `:=`.
        return None
    methods = [node.func]
    while is_string_edit(methods[-1].value):
        methods.append(methods[-1].value.func)
    match methods[-1].value:
        case ast.Name(name):
            for method in methods[:-1]:
                method.value = editing_variable(name, method.value, scope)
            return editing_variable(name, node, scope)
        case ast.Subscript(owner, key):
            methods[-1].value = call(item_to_edit, owner, key)
            return call(edited_value, node)


def is_string_edit(node):
    match node:
        case ast.Call(ast.Attribute(attr=method)):
            return method in STRING_EDITS
    return False


def is_continued(edit):
    following = getattr(edit.parent, "parent", None)
    return is_string_edit(following) and following.func is edit.parent


def editing_variable(name, edit, scope):
    if name not in own_variables(scope):  # `:=` would make it a local.
        return call(editing_outer, closure_of(load(name)), ast.Constant(name), load(name), edit)

    # This builds (s := with_new_value(s, s.upper()), s := s[1])[0][0].
    pair = ast.NamedExpr(store(name), call(with_new_value, load(name), edit))
    return item(first_of(pair, ast.NamedExpr(store(name), item(load(name), 1))), 0)


@helper
def with_new_value(receiver, result):
    return result, result if isinstance(receiver, str) else receiver


@helper
def editing_outer(closure, name, receiver, result):
    if isinstance(receiver, str):
        if closure.__closure__:
            closure.__closure__[0].cell_contents = result
        else:
            closure.__globals__[name] = result
    return result


class EditedItem:
    """Stands in for a string in a list or dict, through a chain of methods."""

    def __init__(self, owner, key, value):
        self.owner, self.key, self.value = owner, key, value

    def __getattr__(self, name):
        def edit(*arguments, **keywords):
            # A string's bound methods word their errors differently.
            self.value = getattr(type(self.value), name)(self.value, *arguments, **keywords)
            self.owner[self.key] = self.value
            return self

        return edit


@helper
def item_to_edit(owner, key):
    if type(owner) is Reindexed:
        owner, key = owner.sequence, owner.translate(key)
    value = owner[key]
    if not (isinstance(value, str) and isinstance(owner, list | dict)):
        return value
    has_own_methods = is_programs_own(owner.__getitem__) or is_programs_own(owner.__setitem__)
    return value if has_own_methods else EditedItem(owner, key, value)


@helper
def edited_value(result):
    return result.value if type(result) is EditedItem else result
