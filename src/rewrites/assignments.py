"""Misunderstandings of what an assignment sets, and when."""
import ast

from node_facts import uncounted, written

from .registry import rewrite
from .syntax import FUNCTIONS, own_variables, scope_of, start_with


@rewrite
def swap_in_sequence(node):
    match node:
        case ast.Assign([ast.Tuple() | ast.List() as left], ast.Tuple() | ast.List() as right):
            targets, values = left.elts, right.elts
            has_star = any(isinstance(part, ast.Starred) for part in targets + values)
            if len(targets) == len(values) and not has_star:
                steps = [written(ast.Assign([each], value)) for each, value in zip(targets, values)]
                return [*steps[:1], *map(uncounted, steps[1:])]


@rewrite
def local_changes_global(node):
    if not isinstance(node, ast.Module):
        return
    declarations = [each.names for each in ast.walk(node) if isinstance(each, ast.Global)]
    global_names = own_variables(node).union(*declarations)
    functions = [each for each in ast.walk(node) if isinstance(each, FUNCTIONS)]
    for function in functions:
        if names := (own_variables(function) & global_names) - declared_names(function):
            start_with(function, [uncounted(ast.Global(sorted(names)))])


def declared_names(function):
    """Returns the names that a function plainly marks as not being global."""
    names = set()
    for node in ast.walk(function):
        match node:
            case ast.arg(name) | ast.AnnAssign(ast.Name(name)) if scope_of(node) is function:
                names.add(name)
            case ast.Nonlocal(listed):
                names.update(listed)
    return names
