"""Misunderstandings of if, elif and else."""
import ast

from .flags import flag, set_flag
from .registry import rewrite
from .syntax import negated, when


@rewrite
def every_true_branch(node):
    if not isinstance(node, ast.If) or is_elif(node) or not any(map(is_elif, node.orelse[:1])):
        return None
    matched = f"matched on line {node.lineno}"
    statements = [set_flag(matched, False)]
    while True:
        statements.append(when(node.test, set_flag(matched, True), *node.body))
        if not node.orelse:
            return statements
        if not is_elif(node.orelse[0]):
            return [*statements, when(negated(flag(matched)), *node.orelse)]
        node = node.orelse[0]


def is_elif(node):
    """An `if` inside an `else` has the same tree as an `elif`, but it's indented."""
    return (
        isinstance(node, ast.If)
        and isinstance(node.parent, ast.If)
        and node.col_offset == node.parent.col_offset
    )


@rewrite
def else_always_runs(node):
    if not isinstance(node, ast.If) or is_elif(node):
        return None
    last = node
    while any(map(is_elif, last.orelse[:1])):
        last = last.orelse[0]
    otherwise, last.orelse = last.orelse, []
    return [node, *otherwise]
