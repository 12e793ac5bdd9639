"""Misunderstandings of what operators do."""
import ast
import contextlib

from node_facts import is_written, written

from .registry import call, helper, rewrite
from .reinterpreting import reinterpret
from .syntax import has_any
from .values import are_numbers


@rewrite
def slash_drops_fraction(node):
    return reinterpret(node, ast.Div, whole_quotient)


@helper
def whole_quotient(left, right):
    if isinstance(left, int) and isinstance(right, int):
        return quotient_toward_zero(left, right)
    return NotImplemented


@rewrite
def double_slash_keeps_fraction(node):
    return reinterpret(node, ast.FloorDiv, exact_quotient)


@helper
def exact_quotient(left, right):
    return left / right if are_numbers(left, right) else NotImplemented


@rewrite
def division_toward_zero(node):
    return (
        reinterpret(node, ast.FloorDiv, quotient_toward_zero)
        or reinterpret(node, ast.Mod, remainder_toward_zero)
    )


@helper
def quotient_toward_zero(left, right):
    if not are_numbers(left, right):
        return NotImplemented
    # Subtracting from 0 can't give -0.0, as a minus sign would.
    return left // right if left // right >= 0 else 0 - (-left // right)


@helper
def remainder_toward_zero(left, right):
    if not are_numbers(left, right):
        return NotImplemented
    remainder = left % right
    return remainder if remainder == 0 or (left < 0) == (right < 0) else -(-left % right)


@rewrite
def percent_is_quotient(node):
    return reinterpret(node, ast.Mod, quotient)


@helper
def quotient(left, right):
    return left // right if are_numbers(left, right) else NotImplemented


@rewrite
def power_is_product(node):
    return reinterpret(node, ast.Pow, product)


@helper
def product(left, right):
    return left * right if are_numbers(left, right) else NotImplemented


@rewrite
def left_to_right(node):
    if not isinstance(node, ast.BinOp) or continues_chain(node, node.parent):
        return None
    result, *rest = chain_of(node)
    for op, operand in zip(rest[::2], rest[1::2]):
        result = written(ast.BinOp(result, op, operand))
    return result


def continues_chain(node, parent):
    """The tree has no parentheses, but an operand without them starts or ends with its parent."""
    return isinstance(node, ast.BinOp) and isinstance(parent, ast.BinOp) and (
        (node.lineno, node.col_offset) == (parent.lineno, parent.col_offset)
        or (node.end_lineno, node.end_col_offset) == (parent.end_lineno, parent.end_col_offset)
    )


def chain_of(node):
    """Returns operands and operators in turn, as they're written."""
    left, right = (
        chain_of(side) if continues_chain(side, node) else [side]
        for side in (node.left, node.right)
    )
    return [*left, node.op, *right]


@rewrite
def strict_includes_equal(node):
    recompare(node, {ast.Lt: ast.LtE, ast.Gt: ast.GtE}, Lenient)


@rewrite
def equal_left_out(node):
    recompare(node, {ast.LtE: ast.Lt, ast.GtE: ast.Gt}, Strict)


def recompare(node, readings, stand_in):
    if not (isinstance(node, ast.Compare) and has_any(node.ops, tuple(readings))):
        return
    if has_any(node.ops, ast.Is | ast.IsNot | ast.In | ast.NotIn):  # These need the real operands.
        node.ops = [
            readings[type(op)]() if type(op) in readings and is_written(op) else op
            for op in node.ops
        ]
    else:
        node.left = call(stand_in, node.left)
        node.comparators = [call(stand_in, operand) for operand in node.comparators]


SCALARS = (int, float, str)


class Operand:
    """Stands in for an operand. Using <= for < would fail differently, and may not be defined."""

    def __init__(self, value):
        self.value = value

    def is_tied_with(self, other):
        if type(self.value) in SCALARS and type(other.value) in SCALARS:
            return self.value == other.value
        with contextlib.redirect_stdout(None):  # The program didn't ask for this call of __eq__.
            return self.value == other.value

    def __lt__(self, other):
        return self.value < other.value

    def __gt__(self, other):
        return self.value > other.value

    def __le__(self, other):
        return self.value <= other.value

    def __ge__(self, other):
        return self.value >= other.value

    def __eq__(self, other):
        return self.value == other.value

    def __ne__(self, other):
        return self.value != other.value


@helper
class Lenient(Operand):
    def __lt__(self, other):
        return self.value < other.value or self.is_tied_with(other)

    def __gt__(self, other):
        return self.value > other.value or self.is_tied_with(other)


@helper
class Strict(Operand):
    def __le__(self, other):
        return self.unless_tied(self.value <= other.value, other)

    def __ge__(self, other):
        return self.unless_tied(self.value >= other.value, other)

    def unless_tied(self, result, other):
        return False if result and self.is_tied_with(other) else result


@rewrite
def and_or_swapped(node):
    if isinstance(node, ast.BoolOp):
        node.op = ast.Or() if isinstance(node.op, ast.And) else ast.And()


@rewrite
def plus_equals_replaces(node):
    match node:
        case ast.AugAssign(target, ast.Add(), value):
            return ast.Assign([target], value)
