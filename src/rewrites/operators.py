"""Misunderstandings of what operators do."""
import ast
import contextlib
import operator
from numbers import Number

from .registry import call, helper, reference, rewrite
from .syntax import is_written, load, mangled, written

OPERATOR_NAMES = {
    ast.Add: "add", ast.Mult: "mul", ast.Div: "truediv", ast.FloorDiv: "floordiv", ast.Mod: "mod",
    ast.Pow: "pow",
}


def reinterpret(node, kind, belief):
    """Lets a helper answer for one kind of operator, unless it returns NotImplemented."""
    if not (isinstance(node, ast.BinOp | ast.AugAssign) and isinstance(node.op, kind)):
        return None
    name = OPERATOR_NAMES[kind]
    if isinstance(node, ast.BinOp):
        return call(operate, reference(belief), ast.Constant(name), node.left, node.right)

    # In a[f()] /= 2, the parts of the target have to be evaluated just once.
    operation = [reference(belief), ast.Constant(f"i{name}")]
    match node.target:
        case ast.Name(variable):
            return ast.Assign([node.target], call(operate, *operation, load(variable), node.value))
        case ast.Subscript(owner, index):
            place = call(item_place, owner, index)
        case ast.Attribute(owner, attribute):
            place = call(attribute_place, owner, ast.Constant(mangled(attribute, node)))
    return ast.Expr(call(update, *operation, place, node.value))


@helper
def item_place(owner, index):
    return operator.setitem, owner, index, owner[index]


@helper
def attribute_place(owner, name):
    return setattr, owner, name, getattr(owner, name)


@helper
def update(belief, real_name, place, right):
    store, owner, key, current = place
    store(owner, key, operate(belief, real_name, current, right))


@helper
def operate(belief, real_name, left, right):
    try:
        result = belief(left, right)
    except ZeroDivisionError:  # The real operator has its own message, which may be printed.
        result = NotImplemented
    return getattr(operator, real_name)(left, right) if result is NotImplemented else result


NUMBERS = (int, float, Number)  # The first two are much quicker to test for.


def are_numbers(left, right):
    return isinstance(left, NUMBERS) and isinstance(right, NUMBERS)


@rewrite
def slash_drops_fraction(node):
    return reinterpret(node, ast.Div, whole_quotient)


@helper
def whole_quotient(left, right):
    if isinstance(left, int) and isinstance(right, int):
        return quotient_toward_zero(left, right)
    return NotImplemented


@rewrite
def double_slash_keeps_fraction(node):
    return reinterpret(node, ast.FloorDiv, exact_quotient)


@helper
def exact_quotient(left, right):
    return left / right if are_numbers(left, right) else NotImplemented


@rewrite
def division_toward_zero(node):
    return (
        reinterpret(node, ast.FloorDiv, quotient_toward_zero)
        or reinterpret(node, ast.Mod, remainder_toward_zero)
    )


@helper
def quotient_toward_zero(left, right):
    if not are_numbers(left, right):
        return NotImplemented
    # Subtracting from 0 can't give -0.0, as a minus sign would.
    return left // right if left // right >= 0 else 0 - (-left // right)


@helper
def remainder_toward_zero(left, right):
    if not are_numbers(left, right):
        return NotImplemented
    remainder = left % right
    return remainder if remainder == 0 or (left < 0) == (right < 0) else -(-left % right)


@rewrite
def percent_is_quotient(node):
    return reinterpret(node, ast.Mod, quotient)


@helper
def quotient(left, right):
    return left // right if are_numbers(left, right) else NotImplemented


@rewrite
def power_is_product(node):
    return reinterpret(node, ast.Pow, product)


@helper
def product(left, right):
    return left * right if are_numbers(left, right) else NotImplemented


@rewrite
def left_to_right(node):
    if not isinstance(node, ast.BinOp) or continues_chain(node, node.parent):
        return None
    result, *rest = chain_of(node)
    for op, operand in zip(rest[::2], rest[1::2]):
        result = written(ast.BinOp(result, op, operand))
    return result


def continues_chain(node, parent):
    """The tree has no parentheses, but an operand without them starts or ends with its parent."""
    return isinstance(node, ast.BinOp) and isinstance(parent, ast.BinOp) and (
        (node.lineno, node.col_offset) == (parent.lineno, parent.col_offset)
        or (node.end_lineno, node.end_col_offset) == (parent.end_lineno, parent.end_col_offset)
    )


def chain_of(node):
    """Returns operands and operators in turn, as they're written."""
    left, right = (
        chain_of(side) if continues_chain(side, node) else [side]
        for side in (node.left, node.right)
    )
    return [*left, node.op, *right]


@rewrite
def strict_includes_equal(node):
    recompare(node, {ast.Lt: ast.LtE, ast.Gt: ast.GtE}, Lenient)


@rewrite
def equal_left_out(node):
    recompare(node, {ast.LtE: ast.Lt, ast.GtE: ast.Gt}, Strict)


def recompare(node, readings, stand_in):
    if not (isinstance(node, ast.Compare) and has_any(node.ops, tuple(readings))):
        return
    if has_any(node.ops, ast.Is | ast.IsNot | ast.In | ast.NotIn):  # These need the real operands.
        node.ops = [
            readings[type(op)]() if type(op) in readings and is_written(op) else op
            for op in node.ops
        ]
    else:
        node.left = call(stand_in, node.left)
        node.comparators = [call(stand_in, operand) for operand in node.comparators]


SCALARS = (int, float, str)


def has_any(operators, kinds):
    return any(isinstance(each, kinds) for each in operators)


class Operand:
    """Stands in for an operand. Using <= for < would fail differently, and may not be defined."""

    def __init__(self, value):
        self.value = value

    def is_tied_with(self, other):
        if type(self.value) in SCALARS and type(other.value) in SCALARS:
            return self.value == other.value
        with contextlib.redirect_stdout(None):  # The program didn't ask for this call of __eq__.
            return self.value == other.value

    def __lt__(self, other):
        return self.value < other.value

    def __gt__(self, other):
        return self.value > other.value

    def __le__(self, other):
        return self.value <= other.value

    def __ge__(self, other):
        return self.value >= other.value

    def __eq__(self, other):
        return self.value == other.value

    def __ne__(self, other):
        return self.value != other.value


@helper
class Lenient(Operand):
    def __lt__(self, other):
        return self.value < other.value or self.is_tied_with(other)

    def __gt__(self, other):
        return self.value > other.value or self.is_tied_with(other)


@helper
class Strict(Operand):
    def __le__(self, other):
        return self.unless_tied(self.value <= other.value, other)

    def __ge__(self, other):
        return self.unless_tied(self.value >= other.value, other)

    def unless_tied(self, result, other):
        return False if result and self.is_tied_with(other) else result


@rewrite
def and_or_swapped(node):
    if isinstance(node, ast.BoolOp):
        node.op = ast.Or() if isinstance(node.op, ast.And) else ast.And()


@rewrite
def plus_equals_replaces(node):
    match node:
        case ast.AugAssign(target, ast.Add(), value):
            return ast.Assign([target], value)
