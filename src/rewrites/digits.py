"""The belief that + and * take a string of digits for a number.

What they give is a number from then on, except that + can still join it to text. So it's marked,
by a subclass that passes for the real type.
"""
import ast
import operator

from .registry import call, helper, rewrite
from .reinterpreting import reinterpret
from .syntax import has_any
from .values import are_numbers


@rewrite
def digits_are_numbers(node):
    if isinstance(node, ast.Compare) and has_any(node.ops, ast.Is | ast.IsNot):
        node.left = call(for_identity, node.left)
        node.comparators = [call(for_identity, operand) for operand in node.comparators]
    return reinterpret(node, ast.Add, numeric_sum) or reinterpret(node, ast.Mult, numeric_product)


@helper
def numeric_sum(left, right):
    if is_marked(left) and is_other_text(right):
        return str(left) + right
    if is_marked(right) and is_other_text(left):
        return left + str(right)
    return on_digits(operator.add, left, right)


@helper
def numeric_product(left, right):
    return on_digits(operator.mul, left, right)


def on_digits(operation, left, right):
    if not (is_from_digits(left) or is_from_digits(right)):
        return NotImplemented
    numbers = [int(each) if is_digits(each) else each for each in (left, right)]
    return marked(operation(*numbers)) if are_numbers(*numbers) else NotImplemented


def is_digits(value):
    return isinstance(value, str) and value.isdecimal()


def is_other_text(value):
    return isinstance(value, str) and not value.isdecimal()


def is_from_digits(value):
    return is_marked(value) or is_digits(value)


class MarkedType(type):
    """Its classes pass for their bases."""

    def __eq__(cls, other):
        return other is cls or other is cls.__base__

    def __hash__(cls):
        return hash(cls.__base__)

    def __instancecheck__(cls, value):
        return isinstance(value, cls.__base__)

    def __subclasscheck__(cls, other):
        return issubclass(other, cls.__base__)


MARKED_TYPES = {
    real: MarkedType(real.__name__, (real,), {"__slots__": (), "__module__": real.__module__})
    for real in (int, float)
}


def marked(number):
    return MARKED_TYPES[type(number)](number) if type(number) in MARKED_TYPES else number


def is_marked(value):
    return type(type(value)) is MarkedType


@helper
def for_identity(value):
    """No class can answer for `is`, as in type(c) is int. Python has one object for a small int."""
    if type(value) is MarkedType:
        return value.__base__
    return value.real if is_marked(value) and value.real is value.real else value
