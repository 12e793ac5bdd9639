"""Lets a rewrite give an arithmetic operator another meaning, in a / b and in a /= b alike."""
import ast
import operator

from .registry import call, helper, reference
from .syntax import load, mangled

OPERATOR_NAMES = {
    ast.Add: "add", ast.Mult: "mul", ast.Div: "truediv", ast.FloorDiv: "floordiv", ast.Mod: "mod",
    ast.Pow: "pow",
}


def reinterpret(node, kind, belief):
    """Lets a helper answer for one kind of operator, unless it returns NotImplemented."""
    if not (isinstance(node, ast.BinOp | ast.AugAssign) and isinstance(node.op, kind)):
        return None
    name = OPERATOR_NAMES[kind]
    if isinstance(node, ast.BinOp):
        return call(operate, reference(belief), ast.Constant(name), node.left, node.right)

    # In a[f()] /= 2, the parts of the target have to be evaluated just once.
    operation = [reference(belief), ast.Constant(f"i{name}")]
    match node.target:
        case ast.Name(variable):
            return ast.Assign([node.target], call(operate, *operation, load(variable), node.value))
        case ast.Subscript(owner, index):
            place = call(item_place, owner, index)
        case ast.Attribute(owner, attribute):
            place = call(attribute_place, owner, ast.Constant(mangled(attribute, node)))
    return ast.Expr(call(update, *operation, place, node.value))


@helper
def item_place(owner, index):
    return operator.setitem, owner, index, owner[index]


@helper
def attribute_place(owner, name):
    return setattr, owner, name, getattr(owner, name)


@helper
def update(belief, real_name, place, right):
    store, owner, key, current = place
    store(owner, key, operate(belief, real_name, current, right))


@helper
def operate(belief, real_name, left, right):
    try:
        result = belief(left, right)
    except ZeroDivisionError:  # The real operator has its own message, which may be printed.
        result = NotImplemented
    return getattr(operator, real_name)(left, right) if result is NotImplemented else result
