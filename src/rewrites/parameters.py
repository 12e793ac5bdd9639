"""Lets a rewrite change what a function's parameters get."""
import ast

from .registry import call, helper, reference
from .syntax import assign, boxed, closure_of, item, load, start_with


@helper
class Default:
    """Wraps a default, so that a call can tell it from the same object passed as an argument."""

    def __init__(self, value):
        self.value = value


def convert_parameters(function, converter_for, wrap_default):
    """Makes a function begin by passing each parameter, in a box, through a helper."""
    signature = function.args
    signature.defaults = [wrap_default(each) for each in signature.defaults]
    signature.kw_defaults = [each and wrap_default(each) for each in signature.kw_defaults]
    named = signature.posonlyargs + signature.args + signature.kwonlyargs
    parameters = [each for each in [*named, signature.vararg, signature.kwarg] if each]
    start = start_lambda if isinstance(function, ast.Lambda) else start_def
    start(function, {each.arg: converter_for(each) for each in parameters})


def start_def(function, converters):
    start_with(function, [
        assign(name, call(converter, boxed(load(name), giving_up=name)))
        for name, converter in converters.items()
    ])


def start_lambda(function, converters):
    """A lambda may stand where `:=` isn't allowed, so its parameters are set through closures."""
    steps = [
        call(convert_variable, closure_of(load(name)), reference(converter))
        for name, converter in converters.items()
    ]
    function.body = item(ast.Tuple([*steps, function.body], ast.Load()), -1)


@helper
def convert_variable(closure, converter):
    [cell] = closure.__closure__
    box, cell.cell_contents = [cell.cell_contents], None
    cell.cell_contents = converter(box)


def defaults_as_values(node):
    match node:
        case ast.Attribute(attr="__defaults__" | "__kwdefaults__", ctx=ast.Load()):
            return call(unwrapped, node)


@helper
def unwrapped(defaults):
    def plain(each):
        return each.value if issubclass(type(each), Default) else each

    if type(defaults) is dict:
        return {name: plain(each) for name, each in defaults.items()}
    return defaults and tuple(map(plain, defaults))
