"""The belief that a default is worked out in each call that leaves it out.

A default becomes a closure in the same place, so its names keep their meaning.
"""
import ast
import functools
import inspect
from collections import defaultdict

from interpreter import ProgramFault
from node_facts import class_variable_of, set_class_variable

from .parameters import Default, convert_parameters, defaults_as_values
from .registry import call, helper, reference, rewrite
from .syntax import SCOPES, closure_of, load, mangled, scope_of


@rewrite
def default_is_fresh(node):
    match node:
        case ast.Name(name, ast.Load()) if is_read_by_methods_default(node):
            reading = ast.Call(load(reader_name(name)), [], [])
            set_class_variable(reading, name)
            return reading
        case ast.ClassDef():
            node.decorator_list.insert(0, call(finishing_class, place_of(node)))
        case ast.FunctionDef() | ast.AsyncFunctionDef() | ast.Lambda() if has_defaults(node):
            convert_parameters(node, lambda _: worked_out, lambda each: deferred(each, node))
            if isinstance(node, ast.Lambda):
                return call(not_waiting_to_start, node)
            node.decorator_list.append(reference(not_waiting_to_start))
    return defaults_as_values(node)


def has_defaults(function):
    return any(function.args.defaults + function.args.kw_defaults)


def deferred(default, function):
    nodes = list(ast.walk(default))
    if any(isinstance(node, ast.NamedExpr | ast.Yield | ast.YieldFrom) for node in nodes):
        raise ProgramFault("has a default that can't be worked out in a call", default.lineno)
    closure, scope = closure_of(default), scope_of(function)
    if isinstance(scope, ast.ClassDef):
        for name in set(filter(None, map(class_variable_of, nodes))):
            real_name, outer = ast.Constant(mangled(name, scope)), closure_of(load(name))
            closure.args.args.append(ast.arg(reader_name(name)))
            closure.args.defaults.append(call(class_reader, place_of(scope), real_name, outer))
    return call(FreshDefault, closure)


@helper
class FreshDefault(Default):
    def __init__(self, work_out):
        self.work_out = work_out

    @property
    def value(self):
        return self.work_out()


@helper
def worked_out(box):
    return box[0].value if type(box[0]) is FreshDefault else box[0]


@helper
def not_waiting_to_start(function):
    """The body of a generator or a coroutine starts after the call, when names may have changed."""
    starts_late = inspect.CO_GENERATOR | inspect.CO_COROUTINE | inspect.CO_ASYNC_GENERATOR
    if not function.__code__.co_flags & starts_late:
        return function
    signature = inspect.signature(function)

    @functools.wraps(function)
    def start(*arguments, **keywords):
        function(*arguments, **keywords)  # This only raises Python's own error, if there is one.
        bound = signature.bind(*arguments, **keywords)
        bound.apply_defaults()
        bound.arguments = {name: worked_out([each]) for name, each in bound.arguments.items()}
        return function(*bound.args, **bound.kwargs)

    start.__defaults__, start.__kwdefaults__ = function.__defaults__, function.__kwdefaults__
    return start


# A closure can't see a class's variables, so a method's default is given a reader for each name.


def is_read_by_methods_default(node):
    match parent := node.parent:
        case ast.arguments() if isinstance(scope_of(parent.parent), ast.ClassDef):
            return True
        case ast.arguments():  # These two are worked out in the scope around their own.
            return is_read_by_methods_default(parent.parent)
        case ast.comprehension() if node is parent.parent.generators[0].iter:
            return is_read_by_methods_default(parent.parent)
    return not isinstance(parent, SCOPES) and is_read_by_methods_default(parent)


def reader_name(name):
    return f"<read {name}>"


def place_of(node):
    return ast.Constant(node.lineno)


# The readers that are waiting for their class to be made, by the line that it starts on.
UNFINISHED = defaultdict(list)
MISSING = object()


@helper
def class_reader(place, name, outer):
    variables = inspect.currentframe().f_back.f_locals
    if name not in variables:
        return outer
    UNFINISHED[place].append(reader := ClassVariable(variables, name, outer))
    return reader


@helper
def finishing_class(place):
    def finish(owner):
        for reader in UNFINISHED.pop(place, []):
            reader.move_to(getattr(owner, "__dict__", {}))
        return owner

    return finish


class ClassVariable:
    def __init__(self, variables, name, outer):
        self.variables, self.name, self.outer = variables, name, outer
        self.written = self.stored = MISSING

    def move_to(self, variables):
        """An Enum or a NamedTuple stores something other than the value that was written."""
        self.written = self.variables.get(self.name, MISSING)
        self.stored = variables.get(self.name, MISSING)
        self.variables = variables

    def __call__(self):
        value = self.variables.get(self.name, MISSING)
        if value is self.stored:
            value = self.written
        return self.outer() if value is MISSING else value
