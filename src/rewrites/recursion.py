"""The belief that the first inner call of a function to finish ends all its running calls.

An exception goes from each call to its caller, where it becomes a `return`. So the program's own
`except` and `__exit__` never see it.
"""
import ast
import functools
import inspect
import sys

from node_facts import uncounted

from .registry import call, helper, reference, rewrite
from .syntax import scope_of, start_of


@rewrite
def base_case_ends_all(node):
    match node:
        case ast.Lambda() if not is_generator(node):
            return call(followed_lambda, node)
        case ast.FunctionDef() if is_followed(node):
            start = start_of(node)
            body = [*node.body[start:], uncounted(ast.Return(call(returning)))]
            following = ast.With([ast.withitem(call(RunningCall))], returning_if_ended(body))
            node.body[start:] = [uncounted(following)]
            node.decorator_list.append(reference(with_own_code))
        case ast.Return(value) if is_followed(scope_of(node)):
            node.value = call(returning, value or ast.Constant(None))
        case ast.Try() | ast.TryStar() | ast.With() if is_followed(scope_of(node)):
            node.body = returning_if_ended(node.body)


def is_followed(scope):
    return isinstance(scope, ast.FunctionDef) and not is_generator(scope)


@functools.cache
def is_generator(function):
    yields = [node for node in ast.walk(function) if isinstance(node, ast.Yield | ast.YieldFrom)]
    return any(scope_of(node) is function for node in yields)


def returning_if_ended(body):
    ending = uncounted(ast.Return(call(ending_call)))
    handler = uncounted(ast.ExceptHandler(reference(CallsEnded), None, [ending]))
    return [uncounted(ast.Try(body, [handler], [], []))]


@helper
def with_own_code(function):
    """A call can only tell its function by its code, which all closures from one `def` share."""
    function.__code__ = function.__code__.replace()
    return function


@helper
def followed_lambda(function):
    @functools.wraps(function)
    def followed(*arguments, **keywords):
        sys.setrecursionlimit(sys.getrecursionlimit() + 1)  # This frame isn't the program's.
        with RunningCall(function):
            try:
                return returning(function(*arguments, **keywords))
            except CallsEnded:
                return ending_call()
            finally:
                sys.setrecursionlimit(sys.getrecursionlimit() - 1)

    followed.__defaults__, followed.__kwdefaults__ = function.__defaults__, function.__kwdefaults__
    return followed


@helper
class CallsEnded(BaseException):
    """Its arguments are the id of a function, and the value for that function's outermost call."""


RUNNING = []
OUTERMOST = {}  # By the id of their function.


@helper
class RunningCall:
    def __init__(self, function=None):
        self.function_id = id(function or inspect.currentframe().f_back.f_code)
        self.value = self.ending = None

    def __enter__(self):
        RUNNING.append(self)
        OUTERMOST.setdefault(self.function_id, self)

    def __exit__(self, error_type, _error, _traceback):
        function_id, value = self.ending or (self.function_id, self.value)
        ends_caller = error_type is None and OUTERMOST[function_id] is not self
        RUNNING.pop()
        if OUTERMOST[self.function_id] is self:
            del OUTERMOST[self.function_id]
        if ends_caller:
            raise CallsEnded(function_id, value)


@helper
def returning(value=None):
    RUNNING[-1].value = value
    return value


@helper
def ending_call():
    running = RUNNING[-1]
    running.ending = running.ending or sys.exception().args  # A `finally` may finish another call.
    _, value = running.ending
    return value
