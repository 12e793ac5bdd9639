"""What the rewrites are made from.

Syntax doesn't say whether a[1] indexes a list or a dict, so most rewrites insert a call of a
helper, which looks at the values as the program runs.
"""
import ast

REWRITES = {}
HELPERS = {}


def rewrite(function):
    """Registers a function that edits a node, or returns what replaces it, if it applies there."""
    REWRITES[function.__name__] = function
    return function


def helper(function):
    HELPERS[hidden_name(function)] = function
    return function


def call(function, *arguments):
    """Returns the syntax for a call of a helper."""
    return ast.Call(reference(function), list(arguments), [])


def is_call_of(function, node):
    match node:
        case ast.Call(ast.Name(name)):
            return name == hidden_name(function)
    return False


def reference(function):
    return ast.Name(hidden_name(function), ast.Load())


def hidden_name(function):
    # This isn't an identifier, so none of the program's own names can hide it.
    return f"<{function.__name__}>"
