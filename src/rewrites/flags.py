"""Lets a rewrite remember something between statements, without adding a variable."""
import ast
import inspect

from node_facts import uncounted

from .registry import call, helper

# A flag belongs to one call, as a local would, but locals() and an Enum can't see it. It's always
# set before it's read, so it doesn't matter that a later call may get the same id.
FLAGS = {}


def set_flag(name, value):
    return uncounted(ast.Expr(setting_flag(name, value)))


def setting_flag(name, value):
    """Returns an expression that has the flag's new value."""
    return call(write_flag, ast.Constant(name), ast.Constant(value))


def flag(name):
    return call(read_flag, ast.Constant(name))


@helper
def write_flag(name, value):
    FLAGS[id(inspect.currentframe().f_back), name] = value
    return value


@helper
def read_flag(name):
    return FLAGS[id(inspect.currentframe().f_back), name]
