"""All the facts that we hang on syntax nodes, beyond Python's own. Only this file sets them.

A rewrite has to keep up two of them, on the nodes that it builds:

is_written      Only a node with this can be misread, so the second rewrite of a pair skips what the
                first made up. Call `written` on a new node that stands for the program's own code.
is_uncounted    Any other statement or lambda takes a step. Call `uncounted` on a new one, unless it
                takes the place of one of the program's own.

`rewrites.misread` keeps up these three:

parent          Read it as `node.parent`. It's set anew before each rewrite's turn, so during a turn
                a new node has none, and one that has moved still has its old one.
source          The module has the program's text, since the tree doesn't show semicolons.
constant        An operation has what Python would fold it to, and hands that on to whatever
                replaces it. rewrites/constants.py says why.

The last is for default_is_fresh alone:

class_variable  A call that reads a name for a method's default has that name.
"""
import ast


def written(node):
    node.is_written = True
    return node


def all_written(tree):
    for node in ast.walk(tree):
        written(node)
    return tree


def is_written(node):
    return hasattr(node, "is_written")


def uncounted(node):
    node.is_uncounted = True
    return node


def is_uncounted(node):
    return hasattr(node, "is_uncounted")


def link_parents(tree):
    for parent in ast.walk(tree):
        for child in ast.iter_child_nodes(parent):
            child.parent = parent


def set_source(module, source):
    module.source = source


def source_of(module):
    return module.source


def set_constant(node, constant):
    node.constant = constant


def hand_on_constant(node, replacement):
    if hasattr(node, "constant"):
        replacement.constant = vars(node).pop("constant")


def constant_of(node):
    return getattr(node, "constant", None)


def set_class_variable(node, name):
    node.class_variable = name


def class_variable_of(node):
    return getattr(node, "class_variable", None)
