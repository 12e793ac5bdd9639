"""Keeps a rewrite from undoing what Python works out as it compiles.

'a' + 'b' becomes the very same object as 'ab', which shows in `is` and in the order of a set.
"""
import ast
import dis

from node_facts import constant_of, set_constant

from .registry import HELPERS

FOLDABLE = ast.BinOp | ast.Subscript
PARTS = FOLDABLE | ast.Constant | ast.UnaryOp | ast.Tuple | ast.operator | ast.unaryop | ast.Load


def note(node):
    if constant := folded(node):
        set_constant(node, constant)


def restored(node):
    """This has to wait for both rewrites of a pair, since a constant gives neither any work."""
    if (constant := constant_of(node)) and hides(node, constant):
        return constant


def folded(node):
    """Returns the constant that Python would put in place of an operation, if there is one."""
    if not (isinstance(node, FOLDABLE) and all(isinstance(each, PARTS) for each in ast.walk(node))):
        return None
    code = compiled(node)
    if any(each.opname.startswith(("BINARY", "UNARY")) for each in dis.get_instructions(code)):
        return None
    return ast.Constant(eval(code))


def hides(rewritten, constant):
    """Says whether the rewritten code calls a helper only to come to the same constant."""
    if not any(isinstance(each, ast.Call) for each in ast.walk(rewritten)):
        return False
    try:
        return repr(eval(compiled(rewritten), dict(HELPERS))) == repr(constant.value)
    except Exception:  # It raises again if the program gets that far.
        return False


def compiled(expression):
    return compile(ast.fix_missing_locations(ast.Expression(expression)), "<constant>", "eval")
