"""Rewrites a program as a mistaken student would understand it."""
import ast

# These register their rewrites.
from . import defaults, operators, positions, recursion, sharing, statements

from . import constants
from .positions import made_up_text_in
from .registry import HELPERS, REWRITES
from .syntax import is_type_hint, link_parents

__all__ = ["HELPERS", "made_up_text_in", "misread"]


def misread(tree, misunderstanding):
    """Applies one misunderstanding throughout the tree, whose code then needs HELPERS to run."""
    rewrite = REWRITES[misunderstanding]
    link_parents(tree)

    class BottomUp(ast.NodeTransformer):
        def visit(self, node):
            # A pattern can't hold a call of a helper, and a type hint may be kept as text.
            if isinstance(node, ast.pattern) or is_type_hint(node):
                return node
            constant = constants.folded(node)
            self.generic_visit(node)
            result = rewrite(node) or node
            if constant and constants.hides(result, constant):
                result = constant
            for replacement in result if isinstance(result, list) else [result]:
                if not hasattr(replacement, "lineno"):
                    ast.copy_location(replacement, node)
            return result

    return ast.fix_missing_locations(BottomUp().visit(tree))
