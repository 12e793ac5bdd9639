"""Rewrites a program as a mistaken student would understand it.

The files that are imported just below have the rewrites, and the others have tools for them. Read
node_facts.py before you add a rewrite, since it says what to mark on the nodes that you build.
"""
import ast

from node_facts import all_written, hand_on_constant, is_written, link_parents, set_source

# These register their rewrites.
from . import (
    assignments, branches, defaults, digits, in_place, loops, operators, positions, recursion,
    sharing,
)

from . import constants
from .positions import made_up_text_in
from .registry import HELPERS, REWRITES
from .syntax import is_type_hint

__all__ = ["HELPERS", "made_up_text_in", "misread"]

# A pair's rewrites take turns, and the second skips the code that the first made up. These go in
# this order, before any other. Most are here because a later one takes apart what they look for.
EARLY_TURNS = [
    # These three settle what the program's blocks, expressions and names are.
    loops.next_line_in_loop,
    operators.left_to_right,
    assignments.local_changes_global,
    loops.while_stops_at_once,  # It needs the tests and the statements as they're written.
    assignments.swap_in_sequence,  # Before assignment_copies.
    branches.else_always_runs,  # Before every_true_branch.
    operators.plus_equals_replaces,  # Before digits_are_numbers.
    sharing.repeated_rows_separate,  # Before digits_are_numbers.
    positions.range_from_one,  # Before inclusive_range.
    positions.for_gives_positions,  # Before index_from_one and loop_runs_once.
    positions.inclusive_slice,  # Before index_from_one.
    positions.index_from_one,  # Before those that take apart a[i] //= 2 or a[i].upper().
    in_place.string_changes_in_place,  # Before default_is_fresh.
    sharing.call_copies,  # Before default_is_fresh.
]


def misread(tree, source, *misunderstandings):
    """Applies them throughout the tree, whose code then needs HELPERS to run."""
    set_source(tree, source)
    transform(all_written(tree), constants.note)
    for rewrite in sorted((REWRITES[name] for name in misunderstandings), key=turn_of):
        transform(tree, lambda node: is_written(node) and rewrite(node))
    transform(tree, constants.restored)
    return ast.fix_missing_locations(tree)


def turn_of(rewrite):
    return EARLY_TURNS.index(rewrite) if rewrite in EARLY_TURNS else len(EARLY_TURNS)


def transform(tree, change):
    link_parents(tree)

    class BottomUp(ast.NodeTransformer):
        def visit(self, node):
            # A pattern can't hold a call of a helper, and a type hint may be kept as text.
            if isinstance(node, ast.pattern) or is_type_hint(node):
                return node
            self.generic_visit(node)
            if not (result := change(node)):
                return node
            hand_on_constant(node, result)
            for replacement in result if isinstance(result, list) else [result]:
                if not hasattr(replacement, "lineno"):
                    ast.copy_location(replacement, node)
            return result

    BottomUp().visit(tree)
