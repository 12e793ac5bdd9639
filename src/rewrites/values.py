"""Small tools for helpers, which look at the running program's values."""
from numbers import Number

from interpreter import FILE_NAME

NUMBERS = (int, float, Number)  # The first two are much quicker to test for.


def are_numbers(left, right):
    return isinstance(left, NUMBERS) and isinstance(right, NUMBERS)


def is_programs_own(method):
    return hasattr(method, "__code__") and method.__code__.co_filename == FILE_NAME


def is_programs_object(value):
    return type(value).__module__ == "__main__"


class Reindexed:
    """Stands in for a sequence in a subscript, and translates the index."""

    def __init__(self, sequence, translate):
        self.sequence = sequence
        self.translate = translate

    def __getitem__(self, index):
        return self.sequence[self.translate(index)]

    def __setitem__(self, index, value):
        self.sequence[self.translate(index)] = value

    def __delitem__(self, index):
        del self.sequence[self.translate(index)]
