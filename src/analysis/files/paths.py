"""Names the values that a scope can reach.

A *path* is a tuple that names a value, as ("log", "out") names `log.out`. It starts with a *root*, which is
a variable's name, the node of an expression, or one of those below. A variable that has no name in the
scope is its own root, as the pair that CallGraph gives for it. The path's other *keys* are attributes,
positions in a tuple, a function's parameters for their defaults, or the constants below.
"""

import ast
from typing import NamedTuple

# Keys

ITEM = "[]"  # Any item of a collection.
KEY, VALUE = "{", "}"  # Just a dict's keys, and just its values. Both are among its items.
ANY = "."  # Any attribute, or any item.
INPUT = "<"  # What an iterator or a function reads from, which isn't among its items or attributes.
ENTERED = "with"  # What the script's own context manager yields. The end of a `with` doesn't close that.
INEXACT = {ITEM, KEY, VALUE, ANY}

# The keys that lead to an object, unlike those that lead to a file, may end with one of these, and are then vague.
DEEP = "*"  # Any more keys. If they say where in a value an object is, there's at least one.
WRAPPED = "~"  # The value keeps the object alive, but no keys lead to it.

# A longer path is cut short, so that following a loop comes to an end.
LONGEST_PATH = 4


def keys_of(parts):
    """The key of each part of a tuple. After a `*`, there's no telling which is where."""
    return [ITEM] * len(parts) if any(isinstance(part, ast.Starred) for part in parts) else range(len(parts))


def is_exact(path):
    return len(path) <= LONGEST_PATH and INEXACT.isdisjoint(path)


def is_vague(keys):
    return DEEP in keys or WRAPPED in keys


def is_within(path, outer):
    return path[: len(outer)] == outer


def may_find_file(kept, asked):
    """Whether a file that's kept at one key may be found at another."""
    both = kept, asked
    return kept == asked or ((ITEM in both or ANY in both) and INPUT not in both and asked not in (KEY, ENTERED))


def may_find_object(kept, asked):
    """The same for an object. Unlike a file, one that's an item is never taken for an attribute."""
    other = kept if asked == ITEM else asked if kept == ITEM else None
    return may_find_file(kept, asked) and not (isinstance(other, str) and other.isidentifier())


# Roots

RESULT = "return"  # A function's result, since no variable can be called this.


class Temporary(ast.expr):
    """A new root, for a value that the script has no expression for. As an ast.expr, it ends with its statement."""


class Former(NamedTuple):
    """A root for the values that a variable had before, which a split would keep under other names."""

    name: str


class Entry(NamedTuple):
    """A root for what a parameter or another scope's variable had as the call began. It's that object's maker too."""

    variable: tuple


class Reached(NamedTuple):
    """A root for the files that are put in the object at some keys of an Entry. The caller knows who else has it."""

    variable: tuple
    keys: tuple


class Made(NamedTuple):
    """The maker of the new objects that the script's own function leaves in a variable, or else in several places."""

    call: ast.expr | None
    variable: tuple | None


class Argument(NamedTuple):
    """A file that some caller passes. It's a root too, so that aliases show which grips are of that file."""

    holder: tuple
    is_direct: bool


class Outer(NamedTuple):
    """The file that another scope's variable has as a call begins. Like an Argument, it's a root too."""

    owner: ast.AST
    holder: tuple


def is_variable(root):
    """Whether it's the pair for a variable. The roots above are tuples too, but of their own types."""
    return type(root) is tuple
