"""What a step of a FileFlow can do. These are only data: Follower does them to files, and Tracker to objects."""

import ast
from typing import NamedTuple

# Effects on both files and objects


class Copy(NamedTuple):
    """The target becomes the same value as the source."""

    target: tuple
    source: tuple


class Wrap(NamedTuple):
    """The target may keep the source alive, but closing it doesn't close the source."""

    target: tuple
    source: tuple


class Forget(NamedTuple):
    """What was at the path is no longer there."""

    path: tuple


class DropExpressions(NamedTuple):
    """A statement has ended, and so have the values of its expressions."""


# Effects on files alone


class Open(NamedTuple):
    path: tuple


class Close(NamedTuple):
    path: tuple


class Reassign(NamedTuple):
    """The variable is about to be assigned, so it has to stay whole if it holds a file."""

    name: str


class ReplaceAttribute(NamedTuple):
    """An attribute is assigned, on an object that may have other names. None stands for any attribute."""

    name: str | None


class Store(NamedTuple):
    """The source's files are put at these keys of a container, for whatever has it other than at its own place."""

    step: int
    container: tuple
    place: tuple
    keys: list
    source: tuple


class ReadShared(NamedTuple):
    """A name is read that another scope may have given a file."""

    node: ast.Name


class RunCall(NamedTuple):
    """One of own_calls.py's calls returns. What it stores goes to whatever had the container at `step`."""

    call: object
    step: int


class FailCall(NamedTuple):
    """The same, but it raises an exception."""

    call: object
    step: int


class Return(NamedTuple):
    """The scope has returned, and its cleanups have run."""


class Yield(NamedTuple):
    """The scope is a generator, and is waiting."""


class Raise(NamedTuple):
    """The scope has ended in an exception."""


# Effects on objects alone


class Move(NamedTuple):
    """The target may become the source's value. A store changes an object that others may hold too."""

    target: tuple
    source: tuple
    is_store: bool = False


class Moves(NamedTuple):
    """Each Move in the list is made at once."""

    moves: list


class HandOver(NamedTuple):
    """A call leaves objects in its result, or else everywhere but there. Which ones isn't known until it's needed."""

    call: object
    is_result: bool


class Renew(NamedTuple):
    """An expression is about to make a new object, which isn't the one that it made in a loop's last round."""

    maker: ast.expr
