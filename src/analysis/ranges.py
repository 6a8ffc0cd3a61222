"""Reads the ranges in a string for sympy's `var`, where "a:c x1:3" stands for a, b, c, x1 and x2."""

import itertools
import re
import string
from dataclasses import dataclass

RANGE = r"[0-9]*:[0-9]+|[a-zA-Z]?:[a-zA-Z]"
PIECE = re.compile(rf"\(({RANGE})\)|({RANGE})")
OPEN_END = re.compile(r":($|%(\(\w+\))?[dis]|\{[^}]*\})")  # The script fills in the number, as in f"x:{n}".
MOST_DIGITS = 18  # No range that's longer could ever be made.

# Past this many names of a range, only those that are variables are found.
MOST_LISTED = 10_000


@dataclass
class Numerals:
    numbers: range

    def __iter__(self):
        return map(str, self.numbers)

    def __contains__(self, text):
        return bool(re.fullmatch("0|[1-9][0-9]*", text)) and number(text) in self.numbers


def expand(texts, variables):
    """The names that the texts' ranges stand for."""
    names = set()
    text = " ".join(OPEN_END.sub(":" + "9" * MOST_DIGITS, text) for text in texts)
    for word in set(re.split(r"[\s,]", text)):
        if ":" in word:
            pieces = list(pieces_of(word))
            spellings = itertools.product(*(itertools.islice(piece, MOST_LISTED) for piece in pieces))
            listed = list(map("".join, itertools.islice(spellings, MOST_LISTED)))
            names.update(listed)
            if len(listed) == MOST_LISTED:
                names.update(name for name in variables if is_made_of(name, pieces))
    return names


def pieces_of(word):
    """Yields the choices for each piece of a name. A range's brackets aren't part of it."""
    at = 0
    for found in PIECE.finditer(word):
        yield [word[at : found.start()]]
        first, last = found[found.lastindex].split(":")
        if last.isdigit():
            yield Numerals(range(number(first or "0"), number(last)))
        else:
            letters = string.ascii_letters
            yield list(letters[letters.index(first or "a") : letters.index(last) + 1])
        at = found.end()
    yield [word[at:]]


def number(digits):
    return int(digits.lstrip("0")[: MOST_DIGITS + 1] or "0")  # Python refuses to read thousands of digits.


def is_made_of(name, pieces):
    rests = {name}
    for piece in pieces:
        rests = {rest[size:] for rest in rests for size in range(len(rest) + 1) if rest[:size] in piece}
    return "" in rests
