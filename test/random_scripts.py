"""Writes random scripts from templates, and records what they read as they run."""

import builtins
import contextlib
import itertools
import random
import re
import sys
import types
from collections import Counter

INDENTS = {"BLOCK": "\n ", "DEEPER": "\n  "}


class TemplateWriter:
    """A subclass says what to choose from, by `words`, `expressions`, `block_size` and `statement`."""

    def __init__(self, seed):
        self.random = random.Random(seed)

    def fill(self, template, depth):
        """Replaces each word by one of its choices, EXPR by an expression, and BLOCK or DEEPER by statements."""
        words = self.words()

        def part(found):
            if found[0] in words:
                return self.random.choice(words[found[0]])
            if found[0] == "EXPR":
                return self.fill(self.random.choice(self.expressions(depth)), depth - 1)
            lines = "".join("\n" + self.statement(depth - 1) for _ in range(self.block_size()))
            return lines.replace("\n", INDENTS[found[0]])

        return re.sub("|".join([*words, "EXPR", *INDENTS]), part, template)


def extended(text, more):
    """Leaves the text as it is if Python would refuse the two together."""
    try:
        compile(text + more, "script", "exec")
    except SyntaxError:
        return text
    return text + more


class Recorder:
    """One run of a script. `record` gets each value that it sees, and each exception that ends a part of it."""

    def __init__(self, seed):
        self.chance, self.numbers = random.Random(seed), itertools.count(1)
        self.record, self.later = [], []

    def coin(self):
        return self.chance.random() < 0.5

    def see(self, value):
        self.record.append(repr(value))
        return value

    def attempt(self, action):
        try:
            action()
        except Exception as error:
            self.record.append(type(error).__name__)  # Its message may quote a variable's name.


def query(text):
    """As in pandas, this reads one of its caller's variables."""
    caller = sys._getframe(1)
    return (caller.f_globals | caller.f_locals).get(text[1:])


@contextlib.contextmanager
def surroundings(exported):
    """Gives a script a module called library to import, and undoes what the script does to Python's builtins."""
    library = sys.modules["library"] = types.ModuleType("library")
    vars(library).update(exported)
    saved = dict(vars(builtins))
    yield
    for name in vars(builtins).keys() - saved.keys():
        delattr(builtins, name)
    vars(builtins).update(saved)


def check_seeds(check, count, first_seed, least):
    """Calls `check(seed, tally)` for each. On average, a seed has to tally more than the least of each kind."""
    tally = Counter()
    for seed in range(first_seed, first_seed + count):
        try:
            check(seed, tally)
        except Exception as error:
            error.add_note(f"The seed was {seed}.")
            raise
    for kind, each in least.items():
        assert tally[kind] > each * count, f"only {tally[kind]} {kind} were tried"
