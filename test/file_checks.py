"""Splits scripts that write files, and checks which files are open at each look(), before and after.

Python's own freeing of values is the judge.
"""

import contextlib
import itertools
import random
import re

from file_scripts import HELPERS
from program import apply, suggest


class Risk(Exception):
    pass


class Thing:
    """Another module's object, which keeps what it's given and never closes it."""

    closed = False

    def __init__(self, part=None):
        self.kept = self.part = part

    def write(self):
        return 1

    def close(self):
        pass

    def __iter__(self):
        return iter([self.kept] if self.kept else [])

    def __enter__(self):
        return self

    def __exit__(self, *_):
        self.close()


def dataclass(made):
    """This does as much as the real one has to here, which is too slow to call on every run."""
    made.__init__ = made.__post_init__
    return made


def record_of(codes, seed):
    chance, numbers, written, record = random.Random(seed), itertools.count(), set(), []

    class File(Thing):
        def __init__(self, name, mode):
            super().__init__()
            self.number = next(numbers)
            if mode == "w":
                written.add(self.number)

        def close(self):
            self.closed = True
            written.discard(self.number)

        __del__ = close

    def coin():
        return chance.random() < 0.5

    def risk():
        if chance.random() < 0.3:
            raise Risk()
        return coin()

    names = dict(__name__="__main__", open=File, Thing=Thing, Risk=Risk, coin=coin, risk=risk, dataclass=dataclass)
    names.update(closing=contextlib.closing, contextmanager=contextlib.contextmanager, suppress=contextlib.suppress)
    names.update(some=lambda: range(chance.randrange(3)), look=lambda: record.append(set(written)))
    helpers, code = codes
    exec(helpers, names)
    with contextlib.suppress(Exception, SystemExit):
        exec(code, names)
        names["f"]()  # Code that works at the top level has exited by now.
    return record


def split(texts):
    result = apply(suggest("\n\n".join([HELPERS, *texts])))
    assert result.returncode == 0, result.stderr
    return result.stdout.split("\n\n")


def check_careless(seed, texts, runs=20):
    """Returns how many of the texts were split."""
    helpers, *results = split(texts)
    helpers = [compile(text, "script", "exec") for text in (HELPERS, helpers)]
    changed = [pair for pair in zip(texts, results, strict=True) if pair[0] != pair[1]]
    for pair in changed:
        before, after = zip(helpers, (compile(text, "script", "exec") for text in pair))
        for run in range(runs):
            assert record_of(before, run) == record_of(after, run), f"seed {seed}: a file closes late in\n{pair[1]}"
    return len(changed)


def check_careful(seed, texts):
    for text in split(texts)[1:]:
        assert not re.search(r"\b[abc] = 0; look", text), f"seed {seed}: a variable stays whole in\n{text}"
