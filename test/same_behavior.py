#!/usr/bin/env python3
"""Splits random scripts with the built program, and runs each before and after.

Every assignment stores a new number, and every read is recorded, so the two records differ if any
read sees another assignment. Python itself is the judge, and nothing here knows how lives are found.
Takes the number of scripts, and the first seed.
"""

import itertools
import os
import random
import re
import subprocess
import sys
import types
import warnings
from pathlib import Path

EXPRESSIONS = [
    "see(V)",
    "see(V)",
    "coin()",
    "risk()",
    "(V := new())",
    "(not EXPR)",
    "(EXPR and EXPR)",
    "(EXPR or EXPR)",
    "(EXPR if EXPR else EXPR)",
    "(coin() < bool(EXPR) <= bool(EXPR))",
    "len({bool(EXPR): EXPR, bool(EXPR): EXPR})",
    "len([EXPR for V in some() if EXPR])",
    "len({k: EXPR for k in some() if EXPR for j in some()})",
    "see(f'V {V!r:>3} {{V}}')",
]
STATEMENTS = [
    *["V = new()", "see(V)"] * 6,
    *["EXPR", "V, V = new(), see(V)", "V = V = new()", "V += new()", "V: int = new()", "del V"],
    *["assert EXPR, EXPR", "if coin(): break", "if coin(): continue", "if coin(): return", "raise Risk"],
]
RARE_STATEMENTS = [
    "later.append(lambda: see(V))",
    "later.append((see(V) for k in some()).__next__)",
    "class C: see(V); V = new()",
    "def g():\n global V\n V = new()\nlater.append(g)",
    "def g():\n nonlocal V\n V = new()\nlater.append(g)",
    "def g(p=V): see(p)\nlater.append(g)",
    "see(f'{V=}')",
    "see(eval('V'))",
    "from library import *",
    "from library import V",
]
COMPOUNDS = [
    "if EXPR:BLOCK",
    "if EXPR:BLOCK\nelif EXPR:BLOCK\nelse:BLOCK",
    "while coin() and EXPR:BLOCK\nelse:BLOCK",
    "while True:\n if coin(): breakBLOCK",
    "for V in some():BLOCK",
    "for V in some():BLOCK\nelse:BLOCK",
    "try:BLOCK\nexcept Exception:BLOCK",
    "try:BLOCK\nexcept Risk as V:BLOCK\nexcept NameError:BLOCK\nelse:BLOCK",
    "try:BLOCK\nfinally:BLOCK",
    "try:BLOCK\nexcept Risk:BLOCK\nfinally:BLOCK",
    "try:BLOCK\nexcept* Risk:BLOCK\nexcept* KeyError:BLOCK",
    "with Manager() as V:BLOCK",
    "with Manager(), Manager() as (V, V):BLOCK",
    "match some():\n case [V] if EXPR:DEEPER\n case [a] | [_, a]:DEEPER\n case [*V]:DEEPER",
]


class Writer:
    def __init__(self, seed):
        self.random = random.Random(seed)

    def fill(self, template, depth):
        def part(found):
            if found[0] == "V":
                return self.random.choice(["a", "b", "max"])
            if found[0] == "EXPR":
                return self.fill(self.random.choice(EXPRESSIONS if depth > 0 else EXPRESSIONS[:5]), depth - 1)
            lines = "\n".join(self.statement(depth - 1) for _ in range(self.random.randint(1, 3)))
            return ("\n" + lines).replace("\n", "\n " if found[0] == "BLOCK" else "\n  ")

        return re.sub("V|EXPR|BLOCK|DEEPER", part, template)

    def statement(self, depth):
        roll = self.random.random()
        choices = RARE_STATEMENTS if roll < 0.02 else COMPOUNDS if depth > 0 and roll < 0.5 else STATEMENTS
        return self.fill(self.random.choice(choices), depth)

    def body(self, prefix, indent):
        """Adds random statements to the prefix, leaving out any that Python refuses there."""
        text = prefix
        for _ in range(8):
            longer = text + ("\n" + self.statement(3)).replace("\n", "\n" + indent)
            try:
                compile(longer, "script", "exec")
                text = longer
            except SyntaxError:
                pass
        return text

    def script(self):
        functions = [self.body(f"def f{number}(a):\n b = max = new()", " ") for number in range(6)]
        return "\n".join([*functions, self.body("a = b = new()", "")]) + "\n"


class Risk(Exception):
    pass


def record_of(code, seed):
    chance, numbers, record, later = random.Random(seed), itertools.count(1), [], []

    def new():
        return next(numbers)

    def coin():
        return chance.random() < 0.5

    def see(value):
        record.append(repr(value))
        return value

    def some():
        return [new() for _ in range(chance.randrange(4))]

    def risk():
        if coin():
            raise Risk() if coin() else ExceptionGroup("two", [Risk(), KeyError()])

    class Manager:
        def __enter__(self):
            return some()

        def __exit__(self, *_):
            return coin()

    def attempt(action):
        try:
            action()
        except Exception as error:
            record.append(type(error).__name__)  # Its message may quote a variable's name.

    library = sys.modules["library"] = types.ModuleType("library")
    vars(library).update({name: new() for name in ["a", "b", "max"] if coin()})
    names = dict(new=new, coin=coin, see=see, some=some, risk=risk, Manager=Manager, Risk=Risk, later=later)
    attempt(lambda: exec(code, names))
    for number in range(6):
        attempt(lambda: names[f"f{number}"](new()))
    for action in later:
        attempt(action)
    return record


def split(script):
    Path("script.py").write_text(script)
    program = os.environ["PROGRAM"]
    Path("names").write_bytes(subprocess.check_output([program, "suggest", "script.py"]))
    return subprocess.check_output([program, "apply", "script.py", "names"], text=True)


def main(count=60, first_seed=0):
    warnings.simplefilter("ignore")
    new_names = 0
    for seed in range(first_seed, first_seed + count):
        before = Writer(seed).script()
        after = split(before)
        assert re.sub(r"\b(a|b|max)_\d+\b", r"\1", after) == before, f"seed {seed}: more than names changed"
        new_names += len(set(re.findall(r"\w+_\d+", after)))
        codes = [compile(text, "script", "exec") for text in (before, after)]
        for run in range(100):
            assert record_of(codes[0], run) == record_of(codes[1], run), f"seed {seed}, run {run}:\n{after}"
    assert new_names > 5 * count, f"only {new_names} lives were renamed"


main(*map(int, sys.argv[1:]))
