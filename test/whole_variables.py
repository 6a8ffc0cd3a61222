#!/usr/bin/env python3
"""Renames the whole variables of random, deeply nested scripts with the built program.

Python is the judge twice over. Its bytecode says whose variable each name is, before and after, and
running the scripts shows whether each read finds the same value, which may be a builtin's or an import's.
Each script is renamed by the list that's proposed, by part of that, and by one that's edited at random.
Takes the number of scripts, and the first seed.
"""

import dis
import inspect
import itertools
import random
import re
import sys
import types
from typing import NamedTuple

from program import apply, apply_entries, apply_without_refused, entries_in, suggest
from random_scripts import Recorder, TemplateWriter, check_seeds, extended, query, surroundings
from text_checks import check_text

VARIABLES = ["a", "b", "c", "σ", "id"]
NAMES = ["load", "span", "depth", "span_1", "span_2"]

# In a template, V is one of the VARIABLES, NAME one of the NAMES and ANY one of either. SAME is the same V
# throughout, and UNIQUE is the same new name throughout.
EXPRESSIONS = [
    *["see(V)"] * 4,
    "see(f'V {V!r}')",
    "(V := new())",
    "keep(lambda: EXPR)",
    "keep(lambda ANY=EXPR: EXPR)",
    "keep((EXPR for ANY in [see(V)]).__next__)",
    "[EXPR for ANY in [see(V)]]",
]
STATEMENTS = [
    *["V = new()  # NAME", "try: EXPR\nexcept NameError: see(0)"] * 5,
    "V = new()",
    "NAME = new()",
    "if coin(): V = new()  # NAME",
    "try: print('NAME:', V)\nexcept NameError: see(0)",
    "try: V += new()\nexcept (NameError, TypeError): see(0)",
]
RARE_STATEMENTS = [
    "try: del V\nexcept NameError: see(0)",
    "try: 1 / 0\nexcept Exception as V: see(V)",
    "match new():\n case V: 0",
    "see(f'{V=}')",
    "see(locals().get('V'))",
    "see(query('@ANY'))",
    "from library import *",
    "from library import a as V",
    "import builtins as extra; extra.V = new()",
]
COMPOUNDS = [
    *["def UNIQUE():BLOCK\nkeep(UNIQUE)"] * 3,
    "def UNIQUE(ANY=0):BLOCK\nkeep(UNIQUE)",
    "def UNIQUE():\n global SAME\n SAME = new()  # NAMEBLOCK\nkeep(UNIQUE)",
    "def UNIQUE():\n nonlocal SAME\n SAME = new()BLOCK\nkeep(UNIQUE)",
    "class UNIQUE:\n ANY = new()BLOCK",
    "class UNIQUE:\n try: EXPR\n except NameError: see(0)",
    "for k in range(2):BLOCK",
]


class Writer(TemplateWriter):
    def __init__(self, seed):
        super().__init__(seed)
        self.numbers = itertools.count()

    def words(self):
        fixed = {"SAME": [self.random.choice(VARIABLES)], "UNIQUE": [f"f{next(self.numbers)}"]}
        return {"V": VARIABLES, "NAME": NAMES, "ANY": VARIABLES + NAMES, **fixed}

    def expressions(self, depth):
        return EXPRESSIONS if depth >= 0 else EXPRESSIONS[:5]

    def block_size(self):
        return 3

    def statement(self, depth):
        roll = self.random.random()
        choices = RARE_STATEMENTS if roll < 0.05 else COMPOUNDS if depth > 0 and roll < 0.45 else STATEMENTS
        return self.fill(self.random.choice(choices), depth)

    def script(self):
        """Leaves out any statement that Python refuses."""
        text = ""
        for _ in range(14):
            text = extended(text, self.statement(3) + "\n")
        return text


def record_of(script, seed):
    run = Recorder(seed)

    def keep(function):
        run.later.append(function)
        run.attempt(function)

    names = dict(new=run.numbers.__next__, coin=run.coin, see=run.see, keep=keep, query=query)
    with surroundings({name: next(run.numbers) for name in VARIABLES + NAMES if name == "a" or run.coin()}):
        run.attempt(lambda: exec(script, names | {"print": lambda *values: run.see(values)}))
        for function in run.later[:]:
            run.attempt(function)
    return run.record


class Use(NamedTuple):
    """A name in the bytecode. `path` has the numbers of the code objects from its variable's own in to it."""

    name: str
    owner: str  # This is as the list has it, for the top level or a def.
    path: tuple
    is_assigned: bool
    is_in_a_class: bool

    def is_of(self, entry):
        return (self.owner, self.name) == (entry.scope, entry.variable)


def uses_in(script):
    numbers = itertools.count()

    def visit(code, outer):
        is_on_the_spot = code.co_name.endswith("comp>")
        chain = [*outer, (code, outer[-1][1] if is_on_the_spot else next(numbers))]
        is_class = bool(outer) and not code.co_flags & inspect.CO_OPTIMIZED
        steps = [(step.opname, step.argval) for step in dis.get_instructions(code)]
        steps += [("PARAMETER_FAST", name) for name in code.co_varnames[: code.co_argcount]]
        for operation, name in steps:
            if operation.endswith("_FAST") or (is_class and {("STORE_NAME", name), ("DELETE_NAME", name)} & set(steps)):
                start = len(outer)
            elif operation.endswith("DEREF"):
                start = max(at for at, (each, _) in enumerate(chain) if name in each.co_cellvars)
            else:
                start = 0
            if re.fullmatch("(LOAD|STORE|DELETE|PARAMETER)_(FAST|NAME|GLOBAL|(CLASS)?DEREF)", operation):
                owner = chain[start][0]
                title = f"{owner.co_name}()" if owner.co_flags & inspect.CO_OPTIMIZED else owner.co_name
                path = tuple(number for _, number in chain[start:])
                yield Use(name, title if start else "the top level", path, operation.startswith("STORE"), is_class)
        for constant in code.co_consts:
            if isinstance(constant, types.CodeType):
                yield from visit(constant, chain)

    return list(visit(compile(script, "script", "exec"), []))


def check_listed(script, listed, entries):
    """Each variable that's only ever assigned is offered its lives, or else has one entry as a whole."""
    split = {(entry.scope, entry.variable) for entry in entries if not entry.is_whole}
    wholes = [(scope, name) for name, scope in re.findall(r"(?m)^## All of (\w+) in (.*)", listed)]
    assert len(set(wholes)) == len(wholes) and split.isdisjoint(wholes), "a variable is listed twice"
    for use in uses_in(script):
        is_plain = not re.search(rf"\({use.name}=0\)|import .* as {use.name}\b", script)
        if use.is_assigned and use.name in VARIABLES and is_plain and re.fullmatch(r"the .*|f\d+\(\)", use.owner):
            assert (use.owner, use.name) in {*split, *wholes}, f"{use} isn't listed"


def has_obstacle(entry, entries, uses):
    """Whether its name is used or given in any code from its variable's own scope in to one of its places."""
    reach = {number for use in uses if use.is_of(entry) for number in use.path}
    rivals = [other for other in entries if other.name == entry.name]
    return entry.name != entry.variable and any(
        use.name == entry.name or any(use.is_of(other) for other in rivals)
        for use in uses
        if reach.intersection(use.path) and not use.is_of(entry)
    )


def check_renamed(before, after, entries):
    check_text(before, after, entries)
    uses = uses_in(before)
    for entry in entries:
        assert not has_obstacle(entry, entries, uses), f"{entry} wasn't refused"
    for old, new in zip(uses, uses_in(after), strict=True):
        own = [entry for entry in entries if old.is_of(entry)]
        allowed = {entry.name for entry in own} | (set() if any(entry.is_whole for entry in own) else {old.name})
        assert new.name in allowed and new[1:] == old[1:], f"{old} became {new}"
    for seed in range(8):
        assert record_of(after, seed) == record_of(before, seed), f"run {seed} reads other values in\n{after}"


def check_edited(script, listed, entries, chance, tally):
    """Gives the variables names that may clash, and drops each entry that's refused."""
    entries = [entry._replace(name=f"new_{number}") for number, entry in enumerate(entries)]
    for at in chance.sample(range(len(entries)), min(len(entries), 6)):
        entries[at] = entries[at]._replace(name=chance.choice([*NAMES, "a", "b", "same", "same", "same"]))

    # As for a life, a class's names and those in a query count as used all around them.
    uses = uses_in(script)
    excused = {use.name for use in uses if use.is_in_a_class} | set(re.findall(r"@(\w+)", script))
    renamed, refused = apply_without_refused(listed, entries)
    for entry, others in refused:
        assert entry.name in excused or has_obstacle(entry, others, uses), f"{entry} was refused"
    tally["refusals"] += len(refused)
    check_renamed(script, renamed, entries)


def check(seed, tally):
    script, chance = Writer(seed).script(), random.Random(seed)
    listed = suggest(script, "--all")
    entries = list(entries_in(listed))
    assert listed.startswith(suggest(script)), "--all changed the start of the list"
    check_listed(script, listed, entries)

    some = chance.sample(entries, len(entries) // 2)
    for result, kept in (apply(listed), entries), (apply_entries(listed, some), some):
        assert result.returncode == 0, f"the proposed names were refused: {result.stderr}"
        check_renamed(script, result.stdout, kept)
    check_edited(script, listed, entries, chance, tally)
    tally["whole variables"] += sum(entry.is_whole for entry in entries)
    tally["proposed names"] += sum(entry.is_whole and entry.name != entry.variable for entry in entries)


def main(count=40, first_seed=0):
    check_seeds(check, count, first_seed, least={"whole variables": 5, "proposed names": 3, "refusals": 1})


main(*map(int, sys.argv[1:]))
