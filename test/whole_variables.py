#!/usr/bin/env python3
"""Renames the whole variables of random, deeply nested scripts with the built program.

Python is the judge twice over. Its bytecode says whose variable each name is, before and after, and
running the scripts shows whether each read finds the same value, which may be a builtin's or an import's.
Each script is renamed by the list that's proposed, by part of that, and by one that's edited at random.
Takes the number of scripts, and the first seed.
"""

import builtins
import dis
import inspect
import itertools
import random
import re
import sys
import types
from collections import Counter
from pathlib import Path
from typing import NamedTuple

from same_behavior import apply, check_text, run

VARIABLES = ["a", "b", "c", "σ", "id"]
NAMES = ["load", "span", "depth", "span_1", "span_2"]

# In a template, V is one of the VARIABLES, NAME one of the NAMES and ANY one of either. SAME is the same V
# throughout, and UNIQUE is the same new name throughout.
EXPRESSIONS = [
    *["see(V)"] * 4,
    "see(f'V {V!r}')",
    "(V := new())",
    "keep(lambda: EXPR)",
    "keep(lambda ANY=EXPR: EXPR)",
    "keep((EXPR for ANY in [see(V)]).__next__)",
    "[EXPR for ANY in [see(V)]]",
]
STATEMENTS = [
    *["V = new()  # NAME", "try: EXPR\nexcept NameError: see(0)"] * 5,
    "V = new()",
    "NAME = new()",
    "if coin(): V = new()  # NAME",
    "try: print('NAME:', V)\nexcept NameError: see(0)",
    "try: V += new()\nexcept (NameError, TypeError): see(0)",
]
RARE_STATEMENTS = [
    "try: del V\nexcept NameError: see(0)",
    "try: 1 / 0\nexcept Exception as V: see(V)",
    "match new():\n case V: 0",
    "see(f'{V=}')",
    "see(locals().get('V'))",
    "see(query('@ANY'))",
    "from library import *",
    "from library import a as V",
    "import builtins as extra; extra.V = new()",
]
COMPOUNDS = [
    *["def UNIQUE():BLOCK\nkeep(UNIQUE)"] * 3,
    "def UNIQUE(ANY=0):BLOCK\nkeep(UNIQUE)",
    "def UNIQUE():\n global SAME\n SAME = new()  # NAMEBLOCK\nkeep(UNIQUE)",
    "def UNIQUE():\n nonlocal SAME\n SAME = new()BLOCK\nkeep(UNIQUE)",
    "class UNIQUE:\n ANY = new()BLOCK",
    "class UNIQUE:\n try: EXPR\n except NameError: see(0)",
    "for k in range(2):BLOCK",
]


class Writer:
    def __init__(self, seed):
        self.random = random.Random(seed)
        self.numbers = itertools.count()

    def fill(self, template, depth):
        fixed = {"SAME": [self.random.choice(VARIABLES)], "UNIQUE": [f"f{next(self.numbers)}"]}

        def part(found):
            if choices := {"V": VARIABLES, "NAME": NAMES, "ANY": VARIABLES + NAMES, **fixed}.get(found[0]):
                return self.random.choice(choices)
            if found[0] == "EXPR":
                return self.fill(self.random.choice(EXPRESSIONS if depth >= 0 else EXPRESSIONS[:5]), depth - 1)
            return "".join("\n" + self.statement(depth - 1) for _ in range(3)).replace("\n", "\n ")

        return re.sub("V|NAME|ANY|SAME|UNIQUE|EXPR|BLOCK", part, template)

    def statement(self, depth):
        roll = self.random.random()
        choices = RARE_STATEMENTS if roll < 0.05 else COMPOUNDS if depth > 0 and roll < 0.45 else STATEMENTS
        return self.fill(self.random.choice(choices), depth)

    def script(self):
        """Leaves out any statement that Python refuses."""
        text = ""
        for _ in range(14):
            longer = text + self.statement(3) + "\n"
            try:
                compile(longer, "script", "exec")
                text = longer
            except SyntaxError:
                pass
        return text


def record_of(script, seed):
    chance, numbers, record, later = random.Random(seed), itertools.count(1), [], []

    def see(value):
        record.append(repr(value))
        return value

    def attempt(action):
        try:
            action()
        except Exception as error:
            record.append(type(error).__name__)  # Its message may quote a variable's name.

    def keep(function):
        later.append(function)
        attempt(function)

    def query(text):  # As in pandas, this reads one of its caller's variables.
        caller = sys._getframe(1)
        return (caller.f_globals | caller.f_locals).get(text[1:])

    library = sys.modules["library"] = types.ModuleType("library")
    vars(library).update({name: next(numbers) for name in VARIABLES + NAMES if name == "a" or chance.random() < 0.5})
    names = dict(new=numbers.__next__, coin=lambda: chance.random() < 0.5, see=see, keep=keep, query=query)
    saved = dict(vars(builtins))
    attempt(lambda: exec(script, names | {"print": lambda *values: see(values)}))
    for function in later[:]:
        attempt(function)
    for name in VARIABLES:
        vars(builtins).pop(name, None)
    vars(builtins).update(saved)
    return record


class Use(NamedTuple):
    """A name in the bytecode. `path` has the numbers of the code objects from its variable's own in to it."""

    name: str
    owner: str  # This is as the list has it, for the top level or a def.
    path: tuple
    is_assigned: bool
    is_in_a_class: bool


def uses_in(script):
    numbers = itertools.count()

    def visit(code, outer):
        is_on_the_spot = code.co_name.endswith("comp>")
        chain = [*outer, (code, outer[-1][1] if is_on_the_spot else next(numbers))]
        is_class = bool(outer) and not code.co_flags & inspect.CO_OPTIMIZED
        steps = [(step.opname, step.argval) for step in dis.get_instructions(code)]
        steps += [("PARAMETER_FAST", name) for name in code.co_varnames[: code.co_argcount]]
        for operation, name in steps:
            if operation.endswith("_FAST") or (is_class and {("STORE_NAME", name), ("DELETE_NAME", name)} & set(steps)):
                start = len(outer)
            elif operation.endswith("DEREF"):
                start = max(at for at, (each, _) in enumerate(chain) if name in each.co_cellvars)
            else:
                start = 0
            if re.fullmatch("(LOAD|STORE|DELETE|PARAMETER)_(FAST|NAME|GLOBAL|(CLASS)?DEREF)", operation):
                owner = chain[start][0]
                title = f"{owner.co_name}()" if owner.co_flags & inspect.CO_OPTIMIZED else owner.co_name
                path = tuple(number for _, number in chain[start:])
                yield Use(name, title if start else "the top level", path, operation.startswith("STORE"), is_class)
        for constant in code.co_consts:
            if isinstance(constant, types.CodeType):
                yield from visit(constant, chain)

    return list(visit(compile(script, "script", "exec"), []))


class Entry(NamedTuple):
    scope: str
    is_whole: bool
    variable: str
    line: int
    column: int
    name: str

    def __str__(self):
        return f"{'all ' * self.is_whole}{self.variable}@{self.line}:{self.column} = {self.name}"

    def is_for(self, use):
        return (self.scope, self.variable) == (use.owner, use.name)


def entries_in(listed):
    for line in listed.splitlines():
        if heading := re.fullmatch(r"## .* in (.*)", line):
            scope = heading[1]
        elif entry := re.match(r"(all )?(\w+)@(\d+):(\d+) = (\w+)", line):
            yield Entry(scope, bool(entry[1]), entry[2], int(entry[3]), int(entry[4]), entry[5])


def check_listed(script, listed, entries):
    """Each variable that's only ever assigned is offered its lives, or else has one entry as a whole."""
    split = {(entry.scope, entry.variable) for entry in entries if not entry.is_whole}
    wholes = [(scope, name) for name, scope in re.findall(r"(?m)^## All of (\w+) in (.*)", listed)]
    assert len(set(wholes)) == len(wholes) and split.isdisjoint(wholes), "a variable is listed twice"
    for use in uses_in(script):
        is_plain = not re.search(rf"\({use.name}=0\)|import .* as {use.name}\b", script)
        if use.is_assigned and use.name in VARIABLES and is_plain and re.fullmatch(r"the .*|f\d+\(\)", use.owner):
            assert (use.owner, use.name) in {*split, *wholes}, f"{use} isn't listed"


def has_obstacle(entry, entries, uses):
    """Whether its name is used or given in any code from its variable's own scope in to one of its places."""
    reach = {number for use in uses if entry.is_for(use) for number in use.path}
    rivals = [other for other in entries if other.name == entry.name]
    return entry.name != entry.variable and any(
        use.name == entry.name or any(other.is_for(use) for other in rivals)
        for use in uses
        if reach.intersection(use.path) and not entry.is_for(use)
    )


def check_renamed(before, after, entries):
    check_text(before, after, entries)
    uses = uses_in(before)
    for entry in entries:
        assert not has_obstacle(entry, entries, uses), f"{entry} wasn't refused"
    for old, new in zip(uses, uses_in(after), strict=True):
        own = [entry for entry in entries if entry.is_for(old)]
        allowed = {entry.name for entry in own} | (set() if any(entry.is_whole for entry in own) else {old.name})
        assert new.name in allowed and new[1:] == old[1:], f"{old} became {new}"
    for seed in range(8):
        assert record_of(after, seed) == record_of(before, seed), f"run {seed} reads other values in\n{after}"


def apply_entries(listed, entries):
    return apply("\n".join([re.search("(?m)^script = .*", listed)[0], *map(str, entries)]))


def check_edited(script, listed, entries, chance, tally):
    """Gives the variables names that may clash, and drops each entry that's refused."""
    entries = [entry._replace(name=f"new_{number}") for number, entry in enumerate(entries)]
    for at in chance.sample(range(len(entries)), min(len(entries), 6)):
        entries[at] = entries[at]._replace(name=chance.choice([*NAMES, "a", "b", "same", "same", "same"]))

    # As for a life, a class's names and those in a query count as used all around them.
    uses = uses_in(script)
    excused = {use.name for use in uses if use.is_in_a_class} | set(re.findall(r"@(\w+)", script))
    while (result := apply_entries(listed, entries)).returncode != 0:
        refusal = re.fullmatch(r'splitvars: names:(\d+): "(\w+)" .*\n', result.stderr)
        assert refusal and result.returncode == 1 and not result.stdout, result.stderr
        entry = entries.pop(int(refusal[1]) - 2)
        assert entry.name in excused or has_obstacle(entry, entries, uses), f"{entry} was refused: {result.stderr}"
        tally["refusals"] += 1
    check_renamed(script, result.stdout, entries)


def check(seed, tally):
    script, chance = Writer(seed).script(), random.Random(seed)
    Path("script.py").write_text(script, "utf-8")
    result = run("suggest", "script.py", "--all")
    assert result.returncode == 0, result.stderr
    listed, entries = result.stdout, list(entries_in(result.stdout))
    assert listed.startswith(run("suggest", "script.py").stdout), "--all changed the start of the list"
    check_listed(script, listed, entries)

    some = chance.sample(entries, len(entries) // 2)
    for result, kept in (apply(listed), entries), (apply_entries(listed, some), some):
        assert result.returncode == 0, f"the proposed names were refused: {result.stderr}"
        check_renamed(script, result.stdout, kept)
    check_edited(script, listed, entries, chance, tally)
    tally["whole variables"] += sum(entry.is_whole for entry in entries)
    tally["proposed names"] += sum(entry.is_whole and entry.name != entry.variable for entry in entries)


def main(count=40, first_seed=0):
    tally = Counter()
    for seed in range(first_seed, first_seed + count):
        try:
            check(seed, tally)
        except Exception as error:
            error.add_note(f"The seed was {seed}.")
            raise
    for kind, least in {"whole variables": 5, "proposed names": 3, "refusals": 1}.items():
        assert tally[kind] > least * count, f"only {tally[kind]} {kind} were tried"


main(*map(int, sys.argv[1:]))
