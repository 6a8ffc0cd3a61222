#!/usr/bin/env python3
"""Splits random scripts with the built program, and runs each before and after.

Every assignment stores a new number, and every read is recorded, so the two records differ if any
read sees another assignment. Python itself is the judge, and nothing here knows how lives are found.
The scripts' comments and labels suggest the same few names, which the scripts may also use themselves.
Each script is split by the list that's proposed, and by one that has been edited at random.
Takes the number of scripts, and the first seed.
"""

import ast
import builtins
import keyword
import random
import re
import sys
import warnings

from program import apply, apply_without_refused, entries_in, suggest
from random_scripts import Recorder, TemplateWriter, check_seeds, extended, query, surroundings
from text_checks import check_text

VARIABLES = ["a", "b", "max"]
# Each of these is a good name until the script uses it. Some are what a clash would be numbered as.
NAMES = ["load", "span", "depth", "index", "höhe", "load_2", "span_1", "a_1", "b_2"]
WORDS = [*NAMES, "sum", "class", "see", "max"]

# In a template, V is one of the VARIABLES, NAME one of the NAMES and WORD one of the WORDS.
EXPRESSIONS = [
    "see(V)",
    "see(V)",
    "coin()",
    "risk()",
    "(V := new())",
    "(not EXPR)",
    "(EXPR and EXPR)",
    "(EXPR or EXPR)",
    "(EXPR if EXPR else EXPR)",
    "(coin() < bool(EXPR) <= bool(EXPR))",
    "len({bool(EXPR): EXPR, bool(EXPR): EXPR})",
    "len([EXPR for V in some() if EXPR])",
    "len({k: EXPR for k in some() if EXPR for j in some()})",
    "see(f'V {V!r:>3} {{V}}')",
]
METHOD_STATEMENTS = ["see(super().__self__)", "see(super(Number, V).__self__)", "up = super; see(up().__self__)"]
STATEMENTS = [
    *["V = new()", "see(V)"] * 6,
    *["EXPR", "V, V = new(), see(V)", "V = V = new()", "V += new()", "V: int = new()", "del V"],
    *["assert EXPR, EXPR", "if coin(): break", "if coin(): continue", "if coin(): return", "raise Risk"],
]
CLUES = [
    "V = new()  # WORD",
    "V, V = new(), new()  # WORD and WORD",
    "# the WORD\nV = new()",
    "V = new()  # V is the WORD",
    "V = input('WORD? ')",
    "print('WORD:', V)",
    "print(f'WORD = {V}')",
    "print(WORD=V)",
    "for V in range(2): see(V)",
]
CLASHES = [
    "see(NAME)",
    "NAME = new(); see(NAME)",
    "del NAME",
    "from library import a as NAME",
    "[see(V) for NAME in some()]",
    "[(V := new()) for k in some() for NAME in some()]",
    "[see(NAME) for k in some()]",
    "later.append(lambda: see(NAME))",
    "later.append((see(NAME) for k in some()).__next__)",
    "class C: see(NAME); NAME = new()",
    "def g():\n global NAME\n NAME = new()\nlater.append(g)",
    "def g(): return lambda: see(NAME)\nlater.append(g())",
    "see(query('@NAME'))",
]
RARE_STATEMENTS = [
    "later.append(lambda: see(V))",
    "later.append((see(V) for k in some()).__next__)",
    "class C: see(V); V = new()",
    "def g():\n global V\n V = new()\nlater.append(g)",
    "def g():\n nonlocal V\n V = new()\nlater.append(g)",
    "def g(p=V): see(p)\nlater.append(g)",
    "see(f'{V=}')",
    "see(eval('V'))",
    "from library import *",
    "from library import V",
    "V: int = new(); see(list(__annotations__))",
]
BEGINNINGS = [
    *["a = b = new()"] * 2,
    "import builtins as extra\nextra.a, extra.b = new(), new()",
    "__builtins__.update(a=new(), b=new())\na = new()",
    "a = b = new()\nlater.append(lambda: see(list(__annotations__)))",
]
COMPOUNDS = [
    "if EXPR:BLOCK",
    "if EXPR:BLOCK\nelif EXPR:BLOCK\nelse:BLOCK",
    "while coin() and EXPR:BLOCK\nelse:BLOCK",
    "while True:\n if coin(): breakBLOCK",
    "for V in some():BLOCK",
    "for V in some():BLOCK\nelse:BLOCK",
    "try:BLOCK\nexcept Exception:BLOCK",
    "try:BLOCK\nexcept Risk as V:BLOCK\nexcept NameError:BLOCK\nelse:BLOCK",
    "try:BLOCK\nfinally:BLOCK",
    "try:BLOCK\nexcept Risk:BLOCK\nfinally:BLOCK",
    "try:BLOCK\nexcept* Risk:BLOCK\nexcept* KeyError:BLOCK",
    "with Manager() as V:BLOCK",
    "with Manager(), Manager() as (V, V):BLOCK",
    "match some():\n case [V] if EXPR:DEEPER\n case [a] | [_, a]:DEEPER\n case [*V]:DEEPER",
]


class Writer(TemplateWriter):
    def words(self):
        return {"V": VARIABLES, "NAME": NAMES, "WORD": WORDS}

    def expressions(self, depth):
        return EXPRESSIONS if depth > 0 else EXPRESSIONS[:5]

    def block_size(self):
        return self.random.randint(1, 3)

    def statement(self, depth):
        roll = self.random.random()
        choices = RARE_STATEMENTS if roll < 0.02 else COMPOUNDS if depth > 0 and roll < 0.5 else STATEMENTS
        if choices is STATEMENTS:
            [choices] = self.random.choices([STATEMENTS, CLUES, CLASHES], [20, 7, 1])
        return self.fill(self.random.choice(choices), depth)

    def body(self, prefix, indent, extras=()):
        """Adds random statements to the prefix, leaving out any that Python refuses there."""
        text = prefix
        for _ in range(8):
            statement = self.statement(3)
            if extras and self.random.random() < 0.3:
                statement += "\n" + self.fill(self.random.choice(extras), 0)
            text = extended(text, ("\n" + statement).replace("\n", "\n" + indent))
        return text

    def script(self):
        functions = [self.body(f"def f{number}(a):\n b = max = new()", " ") for number in range(6)]
        method = self.body("class Number(int):\n def f6(a):\n  b = max = new()", "  ", METHOD_STATEMENTS)
        top_level = self.body(self.random.choice(BEGINNINGS), "")
        return "\n".join([*functions, method, "f6 = Number.f6", top_level]) + "\n"


class Risk(Exception):
    pass


def record_of(code, seed):
    run = Recorder(seed)
    coin, see = run.coin, run.see

    def new():
        return names.get("Number", int)(next(run.numbers))  # super() only takes an object of the script's class.

    def some():
        return [new() for _ in range(run.chance.randrange(4))]

    def risk():
        if coin():
            raise Risk() if coin() else ExceptionGroup("two", [Risk(), KeyError()])

    class Manager:
        def __enter__(self):
            return some()

        def __exit__(self, *_):
            return coin()

    names = dict(new=new, coin=coin, see=see, some=some, risk=risk, Manager=Manager, Risk=Risk, later=run.later)
    names.update(query=query, input=lambda _: new(), print=lambda *values, **named: see((values, named)))
    with surroundings({name: new() for name in VARIABLES + NAMES if coin()}):
        names.update({name: new() for name in NAMES if coin()})  # So reading one needn't end the run.
        run.attempt(lambda: exec(code, names))
        for number in range(7):
            run.attempt(lambda: names[f"f{number}"](new()))
        for action in run.later:
            run.attempt(action)
    return run.record


def check_proposed(script, listed, entries):
    """Returns the script with the names that were proposed."""
    assert len({(entry.scope, entry.name) for entry in entries}) == len(entries), "two lives were offered one name"
    result = apply(listed)
    assert result.returncode == 0, f"the proposed list was refused: {result.stderr}"
    check_text(script, result.stdout, entries)
    return result.stdout


def edited(entries, chance):
    """Leaves some lives out, keeps or rejoins others, and gives a few a name that may be refused."""
    edits = []
    for entry in chance.sample(entries, len(entries) * 4 // 5):
        siblings = [other.name for other in entries if (other.scope, other.variable) == (entry.scope, entry.variable)]
        names = [entry.name, entry.variable, chance.choice(siblings), f"größe_{entry.variable}"]
        edits.append(entry._replace(name=chance.choice(names)))
    for at in chance.sample(range(len(edits)), min(len(edits), 5)):
        neighbors = [other.name for other in edits if other.scope == edits[at].scope]
        names = chance.choice([WORDS, WORDS, VARIABLES, neighbors])
        edits[at] = edits[at]._replace(name=chance.choice(names))
    return edits


def may_be_refused(entry, entries, script):
    """Whether its name is Python's, is given to another variable, or is in the scope's code, as a label isn't."""
    tree = ast.parse(script)
    functions = (node for node in ast.walk(tree) if re.fullmatch(r"f\d", getattr(node, "name", None) or ""))
    scope = next((node for node in functions if f"{node.name}()" == entry.scope), tree)
    code = re.sub(r"(print|input)\(f?'\w+|print\(\w+=", "", ast.unparse(scope))
    rivals = [other.name for other in entries if other.scope == entry.scope and other.variable != entry.variable]
    taken = {*keyword.kwlist, *dir(builtins), *rivals, *re.findall(r"\w+", code)}
    return entry.name in taken - {entry.variable}


def check_edited(script, listed, entries, tally):
    """Drops each entry that's refused, and returns the script that the rest make."""
    renamed, refused = apply_without_refused(listed, entries)
    for entry, others in refused:
        assert may_be_refused(entry, others, script), f"{entry} was refused"
    tally["refusals"] += len(refused)
    check_text(script, renamed, entries)
    return renamed


def check_runs(before, *afters):
    first, *others = [compile(text, "script", "exec") for text in (before, *afters)]
    for seed in range(100):
        expected = record_of(first, seed)
        for code, text in zip(others, afters):
            assert record_of(code, seed) == expected, f"run {seed} reads other values in\n{text}"


def check(seed, tally):
    script = Writer(seed).script()
    listed = suggest(script)
    entries = list(entries_in(listed))
    as_proposed = check_proposed(script, listed, entries)
    as_edited = check_edited(script, listed, edited(entries, random.Random(seed)), tally)
    check_runs(script, as_proposed, as_edited)
    tally["lives"] += len(entries)
    tally["names that could clash"] += sum(entry.name in NAMES for entry in entries)


def main(count=60, first_seed=0):
    warnings.simplefilter("ignore")
    check_seeds(check, count, first_seed, least={"lives": 5, "names that could clash": 5, "refusals": 1})


main(*map(int, sys.argv[1:]))
