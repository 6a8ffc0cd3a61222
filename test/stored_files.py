#!/usr/bin/env python3
"""Hides an object in a few holders, reaches it again, and stores a file in it. Then every variable is reused.

Any part of the way there may be in one of the script's functions, which gets it from any kind of place.
As in same_closing.py, the same files must be open before and after a split by the built program. A
bystander, which never holds the file, must be split, and so must everything if the file is closed.
Takes the number of scripts, and the first seed.
"""

import gc
import itertools
import random
import re
import sys
from pathlib import Path

from file_checks import check_careless, record_of
from file_scripts import HELPERS

# Each row has ways to put THING in a BOX, and then ways to get it out. The REST of the case goes on from there.
# Any other word in capitals is a new name, and one that starts with BY is a bystander's.
HOLDERS = [
    (
        [
            *["BOX = [THING]", "BOX = (THING,)", "BOX = []; BOX.append(THING)", "BOX = []; BOX.extend([THING])"],
            *["BOX = VAR = []; VAR.append(THING)", "BOX = []; BOX += [THING]", "BOX = [0][1:] + [THING]"],
            *["BOX = [k for k in [THING]]", "BOX = list({THING})", "BOX = [THING].copy()", "*BOX, = [THING]"],
        ],
        [
            *["for THING in BOX:REST", "for BY, THING in enumerate(BOX):REST", "for THING in sorted(BOX):REST"],
            *["for BY, THING in zip([Thing()], BOX):REST", "for THING, BY in zip(BOX, range(9)):REST"],
            *["for THING in reversed(BOX):REST", "for BY, (BYE, THING) in enumerate(zip('a', BOX), 1):REST"],
            *["VAR = enumerate(BOX)\nfor BY, THING in VAR:REST", "for VAR in enumerate(BOX):\n THING = VAR[1]REST"],
            *["for THING in [k for i, k in enumerate(BOX)]:REST", "for THING, in zip(*[BOX]):REST"],
            *["for THING in filter(None, BOX):REST", "THING = next(iter(BOX))", "THING = max(BOX)"],
            *["THING = BOX[0]", "[THING] = BOX", "match BOX:\n case [THING]: pass"],
        ],
    ),
    (
        [
            *["BOX = {'a': THING}", "BOX = {}; BOX['a'] = THING", "BOX = dict(a=THING)", "BOX = {**{'a': THING}}"],
            *["BOX = {}; BOX.update({'a': THING})", "BOX = {}; BOX.setdefault('a', THING)"],
            *["BOX = {k: THING for k in 'a'}", "BOX = {} | {'a': THING}"],
        ],
        [
            *["for THING in BOX.values():REST", "for VAR, THING in BOX.items():REST", "THING = BOX['a']"],
            *["for BY, THING in enumerate(BOX.values()):REST", "for VAR, THING in sorted(BOX.items()):REST"],
            *["THING = BOX.get('a')", "THING = {}.get('a', BOX['a'])"],
        ],
    ),
    (["BOX = {str(0): THING}", "BOX = {}; BOX[str(0)] = THING"], ["for BY, THING in BOX.items():REST"]),
    (
        [
            *["BOX = {THING: 0}", "BOX = {}; BOX[THING] = 0", "BOX = dict.fromkeys([THING])", "BOX = {**{THING: 0}}"],
            *["BOX = {}; BOX |= {THING: 0}", "BOX = {} | {THING: 0}", "BOX = {}; BOX.update({THING: 0})"],
            *["BOX = {}; BOX.setdefault(THING)", "BOX = {k: 0 for k in [THING]}"],
        ],
        ["for THING in BOX:REST", "for THING, VAR in BOX.items():REST", "for THING in BOX.keys():REST"],
    ),
    (
        [
            *["BOX = Thing(); BOX.part = THING", "BOX = VAR = Thing(); VAR.part = THING", "BOX = Thing(THING)"],
            "BOX = Thing(); setattr(BOX, 'part', THING)",
        ],
        ["THING = BOX.part", "THING = getattr(BOX, 'part')", "with BOX as VAR: THING = VAR.part"],
    ),
    (["BOX = THING", "BOX = THING or 0"], ["THING = BOX", "THING = BOX if BOX else 0", "with BOX as THING: pass"]),
]

# Each row has what's defined at the top level, and then the code that gets a function from a BOX to the same THING.
PLAIN = "def FUN(THING):BODY"
JOB = "class JOB:\n def __init__(self, part, other): self.part = part; self.other = other\n"
SLOT = "SLOT = 0\ndef PUT(part):\n global SLOT\n SLOT = part\n"
LISTED = "SLOT = []\ndef FUN():\n THING = SLOT[0]BODY\n"
CALLS = [
    *[(PLAIN, call) for call in ["FUN(BOX)", "FUN(*[BOX])", "FUN(**{'THING': BOX})", "[FUN(k) for k in [BOX]]"]],
    (PLAIN + "\n import os as THING", "FUN(BOX)"),
    (PLAIN + "\n THING = THING.__eq__", "FUN(BOX)"),
    (PLAIN + "\n raise Risk", "try: FUN(BOX)\nexcept Risk: pass"),
    ("def FUN(other, THING):BODY", "BY = Thing(); FUN(BY, THING=BOX)"),
    ("def FUN(*parts):\n THING = parts[0]BODY", "FUN(BOX)"),
    ("def FUN(part):\n THING = part; part = Thing()BODY", "FUN(BOX)"),
    ("def FUN(part):\n THING = part; del partBODY", "FUN(BOX)"),
    ("def FUN(THING, again):\n if again: return FUN([THING][0], 0)BODY", "FUN(BOX, 1)"),
    ("def FUN(part):\n THING = same(part)BODY", "FUN(BOX)"),
    ("def GET(part): yield part\ndef FUN(part):\n [THING] = GET(part)BODY", "FUN(BOX)"),
    ("def FUN(part):\n def GET(): return part\n THING = GET()BODY", "FUN(BOX)"),
    ("def FUN(part):\n def GET():\n  THING = partMETHOD\n GET()", "FUN(BOX)"),
    ("def PUT(p, q): p.part = q\ndef FUN(p):\n THING = p.partBODY", "VAR = Thing(); PUT(VAR, BOX); FUN(VAR)"),
    (JOB + " def FUN(self):\n  THING = self.partMETHOD", "BY = Thing(); JOB(BOX, BY).FUN()"),
    (JOB + " def FUN(self):\n  THING = self.partMETHOD", "VAR = JOB(BOX, 0); VAR.FUN()"),
    (JOB + " @property\n def GET(p): return p.part\n def FUN(self):\n  THING = self.GETMETHOD", "JOB(BOX, 0).FUN()"),
    ("class JOB:\n def __init__(self, THING):METHOD", "JOB(BOX)"),
    ("class JOB(Thing):\n def FUN(self):\n  THING = self.partMETHOD", "JOB(BOX).FUN()"),
    ("class JOB:\n def FUN(self):\n  THING = self.SLOTMETHOD", "VAR = JOB(); JOB.SLOT = BOX; VAR.FUN(); JOB.SLOT = 0"),
    (SLOT + "def FUN():\n THING = SLOTBODY", "PUT(BOX); FUN(); PUT(0)"),
    (SLOT + "def GET(): return SLOT\ndef FUN():\n THING = GET()BODY", "PUT(BOX); FUN(); PUT(0)"),
    ("import os as SLOT\ndef FUN():\n THING = SLOT.partBODY", "SLOT.part = BOX; FUN(); SLOT.part = 0"),
    (LISTED, "SLOT.append(BOX); FUN(); SLOT.clear()"),
    (LISTED + "def PUT(part): SLOT.append(part)\ndef GET(): FUN(); SLOT.clear()", "PUT(BOX); GET()"),
    ("", "def FUN():\n THING = BOXBODY\nFUN()"),
    ("", "def FUN(THING=BOX):BODY\nFUN(); FUN = 0"),
    ("", "class JOB:\n def FUN(self, THING=BOX):METHOD\nJOB().FUN(); del JOB.FUN"),
]

# These are taken to wrap all that they ever had, so a bystander may seem to hold the object.
OPAQUE = re.compile(
    r"yield|self\.get|slot|Thing\(\w|\(Thing|\(\*|dict\b"
    r"|\b(copy|extend|filter|get|getattr|iter|keys|max|same|setdefault|update)\("
)

# A caught exception may skip a close, and any read of a shared variable may find a file that it ever held.
OUTLASTS_CLOSE = re.compile(r"raise|SLOT|def (FUN|GET)\(\)|THING=BOX\):")

# Each has a way to store a file in the THING, and then a way to close it.
STORES = [
    ("THING.log = open('n', 'w'); THING.log.write()", "THING.log.close()"),
    ("THING.log = report()", "THING.log.close()"),
    ("VAR = report(); setattr(THING, 'log', VAR)", "finish(VAR)"),
    ("VAR = report(); vars(THING)['log'] = VAR", "VAR.close()"),
    ("THING.logs = []; VAR = report(); THING.logs.append(VAR)", "VAR.close()"),
]


class Case:
    def __init__(self, chance, numbers, closes):
        self.chance, self.numbers, self.closes = chance, numbers, closes
        self.definitions = []

    def new(self, word="VAR"):
        return f"{word.lower()}_{next(self.numbers)}"

    def fill(self, template, **names):
        """Returns the text, and the names by their words."""

        def name(found):
            if found[0] not in names:
                names[found[0]] = self.new(found[0])
            return names[found[0]]

        return re.sub("BYE?|THING|BOX|VAR|FUN|GET|JOB|PUT|SLOT", name, template), names

    def hide(self):
        thing = self.new()
        lines, variables, ways_out = [f"{thing} = Thing()"], [thing], []
        for _ in range(self.chance.randint(0, 3)):
            [(ways_in, ways)] = self.chance.choices(HOLDERS, [len(ways) for _, ways in HOLDERS])
            line, names = self.fill(self.chance.choice(ways_in), THING=thing)
            lines.append(line)
            variables += names.values()
            ways_out.append(self.chance.choice(ways))
            thing = names["BOX"]
        return "\n".join([*lines, self.reach(thing, ways_out, variables), self.reuse(variables)])

    def reach(self, box, ways_out, variables):
        """Code that gets the object out of the box, and stores a file in it. It adds to the scope's variables."""
        if self.chance.random() < 0.35:
            return self.call(box, ways_out, variables)
        if not ways_out:
            storing, closing = self.chance.choice(STORES)
            text, names = self.fill(f"{storing}; {closing}" if self.closes else storing, THING=box)
            variables += names.values()
            return text
        text, names = self.fill(ways_out[-1], BOX=box)
        variables += names.values()
        rest = self.reach(names["THING"], ways_out[:-1], variables)
        return text.replace("REST", indented(rest)) if "REST" in text else f"{text}\n{rest}"

    def call(self, box, ways_out, variables):
        """The same, in a function."""
        row = self.chance.choice([row for row in CALLS if not (self.closes and OUTLASTS_CLOSE.search("".join(row)))])
        text, names = self.fill("\f".join(row), BOX=box)
        variables += [names[word] for word in ("VAR", "BY") if word in names]
        own = []
        body = self.reach(names["THING"], ways_out, own)
        body += "\n" + self.reuse([name for name in own if name != names["THING"] or self.chance.random() < 0.5])
        body = indented(body.strip())
        definition, call = text.replace("BODY", body).replace("METHOD", body.replace("\n", "\n ")).split("\f")
        self.definitions += definition.splitlines()
        return call

    def reuse(self, variables):
        variables = sorted(set(variables))
        return "\n".join(f"{name} = 0; look()" for name in self.chance.sample(variables, len(variables)))

    def text(self):
        name, code = self.new(), self.hide()
        return "\n".join([*self.definitions, self.chance.choice([code, f"def {name}():{indented(code)}\n{name}()"])])


def indented(text):
    return f"\n{text}".replace("\n", "\n ")


def is_clear(text):
    """Whether the object's place can be told. It isn't followed exactly through more than two holders."""
    return not OPAQUE.search(text) and len(set(re.findall(r"box_\d+", text))) <= 2


def check(seed, closes):
    chance, numbers = random.Random(seed), itertools.count()
    helpers = compile(HELPERS, "script", "exec")
    texts = [Case(chance, numbers, closes).text() for _ in range(50)]
    texts = [text for text in texts if record_of((helpers, text), 0)]  # A list can't be a key, for one.
    assert len(texts) > 50 / 2, f"seed {seed}: only {len(texts)} cases run"
    check_careless(seed, texts, runs=1)
    for name in re.findall(r"## (\w+) has .*\n# It stays whole, because it may hold a file", Path("names").read_text()):
        for text in texts if name[-1].isdigit() else ():  # The others are the helpers'.
            must_split = closes or (name.startswith("by") and is_clear(text))
            assert not (must_split and re.search(rf"\b{name}\b", text)), f"seed {seed}: {name} stays whole in\n{text}"


def main(count=15, first_seed=0):
    gc.disable()
    for seed in range(first_seed, first_seed + count):
        check(seed, closes=seed % 3 == 2)
        gc.collect()


main(*map(int, sys.argv[1:]))
