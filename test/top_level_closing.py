#!/usr/bin/env python3
"""Makes the checks of same_closing.py on random scripts that write their files at the top level.

Takes the number of careless scripts, and the first seed. A third as many careful ones are split.
"""

import gc
import re
import sys
import textwrap

from file_checks import check_careful, check_careless
from file_scripts import CAREFUL, CARELESS, functions

# Any function can reach a top-level variable, or have a variable of its own with the same name.
SHARING = [
    "def g(): c.close()\ng()",
    "def g(): c.append(OPEN)\nc = []; g()",
    "def g(): return Thing(c)\nVAR = g()",
    "def g(p):\n global c\n c = p\ng(VALUE)",
    "def g():\n global c\n c = Thing()\ng()",
    "def g():\n global c\n c = OPEN\ng(); VAR = c",
    "def g(a):\n b = a\n return b\nVAR = g(VALUE)",
    "out = VALUE; VAR = out; out = 0",
    "VAR = lambda: c",
    "[(b := OPEN) for k in some()]",
    "import os as VAR",
]
MAIN = "if __name__ == '__main__':BLOCK"
CARELESS_AT_TOP = CARELESS | {"SIMPLE": CARELESS["SIMPLE"] + SHARING * 2, "STATEMENT": CARELESS["STATEMENT"] + [MAIN]}
CAREFUL_AT_TOP = CAREFUL | {"STATEMENT": CAREFUL["STATEMENT"] + [MAIN]}


def script(grammar, seed):
    """The body of a random function, moved to the top level."""
    text = textwrap.dedent(next(functions(grammar, seed)).removeprefix("def f():\n"))
    return re.sub(r"(?m)\breturn(?=;|$)", "raise SystemExit", text.replace("nonlocal", "global"))


def main(count=150, first_seed=0):
    gc.disable()
    changed = 0
    for seed in range(first_seed, first_seed + count):
        changed += check_careless(seed, [script(CARELESS_AT_TOP, seed)])
        if seed % 3 == 0:
            check_careful(seed, [script(CAREFUL_AT_TOP, seed)])
        gc.collect()
    assert changed > count / 2, f"only {changed} scripts were split"


main(*map(int, sys.argv[1:]))
