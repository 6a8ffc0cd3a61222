#!/usr/bin/env python3
"""Splits random functions that write files, with the built program.

Careless functions are run before and after, and must have the same files open at each look().
Python's own freeing of values is the judge. Careful ones close all their files, and must be split.
Takes the number of scripts, and the first seed.
"""

import gc
import itertools
import sys

from file_checks import check_careful, check_careless
from file_scripts import CAREFUL, CARELESS, functions


def main(count=4, first_seed=0):
    gc.disable()  # It would close a file that's in a cycle of references at a different point in each run.
    for seed in range(first_seed, first_seed + count):
        check_careful(seed, itertools.islice(functions(CAREFUL, seed), 50))
        changed = check_careless(seed, list(itertools.islice(functions(CARELESS, seed), 300)))
        assert changed > 300 / 2, f"seed {seed}: only {changed} functions were split"
        gc.collect()


main(*map(int, sys.argv[1:]))
