#!/bin/sh
# Renames the whole variables of a script of 25,000 lines with the built program, $PROGRAM, and runs
# it before and after.
set -eu

awk 'BEGIN {
  print "from math import *"  # Each nested read has to be followed through the rest of the script.
  print "L = 4  # span"
  for (i = 0; i < 5000; i++) {
    print "v" i " = " i
    print "def f" i "():"
    print "    b = 2  # span"
    print "    return lambda: b * v" i " + L"
    print "print(f" i "()())"
  }
}' > before.py

"$PROGRAM" suggest before.py --all --out proposed
sed 's/^\(all v.* = \)v/\1value_/' proposed > names
"$PROGRAM" apply before.py names --out after.py

grep -qx '    return lambda: span_2 \* value_4999 + span' after.py

python3 before.py > before.out
python3 after.py > after.out
cmp before.out after.out
