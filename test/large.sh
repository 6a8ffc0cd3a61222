#!/bin/sh
# Splits a script of 25,000 lines with the built program, $PROGRAM, and runs it before and after.
set -eu

awk 'BEGIN {
  print "f = open(\"log\", \"w\")"  # This has to be followed through every line.
  for (i = 0; i < 5000; i++) {
    print "x = " i "  # span length"
    print "v" i % 200 " = x * 2"
    print "if x % 3:"
    print "    x = x + v" (i < 200 ? 0 : i * 7 % 200)
    print "print(f\"load {x}\")"
  }
  print "f.write(str(x)); f = open(\"log\"); print(f.read()); f.close()"
}' > before.py

"$PROGRAM" suggest before.py --out names
"$PROGRAM" apply before.py names --out after.py

cp before.py again.py
"$PROGRAM" apply before.py names --out again.py --replace
cmp after.py again.py

grep -qx '## x has 5000 lives in the top level' names

# One life takes the name "load" from its label, and the rest are numbered.
grep -qx 'load = 1  # span length' after.py
grep -qx 'span_length_4999 = 4999  # span length' after.py

python3 before.py > before.out
python3 after.py > after.out
cmp before.out after.out
