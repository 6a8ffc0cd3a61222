#!/bin/sh
# Splits a script of 25,000 lines whose function stores files in its objects, with the built program,
# $PROGRAM, and runs it before and after.
set -eu

awk 'BEGIN {
  print "class Beam: span = 4"
  print "def start(beams):"
  print "    for i, b in enumerate(beams): b.log = open(\"log\", \"w\")"
  for (i = 0; i < 5000; i++) {
    print "v" i " = Beam()"
    print "start([v" i "])"
    print "v" i ".log.write(\"" i "\")"
    print (i == 4999 ? "pass" : "v" i ".log.close()")
    print "v" i " = " i "  # load"
  }
  print "print(open(\"log\").read())"
}' > before.py

"$PROGRAM" suggest before.py --out names
"$PROGRAM" apply before.py names --out after.py

# Only the last variable, whose file is left open, stays whole.
test "$(grep -c '^# It stays whole' names)" = 1
grep -qx 'v4999 = 4999  # load' after.py
test "$(python3 after.py)" = 4999
