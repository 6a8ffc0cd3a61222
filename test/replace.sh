#!/bin/sh
# Tries --replace with the built program, $PROGRAM, on real links, modes and pipes.
set -eu

printf 'x = 4.2  # span\nprint(x)\nx = 12000  # load\nprint(x)\n' > s.py
"$PROGRAM" suggest s.py --out names
"$PROGRAM" apply s.py names > expected
cat s.py names > inputs

is_refused() {
  code=0
  "$PROGRAM" apply "$1" names --out "$2" --replace 2> error || code=$?
  test "$code" = 2
  grep -q "$3" error
  cat s.py names | cmp - inputs
}

# The script and the list are known by any name.
ln -s s.py link.py
ln s.py twin.py
ln -s names link.names
ln -s . here
is_refused s.py link.py 'is the script'
is_refused link.py s.py 'is the script'
is_refused s.py twin.py 'is the script'
is_refused s.py here/s.py 'is the script'
is_refused s.py "$PWD/s.py" 'is the script'
is_refused s.py link.names 'is the list'

# A pipe isn't read to see if it's a list, since that would never end.
mkfifo pipe
is_refused s.py pipe pipe
test -p pipe

# A link to a result stays a link, and the result keeps its mode.
echo '# checked by hand' > new.py
chmod 750 new.py
ln -s new.py latest.py
"$PROGRAM" apply s.py names --out latest.py --replace
cmp new.py expected
test -L latest.py
ls -l new.py | grep -q '^-rwxr-x---'
