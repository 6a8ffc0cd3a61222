# splitvars

In an old Python script, `x` may mean a length, then a load, then a loop counter. splitvars finds each of those separate *lives*, and proposes a name for it from nearby comments, printed labels and the parameters that it's passed to. You edit the list, and it writes the renamed script. It never runs your script.

## Using it
Build it with `stet build`, which needs Python 3.11 and a C compiler. That writes tmp/main, which needs the folder tmp/main.foreign beside it. Given this beam.py:

```python
x = 4.2  # span length (m)
s = x / 2
x = 12000
print("Point load:", x, "N")
for x in range(3):
    print(x * s)
```

`tmp/main suggest beam.py --out beam.names` writes a list, with an entry like this for each life:

```text
# 3 | x = 12000
# Read on line 4.
x@3:1 = point_load  # from a printed label
```

Change any name after an `=`, or delete a line to leave that life as it is. Then `tmp/main apply beam.py beam.names --out new_beam.py` writes:

```python
span_length = 4.2  # span length (m)
s = span_length / 2
point_load = 12000
print("Point load:", point_load, "N")
for index in range(3):
    print(index * s)
```

Without `--out`, either command prints its result, and with it, the file has to be new. The exit code is 1 for a mistake in the script or the list, and 2 for a wrong option or a file that can't be read or written. A script of 25,000 lines takes a few seconds.

The list says why a variable stays whole or a life keeps its name, and NOTES.md has the rules. Two things are for you to check:
- **Other code that uses this script's variables,** as by `from beam import x`, isn't seen.
- **A value lives longer** once nothing overwrites it. That costs memory, and delays any cleanup that it does when it's freed. Files that are never closed, and `x = None`, are noticed and left alone.

## What's proved
- **Every read sees the same assignments as before,** so assignments that reach one read share a name. This is checked on every `apply`, and the check is proved: if it passes, then on every route through the script's flow graph, each read sees the assignment that it saw before. That it passes for good names is only tested.
- **A variable that was found to be captured keeps its name.** This is also checked on every `apply`.
- **Replacing names keeps every other byte,** in order, and can't add or remove an ASCII space, line ending, quote or operator.
- **No file is replaced or removed.** The compiler checks that the only way the program writes a file is to create one.

## What's only tested
- All that Python does: building the flow graph, and finding the captures and each name's place in the text. Random scripts are run before and after a split, and have to read the same values.
- Gathering the lives, which is compared with a slow model on random flow graphs, and turning the checked names into replacements.
- The suggested names, and writing and reading the list.
