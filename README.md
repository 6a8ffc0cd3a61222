# splitvars

In an old Python script, `x` may mean a length, then a load, then a loop counter. splitvars finds each of those separate *lives*, and proposes a name for it from nearby comments, printed labels and the parameters that it's passed to. You edit the list, and it writes the renamed script. It never runs your script.

## Using it
Build it with `stet build`, which needs Python 3.11 and a C compiler. That writes tmp/main, which needs the folder tmp/main.foreign beside it. Given this beam.py:

```python
x = 4.2  # span length (m)
s = x / 2
x = 12000
print("Point load:", x, "N")
for x in range(3):
    print(x * s)
```

`tmp/main suggest beam.py --out beam.names` writes a list, with an entry like this for each life:

```text
# 3 | x = 12000
# Read on line 4.
x@3:1 = point_load  # from a printed label
```

Change any name after an `=`, or delete a line to leave that life as it is. Then `tmp/main apply beam.py beam.names --out new_beam.py` writes:

```python
span_length = 4.2  # span length (m)
s = span_length / 2
point_load = 12000
print("Point load:", point_load, "N")
for index in range(3):
    print(index * s)
```

Without `--out`, either command prints its result, and with it, the file has to be new. The exit code is 1 for a mistake in the script or the list, and 2 for a wrong option or a file that can't be read or written. A script of 25,000 lines takes a few seconds.

The list says why a variable stays whole or a life keeps its name, and NOTES.md has the rules. Two things are for you to check:
- **Other code that uses this script's variables,** as by `from beam import x`, isn't seen.
- **A value lives longer** once nothing overwrites it. That costs memory, and delays any cleanup that it does when it's freed. The written files below, and `x = None`, are noticed and left alone.

## Written files
If a script doesn't close a file, reassigning its variable is what saves the data. So a variable stays whole if, on any route, it can be assigned again while it may hold a written file that's still open, or something that wraps one.

**These files are noticed:**
- `open(name, mode)`, with a mode such as `"w"`, `"ab"`, `"x"` or `"r+"`, or one that's a variable or another expression.
- Anything else that's called `open` and has such a mode spelled out, as in `path.open("w")` or `gzip.open(name, "wt")`.
- Either of those when your script's own function may return it, and you call that function by its name. The same goes for its own methods, and for an object of its own class that keeps the file.

They're followed through other variables, parameters, tuples, lists, dicts and attributes, and into the result of a call that's given one, such as `csv.writer(f)`.

**These aren't, so close them yourself before you split:**
- Whatever other modules open, even your own modules: `ZipFile(name, "w")`, `NamedTemporaryFile()`, `os.fdopen(fd, "w")`, `ExcelWriter(name)` or a database.
- An `open` whose mode isn't as above: `path.open(mode)`, `open(*args)`, `open(name, **options)` or `tarfile.open(name, "w:gz")`.
- A file from a function that isn't called by its name, as in `make = open`, `map(report, names)` or a property.
- A file that another module's object takes later, as in `handler.setStream(f)`. The methods of lists, sets and dicts, such as `append`, are followed.
- A file that's put in a list or an object that a call handed back, as in `pick(a, b).append(f)`. It isn't known that `a` or `b` now holds it.

**To have a variable split,** close its files first on every route: by `f.close()`, by `with`, or by your own function that always does one of those. Any branch counts as a route, and so does an exception that's caught. If it isn't sure that a close reaches the file, as with an `ExitStack`, the variable stays whole. So does one that's opened for writing in more places than it's closed.

## What's proved
- **Every read sees the same assignments as before,** so assignments that reach one read share a name. This is checked on every `apply`, and the check is proved: if it passes, then on every route through the script's flow graph, each read sees the assignment that it saw before. That it passes for good names is only tested.
- **A variable that was found to be captured keeps its name.** This is also checked on every `apply`.
- **Replacing names keeps every other byte,** in order, and can't add or remove an ASCII space, line ending, quote or operator.
- **No file is replaced or removed.** The compiler checks that the only way the program writes a file is to create one.

## What's only tested
- All that Python does: building the flow graph, and finding the captures and each name's place in the text. Random scripts are run before and after a split, and have to read the same values.
- Noticing written files. Random functions have to have the same files open before and after a split, and those that close their files have to be split.
- Gathering the lives, which is compared with a slow model on random flow graphs, and turning the checked names into replacements.
- The suggested names, and writing and reading the list.
