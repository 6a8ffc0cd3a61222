# splitvars

In an old Python script, `x` may mean a length, then a load, then a loop counter. splitvars finds each of those separate *lives*, and proposes a name for it from nearby comments, printed labels and the parameters that it's passed to. You edit the list, and it writes the renamed script. It never runs your script.

## Using it
Build it with `stet build`, which needs Python 3.11 and a C compiler. That writes tmp/main, which needs the folder tmp/main.foreign beside it. Given this beam.py:

```python
x = 4.2  # span length (m)
s = x / 2  # half span
x = 12000
print("Point load:", x, "N")
for x in range(3):
    print(x * s)
```

`tmp/main suggest beam.py --out beam.names` writes a list, with an entry like this for each life:

```text
# 3 | x = 12000
# Read on line 4.
x@3:1 = point_load  # from a printed label
```

Change any name after an `=`, or delete a line to leave that life as it is. Then `tmp/main apply beam.py beam.names --out new_beam.py` writes:

```python
span_length = 4.2  # span length (m)
s = span_length / 2  # half span
point_load = 12000
print("Point load:", point_load, "N")
for index in range(3):
    print(index * s)
```

`s` has only one life, so it isn't in that list. `tmp/main suggest beam.py --all` writes the same list, and then an entry for each variable that's offered no life:

```text
## All of s in the top level
# 2 | s = x / 2  # half span
# Read on line 6.
all s@2:1 = half_span  # from a comment
```

`apply` needs no option for it. An `all` line renames every place that means that variable, even in nested functions, classes, f-strings and `global` statements. So it works for a variable that can't be split because it's captured, holds an open file or is set to None. A name is only proposed if the variable has one life, one or two characters and a clue that doesn't just repeat its name, and otherwise the line has its own name, for you to change. Parameters, imports, functions and classes aren't offered.

Without `--out`, either command prints its result, and with it, the file has to be new. To go round again after editing the list, add `--replace`:

```sh
tmp/main apply beam.py beam.names --out new_beam.py --replace
```

That creates new_beam.py or replaces all of it, even what you've touched up by hand. If the run fails or is interrupted, the file is never left half written. It refuses to replace the script, the list or any other list of names.

The exit code is 1 for a mistake in the script or the list, and 2 for a wrong option or a file that can't be read or written. A script of 25,000 lines takes a few seconds, or up to a minute if thousands of its functions use one open file.

The list says why a variable stays whole, or why it or a life keeps its name, and NOTES.md has the rules. Two things are for you to check:
- **Other code that uses this script's variables,** as by `from beam import x`, isn't seen. Nor is a library that looks them up by name, as doctest or a statsmodels formula does, apart from the calls that NOTES.md lists, such as `query`. A query that's typed in or read from a file isn't seen either, nor is a `vars` or a `locals` that one scope passes to another to call. A class from `P = namedtuple("P", ...)` keeps its name so that it can be pickled, but pickle's other lookups by name aren't seen, as for `P = Enum("P", ...)` or `NamedTuple("P", ...)`.
- **A value lives longer** once nothing overwrites it. That costs memory, and delays any cleanup that it does when it's freed. A database connection, for one, keeps its lock. The written files below are noticed and left alone, and so is an `x = None` if nothing reads that None.

## Written files
If a script doesn't close a file, reassigning its variable is what saves the data. So a variable stays whole if, on any route, it can be assigned again while it may hold a written file that's still open, or something that wraps one.

**These files are noticed:**
- `open(name, mode)`, with a mode such as `"w"`, `"ab"`, `"x"` or `"r+"`, or one that can't be told, as in `open(name, how)` or `open(name, **options)`. The same goes for the `open` of io, codecs, gzip, bz2, lzma, tarfile and wave.
- Anything else that's called `open` and has such a mode spelled out or passed by name, as in `path.open("w")` or `path.open(mode=how)`.
- Either of those when your script's own function may return it, and you call that function by its name. The same goes for its own methods, even through `super()`, and for an object of its own class that keeps the file.

They're followed through other variables, parameters and their defaults, tuples, lists, dicts, the attributes of objects and classes, and into the result of a call that's given one, such as `csv.writer(f)`.

**These aren't, and the list doesn't warn of them, so close them yourself before you split:**
- Whatever other modules open, even your own modules: `ZipFile(name, "w")`, `NamedTemporaryFile()`, `os.fdopen(fd, "w")`, `ExcelWriter(name)` or a database.
- An `open` whose mode isn't as above, such as `path.open(how)`, which looks just like `Image.open(name)`.
- A file from a function that isn't called by its name, as in `make = open`, `map(report, names)`, a lambda that has no name, a property, a `default_factory`, `__enter__` or `__call__`.
- A file that another module's object takes later, as in `handler.setStream(f)`. The methods of lists, sets and dicts, such as `append`, are followed.
- A file that's put in a list or an object that a call handed back, as in `pick(a, b).append(f)`. It isn't known that `a` or `b` now holds it.
- A file that a function left open when it raised an exception, if you keep that exception in a variable.

**To have a variable split,** close its files first on every route: by `f.close()`, by `with`, or by your own function that always does one of those. Any branch counts as a route, and so does an exception that's caught. One is allowed for between an `open` and its `with f:` if both are in a `try`, and between the two files of `with f, g:`, so there write `with open(...) as f`. If it isn't sure that a close reaches the file, as with an `ExitStack`, the variable stays whole. It doesn't matter how many places open the files, and one that nothing is assigned over needn't be closed.

## What's proved
Python reports each scope's flow graph, its captured variables, the names that it uses, and where each name is in the text. For whole variables, it also reports their places in nested code, and the scopes around each. These hold for any such report, and any list. That the report is true of your script is only tested.
- **Assignments that can reach the same read are in one life,** on every route through the flow graph.
- **Every read in a variable's own scope sees the same assignments after `apply` as before.** No new name is one that its scope already uses.
- **A variable that was found to be captured, or to hold an open file, is never split.** All of its places have one name afterwards, and that's only a new one if Python found that it may be renamed as a whole.
- **An `all` line's name is written at every place of its variable,** and at no other variable's in its scope. Every other place has the name from its own line of the list, or else its old one.
- **Nested code can't hide a new name.** No scope between a renamed place and its variable's own used that name before, or gives it to a variable now. Nested reads aren't in the flow graph, so it's this and the two rules above that keep them seeing the same assignments.
- **What's saved or printed is your script with just those names written in.** Each renamed place gets Python's spelling of the name that was read from the list for its life or its whole variable. Every other byte is kept, in order, and no ASCII space, line ending, quote or operator is added or removed.
- **Each life that may be renamed is proposed a name of its own,** which is new to its scope, and which Python took as a variable's name. Any name that's proposed for a whole variable is like that too, both in its scope and in the nested ones around its places.
- **`apply` doesn't refuse the proposed names,** with or without `--all`, even if you delete some, and its check of the reads can't stop it. This supposes that the list reads back as it was written, that no two entries start at one place, that Python gives both commands the same report, and that it takes a name that it took before.
- **No file is removed, or written in place.** The compiler checks that the program only writes by Stet's calls that save a whole file at once.
- **Only the FILE of `apply --out FILE --replace` is ever replaced,** and only once the system has said that it's neither the script nor the list that you gave. It gets the whole result, as a new file does. Another program could still move a file there between that check and the save.

The proofs are about runs that finish. They don't rule out running out of memory, or a stop at a check like the one below.

## What's checked on every run
The places that Python gives have to be inside the file, not overlap, and hold only the bytes of names. Otherwise `apply` stops, and writes nothing.

## What's only tested
- All that Python does: building the flow graph, finding the captures, the names in use and each name's place in the text, and saying which names are allowed. Random scripts, whose comments and labels suggest names that clash, are split by the proposed list and by an edited one. They have to read the same values as before.
- Finding the places that mean a whole variable, and why one has to keep its name. Random scripts with deep nesting are renamed by the list from `--all`, by part of it and by an edited one. Python's bytecode has to give each name to the same variable as before, and they have to read the same values.
- That `--all` starts with the plain list and leaves no variable out, and that the rest still applies if you delete every `all` line, when Python isn't asked about whole variables.
- Noticing written files, and a variable that's set to None. Random functions, and random scripts that work at the top level, have to have the same files open before and after a split. Those that close their files have to be split.
- That unrelated lives are kept apart, and that none is left out of the list. The lives are compared with a slow model on random flow graphs.
- That a name which you chose is only refused for a good reason.
- Noticing the reads that aren't written as a name, as by `eval`, `vars`, `super()`, a query's string or pickle, and those that may find a builtin.
- That `--replace` does replace the file, and knows another list when it sees one. A simulated kill, power cut or disk failure at each step has to leave the earlier result or the new one, whole.
- Which names are suggested, writing and reading the list, and refusing one whose script has changed.
