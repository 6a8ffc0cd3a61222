# splitvars

In an old Python script, `x` may mean a length, then a load, then a loop counter. splitvars finds each of those separate *lives*, and proposes a name for it from nearby comments, printed labels and the parameters that it's passed to. You edit the list of names, and it writes the renamed script. It never runs your script.

## Splitting a script
Build the program with `stet build`, which needs Python 3.11 and a C compiler. That writes tmp/main, which needs the folder tmp/main.foreign beside it. Then save this as beam.py:

```python
x = 4.2  # span length (m)
s = x / 2  # half span
x = 12000
print("Point load:", x, "N")
for x in range(3):
    print(x * s)
```

Ask for the list of names:

```sh
tmp/main suggest beam.py --out beam.names
```

beam.names now has an entry like this one for each of the three lives of `x`:

```text
# 3 | x = 12000
# Read on line 4.
x@3:1 = point_load  # from a printed label
```

You can change any name after an `=`, or delete a line to leave that life as it is. Then apply the list:

```sh
tmp/main apply beam.py beam.names --out new_beam.py
```

If you've kept the proposed names, new_beam.py is this:

```python
span_length = 4.2  # span length (m)
s = span_length / 2  # half span
point_load = 12000
print("Point load:", point_load, "N")
for index in range(3):
    print(index * s)
```

Some variables can't safely be split, such as one that a nested function uses. The list says why a variable stays whole, or why a life keeps its name, and NOTES.md has the rules. Before you rely on a result, read [Limits](#limits), which says what the program can't see.

## Renaming a whole variable
The list only has variables with several lives, so `s` isn't in it. Add `--all` to get the same list, and then an entry for each variable that's offered no life:

```sh
tmp/main suggest beam.py --all
```

```text
## All of s in the top level
# 2 | s = x / 2  # half span
# Read on line 6.
all s@2:1 = half_span  # from a comment
```

When you apply an `all` line, it renames every place that means that variable, even in nested functions, classes, f-strings and `global` statements. So it works for a variable that can't be split because it's captured, holds an open file or is set to None. A name is only proposed if the variable has one life, one or two characters and a clue that doesn't just repeat its name. Otherwise the line has the variable's own name, for you to change. Parameters, imports, functions and classes aren't offered.

## Saving the result
Without `--out`, either command prints its result. With it, the file has to be new. To go round again after editing the list, add `--replace`:

```sh
tmp/main apply beam.py beam.names --out new_beam.py --replace
```

That creates new_beam.py or replaces all of it, even what you've touched up by hand. If the run fails or is interrupted, the file is never left half written. It refuses to replace the script, the list or any other list of names, even one that your editor saved as UTF-16 or with other line endings.

The exit code is 1 for a mistake in the script or the list, and 2 for a wrong option or a file that can't be read, written or replaced.

## What's proved
splitvars first has Python make a *report* on your script. The report has the order in which the reads and assignments can run, which variables are captured, which names are in use, and where each name is in the text. The rules below are proved for any report and any list. That leaves two gaps:
- It's only tested that the report is true of your script, and [Limits](#limits) describes scripts for which it isn't.
- It's only tested that the list is written and read correctly, and that each of its lines is matched to the right life or variable.

A *scope* is a function, or the script's top level.

**The new script**
- **Assignments that can reach the same read are in one life,** on every route.
- **Every read in a variable's own scope sees the same assignments as before.** No new name is one that the scope already uses.
- **A variable is never split if the report says that it's captured, or is reassigned while it holds an open file.** It keeps one name throughout, which is only a new one if the report allows renaming it as a whole.
- **You get the names that you chose.** An `all` line's name is written at every place of its variable, and is given to no other variable in that scope. Every other place gets the name on its life's line, or else keeps its old one.
- **Nested code can't hide a new name.** If a variable is renamed inside a nested function or class, that code didn't use the new name before, and gives it to no variable of its own. The same goes for any function or class in between. That such reads then see the same assignments is only tested.
- **Only names change.** What `apply` saves or prints is your script with the new names written in. Every other byte is kept, in order, and no ASCII space, line ending, quote or operator is added or removed.

**The proposed names**
- **Each life that's offered for renaming is proposed a name of its own,** which Python accepts and which is new to its scope. If a whole variable is proposed a new name, that's also new to the nested code that uses the variable.
- **`apply` doesn't refuse the proposed names,** with or without `--all`, even if you delete some. This supposes that Python gives both commands the same answers.

**Your files**
- **No file is removed, or written in place.** The program only writes by saving a whole file at once.
- **Only the FILE of `apply --out FILE --replace` is ever replaced,** and it gets the whole result, as a new file does. First the system has to say that FILE is neither the script nor the list that you gave to this run. Another program could still move a file there just after that check. **Any other script can be replaced,** even your original, if you pipe it in or are splitting an earlier result.

The proofs are about runs that finish. They don't rule out running out of memory, or a stop at a check like the one below.

## What's checked on every run
The places that Python gives have to be inside the file, not overlap, and hold only the bytes of names. Otherwise `apply` stops, and writes nothing.

## What's only tested
- **All that Python does is only tested.** It works out the order of reads and assignments, finds the captures, the names in use and each name's place in the text, and says which names are allowed. Random scripts, whose comments and labels suggest names that clash, are split by the proposed list and by an edited one. They have to read the same values as before.
- **Python finds the places that mean a whole variable,** and why one has to keep its name. Random scripts with deep nesting are renamed by the list from `--all`, by part of it and by an edited one. Python's bytecode has to give each name to the same variable as before, and they have to read the same values.
- **`--all` starts with the plain list, and leaves no variable out.** The rest still applies if you delete every `all` line, though Python then isn't asked about whole variables.
- **Written files are noticed,** and so is a variable that's set to None. Random functions, random scripts that work at the top level, and random ways for a function to reach an object have to have the same files open before and after a split. Those that close their files have to be split.
- **Unrelated lives are kept apart,** and none is left out of the list. The lives are compared with a slow model on random reports.
- **A name that you chose is only refused for a good reason.**
- **Reads that aren't written as a name are noticed,** as by `eval`, `vars`, `super()`, `__annotations__`, a query's string, a range for `var` or pickle. So are reads that may find a builtin.
- **`--replace` does replace the file,** and knows another list when it sees one. A simulated kill, power cut or disk failure at each step has to leave the earlier result or the new one, whole.
- **The names are suggested from the right clues,** and a list is refused if its script has changed.

## Limits
The list doesn't warn you of what it can't see, so check for these yourself.

### Variables that are looked up by name
- Other code that uses this script's variables, as by `from beam import x`, isn't seen.
- A library that looks variables up by name, as doctest or a statsmodels formula does, isn't seen, apart from the calls that NOTES.md lists, such as `query`.
- A string isn't seen if it reaches `run` or `timeit` through `functools.partial`, or through `t = timeit.timeit`. Nor is a query that's typed in or read from a file.
- A `vars` or a `locals` isn't seen if one scope passes it to another to call.
- A class from `P = namedtuple("P", ...)` keeps its name so that it can be pickled, but pickle's other lookups by name aren't seen, as for `P = Enum("P", ...)` or `NamedTuple("P", ...)`.

### Values that live longer
After a split, a value lives longer, since nothing overwrites it. That costs memory, and delays any cleanup that it does when it's freed. A database connection, for one, keeps its lock. A variable does stay whole if it has an `x = None` whose None nothing reads, or if it holds one of the written files below.

### Written files
If a script doesn't close a file, reassigning its variable is what saves the data. So a variable stays whole if, on any route, it can be assigned again while it may hold a written file that's still open, or something that wraps one.

**These files are noticed:**
- `open(name, mode)` counts if it has a mode such as `"w"`, `"ab"`, `"x"` or `"r+"`, or one that can't be told, as in `open(name, how)` or `open(name, **options)`. The same goes for the `open` of io, codecs, gzip, bz2, lzma, tarfile and wave.
- Anything else that's called `open` counts if it has such a mode spelled out or passed by name, as in `path.open("w")` or `path.open(mode=how)`.
- Either of those counts when your script's own function may return it, and you call that function by its name. The same goes for its own methods, even through `super()`, and for an object of its own class that keeps the file.

They're followed through other variables, parameters and their defaults, tuples, lists, dicts, the attributes of objects and classes, and into the result of a call that's given one, such as `csv.writer(f)`.

A file that's stored in an object is held by each variable that has the object. That goes for one that your own function stores, if you call the function by its name, whether it gets to the object through an argument, a shared variable, a default or another of your functions. A loop over `enumerate`, `zip`, `sorted`, `reversed`, `.values()` or `.items()` counts as a plain one does.

**These files aren't noticed, so close them yourself before you split:**
- Another module opens the file, even one of your own, as for `ZipFile(name, "w")`, `NamedTemporaryFile()`, `os.fdopen(fd, "w")`, `ExcelWriter(name)` or a database.
- The `open` has a mode that isn't as above, such as `path.open(how)`, which looks just like `Image.open(name)`.
- The file comes from a function that isn't called by its name, as in `make = open`, `map(report, names)`, a lambda that has no name, a property, a `default_factory`, `__enter__` or `__call__`.
- Another module's object takes the file later, as in `handler.setStream(f)`. The methods of lists, sets and dicts, such as `append`, are followed.
- The file is put in a list or an object that another module's function handed back, as in `lib.pick(a, b).append(f)`. It isn't known that `a` or `b` now holds it. The same goes for your own `__iter__` or `__getitem__`, and for an object that another module stores, as `heapq.heappush` does. Python's own ways to pick an item, such as `get`, `next` and `max`, are followed.
- A function left the file open when it raised an exception, and you keep that exception in a variable.

**To have a variable split,** close its files first on every route: by `f.close()`, by `with`, or by your own function that always does one of those. A `with` on your own `@contextmanager` only counts if that function closes the file by its own `with` or `finally`. Any branch counts as a route, and so does an exception that's caught. One is allowed for between an `open` and its `with f:` if both are in a `try`, and between the two files of `with f, g:`, so there write `with open(...) as f`. If it isn't sure that a close reaches the file, as with an `ExitStack`, the variable stays whole. It doesn't matter how many places open the files, and one that nothing is assigned over needn't be closed.

### Scripts that are refused
A script has to compile in the Python that the program was built with, so one in Python 2 is refused. A script is also refused, though Python runs it, if its coding line has a Latin-1 letter, or if a comment has a byte that its encoding doesn't allow.

### Speed
A script of 25,000 lines usually takes a few seconds, or up to a minute if thousands of its functions use one open file. Some scripts take much longer:
- A script that stores a written file in an object is slow if its classes all call each other. With one such file added, Python's own configparser.py takes about 15 s, and its _pydecimal.py about 20 s. With none, configparser.py takes under a second.
- A script with 5,000 functions that pass one helper's result to `run` took over 3 minutes.
- A script with 2,000 classes that have a method of one name took 37 s with one written file, or 24 s with none if the method is `run`.
- A script with 5,000 variables like `v1 = job["k1"]`, where `job` holds a written file, takes about 30 s.

## Where the code is
src/main.stet is the command. Python makes its report in src/analysis/, where `files/__init__.py` explains how written files are followed. The tests are in src/tests/ by topic, or beside the module that they test, and the scripts in test/ try the built program. `stet prove` checks the proofs, and `stet test --scripts` runs all the tests.
