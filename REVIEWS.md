# Reviews

## 2027-01-09, at 496e233
I tried, on the built program:
- About 170 small scripts, each run before and after `suggest` and `apply`: jumps, scopes, f-strings, lookups by name, and ways to hold a written file.
- 629 files of Python's own library, with every life and whole variable renamed. Only the 4 that aren't valid Python were refused, and the rest still compile. 17 of its test modules gained no failure.
- `--replace` on folders, links, hard links, pipes, odd paths and other lists, and 12 runs at once. Empty scripts, a list cut short, and the `dx` rule.
- About 20 shapes of script, of up to 25,000 lines, for time.

### Bugs, worst first
For 1 to 4, run `suggest`, apply the list as it's proposed, and run both scripts. The list warns of nothing.

**1. A file that a nested helper stores in the outer function's parameter isn't noticed, and the saved data is wrong.**
```python
class Report:
    def __init__(self, name):
        def start():
            self.f = open(name, "w")
        start()
x = Report("loads.txt")
x.f.write("99999")
x = 12000
with open("loads.txt", "w") as f: f.write(str(x))
```
`x` should stay whole, by NOTES.md's rule 7. It's an object of the script's own class that keeps the file, and `start` is called by its name. But it's split, and loads.txt ends up with `99999`, where the original leaves `12000`. The same happens with a list, when `def start(logs)` has an inner `def add(name): logs.append(open(name, "w"))` and calls it.

**2. A `with` on the script's own `@contextmanager` is taken to close a file that it leaves open.**
```python
from contextlib import contextmanager
@contextmanager
def report(name):
    yield open(name, "w")
with report("loads.txt") as x:
    x.write("99999")
x = 12000
with open("loads.txt", "w") as f: f.write(str(x))
```
`x` should stay whole, by rule 7, since nothing closes the file. README.md says so of any close that isn't sure. But it's split, and loads.txt again has `99999` for `12000`. A file is missed too in `with section(open(name, "w")) as x`, where `section` only yields its argument.

**3. A variable that sympy's `var` assigns through a range is split, and the answer changes with no error.**
```python
from sympy import var
b = 300
print(b)
b = 450
var("a:c")
print(a * b * c)
```
It should still print `a*b*c`, by rule 2, and `var` is one of the calls that README.md says are seen. The new script prints `450*a*c`. The same goes for `x2` and `var("x1:4")`. With `var("a b c")`, `b` stays whole.

**4. A variable called `µ` isn't seen in a string that's evaluated.** This is the micro sign, U+00B5, as on a keyboard.
```python
import cProfile
µ = 0.3
print(µ)
µ = 0.5
cProfile.run("print(µ * 2)", "prof")
```
It should stay whole, as NOTES.md says of a variable that's named in a string given to `run`, and as `m` does. It's split, and the new script stops with a NameError. With `timeit`, it's an ImportError.

**5. `suggest` takes minutes if many functions pass one helper's result to `run`.** Start with `import subprocess` and `def command(name): return ["solver", name]`, and repeat this with different numbers:
```python
def case1():
    x = command("case1.inp")
    subprocess.run(x)
    x = 12000
    return x
```
README.md promises a few seconds for 25,000 lines that use no open file. With 5,000 functions, which is that size, it took 115 s, and 189 s on a busy machine. Twice the functions take four times as long. Without the shared helper, it takes 4 s.

**6. `--replace` overwrites another list that's saved as UTF-16, or with bare CR line endings.** Notepad's "Unicode" is UTF-16. Save a list that way as old.names, and run `apply s.py names --out old.names --replace`. It should exit with 2, by rule 6 and README.md's "any other list of names", as it does for a list in Latin-1. It exits with 0, and the list is gone.

### For the owner to decide
README.md or NOTES.md names these gaps, or can be read to. I tried them, and each can hurt with no warning.
- **`--replace` destroys any other Python script.** `apply new.py names --out original.py --replace` overwrites your original, though rule 6 says that your script never is. So does `cat s.py | splitvars apply /dev/stdin names --out s.py --replace`. Is that acceptable, with no backup kept?
- **An ordinary loop can hide a written file.** After `for i, c in enumerate(x): c.out = open(...)`, or the same with `zip` or `x.values()`, `x` is split and the file isn't saved in time. A plain `for c in x` is noticed. README.md's "an object that a call handed back" may cover this, but a reader wouldn't guess it.
- **Other written files are saved late.** `x = ZipFile("a.zip", "w")` leaves an archive that the script then can't read. The file reads back empty with `os.fdopen`, `path.open(how)`, `setStream`, a kept exception, a property, `add = x.append`, a returned closure that opens it, and the script's own `__lshift__`, `__setitem__` or `__iter__`. Should the list warn of the common ones?
- **Other cleanup is late too.** An SQLite connection that was dropped by reassigning it now gives "database is locked", and a `__del__` runs at the end.
- **Lookups by name break the new script,** though with an error: `from beam import x`, even in beam.py itself, doctest, pickling an `Enum("P", ...)`, a `locals` that's passed to a function, `t = timeit.timeit` and then `t("x", ...)`, `inspect.getmodule(f).x` and `import_module(name=__name__).x`.
- **A script that passes its log file to another module is slow.** 5,000 lines like `v1 = lib.solve(1, log=f)`, each with its own variable and a `print`, took 86 s on a busy machine. README.md allows a minute for 25,000 lines.
