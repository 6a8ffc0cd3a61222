# Reviews

## 2027-01-09, at 496e233
I tried, on the built program:
- About 170 small scripts, each run before and after `suggest` and `apply`: jumps, scopes, f-strings, lookups by name, and ways to hold a written file.
- 629 files of Python's own library, with every life and whole variable renamed. Only the 4 that aren't valid Python were refused, and the rest still compile. 17 of its test modules gained no failure.
- `--replace` on folders, links, hard links, pipes, odd paths and other lists, and 12 runs at once. Empty scripts, a list cut short, and the `dx` rule.
- About 20 shapes of script, of up to 25,000 lines, for time.

### Bugs, worst first
For 1 to 4, run `suggest`, apply the list as it's proposed, and run both scripts. The list warns of nothing.

**1. A file that a nested helper stores in the outer function's parameter isn't noticed, and the saved data is wrong.**
```python
class Report:
    def __init__(self, name):
        def start():
            self.f = open(name, "w")
        start()
x = Report("loads.txt")
x.f.write("99999")
x = 12000
with open("loads.txt", "w") as f: f.write(str(x))
```
`x` should stay whole, by NOTES.md's rule 7. It's an object of the script's own class that keeps the file, and `start` is called by its name. But it's split, and loads.txt ends up with `99999`, where the original leaves `12000`. The same happens with a list, when `def start(logs)` has an inner `def add(name): logs.append(open(name, "w"))` and calls it.

**2. A `with` on the script's own `@contextmanager` is taken to close a file that it leaves open.**
```python
from contextlib import contextmanager
@contextmanager
def report(name):
    yield open(name, "w")
with report("loads.txt") as x:
    x.write("99999")
x = 12000
with open("loads.txt", "w") as f: f.write(str(x))
```
`x` should stay whole, by rule 7, since nothing closes the file. README.md says so of any close that isn't sure. But it's split, and loads.txt again has `99999` for `12000`. A file is missed too in `with section(open(name, "w")) as x`, where `section` only yields its argument.

**3. A variable that sympy's `var` assigns through a range is split, and the answer changes with no error.**
```python
from sympy import var
b = 300
print(b)
b = 450
var("a:c")
print(a * b * c)
```
It should still print `a*b*c`, by rule 2, and `var` is one of the calls that README.md says are seen. The new script prints `450*a*c`. The same goes for `x2` and `var("x1:4")`. With `var("a b c")`, `b` stays whole.

**4. A variable called `µ` isn't seen in a string that's evaluated.** This is the micro sign, U+00B5, as on a keyboard.
```python
import cProfile
µ = 0.3
print(µ)
µ = 0.5
cProfile.run("print(µ * 2)", "prof")
```
It should stay whole, as NOTES.md says of a variable that's named in a string given to `run`, and as `m` does. It's split, and the new script stops with a NameError. With `timeit`, it's an ImportError.

**5. `suggest` takes minutes if many functions pass one helper's result to `run`.** Start with `import subprocess` and `def command(name): return ["solver", name]`, and repeat this with different numbers:
```python
def case1():
    x = command("case1.inp")
    subprocess.run(x)
    x = 12000
    return x
```
README.md promises a few seconds for 25,000 lines that use no open file. With 5,000 functions, which is that size, it took 115 s, and 189 s on a busy machine. Twice the functions take four times as long. Without the shared helper, it takes 4 s.

**6. `--replace` overwrites another list that's saved as UTF-16, or with bare CR line endings.** Notepad's "Unicode" is UTF-16. Save a list that way as old.names, and run `apply s.py names --out old.names --replace`. It should exit with 2, by rule 6 and README.md's "any other list of names", as it does for a list in Latin-1. It exits with 0, and the list is gone.

### For the owner to decide
README.md or NOTES.md names these gaps, or can be read to. I tried them, and each can hurt with no warning.
- **`--replace` destroys any other Python script.** `apply new.py names --out original.py --replace` overwrites your original, though rule 6 says that your script never is. So does `cat s.py | splitvars apply /dev/stdin names --out s.py --replace`. Is that acceptable, with no backup kept?
- **An ordinary loop can hide a written file.** After `for i, c in enumerate(x): c.out = open(...)`, or the same with `zip` or `x.values()`, `x` is split and the file isn't saved in time. A plain `for c in x` is noticed. README.md's "an object that a call handed back" may cover this, but a reader wouldn't guess it.
- **Other written files are saved late.** `x = ZipFile("a.zip", "w")` leaves an archive that the script then can't read. The file reads back empty with `os.fdopen`, `path.open(how)`, `setStream`, a kept exception, a property, `add = x.append`, a returned closure that opens it, and the script's own `__lshift__`, `__setitem__` or `__iter__`. Should the list warn of the common ones?
- **Other cleanup is late too.** An SQLite connection that was dropped by reassigning it now gives "database is locked", and a `__del__` runs at the end.
- **Lookups by name break the new script,** though with an error: `from beam import x`, even in beam.py itself, doctest, pickling an `Enum("P", ...)`, a `locals` that's passed to a function, `t = timeit.timeit` and then `t("x", ...)`, `inspect.getmodule(f).x` and `import_module(name=__name__).x`.
- **A script that passes its log file to another module is slow.** 5,000 lines like `v1 = lib.solve(1, log=f)`, each with its own variable and a `print`, took 86 s on a busy machine. README.md allows a minute for 25,000 lines.

## 2027-01-09, at 568236b
The code is the same as above, so those bugs stand. I looked elsewhere, and tried on the built program:
- About 120 small scripts with written files, each run before and after a split. Most pass a file between functions, or seem to close it.
- About 45 with strings that are evaluated, whole variables, builtins and class bodies, and about 50 with odd encodings, line endings, letters and f-strings.
- 1,204 files of installed packages, renamed by `suggest --all`. None was refused, and all still compile. 300 such files with written files added gave no crash or delay.
- 135 edits that give a clashing or odd name, and lists that are reordered, doubled or saved by other editors. None gave a wrong script.
- Odd file names and environments, a folder with its own ast.py, a full disk for the output, and about 40 more shapes of large script, for time.

### Bugs, worst first
For 1 to 5, run `suggest`, apply the list as it's proposed, and run both scripts. The list warns of nothing about the variable.

For 1 to 4, end the script with these lines:
```python
x = 12000
with open("loads.txt", "w") as f: f.write(str(x))
```
`x` should stay whole, by NOTES.md's rule 7. Each file comes from a plain `open(name, "w")` in a function that's called by its name, and README.md says that those are followed through variables, parameters, lists and attributes. But `x` is split, and **loads.txt ends up with `99999`, where the original leaves `12000`.**

**1. A file that a function stores in its parameter is missed if the function then reuses the parameter's name.** That's just the habit that this program is for.
```python
class Beam:
    span = 4.2
def start(b):
    b.log = open("loads.txt", "w")
    b = b.span
x = Beam()
start(x)
x.log.write("99999")
```
With `s = b.span` or `b = 5`, `x` stays whole. It's also missed with `b = copy.copy(b)`, and with `b = b.next` in a loop.

**2. A file is missed if a function stores it in something that its argument holds.**
```python
class Beam: pass
def start(beams):
    for b in beams: b.log = open("loads.txt", "w")
x = Beam()
start([x])
x.log.write("99999")
```
The same loop at the top level is noticed. It's also missed with `Job(x).start()`, where `Job` keeps `x` as `self.beam` and `start` assigns `self.beam.log`.

**3. A file that a function stores through a top-level variable is missed for that object's other names.**
```python
class Beam: pass
def start(): current.log = open("loads.txt", "w")
x = current = Beam()
start()
x.log.write("99999")
current = Beam()
```
If `current.log` is assigned at the top level instead, `x` stays whole. The same goes for `x = logs = []` and a function that calls `logs.append(open(...))`.

**4. A method that's kept in a variable isn't seen to hold its object's file, if any other class has an attribute of that name.**
```python
class Report:
    def __init__(self, name): self.f = open(name, "w")
    def log(self, text): self.f.write(text)
class Solver:
    def __init__(self, log): self.log = log
x = Report("loads.txt").log
x("99999")
```
Without `Solver`, which is never used, `x` stays whole. `x = Solver(Report("loads.txt").log)` is missed too.

**5. A string isn't followed into a list or a dict that's filled under another name, and the answer can change with no error.**
```python
from sympy import var
def add_width(names): names.append("b")
b = 300
print(b)
b = 450
names = ["a"]
add_width(names)
var(names)
print(a * b)
```
It should still print `a*b`, by rule 2. NOTES.md says that strings are followed through variables, collections and the script's own functions. The new script prints `450*a`. With `cProfile.run`, it stops with a NameError if the string was stored by `for c in cases: c["q"] = "print(x)"`, by `d.setdefault(k, []).append("print(x)")` or by `b = a; b.append("print(x)")`. So it does if the string gets to the script's own function through `map(go, steps)` or a callback.

**6. One written file makes `suggest` take minutes if many classes have a method of the same name.** Repeat this with different numbers, and end with `with open("out.txt", "w") as f: f.write("done")`:
```python
class Part1:
    def area(self, a):
        x = a * 2
        return x
print(Part1().area(1))
```
No function uses that file, so README.md promises a few seconds for 25,000 lines. That size took 248 s, and 6 s without the last line. It also printed "its process was still busy after 10 seconds, so it may have left a handle open or data unwritten", and exited with 0. 10,000 lines took 45 s. With no file at all, and the method called `run`, I stopped it after 100 s.

**7. `suggest` takes minutes if a dict of settings holds the log file.** Start with `job = {"log": open("log.txt", "w")}`, and repeat `v1 = job["k1"]` and `print(v1)` with different numbers. 10,000 lines took 127 s, though README.md allows at most a minute for 25,000. 6,000 lines took 49 s, or 1.5 s if the file is only read. It's like the last of the gaps above, but no other module is called.

**8. A script that Python compiles is refused with "Python 3 can't compile this".** One is a script in Latin-1 whose first line is `# -*- coding: latin-1 -*- Träger`. Another has `# coding: utf-8`, and a stray Latin-1 letter in a comment. Python 3.11 runs both, and NOTES.md only asks that a script compiles. `suggest` exits with 1. For the first, it says "invalid or missing encoding declaration".

### For the owner to decide
These add to the gaps above.
- **A library's function that stores a file in your list isn't followed.** After `heapq.heappush(x, (1, open(name, "w")))` or `list.append(x, open(name, "w"))`, `x` is split and the file is saved late. README.md's "a file that another module's object takes later" may cover it.
- **More lookups by name break the new script, with an error:** `functools.partial(cProfile.run, "print(x)")`, `V = List["T"]` when `get_type_hints` evaluates it, and pickling the class from `P = namedtuple("P", "a") if wide else None`.
- **A dict that holds a written file keeps plain numbers from being split.** After `job = {"span": 4, "log": open(name, "w")}`, `x = job["span"]` stays whole, as it "may hold a file". No data is lost.
