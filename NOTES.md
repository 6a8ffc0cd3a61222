# Notes

## Open questions
None.

## Rules that must always hold
1. Assignments that can reach the same read keep one shared name.
2. Every read, in any scope, sees the same assignments as before, whatever names I put in the list.
3. A variable that a nested function captures is never split.
4. Nothing except names changes in the text.
5. Lives that have nothing to do with each other are offered distinct names, and the list works as it's proposed, with or without `--all`, even if I delete some of its names.
6. My script is never overwritten, and nor is any list, whether or not I've edited it.
7. A split never delays the closing of a written file of a kind that README.md says is noticed.
8. A variable whose written files are closed first on every route can be split, however many places open them.
9. A variable that's renamed as a whole gets its one new name at every place that means it, and nowhere else.
10. A run that fails or is interrupted leaves the earlier result whole, and never half written.
11. The file holds the same bytes whether it was created or replaced.

## Other rules
These add to SPEC.md and README.md.

### Lives
- The top level and each `def` are split. A class's attributes, and the variables of a lambda or a comprehension, aren't.
- Each assignment starts a life unless a read sees it along with another, so `x = x * 1000` can. `x *= 1000` has only one name in the text, so it never does. `del x`, and the end of an `except ... as x`, count as assignments. A read that no assignment reaches goes with the assignment before it, or else the first.
- Any branch may be taken and any loop may run no times, except that `while True` and the like only end by a jump. An exception may come anywhere in a `try`, and a `with` may swallow one, unless it's a plain `with open(...)`.

### Lives that keep their names
The variable's other lives can still be renamed.
- A life keeps its name if it includes a parameter, an import, a `def`, a `class` or an f-string's `{x=}`. A `collections.namedtuple`, however it's imported, counts as a `class` if its first argument or `typename` spells the variable's name.
- So does one that may read a builtin or a name from `import *`. If the script has `import builtins`, under any name, or uses `__builtins__`, any top-level read that may find no value may read a builtin.

### Variables that stay whole
- **Nested code.** A generator expression, a lambda and a class body capture as a nested function does, but a list, set or dict comprehension doesn't, since it runs on the spot. A variable also stays whole if it's shared by `global` or `nonlocal`, or is a top-level one whose name a class body uses at all.
- **Lookups.** All of a scope's variables stay whole if it uses `eval`, `exec`, `locals()`, `vars()` or `dir()`. The top level's do if any code uses `eval`, `exec`, `globals()` or `sys.modules`, or imports the script itself as `__main__` or `__name__`. Everything does if any uses `f_locals` or `getargvalues`. These count under any name that they're imported as.
- **Lookups under another name.** Any use of the builtin `vars`, `dir`, `locals` or `eval` counts as its call, as in `v = vars`, except for a call of `vars` or `dir` with an argument. So does a call, in any scope, of a name that one was assigned straight to. The script's own `vars` or `dir` doesn't count, and a read that may find either one only counts if it's called with no argument, or is assigned to a name that is.
- **Annotations.** A variable stays whole if it's named in an annotation, or is annotated with no value. Each annotated top-level variable does if the script mentions `__annotations__` anywhere but in a comment, even as an attribute or in a string.
- **Special names.** `_`, names such as `__x`, the names in `__all__` and the first parameter of a method that uses `super` stay whole.
- **Strings.** A variable stays whole if it's named in a string that may reach a call of `query`, `eval`, `evaluate`, `run`, `repeat`, `timeit`, `Timer` or `var`. Strings are followed in any order through variables, attributes, collections under any of their names, and the script's own functions. A function that's passed to a call or kept in a variable is taken to get any argument of any call through a variable. A string that may reach `var` also names all that its ranges stand for, as sympy reads them, and `f"x1:{n}"` stands for every number from its start.
- **None.** An unread `x = None` doesn't count if it's the variable's first assignment and isn't in a loop. A `del` doesn't count as reading it.

### Whole variables
- The entries of `--all` are in the order of their first assignments in the text. A variable that's only assigned through `global` is the top level's, and a name that nothing assigns has no entry.
- A whole variable keeps its name for each reason in the two sections above, apart from nested code and None. That includes a reason in a nested function that mentions the variable or encloses a mention, so one that calls `locals()` keeps even the names of the top-level variables that it uses. A top-level variable also keeps its name if any class body assigns that name, even by a `def`, an import or through `global`.
- A nested read may find a builtin, or a name from `import *`, if a read could anywhere from the definition of the outermost function or class around it onward. If there may be a builtin of its name, a nested `del` keeps the name too.
- For a proposal, lives are counted in the variable's own scope, so an assignment through `global` or `nonlocal` adds none. A clue repeats the variable's name if that's the name that it gives, in upper or lower case, even if it has other words, as in `"Grid step: dx ="`. A line with no proposal has no remark.

### Names
- The order of trust is a comment that defines the variable ("x is the span"), a comment beside the assignment or an `input` prompt, a printed label, a parameter, a comment just above, and use as a loop counter. Clues that agree add up. Comments are taken to be in English. Other modules aren't read, so their parameters only count when they're passed by keyword.
- "Step" is only kept if it follows another word of the name, or comes just before "size". So "time step" gives `time_step`, and "Step 2: span length" gives `span_length`. A parameter's name is taken as it is.
- Lives get their names first. Then whole variables do, best evidence first, and in the list's order if that's equal. If a life's best name is taken, it gets its next best, and then a numbered one such as `load_2`. With no clues it gets `x_1`.
- A new name is refused if it's a keyword or a builtin, is like `_` or `__x`, or can't be written in the script's encoding. It's also refused if it's already used, or is given to another variable, in the variable's scope or in nested code that mentions the variable or encloses a mention. Only the first 10,000 names of a range for `var` count as used.

### Written files
- **Routes.** They're those of lives, and `del f` counts as assigning `f`. But no exception is taken to come between an `open` and a `try` with a `finally` just after it, and a test such as `if f:` or `if not f.closed:` doesn't skip an open file's close. A file that a function opens and closes is only left open where the function's exception may be caught, unless the function is decorated, `async` or a generator.
- **Later closes and stores.** A variable that's reassigned while its file is open stays whole even if the file is closed later under another name. So does one whose earlier list or object is later left as the only holder of an open file.
- **Other modules' results.** One is taken to wrap any file that the call was given, unless it's known to be plain data, as from `write`, `read`, `load` or `len`. A call that isn't of the script's own class may give the same object each time, even in a loop. A file that's put in a part of another module's object, or of a dataclass's, reaches anything that the object was made from, as both `x` and `y` after `job = Job(x, y)` and `job.beam.log = f`. A call makes such an object if its name has a capital first letter, or is `dict`, `copy`, `filter`, `iter`, `chain` or the like.
- **What isn't told apart.** A file that's put in one item of a list or a dict reaches them all, and the same goes for the parts of an object that's nested more than a few deep. If one value holds more than 32 open files under separate names, closing them one by one doesn't count for it. The result of the script's own function holds any file that's later put in an argument.
- **Shared variables.** What another scope puts in one may be there at any read of it, even if that scope closes it. An object stays among those that one may hold when a function gives the variable another.
- **Classes.** An object holds any file that its class keeps, in an attribute or a method's default, and only a close through the class counts for that, as in `Log.out.close()`. Methods are told apart by name alone, so a call may open a file if any of that name does, and closes one only if all do. Through `super()`, only those that can be inherited count, and another module's base class keeps any file that its `__init__` is given.
- **Closing a wrapper or a list.** Closing a wrapper only closes its file for `closing`, `TextIOWrapper`, `BufferedWriter`, `BufferedRandom` and the script's own classes whose method does. `for f in files: f.close()` closes a list of files, but not for their other variables, or for a caller that passed the list. It may loop over `enumerate`, `sorted`, `reversed`, `.values()` or `.items()`, but a `zip` may stop early, so that only counts with `strict=True`.
- **Closing by a function.** A function can close a file that's in its parameter or in a shared variable, and a method one that its own object holds. That doesn't count if it's decorated, `async`, a generator or only closes by recursion, or if the script also assigns the method's attribute on anything but `self`. Nor does it if the function's name may have been given another value by then, as by an import, and the order is ignored where the call or that assignment is in a different scope from the `def`. The script's own `@contextmanager` is only taken to swallow an exception that skips a close if it has a `try` or a `with`.

### Scripts, lists and results
- The list is UTF-8, and is refused if the script has changed by even a byte. One mistake is reported at a time, before any trouble with the file for `--out`, and nothing is written.
- A new script is an ordinary new file in the old one's encoding, and doesn't get the old one's permissions. A file that's replaced keeps its own, and one that you may not write is refused. If it's a symbolic link, the file that it leads to is replaced. That happens in one last step, so a run that's killed after it, or whose disk then fails, leaves the new result. One that's killed before it may leave a hidden file beside the result, which the next run removes.
- `--replace` knows this run's script and list by any path or link, and refuses a file that it can't read. It takes a file for a list if it has a line that starts like `x@12:5 =`, or a `script =` line with its 64 digits, before any triple quotes. Its lines may end in LF, CR LF or CR, it's read as UTF-16 if it starts with that byte order mark in either order, and zero bytes are ignored.
