# Notes

## Open questions
None.

## Rules that must always hold
1. Assignments that can reach the same read keep one shared name.
2. Every read, in any scope, sees the same assignments as before, whatever names I put in the list.
3. A variable that a nested function captures is never split.
4. Nothing except names changes in the text.
5. Lives that have nothing to do with each other are offered distinct names, and the list works as it's proposed, with or without `--all`, even if I delete some of its names.
6. My script is never overwritten, and nor is any list, whether or not I've edited it.
7. A split never delays the closing of a written file of a kind that README.md says is noticed.
8. A variable whose written files are closed first on every route can be split, however many places open them.
9. A variable that's renamed as a whole gets its one new name at every place that means it, and nowhere else.
10. A run that fails or is interrupted leaves the earlier result whole, and never half written.
11. The file holds the same bytes whether it was created or replaced.

## Other rules
Lives
- The top level and each `def` are split. A class's attributes, and the variables of a lambda or a comprehension, aren't.
- `x = x * 1000` starts a life, since no read sees both assignments. `x *= 1000` has only one name in the text, so it never does.
- A list, set or dict comprehension isn't a nested function, since it runs on the spot. A generator expression, a lambda and a class body are.
- Any branch may be taken and any loop may run no times, except that `while True` and the like only end by a jump. So a read after a `for` joins the loop's assignments to those before it.
- An exception may come anywhere in a `try`. A `with` may swallow one, unless it's a plain `with open(...)`.
- `del x`, and the end of an `except ... as x`, count as assignments.
- A read that no assignment reaches goes with the assignment before it, or else the first.
- Without `--all`, only variables with several lives are listed.

What keeps its name
- A life keeps its name if it includes a parameter, an import, a `def`, a `class` or an f-string's `{x=}`, or may read a builtin or a name from `import *`. The variable's other lives can still be renamed.
- `P = namedtuple("P", ...)` counts as a `class`, however `collections.namedtuple` is imported, if its first argument or `typename` spells the variable's name.
- In a script that has `import builtins`, under any name, or uses `__builtins__`, any top-level read that may find no value, as before any assignment or after a `del`, may read a builtin. `from builtins import range` changes nothing.
- A variable stays whole if it's shared by `global` or `nonlocal`. So does a top-level one whose name a class body uses at all.
- All of a scope's variables stay whole if it uses `eval`, `exec`, `locals()`, `vars()` or `dir()`. The top level's do if any code uses `eval`, `exec`, `globals()` or `sys.modules`, or imports the script itself as `__main__` or `__name__`. Everything does if any uses `f_locals` or `getargvalues`. These count under any name that they're imported as.
- Any other use of the builtin `vars`, `dir`, `locals` or `eval` counts as its call, as in `v = vars`, except for a call of `vars` or `dir` with an argument. So does a call, in any scope, of a name that one was assigned straight to.
- The script's own variable called `vars` or `dir` holds nothing back. Where a read may find either that or the builtin, it only counts if it's called with no argument, or is assigned to a name that is.
- A variable stays whole if it's named in an annotation or in `__all__`, or if it's annotated with no value. So do `_` and names such as `__x`.
- Each annotated top-level variable stays whole if the script mentions `__annotations__` anywhere, even as an attribute or in a string. A comment doesn't count.
- A variable stays whole if it's named in one of the script's strings that may reach a call of `query`, `eval`, `evaluate`, `run`, `repeat`, `timeit`, `Timer` or `var`. Strings are followed through variables, collections, attributes and the script's own functions, in any order.
- A string is also followed into a collection that's filled under another name, and into a function that's passed to a call or kept in a variable. Such a function is taken to get any argument of any call through a variable.
- A string that may reach `var` also names all that its ranges stand for, as sympy reads them. One whose end is filled in, as in `f"x1:{n}"`, stands for every number from its start. Only a range's first 10,000 names are refused as new names.
- A method's first parameter stays whole if the method uses `super`, which reads it.
- A variable stays whole if it's set to a None that's never read, other than by `del`, unless that's its first assignment and isn't in a loop. A None that's later read is a starting value, and is split off.

Whole variables
- `--all` adds an entry for each variable that's offered no life, in the order of their first assignments in the text, unless it includes a parameter, an import, a `def` or a `class`. One that's only assigned through `global` is the top level's, and a name that nothing assigns has no entry.
- Being captured or shared, holding an open file and being set to None only prevent a split. Every other reason above keeps the whole variable's name too.
- So does such a reason in a nested function that mentions the variable, or encloses a mention. A function that calls `locals()` keeps even the names of the top-level variables that it uses.
- A top-level variable keeps its name if any class body assigns that name, even by a `def`, an import or through `global`.
- A nested read may find a builtin, or a name from `import *`, if a read could anywhere from the definition of the outermost function or class around it onward. If there may be a builtin of its name, a nested `del` keeps the name too.
- A name is only proposed for a variable of one or two characters that has a clue and one life. Lives are counted in its own scope, so an assignment through `global` or `nonlocal` adds none.
- A clue whose name is just the variable's own, in upper or lower case, doesn't count, even if it has other words, as in `"Grid step: dx ="`. With no other clue, the line has its own name and no remark. For a life, such a clue does count.
- Lives get their names first. Then whole variables do, best evidence first, and in the list's order if that's equal.
- A new name is refused as a life's is. It's also refused if it's used, or given to another variable or life, in nested code that mentions the variable or encloses a mention.

Written files
- The routes are those above, and `del f` counts as assigning `f`. But no exception is taken to come between an `open` and a `try` with a `finally` just after it, and a test such as `if f:` or `if not f.closed:` doesn't skip an open file's close.
- A variable that's reassigned while its file is open stays whole even if the file is closed later under another name. So does one whose earlier list or object is later left as the only holder of an open file.
- Another module's result is taken to wrap any file that the call was given, unless it's known to be plain data, as from `write`, `read`, `load` or `len`.
- A call that isn't of the script's own class may give the same object each time, so a file that's put in it is taken to reach what was made from it in a loop's earlier rounds.
- A file that's put in a part of another module's object, or of a dataclass's, is taken to reach anything that the object was made from, as both `x` and `y` after `job = Job(x, y)` and `job.beam.log = f`. Another module's call makes such an object if its name has a capital first letter, or is `dict`, `copy`, `filter`, `iter`, `chain` or the like.
- A list's or a dict's items aren't told apart, so a file that's put in one is taken to reach them all. Nor are the parts of an object that's nested more than a few deep. The result of the script's own function is taken to hold any file that's later put in an argument.
- What another scope puts in a shared variable may be there at any read of it, even if that scope closes it. An object stays among those that a shared variable may hold when a function gives the variable another.
- Closing a wrapper doesn't close its file, except for `closing`, `TextIOWrapper`, `BufferedWriter`, `BufferedRandom` and the script's own classes whose method does. `for f in files: f.close()` closes a list of files, but not for their other variables, or for a caller that passed the list. So does that loop over `enumerate`, `sorted`, `reversed`, `.values()` or `.items()`. A `zip` may stop early, so it only counts with `strict=True`. Other loops may run no times.
- If one value holds more than 32 open files under separate names, they're no longer told apart, and closing them one by one doesn't count for it.
- An object is taken to hold any file that its class keeps, in an attribute or a method's default. A close through the class counts, as in `Log.out.close()`, but one through the object doesn't.
- A file that a function opens and closes is only left open where the function's exception may be caught, unless the function is decorated, `async` or a generator.
- A function can close a file that's in its parameter or in a shared variable. That doesn't count if it's decorated, `async`, a generator or only closes by recursion, and a method only closes what its own object holds.
- A `with` on the script's own `@contextmanager` closes the file that it yields only if the function does so even after an exception, by a `with` or a `finally`. If it has no `try` or `with`, it isn't taken to swallow an exception that skips a close.
- A function's close doesn't count if its name may have been given another value by then, as by an import. Where the call or that assignment is in a different scope from the `def`, their order is ignored.
- The script's methods are told apart by name alone, so a call may open a file if any of that name does, and closes one only if all do. Through `super()`, only those that can be inherited count, and another module's base class is taken to keep any file that its `__init__` is given. A method's close doesn't count if the script also assigns that attribute on anything but `self`.

Names
- The order of trust is a comment that defines the variable ("x is the span"), a comment beside the assignment or an `input` prompt, a printed label, a parameter, a comment just above, and use as a loop counter. Clues that agree add up. Comments are taken to be in English.
- "Step" is only kept if it follows another word of the name, or comes just before "size". So "time step" gives `time_step`, and "Step 2: span length" gives `span_length`. A parameter's name is taken as it is.
- If a life's best name is taken, it gets its next best, and then a numbered one such as `load_2`. With no clues it gets `x_1`.
- Other modules aren't read, so their parameters only count when they're passed by keyword.
- A new name is refused if it's a keyword or a builtin, is special as above, is already used in that scope, is also given to another variable there, or can't be written in the script's encoding.

Files
- A script has to compile in the Python that the program was built with, so one in Python 2 is refused. Its encoding and line endings are kept.
- The list is UTF-8, and is refused if the script has changed by even a byte. One mistake is reported at a time, and nothing is written.
- The new script is an ordinary new file, and doesn't get the old one's permissions. A file that's replaced keeps its own, and one that you may not write is refused. If it's a symbolic link, the file that it leads to is replaced.
- `--replace` exits with 2 if FILE is this run's script or list, by any path or link, or is another list, or can't be read to find out. A file is taken for a list if it has a line that starts like `x@12:5 =`, or a `script =` line with its 64 digits, before any triple quotes. Its lines may end in LF, CR LF or CR, and it's read as UTF-16 if it starts with that byte order mark, in either order. Zero bytes are ignored. Any other script can't be told from an earlier result, and is replaced.
- The new result takes the earlier one's place in one last step. A run that's killed after that, or whose disk then fails, leaves the new one, whole. One that's killed before it may leave a hidden file beside FILE, which the next run removes.
- A mistake in the script or the list is reported before any trouble with FILE.
