// Which closes count, so that a variable can be split.
import server/scenarios { CommandResult, write_file }
import /src/main { apply_entries, stays_whole, suggested, with_script }
import /src/python { Import, expect_lives }
import ./common { helpers, holds_a_file, is_left_open, saving_x }

test "a close only counts for the file that it's sure to close" {
  expect is_left_open(
    each(
      "x = f = open(a, 'w'); f = open(b, 'w'); f.close()",
      "x = open(a, 'w'); f = x if c else g; f.close()",
      "x = open(a, 'w'); f = ZipFile(x); f.close()",
      "f = open(a, 'w'); g = open(b, 'w'); x = [f, g]; f.close()",
      "for a in r: x = open(a, 'w')\nx.close()",
      "try: x = open(a, 'w'); x.write(b); x.close()\nexcept E: pass",
    )
  )
  expect not is_left_open(
    each(
      "x = open(a, 'w'); f = x; f.close()",
      "x = TextIOWrapper(open(a, 'wb')); x.close()",
      "f = open(a, 'w'); g = open(b, 'w'); x = [f, g]; f.close(); g.close()",
      "try: x = open(a, 'w'); x.write(b)\nfinally:\n if x is not None: x.close()",
      "try:\n with open(a, 'w') as f: x = writer(f); h()\nexcept E: pass",
    )
  )
}

test "a written file isn't closed by closing the variable's next file" with scenarios {
  script = """
    f = open("loads.txt", "w")
    f.write("12 30")
    f = open("loads.txt")
    print(sum(map(int, f.read().split())))
    f.close()
    """
  with_script(script, () => {
    expect suggested() == stays_whole("f", holds_a_file)
    expect apply_entries("f@1:1 = written") == CommandResult {
      exit_code: 1,
      stderr: "splitvars: names:2: f@1:1 isn't a life that can be renamed\n",
    }
  })
}

test "a variable stays whole if a route misses its file's close" with scenarios {
  in_a_branch = """
    f = open("loads.txt", "w")
    if f.write("12 30") == 0:
        f.close()
        raise SystemExit
    f = open("loads.txt")
    print(f.read())
    """
  after_a_loop = """
    for n in ["a.txt", "b.txt"]:
        f = open(n, "w")
        f.write(n)
        f = open(n)
        print(f.read())
    f.close()
    """
  with_script(each(in_a_branch, after_a_loop), () => {
    expect suggested() == stays_whole("f", holds_a_file)
  })
}

test "a variable whose file is closed on every route is split" with scenarios {
  script = """
    f = open("loads.txt", "w")
    if f.write("12 30"):
        f.close()
    else:
        f.close()
    f = open("loads.txt")
    print(f.read())
    """
  with_script(script, () => {
    expect apply_entries("f@1:1 = written\nf@6:1 = loads").stdout == """
      written = open("loads.txt", "w")
      if written.write("12 30"):
          written.close()
      else:
          written.close()
      loads = open("loads.txt")
      print(loads.read())
      """
  })
}

test "it doesn't matter how many places open a file that's closed" {
  branches = "elif c: f = open(a, 'w')\n".repeat(each(0, 1, 100))
  closing = each("f.close()", "with f: 0", "finish(f)")
  opening = "{helpers}\nif c: f = open(a, 'w')\n{branches}else: f = report()"
  made = each("x = f", "x = writer(f)", "x = [f]")
  expect not is_left_open("{opening}\n{made}\n{closing}")
  expect is_left_open("{opening}\n{made}\nif c:\n {closing}")
}

test "a variable is split though it's opened in more places than it's closed" with scenarios {
  entered = """
    ONE = open("a.txt", "w")
    with ONE:
        ONE.write("12")
    TWO = 50  # frequency
    print(TWO)
    """
  by_a_function = """
    def done(g):
        g.close()
    ONE = open("a.txt", "w")
    ONE.write("12")
    done(ONE)
    TWO = 50
    print(TWO)
    """
  last = """
    TWO = 50
    print(TWO)
    ONE = open("a.txt", "w")
    ONE.write("12")
    """
  (script, out, frequency) = each((entered, 1, 4), (by_a_function, 3, 6), (last, 3, 1))
  with_script(script.replace("ONE", "f").replace("TWO", "f"), () => {
    expect apply_entries("f@{out}:1 = out\nf@{frequency}:1 = frequency").stdout
      == script.replace("ONE", "out").replace("TWO", "frequency")
  })
}

test "a file that's opened in each branch is split, and so is its wrapper" with scenarios {
  script = """
    import csv, sys
    if len(sys.argv) > 1:
        f = open("a.csv", "w")
    else:
        f = open("b.csv", "w")
    w = csv.writer(f)
    w.writerow([12])
    f.close()
    f = 50
    w = 2.5
    print(f, w)
    """
  with_script(script, () => {
    expect apply_entries("f@3:5 = out\nf@9:1 = frequency\nw@6:1 = table\nw@10:1 = width").stdout
      == """
        import csv, sys
        if len(sys.argv) > 1:
            out = open("a.csv", "w")
        else:
            out = open("b.csv", "w")
        table = csv.writer(out)
        table.writerow([12])
        out.close()
        frequency = 50
        width = 2.5
        print(frequency, width)
        """
  })
}

test "a loop doesn't close the items that it may never get to" {
  expect is_left_open(
    each(
      "x = [open(a, 'w'), open(b, 'w')]\nfor k, c in zip(r, x): c.close()",
      "x = [open(a, 'w')]\nfor c, k in zip(r, x, strict=True): c.close()",
      "x = \{open(a, 'w'): open(b, 'w')}\nfor c in x.values(): c.close()",
      "x = \{open(a, 'w'): open(b, 'w')}\nfor c, k in x.items(): c.close()",
      "x = [open(a, 'w')]\nsorted = first\nfor c in sorted(x): c.close()",
    )
  )
}

test "a loop over a zip only closes a list of files if it's strict" with scenarios {
  script = """
    x = [open("a.txt", "w"), open("b.txt", "w")]
    for n, f in zip("a", x):
        f.close()
    x = 1
    y = [open("c.txt", "w")]
    for m, g in zip("c", y, strict=True):
        g.close()
    y = 2  # width
    """
  with_script(script, () => {
    expect suggested() == """
      {stays_whole("x", holds_a_file)}

      ## y has 2 lives in the top level

      # 5 | y = [open("c.txt", "w")]
      # Read on line 6.
      y@5:1 = y_1

      # 8 | y = 2  # width
      # Never read.
      y@8:1 = width  # from a comment
      """
  })
}

test "the script's own function closes a file only if it's sure to" {
  expect not is_left_open("{helpers}\n{each("x = report(); finish(x)", "x = Log(); x.end()")}")
  expect not is_left_open("{helpers}\nwhile c: x = Log(); x.end()")
  expect is_left_open("{helpers}\nx = Other(); x.out = report(); x.end()")
  expect is_left_open("{helpers}\nx = report(); {each("maybe", "later", "unknown")}(x)")
}

test "a function that only sometimes closes a file keeps its variable whole" with scenarios {
  script = """
    def done(g, last):
        if last:
            g.close()
    f = open("a.txt", "w")
    f.write("12")
    done(f, False)
    f = 50
    print(open("a.txt").read(), f)
    """
  with_script(script, () => { expect suggested() == stays_whole("f", holds_a_file) })
}

test "a function's close counts after its return, for a shared variable, and in a function's result" {
  expect not is_left_open(
    each(
      "def h(out):\n with out: return out.write(b)\nx = open(a, 'w'); h(x)",
      "def h(): f.close()\nf = open(a, 'w'); x = writer(f); h()",
      "{helpers}\ndef h(): out = report(); finish(out); return out\nx = h()",
    )
  )
}

test "a function only closes the shared variable that it names, as it was at the call" {
  expect is_left_open(
    each(
      "def h():\n global f\n f = g; f.close()\nx = f = open(a, 'w'); h()",
      "def h():\n yield\n f.close()\nx = f = open(a, 'w'); h()",
      "def h(): f.close()\ndef g(): f = open(a, 'w'); h(); return f\nf = open(b, 'w'); x = g()",
      "class A:\n def h(self): f.close()\nx = f = open(a, 'w'); other.h()",
    )
  )
}

test "a function that closes its file may have been replaced by one that doesn't" {
  expect is_left_open(
    "try: from m import done\nexcept E:\n def done(g): g.close()\nx = open(a, 'w'); done(x)"
  )
}

test "a call is only sure to run a def if nothing else can have its name by then" {
  other = each(
    "h = k",
    "k, h = r",
    "from m import h",
    "from m import k as h",
    "class h: 0",
    "for h in r: 0",
    "with k as h: 0",
    "match k:\n case [h]: 0",
  )
  own = each("def h(out): out.close()", "h = lambda out: out.close()")
  use = each("x = open(a, 'w'); h(x)", "x = h(open(a, 'w'))")
  expect is_left_open("{own}\n{other}\n{use}")
  expect is_left_open("{own}\ndef g():\n global h\n {other.replace("\n", "\n ")}\ng(); {use}")
  expect is_left_open("{own}\ndef g(): {use}; return x\n{other}\nx = g()")
  expect not is_left_open(each("{other}\n{own}\n{use}", "{own}\n{use}\n{other}"))
}

test "a function may be replaced by a caller or a loop, but not by another scope's name" {
  use = "x = open(a, 'w'); h(x)"
  expect_lives("def g(h):\n if c:\n  def h(out): out.close()\n {use}; x = 0")
  expect is_left_open("def h(out): out.close()\nfor k in r: {use}; h = k")
  namesake = each("def g(h): h = 0", "class A: h = 0", "class A:\n def h(self): 0")
  expect not is_left_open("def h(out): out.close()\n{namesake}\n{use}")
}

test "a context manager closes what it yields only if it does so on every route" {
  (body, closes) = each(
    ("yield f", false),
    ("yield f\n f.close()", false),
    ("try: yield f\n except: f.close(); raise", false),
    ("try: yield f\n finally:\n  if c: f.close()", false),
    ("try: yield f\n finally: return", false),
    ("with open(b, 'w') as g: yield f", false),
    ("with f:\n  yield open(b, 'w')", false),
    ("with f: yield f", true),
    ("with closing(f): yield f", true),
    ("try: yield f\n finally: f.close()", true),
    ("try: yield f\n finally: f.write(b); f.close()", true),
  )
  mark = each(Import.all).of("contextlib.contextmanager", "@")
  use = each(
    "with own(open(a, 'w')) as x: 0",
    "k = own(open(a, 'w'))\nwith k as x: 0",
    "def h(): return own(open(a, 'w'))\nwith h() as x: 0",
    "@contextmanager\ndef h():\n with own(open(a, 'w')) as g: yield g\nwith h() as x: 0",
  )
  expect is_left_open("{mark}\ndef own(f):\n {body}\n{use}") == not closes
}

test "a context manager's cleanup may fail before its close, if that's caught" {
  own = "@contextmanager\ndef own(f):\n try: yield f\n finally:"
  use = "try:\n with own(open(a, 'w')) as x: 0\nexcept E: pass"
  expect is_left_open("{own} f.write(b); f.close()\n{use}")
  expect not is_left_open("{own} f.close()\n{use}")
}

fn managed(body: Str) -> Text {
  """
    from contextlib import contextmanager
    @contextmanager
    def report(name):
        {body}
    with report("loads.txt") as x:
        x.write("99999")
    {saving_x}
    """
}

test "the script's own `with` only closes a file if its function does" with scenarios {
  with_script(managed(`yield open(name, "w")`), () => {
    expect suggested() == stays_whole("x", holds_a_file)

    write_file("s.py", managed("with open(name, \"w\") as g:\n        yield g"))
    expect apply_entries("x@6:29 = sheet\nx@8:1 = load").stdout.ends_with("""
      with report("loads.txt") as sheet:
          sheet.write("99999")
      load = 12000
      with open("loads.txt", "w") as f: f.write(str(load))
      """)
  })
}
