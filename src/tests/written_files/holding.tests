// What holds a file once it's open: wrappers, parameters, shared variables and objects.
import server/scenarios
import /src/main { stays_whole, suggested, with_script }
import /src/python { expect_lives }
import ./common { helpers, holds_a_file, is_left_open }

test "what's made from an open file holds it, unless it's only data" {
  wrapper = each("x = f.write", "x = []; x.append(f)", "x.out = f", "x = lambda g=f: g")
  expect is_left_open("f = open(a, 'w'); {wrapper}")
  plain = each("x = f.write(b)", "x = f.name", "x = json.load(f)", "for x in csv.reader(f): 0")
  expect not is_left_open("f = open(a, 'r+')\n{plain}")
}

test "a variable that wraps an open file stays whole too" with scenarios {
  script = """
    import csv
    f = open("loads.csv", "w")
    w = csv.writer(f)
    w.writerow([12, 30])
    w = 2.5
    f = open("loads.csv")
    print(f.read(), w)
    f.close()
    """
  with_script(script, () => {
    expect suggested() == "{stays_whole("f", holds_a_file)}\n\n{stays_whole("w", holds_a_file)}"
  })
}

test "a method holds its object's file, even if another class has an attribute of its name" {
  classes = """
    class Report:
     def __init__(self): self.f = open(a, 'w')
     def log(self, text): self.f.write(text)
    class Solver:
     def __init__(self, log): self.log = log
    """
  expect is_left_open("{classes}\nx = {each("Report().log", "Solver(Report().log)")}")
  expect not is_left_open("{classes}\nx = Solver(open(a, 'w')).log; x.close()")
}

test "a file is followed through a set's operators, __setattr__() and any lambda that has a name" {
  expect is_left_open(
    each(
      "x = \{open(a, 'w')} - finished",
      "class A:\n def __init__(self, out): object.__setattr__(self, 'out', out)\nx = A(open(a, 'w'))",
      "make: Callable = lambda: open(a, 'w')\nx = make()",
    )
  )
}

test "a file is still held when it's nested deeply, or among many" {
  expect is_left_open("g = open(a, 'w')\nwhile c: g = (g, g, g, g, g, g, g)\nx = g[0][1][2][3]")
  expect is_left_open("f = open(a, 'w'); x = ({"f, ".repeat(50)}open(b, 'w')); f.close()")
}

test "a file is followed into parameters, shared variables and closures" {
  expect_lives("def g(f):\n f.write(b)\n f = 0\ng(open(a, 'w'))")
  expect_lives("class A:\n def write(self): x1 = self.a; x2 = 0\nopen(a, 'w').write(b)")
  expect_lives("def g(f):\n f.read()\n f2 = 0\ng(open(a))")
  expect is_left_open(
    each(
      "def g():\n global f\n f = open(a, 'w')\ng(); x = writer(f)",
      "def g(out):\n def h(): return out\n return h()\nx = g(open(a, 'w'))",
      "def g(): return writer(f)\nf = open(a, 'w'); x = g()",
      "def g():\n def h(): out.write(b)\n out = open(a, 'w')\n return h\nx = g()",
    )
  )
}

test "a file is followed through a parameter's default" {
  expect is_left_open(
    each(
      "def g(out=open(a, 'w')): return out\nx = g()",
      "f = open(a, 'w')\ndef g(n, *, out=f): return writer(out)\ndef h(): return g(0)\nx = h()",
      "g = lambda out=open(a, 'w'): out\nx = g()",
    )
  )
  expect not is_left_open("f = open(a, 'w')\ndef g(n=0, out=f): out.write(n); return n\nx = g()")
}

test "a file is followed through a class's body" {
  expect is_left_open("class A: out = open(a, 'w')\nx = {each("A.out", "A().out", "A()")}")
  expect is_left_open(
    each(
      "f = open(a, 'w')\nclass A:\n f = f\n def __init__(self): 0\nx = A().f",
      "f = open(a, 'w')\nclass A:\n f = 0\n def f(self): 0\nx = f",
      "class A:\n def get(self, out=open(a, 'w')): return out\nx = A().get()",
      "g = []\nclass A: g.append(open(a, 'w'))\nx = g[0]",
      "class A: global f; f = open(a, 'w')\nx = f",
    )
  )
  expect not is_left_open(
    each(
      "class A:\n with open(a, 'w') as out: 0\nx = A.out",
      "class A: out = open(a, 'w')\nx = A.out; x.close()",
      "class A: out = open(a, 'w')\nx = A(); A.out.close()",
      "class A: out = open(a, 'w'); size = 0\nx = A.size",
      "f = open(a, 'w')\nclass A:\n def log(self): f.write(b)\nx = A()",
    )
  )
}

test "a file is followed through super()" {
  base = "class A:\n def start(self): self.out = open(a, 'w')\n def keep(self, out): self.out = out"
  expect is_left_open(
    each(
      "{base}\nclass B(A):\n def begin(self): super().start()\nx = B(); x.begin()",
      "{base}\nclass B(A):\n def __init__(self): super(B, self).keep(open(a, 'w'))\nx = B()",
      "{base}\nclass M:\n def begin(self): super().start()\nclass B(M, A): 0\nx = B(); x.begin()",
    )
  )
  expect not is_left_open(
    each(
      "{helpers}\nclass B(Other):\n def __init__(self): super().__init__()\nx = B()",
      "{helpers}\nclass B(Log):\n def end(self): super().end()\nx = B(); x.end()",
    )
  )
}

test "an object of the script's own class keeps its file, however it's made" {
  opens = "(self): self.out = open(a, 'w')"
  expect is_left_open(
    each(
      "@dataclass\nclass A:\n def __post_init__{opens}\nx = A(b)",
      "@dataclass\nclass A:\n def __post_init__(self): 0\nx = A(open(a, 'w'))",
      "class A:\n def __new__(cls): new = make(cls); new.out = open(a, 'w'); return new\nx = A()",
      "class A:\n def __init__{opens}\n @classmethod\n def make(cls): return cls()\nx = A.make()",
      "class B:\n class A:\n  def __init__{opens}\nx = B.A()",
      "class A:\n if c:\n  def start{opens}\nx = A(); x.start()",
    )
  )
  expect not is_left_open("@dataclass\nclass A:\n def __post_init__{opens}\nx = 'a'; g = A(x)")
}

test "an object keeps a file that it hands to another module's class as it's made" {
  call = each("super().__init__(open(a, 'w'))", "Handler.__init__(self, stream=open(a, 'w'))")
  expect is_left_open("class A(Handler):\n def __init__(self): {call}\nx = A()")
}

test "a class that's held in a variable may be any" {
  expect is_left_open(
    each(
      "class A:\n def get(self): return open(a, 'w')\nBase = A\n"
        + "class B(Base):\n def got(self): return super().get()\nx = B().got()",
      "class A:\n def __init__(self, out): 0\n @classmethod\n"
        + " def make(cls): cls = writer; return cls(open(a, 'w'))\nx = A.make()",
    )
  )
}
