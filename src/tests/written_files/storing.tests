// A file that's put in a list or an object is held by all that has that one.
import server/scenarios
import /src/main { stays_whole, suggested, with_script }
import /src/python { Python }
import ./common { holds_a_file, is_left_open, saving_x }

test "whatever reaches an object holds the file that's put in it" {
  expect is_left_open("g.out = open(a, 'w'); x = g.method")
  sharing = each("g = x = []", "g = []; x = h(g)", "x = \{}; g = x.setdefault(k, [])")
  expect is_left_open("{sharing}; g.append(open(a, 'w'))")
  expect is_left_open("g = []; x = g and 0; g.append(g := open(a, 'w'))")
  expect not is_left_open("x = g = []; g = []; g.append(open(x, 'w'))")
}

test "an object holds a file that's its key, or that setattr() gives it" {
  storing = each("x[f] = 0", "setattr(x, a, f)", "x.extendleft([f])")
  expect is_left_open("x = h(); f = open(a, 'w'); {storing}")
  expect not is_left_open("x = h(); f = open(a, 'w'); {storing}; f.close()")
  expect is_left_open("x = g.out = open(a, 'w'); setattr(g, b, open(b, 'w')); g.out.close()")
}

test "an object that's made anew in a loop isn't the one from the last round" {
  rest = "f = open(a, 'w'); g.append(f); x = h(g); f.close()"
  expect not is_left_open("class A: 0\nfor a in r: g = {each("[]", "A()")}; {rest}")
  expect is_left_open("k = []\nfor a in r: g = {each("k", "[k][0]", "registry()")}; {rest}")
}

test "a variable stays whole if its old value would keep a later file open" {
  expect is_left_open("x = g = []; x = 0; g.append(open(a, 'w')); g = 0")
  expect is_left_open("x = g = A(); x = 0; g.out = open(a, 'w')\nmatch g:\n case _: g = 0")
  expect not is_left_open("x = g = []; x = 0; f = open(a, 'w'); g.append(f); f.close()")
}

// Loops that give c each item of x, and may give k something else.
table Loop | text: Str {
  plain    | "for c in x"
  numbered | "for k, c in enumerate(x, 1)"
  zipped   | "for k, c in zip(r(), x, strict=True)"
  sorted   | "for c in sorted(x, key=h)"
  reversed | "for c in reversed(x)"
  values   | "for c in x.values()"
  items    | "for k, c in x.items()"
  nested   | "for k, (j, c) in enumerate(sorted(x.items()))"
}

// Which of x, y, c and k may hold an open file after a loop with this body, when x holds y.
fn holders_after(way: Loop, making: Str, body: Str) -> Text {
  x = if way.text.contains("x.") { "\{h(): y}" } else { "[y]" }
  script = "y = {making}; x = {x}\n{way.text}: {body}\nx = y = c = k = 0"
  holds = Python.analyze(script, false).scopes[0].holds
  ["x", "y", "c", "k"].filter(name => holds.get(name) == :open_file).join(" ")
}

test "any loop over a collection's items counts as a plain one does" {
  way = each(Loop.all)
  expect holders_after(way, "A()", "c.log = open(a, 'w')") == "x y c"
  expect holders_after(way, "A()", "c.log = open(a, 'w'); c.log.close()") == ""
  expect holders_after(way, "open(a, 'w')", "c.write(b)") == "x y c"
  expect holders_after(way, "open(a, 'w')", "c.close()") == "y"
}

test "a numbered loop stores a file in its list's object" with scenarios {
  script = """
    class Beam: pass
    x = [Beam()]
    for i, c in enumerate(x):
        c.log = open("loads.txt", "w")
        c.log.write("99999")
    c = Beam()
    {saving_x}
    """
  with_script(script, () => {
    expect suggested() == "{stays_whole("x", holds_a_file)}\n\n{stays_whole("c", holds_a_file)}"
  })
}

// Ways for a function to reach the object in x, and WORK on it as b. It never reaches y's.
table Reach | text: Str {
  passed    | "def g(b, k): WORK\nx = A(); y = A(); g(x, y)"
  reused    | "def g(b, k): WORK; b = b.span\nx = A(); y = A(); g(x, y)"
  listed    | "def g(r, k):\n for i, b in enumerate(r): WORK\nx = A(); y = A(); g([x], [y])"
  in_a_job  | "class J:\n def __init__(self, p, q): self.p = p; self.q = q\n def g(self): b = self.p; WORK\nx = A(); y = A(); J(x, y).g()"
  shared    | "def g(): WORK\nx = b = A(); y = b.span; b.span = 0; g()"
  selected  | "def h(p):\n global b\n b = p\ndef g(): WORK\nx = A(); y = A(); h(x); g()"
  made      | "r = []\ndef h(): p = A(); r.append(p); return p\ndef g():\n for b in r: WORK\nx = h(); y = A(); g()"
  enclosed  | "def g(b, k):\n def h(): WORK\n h()\nx = A(); y = A(); g(x, y)"
  default   | "x = A(); y = A()\ndef g(b=x, k=y): WORK\npass; g()"
}

test "a function's file is held by the object that it's put in, until it's closed" {
  opening = "b.log = open(a, 'w'); b.log.write(c)"
  (work, after, is_open) = each(
    (opening, "", true),
    (opening, "x.log.close()", false),
    ("{opening}; b.log.close()", "", false),
    ("b.log = open(a)", "", false),
  )
  script = "class A: 0\n{each(Reach.all).text.replace("WORK", work)}\n{after}\nx = y = 0"
  holds = Python.analyze(script, false).scopes[0].holds
  expect (holds.get("x") == :open_file) == is_open
  expect not holds.has("y")
}

test "a function leaves its file open if it raises first, and that's caught" {
  work = "b.log = open(a, 'w'); b.log.write(c); b.log.close()"
  (rest, some(call)) =
    each(Reach.all).text.replace("WORK", work).cut_last(';') else panic("the call comes last")

  expect is_left_open("class A: 0\n{rest}\ntry: {call}\nexcept E: pass")
}

test "a function stores a file in its parameter, and then reuses the name" with scenarios {
  script = """
    class Beam:
        span = 4.2
    def start(b):
        b.log = open("loads.txt", "w")
        b = b.span
    x = Beam()
    start(x)
    x.log.write("99999")
    {saving_x}
    """
  with_script(script, () => {
    in_start = stays_whole("b", holds_a_file, "start()")
    expect suggested() == "{stays_whole("x", holds_a_file)}\n\n{in_start}"
  })
}

test "a function stores a file in an object that it reaches some other way" with scenarios {
  storing = `open("loads.txt", "w")`
  script = each(
    "def start(beams):\n for b in beams: b.log = {storing}\nx = Beam()\nstart([x])",
    "def start(): current.log = {storing}\nx = current = Beam()\nstart()",
    "class Job:\n def __init__(self, beam): self.beam = beam\n"
      + " def start(self): self.beam.log = {storing}\nx = Beam()\nJob(x).start()",
    "class Report:\n def __init__(self):\n  def start(): self.log = {storing}\n  start()\n"
      + "x = Report()",
  )
  with_script("class Beam: pass\n{script}\nx.log.write('99999')\n{saving_x}", () => {
    expect suggested() == stays_whole("x", holds_a_file)
  })
}

test "a file that's put in a shared object can be closed through its variable" {
  start = "def g(): b.log = open(a, 'w')\ndef h(): b.log.close()\nx = b = A(); g()"
  expect not is_left_open("{start}; {each("b.log.close()", "h()")}")
  expect is_left_open("{start}; b = A(); {each("b.log.close()", "h()")}")
}

test "a shared list is left with no file if a function closes each one that it stores" {
  start = "def g():\n for b in r: b.log = open(a, 'w'); WORK\nr = [A()]; g(); x = r[0]"
  expect is_left_open(start.replace("WORK", "b.log.write(c)"))
  expect not is_left_open(start.replace("WORK", "b.log.close()"))
}

test "an object is still reached when a function leaves too many to tell apart" {
  others = List.filled_by(each(20, 40, 100), at => "j.p{at} = [(k,)]").join("; ")
  expect is_left_open(
    "def h(j, b, k): {others}; j.r = [(b,)]\ndef g(j):\n for b, in j.r: b.log = open(a, 'w')\n"
      + "x = A(); j = A(); h(j, x, A()); g(j)"
  )
}

test "objects of one class don't share the files that each keeps for itself" {
  own = "class A:\n def __init__(self, n): self.n = n; self.logs = []\n"
    + " def g(self): self.logs.append(open(a, 'w'))"

  expect not is_left_open("{own}\n{each("x = A(0); y = A(0)", "x = h(); y = A(x)")}; y.g()")
}
