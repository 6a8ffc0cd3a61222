import ./lives
import ./splice { Edit }
import ./tests/written_files/common { is_left_open }

// The script with a number after each name that has several lives, unless it has to be kept.
fn numbered_bytes(source: [u8]) -> List<u8> {
  var edits = List<Edit>()
  for scope in Python.analyze(source, false).scopes {
    names = scope.names()
    for name, group in lives.find(scope.flow, names).group_by(life => copy names[life[0]]) {
      if scope.holds.has(name) { continue }
      for index, life in group {
        if group.size == 1 or life.any(site => scope.sites[site].place is :pinned(_)) { continue }
        for site in life {
          :movable(span) = scope.sites[site].place else continue
          edits.push(Edit { start: span.end, end: span.end, spelling: copy "{index + 1}".bytes })
        }
      }
    }
  }

  splice.apply(source, edits.sorted_by(change => change.start))
}

// Takes a script with its lives numbered, and expects the same numbers to be found without them.
// These scripts use no other digits but 0.
pub fn expect_lives(expected: Str) {
  source = expected.bytes.filter(byte => byte is not '1'..='9')
  expect numbered_bytes(source).utf8_lossy() == expected
}

test "statements in a row" {
  expect_lives("")
  expect_lives("x1 = 0; f(x1, x=x1.x); x2 = 'x'; f(x2)  # x")
  expect_lives("x1 = 0; x2 = x1 + 0; x2 += 0; f(x2)")
  expect_lives("a1, *b1 = f(); a2, b2 = b1, a1; a3 = c[a3] = a2")
  expect_lives("x1 = 0; del x1; x2: int = 0; x2.y += x2")
}

test "assignments that reach one read share a life" {
  expect_lives("x1 = 0\nif a: x2 = x1\nelif b: x2 = 0\nelse: x2 = 0\nf(x2)")
  expect_lives("x = 0\nif a: x = 0\nf(x)")
  expect_lives("if a:\n for x1 in r: 0\n f(x1)\nelse:\n for x2 in r: 0\n f(x2)")
}

test "loops" {
  expect_lives("x = 0\nwhile a: f(x); x = 0")
  expect_lives("x1 = 0\nfor x2 in x1: f(x2)\nfor x3 in r: f(x3)")
  expect_lives("x = 0\nfor x in r: 0\nf(x)")
  expect_lives("x1 = 0\nwhile True:\n x2 = 0\n if a: break\nf(x2)")
  expect_lives("x1 = 0\nwhile x1:\n x1 = 0\n if a: continue\n x2 = 0\n break")
  expect_lives("for i in r:\n x1 = 0\n if a: break\n x2 = 0\nelse: x1 = 0\nf(x1)")
}

test "each function has its own variables" {
  expect_lives("x = 0\ndef f(x):\n g(x)\n x2 = 0\n return x2\nf(x)")
  expect_lives("class A:\n x = 0; x = 0\n async def top(self): x1 = 0; x2 = x1")
  expect_lives("def f():\n x1 = 0\n if a: return x1\n if b: x2 = 0; raise x2\n return x1")
  expect_lives("x1 = 0\ndef f(x=x1): 0\nx2 = 0\ng = lambda x=x2: x")
}

test "imports, defs and classes keep their names" {
  expect_lives("import a.b, c as d\nf(a, d)\na2 = d2 = 0")
  expect_lives("def f(): 0\nf()\nclass f: 0\nf3 = f")
}

test "a named tuple is a class if it's assigned straight to the name that it's made with" {
  way = each(Import.all)
  (imports, some(maker)) =
    way.of("collections.namedtuple").cut('\n') else panic("an import has two lines")
  made = "{maker}({each("'P', a", "typename='P', field_names=a")})"
  assigned = each(
    "P = {made}; Q = 0",
    "Q = P = {made}",
    "P: type = {made}; Q = 0",
    "Q = f(P := {made})",
    "Q, P = 0, {made}",
    "if a: P = Q = {made}\nelse: P = Q = 0",
  )
  first = if way == :star { 2 } else { 1 }  // What an `import *` may assign takes up a number.
  rest = "f(P, Q{first}); P{first + 1} = Q{first + 1} = 0"
  expect_lives("{imports}\n{assigned.replace("Q", "Q{first}")}\n{rest}")
  expect_lives("{imports}\ndef g(): P = {made}; P2 = 0")
}

test "anything else that's made by namedtuple() can be renamed" {
  made = each(
    "namedtuple('Point', 'P')",
    "namedtuple(name, 'P')",
    "namedtuple('P', a)(0)",
    "[namedtuple('P', a)]",
    "other.namedtuple('P', a)",
    "namedtuple()",
  )
  expect_lives("P1 = {made}; P2 = 0")
}

test "names are found whatever the encoding and line endings" {
  expect_lives("\u{feff}x1 = 'é'; f('é', x1)\r\nx2 = 0\r\u{c}f(x2)")
  expect_lives("\u{b5}1 = 0; f(\u{3bc}1); \u{3bc}2 = 0")
  expect numbered_bytes(concat(["# coding: latin-1\nx = '", [0xb0], "'; x = x"]))
    == concat(["# coding: latin-1\nx1 = '", [0xb0], "'; x2 = x1"])
}

test "a name needn't be a letter" { expect_lives("℘1 = 0\ntry: f()\nexcept E as ℘2: 0") }

test "a script that Python would refuse is refused" {
  expect Python.analyze("x = 0\nprint x", false) fails NotPython { line: some(2), .. }
  expect Python.analyze("break", false) fails NotPython { line: some(1), .. }
  expect Python.analyze(concat(["\n\n# ", [0xb0]]), false) fails NotPython { line: some(3), .. }
  expect Python.analyze("# coding: nonsense", false) fails NotPython { .. }
  expect Python.analyze("# coding: hex", false) fails NotPython { .. }
  expect Python.analyze([0], false) fails NotPython { .. }
}

test "a handler sees every value that the block had" {
  expect_lives("x = 0\ntry:\n x = 0\n x = 0\nexcept E: f(x)")
  expect_lives("x1 = 0\ntry: x2 = f()\nexcept E: x2 = 0\nf(x2)")
  expect_lives("x1 = 0\ntry: f()\nexcept x1: f(x1)\nelse: x2 = 0")
  expect_lives("try:\n try: x = 0; x = 0\n except: x = 0\nexcept E: f(x)")
  expect_lives("try: f()\nexcept* E: x = 0; x = 0\nexcept* F: f(x)")
}

test "the name after `as` is deleted when its handler ends" {
  expect_lives("e1 = 0\ntry: f(e1)\nexcept (E # as e\n ) as \\\n e2: f(e2)\ne3 = 0")
  expect_lives("try: f()\nexcept E as e1: e2 = 0; f(e2)\nf(e1)")
}

test "`finally` runs on every way out" {
  expect_lives("x1 = 0\ntry: x2 = f(x1)\nfinally: g()\nf(x2)")
  expect_lives("def f():\n x = 0\n try: x = 0; return\n finally: g(x)")
  expect_lives("while True:\n try: x1 = 0; break\n finally: x2 = 0\nf(x2)")
  expect_lives("x1 = 0\nwhile x1:\n try: x2 = 0; continue\n finally: x1 = 0")
  expect_lives("while True:\n try: x = 0; x = 0\n finally: break\nf(x)")
}

test "a context manager may swallow an exception, unless it's a file" {
  expect_lives("x = 0\nwith suppress(E): x = f()\nf(x)")
  expect_lives("x1 = 0\nwith open(x1) as g: x2 = f(g)\nf(x2)")
  expect_lives("from m import open\nx = 0\nwith open(x): x = f()\nf(x)")
  expect_lives("x1 = 0\nwith f() as x2: 0\nf(x2)")
}

test "patterns assign their captures" {
  expect_lives(
    "x1 = 0\nmatch x1:\n case [*x2]: f(x2)\n case \{0: 0, **x3,}: f(x3)\n case A(x=0) as x4: x4"
  )
  expect_lives("x1 = 0\nmatch a:\n case [x2] | [0, (x2)]: 0")
  expect_lives("x = 0\nmatch a:\n case [x] if b: 0\n case _: f(x)")
  expect_lives("x1 = 0\nmatch a:\n case x1.y: x2 = 0\n case _: x2 = 0\nf(x2)")
}

test "an assignment inside an expression may be skipped" {
  expect_lives("x1 = 0; f(x2 := x1, x2)")
  expect_lives("x1 = 0; \{0: (x2 := 0), x2: 0}")
  expect_lives("x = 0; a and (x := 0); f(x)")
  expect_lives("x = 0; (x := 0) if a else 0; f(x)")
  expect_lives("x = 0; a < b < (x := 0); f(x)")
  expect_lives("x = 0; assert (x := 0); f(x)")
  expect_lives("x1 = 0; assert a, (x2 := 0); f(x1)")
  expect_lives("x1 = 0\nif a and (x2 := 0): f(x2)")
  expect_lives("x1 = 0\nif not (a or (x2 := 0)): f(x2)")
  expect_lives("x = 0\nif a or (x := 0): f(x)")
}

test "a comprehension reads on the spot, and its targets are its own" {
  expect_lives("x1 = 0; [x1 * k for k in r if x1]; x2 = 0; \{x2: x2 for k in r for j in x2}")
  expect_lives("x1 = 0; x2 = \{x for x in x1 if x}; f(x for x in x2)")
  expect_lives("x1 = 0; [[x for x in x1] + x1 for k in r]; x2 = 0")
  expect_lives("def f():\n x = 0; [x := k for k in r]; return x")
  expect_lives("x1 = 0; [x2 for k in r if (x2 := k)]")
  expect_lives("x = 0; [(x, x := k) for k in r]")
  expect_lives("[(x, x := j) for k in r if (x := k) for j in r]")
}

test "names are found inside f-strings" {
  expect_lives("x1 = 0; f'x \{x1} \{\{x}} \{x1!r:>\{x1}} \{x1.x} \{\"x\"}'; x2 = 0")
  expect_lives("f1 = r1 = n1 = 0; f'é\\n \{f1!r}\{r1}\{n1}'; f2 = r2 = n2 = 0")
  expect_lives(
    "x1 = 0; (f'\{x1}' 'x' # x\n  f\"\"\"\r\n x \{x1}\n\{f'\{x1}' +\n x1}\"\"\"); x2 = 0"
  )
  expect_lives("x1 = 0; f'\{[x for x in x1]}'; x2 = 0")
}

test "a life keeps its name if an f-string prints it, or hides where it is" {
  expect_lives("x = y = 0; f'\{x=} \{0 + y = :>0}'; x2 = y2 = 0")
  expect_lives("SPACE = 0; f'\{SPACE}\\N\{SPACE}'; SPACE2 = 0")
}

// Ways for something nested to get at the x outside it.
table Capture    | text: Str {
  function       | "def g(): return x"
  deep           | "def g(): return lambda: [x for k in r]"
  lambda         | "g = lambda: x"
  generator      | "g = (x for k in r)"
  generator_sets | "g = (x := k for k in r)"
  comprehension  | "g = [lambda: x for k in r]"
  class_body     | "class A: z = x"
  past_a_class   | "class A: x = 0; g = lambda self: x"
}

test "a variable that's captured stays whole" {
  capture = each(Capture.all).text
  expect_lives("x = y1 = 0; x = y2 = 0\n{capture}")
  expect_lives("def f():\n x = y1 = 0; x = y2 = 0\n {capture}")
}

test "a variable that's shared by `global` or `nonlocal`, or with a class, stays whole" {
  expect_lives("x = 0; x = 0\ndef f():\n global x\n x = 0; x = 0")
  expect_lives("def f():\n x = 0; x = 0\n def g():\n  nonlocal x\n  x = 0; x = 0")
  expect_lives("x = 0; x = 0\nclass A: x += 0")
}

test "a function that's called top is like any other" {
  expect_lives("def top():\n global x\n x = 0; g(); x = 0; g()\ndef g(): f(x)")
  expect_lives("def f():\n x = 0; x = 0\n def top():\n  nonlocal x\n  x = 0; x = 0")
  expect_lives("x1 = x2 = 0\ndef top(): x1 = x2 = 0")
}

test "a nested function's own variable isn't a capture" {
  expect_lives("def f():\n x1 = x2 = 0\n def g(x): return lambda: x\n [lambda: x for x in r]")
}

test "a life that may be a builtin keeps its name" {
  expect_lives("sum2 = sum(a); f(sum2)")
  expect_lives("if a: max = 0\nf(max); max2 = 0")
  expect_lives("max = 0; del max; max(a)")
  expect_lives("try: f()\nexcept E as id: 0\nid(a)")
}

test "any variable may be a builtin until it's assigned, if the script can add builtins" {
  access = each(
    "import builtins",
    "import os, builtins as b",
    "def g():\n import builtins",
    "__builtins__.x = 0",
    "def g(): __builtins__['x'] = 0",
  )

  // The builtin takes up a number even if nothing reads it, at the start and after each deletion.
  lives = each(
    "f(x); x2 = 0; f(x2); x3 = 0",
    "x2 = 0; f(x2); x3 = 0",
    "if a: x = 0\nf(x); x2 = 0",
    "x += 0; x2 = 0",
    "x2 = 0; x = 0; del x; f(x); x4 = 0",
    "x2 = 0; del x2; x4 = 0",
    "try: f()\nexcept E as x: 0\nf(x); x2 = 0",
    "try: f()\nexcept E as x2: f(x2)\nx4 = 0",
    "def h(): f(x1); x1 = 0; x2 = 0",
  )
  expect_lives("{access}\n{lives}")
}

test "importing from builtins adds none" {
  expect_lives("from builtins import {each("range", "range as builtins")}\nf(x1); x1 = 0; x2 = 0")
}

test "a life that may come from `import *` keeps its name" {
  expect_lives("from math import *\nf(e); e2 = 0; f(e2)")
  expect_lives("e = 0\nfrom math import *\nf(e); e2 = 0")
}

test "the names in use are those that a new name would hide" {
  scopes =
    Python.analyze("a = 0\ndef f(b):\n c = [d for d in a]\n def g(e): return c + h", false).scopes
  expect scopes[0].used_names == Set.of(["a", "f", "h"])
  expect scopes[1].used_names.has_all(Set.of(["a", "b", "c", "d", "g", "h"]))
  expect not scopes[1].used_names.has("e")
}

// Why x stays whole at the top level, if it does, when the script goes on like this.
pub fn hold_on_x(rest: Str) -> Hold? {
  Python.analyze("x = 0\n{rest}", false).scopes[0].holds.get("x")
}

// Ways to import something from a module, and to name it afterwards.
pub table Import | text: Str {
  plain          | "import MODULE\nBEFOREMODULE.NAME"
  module_as      | "import MODULE as m\nBEFOREm.NAME"
  name           | "from MODULE import NAME\nBEFORENAME"
  name_as        | "from MODULE import NAME as n\nBEFOREn"
  star           | "from MODULE import *\nBEFORENAME"
}

// Imports a name such as sys.modules, and ends with its use, which comes after `before`.
pub fn Import.of(self, dotted: Str, before: Str = "") -> Text {
  (module, some(name)) = dotted.cut('.') else panic("the name has a module")
  @text.replace("MODULE", module).replace("NAME", name).replace("BEFORE", before)
}

test "a name is spelled in the script's encoding, if a variable can have it" {
  expect Python.spell("höhe", "utf-8") == "höhe".bytes
  expect Python.spell("höhe", "latin-1") == concat(["h", [0xf6], "he"])
  expect Python.spell("σ", "latin-1") fails :not_encodable
  expect Python.spell(each("", "2x", "a b", "a.b", "a\n"), "utf-8") fails :malformed
  expect Python.spell(each("lambda", "None"), "utf-8") fails :keyword
  expect Python.spell(each("max", "exit"), "utf-8") fails :builtin
  expect Python.spell(each("_", "__all__", "__x", "_A__x"), "utf-8") fails :special
  expect Python.spell("ｉｆ", "utf-8") fails :not_normal
}

test "a script may nest as deeply as Python allows, and no deeper" {
  expect_lives("x1 = 0; f(x1{" + x1".repeat(2900)}); x2 = 0")
  expect_lives("x1 = 0\nif a: 0\n{"elif x1: 0\n".repeat(900)}x2 = 0")
  expect not is_left_open("f = open(a, 'w'); x = f{" + f".repeat(2900)}")
  expect Python.analyze("x{"+x".repeat(200_000)}", false) fails NotPython { .. }
  expect Python.analyze("{"-".repeat(100_000)}x", false) fails NotPython { .. }
}

// Takes a script with X for each place that means the x of the last scope that has a whole one, and
// expects just those places to be found when they're all spelled x.
fn expect_whole(expected: Str) {
  source = expected.replace("X", "x")
  scope = Python.analyze(source, true).scopes.last_where(scope => scope.wholes.has("x"))
    else panic("no scope has a whole x")

  var edits = List<Edit>()
  for site in scope.sites {
    if site.name == "x" and site.place is :movable(span) {
      edits.push(Edit { start: span.start, end: span.end, spelling: copy "X".bytes })
    }
  }

  expect splice.apply(source, edits.sorted_by(change => change.start)).utf8_lossy() == expected
}

// The same, for code that follows an assignment at the top level, and then one in a function.
fn expect_nested(code: Str) {
  expect_whole("X = 0\n{code.replace("SHARED", "global")}")
  expect_whole(
    "x = 0\ndef f():\n X = 0\n {code.replace("SHARED", "nonlocal").replace("\n", "\n ")}"
  )
}

test "a whole variable is found in nested code" {
  expect_nested(
    each(
      "@d(X)\nasync def g(p=X): return X, lambda: [X for k in X if X]",
      "(X for k in X for j in X if (X := j))",
      "class A(X, k=X):\n z = X\n def m(self): f'x \{X!r:>\{X}}'",
      "def g():\n SHARED X, \\\n  X; X += 0; del X",
      "def g():\n try: 0\n finally:\n  SHARED X\n  h = lambda: X",
      "def g():\n SHARED X\n try: 'é'; [X := k for k in r]\n except E as X: lambda: X",
      "def g():\n SHARED X\n match a:\n  case [X] | \{**X}: 0",
      "class A:\n SHARED X\n X = 0",
      "def g():\n def h(p: X) -> X: k: X",
    )
  )
}

test "what's only spelled like a whole variable is left out" {
  expect_nested(
    each(
      "def g(x=X): return x, lambda: x",
      "def g(): import x; x",
      "def g(): x: int; x",
      "lambda *x: x; lambda: (x := 0, x); lambda: ([x := k for k in r], x)",
      "lambda: [lambda: x for x in X]; (x for k in X for x in k); \{x: x for x in X}",
      "def g(): h(a.x, 'x', x=X)  # x",
      "class A:\n x = x\n y = [X for k in x]\n def m(self): X",
    )
  )
}

test "`global` passes over a function's variable, except from a class to its methods" {
  expect_whole("X = 0\ndef f(x):\n def g():\n  global X\n  return lambda: X")
  expect_whole("def f():\n X = 0\n class A:\n  global x\n  y = x\n  def m(self): X")
  expect_whole("X = 0\ndef f(x):\n class A: x: int; y = X")
  expect_whole("global X\nX = 0")
  expect_whole("def f():\n global µ·x, X\n X = 0\ndef g(): X")
}

test "a variable that includes a parameter, an import, a def or a class is no whole" {
  use = each(
    "import x.y",
    "from m import y as x",
    "def x(): 0",
    "class x: 0",
    "x = namedtuple('x')",
  )
  script = each(
    "x = 0\n{use}",
    "x = 0\ndef f():\n global x\n {use}",
    "def f(x): x = 0",
    "f(x); lambda: (x := 0); [x for x in r]\nclass A: x = 0",
  )
  expect Python.analyze(script, true).scopes.all(scope => not scope.wholes.has("x"))
}

test "a nested site has the scopes around it, and the names that they use" {
  source = "x = 0\ndef f(a):\n class A: b = lambda c: [(x for d in r) for e in r]\n lambda z: z"
  scopes = Python.analyze(source, true).scopes
  nesting = scopes[0].sites.last()?.nesting else panic("the last site is nested")
  expect nesting.is_read and not nesting.is_assigned
  expect nesting.scopes.map(at => copy scopes[at].title)
    == ["the generator expression on line 3", "the lambda on line 3", "class A", "f()"]
  expect nesting.scopes[..3].map(at => scopes[at].used_names.keys().sorted().join(" "))
    == ["d x", "c e r", "b"]
}

// Why the last scope that has a whole variable of this name can't rename it, if it can't.
pub fn whole_hold(script: Str, name: Str = "x") -> Hold? {
  scopes = Python.analyze(script, true).scopes
  scope = scopes.last_where(scope => scope.wholes.has(name)) else panic("no scope has that whole")
  scope.whole_holds.get(name)
}

fn at_top_or_in_a_function(code: Str) -> Text {
  each("x = 0\n{code}", "def f():\n x = 0\n {code.replace("\n", "\n ")}")
}

test "being captured or holding a file doesn't keep a whole variable's name" {
  code = each(Capture.function.text, Capture.class_body.text, "x = open(a, 'w'); x = 0")
  expect whole_hold(at_top_or_in_a_function(code)) is none
}

test "the other holds keep a whole variable's name, even where it's captured or holds a file" {
  (code, hold) = each(
    ("locals()", Hold.looked_up),
    ("def h(): g().f_locals", Hold.looked_up),
    ("a.query('@x')", Hold.quoted),
    ("y: x", Hold.annotated),
    ("x: int", Hold.annotated),
  )
  expect whole_hold(at_top_or_in_a_function("x = open(a, 'w'); x = 0; lambda: x\n{code}")) == hold
  expect whole_hold("x = 0; __all__ = ['x']; lambda: x") == :exported
  expect whole_hold("def f():\n global x\n x = 0\ndef g(): globals()") == :looked_up
  expect whole_hold("class A:\n def f(self): __x = 0; lambda: __x", "__x") == :special
}

test "a hold counts in nested code that uses the variable, or encloses a use" {
  (code, hold) =
    each(("locals()", Hold.looked_up), ("a.query('@x')", Hold.quoted), ("y: 'x'", Hold.annotated))
  use = each("x", "lambda: x", "def h(): x")
  expect whole_hold(at_top_or_in_a_function("def g():\n {code}\n {use}")) == hold
  expect whole_hold("def f():\n x = 0; lambda: x\n def g(): {code}") is none
}

test "a top-level variable keeps its name if a class body assigns it" {
  body = each("x = x", "def x(): 0", "import x", "for x in r: 0", "del x")
  class = each("class A:\n {body}", "def g(x):\n class A:\n  {body}")
  expect whole_hold("x = 0\n{class}") == :in_a_class
  expect whole_hold("def f():\n x = 0\n class A:\n  {body}") is none
  expect whole_hold("x = 0\nclass A:\n y = [x for x in x]\n def m(self): self.x = 0") is none
}

// The pin on the nested sites of the top level's variable, where V stands for its name.
fn nested_pin(script: Str, name: Str) -> Pin? {
  sites = Python.analyze(script.replace("V", name), true).scopes[0].sites
  sites
    .filter(site => site.name == name and site.nesting is not none)
    .filter_map(site => site.pin())
    .first()
}

test "a nested read counts as made anywhere from its definition onward" {
  (start, name, pin) = each(
    ("", "max", Pin.builtin),
    ("import builtins", "x", Pin.builtin),
    ("from m import *", "x", Pin.starred),
  )
  reader = each("def g(): V", "lambda: V", "(V for k in r)", "class A: m = lambda self: V")
  expect nested_pin("{start}\n{reader}\nV = 0", name) == pin
  expect nested_pin("{start}\nif a: V = 0\n{reader}", name) == pin
  expect nested_pin("{start}\ndef h():\n global V\n V = 0\nh()\n{reader}", name) == pin
  expect nested_pin("{start}\nV = 0\n{reader}\nV = 0", name) is none
  expect nested_pin("{start}\ndef h():\n global V\n V = 0", name) is none
}

test "a nested read may find what comes after its definition" {
  later = each(
    "V = 0; g(lambda: V)\nfrom m import *\nV = 0",
    "while a:\n from m import *\n V = 0; g(lambda: V)",
    "V = 0\ntry: g(lambda: V); raise E\nexcept E: from m import *",
  )
  expect nested_pin(later, "x") == :starred
  expect nested_pin("import builtins\nV = 0; g(lambda: V); del V", "x") == :builtin
  expect nested_pin("V = 0; g(lambda: V); del V", "x") is none
}

test "a nested deletion may uncover a builtin" {
  script = "V = 0\ndef g():\n global V\n {each("del V", "try: 0\n except E as V: 0")}"
  expect nested_pin(script, "max") == :builtin
  expect nested_pin("import builtins\n{script}", "x") == :builtin
  expect nested_pin("from m import *\n{script}", "x") is none
}

test "a nested site is pinned if an f-string prints it" {
  expect nested_pin("V = 0; lambda: f'\{V=}'", "x") == :printed
}

test "whole variables are found in a script that nests as deeply as Python allows" {
  sum = " + V".repeat(2900)
  expect nested_pin("lambda: V{sum}\nV = 0{sum}", "max") == :builtin
}

test "of several reasons to hold a variable, the first of these is given" {
  ranked = [
    ("g().f_locals", Hold.looked_up),
    ("lambda: x", Hold.captured),
    ("locals()", Hold.looked_up),
    ("x = open(a, 'w'); x = 0", Hold.open_file),
    ("__all__ = ['x']", Hold.exported),
    ("a.query('@x')", Hold.quoted),
    ("y: x", Hold.annotated),
    ("x: int = 0; __annotations__", Hold.recorded),
  ]
  first = each(0..ranked.size)
  expect hold_on_x(ranked[first..].map(reason => reason.0).join("\n")) == ranked[first].1
}

test "a special name ranks below an annotation and super(), and above __annotations__" {
  (script, hold) = each(
    ("def f(_): super(); y: _", Hold.annotated),
    ("def f(_): super()", Hold.receiver),
    ("_: int = 0; __annotations__", Hold.special),
  )
  expect Python.analyze(script, false).scopes.last()?.holds.get("_") == hold
}

test "a whole variable gets its own scope's reason, then nested code's, and then a class's" {
  nested = "class A: x = 0\ndef g(): x; locals()"
  expect whole_hold("x = 0; y: x\n{nested}") == :annotated
  expect whole_hold("x = 0\n{nested}") == :looked_up
}
