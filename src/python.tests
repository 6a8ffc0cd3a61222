import ./lives
import ./splice { Edit }
import ./tests/written_files/common { is_left_open }

// The script with a number after each name that has several lives, unless it has to be kept.
fn numbered_bytes(source: [u8]) -> List<u8> {
  var edits = List<Edit>()
  for scope in Python.analyze(source, false).scopes {
    names = scope.names()
    for name, group in lives.find(scope.flow, names).group_by(life => copy names[life[0]]) {
      if scope.holds.has(name) { continue }
      for index, life in group {
        if group.size == 1 or life.any(site => scope.sites[site].place is :pinned(_)) { continue }
        for site in life {
          :movable(span) = scope.sites[site].place else continue
          edits.push(Edit { start: span.end, end: span.end, spelling: copy "{index + 1}".bytes })
        }
      }
    }
  }

  splice.apply(source, edits.sorted_by(change => change.start))
}

// Takes a script with its lives numbered, and expects the same numbers to be found without them.
// These scripts use no other digits but 0.
pub fn expect_lives(expected: Str) {
  source = expected.bytes.filter(byte => byte is not '1'..='9')
  expect numbered_bytes(source).utf8_lossy() == expected
}

test "statements in a row" {
  expect_lives("")
  expect_lives("x1 = 0; f(x1, x=x1.x); x2 = 'x'; f(x2)  # x")
  expect_lives("x1 = 0; x2 = x1 + 0; x2 += 0; f(x2)")
  expect_lives("a1, *b1 = f(); a2, b2 = b1, a1; a3 = c[a3] = a2")
  expect_lives("x1 = 0; del x1; x2: int = 0; x2.y += x2")
}

test "assignments that reach one read share a life" {
  expect_lives("x1 = 0\nif a: x2 = x1\nelif b: x2 = 0\nelse: x2 = 0\nf(x2)")
  expect_lives("x = 0\nif a: x = 0\nf(x)")
  expect_lives("if a:\n for x1 in r: 0\n f(x1)\nelse:\n for x2 in r: 0\n f(x2)")
}

test "loops" {
  expect_lives("x = 0\nwhile a: f(x); x = 0")
  expect_lives("x1 = 0\nfor x2 in x1: f(x2)\nfor x3 in r: f(x3)")
  expect_lives("x = 0\nfor x in r: 0\nf(x)")
  expect_lives("x1 = 0\nwhile True:\n x2 = 0\n if a: break\nf(x2)")
  expect_lives("x1 = 0\nwhile x1:\n x1 = 0\n if a: continue\n x2 = 0\n break")
  expect_lives("for i in r:\n x1 = 0\n if a: break\n x2 = 0\nelse: x1 = 0\nf(x1)")
}

test "each function has its own variables" {
  expect_lives("x = 0\ndef f(x):\n g(x)\n x2 = 0\n return x2\nf(x)")
  expect_lives("class A:\n x = 0; x = 0\n async def top(self): x1 = 0; x2 = x1")
  expect_lives("def f():\n x1 = 0\n if a: return x1\n if b: x2 = 0; raise x2\n return x1")
  expect_lives("x1 = 0\ndef f(x=x1): 0\nx2 = 0\ng = lambda x=x2: x")
}

test "imports, defs and classes keep their names" {
  expect_lives("import a.b, c as d\nf(a, d)\na2 = d2 = 0")
  expect_lives("def f(): 0\nf()\nclass f: 0\nf3 = f")
}

test "a named tuple is a class if it's assigned straight to the name that it's made with" {
  way = each(Import.all)
  (imports, some(maker)) =
    way.of("collections.namedtuple").cut('\n') else panic("an import has two lines")
  made = "{maker}({each("'P', a", "typename='P', field_names=a")})"
  assigned = each(
    "P = {made}; Q = 0",
    "Q = P = {made}",
    "P: type = {made}; Q = 0",
    "Q = f(P := {made})",
    "Q, P = 0, {made}",
    "if a: P = Q = {made}\nelse: P = Q = 0",
  )
  first = if way == :star { 2 } else { 1 }  // What an `import *` may assign takes up a number.
  rest = "f(P, Q{first}); P{first + 1} = Q{first + 1} = 0"
  expect_lives("{imports}\n{assigned.replace("Q", "Q{first}")}\n{rest}")
  expect_lives("{imports}\ndef g(): P = {made}; P2 = 0")
}

test "anything else that's made by namedtuple() can be renamed" {
  made = each(
    "namedtuple('Point', 'P')",
    "namedtuple(name, 'P')",
    "namedtuple('P', a)(0)",
    "[namedtuple('P', a)]",
    "other.namedtuple('P', a)",
    "namedtuple()",
  )
  expect_lives("P1 = {made}; P2 = 0")
}

test "names are found whatever the encoding and line endings" {
  expect_lives("\u{feff}x1 = 'é'; f('é', x1)\r\nx2 = 0\r\u{c}f(x2)")
  expect_lives("\u{b5}1 = 0; f(\u{3bc}1); \u{3bc}2 = 0")
  expect numbered_bytes(concat(["# coding: latin-1\nx = '", [0xb0], "'; x = x"]))
    == concat(["# coding: latin-1\nx1 = '", [0xb0], "'; x2 = x1"])
}

test "a name needn't be a letter" { expect_lives("℘1 = 0\ntry: f()\nexcept E as ℘2: 0") }

test "a script that Python would refuse is refused" {
  expect Python.analyze("x = 0\nprint x", false) fails NotPython { line: some(2), .. }
  expect Python.analyze("break", false) fails NotPython { line: some(1), .. }
  expect Python.analyze(concat(["\n\n# ", [0xb0]]), false) fails NotPython { line: some(3), .. }
  expect Python.analyze("# coding: nonsense", false) fails NotPython { .. }
  expect Python.analyze("# coding: hex", false) fails NotPython { .. }
  expect Python.analyze([0], false) fails NotPython { .. }
}

test "a handler sees every value that the block had" {
  expect_lives("x = 0\ntry:\n x = 0\n x = 0\nexcept E: f(x)")
  expect_lives("x1 = 0\ntry: x2 = f()\nexcept E: x2 = 0\nf(x2)")
  expect_lives("x1 = 0\ntry: f()\nexcept x1: f(x1)\nelse: x2 = 0")
  expect_lives("try:\n try: x = 0; x = 0\n except: x = 0\nexcept E: f(x)")
  expect_lives("try: f()\nexcept* E: x = 0; x = 0\nexcept* F: f(x)")
}

test "the name after `as` is deleted when its handler ends" {
  expect_lives("e1 = 0\ntry: f(e1)\nexcept (E # as e\n ) as \\\n e2: f(e2)\ne3 = 0")
  expect_lives("try: f()\nexcept E as e1: e2 = 0; f(e2)\nf(e1)")
}

test "`finally` runs on every way out" {
  expect_lives("x1 = 0\ntry: x2 = f(x1)\nfinally: g()\nf(x2)")
  expect_lives("def f():\n x = 0\n try: x = 0; return\n finally: g(x)")
  expect_lives("while True:\n try: x1 = 0; break\n finally: x2 = 0\nf(x2)")
  expect_lives("x1 = 0\nwhile x1:\n try: x2 = 0; continue\n finally: x1 = 0")
  expect_lives("while True:\n try: x = 0; x = 0\n finally: break\nf(x)")
}

test "a context manager may swallow an exception, unless it's a file" {
  expect_lives("x = 0\nwith suppress(E): x = f()\nf(x)")
  expect_lives("x1 = 0\nwith open(x1) as g: x2 = f(g)\nf(x2)")
  expect_lives("from m import open\nx = 0\nwith open(x): x = f()\nf(x)")
  expect_lives("x1 = 0\nwith f() as x2: 0\nf(x2)")
}

test "patterns assign their captures" {
  expect_lives(
    "x1 = 0\nmatch x1:\n case [*x2]: f(x2)\n case \{0: 0, **x3,}: f(x3)\n case A(x=0) as x4: x4"
  )
  expect_lives("x1 = 0\nmatch a:\n case [x2] | [0, (x2)]: 0")
  expect_lives("x = 0\nmatch a:\n case [x] if b: 0\n case _: f(x)")
  expect_lives("x1 = 0\nmatch a:\n case x1.y: x2 = 0\n case _: x2 = 0\nf(x2)")
}

test "an assignment inside an expression may be skipped" {
  expect_lives("x1 = 0; f(x2 := x1, x2)")
  expect_lives("x1 = 0; \{0: (x2 := 0), x2: 0}")
  expect_lives("x = 0; a and (x := 0); f(x)")
  expect_lives("x = 0; (x := 0) if a else 0; f(x)")
  expect_lives("x = 0; a < b < (x := 0); f(x)")
  expect_lives("x = 0; assert (x := 0); f(x)")
  expect_lives("x1 = 0; assert a, (x2 := 0); f(x1)")
  expect_lives("x1 = 0\nif a and (x2 := 0): f(x2)")
  expect_lives("x1 = 0\nif not (a or (x2 := 0)): f(x2)")
  expect_lives("x = 0\nif a or (x := 0): f(x)")
}

test "a comprehension reads on the spot, and its targets are its own" {
  expect_lives("x1 = 0; [x1 * k for k in r if x1]; x2 = 0; \{x2: x2 for k in r for j in x2}")
  expect_lives("x1 = 0; x2 = \{x for x in x1 if x}; f(x for x in x2)")
  expect_lives("x1 = 0; [[x for x in x1] + x1 for k in r]; x2 = 0")
  expect_lives("def f():\n x = 0; [x := k for k in r]; return x")
  expect_lives("x1 = 0; [x2 for k in r if (x2 := k)]")
  expect_lives("x = 0; [(x, x := k) for k in r]")
  expect_lives("[(x, x := j) for k in r if (x := k) for j in r]")
}

test "names are found inside f-strings" {
  expect_lives("x1 = 0; f'x \{x1} \{\{x}} \{x1!r:>\{x1}} \{x1.x} \{\"x\"}'; x2 = 0")
  expect_lives("f1 = r1 = n1 = 0; f'é\\n \{f1!r}\{r1}\{n1}'; f2 = r2 = n2 = 0")
  expect_lives(
    "x1 = 0; (f'\{x1}' 'x' # x\n  f\"\"\"\r\n x \{x1}\n\{f'\{x1}' +\n x1}\"\"\"); x2 = 0"
  )
  expect_lives("x1 = 0; f'\{[x for x in x1]}'; x2 = 0")
}

test "a life keeps its name if an f-string prints it, or hides where it is" {
  expect_lives("x = y = 0; f'\{x=} \{0 + y = :>0}'; x2 = y2 = 0")
  expect_lives("SPACE = 0; f'\{SPACE}\\N\{SPACE}'; SPACE2 = 0")
}

// Ways for something nested to get at the x outside it.
pub table Capture | text: Str {
  function        | "def g(): return x"
  deep            | "def g(): return lambda: [x for k in r]"
  lambda          | "g = lambda: x"
  generator       | "g = (x for k in r)"
  generator_sets  | "g = (x := k for k in r)"
  comprehension   | "g = [lambda: x for k in r]"
  class_body      | "class A: z = x"
  past_a_class    | "class A: x = 0; g = lambda self: x"
}

test "a variable that's captured stays whole" {
  capture = each(Capture.all).text
  expect_lives("x = y1 = 0; x = y2 = 0\n{capture}")
  expect_lives("def f():\n x = y1 = 0; x = y2 = 0\n {capture}")
}

test "a variable that's shared by `global` or `nonlocal`, or with a class, stays whole" {
  expect_lives("x = 0; x = 0\ndef f():\n global x\n x = 0; x = 0")
  expect_lives("def f():\n x = 0; x = 0\n def g():\n  nonlocal x\n  x = 0; x = 0")
  expect_lives("x = 0; x = 0\nclass A: x += 0")
}

test "a function that's called top is like any other" {
  expect_lives("def top():\n global x\n x = 0; g(); x = 0; g()\ndef g(): f(x)")
  expect_lives("def f():\n x = 0; x = 0\n def top():\n  nonlocal x\n  x = 0; x = 0")
  expect_lives("x1 = x2 = 0\ndef top(): x1 = x2 = 0")
}

test "a nested function's own variable isn't a capture" {
  expect_lives("def f():\n x1 = x2 = 0\n def g(x): return lambda: x\n [lambda: x for x in r]")
}

test "a life that may be a builtin keeps its name" {
  expect_lives("sum2 = sum(a); f(sum2)")
  expect_lives("if a: max = 0\nf(max); max2 = 0")
  expect_lives("max = 0; del max; max(a)")
  expect_lives("try: f()\nexcept E as id: 0\nid(a)")
}

test "any variable may be a builtin until it's assigned, if the script can add builtins" {
  access = each(
    "import builtins",
    "import os, builtins as b",
    "def g():\n import builtins",
    "__builtins__.x = 0",
    "def g(): __builtins__['x'] = 0",
  )

  // The builtin takes up a number even if nothing reads it, at the start and after each deletion.
  lives = each(
    "f(x); x2 = 0; f(x2); x3 = 0",
    "x2 = 0; f(x2); x3 = 0",
    "if a: x = 0\nf(x); x2 = 0",
    "x += 0; x2 = 0",
    "x2 = 0; x = 0; del x; f(x); x4 = 0",
    "x2 = 0; del x2; x4 = 0",
    "try: f()\nexcept E as x: 0\nf(x); x2 = 0",
    "try: f()\nexcept E as x2: f(x2)\nx4 = 0",
    "def h(): f(x1); x1 = 0; x2 = 0",
  )
  expect_lives("{access}\n{lives}")
}

test "importing from builtins adds none" {
  expect_lives("from builtins import {each("range", "range as builtins")}\nf(x1); x1 = 0; x2 = 0")
}

test "a life that may come from `import *` keeps its name" {
  expect_lives("from math import *\nf(e); e2 = 0; f(e2)")
  expect_lives("e = 0\nfrom math import *\nf(e); e2 = 0")
}

test "the names in use are those that a new name would hide" {
  scopes =
    Python.analyze("a = 0\ndef f(b):\n c = [d for d in a]\n def g(e): return c + h", false).scopes
  expect scopes[0].used_names == Set.of(["a", "f", "h"])
  expect scopes[1].used_names.has_all(Set.of(["a", "b", "c", "d", "g", "h"]))
  expect not scopes[1].used_names.has("e")
}

// Why x stays whole at the top level, if it does, when the script goes on like this.
pub fn hold_on_x(rest: Str) -> Hold? {
  Python.analyze("x = 0\n{rest}", false).scopes[0].holds.get("x")
}

// Ways to import something from a module, and to name it afterwards.
pub table Import | text: Str {
  plain          | "import MODULE\nBEFOREMODULE.NAME"
  module_as      | "import MODULE as m\nBEFOREm.NAME"
  name           | "from MODULE import NAME\nBEFORENAME"
  name_as        | "from MODULE import NAME as n\nBEFOREn"
  star           | "from MODULE import *\nBEFORENAME"
}

// Imports a name such as sys.modules, and ends with its use, which comes after `before`.
pub fn Import.of(self, dotted: Str, before: Str = "") -> Text {
  (module, some(name)) = dotted.cut('.') else panic("the name has a module")
  @text.replace("MODULE", module).replace("NAME", name).replace("BEFORE", before)
}

test "a name is spelled in the script's encoding, if a variable can have it" {
  expect Python.spell("höhe", "utf-8") == "höhe".bytes
  expect Python.spell("höhe", "latin-1") == concat(["h", [0xf6], "he"])
  expect Python.spell("σ", "latin-1") fails :not_encodable
  expect Python.spell(each("", "2x", "a b", "a.b", "a\n"), "utf-8") fails :malformed
  expect Python.spell(each("lambda", "None"), "utf-8") fails :keyword
  expect Python.spell(each("max", "exit"), "utf-8") fails :builtin
  expect Python.spell(each("_", "__all__", "__x", "_A__x"), "utf-8") fails :special
  expect Python.spell("ｉｆ", "utf-8") fails :not_normal
}

test "a script may nest as deeply as Python allows, and no deeper" {
  expect_lives("x1 = 0; f(x1{" + x1".repeat(2900)}); x2 = 0")
  expect_lives("x1 = 0\nif a: 0\n{"elif x1: 0\n".repeat(900)}x2 = 0")
  expect not is_left_open("f = open(a, 'w'); x = f{" + f".repeat(2900)}")
  expect Python.analyze("x{"+x".repeat(200_000)}", false) fails NotPython { .. }
  expect Python.analyze("{"-".repeat(100_000)}x", false) fails NotPython { .. }
}

// Why the last scope that has a whole variable of this name can't rename it, if it can't.
pub fn whole_hold(script: Str, name: Str = "x") -> Hold? {
  scopes = Python.analyze(script, true).scopes
  scope = scopes.last_where(scope => scope.wholes.has(name)) else panic("no scope has that whole")
  scope.whole_holds.get(name)
}

test "of several reasons to hold a variable, the first of these is given" {
  ranked = [
    ("g().f_locals", Hold.looked_up),
    ("lambda: x", Hold.captured),
    ("locals()", Hold.looked_up),
    ("x = open(a, 'w'); x = 0", Hold.open_file),
    ("__all__ = ['x']", Hold.exported),
    ("a.query('@x')", Hold.quoted),
    ("y: x", Hold.annotated),
    ("x: int = 0; __annotations__", Hold.recorded),
  ]
  first = each(0..ranked.size)
  expect hold_on_x(ranked[first..].map(reason => reason.0).join("\n")) == ranked[first].1
}

test "a special name ranks below an annotation and super(), and above __annotations__" {
  (script, hold) = each(
    ("def f(_): super(); y: _", Hold.annotated),
    ("def f(_): super()", Hold.receiver),
    ("_: int = 0; __annotations__", Hold.special),
  )
  expect Python.analyze(script, false).scopes.last()?.holds.get("_") == hold
}

test "a whole variable gets its own scope's reason, then nested code's, and then a class's" {
  nested = "class A: x = 0\ndef g(): x; locals()"
  expect whole_hold("x = 0; y: x\n{nested}") == :annotated
  expect whole_hold("x = 0\n{nested}") == :looked_up
}
