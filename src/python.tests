import ./lives
import ./splice { Edit }
import ./tests/written_files/common { is_left_open }

// The script with a number after each name that has several lives, unless it has to be kept.
fn numbered_bytes(source: [u8]) -> List<u8> {
  var edits = List<Edit>()
  for scope in Python.analyze(source, false).scopes {
    names = scope.names()
    for name, group in lives.find(scope.flow, names).group_by(life => copy names[life[0]]) {
      if scope.holds.has(name) { continue }
      for index, life in group {
        if group.size == 1 or life.any(site => scope.sites[site].place is :pinned(_)) { continue }
        for site in life {
          :movable(span) = scope.sites[site].place else continue
          edits.push(Edit { start: span.end, end: span.end, spelling: copy "{index + 1}".bytes })
        }
      }
    }
  }

  splice.apply(source, edits.sorted_by(change => change.start))
}

// Takes a script with its lives numbered, and expects the same numbers to be found without them.
// These scripts use no other digits but 0.
pub fn expect_lives(expected: Str) {
  source = expected.bytes.filter(byte => byte is not '1'..='9')
  expect numbered_bytes(source).utf8_lossy() == expected
}

test "statements in a row" {
  expect_lives("")
  expect_lives("x1 = 0; f(x1, x=x1.x); x2 = 'x'; f(x2)  # x")
  expect_lives("x1 = 0; x2 = x1 + 0; x2 += 0; f(x2)")
  expect_lives("a1, *b1 = f(); a2, b2 = b1, a1; a3 = c[a3] = a2")
  expect_lives("x1 = 0; del x1; x2: int = 0; x2.y += x2")
}

test "assignments that reach one read share a life" {
  expect_lives("x1 = 0\nif a: x2 = x1\nelif b: x2 = 0\nelse: x2 = 0\nf(x2)")
  expect_lives("x = 0\nif a: x = 0\nf(x)")
  expect_lives("if a:\n for x1 in r: 0\n f(x1)\nelse:\n for x2 in r: 0\n f(x2)")
}

test "loops" {
  expect_lives("x = 0\nwhile a: f(x); x = 0")
  expect_lives("x1 = 0\nfor x2 in x1: f(x2)\nfor x3 in r: f(x3)")
  expect_lives("x = 0\nfor x in r: 0\nf(x)")
  expect_lives("x1 = 0\nwhile True:\n x2 = 0\n if a: break\nf(x2)")
  expect_lives("x1 = 0\nwhile x1:\n x1 = 0\n if a: continue\n x2 = 0\n break")
  expect_lives("for i in r:\n x1 = 0\n if a: break\n x2 = 0\nelse: x1 = 0\nf(x1)")
}

test "each function has its own variables" {
  expect_lives("x = 0\ndef f(x):\n g(x)\n x2 = 0\n return x2\nf(x)")
  expect_lives("class A:\n x = 0; x = 0\n async def top(self): x1 = 0; x2 = x1")
  expect_lives("def f():\n x1 = 0\n if a: return x1\n if b: x2 = 0; raise x2\n return x1")
  expect_lives("x1 = 0\ndef f(x=x1): 0\nx2 = 0\ng = lambda x=x2: x")
}

test "imports, defs and classes keep their names" {
  expect_lives("import a.b, c as d\nf(a, d)\na2 = d2 = 0")
  expect_lives("def f(): 0\nf()\nclass f: 0\nf3 = f")
}

test "a named tuple is a class if it's assigned straight to the name that it's made with" {
  way = each(Import.all)
  (imports, some(maker)) =
    way.of("collections.namedtuple").cut('\n') else panic("an import has two lines")
  made = "{maker}({each("'P', a", "typename='P', field_names=a")})"
  assigned = each(
    "P = {made}; Q = 0",
    "Q = P = {made}",
    "P: type = {made}; Q = 0",
    "Q = f(P := {made})",
    "Q, P = 0, {made}",
    "if a: P = Q = {made}\nelse: P = Q = 0",
  )
  first = if way == :star { 2 } else { 1 }  // What an `import *` may assign takes up a number.
  rest = "f(P, Q{first}); P{first + 1} = Q{first + 1} = 0"
  expect_lives("{imports}\n{assigned.replace("Q", "Q{first}")}\n{rest}")
  expect_lives("{imports}\ndef g(): P = {made}; P2 = 0")
}

test "anything else that's made by namedtuple() can be renamed" {
  made = each(
    "namedtuple('Point', 'P')",
    "namedtuple(name, 'P')",
    "namedtuple('P', a)(0)",
    "[namedtuple('P', a)]",
    "other.namedtuple('P', a)",
    "namedtuple()",
  )
  expect_lives("P1 = {made}; P2 = 0")
}

test "names are found whatever the encoding and line endings" {
  expect_lives("\u{feff}x1 = 'é'; f('é', x1)\r\nx2 = 0\r\u{c}f(x2)")
  expect_lives("\u{b5}1 = 0; f(\u{3bc}1); \u{3bc}2 = 0")
  expect numbered_bytes(concat(["# coding: latin-1\nx = '", [0xb0], "'; x = x"]))
    == concat(["# coding: latin-1\nx1 = '", [0xb0], "'; x2 = x1"])
}

test "a name needn't be a letter" { expect_lives("℘1 = 0\ntry: f()\nexcept E as ℘2: 0") }

test "a script that Python would refuse is refused" {
  expect Python.analyze("x = 0\nprint x", false) fails NotPython { line: some(2), .. }
  expect Python.analyze("break", false) fails NotPython { line: some(1), .. }
  expect Python.analyze(concat(["\n\n# ", [0xb0]]), false) fails NotPython { line: some(3), .. }
  expect Python.analyze("# coding: nonsense", false) fails NotPython { .. }
  expect Python.analyze("# coding: hex", false) fails NotPython { .. }
  expect Python.analyze([0], false) fails NotPython { .. }
}

test "a handler sees every value that the block had" {
  expect_lives("x = 0\ntry:\n x = 0\n x = 0\nexcept E: f(x)")
  expect_lives("x1 = 0\ntry: x2 = f()\nexcept E: x2 = 0\nf(x2)")
  expect_lives("x1 = 0\ntry: f()\nexcept x1: f(x1)\nelse: x2 = 0")
  expect_lives("try:\n try: x = 0; x = 0\n except: x = 0\nexcept E: f(x)")
  expect_lives("try: f()\nexcept* E: x = 0; x = 0\nexcept* F: f(x)")
}

test "the name after `as` is deleted when its handler ends" {
  expect_lives("e1 = 0\ntry: f(e1)\nexcept (E # as e\n ) as \\\n e2: f(e2)\ne3 = 0")
  expect_lives("try: f()\nexcept E as e1: e2 = 0; f(e2)\nf(e1)")
}

test "`finally` runs on every way out" {
  expect_lives("x1 = 0\ntry: x2 = f(x1)\nfinally: g()\nf(x2)")
  expect_lives("def f():\n x = 0\n try: x = 0; return\n finally: g(x)")
  expect_lives("while True:\n try: x1 = 0; break\n finally: x2 = 0\nf(x2)")
  expect_lives("x1 = 0\nwhile x1:\n try: x2 = 0; continue\n finally: x1 = 0")
  expect_lives("while True:\n try: x = 0; x = 0\n finally: break\nf(x)")
}

test "a context manager may swallow an exception, unless it's a file" {
  expect_lives("x = 0\nwith suppress(E): x = f()\nf(x)")
  expect_lives("x1 = 0\nwith open(x1) as g: x2 = f(g)\nf(x2)")
  expect_lives("from m import open\nx = 0\nwith open(x): x = f()\nf(x)")
  expect_lives("x1 = 0\nwith f() as x2: 0\nf(x2)")
}

test "patterns assign their captures" {
  expect_lives(
    "x1 = 0\nmatch x1:\n case [*x2]: f(x2)\n case \{0: 0, **x3,}: f(x3)\n case A(x=0) as x4: x4"
  )
  expect_lives("x1 = 0\nmatch a:\n case [x2] | [0, (x2)]: 0")
  expect_lives("x = 0\nmatch a:\n case [x] if b: 0\n case _: f(x)")
  expect_lives("x1 = 0\nmatch a:\n case x1.y: x2 = 0\n case _: x2 = 0\nf(x2)")
}

test "an assignment inside an expression may be skipped" {
  expect_lives("x1 = 0; f(x2 := x1, x2)")
  expect_lives("x1 = 0; \{0: (x2 := 0), x2: 0}")
  expect_lives("x = 0; a and (x := 0); f(x)")
  expect_lives("x = 0; (x := 0) if a else 0; f(x)")
  expect_lives("x = 0; a < b < (x := 0); f(x)")
  expect_lives("x = 0; assert (x := 0); f(x)")
  expect_lives("x1 = 0; assert a, (x2 := 0); f(x1)")
  expect_lives("x1 = 0\nif a and (x2 := 0): f(x2)")
  expect_lives("x1 = 0\nif not (a or (x2 := 0)): f(x2)")
  expect_lives("x = 0\nif a or (x := 0): f(x)")
}

test "a comprehension reads on the spot, and its targets are its own" {
  expect_lives("x1 = 0; [x1 * k for k in r if x1]; x2 = 0; \{x2: x2 for k in r for j in x2}")
  expect_lives("x1 = 0; x2 = \{x for x in x1 if x}; f(x for x in x2)")
  expect_lives("x1 = 0; [[x for x in x1] + x1 for k in r]; x2 = 0")
  expect_lives("def f():\n x = 0; [x := k for k in r]; return x")
  expect_lives("x1 = 0; [x2 for k in r if (x2 := k)]")
  expect_lives("x = 0; [(x, x := k) for k in r]")
  expect_lives("[(x, x := j) for k in r if (x := k) for j in r]")
}

test "names are found inside f-strings" {
  expect_lives("x1 = 0; f'x \{x1} \{\{x}} \{x1!r:>\{x1}} \{x1.x} \{\"x\"}'; x2 = 0")
  expect_lives("f1 = r1 = n1 = 0; f'é\\n \{f1!r}\{r1}\{n1}'; f2 = r2 = n2 = 0")
  expect_lives(
    "x1 = 0; (f'\{x1}' 'x' # x\n  f\"\"\"\r\n x \{x1}\n\{f'\{x1}' +\n x1}\"\"\"); x2 = 0"
  )
  expect_lives("x1 = 0; f'\{[x for x in x1]}'; x2 = 0")
}

test "a life keeps its name if an f-string prints it, or hides where it is" {
  expect_lives("x = y = 0; f'\{x=} \{0 + y = :>0}'; x2 = y2 = 0")
  expect_lives("SPACE = 0; f'\{SPACE}\\N\{SPACE}'; SPACE2 = 0")
}

// Ways for something nested to get at the x outside it.
table Capture    | text: Str {
  function       | "def g(): return x"
  deep           | "def g(): return lambda: [x for k in r]"
  lambda         | "g = lambda: x"
  generator      | "g = (x for k in r)"
  generator_sets | "g = (x := k for k in r)"
  comprehension  | "g = [lambda: x for k in r]"
  class_body     | "class A: z = x"
  past_a_class   | "class A: x = 0; g = lambda self: x"
}

test "a variable that's captured stays whole" {
  capture = each(Capture.all).text
  expect_lives("x = y1 = 0; x = y2 = 0\n{capture}")
  expect_lives("def f():\n x = y1 = 0; x = y2 = 0\n {capture}")
}

test "a variable that's shared by `global` or `nonlocal`, or with a class, stays whole" {
  expect_lives("x = 0; x = 0\ndef f():\n global x\n x = 0; x = 0")
  expect_lives("def f():\n x = 0; x = 0\n def g():\n  nonlocal x\n  x = 0; x = 0")
  expect_lives("x = 0; x = 0\nclass A: x += 0")
}

test "a function that's called top is like any other" {
  expect_lives("def top():\n global x\n x = 0; g(); x = 0; g()\ndef g(): f(x)")
  expect_lives("def f():\n x = 0; x = 0\n def top():\n  nonlocal x\n  x = 0; x = 0")
  expect_lives("x1 = x2 = 0\ndef top(): x1 = x2 = 0")
}

test "a nested function's own variable isn't a capture" {
  expect_lives("def f():\n x1 = x2 = 0\n def g(x): return lambda: x\n [lambda: x for x in r]")
}

test "a life that may be a builtin keeps its name" {
  expect_lives("sum2 = sum(a); f(sum2)")
  expect_lives("if a: max = 0\nf(max); max2 = 0")
  expect_lives("max = 0; del max; max(a)")
  expect_lives("try: f()\nexcept E as id: 0\nid(a)")
}

test "any variable may be a builtin until it's assigned, if the script can add builtins" {
  access = each(
    "import builtins",
    "import os, builtins as b",
    "def g():\n import builtins",
    "__builtins__.x = 0",
    "def g(): __builtins__['x'] = 0",
  )

  // The builtin takes up a number even if nothing reads it, at the start and after each deletion.
  lives = each(
    "f(x); x2 = 0; f(x2); x3 = 0",
    "x2 = 0; f(x2); x3 = 0",
    "if a: x = 0\nf(x); x2 = 0",
    "x += 0; x2 = 0",
    "x2 = 0; x = 0; del x; f(x); x4 = 0",
    "x2 = 0; del x2; x4 = 0",
    "try: f()\nexcept E as x: 0\nf(x); x2 = 0",
    "try: f()\nexcept E as x2: f(x2)\nx4 = 0",
    "def h(): f(x1); x1 = 0; x2 = 0",
  )
  expect_lives("{access}\n{lives}")
}

test "importing from builtins adds none" {
  expect_lives("from builtins import {each("range", "range as builtins")}\nf(x1); x1 = 0; x2 = 0")
}

test "a life that may come from `import *` keeps its name" {
  expect_lives("from math import *\nf(e); e2 = 0; f(e2)")
  expect_lives("e = 0\nfrom math import *\nf(e); e2 = 0")
}

test "the names in use are those that a new name would hide" {
  scopes =
    Python.analyze("a = 0\ndef f(b):\n c = [d for d in a]\n def g(e): return c + h", false).scopes
  expect scopes[0].used_names == Set.of(["a", "f", "h"])
  expect scopes[1].used_names.has_all(Set.of(["a", "b", "c", "d", "g", "h"]))
  expect not scopes[1].used_names.has("e")
}

// Why x stays whole at the top level, if it does, when the script goes on like this.
pub fn hold_on_x(rest: Str) -> Hold? {
  Python.analyze("x = 0\n{rest}", false).scopes[0].holds.get("x")
}

test "variables that are looked up by name stay whole" {
  expect hold_on_x(each("'%(x)s' % locals()", "vars()", "eval(a)", "run = exec", "import __main__"))
    == :looked_up
  expect hold_on_x(each("def f(): globals()", "def f(): eval(a)", "sys.modules[__name__]"))
    == :looked_up
  expect_lives("x1 = x2 = 0\ndef f():\n x = 0; x = 0; locals()")
  expect_lives("def f():\n x = 0; x = 0; g()\ndef g(): sys._getframe().f_back.f_locals")
  expect_lives("eval2, v = eig(a); f(eval2, dir(a), vars(a)); eval3 = 0")
}

test "a lookup by name is noticed when it's imported from its module" {
  expect hold_on_x("from sys import modules\ngetattr(modules[__name__], a)") == :looked_up
}

// Ways to import something from a module, and to name it afterwards.
pub table Import | text: Str {
  plain          | "import MODULE\nBEFOREMODULE.NAME"
  module_as      | "import MODULE as m\nBEFOREm.NAME"
  name           | "from MODULE import NAME\nBEFORENAME"
  name_as        | "from MODULE import NAME as n\nBEFOREn"
  star           | "from MODULE import *\nBEFORENAME"
}

// Imports a name such as sys.modules, and ends with its use, which comes after `before`.
pub fn Import.of(self, dotted: Str, before: Str = "") -> Text {
  (module, some(name)) = dotted.cut('.') else panic("the name has a module")
  @text.replace("MODULE", module).replace("NAME", name).replace("BEFORE", before)
}

test "a lookup by name is noticed however it's imported" {
  way = each(Import.all)
  (dotted, rest) = each(
    ("sys.modules", "[__name__]"),
    ("builtins.globals", "()"),
    ("builtins.locals", "()"),
    ("builtins.vars", "()"),
    ("builtins.exec", "(a)"),
    ("builtins.__import__", "(__name__)"),
    ("importlib.import_module", "('__main__')"),
    ("inspect.getargvalues", "(a)"),
  )
  expect hold_on_x("{way.of(dotted)}{rest}") == :looked_up
  expect hold_on_x("{way.of("builtins.eval", "eval, v = eig(a)\nmap(")}, a)") == :looked_up
  expect hold_on_x("{way.of("cProfile.run")}('f(x)')") == :quoted
  expect hold_on_x("{way.of("importlib.import_module")}('math'); {way.of("beam.modules")}") is none
}

test "any use of vars or dir looks variables up, unless it's a call with an argument" {
  name = each("vars", "dir")
  way = each(Import.all)
  (start, end) = each(("v = ", ""), ("f(", ")"), ("[", "][0]()"), ("", "(*a)"), ("map(", ", a)"))
  expect hold_on_x("{way.of("builtins.{name}", start)}{end}") == :looked_up
  expect hold_on_x("{start}{name}{end}") == :looked_up
  expect hold_on_x("{start}__builtins__.{name}{end}") == :looked_up
  expect hold_on_x("{way.of("builtins.{name}")}(a); {start}a.{name}{end}; f({name}=0)") is none
}

// Ways for a script to have a variable of its own called NAME, and to USE it.
table Namesake  | text: Str {
  assigned      | "NAME = a; USE"
  looped        | "for NAME in r: USE"
  imported      | "from m import NAME\nUSE"
  defined       | "def NAME(): 0\nUSE"
  caught        | "try: f()\nexcept E as NAME: f(NAME)"
  in_a_branch   | "if c: NAME = a\nf(NAME)"
  shared        | "def g():\n global NAME\n NAME = a\ng(); f(NAME)"
  captured      | "def g(): x = 0; f(NAME)\nNAME = a"
  parameter     | "def g(NAME): x = 0; USE"
  enclosed      | "def g():\n NAME = a\n def h(): x = 0; USE"
  in_a_lambda   | "g = lambda NAME: USE"
  comprehension | "[USE for NAME in r]"
  attribute     | "class A: NAME = a; f(NAME)"
}

fn Namesake.of(self, name: Str, use: Str) -> Text {
  @text.replace("USE", use).replace("NAME", name)
}

test "a script's own variable called vars or dir holds nothing back" {
  own = each(Namesake.all).of(each("vars", "dir"), each("f(NAME)", "NAME()"))
  script = "{each("", "from builtins import *\n")}x = 0\n{own}"
  expect Python.analyze(script, false).scopes.all(scope => not scope.holds.has("x"))
}

test "a builtin is still noticed where the script's variable of that name isn't in the way" {
  name = each("vars", "dir", "locals", "eval")
  own = each(Namesake.all).of(name, "f(NAME)")
  expect hold_on_x("v = {name}; v()\n{own}") == :looked_up
  expect hold_on_x("if c: {name} = a\n{each("{name}()", "v = {name}; v()")}") == :looked_up
  expect hold_on_x(each("{name} = a; del {name}; f({name})", "def g({name}={name}): 0"))
    == :looked_up
  expect_lives("def g({name}): 0\ndef h(): x = x = 0; f({name})")
}

test "a kept builtin looks variables up in the function that calls it" {
  name = each("vars", "dir", "locals", "eval")
  keeping = each("v = {name}\ndef g():", "v: T = {name}\ndef g():", "def g(v={name}):")
  expect_lives("{keeping} x = x = 0; v()\ndef h(): x1 = x2 = 0; f()")
}

test "the parameter that super() reads stays whole" {
  expect_lives("class A(B):\n def f(self, k):\n  self = copy(self); k2 = 0\n  super().scale(k2)")
  expect_lives("class A(B):\n def f(cls, /):\n  g = super; cls = C; g().make()")
  expect_lives("class A(B):\n def f(self):\n  self2 = copy(self); B.scale(self2)")
}

test "variables that strings and annotations name stay whole" {
  expect hold_on_x("frame.query('a > @x')") == :quoted
  expect hold_on_x("__all__ = ['x']") == :exported
  expect hold_on_x(each("x: int", "y: x = 0", "def f(a: 'x'): 0", "def f() -> list[x]: 0"))
    == :annotated
  expect hold_on_x("print('x')") is none
  expect_lives("_ = __x__ = 0; _ = __x__ = 0")
}

test "an annotation inside a function can name a top-level variable" {
  expect hold_on_x("def f():\n def g(a: 'x'): 0\n return get_type_hints(g)") == :annotated
}

test "a variable stays whole wherever an annotation names it" {
  annotated =
    each("def g(a: T): 0", "def g(*a: list[T]): 0", "async def g() -> T: 0", "class B: a: T")
  around = each("", "def f():\n ", "class A:\n def f():\n  ", "def f():\n def h():\n  ")
  script =
    "from __future__ import annotations\nx = 0\n{around}{annotated.replace("T", each("x", "'x'"))}"
  expect Python.analyze(script, false).scopes[0].holds.has("x")
}

test "a string that's passed by way of a variable names variables too" {
  expect_lives("def f(x):\n x = x * k\n wanted = 'load > @x'\n return frame.query(wanted)")
}

test "a variable that sympy's var() assigns stays whole" {
  expect_lives("x = 0; f(x); x = 0; var('x y'); f(x)")
}

// The parts of a name for var(), and what sympy's manual says that each stands for.
table Piece | text: Str | meanings: Str {
  letter    | "x"       | "x"
  suffix    | "_y"      | "_y"
  from_zero | "(:3)"    | "0 1 2"
  numbers   | "(8:12)"  | "8 9 10 11"
  from_a    | "(:c)"    | "a b c"
  letters   | "(y:B)"   | "y z A B"
}

// Which of some names are held at the top level, once each is assigned and var() is given this.
fn held_by_var(argument: Str, names: [Text]) -> List<Text> {
  holds = Python.analyze("{names.join(" = ")} = 0\nvar({argument})", false).scopes[0].holds
  names.filter(name => holds.get(name) == :quoted)
}

test "each name that a range stands for is mentioned, and no other" {
  pieces = [each(Piece.all), each(Piece.all), each(Piece.all)]
  var meant: List<Text> = ["v"]
  for piece in pieces {
    meant = meant.flat_map(start => piece.meanings.words().map(end => "{start}{end}"))
  }

  written = "v{pieces.map(piece => copy piece.text).join("")}"
  near = meant.flat_map(
    name => ["3", "7", "12", "08", "d", "C"].map(end => "{name[..name.size - 1]}{end}")
  )
  others = near.filter(name => not meant.has(name) and not written.starts_with(name))
  expect held_by_var("'p, {written} q'", meant + others) == meant
}

test "a range needs no brackets, and may be of any size" {
  (argument, inside, outside) = each(
    ("'a:c'", "a b c", "d ab"),
    ("':c'", "a b c", "d"),
    ("'x1:4'", "x1 x2 x3", "x0 x4 x01"),
    ("'x:4'", "x0 x3", "x4"),
    ("'x:2(1:3)'", "x01 x02 x11 x12", "x00 x03 x21 x0"),
    ("'x(:c):2'", "xa0 xc1", "xd0 xa2"),
    ("'x10:12,y:1\\nz:1'", "x10 x11 y0 z0", "x12 x1 y1"),
    ("['p', 'x:2']", "x0 x1", "x2"),
    ("'x4:1 c:a'", "x4 c a", "x1 x2 b"),
    ("'x:1000000000000'", "x0 x999999999999", "x1000000000000"),
    ("'x:9999(:9999)(:9999)y'", "x000y x999899989998y", "x999999999999y x000"),
    ("f'x1:\{n}'", "x1 x2 x1000000", "x0"),
    ("'x:%d y:' % n + str(n)", "x0 x70 y0 y70", "z0"),
  )
  names = "{inside} {outside}".words().map(name => copy name)
  expect held_by_var(argument, names).join(" ") == inside
}

test "only var() reads a range, and then its names are in use" {
  expect hold_on_x("w = 'w:z'\nvar(w)") == :quoted
  expect hold_on_x("w = 'w:z'\n{each("run", "frame.query", "print")}(w)") is none
  scopes = Python.analyze("def f(): var('x_1:3')", false).scopes
  expect scopes.all(scope => scope.used_names.has("x_2") and not scope.used_names.has("x_3"))
}

test "a string mentions a variable however Python lets it be spelled" {
  (written, name) = each(
    ("\u{b5}", "\u{3bc}"),
    ("ｘ", "x"),
    ("ﬁ", "fi"),
    ("e\u{301}", "é"),
    ("a·b", "a·b"),
    ("℘", "℘"),
    ("x\u{304}", "x\u{304}"),
  )
  use = each("run('f(NAME*2)')", "y: 'list[NAME]' = 0", "var('NAME')").replace("NAME", written)
  expect Python.analyze("{written} = 0\n{use}", false).scopes[0].holds.has(name)
}

// Ways for a string to get from OLD to NEW.
table Relay   | text: Str {
  assigned    | "NEW = OLD"
  annotated   | "NEW: str = OLD"
  unpacked    | "k, *NEW = 0, OLD; NEW = NEW[0]"
  extended    | "NEW = ''; NEW += OLD"
  in_passing  | "print(NEW := OLD or 'a')"
  formatted   | "NEW = f'(\{OLD})' if c else '(%s)' % OLD"
  tidied      | "NEW = dedent(OLD).strip()"
  looped      | "for NEW in [each for each in (OLD,)]: pass"
  appended    | "NEW = []; NEW.append(OLD); NEW = ' & '.join(NEW)"
  as_item     | "NEW_s = \{}; NEW_s[0] = OLD; NEW = NEW_s[0]"
  as_key      | "NEW_s = \{}; NEW_s[OLD] = 0; [NEW] = NEW_s"
  attribute   | "one.NEW_part = OLD; NEW = same.NEW_part"
  in_class    | "class B: NEW_part = OLD\nNEW = B.NEW_part"
  by_method   | "class B:\n def NEW_f(self): return OLD\nNEW = one.NEW_f()"
  enclosed    | "def NEW_f():\n n = OLD\n def g(): return n\n return g\nNEW = NEW_f()()"
  entered     | "with nullcontext(OLD) as NEW: pass"
  matched     | "match [OLD]:\n case [NEW]: pass"
  returned    | "def NEW_f(): return OLD\nNEW = NEW_f()"
  yielded     | "def NEW_f(): yield OLD\nNEW = next(NEW_f())"
  passed      | "def NEW_f(k, NEW_p): global NEW; NEW = NEW_p\nNEW_f(0, OLD)"
  by_default  | "def NEW_f(NEW_p=OLD): global NEW; NEW = NEW_p\nNEW_f()"
  to_method   | "class A:\n def NEW_f(self, NEW_p): global NEW; NEW = NEW_p\nA().NEW_f(OLD)"
  to_class    | "class NEW_c:\n def __init__(self, NEW_p): global NEW; NEW = NEW_p\nNEW_c(OLD)"
  to_lambda   | "NEW_f = lambda NEW_p: NEW.append(NEW_p)\nNEW = []; NEW_f(OLD); [NEW] = NEW"
  by_alias    | "NEW = []; NEW_s = NEW; NEW_s.append(OLD)"
  as_twin     | "NEW = NEW_s = []; NEW_s += [OLD]"
  filled      | "def NEW_f(NEW_p): NEW_p.append(OLD)\nNEW = []; NEW_f(NEW)"
  in_a_loop   | "NEW = [\{}]\nfor i, NEW_s in enumerate(NEW): NEW_s['q'] = OLD"
  grouped     | "NEW = \{}; NEW.setdefault(0, []).append(OLD)"
  handed_out  | "def NEW_f(): return NEW\nNEW = []; NEW_f().append(OLD)"
  mapped      | "def NEW_f(NEW_p): global NEW; NEW = NEW_p\nlist(map(NEW_f, [OLD]))"
  called_back | "def NEW_f(NEW_p): global NEW; NEW = NEW_p\ndef NEW_g(go): go(OLD)\nNEW_g(NEW_f)"
}

fn Relay.between(self, from: Str, to: Str) -> Text { @text.replace("OLD", from).replace("NEW", to) }

test "a variable stays whole if a string that names it reaches a query, however it travels" {
  relays =
    "{each(Relay.all).between("first", "second")}\n{each(Relay.all).between("second", "last")}"
  expect hold_on_x("first = 'a > @x'\n{relays}\nframe.query(last)") == :quoted
  expect hold_on_x("first = 'a > @y'; other = 'x'\n{relays}\nframe.query(last)") is none
}

test "a string is followed into a list that a function fills" {
  script = "def add(names): names.append('x')\nnames = ['a']\nadd(names)\nvar(names)"
  expect hold_on_x(script) == :quoted
}

test "a string doesn't travel to the other items of its list" {
  beside = each("log = [n]", "log = []; log.append(n)", "log = \{}; log[0] = n", "log = h(n)")
  expect hold_on_x("n = g()\n{beside}\nlog.append('x')\nrun(n)") is none
}

test "a string doesn't travel between two functions' variables of one name" {
  expect hold_on_x("def f(): n = 'x'\ndef g(n): repeat(n, 2)") is none
}

test "a prompt, a column's name or another argument doesn't travel with a value" {
  lines = each("n = int(input('x? '))", "n = frame['x']", "def g(title, n): 0\ng('x', 0)")
  expect hold_on_x("{lines}\nrepeat(n, 2)") is none
}

test "a name is spelled in the script's encoding, if a variable can have it" {
  expect Python.spell("höhe", "utf-8") == "höhe".bytes
  expect Python.spell("höhe", "latin-1") == concat(["h", [0xf6], "he"])
  expect Python.spell("σ", "latin-1") fails :not_encodable
  expect Python.spell(each("", "2x", "a b", "a.b", "a\n"), "utf-8") fails :malformed
  expect Python.spell(each("lambda", "None"), "utf-8") fails :keyword
  expect Python.spell(each("max", "exit"), "utf-8") fails :builtin
  expect Python.spell(each("_", "__all__", "__x", "_A__x"), "utf-8") fails :special
  expect Python.spell("ｉｆ", "utf-8") fails :not_normal
}

test "a script may nest as deeply as Python allows, and no deeper" {
  expect_lives("x1 = 0; f(x1{" + x1".repeat(2900)}); x2 = 0")
  expect_lives("x1 = 0\nif a: 0\n{"elif x1: 0\n".repeat(900)}x2 = 0")
  expect not is_left_open("f = open(a, 'w'); x = f{" + f".repeat(2900)}")
  expect Python.analyze("x{"+x".repeat(200_000)}", false) fails NotPython { .. }
  expect Python.analyze("{"-".repeat(100_000)}x", false) fails NotPython { .. }
}

// Takes a script with X for each place that means the x of the last scope that has a whole one, and
// expects just those places to be found when they're all spelled x.
fn expect_whole(expected: Str) {
  source = expected.replace("X", "x")
  scope = Python.analyze(source, true).scopes.last_where(scope => scope.wholes.has("x"))
    else panic("no scope has a whole x")

  var edits = List<Edit>()
  for site in scope.sites {
    if site.name == "x" and site.place is :movable(span) {
      edits.push(Edit { start: span.start, end: span.end, spelling: copy "X".bytes })
    }
  }

  expect splice.apply(source, edits.sorted_by(change => change.start)).utf8_lossy() == expected
}

// The same, for code that follows an assignment at the top level, and then one in a function.
fn expect_nested(code: Str) {
  expect_whole("X = 0\n{code.replace("SHARED", "global")}")
  expect_whole(
    "x = 0\ndef f():\n X = 0\n {code.replace("SHARED", "nonlocal").replace("\n", "\n ")}"
  )
}

test "a whole variable is found in nested code" {
  expect_nested(
    each(
      "@d(X)\nasync def g(p=X): return X, lambda: [X for k in X if X]",
      "(X for k in X for j in X if (X := j))",
      "class A(X, k=X):\n z = X\n def m(self): f'x \{X!r:>\{X}}'",
      "def g():\n SHARED X, \\\n  X; X += 0; del X",
      "def g():\n try: 0\n finally:\n  SHARED X\n  h = lambda: X",
      "def g():\n SHARED X\n try: 'é'; [X := k for k in r]\n except E as X: lambda: X",
      "def g():\n SHARED X\n match a:\n  case [X] | \{**X}: 0",
      "class A:\n SHARED X\n X = 0",
      "def g():\n def h(p: X) -> X: k: X",
    )
  )
}

test "what's only spelled like a whole variable is left out" {
  expect_nested(
    each(
      "def g(x=X): return x, lambda: x",
      "def g(): import x; x",
      "def g(): x: int; x",
      "lambda *x: x; lambda: (x := 0, x); lambda: ([x := k for k in r], x)",
      "lambda: [lambda: x for x in X]; (x for k in X for x in k); \{x: x for x in X}",
      "def g(): h(a.x, 'x', x=X)  # x",
      "class A:\n x = x\n y = [X for k in x]\n def m(self): X",
    )
  )
}

test "`global` passes over a function's variable, except from a class to its methods" {
  expect_whole("X = 0\ndef f(x):\n def g():\n  global X\n  return lambda: X")
  expect_whole("def f():\n X = 0\n class A:\n  global x\n  y = x\n  def m(self): X")
  expect_whole("X = 0\ndef f(x):\n class A: x: int; y = X")
  expect_whole("global X\nX = 0")
  expect_whole("def f():\n global µ·x, X\n X = 0\ndef g(): X")
}

test "a variable that includes a parameter, an import, a def or a class is no whole" {
  use = each(
    "import x.y",
    "from m import y as x",
    "def x(): 0",
    "class x: 0",
    "x = namedtuple('x')",
  )
  script = each(
    "x = 0\n{use}",
    "x = 0\ndef f():\n global x\n {use}",
    "def f(x): x = 0",
    "f(x); lambda: (x := 0); [x for x in r]\nclass A: x = 0",
  )
  expect Python.analyze(script, true).scopes.all(scope => not scope.wholes.has("x"))
}

test "a nested site has the scopes around it, and the names that they use" {
  source = "x = 0\ndef f(a):\n class A: b = lambda c: [(x for d in r) for e in r]\n lambda z: z"
  scopes = Python.analyze(source, true).scopes
  nesting = scopes[0].sites.last()?.nesting else panic("the last site is nested")
  expect nesting.is_read and not nesting.is_assigned
  expect nesting.scopes.map(at => copy scopes[at].title)
    == ["the generator expression on line 3", "the lambda on line 3", "class A", "f()"]
  expect nesting.scopes[..3].map(at => scopes[at].used_names.keys().sorted().join(" "))
    == ["d x", "c e r", "b"]
}

// Why the last scope that has a whole variable of this name can't rename it, if it can't.
fn whole_hold(script: Str, name: Str = "x") -> Hold? {
  scopes = Python.analyze(script, true).scopes
  scope = scopes.last_where(scope => scope.wholes.has(name)) else panic("no scope has that whole")
  scope.whole_holds.get(name)
}

fn at_top_or_in_a_function(code: Str) -> Text {
  each("x = 0\n{code}", "def f():\n x = 0\n {code.replace("\n", "\n ")}")
}

test "being captured or holding a file doesn't keep a whole variable's name" {
  code = each(Capture.function.text, Capture.class_body.text, "x = open(a, 'w'); x = 0")
  expect whole_hold(at_top_or_in_a_function(code)) is none
}

test "the other holds keep a whole variable's name, even where it's captured or holds a file" {
  (code, hold) = each(
    ("locals()", Hold.looked_up),
    ("def h(): g().f_locals", Hold.looked_up),
    ("a.query('@x')", Hold.quoted),
    ("y: x", Hold.annotated),
    ("x: int", Hold.annotated),
  )
  expect whole_hold(at_top_or_in_a_function("x = open(a, 'w'); x = 0; lambda: x\n{code}")) == hold
  expect whole_hold("x = 0; __all__ = ['x']; lambda: x") == :exported
  expect whole_hold("def f():\n global x\n x = 0\ndef g(): globals()") == :looked_up
  expect whole_hold("class A:\n def f(self): __x = 0; lambda: __x", "__x") == :special
}

test "any mention of __annotations__ holds each annotated top-level variable, and no other" {
  annotating = each(
    "x: int = 0",
    "if c:\n for k in r: x: int = 0",
    "try: 0\nfinally: x: int = 0",
    "match c:\n case _: x: int = 0",
  )
  others = "v = w = y = 0; y.z: int = 0\nclass A: v: int = 0\ndef f():\n w: int = 0\n{annotating}"
  mention = each(
    "print(__annotations__)",
    "def g(): return __annotations__",
    "f'\{__annotations__}'",
    "getmodule(f).__annotations__",
    "getattr(m, '__annotations__')",
    "from s import __annotations__ as kinds",
  )
  scopes = Python.analyze("{others}\n{mention}", true).scopes
  expect scopes[0].holds.has("x") and scopes[0].whole_holds.has("x")
  expect ["w", "y"].all(
    name => not scopes[0].holds.has(name) and not scopes[0].whole_holds.has(name)
  )
  expect scopes[0].whole_holds.get("v") == :in_a_class
  expect not scopes[1].holds.has("w") and not scopes[1].whole_holds.has("w")
  expect whole_hold("{others}\n# __annotations__\nprint(annotations)") is none
}

test "a hold counts in nested code that uses the variable, or encloses a use" {
  (code, hold) =
    each(("locals()", Hold.looked_up), ("a.query('@x')", Hold.quoted), ("y: 'x'", Hold.annotated))
  use = each("x", "lambda: x", "def h(): x")
  expect whole_hold(at_top_or_in_a_function("def g():\n {code}\n {use}")) == hold
  expect whole_hold("def f():\n x = 0; lambda: x\n def g(): {code}") is none
}

test "a top-level variable keeps its name if a class body assigns it" {
  body = each("x = x", "def x(): 0", "import x", "for x in r: 0", "del x")
  class = each("class A:\n {body}", "def g(x):\n class A:\n  {body}")
  expect whole_hold("x = 0\n{class}") == :in_a_class
  expect whole_hold("def f():\n x = 0\n class A:\n  {body}") is none
  expect whole_hold("x = 0\nclass A:\n y = [x for x in x]\n def m(self): self.x = 0") is none
}

// The pin on the nested sites of the top level's variable, where V stands for its name.
fn nested_pin(script: Str, name: Str) -> Pin? {
  sites = Python.analyze(script.replace("V", name), true).scopes[0].sites
  sites
    .filter(site => site.name == name and site.nesting is not none)
    .filter_map(site => site.pin())
    .first()
}

test "a nested read counts as made anywhere from its definition onward" {
  (start, name, pin) = each(
    ("", "max", Pin.builtin),
    ("import builtins", "x", Pin.builtin),
    ("from m import *", "x", Pin.starred),
  )
  reader = each("def g(): V", "lambda: V", "(V for k in r)", "class A: m = lambda self: V")
  expect nested_pin("{start}\n{reader}\nV = 0", name) == pin
  expect nested_pin("{start}\nif a: V = 0\n{reader}", name) == pin
  expect nested_pin("{start}\ndef h():\n global V\n V = 0\nh()\n{reader}", name) == pin
  expect nested_pin("{start}\nV = 0\n{reader}\nV = 0", name) is none
  expect nested_pin("{start}\ndef h():\n global V\n V = 0", name) is none
}

test "a nested read may find what comes after its definition" {
  later = each(
    "V = 0; g(lambda: V)\nfrom m import *\nV = 0",
    "while a:\n from m import *\n V = 0; g(lambda: V)",
    "V = 0\ntry: g(lambda: V); raise E\nexcept E: from m import *",
  )
  expect nested_pin(later, "x") == :starred
  expect nested_pin("import builtins\nV = 0; g(lambda: V); del V", "x") == :builtin
  expect nested_pin("V = 0; g(lambda: V); del V", "x") is none
}

test "a nested deletion may uncover a builtin" {
  script = "V = 0\ndef g():\n global V\n {each("del V", "try: 0\n except E as V: 0")}"
  expect nested_pin(script, "max") == :builtin
  expect nested_pin("import builtins\n{script}", "x") == :builtin
  expect nested_pin("from m import *\n{script}", "x") is none
}

test "a nested site is pinned if an f-string prints it" {
  expect nested_pin("V = 0; lambda: f'\{V=}'", "x") == :printed
}

test "whole variables are found in a script that nests as deeply as Python allows" {
  sum = " + V".repeat(2900)
  expect nested_pin("lambda: V{sum}\nV = 0{sum}", "max") == :builtin
}

test "of several reasons to hold a variable, the first of these is given" {
  ranked = [
    ("g().f_locals", Hold.looked_up),
    ("lambda: x", Hold.captured),
    ("locals()", Hold.looked_up),
    ("x = open(a, 'w'); x = 0", Hold.open_file),
    ("__all__ = ['x']", Hold.exported),
    ("a.query('@x')", Hold.quoted),
    ("y: x", Hold.annotated),
    ("x: int = 0; __annotations__", Hold.recorded),
  ]
  first = each(0..ranked.size)
  expect hold_on_x(ranked[first..].map(reason => reason.0).join("\n")) == ranked[first].1
}

test "a special name ranks below an annotation and super(), and above __annotations__" {
  (script, hold) = each(
    ("def f(_): super(); y: _", Hold.annotated),
    ("def f(_): super()", Hold.receiver),
    ("_: int = 0; __annotations__", Hold.special),
  )
  expect Python.analyze(script, false).scopes.last()?.holds.get("_") == hold
}

test "a whole variable gets its own scope's reason, then nested code's, and then a class's" {
  nested = "class A: x = 0\ndef g(): x; locals()"
  expect whole_hold("x = 0; y: x\n{nested}") == :annotated
  expect whole_hold("x = 0\n{nested}") == :looked_up
}
