// Variables that are read without being named, as by eval, vars or super().
import server/scenarios
import /src/main { suggested, with_script }
import /src/python { Import, Python, expect_lives, hold_on_x }

test "variables that are looked up by name stay whole" {
  expect hold_on_x(each("'%(x)s' % locals()", "vars()", "eval(a)", "run = exec", "import __main__"))
    == :looked_up
  expect hold_on_x(each("def f(): globals()", "def f(): eval(a)", "sys.modules[__name__]"))
    == :looked_up
  expect_lives("x1 = x2 = 0\ndef f():\n x = 0; x = 0; locals()")
  expect_lives("def f():\n x = 0; x = 0; g()\ndef g(): sys._getframe().f_back.f_locals")
  expect_lives("eval2, v = eig(a); f(eval2, dir(a), vars(a)); eval3 = 0")
}

test "a lookup by name is noticed when it's imported from its module" {
  expect hold_on_x("from sys import modules\ngetattr(modules[__name__], a)") == :looked_up
}

test "a lookup by name is noticed however it's imported" {
  way = each(Import.all)
  (dotted, rest) = each(
    ("sys.modules", "[__name__]"),
    ("builtins.globals", "()"),
    ("builtins.locals", "()"),
    ("builtins.vars", "()"),
    ("builtins.exec", "(a)"),
    ("builtins.__import__", "(__name__)"),
    ("importlib.import_module", "('__main__')"),
    ("inspect.getargvalues", "(a)"),
  )
  expect hold_on_x("{way.of(dotted)}{rest}") == :looked_up
  expect hold_on_x("{way.of("builtins.eval", "eval, v = eig(a)\nmap(")}, a)") == :looked_up
  expect hold_on_x("{way.of("cProfile.run")}('f(x)')") == :quoted
  expect hold_on_x("{way.of("importlib.import_module")}('math'); {way.of("beam.modules")}") is none
}

test "any use of vars or dir looks variables up, unless it's a call with an argument" {
  name = each("vars", "dir")
  way = each(Import.all)
  (start, end) = each(("v = ", ""), ("f(", ")"), ("[", "][0]()"), ("", "(*a)"), ("map(", ", a)"))
  expect hold_on_x("{way.of("builtins.{name}", start)}{end}") == :looked_up
  expect hold_on_x("{start}{name}{end}") == :looked_up
  expect hold_on_x("{start}__builtins__.{name}{end}") == :looked_up
  expect hold_on_x("{way.of("builtins.{name}")}(a); {start}a.{name}{end}; f({name}=0)") is none
}

test "a script that keeps vars or dir in a variable isn't split" with scenarios {
  with_script("v = {each("vars", "dir")}\nx = 1\nprint('x' in v())\nx = 2\nprint(x)", () => {
    expect suggested() == """
      ## x has 2 lives in the top level
      # It stays whole, because the script looks variables up by name, as eval, locals() and globals() do.
      """
  })
}

// Ways for a script to have a variable of its own called NAME, and to USE it.
table Namesake  | text: Str {
  assigned      | "NAME = a; USE"
  looped        | "for NAME in r: USE"
  imported      | "from m import NAME\nUSE"
  defined       | "def NAME(): 0\nUSE"
  caught        | "try: f()\nexcept E as NAME: f(NAME)"
  in_a_branch   | "if c: NAME = a\nf(NAME)"
  shared        | "def g():\n global NAME\n NAME = a\ng(); f(NAME)"
  captured      | "def g(): x = 0; f(NAME)\nNAME = a"
  parameter     | "def g(NAME): x = 0; USE"
  enclosed      | "def g():\n NAME = a\n def h(): x = 0; USE"
  in_a_lambda   | "g = lambda NAME: USE"
  comprehension | "[USE for NAME in r]"
  attribute     | "class A: NAME = a; f(NAME)"
}

fn Namesake.of(self, name: Str, use: Str) -> Text {
  @text.replace("USE", use).replace("NAME", name)
}

test "a script's own variable called vars or dir holds nothing back" {
  own = each(Namesake.all).of(each("vars", "dir"), each("f(NAME)", "NAME()"))
  script = "{each("", "from builtins import *\n")}x = 0\n{own}"
  expect Python.analyze(script, false).scopes.all(scope => not scope.holds.has("x"))
}

test "a builtin is still noticed where the script's variable of that name isn't in the way" {
  name = each("vars", "dir", "locals", "eval")
  own = each(Namesake.all).of(name, "f(NAME)")
  expect hold_on_x("v = {name}; v()\n{own}") == :looked_up
  expect hold_on_x("if c: {name} = a\n{each("{name}()", "v = {name}; v()")}") == :looked_up
  expect hold_on_x(each("{name} = a; del {name}; f({name})", "def g({name}={name}): 0"))
    == :looked_up
  expect_lives("def g({name}): 0\ndef h(): x = x = 0; f({name})")
}

test "a kept builtin looks variables up in the function that calls it" {
  name = each("vars", "dir", "locals", "eval")
  keeping = each("v = {name}\ndef g():", "v: T = {name}\ndef g():", "def g(v={name}):")
  expect_lives("{keeping} x = x = 0; v()\ndef h(): x1 = x2 = 0; f()")
}

test "the parameter that super() reads stays whole" {
  expect_lives("class A(B):\n def f(self, k):\n  self = copy(self); k2 = 0\n  super().scale(k2)")
  expect_lives("class A(B):\n def f(cls, /):\n  g = super; cls = C; g().make()")
  expect_lives("class A(B):\n def f(self):\n  self2 = copy(self); B.scale(self2)")
}
