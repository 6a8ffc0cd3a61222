// Why a variable may have to keep its name even as a whole.
import server/scenarios
import /src/main { keeps_name, suggested, whole_entries, with_script }
import /src/python { Hold, Pin, Python, whole_hold }
import /src/tests/captures { Capture }

test "a whole variable that keeps its name has only a reason" with scenarios {
  script = """
    t = 800  # torque
    n = 3  # bolts
    class Joint:
        n = n + 1
    def show():
        print(f"\{t=}", Joint.n)
    show()
    """
  with_script(script, () => {
    expect suggested() == "# No variable in this script can be split."
    expect whole_entries() == """
      {keeps_name("t", "an f-string prints its name")}

      {keeps_name("n", "a class body assigns that name")}
      """
  })
}

test "a whole variable keeps its name if any of its lives has to" with scenarios {
  (script, name, reason) = each(
    ("x = 1; f'\{x=}'; x = 2; lambda: x", "x", "an f-string prints its name"),
    ("x = 1; f'\{x=}'; x = 2; f'\{x=}'", "x", "an f-string prints its name"),
    ("from m import *\nif a: x = 1\ng(x)", "x", "it may come from an `import *`"),
    ("g(id)\ndef f():\n global id\n id = 1", "id", "it may be Python's builtin of that name"),
    ("try: g()\nexcept E as id: 0", "id", "it may be Python's builtin of that name"),
    ("for _ in r: 0", "_", "names like it have a special meaning"),
  )
  with_script(script, () => { expect whole_entries() == keeps_name(name, reason) })
}

fn at_top_or_in_a_function(code: Str) -> Text {
  each("x = 0\n{code}", "def f():\n x = 0\n {code.replace("\n", "\n ")}")
}

test "being captured or holding a file doesn't keep a whole variable's name" {
  code = each(Capture.function.text, Capture.class_body.text, "x = open(a, 'w'); x = 0")
  expect whole_hold(at_top_or_in_a_function(code)) is none
}

test "the other holds keep a whole variable's name, even where it's captured or holds a file" {
  (code, hold) = each(
    ("locals()", Hold.looked_up),
    ("def h(): g().f_locals", Hold.looked_up),
    ("a.query('@x')", Hold.quoted),
    ("y: x", Hold.annotated),
    ("x: int", Hold.annotated),
  )
  expect whole_hold(at_top_or_in_a_function("x = open(a, 'w'); x = 0; lambda: x\n{code}")) == hold
  expect whole_hold("x = 0; __all__ = ['x']; lambda: x") == :exported
  expect whole_hold("def f():\n global x\n x = 0\ndef g(): globals()") == :looked_up
  expect whole_hold("class A:\n def f(self): __x = 0; lambda: __x", "__x") == :special
}

test "a hold counts in nested code that uses the variable, or encloses a use" {
  (code, hold) =
    each(("locals()", Hold.looked_up), ("a.query('@x')", Hold.quoted), ("y: 'x'", Hold.annotated))
  use = each("x", "lambda: x", "def h(): x")
  expect whole_hold(at_top_or_in_a_function("def g():\n {code}\n {use}")) == hold
  expect whole_hold("def f():\n x = 0; lambda: x\n def g(): {code}") is none
}

test "a top-level variable keeps its name if a class body assigns it" {
  body = each("x = x", "def x(): 0", "import x", "for x in r: 0", "del x")
  class = each("class A:\n {body}", "def g(x):\n class A:\n  {body}")
  expect whole_hold("x = 0\n{class}") == :in_a_class
  expect whole_hold("def f():\n x = 0\n class A:\n  {body}") is none
  expect whole_hold("x = 0\nclass A:\n y = [x for x in x]\n def m(self): self.x = 0") is none
}

// The pin on the nested sites of the top level's variable, where V stands for its name.
fn nested_pin(script: Str, name: Str) -> Pin? {
  sites = Python.analyze(script.replace("V", name), true).scopes[0].sites
  sites
    .filter(site => site.name == name and site.nesting is not none)
    .filter_map(site => site.pin())
    .first()
}

test "a nested read counts as made anywhere from its definition onward" {
  (start, name, pin) = each(
    ("", "max", Pin.builtin),
    ("import builtins", "x", Pin.builtin),
    ("from m import *", "x", Pin.starred),
  )
  reader = each("def g(): V", "lambda: V", "(V for k in r)", "class A: m = lambda self: V")
  expect nested_pin("{start}\n{reader}\nV = 0", name) == pin
  expect nested_pin("{start}\nif a: V = 0\n{reader}", name) == pin
  expect nested_pin("{start}\ndef h():\n global V\n V = 0\nh()\n{reader}", name) == pin
  expect nested_pin("{start}\nV = 0\n{reader}\nV = 0", name) is none
  expect nested_pin("{start}\ndef h():\n global V\n V = 0", name) is none
}

test "a nested read may find what comes after its definition" {
  later = each(
    "V = 0; g(lambda: V)\nfrom m import *\nV = 0",
    "while a:\n from m import *\n V = 0; g(lambda: V)",
    "V = 0\ntry: g(lambda: V); raise E\nexcept E: from m import *",
  )
  expect nested_pin(later, "x") == :starred
  expect nested_pin("import builtins\nV = 0; g(lambda: V); del V", "x") == :builtin
  expect nested_pin("V = 0; g(lambda: V); del V", "x") is none
}

test "a variable that a function may read from `import *` keeps its name" with scenarios {
  script = """
    from math import *
    b = 0.1  # breadth
    def show():
        print(b, e)
    show()
    e = 0.02  # eccentricity
    show()
    """
  with_script(script, () => {
    expect whole_entries() == """
      ## All of b in the top level
      # 2 | b = 0.1  # breadth
      # Read on line 4.
      all b@2:1 = breadth  # from a comment

      {keeps_name("e", "it may come from an `import *`")}
      """
  })
}

test "a nested deletion may uncover a builtin" {
  script = "V = 0\ndef g():\n global V\n {each("del V", "try: 0\n except E as V: 0")}"
  expect nested_pin(script, "max") == :builtin
  expect nested_pin("import builtins\n{script}", "x") == :builtin
  expect nested_pin("from m import *\n{script}", "x") is none
}

test "a nested site is pinned if an f-string prints it" {
  expect nested_pin("V = 0; lambda: f'\{V=}'", "x") == :printed
}

test "whole variables are found in a script that nests as deeply as Python allows" {
  sum = " + V".repeat(2900)
  expect nested_pin("lambda: V{sum}\nV = 0{sum}", "max") == :builtin
}
