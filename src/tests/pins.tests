// Lives that have to keep their names, though their variables can be split.
import server/scenarios
import /src/main { suggested, with_script }
import /src/python { Import, expect_lives }

test "imports, defs and classes keep their names" {
  expect_lives("import a.b, c as d\nf(a, d)\na2 = d2 = 0")
  expect_lives("def f(): 0\nf()\nclass f: 0\nf3 = f")
}

test "a named tuple is a class if it's assigned straight to the name that it's made with" {
  way = each(Import.all)
  (imports, some(maker)) =
    way.of("collections.namedtuple").cut('\n') else panic("an import has two lines")
  made = "{maker}({each("'P', a", "typename='P', field_names=a")})"
  assigned = each(
    "P = {made}; Q = 0",
    "Q = P = {made}",
    "P: type = {made}; Q = 0",
    "Q = f(P := {made})",
    "Q, P = 0, {made}",
    "if a: P = Q = {made}\nelse: P = Q = 0",
  )
  first = if way == :star { 2 } else { 1 }  // What an `import *` may assign takes up a number.
  rest = "f(P, Q{first}); P{first + 1} = Q{first + 1} = 0"
  expect_lives("{imports}\n{assigned.replace("Q", "Q{first}")}\n{rest}")
  expect_lives("{imports}\ndef g(): P = {made}; P2 = 0")
}

test "anything else that's made by namedtuple() can be renamed" {
  made = each(
    "namedtuple('Point', 'P')",
    "namedtuple(name, 'P')",
    "namedtuple('P', a)(0)",
    "[namedtuple('P', a)]",
    "other.namedtuple('P', a)",
    "namedtuple()",
  )
  expect_lives("P1 = {made}; P2 = 0")
}

test "a named tuple's class keeps its name, so that it can be pickled" with scenarios {
  script = """
    import pickle
    from collections import namedtuple
    P = namedtuple("P", "x y")
    print(pickle.loads(pickle.dumps(P(1, 2))))
    P = 12000  # point load
    print(P)
    """
  with_script(script, () => {
    expect suggested() == """
      ## P has 2 lives in the top level

      # 3 | P = namedtuple("P", "x y")
      # Read on line 4.
      # This life stays P, because it's a def or a class.

      # 5 | P = 12000  # point load
      # Read on line 6.
      P@5:1 = point_load  # from a comment
      """
  })
}

test "a life keeps its name if an f-string prints it, or hides where it is" {
  expect_lives("x = y = 0; f'\{x=} \{0 + y = :>0}'; x2 = y2 = 0")
  expect_lives("SPACE = 0; f'\{SPACE}\\N\{SPACE}'; SPACE2 = 0")
}

test "a life that may be a builtin keeps its name" {
  expect_lives("sum2 = sum(a); f(sum2)")
  expect_lives("if a: max = 0\nf(max); max2 = 0")
  expect_lives("max = 0; del max; max(a)")
  expect_lives("try: f()\nexcept E as id: 0\nid(a)")
}

test "any variable may be a builtin until it's assigned, if the script can add builtins" {
  access = each(
    "import builtins",
    "import os, builtins as b",
    "def g():\n import builtins",
    "__builtins__.x = 0",
    "def g(): __builtins__['x'] = 0",
  )

  // The builtin takes up a number even if nothing reads it, at the start and after each deletion.
  lives = each(
    "f(x); x2 = 0; f(x2); x3 = 0",
    "x2 = 0; f(x2); x3 = 0",
    "if a: x = 0\nf(x); x2 = 0",
    "x += 0; x2 = 0",
    "x2 = 0; x = 0; del x; f(x); x4 = 0",
    "x2 = 0; del x2; x4 = 0",
    "try: f()\nexcept E as x: 0\nf(x); x2 = 0",
    "try: f()\nexcept E as x2: f(x2)\nx4 = 0",
    "def h(): f(x1); x1 = 0; x2 = 0",
  )
  expect_lives("{access}\n{lives}")
}

test "a life that may read what was put in builtins keeps its name" with scenarios {
  script = """
    import builtins
    builtins.x = 5
    print(x)
    x = 1
    print(x)
    x = 2  # width
    print(x)
    """
  with_script(script, () => {
    expect suggested() == """
      ## x has 3 lives in the top level

      # Read on line 3.
      # This life stays x, because it may be Python's builtin of that name.

      # 4 | x = 1
      # Read on line 5.
      x@4:1 = x_1

      # 6 | x = 2  # width
      # Read on line 7.
      x@6:1 = width  # from a comment
      """
  })
}

test "importing from builtins adds none" {
  expect_lives("from builtins import {each("range", "range as builtins")}\nf(x1); x1 = 0; x2 = 0")
}

test "a life that may come from `import *` keeps its name" {
  expect_lives("from math import *\nf(e); e2 = 0; f(e2)")
  expect_lives("e = 0\nfrom math import *\nf(e); e2 = 0")
}
