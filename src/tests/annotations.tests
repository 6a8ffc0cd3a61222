// Variables that an annotation names, or that __annotations__ records.
import server/scenarios { write_file }
import /src/main { apply_entries, keeps_name, suggested, whole_entries, with_script }
import /src/python { Python, expect_lives, hold_on_x, whole_hold }

test "variables that strings and annotations name stay whole" {
  expect hold_on_x("frame.query('a > @x')") == :quoted
  expect hold_on_x("__all__ = ['x']") == :exported
  expect hold_on_x(each("x: int", "y: x = 0", "def f(a: 'x'): 0", "def f() -> list[x]: 0"))
    == :annotated
  expect hold_on_x("print('x')") is none
  expect_lives("_ = __x__ = 0; _ = __x__ = 0")
}

test "an annotation inside a function can name a top-level variable" {
  expect hold_on_x("def f():\n def g(a: 'x'): 0\n return get_type_hints(g)") == :annotated
}

test "a variable stays whole wherever an annotation names it" {
  annotated =
    each("def g(a: T): 0", "def g(*a: list[T]): 0", "async def g() -> T: 0", "class B: a: T")
  around = each("", "def f():\n ", "class A:\n def f():\n  ", "def f():\n def h():\n  ")
  script =
    "from __future__ import annotations\nx = 0\n{around}{annotated.replace("T", each("x", "'x'"))}"
  expect Python.analyze(script, false).scopes[0].holds.has("x")
}

test "any mention of __annotations__ holds each annotated top-level variable, and no other" {
  annotating = each(
    "x: int = 0",
    "if c:\n for k in r: x: int = 0",
    "try: 0\nfinally: x: int = 0",
    "match c:\n case _: x: int = 0",
  )
  others = "v = w = y = 0; y.z: int = 0\nclass A: v: int = 0\ndef f():\n w: int = 0\n{annotating}"
  mention = each(
    "print(__annotations__)",
    "def g(): return __annotations__",
    "f'\{__annotations__}'",
    "getmodule(f).__annotations__",
    "getattr(m, '__annotations__')",
    "from s import __annotations__ as kinds",
  )
  scopes = Python.analyze("{others}\n{mention}", true).scopes
  expect scopes[0].holds.has("x") and scopes[0].whole_holds.has("x")
  expect ["w", "y"].all(
    name => not scopes[0].holds.has(name) and not scopes[0].whole_holds.has(name)
  )
  expect scopes[0].whole_holds.get("v") == :in_a_class
  expect not scopes[1].holds.has("w") and not scopes[1].whole_holds.has("w")
  expect whole_hold("{others}\n# __annotations__\nprint(annotations)") is none
}

test "an annotated variable keeps its name if the script uses __annotations__" with scenarios {
  reason = "it's annotated, and the script mentions __annotations__"
  with_script("x: int = 1\nprint(__annotations__)\n", () => {
    refused = apply_entries("all x@1:1 = span")
    expect refused.exit_code == 1 and refused.stdout == "" and refused.stderr.contains("renamed")
    expect whole_entries() == keeps_name("x", reason)

    write_file("s.py", "x: int = 1\nprint(__annotations__)\nx = 2\n")
    expect suggested() == "## x has 2 lives in the top level\n# It stays whole, because {reason}."
  })
}
