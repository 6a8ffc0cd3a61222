// Variables that nested code uses.
import server/scenarios
import /src/main { apply_entries, with_script }
import /src/python { expect_lives }

// Ways for something nested to get at the x outside it.
pub table Capture | text: Str {
  function        | "def g(): return x"
  deep            | "def g(): return lambda: [x for k in r]"
  lambda          | "g = lambda: x"
  generator       | "g = (x for k in r)"
  generator_sets  | "g = (x := k for k in r)"
  comprehension   | "g = [lambda: x for k in r]"
  class_body      | "class A: z = x"
  past_a_class    | "class A: x = 0; g = lambda self: x"
}

test "a variable that's captured stays whole" {
  capture = each(Capture.all).text
  expect_lives("x = y1 = 0; x = y2 = 0\n{capture}")
  expect_lives("def f():\n x = y1 = 0; x = y2 = 0\n {capture}")
}

test "a variable that's shared by `global` or `nonlocal`, or with a class, stays whole" {
  expect_lives("x = 0; x = 0\ndef f():\n global x\n x = 0; x = 0")
  expect_lives("def f():\n x = 0; x = 0\n def g():\n  nonlocal x\n  x = 0; x = 0")
  expect_lives("x = 0; x = 0\nclass A: x += 0")
}

test "a function that's called top is like any other" {
  expect_lives("def top():\n global x\n x = 0; g(); x = 0; g()\ndef g(): f(x)")
  expect_lives("def f():\n x = 0; x = 0\n def top():\n  nonlocal x\n  x = 0; x = 0")
  expect_lives("x1 = x2 = 0\ndef top(): x1 = x2 = 0")
}

test "a nested function's own variable isn't a capture" {
  expect_lives("def f():\n x1 = x2 = 0\n def g(x): return lambda: x\n [lambda: x for x in r]")
}

test "a captured variable can't be renamed by adding it to the list" with scenarios {
  with_script("x = 1\nx = 2\nf = lambda: x", () => {
    expect apply_entries("x@1:1 = a").stderr.contains("x@1:1 isn't a life that can be renamed")
  })
}
