// Finding every place that means a whole variable.
import /src/python { Python }
import /src/splice { Edit }

// Takes a script with X for each place that means the x of the last scope that has a whole one, and
// expects just those places to be found when they're all spelled x.
fn expect_whole(expected: Str) {
  source = expected.replace("X", "x")
  scope = Python.analyze(source, true).scopes.last_where(scope => scope.wholes.has("x"))
    else panic("no scope has a whole x")

  var edits = List<Edit>()
  for site in scope.sites {
    if site.name == "x" and site.place is :movable(span) {
      edits.push(Edit { start: span.start, end: span.end, spelling: copy "X".bytes })
    }
  }

  expect splice.apply(source, edits.sorted_by(change => change.start)).utf8_lossy() == expected
}

// The same, for code that follows an assignment at the top level, and then one in a function.
fn expect_nested(code: Str) {
  expect_whole("X = 0\n{code.replace("SHARED", "global")}")
  expect_whole(
    "x = 0\ndef f():\n X = 0\n {code.replace("SHARED", "nonlocal").replace("\n", "\n ")}"
  )
}

test "a whole variable is found in nested code" {
  expect_nested(
    each(
      "@d(X)\nasync def g(p=X): return X, lambda: [X for k in X if X]",
      "(X for k in X for j in X if (X := j))",
      "class A(X, k=X):\n z = X\n def m(self): f'x \{X!r:>\{X}}'",
      "def g():\n SHARED X, \\\n  X; X += 0; del X",
      "def g():\n try: 0\n finally:\n  SHARED X\n  h = lambda: X",
      "def g():\n SHARED X\n try: 'é'; [X := k for k in r]\n except E as X: lambda: X",
      "def g():\n SHARED X\n match a:\n  case [X] | \{**X}: 0",
      "class A:\n SHARED X\n X = 0",
      "def g():\n def h(p: X) -> X: k: X",
    )
  )
}

test "what's only spelled like a whole variable is left out" {
  expect_nested(
    each(
      "def g(x=X): return x, lambda: x",
      "def g(): import x; x",
      "def g(): x: int; x",
      "lambda *x: x; lambda: (x := 0, x); lambda: ([x := k for k in r], x)",
      "lambda: [lambda: x for x in X]; (x for k in X for x in k); \{x: x for x in X}",
      "def g(): h(a.x, 'x', x=X)  # x",
      "class A:\n x = x\n y = [X for k in x]\n def m(self): X",
    )
  )
}

test "`global` passes over a function's variable, except from a class to its methods" {
  expect_whole("X = 0\ndef f(x):\n def g():\n  global X\n  return lambda: X")
  expect_whole("def f():\n X = 0\n class A:\n  global x\n  y = x\n  def m(self): X")
  expect_whole("X = 0\ndef f(x):\n class A: x: int; y = X")
  expect_whole("global X\nX = 0")
  expect_whole("def f():\n global µ·x, X\n X = 0\ndef g(): X")
}

test "a variable that includes a parameter, an import, a def or a class is no whole" {
  use = each(
    "import x.y",
    "from m import y as x",
    "def x(): 0",
    "class x: 0",
    "x = namedtuple('x')",
  )
  script = each(
    "x = 0\n{use}",
    "x = 0\ndef f():\n global x\n {use}",
    "def f(x): x = 0",
    "f(x); lambda: (x := 0); [x for x in r]\nclass A: x = 0",
  )
  expect Python.analyze(script, true).scopes.all(scope => not scope.wholes.has("x"))
}

test "a nested site has the scopes around it, and the names that they use" {
  source = "x = 0\ndef f(a):\n class A: b = lambda c: [(x for d in r) for e in r]\n lambda z: z"
  scopes = Python.analyze(source, true).scopes
  nesting = scopes[0].sites.last()?.nesting else panic("the last site is nested")
  expect nesting.is_read and not nesting.is_assigned
  expect nesting.scopes.map(at => copy scopes[at].title)
    == ["the generator expression on line 3", "the lambda on line 3", "class A", "f()"]
  expect nesting.scopes[..3].map(at => scopes[at].used_names.keys().sorted().join(" "))
    == ["d x", "c e r", "b"]
}
