// The order in which statements and expressions can run, and the lives that come of it.
import /src/python { expect_lives }

test "statements in a row" {
  expect_lives("")
  expect_lives("x1 = 0; f(x1, x=x1.x); x2 = 'x'; f(x2)  # x")
  expect_lives("x1 = 0; x2 = x1 + 0; x2 += 0; f(x2)")
  expect_lives("a1, *b1 = f(); a2, b2 = b1, a1; a3 = c[a3] = a2")
  expect_lives("x1 = 0; del x1; x2: int = 0; x2.y += x2")
}

test "assignments that reach one read share a life" {
  expect_lives("x1 = 0\nif a: x2 = x1\nelif b: x2 = 0\nelse: x2 = 0\nf(x2)")
  expect_lives("x = 0\nif a: x = 0\nf(x)")
  expect_lives("if a:\n for x1 in r: 0\n f(x1)\nelse:\n for x2 in r: 0\n f(x2)")
}

test "loops" {
  expect_lives("x = 0\nwhile a: f(x); x = 0")
  expect_lives("x1 = 0\nfor x2 in x1: f(x2)\nfor x3 in r: f(x3)")
  expect_lives("x = 0\nfor x in r: 0\nf(x)")
  expect_lives("x1 = 0\nwhile True:\n x2 = 0\n if a: break\nf(x2)")
  expect_lives("x1 = 0\nwhile x1:\n x1 = 0\n if a: continue\n x2 = 0\n break")
  expect_lives("for i in r:\n x1 = 0\n if a: break\n x2 = 0\nelse: x1 = 0\nf(x1)")
}

test "each function has its own variables" {
  expect_lives("x = 0\ndef f(x):\n g(x)\n x2 = 0\n return x2\nf(x)")
  expect_lives("class A:\n x = 0; x = 0\n async def top(self): x1 = 0; x2 = x1")
  expect_lives("def f():\n x1 = 0\n if a: return x1\n if b: x2 = 0; raise x2\n return x1")
  expect_lives("x1 = 0\ndef f(x=x1): 0\nx2 = 0\ng = lambda x=x2: x")
}

test "a handler sees every value that the block had" {
  expect_lives("x = 0\ntry:\n x = 0\n x = 0\nexcept E: f(x)")
  expect_lives("x1 = 0\ntry: x2 = f()\nexcept E: x2 = 0\nf(x2)")
  expect_lives("x1 = 0\ntry: f()\nexcept x1: f(x1)\nelse: x2 = 0")
  expect_lives("try:\n try: x = 0; x = 0\n except: x = 0\nexcept E: f(x)")
  expect_lives("try: f()\nexcept* E: x = 0; x = 0\nexcept* F: f(x)")
}

test "the name after `as` is deleted when its handler ends" {
  expect_lives("e1 = 0\ntry: f(e1)\nexcept (E # as e\n ) as \\\n e2: f(e2)\ne3 = 0")
  expect_lives("try: f()\nexcept E as e1: e2 = 0; f(e2)\nf(e1)")
}

test "`finally` runs on every way out" {
  expect_lives("x1 = 0\ntry: x2 = f(x1)\nfinally: g()\nf(x2)")
  expect_lives("def f():\n x = 0\n try: x = 0; return\n finally: g(x)")
  expect_lives("while True:\n try: x1 = 0; break\n finally: x2 = 0\nf(x2)")
  expect_lives("x1 = 0\nwhile x1:\n try: x2 = 0; continue\n finally: x1 = 0")
  expect_lives("while True:\n try: x = 0; x = 0\n finally: break\nf(x)")
}

test "a context manager may swallow an exception, unless it's a file" {
  expect_lives("x = 0\nwith suppress(E): x = f()\nf(x)")
  expect_lives("x1 = 0\nwith open(x1) as g: x2 = f(g)\nf(x2)")
  expect_lives("from m import open\nx = 0\nwith open(x): x = f()\nf(x)")
  expect_lives("x1 = 0\nwith f() as x2: 0\nf(x2)")
}

test "patterns assign their captures" {
  expect_lives(
    "x1 = 0\nmatch x1:\n case [*x2]: f(x2)\n case \{0: 0, **x3,}: f(x3)\n case A(x=0) as x4: x4"
  )
  expect_lives("x1 = 0\nmatch a:\n case [x2] | [0, (x2)]: 0")
  expect_lives("x = 0\nmatch a:\n case [x] if b: 0\n case _: f(x)")
  expect_lives("x1 = 0\nmatch a:\n case x1.y: x2 = 0\n case _: x2 = 0\nf(x2)")
}

test "an assignment inside an expression may be skipped" {
  expect_lives("x1 = 0; f(x2 := x1, x2)")
  expect_lives("x1 = 0; \{0: (x2 := 0), x2: 0}")
  expect_lives("x = 0; a and (x := 0); f(x)")
  expect_lives("x = 0; (x := 0) if a else 0; f(x)")
  expect_lives("x = 0; a < b < (x := 0); f(x)")
  expect_lives("x = 0; assert (x := 0); f(x)")
  expect_lives("x1 = 0; assert a, (x2 := 0); f(x1)")
  expect_lives("x1 = 0\nif a and (x2 := 0): f(x2)")
  expect_lives("x1 = 0\nif not (a or (x2 := 0)): f(x2)")
  expect_lives("x = 0\nif a or (x := 0): f(x)")
}

test "a comprehension reads on the spot, and its targets are its own" {
  expect_lives("x1 = 0; [x1 * k for k in r if x1]; x2 = 0; \{x2: x2 for k in r for j in x2}")
  expect_lives("x1 = 0; x2 = \{x for x in x1 if x}; f(x for x in x2)")
  expect_lives("x1 = 0; [[x for x in x1] + x1 for k in r]; x2 = 0")
  expect_lives("def f():\n x = 0; [x := k for k in r]; return x")
  expect_lives("x1 = 0; [x2 for k in r if (x2 := k)]")
  expect_lives("x = 0; [(x, x := k) for k in r]")
  expect_lives("[(x, x := j) for k in r if (x := k) for j in r]")
}
