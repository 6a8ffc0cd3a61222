// Variables that are named in a string which a library may evaluate.
import server/scenarios
import /src/main { suggested, with_script }
import /src/python { Python, expect_lives, hold_on_x }

test "a string that's passed by way of a variable names variables too" {
  expect_lives("def f(x):\n x = x * k\n wanted = 'load > @x'\n return frame.query(wanted)")
}

test "a string mentions a variable however Python lets it be spelled" {
  (written, name) = each(
    ("\u{b5}", "\u{3bc}"),
    ("ｘ", "x"),
    ("ﬁ", "fi"),
    ("e\u{301}", "é"),
    ("a·b", "a·b"),
    ("℘", "℘"),
    ("x\u{304}", "x\u{304}"),
  )
  use = each("run('f(NAME*2)')", "y: 'list[NAME]' = 0", "var('NAME')").replace("NAME", written)
  expect Python.analyze("{written} = 0\n{use}", false).scopes[0].holds.has(name)
}

test "a variable stays whole if a string spells it with the micro sign" with scenarios {
  with_script("\u{b5} = 0.3\nprint(\u{b5})\n\u{b5} = 0.5\nrun('print(\u{b5} * 2)')", () => {
    expect suggested().ends_with("it's mentioned in a string that a library may evaluate.")
  })
}

// Ways for a string to get from OLD to NEW.
table Relay   | text: Str {
  assigned    | "NEW = OLD"
  annotated   | "NEW: str = OLD"
  unpacked    | "k, *NEW = 0, OLD; NEW = NEW[0]"
  extended    | "NEW = ''; NEW += OLD"
  in_passing  | "print(NEW := OLD or 'a')"
  formatted   | "NEW = f'(\{OLD})' if c else '(%s)' % OLD"
  tidied      | "NEW = dedent(OLD).strip()"
  looped      | "for NEW in [each for each in (OLD,)]: pass"
  appended    | "NEW = []; NEW.append(OLD); NEW = ' & '.join(NEW)"
  as_item     | "NEW_s = \{}; NEW_s[0] = OLD; NEW = NEW_s[0]"
  as_key      | "NEW_s = \{}; NEW_s[OLD] = 0; [NEW] = NEW_s"
  attribute   | "one.NEW_part = OLD; NEW = same.NEW_part"
  in_class    | "class B: NEW_part = OLD\nNEW = B.NEW_part"
  by_method   | "class B:\n def NEW_f(self): return OLD\nNEW = one.NEW_f()"
  enclosed    | "def NEW_f():\n n = OLD\n def g(): return n\n return g\nNEW = NEW_f()()"
  entered     | "with nullcontext(OLD) as NEW: pass"
  matched     | "match [OLD]:\n case [NEW]: pass"
  returned    | "def NEW_f(): return OLD\nNEW = NEW_f()"
  yielded     | "def NEW_f(): yield OLD\nNEW = next(NEW_f())"
  passed      | "def NEW_f(k, NEW_p): global NEW; NEW = NEW_p\nNEW_f(0, OLD)"
  by_default  | "def NEW_f(NEW_p=OLD): global NEW; NEW = NEW_p\nNEW_f()"
  to_method   | "class A:\n def NEW_f(self, NEW_p): global NEW; NEW = NEW_p\nA().NEW_f(OLD)"
  to_class    | "class NEW_c:\n def __init__(self, NEW_p): global NEW; NEW = NEW_p\nNEW_c(OLD)"
  to_lambda   | "NEW_f = lambda NEW_p: NEW.append(NEW_p)\nNEW = []; NEW_f(OLD); [NEW] = NEW"
  by_alias    | "NEW = []; NEW_s = NEW; NEW_s.append(OLD)"
  as_twin     | "NEW = NEW_s = []; NEW_s += [OLD]"
  filled      | "def NEW_f(NEW_p): NEW_p.append(OLD)\nNEW = []; NEW_f(NEW)"
  in_a_loop   | "NEW = [\{}]\nfor i, NEW_s in enumerate(NEW): NEW_s['q'] = OLD"
  grouped     | "NEW = \{}; NEW.setdefault(0, []).append(OLD)"
  handed_out  | "def NEW_f(): return NEW\nNEW = []; NEW_f().append(OLD)"
  mapped      | "def NEW_f(NEW_p): global NEW; NEW = NEW_p\nlist(map(NEW_f, [OLD]))"
  called_back | "def NEW_f(NEW_p): global NEW; NEW = NEW_p\ndef NEW_g(go): go(OLD)\nNEW_g(NEW_f)"
}

fn Relay.between(self, from: Str, to: Str) -> Text { @text.replace("OLD", from).replace("NEW", to) }

test "a variable stays whole if a string that names it reaches a query, however it travels" {
  relays =
    "{each(Relay.all).between("first", "second")}\n{each(Relay.all).between("second", "last")}"
  expect hold_on_x("first = 'a > @x'\n{relays}\nframe.query(last)") == :quoted
  expect hold_on_x("first = 'a > @y'; other = 'x'\n{relays}\nframe.query(last)") is none
}

test "a string is followed into a list that a function fills" {
  script = "def add(names): names.append('x')\nnames = ['a']\nadd(names)\nvar(names)"
  expect hold_on_x(script) == :quoted
}

test "a variable stays whole if a function adds a string that names it to the queries"
    with scenarios {
  script = """
    def add(tests):
        tests.append("load > @x")
    x = 1
    print(x)
    x = 2
    wanted = []
    add(wanted)
    print(frame.query(wanted[0]))
    """
  with_script(script, () => {
    expect suggested() == """
      ## x has 2 lives in the top level
      # It stays whole, because it's mentioned in a string that a library may evaluate.
      """
  })
}

test "a string doesn't travel to the other items of its list" {
  beside = each("log = [n]", "log = []; log.append(n)", "log = \{}; log[0] = n", "log = h(n)")
  expect hold_on_x("n = g()\n{beside}\nlog.append('x')\nrun(n)") is none
}

test "a string doesn't travel between two functions' variables of one name" {
  expect hold_on_x("def f(): n = 'x'\ndef g(n): repeat(n, 2)") is none
}

test "a prompt, a column's name or another argument doesn't travel with a value" {
  lines = each("n = int(input('x? '))", "n = frame['x']", "def g(title, n): 0\ng('x', 0)")
  expect hold_on_x("{lines}\nrepeat(n, 2)") is none
}

test "a variable that sympy's var() assigns stays whole" {
  expect_lives("x = 0; f(x); x = 0; var('x y'); f(x)")
}

// The parts of a name for var(), and what sympy's manual says that each stands for.
table Piece | text: Str | meanings: Str {
  letter    | "x"       | "x"
  suffix    | "_y"      | "_y"
  from_zero | "(:3)"    | "0 1 2"
  numbers   | "(8:12)"  | "8 9 10 11"
  from_a    | "(:c)"    | "a b c"
  letters   | "(y:B)"   | "y z A B"
}

// Which of some names are held at the top level, once each is assigned and var() is given this.
fn held_by_var(argument: Str, names: [Text]) -> List<Text> {
  holds = Python.analyze("{names.join(" = ")} = 0\nvar({argument})", false).scopes[0].holds
  names.filter(name => holds.get(name) == :quoted)
}

test "each name that a range stands for is mentioned, and no other" {
  pieces = [each(Piece.all), each(Piece.all), each(Piece.all)]
  var meant: List<Text> = ["v"]
  for piece in pieces {
    meant = meant.flat_map(start => piece.meanings.words().map(end => "{start}{end}"))
  }

  written = "v{pieces.map(piece => copy piece.text).join("")}"
  near = meant.flat_map(
    name => ["3", "7", "12", "08", "d", "C"].map(end => "{name[..name.size - 1]}{end}")
  )
  others = near.filter(name => not meant.has(name) and not written.starts_with(name))
  expect held_by_var("'p, {written} q'", meant + others) == meant
}

test "a range needs no brackets, and may be of any size" {
  (argument, inside, outside) = each(
    ("'a:c'", "a b c", "d ab"),
    ("':c'", "a b c", "d"),
    ("'x1:4'", "x1 x2 x3", "x0 x4 x01"),
    ("'x:4'", "x0 x3", "x4"),
    ("'x:2(1:3)'", "x01 x02 x11 x12", "x00 x03 x21 x0"),
    ("'x(:c):2'", "xa0 xc1", "xd0 xa2"),
    ("'x10:12,y:1\\nz:1'", "x10 x11 y0 z0", "x12 x1 y1"),
    ("['p', 'x:2']", "x0 x1", "x2"),
    ("'x4:1 c:a'", "x4 c a", "x1 x2 b"),
    ("'x:1000000000000'", "x0 x999999999999", "x1000000000000"),
    ("'x:9999(:9999)(:9999)y'", "x000y x999899989998y", "x999999999999y x000"),
    ("f'x1:\{n}'", "x1 x2 x1000000", "x0"),
    ("'x:%d y:' % n + str(n)", "x0 x70 y0 y70", "z0"),
  )
  names = "{inside} {outside}".words().map(name => copy name)
  expect held_by_var(argument, names).join(" ") == inside
}

test "only var() reads a range, and then its names are in use" {
  expect hold_on_x("w = 'w:z'\nvar(w)") == :quoted
  expect hold_on_x("w = 'w:z'\n{each("run", "frame.query", "print")}(w)") is none
  scopes = Python.analyze("def f(): var('x_1:3')", false).scopes
  expect scopes.all(scope => scope.used_names.has("x_2") and not scope.used_names.has("x_3"))
}

test "a variable stays whole if a range for sympy's var() stands for it" with scenarios {
  script = """
    from sympy import var
    b = 300
    x3 = 1
    x4 = 20
    print(b + x3 + x4)
    b = 450
    x3 = 2
    x4 = 25
    var("a:c x1:4")
    print(a * b * x3 * x4)
    """
  with_script(script, () => {
    expect suggested() == """
      ## b has 2 lives in the top level
      # It stays whole, because it's mentioned in a string that a library may evaluate.

      ## x3 has 2 lives in the top level
      # It stays whole, because it's mentioned in a string that a library may evaluate.

      ## x4 has 2 lives in the top level

      # 4 | x4 = 20
      # Read on line 5.
      x4@4:1 = x4_1

      # 8 | x4 = 25
      # Read on line 10.
      x4@8:1 = x4_2
      """
  })
}
