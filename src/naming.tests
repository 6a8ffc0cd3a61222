// The names that are proposed for a script's lives, and then for any whole variables, in the order
// of its list.
fn proposed(source: Str, with_wholes: Bool = false) -> Text {
  script = Python.analyze(source, with_wholes)
  candidates = offers.find(script).candidates
  proposals = propose(script, candidates)
  candidates.map(candidate => proposals.get(candidate.id)?.name else candidate.old_name).join(" ")
}

test "a name comes from the comment beside an assignment, or else above it" {
  expect proposed("# the beam\nx = 4  # span, m\n# Point load\n# ---\nx = (9 +\n 1)  # kN")
    == "span point_load"
  expect proposed("x = 4\ny = x  # moment\nx = 9\n# far away\n\nx = 1") == "x_1 x_2 x_3"
  expect proposed("a, b = 1, 2  # width and height\na = b = 0  # totals") == "width a_1 height b_1"
}

test "a comment that defines the variable counts most" {
  expect proposed("# b = width, h = depth\nb = 1  # from table\n# b is now the bolt count\nb = 2")
    == "width bolt_count"
}

test "directives and old code aren't descriptions" {
  comment = each("!/usr/bin/python", " TODO fix", " x = old(3)", " load = x * 2", " noqa")
  expect proposed("#{comment}\nx = 1\nx = 2") == "x_1 x_2"
}

test "proposals are distinct, new and usable" {
  expect proposed("# load\nx = 1\nx = 2  # load\n# span\nx = 3  # load") == "load_2 load span"
  expect proposed("x = span  # span\nx = 2  # lambda\nx = 3  # sum") == "span_1 lambda_1 sum_1"
  expect proposed("# coding: ascii\n_a_ = 1\n_a_ = 2") == "value_1 value_2"
}

test "a name comes from the label that's printed before it" {
  printing = each(
    `print("Load:", x, "kN")`,
    `print(f"load {x / 1000:.1f} kN")`,
    `print("Beam 1, load (kN) =", round(x, 2))`,
    `print(f"span = {y} m, load = {x:.1f}")`,
    `print("%d%% of span, load is %5.1f" % (y, x))`,
    `print("span {1}\nload {0:>4}".format(x, y))`,
    `print("{{}} load {p}".format(p=x))`,
    `out.write("\ud800 The load is " + str(x) + "\n")`,
  )
  expect proposed("x = 1\n{printing}\nx = 2") == "load x_1"
}

test "other printed text isn't a label" {
  printing =
    each(`print(y, "times", x)`, `print("area", x + y)`, `print(x, "load")`, `f("load", x)`)
  expect proposed("x = 1\n{printing}\nx = 2") == "x_1 x_2"
}

test "a name comes from the prompt that asks for it" {
  expect proposed("x = float(input('Enter the span (m): '))\nx = input()") == "span x_1"
}

test "clues that agree outweigh one that's stronger" {
  expect proposed("# load\nx = 1  # see drawing\nprint('Load', x)\nx = 2") == "load x_1"
}

test "a name comes from the parameter that it's passed to" {
  definitions = """
    def sag(w, /, span): 0
    class Beam:
        def __init__(self, span): 0
        def cut(self, span): 0
        @staticmethod
        def of(span): 0
    """
  call = each("sag(0, x)", "Beam(x)", "beam.cut(x)", "Beam.of(x)", "library.plot(span=x)")
  expect proposed("{definitions}\nx = 1\n{call}\nx = 2") == "span x_1"
}

test "a parameter that's unknown or only a letter suggests nothing" {
  call = each("sag(x)", "sag(*a, x)", "sag(0, x + 1)", "other(x)", "twice(x)", "sag(**x)")
  expect proposed("def sag(w, span): 0\ndef twice(aa): 0\ndef twice(bb): 0\nx = 1\n{call}\nx = 2")
    == "x_1 x_2"
}

test "a loop counter with no other clue is an index" {
  expect proposed("for i in range(3): 0\nfor i, y in enumerate(r): 0\nfor i in r: 0")
    == "index index_2 i_1"
}

test "a whole variable is only proposed a name if it's short and has one life and a clue" {
  expect proposed("σ = 1  # stress\nΔx = 1  # gap\nabc = 1  # span\nk = 1", true)
    == "stress gap abc k"
  expect proposed("x = 1  # span\nx = 2  # load\nlambda: x", true) == "x"
  expect proposed("# coding: ascii\nx = 1\nprint('\\xe9t\\xe9', x)", true) == "x"
}

test "a whole variable's clue may be in nested code" {
  nested = each("print('Span:', x)", "g(span=x)", "global x\n x = 2  # span")
  expect proposed("x = 1\ndef f():\n {nested}", true) == "span"
  expect proposed("def f():\n global x\n x = 2  # span", true) == "span"
  expect proposed("x = 1\ndef f(x): print('Span:', x)", true) == "x"
}

test "lives get their names first, and then the whole variables with the best evidence" {
  expect proposed("k = 1  # k is the span\n# span\nx = 1\nx = 2", true) == "span x_1 span_2"
  expect proposed("# span\na = 1\ndef f():\n b = a  # span", true) == "span_2 span"
  expect proposed("def f():\n b = a  # span\na = 1  # span", true) == "span span_2"
}

test "a whole variable's name is only new to the code that uses it" {
  expect proposed("x = 1  # span\ndef f(span): lambda: x", true) == "span_1"
  expect proposed("x = 1  # span\nlambda span, span_1: x", true) == "span_2"
  expect proposed("x = 1  # span\ndef f(span): 0\ndef g():\n y = 1  # span", true) == "span span"
}

test "a clue that only repeats a whole variable's name doesn't count" {
  name = each("dx", "Lx", "DX", "Δx", "x1")
  said = each(name, unicode.lower(name), unicode.upper(name))
  clued = each(
    "{name} = 1  # {said}",
    "# {said}\n{name} = 1",
    "{name} = 1  # {name} is the {said}",
    "{name} = input('Enter {said}: ')",
    "{name} = 1\nprint('{said} =', {name})",
    "{name} = 1\nprint('Grid step: {said} =', {name})",
    "{name} = 1\nlambda: g({said}={name})",
  )
  expect proposed(clued, true) == name
  expect proposed("{clued}\ng(gap={name})", true) == "gap"
}

test "a repeated name isn't evidence when two whole variables want one name" {
  expect proposed("dx = 1  # dx\ng(gap=dx)\ndy = 1\nprint('Gap', dy)", true) == "gap_2 gap"
}

test "a clue counts if it says more than the name, or is for a life" {
  expect proposed("dx = 1  # dx max\ndy = 1  # dz", true) == "dx_max dz"
  expect proposed("dx = 1  # dx\ng(gap=dx)\ndx = 2  # DX", each(false, true)) == "gap dx_1"
  expect proposed("Lx = 1  # Lx\nLx = 2", each(false, true)) == "lx Lx_1"
}

test "a time step isn't proposed as a time" {
  script = "dt = 2  # time step\nh = 0.01  # step size\nL = 4.2  # Step 2: span length"
  expect proposed(script, true) == "time_step step_size span_length"
}

test "a step is kept in every kind of clue" {
  (said, name) = each(("time step", "time_step"), ("step size", "step_size"))
  clued = each(
    "h = 1  # {said}",
    "# Step 2: the {said}\nh = 1",
    "h = 1  # h is the {said}",
    "h = input('Enter {said}: ')",
    "h = 1\nprint('Step 2: {said} =', h)",
    "h = 1\ng({name}=h)",
  )
  expect proposed(clued, true) == name
  expect proposed("{clued}\nh = 2") == "{name} h_1"
}
