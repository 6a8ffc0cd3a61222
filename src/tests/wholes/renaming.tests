// What apply does with an `all` line.
import server/scenarios { CommandResult, read_file, run_command }
import /src/main { apply_entries, with_script }

test "an all line renames every place that means the variable, and no other" with scenarios {
  script = """
    def sag(p):
        return p * SPAN**3
    def twice(L):
        span = 2 * L
        return span
    SPAN = 4.2  # L is the span
    class Beam:
        size = SPAN
    half = lambda: SPAN / 2
    LOAD = 3
    print(sag(LOAD), twice(L=SPAN), Beam.size, half(), f"L is \{SPAN}")
    SPAN = 1.5
    TOTAL = sum(SPAN * v for v in (1, 2))
    print(TOTAL, [L for L in (7, 8)])
    """
  with_script(script.replace("SPAN", "L").replace("LOAD", "x").replace("TOTAL", "x"), () => {
    lives = "x@10:1 = load\nx@13:1 = total"
    with_lives = script.replace("LOAD", "load").replace("TOTAL", "total")
    expect apply_entries("{lives}\nall L@6:1 = span").stdout == with_lives.replace("SPAN", "span")
    expect apply_entries("{lives}{each("", "\nall L@6:1 = L")}").stdout
      == with_lives.replace("SPAN", "L")
  })
}

test "a variable that's shared, or holds an open file, is renamed as a whole" with scenarios {
  script = """
    def start():
        global COUNT
        COUNT = 0
    def tally(loads):
        TOTAL = 0
        def add(w):
            nonlocal TOTAL
            global COUNT
            TOTAL += w
            COUNT += 1
        for w in loads:
            add(w)
        return TOTAL
    start()
    REPORT = open("o.txt", "w")
    REPORT.write(str(tally([12, 30])))
    REPORT = open("o.txt")
    print(REPORT.read(), COUNT)
    """
  with_script(script.replace("COUNT", "n").replace("TOTAL", "t").replace("REPORT", "f"), () => {
    expect apply_entries("all n@3:5 = count\nall t@5:5 = total\nall f@15:1 = report").stdout
      == script.lower_ascii()
  })
}

test "a variable that's set to None is renamed as a whole" with scenarios {
  with_script("x = connect()\nx = None", () => {
    expect apply_entries("\u{a0} all x@1:1 = link").stdout == "link = connect()\nlink = None"
  })
}

const nesting = """
  L = k = 4.2
  def outer(span):
      def inner():
          return L
      return inner() + 1
  def report():
      x = t = 2.0
      print(x * L, lambda depth: t, (k for item in r))
      x = 9.0
      print(x, lambda own: own)
  def other():
      y = 1
  _ = 0
  """

table BadWhole | entries: Str                   | message: Str {
  enclosing    | "all L@1:1 = span"             | "2: \"span\" is already used in outer()"
  mentioning   | "all L@1:1 = x"                | "2: \"x\" is already used in report()"
  lambda       | "all t@7:9 = depth"            | "2: \"depth\" is already used in the lambda on line 8"
  generator    | "all k@1:5 = item"             | "2: \"item\" is already used in the generator expression on line 8"
  own_scope    | "all L@1:1 = k"                | "2: \"k\" is already used in the top level"
  builtin      | "all L@1:1 = len"              | "2: \"len\" would hide one of Python's builtins"
  a_life       | "x@7:5 = w\nall L@1:1 = w"     | "3: \"w\" is also given to a life of x"
  a_neighbor   | "all L@1:1 = w\nall k@1:5 = w" | "3: \"w\" is also given to all of L"
  an_inner_one | "all L@1:1 = w\nall t@7:9 = w" | "3: \"w\" is also given to all of L"
  split        | "all x@7:5 = w"                | "2: all x@7:5 isn't a whole variable that can be renamed"
  parameter    | "all span@2:11 = w"            | "2: all span@2:11 isn't a whole variable that can be renamed"
  kept         | "all _@13:1 = _"               | "2: all _@13:1 isn't a whole variable that can be renamed"
  elsewhere    | "all L@4:16 = w"               | "2: all L@4:16 isn't a whole variable that can be renamed"
  as_a_life    | "L@1:1 = w\nall k@1:5 = j"     | "2: L@1:1 isn't a life that can be renamed"
}

test "an all line with a mistake is refused" with scenarios {
  bad = each(BadWhole.all)
  with_script(nesting, () => {
    expect apply_entries(bad.entries)
      == CommandResult { exit_code: 1, stderr: "splitvars: names:{bad.message}\n" }

    expect run_command("apply s.py names --out new.py").exit_code == 1
    expect read_file("new.py") is none
  })
}

test "a name in code that has nothing to do with the variable is no obstacle" with scenarios {
  (entries, name) = each(
    ("all L@1:1 = y", "y"),
    ("all L@1:1 = own", "own"),
    ("all L@1:1 = depth", "depth"),
    ("all L@1:1 = y\nall y@12:5 = y", "y"),
  )
  with_script(nesting, () => {
    expect apply_entries(entries).stdout == nesting.replace("L", name)
    expect apply_entries("all L@1:1 = w\nall y@12:5 = w").stdout
      == nesting.replace("L", "w").replace("y = 1", "w = 1")
  })
}
