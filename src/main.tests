// These tests run the real main, with the real Python, on a simulated machine.
import server/scenarios {
  CommandResult, check_all_or_nothing, check_concurrent, read_file, run_command, write_file,
}

pub fn with_script(script: Str, scene: fn()) {
  scenarios.run(main, autostart: false, files: [("s.py", script)], scene)
}

// The list for s.py, from its first variable on.
pub fn suggested() -> Text {
  result = run_command("suggest s.py")
  expect result.exit_code == 0 and result.stderr == ""
  result.stdout.lines()[4..].join("\n")
}

// The entry of a variable that has two lives, and can't be split.
pub fn stays_whole(name: Str, reason: Str, scope: Str = "the top level") -> Text {
  "## {name} has 2 lives in {scope}\n# It stays whole, because {reason}."
}

test "the list shows each life, and why any has to keep its name" with scenarios {
  script = """
    x_1 = k = 0
    x = 1
    if x: x = 2
    g(x, k)
    for x in r: pass
    k = lambda: k
    def f(n):
        n = n + 1
        return n
    """
  with_script(script, () => {
    expect suggested() == """
      ## k has 2 lives in the top level
      # It stays whole, because a nested function or class uses it.

      ## x has 2 lives in the top level

      # 2 | x = 1
      # 3 | if x: x = 2
      # Read on lines 3, 4.
      x@2:1 = x_2

      # 5 | for x in r: pass
      # Never read.
      x@5:5 = x_3

      ## n has 2 lives in f()

      # 7 | def f(n):
      # Read on line 8.
      # This life stays n, because it's a parameter, which callers may name.

      # 8 | n = n + 1
      # Read on line 9.
      n@8:5 = n_1
      """
  })
}

test "a large life is summed up" with scenarios {
  with_script("x = 0\nx = '{"é".repeat(60)}'\n{"x += 1\n".repeat(14)}", () => {
    expect suggested().ends_with("""
      # 2 | x = '{"é".repeat(42)}...
      # 3 | x += 1
      # 4 | x += 1
      # Also assigned on lines 5, 6, 7, 8, 9, 10, 11, 12, 13, 14 and 2 more.
      # Read on lines 3, 4, 5, 6, 7, 8, 9, 10, 11, 12 and 4 more.
      x@2:1 = x_2
      """)
  })
}

test "a script with nothing to split says so" with scenarios {
  with_script(each("", "from m import *\nsum = 1\nprint(sum)"), () => {
    expect suggested() == "# No variable in this script can be split."
  })
}

test "a list is only saved under a new name" with scenarios {
  with_script("x = 1; x = 2", () => {
    expect run_command("suggest s.py --out names") == CommandResult {}
    expect read_file("names") == run_command("suggest s.py").stdout

    write_file("names", "edited")
    expect run_command("suggest s.py --out {each("names", "s.py")}").exit_code == 2
    expect read_file("names") == "edited" and read_file("s.py") == "x = 1; x = 2"
  })
}

test "a script that's missing or isn't Python 3 is reported" with scenarios {
  with_script("x = 1\nprint x", () => {
    expect run_command("suggest none.py")
      == CommandResult { exit_code: 2, stderr: "splitvars: \"none.py\": no such file or folder\n" }

    result = run_command("suggest s.py")
    expect result.exit_code == 1 and result.stdout == ""
    expect result.stderr.starts_with(
      "splitvars: s.py:2: Python 3 can't compile this: Missing paren"
    )
  })
}

// Applies a list that has these entries, from its second line on.
pub fn apply_entries(entries: Str) -> CommandResult {
  write_file("names", "{run_command("suggest s.py").stdout.lines()[2]}\n{entries}")
  run_command("apply s.py names")
}

const reused = "x = y = 1\r\ng(x, y)  # x\r\nx = y = 2\r\ng(x, y)\r\ndef f(n): n = 0"

test "the list works as it's proposed" with scenarios {
  with_script(reused, () => {
    expect run_command("suggest s.py --out names") == CommandResult {}
    expect run_command("apply s.py names --out new.py") == CommandResult {}
    expect read_file("new.py")
      == "x_1 = y_1 = 1\r\ng(x_1, y_1)  # x\r\nx_2 = y_2 = 2\r\ng(x_2, y_2)\r\ndef f(n): n_1 = 0"

    expect run_command("apply s.py names --out {each("s.py", "names", "new.py")}").exit_code == 2
    expect read_file("s.py") == reused
  })
}

test "the owner may rename, keep, rejoin or leave out a life" with scenarios {
  with_script(reused, () => {
    expect apply_entries("").stdout == reused
    expect apply_entries("x@1:1=höhe # note\r\n\n  x@3:1 = höhe\ny@1:5 = y\nn@5:11 = höhe").stdout
      == "höhe = y = 1\r\ng(höhe, y)  # x\r\nhöhe = y = 2\r\ng(höhe, y)\r\ndef f(n): höhe = 0"
  })
}

table BadList | entries: Str           | message: Str {
  no_equals   | "x@1:1 span"           | "2: expected a line such as x@12:5 = name"
  twice       | "x@1:1 = a\nx@1:1 = b" | "3: x@1:1 is on line 2 too"
  unknown     | "x@1:1 = a\nx@2:3 = b" | "3: x@2:3 isn't a life that can be renamed"
  pinned      | "n@5:7 = a"            | "2: n@5:7 isn't a life that can be renamed"
  blank       | "x@1:1 ="              | "2: \"\" isn't a Python name"
  code        | "x@1:1 = a; b"         | "2: \"a; b\" isn't a Python name"
  keyword     | "x@1:1 = class"        | "2: \"class\" is a Python keyword"
  variable    | "x@1:1 = y"            | "2: \"y\" is already used in the top level"
  undefined   | "x@1:1 = g"            | "2: \"g\" is already used in the top level"
  one_name    | "x@1:1 = a\ny@1:5 = a" | "3: \"a\" is also given to a life of x"
}

test "a list with a mistake is refused" with scenarios {
  bad = each(BadList.all)
  with_script(reused, () => {
    expect apply_entries(bad.entries)
      == CommandResult { exit_code: 1, stderr: "splitvars: names:{bad.message}\n" }
  })
}

test "a list is only for the script that it was made from" with scenarios {
  with_script(reused, () => {
    list = run_command("suggest s.py").stdout
    write_file("names", "\u{feff}{list.replace("\n", "\r\n")}")
    expect run_command("apply s.py names").exit_code == 0

    write_file("s.py", reused.replace("2", "3"))
    expect run_command("apply s.py names").stderr
      .contains("names:3: the list is for another script")
    write_file("names", "x@1:1 = a")
    expect run_command("apply s.py names").stderr.contains("names: the list has lost")
    write_file("names", [0xff])
    expect run_command("apply s.py names").stderr
      .contains("names: the list has to be saved as UTF-8")
  })
}

test "whatever fails, the new script is whole or absent" with scenarios {
  with_script(reused, () => {
    write_file("names", run_command("suggest s.py").stdout)
    check_all_or_nothing("apply s.py names --out new.py")
  })
}

test "of two runs that write one file, only one succeeds" with scenarios {
  with_script(reused, () => {
    write_file("names", run_command("suggest s.py").stdout)
    check_concurrent("apply s.py names --out new", "suggest s.py --out new")
  })
}

// What --all adds to the list for s.py.
pub fn whole_entries() -> Text {
  result = run_command("suggest s.py --all")
  expect result.exit_code == 0 and result.stderr == ""
  added = result.stdout.strip_prefix(run_command("suggest s.py").stdout)
    else panic("--all changed the start of the list")

  added.trim_prefix("\n").trim_suffix("\n")
}

pub fn keeps_name(name: Str, reason: Str) -> Text {
  "## All of {name} in the top level\n# It keeps its name, because {reason}."
}

test "the list says which kind of clue each name came from" with scenarios {
  script = """
    def stress(force, area):
        return force / area
    x = float(input("Enter the span (m): "))
    print(x)
    x = 12000
    print(stress(x, 2))
    # Bolt count
    x = 4
    x += 2
    for x in range(3):
        print(x)
    x = 0
    """
  with_script(script, () => {
    expect suggested() == """
      ## x has 5 lives in the top level

      # 3 | x = float(input("Enter the span (m): "))
      # Read on line 4.
      x@3:1 = span  # from a prompt

      # 5 | x = 12000
      # Read on line 6.
      x@5:1 = force  # from a parameter

      # 8 | x = 4
      # 9 | x += 2
      # Read on line 9.
      x@8:1 = bolt_count  # from a comment

      # 10 | for x in range(3):
      # Read on line 11.
      x@10:5 = index  # from its use as a loop counter

      # 12 | x = 0
      # Never read.
      x@12:1 = x_1
      """
  })
}

test "a list has its instructions, its script's fingerprint, and a name for each life"
    with scenarios {
  script = """
    def read(t):
        t = t.strip()  # clean text
        v = 0  # load
        try:
            v = float(t)
        except ValueError:
            print(v)
        v = v * 1000  # load
        return v

    """
  list = """
    # Each life of a reused variable has a line below. Edit the name after its "=".
    # To leave a life as it is, delete its line. Lives of one variable may share a name.
    script = 49c9a393f0357ab4692d34ddc9c006b8789b9908c4eacf32e9a0dc2ac60abd56

    ## t has 2 lives in read()

    # 1 | def read(t):
    # Read on line 2.
    # This life stays t, because it's a parameter, which callers may name.

    # 2 | t = t.strip()  # clean text
    # Read on line 5.
    t@2:5 = clean_text  # from a comment

    ## v has 2 lives in read()

    # 3 | v = 0  # load
    # 5 | v = float(t)
    # Read on lines 7, 8.
    v@3:5 = load  # from a comment

    # 8 | v = v * 1000  # load
    # Read on line 9.
    v@8:5 = load_2  # from a comment

    """
  with_script(script, () => {
    expect run_command("suggest s.py") == CommandResult { stdout: list }
  })
}

test "a comment, a string or a keyword that spells the variable is kept" with scenarios {
  lines = [
    `X = 4.2  # x in m`,
    `print(f"x = {X:.1f}", "x")`,
    `X = X * 1000`,
    `print(dict(x=X))`,
    `x = 7`,
    `print(x)`,
  ]
  script = lines.join("\r\n")
  with_script(script.replace("X", "x"), () => {
    expect apply_entries("x@3:1=länge # mm\nx@1:1 = länge\n")
      == CommandResult { stdout: script.replace("X", "länge") }
  })
}

test "a list is refused if the script has only gained a blank line" with scenarios {
  with_script("x = 4.2\nprint(x)\nx = 9\nprint(x)\n\n", () => {
    write_file(
      "names",
      """
        script = 69551d925de2b6120e0604059c932de86ba08b7ccbdfc9551a73bfcbbec06f96
        x@1:1 = span
        """,
    )
    expect run_command("apply s.py names") == CommandResult {
      exit_code: 1,
      stderr: "splitvars: names:1: the list is for another script, or the script has changed since\n",
    }
  })
}
