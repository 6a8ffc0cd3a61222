// These tests run the real main, with the real Python, on a simulated machine.
import server/scenarios { CommandResult, read_file, run_command, write_file }

fn with_script(script: Str, scene: fn()) {
  scenarios.run(main, autostart: false, files: [("s.py", script)], scene)
}

// The list for s.py, from its first variable on.
fn suggested() -> Text {
  result = run_command("suggest s.py")
  expect result.exit_code == 0 and result.stderr == ""
  result.stdout.lines()[4..].join("\n")
}

test "the list shows each life, and why any has to keep its name" with scenarios {
  script = """
    x_1 = k = 0
    x = 1
    if x: x = 2
    g(x, k)
    for x in r: pass
    k = lambda: k
    def f(n):
        n = n + 1
        return n
    """
  with_script(script, () => {
    expect suggested() == """
      ## k has 2 lives in the top level
      # It stays whole, because a nested function or class uses it.

      ## x has 2 lives in the top level

      # 2 | x = 1
      # 3 | if x: x = 2
      # Read on lines 3, 4.
      x@2:1 = x_2

      # 5 | for x in r: pass
      # Never read.
      x@5:5 = x_3

      ## n has 2 lives in f()

      # 7 | def f(n):
      # Read on line 8.
      # This life stays n, because it's a parameter, which callers may name.

      # 8 | n = n + 1
      # Read on line 9.
      n@8:5 = n_1
      """
  })
}

test "a large life is summed up" with scenarios {
  with_script("x = 0\nx = '{"é".repeat(60)}'\n{"x += 1\n".repeat(14)}", () => {
    expect suggested().ends_with("""
      # 2 | x = '{"é".repeat(42)}...
      # 3 | x += 1
      # 4 | x += 1
      # Also assigned on lines 5, 6, 7, 8, 9, 10, 11, 12, 13, 14 and 2 more.
      # Read on lines 3, 4, 5, 6, 7, 8, 9, 10, 11, 12 and 4 more.
      x@2:1 = x_2
      """)
  })
}

test "a script with nothing to split says so" with scenarios {
  with_script(each("", "from m import *\nsum = 1\nprint(sum)"), () => {
    expect suggested() == "# No variable in this script can be split."
  })
}

test "a list is only saved under a new name" with scenarios {
  with_script("x = 1; x = 2", () => {
    expect run_command("suggest s.py --out names") == CommandResult {}
    expect read_file("names") == run_command("suggest s.py").stdout

    write_file("names", "edited")
    expect run_command("suggest s.py --out {each("names", "s.py")}").exit_code == 2
    expect read_file("names") == "edited" and read_file("s.py") == "x = 1; x = 2"
  })
}

test "a script that's missing or isn't Python 3 is reported" with scenarios {
  with_script("x = 1\nprint x", () => {
    expect run_command("suggest none.py")
      == CommandResult { exit_code: 2, stderr: "splitvars: \"none.py\": no such file or folder\n" }

    result = run_command("suggest s.py")
    expect result.exit_code == 1 and result.stdout == ""
    expect result.stderr.starts_with(
      "splitvars: s.py:2: Python 3 can't compile this: Missing paren"
    )
  })
}
