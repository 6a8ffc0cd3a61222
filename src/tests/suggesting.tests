// The list that suggest writes.
import server/scenarios { CommandResult, run_command }
import /src/main { suggested, with_script }

test "a list has its instructions, its script's fingerprint, and a name for each life"
    with scenarios {
  script = """
    def read(t):
        t = t.strip()  # clean text
        v = 0  # load
        try:
            v = float(t)
        except ValueError:
            print(v)
        v = v * 1000  # load
        return v

    """
  list = """
    # Each life of a reused variable has a line below. Edit the name after its "=".
    # To leave a life as it is, delete its line. Lives of one variable may share a name.
    script = 49c9a393f0357ab4692d34ddc9c006b8789b9908c4eacf32e9a0dc2ac60abd56

    ## t has 2 lives in read()

    # 1 | def read(t):
    # Read on line 2.
    # This life stays t, because it's a parameter, which callers may name.

    # 2 | t = t.strip()  # clean text
    # Read on line 5.
    t@2:5 = clean_text  # from a comment

    ## v has 2 lives in read()

    # 3 | v = 0  # load
    # 5 | v = float(t)
    # Read on lines 7, 8.
    v@3:5 = load  # from a comment

    # 8 | v = v * 1000  # load
    # Read on line 9.
    v@8:5 = load_2  # from a comment

    """
  with_script(script, () => {
    expect run_command("suggest s.py") == CommandResult { stdout: list }
  })
}

test "the list shows each life, and why any has to keep its name" with scenarios {
  script = """
    x_1 = k = 0
    x = 1
    if x: x = 2
    g(x, k)
    for x in r: pass
    k = lambda: k
    def f(n):
        n = n + 1
        return n
    """
  with_script(script, () => {
    expect suggested() == """
      ## k has 2 lives in the top level
      # It stays whole, because a nested function or class uses it.

      ## x has 2 lives in the top level

      # 2 | x = 1
      # 3 | if x: x = 2
      # Read on lines 3, 4.
      x@2:1 = x_2

      # 5 | for x in r: pass
      # Never read.
      x@5:5 = x_3

      ## n has 2 lives in f()

      # 7 | def f(n):
      # Read on line 8.
      # This life stays n, because it's a parameter, which callers may name.

      # 8 | n = n + 1
      # Read on line 9.
      n@8:5 = n_1
      """
  })
}

test "the list says which kind of clue each name came from" with scenarios {
  script = """
    def stress(force, area):
        return force / area
    x = float(input("Enter the span (m): "))
    print(x)
    x = 12000
    print(stress(x, 2))
    # Bolt count
    x = 4
    x += 2
    for x in range(3):
        print(x)
    x = 0
    """
  with_script(script, () => {
    expect suggested() == """
      ## x has 5 lives in the top level

      # 3 | x = float(input("Enter the span (m): "))
      # Read on line 4.
      x@3:1 = span  # from a prompt

      # 5 | x = 12000
      # Read on line 6.
      x@5:1 = force  # from a parameter

      # 8 | x = 4
      # 9 | x += 2
      # Read on line 9.
      x@8:1 = bolt_count  # from a comment

      # 10 | for x in range(3):
      # Read on line 11.
      x@10:5 = index  # from its use as a loop counter

      # 12 | x = 0
      # Never read.
      x@12:1 = x_1
      """
  })
}

test "a large life is summed up" with scenarios {
  with_script("x = 0\nx = '{"é".repeat(60)}'\n{"x += 1\n".repeat(14)}", () => {
    expect suggested().ends_with("""
      # 2 | x = '{"é".repeat(42)}...
      # 3 | x += 1
      # 4 | x += 1
      # Also assigned on lines 5, 6, 7, 8, 9, 10, 11, 12, 13, 14 and 2 more.
      # Read on lines 3, 4, 5, 6, 7, 8, 9, 10, 11, 12 and 4 more.
      x@2:1 = x_2
      """)
  })
}

test "a script with nothing to split says so" with scenarios {
  with_script(each("", "from m import *\nsum = 1\nprint(sum)"), () => {
    expect suggested() == "# No variable in this script can be split."
  })
}
