// What suggest --all adds to the list.
import server/scenarios { CommandResult, run_command }
import /src/main { suggested, whole_entries, with_script }

test "--all lists each variable that's offered no life, by its first assignment" with scenarios {
  script = """
    import math
    def start(p):
        global count
        size = p = count = 0
        def grow():
            nonlocal size
            size += 1
    x = 1; x = 2
    print(count, other)
    for k in r: k = lambda: k
    """
  with_script(script, () => {
    expect whole_entries() == """
      ## All of size in start()
      # 4 | size = p = count = 0
      # 7 | size += 1
      # Read on line 7.
      all size@4:5 = size

      ## All of count in the top level
      # 4 | size = p = count = 0
      # Read on line 9.
      all count@4:16 = count

      ## All of k in the top level
      # 10 | for k in r: k = lambda: k
      # Read on line 10.
      all k@10:5 = k
      """
  })
}

test "--all adds nothing if there's nothing to add, and is only for suggest" with scenarios {
  with_script(each("", "x = 1; x = 2", "def f(n): return lambda: n"), () => {
    expect whole_entries() == ""
    expect run_command("apply s.py s.py --all").exit_code == 2
  })
}

test "the list from --all works as it's proposed" with scenarios {
  script = """
    import math
    def sag(p):
        return p * L**3 / (48 * E * I)
    E = 200e9  # Young's modulus, Pa
    L = 4.2  # span, m
    I = 2.25e-4
    x = 12000  # point load
    print(sag(x))
    L = 1.5  # shaft length
    x = 0.05  # diameter
    volume = math.pi * x**2 / 4 * L  # swept space
    print(volume)
    """
  with_script(script, () => {
    expect whole_entries() == """
      ## All of E in the top level
      # 4 | E = 200e9  # Young's modulus, Pa
      # Read on line 3.
      all E@4:1 = youngs_modulus  # from a comment

      ## All of L in the top level
      # 5 | L = 4.2  # span, m
      # 9 | L = 1.5  # shaft length
      # Read on lines 3, 11.
      all L@5:1 = L

      ## All of I in the top level
      # 6 | I = 2.25e-4
      # Read on line 3.
      all I@6:1 = I

      ## All of volume in the top level
      # 11 | volume = math.pi * x**2 / 4 * L  # swept space
      # Read on line 12.
      all volume@11:1 = volume
      """

    expect run_command("suggest s.py --all --out names") == CommandResult {}
    expect run_command("apply s.py names").stdout
      == script
        .replace("E ", "youngs_modulus ")
        .replace("x = 12000", "point_load = 12000")
        .replace("sag(x)", "sag(point_load)")
        .replace("x = ", "diameter = ")
        .replace("x**2", "diameter**2")
  })
}

test "a whole variable takes its next best name if a nested life has its best" with scenarios {
  script = """
    L = 4.2  # span
    def report():
        b = 0.1  # breadth
        x = 2.0  # span
        print(x * b)
        x = 9.0  # load
        print(x)
        print("Beam length:", L)
    report()
    """
  with_script(script, () => {
    expect suggested().contains("\nx@4:5 = span  # from a comment\n")
    expect whole_entries() == """
      ## All of L in the top level
      # 1 | L = 4.2  # span
      # Read on line 8.
      all L@1:1 = beam_length  # from a printed label

      ## All of b in report()
      # 3 | b = 0.1  # breadth
      # Read on line 5.
      all b@3:5 = breadth  # from a comment
      """
  })
}

test "a whole variable whose clues only repeat its name keeps it, with no remark" with scenarios {
  script = """
    dx = 0.1
    print("dx =", dx)
    Lx = 3
    print("Lx =", Lx)
    nu = 0.3  # nu
    print("Poisson ratio:", nu)
    """
  with_script(script, () => {
    expect whole_entries() == """
      ## All of dx in the top level
      # 1 | dx = 0.1
      # Read on line 2.
      all dx@1:1 = dx

      ## All of Lx in the top level
      # 3 | Lx = 3
      # Read on line 4.
      all Lx@3:1 = Lx

      ## All of nu in the top level
      # 5 | nu = 0.3  # nu
      # Read on line 6.
      all nu@5:1 = poisson_ratio  # from a printed label
      """
  })
}
