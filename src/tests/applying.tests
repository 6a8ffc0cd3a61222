// The script that apply writes, and the lists that it refuses.
import server/scenarios {
  CommandResult, check_all_or_nothing, check_concurrent, read_file, run_command, write_file,
}
import /src/main { apply_entries, with_script }

const reused = "x = y = 1\r\ng(x, y)  # x\r\nx = y = 2\r\ng(x, y)\r\ndef f(n): n = 0"

test "the list works as it's proposed" with scenarios {
  with_script(reused, () => {
    expect run_command("suggest s.py --out names") == CommandResult {}
    expect run_command("apply s.py names --out new.py") == CommandResult {}
    expect read_file("new.py")
      == "x_1 = y_1 = 1\r\ng(x_1, y_1)  # x\r\nx_2 = y_2 = 2\r\ng(x_2, y_2)\r\ndef f(n): n_1 = 0"

    expect run_command("apply s.py names --out {each("s.py", "names", "new.py")}").exit_code == 2
    expect read_file("s.py") == reused
  })
}

test "the owner may rename, keep, rejoin or leave out a life" with scenarios {
  with_script(reused, () => {
    expect apply_entries("").stdout == reused
    expect apply_entries("x@1:1=höhe # note\r\n\n  x@3:1 = höhe\ny@1:5 = y\nn@5:11 = höhe").stdout
      == "höhe = y = 1\r\ng(höhe, y)  # x\r\nhöhe = y = 2\r\ng(höhe, y)\r\ndef f(n): höhe = 0"
  })
}

test "a comment, a string or a keyword that spells the variable is kept" with scenarios {
  lines = [
    `X = 4.2  # x in m`,
    `print(f"x = {X:.1f}", "x")`,
    `X = X * 1000`,
    `print(dict(x=X))`,
    `x = 7`,
    `print(x)`,
  ]
  script = lines.join("\r\n")
  with_script(script.replace("X", "x"), () => {
    expect apply_entries("x@3:1=länge # mm\nx@1:1 = länge\n")
      == CommandResult { stdout: script.replace("X", "länge") }
  })
}

table BadList | entries: Str           | message: Str {
  no_equals   | "x@1:1 span"           | "2: expected a line such as x@12:5 = name"
  twice       | "x@1:1 = a\nx@1:1 = b" | "3: x@1:1 is on line 2 too"
  unknown     | "x@1:1 = a\nx@2:3 = b" | "3: x@2:3 isn't a life that can be renamed"
  pinned      | "n@5:7 = a"            | "2: n@5:7 isn't a life that can be renamed"
  blank       | "x@1:1 ="              | "2: \"\" isn't a Python name"
  code        | "x@1:1 = a; b"         | "2: \"a; b\" isn't a Python name"
  keyword     | "x@1:1 = class"        | "2: \"class\" is a Python keyword"
  variable    | "x@1:1 = y"            | "2: \"y\" is already used in the top level"
  undefined   | "x@1:1 = g"            | "2: \"g\" is already used in the top level"
  one_name    | "x@1:1 = a\ny@1:5 = a" | "3: \"a\" is also given to a life of x"
}

test "a list with a mistake is refused" with scenarios {
  bad = each(BadList.all)
  with_script(reused, () => {
    expect apply_entries(bad.entries)
      == CommandResult { exit_code: 1, stderr: "splitvars: names:{bad.message}\n" }
  })
}

test "a list is only for the script that it was made from" with scenarios {
  with_script(reused, () => {
    list = run_command("suggest s.py").stdout
    write_file("names", "\u{feff}{list.replace("\n", "\r\n")}")
    expect run_command("apply s.py names").exit_code == 0

    write_file("s.py", reused.replace("2", "3"))
    expect run_command("apply s.py names").stderr
      .contains("names:3: the list is for another script")
    write_file("names", "x@1:1 = a")
    expect run_command("apply s.py names").stderr.contains("names: the list has lost")
    write_file("names", [0xff])
    expect run_command("apply s.py names").stderr
      .contains("names: the list has to be saved as UTF-8")
  })
}

test "a list is refused if the script has only gained a blank line" with scenarios {
  with_script("x = 4.2\nprint(x)\nx = 9\nprint(x)\n\n", () => {
    write_file(
      "names",
      """
        script = 69551d925de2b6120e0604059c932de86ba08b7ccbdfc9551a73bfcbbec06f96
        x@1:1 = span
        """,
    )
    expect run_command("apply s.py names") == CommandResult {
      exit_code: 1,
      stderr: "splitvars: names:1: the list is for another script, or the script has changed since\n",
    }
  })
}

test "whatever fails, the new script is whole or absent" with scenarios {
  with_script(reused, () => {
    write_file("names", run_command("suggest s.py").stdout)
    check_all_or_nothing("apply s.py names --out new.py")
  })
}

test "of two runs that write one file, only one succeeds" with scenarios {
  with_script(reused, () => {
    write_file("names", run_command("suggest s.py").stdout)
    check_concurrent("apply s.py names --out new", "suggest s.py --out new")
  })
}
