// Runs the real main, with the real Python, on a simulated machine. Most tests that do so are in
// tests/, by topic, and share these helpers.
import server/scenarios { CommandResult, read_file, run_command, write_file }

pub fn with_script(script: Str, scene: fn()) {
  scenarios.run(main, autostart: false, files: [("s.py", script)], scene)
}

// The list for s.py, from its first variable on.
pub fn suggested() -> Text {
  result = run_command("suggest s.py")
  expect result.exit_code == 0 and result.stderr == ""
  result.stdout.lines()[4..].join("\n")
}

// The entry of a variable that has two lives, and can't be split.
pub fn stays_whole(name: Str, reason: Str, scope: Str = "the top level") -> Text {
  "## {name} has 2 lives in {scope}\n# It stays whole, because {reason}."
}

// Applies a list that has these entries, from its second line on.
pub fn apply_entries(entries: Str) -> CommandResult {
  write_file("names", "{run_command("suggest s.py").stdout.lines()[2]}\n{entries}")
  run_command("apply s.py names")
}

// What --all adds to the list for s.py.
pub fn whole_entries() -> Text {
  result = run_command("suggest s.py --all")
  expect result.exit_code == 0 and result.stderr == ""
  added = result.stdout.strip_prefix(run_command("suggest s.py").stdout)
    else panic("--all changed the start of the list")

  added.trim_prefix("\n").trim_suffix("\n")
}

pub fn keeps_name(name: Str, reason: Str) -> Text {
  "## All of {name} in the top level\n# It keeps its name, because {reason}."
}

test "a list is only saved under a new name" with scenarios {
  with_script("x = 1; x = 2", () => {
    expect run_command("suggest s.py --out names") == CommandResult {}
    expect read_file("names") == run_command("suggest s.py").stdout

    write_file("names", "edited")
    expect run_command("suggest s.py --out {each("names", "s.py")}").exit_code == 2
    expect read_file("names") == "edited" and read_file("s.py") == "x = 1; x = 2"
  })
}

test "a script that's missing or isn't Python 3 is reported" with scenarios {
  with_script("x = 1\nprint x", () => {
    expect run_command("suggest none.py")
      == CommandResult { exit_code: 2, stderr: "splitvars: \"none.py\": no such file or folder\n" }

    result = run_command("suggest s.py")
    expect result.exit_code == 1 and result.stdout == ""
    expect result.stderr.starts_with(
      "splitvars: s.py:2: Python 3 can't compile this: Missing paren"
    )
  })
}
