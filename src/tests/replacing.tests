// apply --replace, and recognizing the lists that it mustn't replace.
import server/scenarios {
  CommandResult, check_all_or_nothing, check_concurrent, main_host, read_file, read_file_bytes,
  run_command, write_file,
}
import /src/list_detection
import /src/main { with_script }
import /src/name_list

const beam = "x = 4.2\nprint(x)\nx = 12000\nprint(x)\n"
const second_result = "span = 4.2\nprint(span)\nload = 12000\nprint(load)\n"
const touched_up = "# checked by hand\nlength = 4.2\nprint(length)\nweight = 12000\nprint(weight)\n"
const replace_new = "apply s.py second.names --out new.py --replace"

fn beam_list(first: Str, second: Str) -> Text {
  """
    script = 360e0adeed2641beb7602552c42a2802d63e41e40b64d599ed9e730874df2f35
    x@1:1 = {first}
    x@3:1 = {second}
    """
}

fn with_lists(scene: fn()) {
  with_script(beam, () => {
    write_file("first.names", beam_list("length_of_the_beam", "weight_at_the_middle"))
    write_file("second.names", beam_list("span", "load"))
    write_file("bad.names", beam_list("reach", "class"))
    scene()
  })
}

test "--replace creates the result, and then replaces it, round after round" with scenarios {
  with_lists(() => {
    expect run_command("apply s.py first.names --out new.py --replace") == CommandResult {}
    expect read_file("new.py") == run_command("apply s.py first.names").stdout
    expect run_command(replace_new) == CommandResult {}
    expect read_file("new.py") == second_result

    expect run_command("apply s.py bad.names --out new.py --replace") == CommandResult {
      exit_code: 1,
      stderr: "splitvars: bad.names:3: \"class\" is a Python keyword\n",
    }

    refused = run_command("apply s.py first.names --out new.py")
    expect refused.exit_code == 2 and refused.stdout == "" and refused.stderr.contains("exists")
    expect read_file("new.py") == second_result

    expect run_command("suggest new.py --all").stdout.lines()[2..].join("\n") == """
      script = 19bbb4ef87208986c8811fe8d7a9b1472264ee71d7b7559e6151829f3c7fd415

      # No variable in this script can be split.

      ## All of span in the top level
      # 1 | span = 4.2
      # Read on line 2.
      all span@1:1 = span

      ## All of load in the top level
      # 3 | load = 12000
      # Read on line 4.
      all load@3:1 = load
      """
  })
}

test "nothing is left of the file that's replaced" with scenarios {
  with_lists(() => {
    write_file("new.py", each(touched_up, "", "print 'half", beam, beam.repeat(500)))
    expect run_command(replace_new) == CommandResult {}
    expect read_file("new.py") == second_result
  })
}

test "a result has the same bytes whether it's created or replaced" with scenarios {
  with_script("", () => {
    start = each(concat(["# coding: latin-1\r\n# ", [0xe9], "\r\n"]), concat(["\u{feff}"]))
    write_file("s.py", concat([start, "x = 1\r\nx = 2"]))
    write_file("names", run_command("suggest s.py").stdout)
    expect run_command("apply s.py names --out plain.py") == CommandResult {}
    expect read_file_bytes("plain.py") == concat([start, "x_1 = 1\r\nx_2 = 2"])
    for _ in 0..2 {
      expect run_command("apply s.py names --out new.py --replace") == CommandResult {}
      expect read_file_bytes("new.py") == read_file_bytes("plain.py")
    }
  })
}

test "--replace is only for apply with --out, and is in its help" with scenarios {
  with_lists(() => {
    refused = run_command("apply s.py {each("second.names", "bad.names")} --replace")
    expect refused.exit_code == 2 and refused.stdout == "" and refused.stderr.contains("--out")
    expect run_command("suggest s.py --out names --replace").exit_code == 2
    expect read_file("names") is none
    expect run_command("apply --help").stdout.contains("--replace")
    expect run_command("--help").stdout.contains("--replace")
    expect not run_command("suggest --help").stdout.contains("--replace")
  })
}

test "--replace never replaces the script or its list" with scenarios {
  (name, what) = each(("s.py", "the script"), ("second.names", "the list"))
  with_lists(() => {
    write_file("sub/other.py", "")
    out = "{each("", "./", "sub/../")}{name}"
    expect run_command("apply s.py second.names --out {out} --replace") == CommandResult {
      exit_code: 2,
      stderr: "splitvars: --out is {what}, which is never replaced\n",
    }

    expect read_file("s.py") == beam and read_file("second.names") == beam_list("span", "load")
  })
}

test "a file that can't be written is reported" with scenarios {
  with_lists(() => {
    write_file("sub/kept.py", touched_up)
    out = each("sub", "none/new.py", "sub/kept.py/new.py")
    refused = run_command("apply s.py second.names --out {out} --replace")
    expect refused.exit_code == 2 and refused.stdout == "" and refused.stderr.contains(out)
    expect read_file("sub/kept.py") == touched_up
  })
}

test "a bad script or a full disk leaves the earlier result" with scenarios {
  with_lists(() => {
    write_file("new.py", touched_up)
    main_host().edit_disk(disk => { disk.free_bytes = 10 })
    expect run_command(replace_new).exit_code == 2
    expect read_file("new.py") == touched_up

    write_file("s.py", "print x")
    expect run_command(replace_new).exit_code == 1
    expect read_file("new.py") == touched_up
  })
}

test "whatever fails, the file is the earlier result or the new one" with scenarios {
  with_lists(() => {
    if each(true, false) { write_file("new.py", touched_up) }
    check_all_or_nothing(replace_new)
  })
}

test "of two runs that replace one file, one's result is left whole" with scenarios {
  with_lists(() => {
    if each(true, false) { write_file("new.py", touched_up) }
    check_concurrent(replace_new, "apply s.py first.names --out new.py --replace")
  })
}

test "--replace never replaces another list, even one with mistakes" with scenarios {
  edited = beam_list("reach", "weight")
  with_lists(() => {
    write_file("other.py", `x = """a"""; x = 2; y = 3`)
    list: List<u8> = each(
      concat([edited]),
      concat([run_command("suggest other.py --all").stdout]),
      concat(["\u{feff}{edited.lines()[0]}\r\n"]),
      concat(["ask Ann\n", edited.replace("=", "").replace("script", "script=")]),
      concat(["# it has lost its script line\n  x@1:1 = h", [0xf6], "he"]),
      concat(["# 1 | Δ_2 = '''\nall Δ_2@1:1=reach"]),
    )
    write_file("old", list)
    expect run_command("apply s.py second.names --out old --replace") == CommandResult {
      exit_code: 2,
      stderr: "splitvars: --out is a list of names, which is never replaced\n",
    }

    expect read_file_bytes("old") == list
  })
}

test "--replace never replaces a list that's saved as UTF-16, or with bare CRs" with scenarios {
  edited = "# Checked by hand.\n{beam_list("length", "weight")}\n"
  list: List<u8> = each(
    concat([edited.replace("\n", "\r")]),
    concat([[0xff, 0xfe], edited.bytes.flat_map(byte => concat([[byte, 0]]))]),
    concat([[0xfe, 0xff], edited.bytes.flat_map(byte => concat([[0, byte]]))]),
  )
  with_lists(() => {
    write_file("old", list)
    expect run_command("apply s.py second.names --out old --replace") == CommandResult {
      exit_code: 2,
      stderr: "splitvars: --out is a list of names, which is never replaced\n",
    }

    expect read_file_bytes("old") == list
  })
}

type Encoding = utf8 | utf16_little | utf16_big

// What an editor writes for some text. UTF-16 always has its byte order mark.
fn saved(text: Str, encoding: Encoding, line_ending: Str, is_marked: Bool) -> List<u8> {
  lines = text.replace("\n", line_ending)
  if encoding == :utf8 {
    return concat([if is_marked { "\u{feff}" } else { "" }, lines])
  }

  var units = List<u16>(), bytes = List<u8>()
  units.extend_utf16("\u{feff}{lines}")
  for unit in units {
    if encoding == :utf16_big { bytes.put_be16(unit) } else { bytes.put_le16(unit) }
  }

  bytes
}

test "a list is known whatever its remarks say, and however it's saved" (
  remarks: List<Text>,
  is_marked: Bool,
) {
  comments = remarks.map(remark => "# {remark.replace("\n", " ").replace("\r", " ")}\n").join("")
  entries = each(beam_list("span", "load"), beam_list("", "").lines()[0], "all Δ@1:1 = höhe")
  encoding = each(Encoding.all)
  line_ending = each("\n", "\r\n", "\r")
  list = saved("{comments}{entries}\n{comments}", encoding, line_ending, is_marked)
  expect list_detection.is_a_list(list)
  expect list_detection.is_a_list(concat([list, [0xd8]]))  // It may end in half a character.

  script = "{comments}# {entries.replace("\n", "\n# ")}\n'''\n{entries}\n'''\n{beam}"
  expect not list_detection.is_a_list(saved(script, encoding, line_ending, is_marked))
}

test "a list is known in UTF-32, and in UTF-16 that has lost its mark" {
  list = beam_list("span", "load")
  expect list_detection.is_a_list(saved(list, each(:utf16_little, :utf16_big), "\r\n", true)[2..])

  var little = List<u8>(), big = List<u8>()
  for character in "\u{feff}{list}".chars {
    little.put_le32(u32(Int(character)))
    big.put_be32(u32(Int(character)))
  }

  expect list_detection.is_a_list(little) and list_detection.is_a_list(big)
}

test "a list that apply accepts is known, even with a CR in a remark" {
  list = "# note\r{each("", "'''", `"""`)}\n{beam_list("span", "load")}"
  expect name_list.parse(list, beam).size == 2
  expect list_detection.is_a_list(list)
}

test "a result that only resembles a list, or quotes one, is replaced" with scenarios {
  list = beam_list("span", "load")
  touch = each(
    "script = 12",
    "script = '{list.lines()[0].trim_prefix("script = ")}'",
    "y = m@2\nv[m@1:2] = 0",
    "print('x@1:1 = span')",
    "# {list.replace("\n", "\n# ")}",
    "'''Made from\n{list}\n'''",
    "names = \"\"\"\n{list}\n\"\"\"",
  )
  with_lists(() => {
    write_file("new.py", "{touch}\n{touched_up}")
    expect run_command(replace_new) == CommandResult {}
    expect read_file("new.py") == second_result
  })
}
