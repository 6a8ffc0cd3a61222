// How Python reads a script's text and spells a name. The rest of its report is tested in tests/,
// by topic, with these helpers.
import ./lives
import ./splice { Edit }
import ./tests/written_files/common { is_left_open }

// The script with a number after each name that has several lives, unless it has to be kept.
fn numbered_bytes(source: [u8]) -> List<u8> {
  var edits = List<Edit>()
  for scope in Python.analyze(source, false).scopes {
    names = scope.names()
    for name, group in lives.find(scope.flow, names).group_by(life => copy names[life[0]]) {
      if scope.holds.has(name) { continue }
      for index, life in group {
        if group.size == 1 or life.any(site => scope.sites[site].place is :pinned(_)) { continue }
        for site in life {
          :movable(span) = scope.sites[site].place else continue
          edits.push(Edit { start: span.end, end: span.end, spelling: copy "{index + 1}".bytes })
        }
      }
    }
  }

  splice.apply(source, edits.sorted_by(change => change.start))
}

// Takes a script with its lives numbered, and expects the same numbers to be found without them.
// These scripts use no other digits but 0.
pub fn expect_lives(expected: Str) {
  source = expected.bytes.filter(byte => byte is not '1'..='9')
  expect numbered_bytes(source).utf8_lossy() == expected
}

// Why x stays whole at the top level, if it does, when the script goes on like this.
pub fn hold_on_x(rest: Str) -> Hold? {
  Python.analyze("x = 0\n{rest}", false).scopes[0].holds.get("x")
}

// Ways to import something from a module, and to name it afterwards.
pub table Import | text: Str {
  plain          | "import MODULE\nBEFOREMODULE.NAME"
  module_as      | "import MODULE as m\nBEFOREm.NAME"
  name           | "from MODULE import NAME\nBEFORENAME"
  name_as        | "from MODULE import NAME as n\nBEFOREn"
  star           | "from MODULE import *\nBEFORENAME"
}

// Imports a name such as sys.modules, and ends with its use, which comes after `before`.
pub fn Import.of(self, dotted: Str, before: Str = "") -> Text {
  (module, some(name)) = dotted.cut('.') else panic("the name has a module")
  @text.replace("MODULE", module).replace("NAME", name).replace("BEFORE", before)
}

// Why the last scope that has a whole variable of this name can't rename it, if it can't.
pub fn whole_hold(script: Str, name: Str = "x") -> Hold? {
  scopes = Python.analyze(script, true).scopes
  scope = scopes.last_where(scope => scope.wholes.has(name)) else panic("no scope has that whole")
  scope.whole_holds.get(name)
}

test "names are found whatever the encoding and line endings" {
  expect_lives("\u{feff}x1 = 'é'; f('é', x1)\r\nx2 = 0\r\u{c}f(x2)")
  expect_lives("\u{b5}1 = 0; f(\u{3bc}1); \u{3bc}2 = 0")
  expect numbered_bytes(concat(["# coding: latin-1\nx = '", [0xb0], "'; x = x"]))
    == concat(["# coding: latin-1\nx1 = '", [0xb0], "'; x2 = x1"])
}

test "a name needn't be a letter" { expect_lives("℘1 = 0\ntry: f()\nexcept E as ℘2: 0") }

test "a script that Python would refuse is refused" {
  expect Python.analyze("x = 0\nprint x", false) fails NotPython { line: some(2), .. }
  expect Python.analyze("break", false) fails NotPython { line: some(1), .. }
  expect Python.analyze(concat(["\n\n# ", [0xb0]]), false) fails NotPython { line: some(3), .. }
  expect Python.analyze("# coding: nonsense", false) fails NotPython { .. }
  expect Python.analyze("# coding: hex", false) fails NotPython { .. }
  expect Python.analyze([0], false) fails NotPython { .. }
}

test "names are found inside f-strings" {
  expect_lives("x1 = 0; f'x \{x1} \{\{x}} \{x1!r:>\{x1}} \{x1.x} \{\"x\"}'; x2 = 0")
  expect_lives("f1 = r1 = n1 = 0; f'é\\n \{f1!r}\{r1}\{n1}'; f2 = r2 = n2 = 0")
  expect_lives(
    "x1 = 0; (f'\{x1}' 'x' # x\n  f\"\"\"\r\n x \{x1}\n\{f'\{x1}' +\n x1}\"\"\"); x2 = 0"
  )
  expect_lives("x1 = 0; f'\{[x for x in x1]}'; x2 = 0")
}

test "the names in use are those that a new name would hide" {
  scopes =
    Python.analyze("a = 0\ndef f(b):\n c = [d for d in a]\n def g(e): return c + h", false).scopes
  expect scopes[0].used_names == Set.of(["a", "f", "h"])
  expect scopes[1].used_names.has_all(Set.of(["a", "b", "c", "d", "g", "h"]))
  expect not scopes[1].used_names.has("e")
}

test "a name is spelled in the script's encoding, if a variable can have it" {
  expect Python.spell("höhe", "utf-8") == "höhe".bytes
  expect Python.spell("höhe", "latin-1") == concat(["h", [0xf6], "he"])
  expect Python.spell("σ", "latin-1") fails :not_encodable
  expect Python.spell(each("", "2x", "a b", "a.b", "a\n"), "utf-8") fails :malformed
  expect Python.spell(each("lambda", "None"), "utf-8") fails :keyword
  expect Python.spell(each("max", "exit"), "utf-8") fails :builtin
  expect Python.spell(each("_", "__all__", "__x", "_A__x"), "utf-8") fails :special
  expect Python.spell("ｉｆ", "utf-8") fails :not_normal
}

test "a script may nest as deeply as Python allows, and no deeper" {
  expect_lives("x1 = 0; f(x1{" + x1".repeat(2900)}); x2 = 0")
  expect_lives("x1 = 0\nif a: 0\n{"elif x1: 0\n".repeat(900)}x2 = 0")
  expect not is_left_open("f = open(a, 'w'); x = f{" + f".repeat(2900)}")
  expect Python.analyze("x{"+x".repeat(200_000)}", false) fails NotPython { .. }
  expect Python.analyze("{"-".repeat(100_000)}x", false) fails NotPython { .. }
}
