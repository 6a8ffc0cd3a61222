// The list of names that the owner edits. Apart from comments, it has a line that identifies the
// script, and then one such as `x@12:5 = span` for each life, and such as
// `all x@12:5 = span` for each whole variable.
import codec
import printf
import sha256
import unicode
import ./naming { Proposal }
import ./offers
import ./python { Scope, Script }
import ./reuse { Life }
import ./wholes { Whole }

const introduction = """
  # Each life of a reused variable has a line below. Edit the name after its "=".
  # To leave a life as it is, delete its line. Lives of one variable may share a name.
  """

// A life is summed up in a few lines, however large it is.
const assignments_shown = 3
const numbers_shown = 10
const excerpt_bytes = 90

const fingerprint_bytes = 32

fn fingerprint(source: [u8]) -> Text { codec.hex(sha256.sha256(source)) }

pub fn write(source: [u8], script: Script) -> Text {
  offered = offers.find(script)
  proposals = naming.propose(script, offered.candidates)
  var body = ""
  for at, scope in script.scopes {
    for variable in offered.variables[at] {
      body.add("\n## {variable.name} has {variable.lives.size} lives in {scope.title}\n")
      if variable.hold is some(hold) {
        body.add("# It stays whole, because {hold.reason}.\n")
        continue
      }

      for life in variable.lives {
        body.add("\n{summary(script, scope, life)}")
        if life.pin is some(pin) {
          body.add("# This life stays {variable.name}, because {pin.reason}.\n")
        } else {
          id = life.id(scope)
          proposal = proposals.get(id) else panic("a life that may be renamed has a proposal")
          body.add("{id} = {with_remark(proposal)}\n")
        }
      }
    }
  }

  if body.is_empty() { body = "\n# No variable in this script can be split.\n" }
  for whole in offered.wholes { body.add("\n{whole_entry(script, whole, proposals)}") }
  "{introduction}\nscript = {fingerprint(source)}\n{body}"
}

fn with_remark(proposal: Proposal) -> Text {
  if proposal.basis is some(kind) { "{proposal.name}  # from {kind.source}" } else { proposal.name }
}

fn whole_entry(script: Script, whole: Whole, proposals: Map<Text, Proposal>) -> Text {
  scope = script.scopes[whole.scope]
  heading = "## All of {whole.name} in {scope.title}\n"
  if whole.reason_to_keep_name() is some(reason) {
    return "{heading}# It keeps its name, because {reason}.\n"
  }

  name = if proposals.get(whole.id()) is some(proposal) {
    with_remark(proposal)
  } else {
    whole.name
  }

  "{heading}{summary(script, scope, whole.places)}{whole.id()} = {name}\n"
}

fn summary(script: Script, scope: Scope, life: Life) -> Text {
  var text = ""
  assigned = line_numbers(scope, life.assignments)
  for number in assigned.first_items(assignments_shown) {
    text.add("# {number} | {excerpt(script.lines[number - 1])}\n")
  }

  if assigned.size > assignments_shown {
    text.add("# Also assigned on {describe_lines(assigned[assignments_shown..])}.\n")
  }

  reads = line_numbers(scope, life.reads)
  text + if reads.is_empty() { "# Never read.\n" } else { "# Read on {describe_lines(reads)}.\n" }
}

fn line_numbers(scope: Scope, sites: [Size]) -> List<Size> {
  var numbers = sites.map(site => scope.sites[site].line)
  numbers.dedup()
  numbers
}

fn describe_lines(numbers: [Size]) -> Text {
  shown = numbers.first_items(numbers_shown).map(number => "{number}").join(", ")
  if numbers.size == 1 { return "line {shown}" }
  if numbers.size <= numbers_shown { return "lines {shown}" }
  "lines {shown} and {numbers.size - numbers_shown} more"
}

fn excerpt(line: Str) -> Text {
  code = line.trim()
  shown = printf.replace_control_chars(code.first_bytes(excerpt_bytes).replace("\t", " "))
  if code.size > excerpt_bytes { "{shown}..." } else { shown }
}

// A name that the owner has given, and the line of the list that it's on.
pub data Choice { name: Text, line: Size }

pub data Mistake { line: Size?, message: Text }

// Whether a line of the list, or its id, is for a whole variable.
pub fn is_for_a_whole(line: [u8]) -> Bool { line.cut('#').0.cut('=').0.contains("all ") }

// Whether a file is some script's list, even one with mistakes in it.
pub fn is_a_list(file: [u8]) -> Bool {
  // No script has a zero byte, but a list does in UTF-32, or in UTF-16 that has lost its mark.
  text = decode(file).replace("\u{0}", "")

  // A bare CR ends a line for some editors, but not for `parse`.
  has_an_entry(text) or has_an_entry(text.replace("\r", "\n"))
}

// Reads UTF-16 if the file has its byte order mark, and otherwise UTF-8.
fn decode(file: [u8]) -> Text {
  match file.be16(0) {
    some(0xfeff) => Text.from_utf16(file.chunks(2).filter_map(pair => pair.be16(0)))
    some(0xfffe) => Text.from_utf16(file.chunks(2).filter_map(pair => pair.le16(0)))
    else => file.utf8_lossy()
  }
}

// Python code can only have a list's lines in a comment or between triple quotes.
fn has_an_entry(text: Str) -> Bool {
  for line in text.trim_prefix("\u{feff}").lines() {
    content = line.cut('#').0
    if is_an_entry(content) { return true }
    if content.contains(`"""`) or content.contains("'''") { return false }
  }

  false
}

fn is_an_entry(content: Str) -> Bool {
  (left, some(right)) = content.cut('=') else return false
  id = unicode.trim(left)
  if id == "script" {
    return codec.from_hex(unicode.trim(right))?.size == fingerprint_bytes
  }

  (name, some(place)) = id.trim_prefix("all ").cut('@') else return false
  (line, some(column)) = place.cut(':') else return false
  name.bytes.all(byte => byte.is_letter() or byte.is_digit() or byte == '_' or byte >= 0x80)
    and line.to_u64() is not none
    and column.to_u64() is not none
}

// Returns the choices by their ids, provided that the list was made for this very script.
pub fn parse(list: [u8], source: [u8]) -> Map<Text, Choice> {
  text = list.utf8() else fail Mistake { line: none, message: "the list has to be saved as UTF-8" }
  var entries = Map<Text, Choice>()
  for index, written in text.trim_prefix("\u{feff}").lines() {
    line = index + 1
    content = unicode.trim(written.cut('#').0)
    if content.is_empty() { continue }

    (left, some(right)) = content.cut('=')
      else fail Mistake { line, message: "expected a line such as x@12:5 = name" }

    id = unicode.trim(left)
    if entries.get(id) is some(earlier) {
      fail Mistake { line, message: "{id} is on line {earlier.line} too" }
    }

    entries[id] = Choice { name: unicode.trim(right), line }
  }

  script = entries.swap_remove("script")
    else fail Mistake { line: none, message: "the list has lost its \"script =\" line" }

  if script.name != fingerprint(source) {
    fail Mistake {
      line: script.line,
      message: "the list is for another script, or the script has changed since",
    }
  }

  entries
}
