// Writes the list of names that the owner edits.
import printf
import ./list_form { Entry }
import ./naming { Proposal }
import ./offers
import ./python { Scope, Script }
import ./reuse { Life }
import ./wholes { Whole }

const introduction = """
  # Each life of a reused variable has a line below. Edit the name after its "=".
  # To leave a life as it is, delete its line. Lives of one variable may share a name.
  """

// A life is summed up in a few lines, however large it is.
const assignments_shown = 3
const numbers_shown = 10
const excerpt_bytes = 90

pub fn write(source: [u8], script: Script) -> Text {
  offered = offers.find(script)
  proposals = naming.propose(script, offered.candidates)
  var body = ""
  for at, scope in script.scopes {
    for variable in offered.variables[at] {
      body.add("\n## {variable.name} has {variable.lives.size} lives in {scope.title}\n")
      if variable.hold is some(hold) {
        body.add("# It stays whole, because {hold.reason}.\n")
        continue
      }

      for life in variable.lives {
        body.add("\n{summary(script, scope, life)}")
        if life.pin is some(pin) {
          body.add("# This life stays {variable.name}, because {pin.reason}.\n")
        } else {
          id = life.id(scope)
          proposal = proposals.get(id) else panic("a life that may be renamed has a proposal")
          body.add(proposal_line(id, proposal))
        }
      }
    }
  }

  if body.is_empty() { body = "\n# No variable in this script can be split.\n" }
  for whole in offered.wholes { body.add("\n{whole_entry(script, whole, proposals)}") }
  fingerprint = list_form.fingerprint(source)
  "{introduction}\n{Entry { id: list_form.script_id, value: fingerprint }.line()}{body}"
}

fn proposal_line(id: Str, proposal: Proposal) -> Text {
  Entry { id, value: proposal.name }.line(proposal.basis.map(kind => "from {kind.source}"))
}

fn whole_entry(script: Script, whole: Whole, proposals: Map<Text, Proposal>) -> Text {
  scope = script.scopes[whole.scope]
  heading = "## All of {whole.name} in {scope.title}\n"
  if whole.reason_to_keep_name() is some(reason) {
    return "{heading}# It keeps its name, because {reason}.\n"
  }

  id = whole.id()
  line = if proposals.get(id) is some(proposal) {
    proposal_line(id, proposal)
  } else {
    Entry { id, value: whole.name }.line()
  }

  "{heading}{summary(script, scope, whole.places)}{line}"
}

fn summary(script: Script, scope: Scope, life: Life) -> Text {
  var text = ""
  assigned = line_numbers(scope, life.assignments)
  for number in assigned.first_items(assignments_shown) {
    text.add("# {number} | {excerpt(script.lines[number - 1])}\n")
  }

  if assigned.size > assignments_shown {
    text.add("# Also assigned on {describe_lines(assigned[assignments_shown..])}.\n")
  }

  reads = line_numbers(scope, life.reads)
  text + if reads.is_empty() { "# Never read.\n" } else { "# Read on {describe_lines(reads)}.\n" }
}

fn line_numbers(scope: Scope, sites: [Size]) -> List<Size> {
  var numbers = sites.map(site => scope.sites[site].line)
  numbers.dedup()
  numbers
}

fn describe_lines(numbers: [Size]) -> Text {
  shown = numbers.first_items(numbers_shown).map(number => "{number}").join(", ")
  if numbers.size == 1 { return "line {shown}" }
  if numbers.size <= numbers_shown { return "lines {shown}" }
  "lines {shown} and {numbers.size - numbers_shown} more"
}

fn excerpt(line: Str) -> Text {
  code = line.trim()
  shown = printf.replace_control_chars(code.first_bytes(excerpt_bytes).replace("\t", " "))
  if code.size > excerpt_bytes { "{shown}..." } else { shown }
}
