// Reads the names that the owner has chosen from their list.
import ./list_form { Entry }

// A name that the owner has given, and the line of the list that it's on.
pub data Choice { name: Text, line: Size }

pub data Mistake { line: Size?, message: Text }

// Whether Python has to be asked about whole variables. Any mistake is left for `parse` to report.
pub fn names_a_whole(list: [u8]) -> Bool {
  text = list.utf8() else return false
  list_form.contents(text)
    .any(content => Entry.of(content) is some(entry) and list_form.is_for_a_whole(entry.id))
}

// Returns the choices by their ids, provided that the list was made for this very script.
pub fn parse(list: [u8], source: [u8]) -> Map<Text, Choice> {
  text = list.utf8() else fail Mistake { line: none, message: "the list has to be saved as UTF-8" }
  var entries = Map<Text, Choice>()
  for index, content in list_form.contents(text) {
    line = index + 1
    if content.is_empty() { continue }

    entry = Entry.of(content)
      else fail Mistake { line, message: "expected a line such as x@12:5 = name" }

    if entries.get(entry.id) is some(earlier) {
      fail Mistake { line, message: "{entry.id} is on line {earlier.line} too" }
    }

    entries[entry.id] = Choice { name: entry.value, line }
  }

  script = entries.swap_remove(list_form.script_id)
    else fail Mistake { line: none, message: "the list has lost its \"script =\" line" }

  if script.name != list_form.fingerprint(source) {
    fail Mistake {
      line: script.line,
      message: "the list is for another script, or the script has changed since",
    }
  }

  entries
}
