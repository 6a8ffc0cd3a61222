// Recognizes a list of names, so that --replace never destroys one. It has to accept all that
// name_list.parse does, and also a list that has mistakes in it or is saved in another encoding.
import ./list_form { Entry }

// Whether a file is some script's list.
pub fn is_a_list(file: [u8]) -> Bool {
  // No script has a zero byte, but a list does in UTF-32, or in UTF-16 that has lost its mark.
  text = decode(file).replace("\u{0}", "")

  // A bare CR ends a line for some editors, but not for name_list.parse.
  has_an_entry(text) or has_an_entry(text.replace("\r", "\n"))
}

// Reads UTF-16 if the file has its byte order mark, and otherwise UTF-8.
fn decode(file: [u8]) -> Text {
  match file.be16(0) {
    some(0xfeff) => Text.from_utf16(file.chunks(2).filter_map(pair => pair.be16(0)))
    some(0xfffe) => Text.from_utf16(file.chunks(2).filter_map(pair => pair.le16(0)))
    else => file.utf8_lossy()
  }
}

// Python code can only have a list's lines in a comment or between triple quotes.
fn has_an_entry(text: Str) -> Bool {
  for content in list_form.contents(text) {
    if Entry.of(content) is some(entry) and entry.is_well_formed() { return true }
    if content.contains(`"""`) or content.contains("'''") { return false }
  }

  false
}
