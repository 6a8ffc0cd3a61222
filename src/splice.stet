// Replaces names in a script's bytes, and leaves the rest alone.

// The bytes of a name in the script's own encoding.
pub type Spelling = List<u8> where it.all(byte => is_name_byte(byte))

pub fn is_name_byte(byte: u8) -> Bool {
  byte is 'a'..='z' | 'A'..='Z' | '0'..='9' | '_' | 128..=255
}

// Puts `spelling` in place of the bytes from `start` up to `end`.
pub data Edit { start: Size, end: Size, spelling: Spelling }

// Whether the edits are in order, don't overlap, and replace only the bytes of names.
pub fn fit(source: [u8], edits: [Edit]) -> Bool {
  every index, change in edits {
    (index == 0 or edits[index - 1].end <= change.start)
      and change.start <= change.end <= source.size
      and source[change.start..change.end].all(byte => is_name_byte(byte))
  }
}

// Where the text that follows all of the edits begins.
spec fn end_of(edits: [Edit]) -> Int {
  if edits.last() is some(last) { last.end } else { 0 }
}

// The text as far as the end of the last edit: each stretch between edits, and then a new name.
spec fn edited_part(source: [u8], edits: [Edit]) -> [u8] {
  last = edits.last() else return []
  earlier = edits[..edits.size - 1]
  if not (end_of(earlier) <= last.start <= source.size) { return [] }
  edited_part(source, earlier) + source[end_of(earlier)..last.start] + last.spelling
}

// The text with the edits made, and every byte outside them kept, in order.
pub spec fn edited(source: [u8], edits: [Edit]) -> [u8] {
  edited_part(source, edits) + source[min(end_of(edits), source.size)..]
}

// The spaces, line endings, quotes and operators of a text.
pub spec fn punctuation(text: [u8]) -> [u8] { text.filter(byte => not is_name_byte(byte)) }

pub fn apply(source: [u8], edits: [Edit]) -> List<u8> {
  require fit(source, edits)

  claim result == edited(source, edits)

  // No edit can change the layout, or add an operator or a line.
  claim punctuation(result) == punctuation(source)

  var output = List<u8>(), copied = 0
  for index, change in edits {
    invariant copied == end_of(edits[..index]) and copied <= source.size
    invariant output == edited_part(source, edits[..index])
    invariant punctuation(output) == punctuation(source[..copied])

    output.extend(source[copied..change.start])
    output.extend(change.spelling)
    copied = change.end
  }

  output.extend(source[copied..])
  output
}
