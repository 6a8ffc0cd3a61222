// The form of a list's lines, for all that writes, reads or recognizes one.
//
// A line may end in a remark, which starts with "#". The rest of it is blank, or is an entry:
//   script = FINGERPRINT
//   x@12:5 = span         for the life of x that's first seen at line 12, column 5
//   all x@12:5 = span     for the whole variable that's first assigned there
import codec
import sha256
import unicode

pub const script_id = "script"
const whole_mark = "all "
const fingerprint_bytes = 32

// What's on each line, without its remark or the space around it.
pub fn contents(text: Str) -> List<Str> {
  text.trim_prefix("\u{feff}").lines().map(line => unicode.trim(line.cut('#').0))
}

pub data Entry { id: Str, value: Str }

// Takes anything with an "=" for an entry, so that a mistake in either side can be named.
pub fn Entry.of(content: Str) -> Entry? {
  (id, some(value)) = content.cut('=') else return none
  Entry { id: unicode.trim(id), value: unicode.trim(value) }
}

pub fn Entry.line(self, remark: Text? = none) -> Text {
  if remark is some(words) { "{@id} = {@value}  # {words}\n" } else { "{@id} = {@value}\n" }
}

// Whether it could be in some script's list. It may give any name, since that's the owner's to
// edit.
pub fn Entry.is_well_formed(self) -> Bool {
  if @id == script_id { return codec.from_hex(@value)?.size == fingerprint_bytes }

  (name, some(place)) = @id.trim_prefix(whole_mark).cut('@') else return false
  (line, some(column)) = place.cut(':') else return false
  name.bytes.all(byte => byte.is_letter() or byte.is_digit() or byte == '_' or byte >= 0x80)
    and line.to_u64() is not none
    and column.to_u64() is not none
}

pub fn fingerprint(source: [u8]) -> Text { codec.hex(sha256.sha256(source)) }

pub fn life_id(name: Str, line: Size, column: Size) -> Text { "{name}@{line}:{column}" }

pub fn whole_id(name: Str, line: Size, column: Size) -> Text {
  "{whole_mark}{life_id(name, line, column)}"
}

// Whether an id seems to be meant for a whole variable, even if it has a mistake in it.
pub fn is_for_a_whole(id: Str) -> Bool { id.contains(whole_mark) }
