// Turns a few words of English, such as a comment, into a name.
import unicode

const max_words = 4

// These say nothing about the quantity itself.
const fillers: Set<Text> = word_set("""
  a an the this that these its our my each every all now next then here just again also first let
  we i use get set find compute calculate calc enter input please give type read print loop over
  note what is are was be
  """)

// Once a name has begun, one of these ends it, as in "load at midspan".
const connectives: Set<Text> = word_set("""
  in at on for from to with by per as if when where which and or is are was equals using
  """)

// A comment such as "# mm" gives only a unit.
const units: Set<Text> = word_set("""
  mm cm km m2 m3 mm2 mm3 mm4 ft feet inch inches meters metres kg lb lbs lbf kn knm nm kip kips pa
  kpa mpa gpa psi ksi deg degrees rad radians sec ms hz rpm kw in
  """)

fn word_set(text: Str) -> Set<Text> { Set.of(text.words().map(word => copy word)) }

// The names that a text's clauses suggest, in order. What's in brackets is left out.
pub fn suggested_by(text: Str) -> List<Text> { clauses(text).filter_map(words => name_from(words)) }

fn clauses(text: Str) -> List<List<Text>> {
  var plain = "", depth = 0
  for character in unicode.lower(text).chars {
    match character {
      '(' | '[' => depth += 1
      ')' | ']' if depth > 0 => depth -= 1
      _ if depth > 0 => {}
      '\'' | '’' => {}
      ',' | ';' | ':' | '=' | '?' | '!' | '\n' => plain.push(',')
      _ if unicode.is_letter(character) or character.is_digit() => plain.push_char(character)
      else => plain.push(' ')
    }
  }

  plain.split(',').map(clause => clause.words().map(word => copy word))
}

fn name_from(clause: [Text]) -> Text? {
  var words = List<Text>()
  for at, word in clause {
    if words.size == max_words or (not words.is_empty() and connectives.has(word)) { break }
    is_filler = match word {
      "of" => words.is_empty()
      "step" => words.is_empty() and clause.get(at + 1) != "size"  // as in "Step 2"
      else => fillers.has(word)
    }

    if is_filler or units.has(word) or word.char_count() == 1 or word[0].is_digit() { continue }
    words.push(word)
  }

  if words.last() == "of" { _ = words.pop() }
  if words.is_empty() { none } else { words.join("_") }
}
