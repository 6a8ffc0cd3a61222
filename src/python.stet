// What Python's ast and symtable say about a script. python.py answers the port, and the work is
// done in analysis/. The script is only ever parsed, and never run.
import ./flow { Flow }
import ./splice { Spelling }

// Why a site, and so its whole life, has to keep its name.
pub table Pin | reason: Str {
  parameter   | "it's a parameter, which callers may name"
  imported    | "it's imported"
  defined     | "it's a def or a class"
  builtin     | "it may be Python's builtin of that name"
  starred     | "it may come from an `import *`"
  printed     | "an f-string prints its name"
  unlocated   | "its place in the text couldn't be found"
}

// Where a name's bytes are in the file.
pub data Span { start: Size, end: Size }

pub type Place = movable(Span) | pinned(Pin)

// Where some words about a site were found, and how far to trust them.
pub table ClueKind | weight: Int | source: Str {
  definition       | 8           | "a comment"  // as in "x is the span"
  comment_beside   | 6           | "a comment"
  prompt           | 6           | "a prompt"
  label            | 5           | "a printed label"
  parameter        | 4           | "a parameter"
  comment_above    | 3           | "a comment"
  counter          | 1           | "its use as a loop counter"
}

pub data Clue { kind: ClueKind, text: Text }

// What's known of a site that its scope's flow leaves out, since it's in nested code or an
// annotation, or in a `global` or `nonlocal` statement. `scopes` are the ones that enclose the site
// inside its variable's own.
pub data Nesting { scopes: List<Size>, is_read: Bool, is_assigned: Bool }

// Lines and columns count from 1. A builtin is assigned at line 0.
pub data Site {
  name: Text,
  line: Size,
  column: Size,
  place: Place,
  is_set_to_none: Bool,
  clues: List<Clue>,
  nesting: Nesting?,
}

pub fn Site.pin(self) -> Pin? {
  if @place is :pinned(pin) { pin } else { none }
}

// Whether the text has the name there, as it doesn't for a builtin or an `import *`.
pub fn Site.is_written(self) -> Bool { @nesting is not none or (@line > 0 and @pin() != :starred) }

pub fn Site.nested_scopes(self) -> [Size] {
  if @nesting is some(nesting) { nesting.scopes } else { [] }
}

// Why a variable can't be split. All but `captured`, `open_file` and `released` also keep it from
// being renamed as a whole. analysis/holds.py says which is given if there are several.
pub table Hold | reason: Str {
  captured     | "a nested function or class uses it"
  looked_up    | "the script looks variables up by name, as eval, locals() and globals() do"
  receiver     | "super() reads it"
  quoted       | "it's mentioned in a string that a library may evaluate"
  annotated    | "it's in a type annotation, or has one without a value"
  recorded     | "it's annotated, and the script mentions __annotations__"
  exported     | "__all__ lists it"
  special      | "names like it have a special meaning"
  open_file    | "it may hold a file that's only closed by being reassigned"
  released     | "it's set to None, which may be meant to free or close its value"
  in_a_class   | "a class body assigns that name"
}

// The top level of a script, or one function. Its sites mention only its own variables. A lambda,
// a generator expression or a class that encloses a site is a scope too, with only names in use.
pub data Scope {
  title: Text,
  flow: Flow,
  sites: List<Site>,
  holds: Map<Text, Hold>,
  used_names: Set<Text>,  // These mean something here already, so a new name would hide them.

  // The variables that include no parameter, import, def or class, if they were asked for. Every
  // place that means one of them is among the sites.
  wholes: Set<Text>,
  whole_holds: Map<Text, Hold>,  // Why some of those keep their names even so.
} where sites.size == flow.site_count and sites.all(site => used_names.has(site.name))

pub fn Scope.may_rename_whole(self, name: Str) -> Bool {
  @wholes.has(name) and not @whole_holds.has(name)
}

pub fn Scope.names(self) -> List<Text> { @sites.map(site => copy site.name) }

// The same, for claims.
pub spec fn Scope.old_names(self) -> [Text] { @sites.map(site => site.name) }

pub data Script { encoding: Text, lines: List<Text>, scopes: List<Scope> }
  where scopes.all(
    scope => scope.sites.all(site => site.nested_scopes().all(at => at < scopes.size))
  )

// The script is one that Python refuses to compile.
pub data NotPython { line: Size?, message: Text }

// Why no variable can be given a name.
pub table BadName | reason: Str {
  malformed       | "isn't a Python name"
  keyword         | "is a Python keyword"
  builtin         | "would hide one of Python's builtins"
  special         | "has a special meaning in Python"
  not_normal      | "has a letter that Python would read as another"
  not_encodable   | "can't be written in the script's encoding"
}

pub port Python {
  analyze(source: [u8], with_wholes: Bool) readonly -> Script fails NotPython
  spell(name: Str, encoding: Str) readonly -> Spelling fails BadName
}

// What Python said of some names. Claims can't ask it themselves, so they read its answers here.
pub type Spellings = Map<Text, Answer>
pub type Answer = spelled(Spelling) | refused(BadName)

pub fn spell_all(names: [Text], encoding: Str) -> Spellings {
  claim every name in names { result.has(name) }
  claim every name, answer in result {
    if answer is :spelled(spelling) {
      any Python.spell(asked, used) returned given {
        asked == name and used == encoding and given == spelling
      }
    } else {
      Python.spell(name: name, encoding: encoding) failed BadName
    }
  }

  var answers = Spellings()
  for name in names {
    answers[name] = Answer.spelled(Python.spell(name, encoding)) catch e { :refused(e) }
  }

  answers
}
