// Writes a script with the names that the owner chose.
import ./name_list { Choice, Mistake }
import ./python { Python, Scope, Script }
import ./renaming
import ./reuse
import ./splice { Edit }

// `choices` has the new names, by their lives' ids.
pub fn apply(source: [u8], script: Script, take choices: Map<Text, Choice>) -> List<u8> {
  var edits = List<Edit>()
  for scope in script.scopes {
    names = chosen_names(scope, edit choices, script.encoding)
    edits.append(checked_edits(scope, names, script.encoding))
  }

  if choices.entry_list().min_by(entry => entry.value.line) is some(unused) {
    fail Mistake {
      line: unused.value.line,
      message: "{unused.key} isn't a life that can be renamed",
    }
  }

  splice.apply(source, edits.sorted_by(change => change.start))
}

// Returns the new name at each site, and removes the choices that it has used.
fn chosen_names(scope: Scope, edit choices: Map<Text, Choice>, encoding: Str) -> List<Text> {
  var names = scope.names(), owners = Map<Text, Text>()
  for variable in reuse.variables(scope) {
    for life in variable.lives {
      if not variable.may_rename(life) { continue }
      Choice { name, line } = choices.swap_remove(life.id(scope)) else continue
      if name == variable.name { continue }

      _ = Python.spell(name, encoding) catch e {
        fail Mistake { line, message: "\"{name}\" {e.reason}" }
      }

      if scope.used_names.has(name) {
        fail Mistake { line, message: "\"{name}\" is already used in {scope.title}" }
      }

      owner = owners.get_or_insert(name, variable.name)
      if owner != variable.name {
        fail Mistake { line, message: "\"{name}\" is also given to a life of {owner}" }
      }

      for site in life.sites { names[site] = name }
    }
  }

  names
}

// The owner's mistakes have been refused by now, so only a bug can make one of these checks fail.
fn checked_edits(scope: Scope, names: [Text], encoding: Str) -> List<Edit> {
  require names.size == scope.sites.size

  // Every read sees the same assignments as before.
  claim renaming.keeps_every_link(scope.flow, scope.names(), names)

  // A captured variable stays whole, and a pinned site keeps its name.
  claim every index, site in scope.sites {
    if scope.holds.has(site.name) or site.place is :pinned(_) { names[index] == site.name }
  }

  if not renaming.keeps_every_link(scope.flow, scope.names(), names) {
    panic("the new names would change what a read sees")
  }

  var edits = List<Edit>()
  for index, site in scope.sites {
    if names[index] == site.name { continue }
    if scope.holds.has(site.name) { panic("a variable that has to stay whole was renamed") }
    :movable(span) = site.place else panic("a pinned site was renamed")
    spelling = Python.spell(names[index], encoding) catch _ { panic("a name has no spelling") }
    edits.push(Edit { start: span.start, end: span.end, spelling })
  }

  edits
}
