// Writes a script with the names that the owner chose.
import ./name_list { Choice, Mistake }
import ./python { Scope, Script, Spellings }
import ./reuse
import ./rewrite

// `choices` has the new names, by their lives' ids.
pub fn apply(
  source: [u8],
  script: Script,
  take choices: Map<Text, Choice>,
  spellings: Spellings,
) -> List<u8> {
  claim if succeeds { rewrite.is_safe_split(source, script, spellings, result) }

  var names = List<List<Text>>()
  for scope in script.scopes { names.push(chosen_names(scope, edit choices, spellings)) }

  if choices.entry_list().min_by(entry => entry.value.line) is some(unused) {
    fail Mistake {
      line: unused.value.line,
      message: "{unused.key} isn't a life that can be renamed",
    }
  }

  rewrite.with_names(source, script, names, spellings)
}

// Returns the new name at each site, and removes the choices that it has used.
fn chosen_names(scope: Scope, edit choices: Map<Text, Choice>, spellings: Spellings) -> List<Text> {
  var names = scope.names(), owners = Map<Text, Text>()
  for candidate in reuse.candidates(scope, reuse.variables(scope)) {
    Choice { name, line } = choices.swap_remove(candidate.id) else continue
    if name == candidate.old_name { continue }

    if spellings.get(name) is some(:refused(problem)) {
      fail Mistake { line, message: "\"{name}\" {problem.reason}" }
    }

    if scope.used_names.has(name) {
      fail Mistake { line, message: "\"{name}\" is already used in {scope.title}" }
    }

    owner = owners.get_or_insert(name, candidate.old_name)
    if owner != candidate.old_name {
      fail Mistake { line, message: "\"{name}\" is also given to a life of {owner}" }
    }

    for site in candidate.sites { names[site] = name }
  }

  names
}
