// Writes a script with the names that the owner chose.
import ./name_list { Choice, Mistake }
import ./naming { Proposal }
import ./python { Scope, Script, Spellings }
import ./reuse { Candidate }
import ./rewrite

// The new names, by their lives' ids.
pub type Choices = Map<Text, Choice>

pub fn apply(source: [u8], script: Script, choices: Choices, spellings: Spellings) -> List<u8> {
  proved require are_answered(choices, spellings)
  claim if succeeds { rewrite.is_safe_split(source, script, spellings, result) }

  // The names that are written are those that were chosen.
  claim every candidates: List<List<Candidate>> {
    if succeeds and are_candidates(script, candidates) {
      any names: List<List<Text>> {
        rewrite.is_written(source, script, names, spellings, result)
          and every at, scope in script.scopes {
            follows(scope, candidates[at], choices, names[at])
          }
      }
    }
  }

  // The proposed names aren't refused, even if some are left out.
  claim every candidates: List<List<Candidate>>, proposals: List<Map<Text, Proposal>> {
    if are_candidates(script, candidates)
        and is_as_proposed(script, candidates, proposals, choices, spellings) {
      succeeds
    }
  }

  candidates = script.scopes.map(scope => reuse.candidates(scope, reuse.variables(scope)))
  names = chosen_names(script, candidates, choices, spellings)
  rewrite.with_names(source, script, names, spellings)
}

pub spec fn are_answered(choices: Choices, spellings: Spellings) -> Bool {
  every _, choice in choices { spellings.has(choice.name) }
}

spec fn are_candidates(script: Script, candidates: [List<Candidate>]) -> Bool {
  candidates.size == script.scopes.size and every at, scope in script.scopes {
    reuse.candidates(scope, reuse.variables(scope)) == candidates[at]
  }
}

// Whether each site has the new name of a life that it's in, or else its old name.
spec fn follows(scope: Scope, candidates: [Candidate], choices: Choices, names: [Text]) -> Bool {
  names.size == scope.sites.size and every site, name in names {
    any candidate in candidates {
      candidate.sites.has(site) and new_name(candidate, choices) == name
    }
      or (name == scope.sites[site].name and every candidate in candidates {
        not candidate.sites.has(site) or new_name(candidate, choices) is none
      })
  }
}

spec fn new_name(candidate: Candidate, choices: Choices) -> Text? {
  if choices.get(candidate.id) is some(choice) and choice.name != candidate.old_name {
    choice.name
  } else {
    none
  }
}

// Whether every choice is one of the proposals, which are as `naming.propose` claims for each
// scope.
spec fn is_as_proposed(
  script: Script,
  candidates: [List<Candidate>],
  proposals: [Map<Text, Proposal>],
  choices: Choices,
  spellings: Spellings,
) -> Bool {
  candidates.size == script.scopes.size
    and proposals.size == script.scopes.size
    and every id, _ in choices {
      any offered in proposals { offered.has(id) }
    }
    and every at, scope in script.scopes {
      is_as_offered(scope, candidates[at], proposals[at], choices, spellings)
    }
}

// This supposes that an id tells the variables apart, and that Python takes a name that it took
// before.
spec fn is_as_offered(
  scope: Scope,
  candidates: [Candidate],
  offered: Map<Text, Proposal>,
  choices: Choices,
  spellings: Spellings,
) -> Bool {
  naming.are_distinct_and_new(scope, candidates, offered)
    and every one in candidates {
      every other in candidates { one.id != other.id or one.old_name == other.old_name }
    }
    and every id, choice in choices {
      if offered.get(id) is some(proposal) {
        choice.name == proposal.name and spellings.get(choice.name) is some(:spelled(_))
      }
    }
}

// Returns the new name at each site of each scope.
fn chosen_names(
  script: Script,
  candidates: [List<Candidate>],
  choices: Choices,
  spellings: Spellings,
) -> List<List<Text>> {
  require candidates.size == script.scopes.size
  proved require are_answered(choices, spellings)
  proved require every at, scope in script.scopes {
    every candidate in candidates[at] { candidate.is_free(scope) }
  }

  claim if succeeds {
    result.size == script.scopes.size and every at, scope in script.scopes {
      follows(scope, candidates[at], choices, result[at])
        and rewrite.are_ready(scope, result[at], spellings)
    }
  }

  claim every proposals: List<Map<Text, Proposal>> {
    if is_as_proposed(script, candidates, proposals, choices, spellings) { succeeds }
  }

  var names = List<List<Text>>(), ids = Set<Text>()
  for at, scope in script.scopes {
    invariant names.size == at
    invariant every done in 0..at {
      follows(script.scopes[done], candidates[done], choices, names[done])
        and rewrite.are_ready(script.scopes[done], names[done], spellings)
    }

    invariant every done in 0..at {
      every candidate in candidates[done] { ids.has(candidate.id) }
    }

    // If the whole list is as proposed, so is this scope's part of it.
    prove every proposals: List<Map<Text, Proposal>> {
      if is_as_proposed(script, candidates, proposals, choices, spellings) {
        is_as_offered(scope, candidates[at], proposals[at], choices, spellings)
      }
    }

    names.push(names_in(scope, candidates[at], choices, spellings))
    ids.extend(candidates[at].map(candidate => copy candidate.id))
  }

  // Only a candidate is ever offered a name, so no proposed choice is left over.
  prove every proposals: List<Map<Text, Proposal>> {
    if is_as_proposed(script, candidates, proposals, choices, spellings) {
      every offered in proposals {
        every id, _ in offered { ids.has(id) }
      }
    }
  }

  unused = choices.entry_list().filter(entry => not ids.has(entry.key))
  if unused.min_by(entry => entry.value.line) is some(first) {
    fail Mistake { line: first.value.line, message: "{first.key} isn't a life that can be renamed" }
  }

  names
}

fn names_in(
  scope: Scope,
  candidates: [Candidate],
  choices: Choices,
  spellings: Spellings,
) -> List<Text> {
  proved require are_answered(choices, spellings)
  proved require every candidate in candidates { candidate.is_free(scope) }
  claim if succeeds {
    follows(scope, candidates, choices, result) and rewrite.are_ready(scope, result, spellings)
  }

  claim every offered: Map<Text, Proposal> {
    if is_as_offered(scope, candidates, offered, choices, spellings) { succeeds }
  }

  var names = scope.names(), owners = Map<Text, Text>()
  for at, candidate in candidates {
    invariant follows(scope, candidates[..at], choices, names)
      and rewrite.are_ready(scope, names, spellings)
    invariant every site, name in names {
      name == scope.sites[site].name or owners.get(name) == scope.sites[site].name
    }

    invariant every name, owner in owners {
      any earlier in candidates {
        earlier.old_name == owner and new_name(earlier, choices) == name
      }
    }

    Choice { name, line } = choices.get(candidate.id) else continue
    if name == candidate.old_name { continue }

    if spellings.get(name) is some(:refused(problem)) {
      fail Mistake { line, message: "\"{name}\" {problem.reason}" }
    }

    if scope.used_names.has(name) {
      fail Mistake { line, message: "\"{name}\" is already used in {scope.title}" }
    }

    owner = owners.get_or_insert(name, candidate.old_name)
    if owner != candidate.old_name {
      fail Mistake { line, message: "\"{name}\" is also given to a life of {owner}" }
    }

    rename(edit names, candidate.sites, name)
  }

  names
}

fn rename(edit names: List<Text>, sites: [Size], name: Str) {
  claim names.size == (old names).size
  claim every site in 0..names.size {
    names[site] == if sites.has(site) { name } else { (old names)[site] }
  }

  for site in sites { names[site] = name }
}
