// Writes a script with the names that the owner chose.
import ./list_form
import ./name_list { Choice, Mistake }
import ./naming { Proposal }
import ./offers { Candidate }
import ./python { Scope, Script, Spellings }
import ./rewrite

// The new names, by their candidates' ids.
pub type Choices = Map<Text, Choice>

pub fn apply(source: [u8], script: Script, choices: Choices, spellings: Spellings) -> List<u8> {
  proved require are_answered(choices, spellings)
  claim if succeeds { rewrite.is_safe_split(source, script, spellings, result) }

  // The names that are written are those that were chosen.
  claim every candidates: List<Candidate> {
    if succeeds and offers.find(script).candidates == candidates {
      any names: List<List<Text>> {
        rewrite.is_written(source, script, names, spellings, result)
          and every at, scope in script.scopes {
            follows(at, scope, candidates, choices, names[at])
          }
          and renames_wholes(script, candidates, choices, names)
      }
    }
  }

  // The proposed names aren't refused, even if some are left out.
  claim every candidates: List<Candidate>, proposals: Map<Text, Proposal> {
    if offers.find(script).candidates == candidates
        and is_as_proposed(script, candidates, proposals, choices, spellings) {
      succeeds
    }
  }

  candidates = offers.find(script).candidates
  check_names(script, candidates, choices, spellings)
  check_ids(candidates, choices)
  names = chosen_names(script, candidates, choices, proof_only(spellings))
  rewrite.with_names(source, script, names, spellings)
}

pub spec fn are_answered(choices: Choices, spellings: Spellings) -> Bool {
  every _, choice in choices { spellings.has(choice.name) }
}

// Whether each site of the scope numbered `at` has the new name of a candidate that it's in, or
// else its old name.
spec fn follows(
  at: Size,
  scope: Scope,
  candidates: [Candidate],
  choices: Choices,
  names: [Text],
) -> Bool {
  names.size == scope.sites.size and every site, name in names {
    any candidate in candidates {
      candidate.scope == at and candidate.sites.has(site) and new_name(candidate, choices) == name
    }
      or (name == scope.sites[site].name and every candidate in candidates {
        candidate.scope != at
          or not candidate.sites.has(site)
          or new_name(candidate, choices) is none
      })
  }
}

// Whether each whole variable's new name is at every place where the text has that variable, and at
// no other variable's in its scope.
spec fn renames_wholes(
  script: Script,
  candidates: [Candidate],
  choices: Choices,
  names: [List<Text>],
) -> Bool {
  every whole in candidates {
    if whole.kind is :whole(_) and new_name(whole, choices) is some(name) {
      whole.scope < script.scopes.size
        and whole.scope < names.size
        and names[whole.scope].size == script.scopes[whole.scope].sites.size
        and every index, site in script.scopes[whole.scope].sites {
          not site.is_written()
            or (names[whole.scope][index] == name) == (site.name == whole.old_name)
        }
    }
  }
}

spec fn new_name(candidate: Candidate, choices: Choices) -> Text? {
  if choices.get(candidate.id) is some(choice) and choice.name != candidate.old_name {
    choice.name
  } else {
    none
  }
}

// Whether every choice is its candidate's proposal, or its old name if it has none. The proposals
// are as `naming.propose` claims. This supposes that an id tells the variables apart, and that
// Python takes a name that it took before.
spec fn is_as_proposed(
  script: Script,
  candidates: [Candidate],
  proposals: Map<Text, Proposal>,
  choices: Choices,
  spellings: Spellings,
) -> Bool {
  naming.are_distinct_and_new(script, candidates, proposals)
    and every one in candidates {
      every other in candidates {
        one.id != other.id or (one.is_same_variable(other) and one.reach == other.reach)
      }
    }
    and every id, choice in choices {
      if proposals.get(id) is some(proposal) {
        choice.name == proposal.name and spellings.get(choice.name) is some(:spelled(_))
      } else {
        any candidate in candidates { candidate.id == id and candidate.old_name == choice.name }
      }
    }
}

// Whether each new name can be written, and is new and is just one variable's wherever it reaches.
spec fn are_allowed(
  script: Script,
  candidates: [Candidate],
  choices: Choices,
  spellings: Spellings,
) -> Bool {
  every candidate in candidates {
    if new_name(candidate, choices) is some(name) {
      spellings.get(name) is some(:spelled(_)) and every at in candidate.reach {
        at < script.scopes.size
          and not script.scopes[at].used_names.has(name)
          and every other in candidates {
            if other.reach.has(at) and new_name(other, choices) == name {
              other.is_same_variable(candidate)
            }
          }
      }
    }
  }
}

fn check_names(script: Script, candidates: [Candidate], choices: Choices, spellings: Spellings) {
  proved require are_answered(choices, spellings)
  claim if succeeds { are_allowed(script, candidates, choices, spellings) }
  claim every proposals: Map<Text, Proposal> {
    if is_as_proposed(script, candidates, proposals, choices, spellings) { succeeds }
  }

  var owners = Owners()
  for number, candidate in candidates {
    invariant are_true(owners, candidates, choices)
    invariant every done in 0..number {
      if new_name(candidates[done], choices) is some(name) {
        spellings.get(name) is some(:spelled(_)) and every at in candidates[done].reach {
          owns(script, candidates, owners, done, at, name)
        }
      }
    }

    choice = choices.get(candidate.id) else continue
    if choice.name == candidate.old_name { continue }

    if spellings.get(choice.name) is some(:refused(problem)) {
      fail Mistake { line: choice.line, message: "\"{choice.name}\" {problem.reason}" }
    }

    reserve(edit owners, script, candidates, proof_only(choices), number, choice)
  }
}

// The number of the first candidate to get each name in each scope.
type Owners = Map<(Size, Text), Size>

spec fn are_true(owners: Owners, candidates: [Candidate], choices: Choices) -> Bool {
  every key, number in owners {
    number < candidates.size
      and candidates[number].reach.has(key.0)
      and new_name(candidates[number], choices) == key.1
  }
}

// Whether a name is new to the scope numbered `at`, and was first given there to this candidate's
// variable.
spec fn owns(
  script: Script,
  candidates: [Candidate],
  owners: Owners,
  number: Size,
  at: Size,
  name: Text,
) -> Bool {
  at < script.scopes.size
    and not script.scopes[at].used_names.has(name)
    and owners.get((at, name)) is some(first)
    and first < candidates.size
    and number < candidates.size
    and candidates[first].is_same_variable(candidates[number])
}

// Gives a candidate its new name in each scope that it reaches, unless the name is taken there.
fn reserve(
  edit owners: Owners,
  script: Script,
  candidates: [Candidate],
  choices: ProofOnly<Choices>,
  number: Size,
  choice: Choice,
) {
  require number < candidates.size
  proved require are_true(owners, candidates, choices)
  proved require new_name(candidates[number], choices) == choice.name
  claim are_true(owners, candidates, choices)
  claim every key, first in old owners { owners.get(key) == first }
  claim if succeeds {
    every at in candidates[number].reach {
      owns(script, candidates, owners, number, at, choice.name)
    }
  }

  claim every proposals: Map<Text, Proposal>, spellings: Spellings {
    if is_as_proposed(script, candidates, proposals, choices, spellings) { succeeds }
  }

  Choice { name, line } = choice
  candidate = candidates[number]
  for index, at in candidate.reach {
    invariant are_true(owners, candidates, choices)
    invariant every done in candidate.reach[..index] {
      owns(script, candidates, owners, number, done, name)
    }

    scope = script.scopes[at]
    if scope.used_names.has(name) {
      fail Mistake { line, message: "\"{name}\" is already used in {scope.title}" }
    }

    owner = candidates[owners.get_or_insert((at, name), number)]
    if not owner.is_same_variable(candidate) {
      share = if owner.kind is :life { "a life" } else { "all" }
      fail Mistake { line, message: "\"{name}\" is also given to {share} of {owner.old_name}" }
    }
  }
}

fn check_ids(candidates: [Candidate], choices: Choices) {
  claim succeeds == every id, _ in choices {
    any candidate in candidates { candidate.id == id }
  }

  ids = Set.of(candidates.map(candidate => copy candidate.id))
  unused = choices.entry_list().filter(entry => not ids.has(entry.key))
  if unused.min_by(entry => entry.value.line) is some(first) {
    kind = if list_form.is_for_a_whole(first.key) { "whole variable" } else { "life" }
    fail Mistake {
      line: first.value.line,
      message: "{first.key} isn't a {kind} that can be renamed",
    }
  }
}

// Returns the new name at each site of each scope.
fn chosen_names(
  script: Script,
  candidates: [Candidate],
  choices: Choices,
  spellings: ProofOnly<Spellings>,
) -> List<List<Text>> {
  proved require every candidate in candidates { candidate.is_of(script) }
  proved require are_allowed(script, candidates, choices, spellings)
  claim result.size == script.scopes.size and every at, scope in script.scopes {
    follows(at, scope, candidates, choices, result[at])
      and rewrite.are_ready(scope, result[at], spellings)
  }

  claim rewrite.are_safe_in_nested_code(script, result)
  claim if offers.have_no_rivals(candidates) { renames_wholes(script, candidates, choices, result) }

  var names = script.scopes.map(scope => scope.names())
  for number, candidate in candidates {
    invariant names.size == script.scopes.size
    invariant every at, scope in script.scopes {
      follows(at, scope, candidates[..number], choices, names[at])
    }

    invariant every at, scope in script.scopes { rewrite.are_ready(scope, names[at], spellings) }

    choice = choices.get(candidate.id) else continue
    if choice.name == candidate.old_name { continue }
    rename(edit names[candidate.scope], candidate.sites, choice.name)
  }

  names
}

fn rename(edit names: List<Text>, sites: [Size], name: Str) {
  claim names.size == (old names).size
  claim every site in 0..names.size {
    names[site] == if sites.has(site) { name } else { (old names)[site] }
  }

  for site in sites { names[site] = name }
}
