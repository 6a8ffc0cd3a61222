// Gathers all that a script's list may rename.
import ./flow { is_whole }
import ./python { Scope, Script }
import ./reuse { Variable }
import ./wholes { Whole }

pub type Kind = life | whole(life_count: Size)

// Some sites of one scope that may be given a new name. `reach` has that scope, and each nested one
// that encloses a site, since the name mustn't mean anything else in any of them.
pub data Candidate {
  id: Text,
  kind: Kind,
  old_name: Text,
  scope: Size,
  sites: List<Size>,
  reach: List<Size>,
}

pub fn Candidate.is_same_variable(self, other: Candidate) -> Bool {
  @scope == other.scope and @old_name == other.old_name
}

pub spec fn Candidate.is_of(self, script: Script) -> Bool {
  @reach.has(@scope)
    and every at in @reach { at < script.scopes.size }
    and are_free(script.scopes[@scope], @old_name, @sites)
    and every site in @sites {
      every at in script.scopes[@scope].sites[site].nested_scopes() { @reach.has(at) }
    }
}

// Whether no link leaves the sites, and nothing keeps any of them from being renamed.
pub spec fn are_free(scope: Scope, name: Str, sites: [Size]) -> Bool {
  is_whole(scope.flow, scope.old_names(), name, sites)
    and (not scope.holds.has(name)
      or (scope.may_rename_whole(name) and wholes.are_all(scope, name, sites)))
    and every site in sites { scope.sites[site].place is :movable(_) }
}

// `variables` has those of each scope that have several lives. `wholes` has those that are offered
// no life, in the order of the text.
pub data Offers {
  variables: List<List<Variable>>,
  wholes: List<Whole>,
  candidates: List<Candidate>,
}

pub fn find(script: Script) -> Offers {
  claim every candidate in result.candidates { candidate.is_of(script) }

  variables = script.scopes.map(scope => reuse.variables(scope))
  var candidates = List<Candidate>(), unsplit = List<Whole>()
  for at, scope in script.scopes {
    var split = Set<Text>()
    for variable in variables[at] {
      for life in variable.lives {
        if variable.hold is not none or life.pin is not none { continue }
        candidates.push(candidate_for(script, at, life.id(scope), :life, variable.name, life.sites))
        split.add(variable.name)
      }
    }

    unsplit.append(wholes.find(at, scope, split))
  }

  unsplit.sort_by(whole => (whole.line, whole.column))
  for whole in unsplit {
    if whole.reason_to_keep_name() is not none { continue }
    kind = Kind.whole(whole.life_count)
    candidates.push(
      candidate_for(script, whole.scope, whole.id(), kind, whole.name, whole.places.sites)
    )
  }

  Offers { variables, wholes: unsplit, candidates }
}

fn candidate_for(
  script: Script,
  scope: Size,
  id: Str,
  kind: Kind,
  old_name: Str,
  sites: [Size],
) -> Candidate {
  require scope < script.scopes.size
  proved require are_free(script.scopes[scope], old_name, sites)
  claim result.is_of(script)

  var reach = Set.of([scope])
  for site in sites {
    reach.extend(script.scopes[scope].sites[site].nested_scopes())
  }

  Candidate { id, kind, old_name, scope, sites, reach: reach.keys() }
}
