// Gathers all that a script's list may rename.
import ./flow { is_self_contained }
import ./python { Scope, Script }
import ./reuse { Variable }
import ./wholes { Whole }

pub type Kind = life | whole(life_count: Size)

// Some sites of one scope that may be given a new name. `reach` has that scope, and each nested one
// that encloses a site, since the name mustn't mean anything else in any of them.
pub data Candidate {
  id: Text,
  kind: Kind,
  old_name: Text,
  scope: Size,
  sites: List<Size>,
  reach: List<Size>,
}

pub fn Candidate.is_same_variable(self, other: Candidate) -> Bool {
  @scope == other.scope and @old_name == other.old_name
}

pub spec fn Candidate.is_of(self, script: Script) -> Bool {
  @reach.has(@scope)
    and every at in @reach { at < script.scopes.size }
    and are_free(script.scopes[@scope], @old_name, @sites)
    and (@kind is :life or wholes.are_all(script.scopes[@scope], @old_name, @sites))
    and every site in @sites {
      every at in script.scopes[@scope].sites[site].nested_scopes() { @reach.has(at) }
    }
}

// Whether no link leaves the sites, and nothing keeps any of them from being renamed.
pub spec fn are_free(scope: Scope, name: Str, sites: [Size]) -> Bool {
  is_self_contained(scope.flow, scope.old_names(), name, sites)
    and (not scope.holds.has(name)
      or (scope.may_rename_whole(name) and wholes.are_all(scope, name, sites)))
    and every site in sites { scope.sites[site].place is :movable(_) }
}

// Whether a variable that's offered as a whole is offered nothing else.
pub spec fn have_no_rivals(candidates: [Candidate]) -> Bool {
  every one in candidates {
    every other in candidates {
      one.kind is :life or not one.is_same_variable(other) or one.id == other.id
    }
  }
}

// `variables` has those of each scope that have several lives. `wholes` has those that are offered
// no life, in the order of the text.
pub data Offers {
  variables: List<List<Variable>>,
  wholes: List<Whole>,
  candidates: List<Candidate>,
}

pub fn find(script: Script) -> Offers {
  claim every candidate in result.candidates { candidate.is_of(script) }
  claim have_no_rivals(result.candidates)

  variables = script.scopes.map(scope => reuse.variables(scope))
  var candidates = List<Candidate>(), unsplit = List<Whole>()
  for at, scope in script.scopes {
    invariant every life in candidates {
      life.is_of(script) and life.kind is :life and life.scope < at
    }

    invariant every whole in unsplit { whole.scope < at }
    invariant are_unsplit(script, candidates, unsplit)

    own = lives_in(script, at, variables[at])
    unsplit.append(wholes.find(at, scope, Set.of(own.map(life => copy life.old_name))))
    candidates.append(own)
  }

  unsplit.sort_by(whole => (whole.line, whole.column))
  Offers { variables, candidates: with_wholes(script, candidates, unsplit), wholes: unsplit }
}

// Whether they're distinct variables of the script, none of which has one of the lives.
spec fn are_unsplit(script: Script, lives: [Candidate], found: [Whole]) -> Bool {
  every whole in found {
    whole.scope < script.scopes.size
      and whole.is_of(script.scopes[whole.scope])
      and every life in lives { life.scope != whole.scope or life.old_name != whole.name }
      and every other in found {
        other.scope != whole.scope or other.name != whole.name or other == whole
      }
  }
}

fn lives_in(script: Script, at: Size, variables: [Variable]) -> List<Candidate> {
  require at < script.scopes.size
  proved require every variable in variables { variable.is_of(script.scopes[at]) }
  claim every life in result {
    life.is_of(script) and life.kind is :life and life.scope == at
  }

  var renamable = List<Candidate>()
  for variable in variables {
    for life in variable.lives {
      if variable.hold is not none or life.pin is not none { continue }
      id = life.id(script.scopes[at])
      renamable.push(candidate_for(script, at, id, :life, variable.name, life.sites))
    }
  }

  renamable
}

fn with_wholes(script: Script, lives: [Candidate], found: [Whole]) -> List<Candidate> {
  proved require every life in lives { life.is_of(script) and life.kind is :life }
  proved require are_unsplit(script, lives, found)
  claim every candidate in result { candidate.is_of(script) }
  claim have_no_rivals(result)

  var candidates = copy lives
  for whole in found {
    invariant every candidate in candidates {
      candidate.is_of(script)
        and (lives.has(candidate) or any other in found {
          candidate.scope == other.scope
            and candidate.old_name == other.name
            and candidate.id == other.id()
        })
    }

    if whole.reason_to_keep_name() is not none { continue }
    kind = Kind.whole(whole.life_count)
    candidates.push(
      candidate_for(script, whole.scope, whole.id(), kind, whole.name, whole.places.sites)
    )
  }

  candidates
}

fn candidate_for(
  script: Script,
  scope: Size,
  id: Str,
  kind: Kind,
  old_name: Str,
  sites: [Size],
) -> Candidate {
  require scope < script.scopes.size
  proved require are_free(script.scopes[scope], old_name, sites)
  proved require kind is :life or wholes.are_all(script.scopes[scope], old_name, sites)
  claim result.is_of(script)
  claim result.id == id
    and result.kind == kind
    and result.old_name == old_name
    and result.scope == scope

  var reach = Set.of([scope])
  for site in sites {
    reach.extend(script.scopes[scope].sites[site].nested_scopes())
  }

  Candidate { id, kind, old_name, scope, sites, reach: reach.keys() }
}
