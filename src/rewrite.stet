// Checks a script's new names, and writes them into its bytes.
//
// `names` holds the new name at each site of a scope, or one such list for each scope of a script.
import ./python { Scope, Script, Site, Spellings }
import ./renaming
import ./splice { Edit }

// Whether `output` is the script with some safe names written in, and nothing else changed.
pub spec fn is_safe_split(
  source: [u8],
  script: Script,
  spellings: Spellings,
  output: [u8],
) -> Bool {
  any names: List<List<Text>> { is_written(source, script, names, spellings, output) }
}

pub spec fn is_written(
  source: [u8],
  script: Script,
  names: [List<Text>],
  spellings: Spellings,
  output: [u8],
) -> Bool {
  names.size == script.scopes.size
    and every at, scope in script.scopes { are_safe(scope, names[at]) }
    and are_safe_in_nested_code(script, names)
    and splice.punctuation(output) == splice.punctuation(source)
    and any edits: List<Edit> {
      splice.fit(source, edits)
        and output == splice.edited(source, edits)
        and every at, scope in script.scopes { has_all_edits(scope, names[at], spellings, edits) }
        and every change in edits {
          any at, scope in script.scopes { is_edit_for(scope, names[at], spellings, change) }
        }
    }
}

// Whether every read sees the same assignments, and what's pinned keeps its name. What's held, as
// by a capture, is never split, and only gets a new name if it may as a whole.
pub spec fn are_safe(scope: Scope, names: [Text]) -> Bool {
  hides_nothing(scope, names)
    and renaming.sees_the_same(scope.flow, scope.old_names(), names)
    and splits_nothing_held(scope, names)
    and every index, site in scope.sites {
      if must_keep_name(scope, site) { names[index] == site.name }
    }
}

spec fn must_keep_name(scope: Scope, site: Site) -> Bool {
  site.place is :pinned(_) or (scope.holds.has(site.name) and not scope.may_rename_whole(site.name))
}

spec fn splits_nothing_held(scope: Scope, names: [Text]) -> Bool {
  names.size == scope.sites.size and every one, site in scope.sites {
    every other, namesake in scope.sites {
      if scope.holds.has(site.name)
          and namesake.name == site.name
          and site.is_written()
          and namesake.is_written() {
        names[one] == names[other]
      }
    }
  }
}

// Whether each nested site's new name still leads out to its variable, since no scope on the way
// used that name, or has now given it to a variable of its own.
pub spec fn are_safe_in_nested_code(script: Script, names: [List<Text>]) -> Bool {
  names.size == script.scopes.size and every at, scope in script.scopes {
    names[at].size == scope.sites.size and every index, site in scope.sites {
      names[at][index] == site.name or every inner in site.nested_scopes() {
        not script.scopes[inner].used_names.has(names[at][index])
          and (inner == at or not names[inner].has(names[at][index]))
      }
    }
  }
}

// Whether no new name means anything in the scope already.
pub spec fn hides_nothing(scope: Scope, names: [Text]) -> Bool {
  names.size == scope.sites.size and every index, site in scope.sites {
    names[index] == site.name or not scope.used_names.has(names[index])
  }
}

// Whether each site that has a new name has an edit.
pub spec fn has_all_edits(
  scope: Scope,
  names: [Text],
  spellings: Spellings,
  edits: [Edit],
) -> Bool {
  names.size == scope.sites.size and every index, site in scope.sites {
    names[index] == site.name
      or any change in edits { renames(change, site, names[index], spellings) }
  }
}

pub spec fn is_edit_for(scope: Scope, names: [Text], spellings: Spellings, change: Edit) -> Bool {
  names.size == scope.sites.size
    and any index, site in scope.sites { renames(change, site, names[index], spellings) }
}

// Whether the edit replaces just the site's bytes, with those of a new name.
pub spec fn renames(change: Edit, site: Site, name: Str, spellings: Spellings) -> Bool {
  name != site.name
    and site.place is :movable(span)
    and change.start == span.start
    and change.end == span.end
    and spellings.get(name) is some(:spelled(spelling))
    and change.spelling == spelling
}

// Whether the names are sure to pass the checks below.
pub spec fn are_ready(scope: Scope, names: [Text], spellings: Spellings) -> Bool {
  hides_nothing(scope, names)
    and renaming.only_splits(scope.flow, scope.old_names(), names)
    and splits_nothing_held(scope, names)
    and every index, site in scope.sites {
      names[index] == site.name
        or (not must_keep_name(scope, site) and spellings.get(names[index]) is some(:spelled(_)))
    }
}

pub fn with_names(
  source: [u8],
  script: Script,
  names: [List<Text>],
  spellings: Spellings,
) -> List<u8> {
  require names.size == script.scopes.size
  proved require every at, scope in script.scopes { are_ready(scope, names[at], spellings) }
  proved require are_safe_in_nested_code(script, names)
  claim is_written(source, script, names, spellings, result)

  var edits = List<Edit>()
  for at, scope in script.scopes {
    invariant every done in 0..at { are_safe(script.scopes[done], names[done]) }
    invariant every done in 0..at {
      has_all_edits(script.scopes[done], names[done], spellings, edits)
    }

    invariant every change in edits {
      any done in 0..at {
        is_edit_for(script.scopes[done], names[done], spellings, change)
      }
    }

    edits.append(checked_edits(scope, names[at], spellings))
  }

  splice.apply(source, edits.sorted_by(change => change.start))
}

// The owner's mistakes have been refused by now, and it's proved that these checks pass.
fn checked_edits(scope: Scope, names: [Text], spellings: Spellings) -> List<Edit> {
  require names.size == scope.sites.size
  proved require are_ready(scope, names, spellings)
  claim are_safe(scope, names)
  claim has_all_edits(scope, names, spellings, result)
  claim every change in result { is_edit_for(scope, names, spellings, change) }

  if not renaming.keeps_every_link(scope.flow, scope.names(), names) {
    cannot_happen("the new names would change what a read sees")
  }

  var edits = List<Edit>()
  for index, site in scope.sites {
    invariant every done in 0..index {
      names[done] == scope.sites[done].name
        or any change in edits { renames(change, scope.sites[done], names[done], spellings) }
    }

    if names[index] == site.name { continue }
    if scope.holds.has(site.name) and not scope.may_rename_whole(site.name) {
      cannot_happen("a variable that has to keep its name was renamed")
    }

    :movable(span) = site.place else cannot_happen("a pinned site was renamed")
    some(:spelled(spelling)) =
      spellings.get(names[index]) else cannot_happen("a name has no spelling")
    edits.push(Edit { start: span.start, end: span.end, spelling })
  }

  edits
}

// Each caller has to prove that its call is never reached.
fn cannot_happen(what: Str) -> never {
  proved require false

  panic("{what}")
}
