// Gathers all the places of each variable, so that it can be renamed as a whole.
import ./flow { is_self_contained }
import ./list_form
import ./lives
import ./python { Hold, Scope }
import ./reuse { Accesses, Life }

// `places` joins all of its lives and its nested sites. `line` and `column` are those of its first
// assignment.
pub data Whole {
  name: Text,
  scope: Size,
  line: Size,
  column: Size,
  places: Life,
  life_count: Size,
  hold: Hold?,
}

// What the list calls it, such as `all x@12:5`.
pub fn Whole.id(self) -> Text { list_form.whole_id(@name, @line, @column) }

pub fn Whole.reason_to_keep_name(self) -> Str? { @hold?.reason else @places.pin?.reason }

// Whether the sites include every place where the text has the variable's name.
pub spec fn are_all(scope: Scope, name: Str, sites: [Size]) -> Bool {
  every number, site in scope.sites {
    if site.name == name and site.is_written() { sites.has(number) }
  }
}

pub spec fn Whole.is_of(self, scope: Scope) -> Bool {
  @places.is_of(scope, @name)
    and are_all(scope, @name, @places.sites)
    and (@hold is not none or scope.may_rename_whole(@name))
}

data Gathered { sites: List<Size> = [], life_count: Size = 0 }

// Finds those of the scope numbered `at`, apart from the ones that are `left_out`.
pub fn find(at: Size, scope: Scope, left_out: Set<Text>) -> List<Whole> {
  claim every whole in result {
    whole.scope == at and whole.is_of(scope) and not left_out.has(whole.name)
  }

  claim every one in result {
    every other in result { one.name != other.name or one == other }
  }

  if scope.wholes.is_empty() { return [] }

  accesses = Accesses.of(scope)
  gather(scope, left_out).map((name, gathered) => Whole.of(at, scope, accesses, name, gathered))
}

fn gather(scope: Scope, left_out: Set<Text>) -> Map<Text, Gathered> {
  claim every name, gathered in result {
    scope.wholes.has(name)
      and not left_out.has(name)
      and is_self_contained(scope.flow, scope.old_names(), name, gathered.sites)
      and are_all(scope, name, gathered.sites)
  }

  var by_name = Map<Text, Gathered>()
  groups = lives.find(scope.flow, scope.names())
  for number, group in groups {
    invariant every name, gathered in by_name {
      scope.wholes.has(name)
        and not left_out.has(name)
        and is_self_contained(scope.flow, scope.old_names(), name, gathered.sites)
    }

    invariant every done in 0..number {
      every site in groups[done] {
        name = scope.sites[site].name
        if scope.wholes.has(name) and not left_out.has(name) and scope.sites[site].is_written() {
          by_name.get(name) is some(gathered) and gathered.sites.has(site)
        }
      }
    }

    first = scope.sites[group[0]]
    prove is_self_contained(scope.flow, scope.old_names(), first.name, group)
    if not scope.wholes.has(first.name) or left_out.has(first.name) { continue }
    if group.size == 1 and not first.is_written() { continue }

    edit gathered = by_name.get_or_insert(first.name, Gathered {})
    gathered.sites.extend(group)
    if reuse.is_a_life(scope, group) { gathered.life_count += 1 }
  }

  by_name
}

fn Whole.of(at: Size, scope: Scope, accesses: Accesses, name: Str, gathered: Gathered) -> Whole {
  claim result.scope == at and result.name == name
  claim if scope.wholes.has(name)
      and is_self_contained(scope.flow, scope.old_names(), name, gathered.sites)
      and are_all(scope, name, gathered.sites) {
    result.is_of(scope)
  }

  places = Life.of(scope, accesses, gathered.sites)
  first = places.sites.first_where(
    site => accesses.assigned.has(site) and scope.sites[site].is_written()
  ) else panic("Python only reports a whole variable that's assigned")

  Whole {
    name,
    scope: at,
    line: scope.sites[first].line,
    column: scope.sites[first].column,
    places,
    life_count: gathered.life_count,
    hold: scope.whole_holds.get(name),
  }
}
