// Gathers all the places of each variable, so that it can be renamed as a whole.
import ./lives
import ./python { Hold, Scope }
import ./reuse { Accesses, Life }

// `places` joins all of its lives and its nested sites. `line` and `column` are those of its first
// assignment.
pub data Whole {
  name: Text,
  scope: Size,
  line: Size,
  column: Size,
  places: Life,
  life_count: Size,
  hold: Hold?,
}

// What the list calls it, such as `all x@12:5`.
pub fn Whole.id(self) -> Text { "all {@name}@{@line}:{@column}" }

pub fn Whole.reason_to_keep_name(self) -> Str? { @hold?.reason else @places.pin?.reason }

// Whether the sites include every place where the text has the variable's name.
pub spec fn are_all(scope: Scope, name: Str, sites: [Size]) -> Bool {
  every number, site in scope.sites {
    if site.name == name and site.is_written() { sites.has(number) }
  }
}

data Gathered { sites: List<Size> = [], life_count: Size = 0 }

// Finds those of the scope numbered `at`, apart from the ones that are `left_out`.
pub fn find(at: Size, scope: Scope, left_out: Set<Text>) -> List<Whole> {
  if scope.wholes.is_empty() { return [] }

  var by_name = Map<Text, Gathered>()
  for group in lives.find(scope.flow, scope.names()) {
    first = scope.sites[group[0]]
    if not scope.wholes.has(first.name) or left_out.has(first.name) { continue }
    if group.size == 1 and not first.is_written() { continue }

    edit gathered = by_name.get_or_insert(first.name, Gathered {})
    gathered.sites.extend(group)
    if reuse.is_a_life(scope, group) { gathered.life_count += 1 }
  }

  accesses = Accesses.of(scope)
  by_name.map((name, gathered) => {
    places = Life.of(scope, accesses, gathered.sites)
    first = places.sites.first_where(
      site => accesses.assigned.has(site) and scope.sites[site].is_written()
    ) else panic("Python only reports a whole variable that's assigned")

    Whole {
      name,
      scope: at,
      line: scope.sites[first].line,
      column: scope.sites[first].column,
      places,
      life_count: gathered.life_count,
      hold: scope.whole_holds.get(name),
    }
  })
}
