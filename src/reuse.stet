// Picks out the variables that have several lives.
import ./flow { is_self_contained }
import ./list_form
import ./lives
import ./python { Hold, Pin, Scope, Site }

// `assignments` and `reads` are sites, in the order of the text. The `x` of `x += 1` is in both.
pub data Life { sites: List<Size>, assignments: List<Size>, reads: List<Size>, pin: Pin? }

pub data Variable { name: Text, hold: Hold?, lives: List<Life> }

pub spec fn Life.is_of(self, scope: Scope, name: Str) -> Bool {
  is_self_contained(scope.flow, scope.old_names(), name, @sites)
    and (@pin is not none or every site in @sites { scope.sites[site].place is :movable(_) })
}

pub spec fn Variable.is_of(self, scope: Scope) -> Bool {
  (@hold is not none or not scope.holds.has(@name))
    and every life in @lives { life.is_of(scope, @name) }
}

// The variables with several lives, of which at least one isn't pinned, in order of appearance.
pub fn variables(scope: Scope) -> List<Variable> {
  claim every variable in result { variable.is_of(scope) }

  accesses = Accesses.of(scope)
  var by_name = Map<Text, List<Life>>()
  for group in lives.find(scope.flow, scope.names()) {
    invariant every name, found in by_name {
      every life in found { life.is_of(scope, name) }
    }

    if not is_a_life(scope, group) { continue }
    name = scope.sites[group[0]].name
    by_name.get_or_insert(name, []).push(Life.of(scope, accesses, group))
  }

  by_name.retain((_, found) => found.size > 1 and found.any(life => life.pin is none))
  by_name.map((name, found) => Variable { name, hold: hold_on(scope, name, found), lives: found })
}

// Whether a group of linked sites is more than a value that nothing reads, or a site that's left
// out of the flow.
pub fn is_a_life(scope: Scope, group: [Size]) -> Bool {
  [only] = group else return true
  not is_implied(scope.sites[only]) and scope.sites[only].nesting is none
}

// The sites of a scope that assign their variables, and those that read them.
pub data Accesses { assigned: Set<Size>, was_read: Set<Size> }

pub fn Accesses.of(scope: Scope) -> Accesses {
  var assigned = Set<Size>(), was_read = Set<Size>()
  for step in scope.flow.steps {
    match step.action {
      :assigns(site) => assigned.add(site)
      :reads(site) => was_read.add(site)
      :passes => {}
    }
  }

  for number, site in scope.sites {
    nesting = site.nesting else continue
    if nesting.is_assigned { assigned.add(number) }
    if nesting.is_read { was_read.add(number) }
  }

  Accesses { assigned, was_read }
}

pub fn Life.of(scope: Scope, accesses: Accesses, group: [Size]) -> Life {
  claim every site: Size { result.sites.has(site) == group.has(site) }
  claim every name: Text {
    if is_self_contained(scope.flow, scope.old_names(), name, group) { result.is_of(scope, name) }
  }

  sites = group.sorted_by(site => (scope.sites[site].line, scope.sites[site].column))
  Life {
    assignments: sites.filter(
      site => accesses.assigned.has(site) and not is_implied(scope.sites[site])
    ),
    reads: sites.filter(site => accesses.was_read.has(site)),
    pin: sites.filter_map(site => scope.sites[site].pin()).first(),
    sites,
  }
}

// An `x = None` that's never used is there to let go of the value before it, which it wouldn't do
// under a name of its own. The first life only has a value before it if it's in a loop.
fn hold_on(scope: Scope, name: Str, found: [Life]) -> Hold? {
  if scope.holds.get(name) is some(hold) { return hold }
  is_released = found[1..].any(life => life.is_unused_none(scope))
    or (found[0].is_unused_none(scope) and scope.flow.can_repeat(found[0].sites[0]))
  if is_released { :released } else { none }
}

// A `del x` is both a read and an assignment, and makes no use of the value.
fn Life.is_unused_none(self, scope: Scope) -> Bool {
  @sites.any(site => scope.sites[site].is_set_to_none)
    and Set.of(@assignments).has_all(Set.of(@reads))
}

// Whether the site stands for a value that the script doesn't assign by name.
fn is_implied(site: Site) -> Bool { site.pin() is some(:builtin | :starred) }

// What the list calls a life, such as x@12:5, which is where it first appears.
pub fn Life.id(self, scope: Scope) -> Text {
  first = scope.sites[@sites[0]]
  list_form.life_id(first.name, first.line, first.column)
}
