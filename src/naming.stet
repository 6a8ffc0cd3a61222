// Proposes a distinct name for each life in a scope.
import ./python { Python, Scope }
import ./reuse { Variable }

pub data Proposal { name: Text }

// Returns a proposal for each life that may be renamed, by the life's id.
pub fn propose(scope: Scope, variables: [Variable], encoding: Str) -> Map<Text, Proposal> {
  var proposals = Map<Text, Proposal>(), namer = Namer { taken: scope.used_names, encoding }
  for variable in variables {
    for life in variable.lives {
      if not variable.may_rename(life) { continue }
      proposals[life.id(scope)] = Proposal { name: namer.numbered(variable.name) }
    }
  }

  proposals
}

type Namer { taken: Set<Text>, encoding: Text, last_numbers: Map<Text, Int> = Map() }

fn Namer.can_spell(self, name: Str) -> Bool {
  _ = Python.spell(name, @encoding) catch _ { return false }
  true
}

// Takes the next free name of the form x_1.
fn Namer.numbered(edit self, name: Str) -> Text {
  stem = if @can_spell("{name}_1") { name } else { "value" }
  edit number = @last_numbers.get_or_insert(stem, 0)
  loop {
    number += 1
    candidate = "{stem}_{number}"
    if not @taken.has(candidate) {
      @taken.add(candidate)
      return candidate
    }
  }
}
