// Proposes a distinct name for each life in a scope.
import ./phrases
import ./python { Clue, ClueKind, Python, Scope }
import ./reuse { Life, Variable }

// `basis` is the kind of clue that the name came from, if there was one.
pub data Proposal { name: Text, basis: ClueKind? }

// Returns a proposal for each life that may be renamed, by the life's id.
pub fn propose(scope: Scope, variables: [Variable], encoding: Str) -> Map<Text, Proposal> {
  var requests = List<Request>()
  for variable in variables {
    for life in variable.lives {
      if not variable.may_rename(life) { continue }
      requests.push(Request {
        id: life.id(scope),
        old_name: variable.name,
        ideas: ideas(scope, life),
      })
    }
  }

  // When lives want the same name, it goes to the one with the best evidence.
  requests.sort_by(request => -(request.ideas.first()?.weight() else 0))

  var namer = Namer { taken: scope.used_names, encoding }, proposals = Map<Text, Proposal>()
  for request in requests { proposals[request.id] = namer.choose(request) }
  proposals
}

data Request { id: Text, old_name: Text, ideas: List<Idea> }

// A name, and each kind of clue that suggests it.
data Idea { name: Text, kinds: List<ClueKind> }

fn Idea.weight(self) -> Int { @kinds.sum(kind => kind.weight) }

fn Idea.basis(self) -> ClueKind? { @kinds.max_by(kind => kind.weight) }

// What a life's clues suggest, best first.
fn ideas(scope: Scope, life: Life) -> List<Idea> {
  var kinds = Map<Text, List<ClueKind>>()
  for site in life.sites {
    for clue in scope.sites[site].clues {
      name = name_from(clue) else continue
      _ = kinds.get_or_insert(name, []).push_unique(clue.kind)
    }
  }

  kinds.map((name, found) => Idea { name, kinds: found }).sorted_by(idea => -idea.weight())
}

fn name_from(clue: Clue) -> Text? {
  match clue.kind {
    :definition | :comment_beside | :comment_above | :prompt => phrases.names_in(clue.text).first()
    :label => phrases.names_in(clue.text).last()
    :parameter | :counter => if clue.text.char_count() > 1 { clue.text } else { none }
  }
}

type Namer { taken: Set<Text>, encoding: Text, last_numbers: Map<Text, Int> = Map() }

fn Namer.can_spell(self, name: Str) -> Bool {
  _ = Python.spell(name, @encoding) catch _ { return false }
  true
}

// Takes the best idea that's free. Failing that, it adds a number to an idea or to the old name.
fn Namer.choose(edit self, request: Request) -> Proposal {
  for idea in request.ideas {
    if @taken.has(idea.name) or not @can_spell(idea.name) { continue }
    @taken.add(idea.name)
    _ = @last_numbers.get_or_insert(idea.name, 1)
    return Proposal { name: idea.name, basis: idea.basis() }
  }

  for idea in request.ideas {
    if @numbered(idea.name) is some(name) { return Proposal { name, basis: idea.basis() } }
  }

  name = @numbered(request.old_name) else @numbered("value") else panic("value_1 is a good name")
  Proposal { name, basis: none }
}

// Takes the next free name of the form stem_1, unless such names can't be used.
fn Namer.numbered(edit self, stem: Str) -> Text? {
  if not @can_spell("{stem}_1") { return none }

  edit number = @last_numbers.get_or_insert(stem, 0)
  loop {
    number += 1
    candidate = "{stem}_{number}"
    if not @taken.has(candidate) {
      @taken.add(candidate)
      return candidate
    }
  }
}
