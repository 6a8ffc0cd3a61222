// Proposes a distinct name for each life in a scope.
import ./phrases
import ./python { Clue, ClueKind, Python, Scope }
import ./reuse { Candidate }

// `basis` is the kind of clue that the name came from, if there was one.
pub data Proposal { name: Text, basis: ClueKind? }

// Whether each candidate, and nothing else, is offered a name that's its own and is new to the
// scope.
pub spec fn are_distinct_and_new(
  scope: Scope,
  candidates: [Candidate],
  proposals: Map<Text, Proposal>,
) -> Bool {
  every candidate in candidates { proposals.has(candidate.id) }
    and every id, _ in proposals {
      any candidate in candidates { candidate.id == id }
    }
    and every _, proposal in proposals { not scope.used_names.has(proposal.name) }
    and every id, proposal in proposals {
      every other_id, other in proposals { other_id == id or other.name != proposal.name }
    }
}

spec fn was_spelled(name: Str, encoding: Str) -> Bool {
  any Python.spell(asked, used) returned _ { asked == name and used == encoding }
}

// Returns the proposals by their lives' ids.
pub fn propose(scope: Scope, candidates: [Candidate], encoding: Str) -> Map<Text, Proposal> {
  claim are_distinct_and_new(scope, candidates, result)
  claim every _, proposal in result { was_spelled(proposal.name, encoding) }

  var requests = candidates.map(candidate => Request {
    id: candidate.id,
    old_name: candidate.old_name,
    ideas: ideas(scope, candidate.sites),
  })

  // When lives want the same name, it goes to the one with the best evidence.
  requests.sort_by(request => -(request.ideas.first()?.weight() else 0))

  var namer = Namer { taken: scope.used_names, encoding }, proposals = Map<Text, Proposal>()
  for at, request in requests {
    invariant namer.encoding == encoding
    invariant every name in scope.used_names { namer.taken.has(name) }
    invariant every done in 0..at { proposals.has(requests[done].id) }
    invariant every id, _ in proposals {
      any candidate in candidates { candidate.id == id }
    }

    invariant every _, proposal in proposals {
      namer.taken.has(proposal.name) and not scope.used_names.has(proposal.name)
    }

    invariant every _, proposal in proposals { was_spelled(proposal.name, encoding) }
    invariant every id, proposal in proposals {
      every other_id, other in proposals { other_id == id or other.name != proposal.name }
    }

    proposal = namer.choose(request)
    namer.taken.add(proposal.name)
    proposals[request.id] = proposal
  }

  proposals
}

data Request { id: Text, old_name: Text, ideas: List<Idea> }

// A name, and each kind of clue that suggests it.
data Idea { name: Text, kinds: List<ClueKind> }

fn Idea.weight(self) -> Int { @kinds.sum(kind => kind.weight) }

fn Idea.basis(self) -> ClueKind? { @kinds.max_by(kind => kind.weight) }

// What a life's clues suggest, best first.
fn ideas(scope: Scope, sites: [Size]) -> List<Idea> {
  var kinds = Map<Text, List<ClueKind>>()
  for site in sites {
    for clue in scope.sites[site].clues {
      name = name_from(clue) else continue
      _ = kinds.get_or_insert(name, []).push_unique(clue.kind)
    }
  }

  kinds.map((name, found) => Idea { name, kinds: found }).sorted_by(idea => -idea.weight())
}

fn name_from(clue: Clue) -> Text? {
  match clue.kind {
    :definition | :comment_beside | :comment_above | :prompt => phrases.names_in(clue.text).first()
    :label => phrases.names_in(clue.text).last()
    :parameter | :counter => if clue.text.char_count() > 1 { clue.text } else { none }
  }
}

type Namer { taken: Set<Text>, encoding: Text, last_numbers: Map<Text, Int> = Map() }

fn Namer.can_spell(self, name: Str) -> Bool {
  _ = Python.spell(name, @encoding) catch _ { return false }
  true
}

// Picks the best idea that's free. Failing that, it adds a number to an idea or to the old name.
fn Namer.choose(edit self, request: Request) -> Proposal {
  claim not @taken.has(result.name) and was_spelled(result.name, @encoding)
  claim identical(@taken, old @taken) and @encoding == old @encoding

  for idea in request.ideas {
    if @taken.has(idea.name) or not @can_spell(idea.name) { continue }
    _ = @last_numbers.get_or_insert(idea.name, 1)
    return Proposal { name: idea.name, basis: idea.basis() }
  }

  for idea in request.ideas {
    if @numbered(idea.name) is some(name) { return Proposal { name, basis: idea.basis() } }
  }

  name = @numbered(request.old_name) else @numbered("value") else panic("value_1 is a good name")
  Proposal { name, basis: none }
}

// Finds the next free name of the form stem_1, unless such names can't be used.
fn Namer.numbered(edit self, stem: Str) -> Text? {
  claim if result is some(name) { not @taken.has(name) and was_spelled(name, @encoding) }
  claim identical(@taken, old @taken) and @encoding == old @encoding

  var number = (@last_numbers.get(stem) else 0) + 1
  while @taken.has("{stem}_{number}") { number += 1 }

  name = "{stem}_{number}"
  if not @can_spell(name) { return none }
  @last_numbers[stem] = number
  name
}
