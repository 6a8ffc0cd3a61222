// Proposes a distinct name for each candidate.
import unicode
import ./offers { Candidate }
import ./phrases
import ./python { Clue, ClueKind, Python, Scope, Script }

// A whole variable with a longer name is taken to have a good one.
const short_name_chars = 2

// `basis` is the kind of clue that the name came from, if there was one. `reach` is its
// candidate's.
pub data Proposal { name: Text, basis: ClueKind?, reach: List<Size> }

// Whether every life is offered a name, and each name is for a candidate, and is its own and is new
// in all the scopes that it reaches.
pub spec fn are_distinct_and_new(
  script: Script,
  candidates: [Candidate],
  proposals: Map<Text, Proposal>,
) -> Bool {
  every candidate in candidates { candidate.kind is not :life or proposals.has(candidate.id) }
    and every id, proposal in proposals {
      any candidate in candidates { candidate.id == id and candidate.reach == proposal.reach }
    }
    and every _, proposal in proposals { proposal.is_new(script) }
    and are_distinct(proposals)
}

spec fn Proposal.is_new(self, script: Script) -> Bool {
  every at in @reach {
    at < script.scopes.size and not script.scopes[at].used_names.has(@name)
  }
}

spec fn are_distinct(proposals: Map<Text, Proposal>) -> Bool {
  every id, proposal in proposals {
    every other_id, other in proposals {
      other_id == id
        or other.name != proposal.name
        or every at in proposal.reach { not other.reach.has(at) }
    }
  }
}

spec fn was_spelled(name: Str, encoding: Str) -> Bool {
  any Python.spell(asked, used) returned _ { asked == name and used == encoding }
}

// Returns the proposals by their candidates' ids. A whole variable may have none.
pub fn propose(script: Script, candidates: [Candidate]) -> Map<Text, Proposal> {
  proved require every candidate in candidates { candidate.is_of(script) }
  claim are_distinct_and_new(script, candidates, result)
  claim every _, proposal in result { was_spelled(proposal.name, script.encoding) }

  var requests = candidates.map(candidate => Request {
    id: candidate.id,
    is_life: candidate.kind is :life,
    old_name: candidate.old_name,
    reach: candidate.reach,
    ideas: if needs_a_name(candidate) {
      ideas(script.scopes[candidate.scope], candidate)
    } else {
      []
    },
  })

  // When several want the same name, it goes to a life, and to the one with the best evidence.
  requests.sort_by(request => (not request.is_life, -(request.ideas.first()?.weight() else 0)))

  var namer = Namer.new(script), proposals = Map<Text, Proposal>()
  for at, request in requests {
    invariant namer.encoding == script.encoding
    invariant every number, scope in script.scopes {
      every name in scope.used_names { namer.has_taken(number, name) }
    }

    invariant every done in 0..at {
      not requests[done].is_life or proposals.has(requests[done].id)
    }

    invariant every id, proposal in proposals {
      any candidate in candidates { candidate.id == id and candidate.reach == proposal.reach }
    }

    invariant every _, proposal in proposals {
      proposal.is_new(script)
        and every number in proposal.reach { namer.has_taken(number, proposal.name) }
    }

    invariant every _, proposal in proposals { was_spelled(proposal.name, script.encoding) }
    invariant are_distinct(proposals)

    proposal = namer.choose(request) else continue
    namer.reserve(proposal)
    proposals[request.id] = proposal
  }

  proposals
}

// No one name would suit a whole variable that has several lives.
fn needs_a_name(candidate: Candidate) -> Bool {
  match candidate.kind {
    :life => true
    :whole(life_count) => life_count <= 1 and candidate.old_name.char_count() <= short_name_chars
  }
}

data Request { id: Text, is_life: Bool, old_name: Text, reach: List<Size>, ideas: List<Idea> }

// A name, and each kind of clue that suggests it.
data Idea { name: Text, kinds: List<ClueKind> }

fn Idea.weight(self) -> Int { @kinds.sum(kind => kind.weight) }

fn Idea.basis(self) -> ClueKind? { @kinds.max_by(kind => kind.weight) }

// What a candidate's clues suggest, best first. A whole variable can keep its own name, so a clue
// that only repeats it doesn't count.
fn ideas(scope: Scope, candidate: Candidate) -> List<Idea> {
  var kinds = Map<Text, List<ClueKind>>()
  for site in candidate.sites {
    for clue in scope.sites[site].clues {
      name = name_from(clue) else continue
      if candidate.kind is :whole(_) and unicode.equals_no_case(name, candidate.old_name) {
        continue
      }

      _ = kinds.get_or_insert(name, []).push_unique(clue.kind)
    }
  }

  kinds.map((name, found) => Idea { name, kinds: found }).sorted_by(idea => -idea.weight())
}

fn name_from(clue: Clue) -> Text? {
  match clue.kind {
    :definition | :comment_beside | :comment_above | :prompt =>
      phrases.suggested_by(clue.text).first()
    :label => phrases.suggested_by(clue.text).last()
    :parameter | :counter => if clue.text.char_count() > 1 { clue.text } else { none }
  }
}

// `taken` and `last_numbers` have an item for each scope.
type Namer { taken: List<Set<Text>>, encoding: Text, last_numbers: List<Map<Text, Int>> }

fn Namer.new(script: Script) -> Namer {
  Namer {
    taken: script.scopes.map(scope => copy scope.used_names),
    encoding: script.encoding,
    last_numbers: List.filled(script.scopes.size, Map<Text, Int>()),
  }
}

spec fn Namer.has_taken(self, scope: Size, name: Str) -> Bool {
  scope < @taken.size and @taken[scope].has(name)
}

spec fn Namer.is_free(self, reach: [Size], name: Str) -> Bool {
  every at in reach { not @has_taken(at, name) }
}

fn Namer.is_taken(self, reach: [Size], name: Str) -> Bool { reach.any(at => @taken[at].has(name)) }

fn Namer.reserve(edit self, proposal: Proposal) {
  claim @encoding == old @encoding
  claim every at in proposal.reach { @has_taken(at, proposal.name) }
  claim every at, names in old @taken {
    every name in names { @has_taken(at, name) }
  }

  for at in proposal.reach { @taken[at].add(proposal.name) }
}

fn Namer.can_spell(self, name: Str) -> Bool {
  _ = Python.spell(name, @encoding) catch _ { return false }
  true
}

// Picks the best idea that's free. Failing that, it adds a number to an idea or to a life's old
// name.
fn Namer.choose(edit self, request: Request) -> Proposal? {
  claim result is not none or not request.is_life
  claim if result is some(chosen) {
    chosen.reach == request.reach
      and @is_free(request.reach, chosen.name)
      and was_spelled(chosen.name, @encoding)
  }

  claim identical(@taken, old @taken) and @encoding == old @encoding

  reach = request.reach
  for idea in request.ideas {
    if @is_taken(reach, idea.name) or not @can_spell(idea.name) { continue }
    for at in reach { _ = @last_numbers[at].get_or_insert(idea.name, 1) }
    return Proposal { name: idea.name, basis: idea.basis(), reach }
  }

  for idea in request.ideas {
    if @numbered(reach, idea.name) is some(name) {
      return Proposal { name, basis: idea.basis(), reach }
    }
  }

  if not request.is_life { return none }
  name = @numbered(reach, request.old_name)
    else @numbered(reach, "value")
    else panic("value_1 is a good name")

  Proposal { name, basis: none, reach }
}

// Finds the next free name of the form stem_1, unless such names can't be used.
fn Namer.numbered(edit self, reach: [Size], stem: Str) -> Text? {
  claim if result is some(name) { @is_free(reach, name) and was_spelled(name, @encoding) }
  claim identical(@taken, old @taken) and @encoding == old @encoding

  var number = (reach.filter_map(at => @last_numbers[at].get(stem)).max() else 0) + 1
  while @is_taken(reach, "{stem}_{number}") { number += 1 }

  name = "{stem}_{number}"
  if not @can_spell(name) { return none }
  for at in reach { @last_numbers[at][stem] = number }
  name
}
