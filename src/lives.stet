// Links each read with the assignments that can reach it, and gathers the links into lives.
import graph { UnionFind }
import ./flow { Flow, Route, is_link, is_self_contained, leads_to, seen }

part proofs/lives

// The sites of one life, in ascending order. reuse.Life adds what the list says about them.
pub type LinkedSites = List<Size>

// Puts every site in one life, given the name at each site. The lives are in order of their first
// sites. A site that has no step is alone in its own.
pub fn find(flow: Flow, names: [Text]) -> List<LinkedSites> {
  require names.size == flow.site_count

  // A read is in the same life as every assignment that can reach it, and a life has one name.
  claim every life in result {
    life.size > 0 and life[0] < names.size and is_self_contained(flow, names, names[life[0]], life)
  }

  claim every site in 0..names.size {
    any life in result { life.has(site) }
  }

  var links = link_all(flow, names)
  adopt_strays(flow, names, edit links)
  gather(links.labels(names.size))
}

// The positions of each root.
fn gather(roots: [Size]) -> List<LinkedSites> {
  claim every life in result {
    life.size > 0
      and every site in life { site < roots.size }
      and every site in 0..roots.size { life.has(site) == (roots[site] == roots[life[0]]) }
  }

  claim every site in 0..roots.size {
    any life in result { life.has(site) }
  }

  var lives = Map<Size, LinkedSites>()
  for site, root in roots {
    invariant every known, life in lives {
      life.size > 0 and every member in life { member < site and roots[member] == known }
    }

    invariant every done in 0..site { lives.get(roots[done]) is some(life) and life.has(done) }

    lives.get_or_insert(root, []).push(site)
  }

  lives.values()
}

fn link_all(flow: Flow, names: [Text]) -> UnionFind {
  require names.size == flow.site_count
  claim joins_only_namesakes(result, names)
  claim every writer: Size, reader: Size {
    if is_link(flow, names, writer, reader) { are_joined(result, writer, reader) }
  }

  var linker = Linker.new(flow)
  found = variables(flow, names)
  for number, variable in found {
    invariant every done in 0..number { has_links_of(linker.links, flow, names, found[done].name) }

    linker.link(flow, proof_only(names), number, variable)
  }

  take linker.links
}

data Access { step: Size, site: Size }
data Variable { name: Text, reads: List<Access> = [], assignments: List<Access> = [] }

fn variables(flow: Flow, names: [Text]) -> List<Variable> {
  require names.size == flow.site_count
  claim every variable in result { variable.lists(flow, names, flow.steps.size) }
  claim every step in flow.steps {
    if step.action is :reads(site) {
      any variable in result { variable.name == names[site] }
    }
  }

  var found = Map<Text, Variable>()
  for index, step in flow.steps {
    invariant every name, variable in found {
      variable.name == name and variable.lists(flow, names, index)
    }

    invariant every done in 0..index {
      if flow.steps[done].action.site() is some(site) { found.has(names[site]) }
    }

    site = step.action.site() else continue
    edit variable = found.get_or_insert_by(names[site], () => Variable { name: names[site] })
    edit accesses = if step.action is :reads(_) { variable.reads } else { variable.assignments }
    accesses.push(Access { step: index, site })
  }

  found.values()
}

// What the searches know about a step. Each field holds the number of the last variable that it was
// true of, so that nothing has to be cleared between variables.
data Marks {
  assigns: Size? = none,
  leads_to_read: Size? = none,
  is_reached: Size? = none,
  reached_by: Size = 0,  // This is a site, and only means something along with `is_reached`.
}

// `following` lists the steps that can run just after each one.
type Linker { following: List<List<Size>>, marks: List<Marks>, links: UnionFind }

fn Linker.new(flow: Flow) -> Linker {
  claim is_reverse_of(result.following, flow)
    and result.marks.size == flow.steps.size
    and result.has_no_marks_from(0)
  claim every site: Size { result.links.smallest_in_set(site) == site }

  var following = List.filled(flow.steps.size, List<Size>())
  for index, step in flow.steps {
    for earlier in step.previous { following[earlier].push(index) }
  }

  Linker { following, marks: List.filled(flow.steps.size, Marks {}), links: UnionFind.new() }
}

fn Linker.link(edit self, flow: Flow, names: ProofOnly<[Text]>, number: Size, variable: Variable) {
  proved require @is_for(flow, names) and @has_no_marks_from(number)
  proved require variable.lists(flow, names, flow.steps.size)
  claim @is_for(flow, names) and @has_no_marks_from(number + 1) and keeps_joins(@links, old @links)
  claim has_links_of(@links, flow, names, variable.name)

  // Most variables are assigned once, and searching from each would take quadratic time.
  if variable.assignments.is_empty() { return }
  if variable.assignments is [only] {
    for at, access in variable.reads {
      invariant every done in variable.reads[..at] { are_joined(@links, only.site, done.site) }

      join(edit @links, names, only.site, access.site)
    }

    return
  }

  mark_ways_to_reads(edit @marks, flow, names, number, variable)
  for assignment in variable.assignments {
    invariant has_ways_to_reads(@marks, flow, names, number, variable)
      and are_marked_below(@marks, number + 1)

    @spread(names, number, proof_only(variable.name), assignment)
  }

  prove every access in variable.reads, route: Route {
    if leads_to(flow, route.steps, access.step)
        and seen(flow, names, variable.name, route.steps) is some(writer) {
      @has_come(number, access.step, writer)
    }
  } by {
    value_arrives(self, flow, names, number, variable, route.steps, access.step)
  }

  spec spread_links = @links
  for at, access in variable.reads {
    invariant joins_only_namesakes(@links, names) and keeps_joins(@links, spread_links)
    invariant every done in variable.reads[..at] {
      if @marks[done.step].is_reached == number {
        are_joined(@links, done.site, @marks[done.step].reached_by)
      }
    }

    marks = @marks[access.step]
    if marks.is_reached == number { join(edit @links, names, access.site, marks.reached_by) }
  }
}

// Marks the assignments, and the steps from which a read can be reached with none on the way.
fn mark_ways_to_reads(
  edit marks: List<Marks>,
  flow: Flow,
  names: ProofOnly<[Text]>,
  number: Size,
  variable: Variable,
) {
  proved require marks.size == flow.steps.size and are_marked_below(marks, number)
  proved require variable.lists(flow, names, flow.steps.size)
  claim has_ways_to_reads(marks, flow, names, number, variable)
    and are_marked_below(marks, number + 1)
  claim every mark in marks { mark.is_reached != number }

  for at, assignment in variable.assignments {
    invariant every done in variable.assignments[..at] { marks[done.step].assigns == number }
    invariant every step, mark in marks {
      if mark.assigns == number { is_assignment(flow, names, variable.name, step) }
    }

    marks[assignment.step].assigns = number
  }

  var pending = variable.reads.map(access => access.step)
  while pending.pop() is some(step) {
    invariant marks.size == flow.steps.size and are_marked_below(marks, number + 1)
    invariant every at, mark in marks {
      mark.is_reached != number
        and (mark.assigns == number) == is_assignment(flow, names, variable.name, at)
        and not (mark.assigns == number and mark.leads_to_read == number)
    }

    invariant every access in variable.reads {
      marks[access.step].leads_to_read == number or pending.has(access.step)
    }

    invariant every at, mark in marks {
      if mark.leads_to_read == number {
        every earlier in flow.steps[at].previous {
          marks[earlier].leads_to_read == number
            or marks[earlier].assigns == number
            or pending.has(earlier)
        }
      }
    }

    edit mark = marks[step]
    if mark.leads_to_read == number or mark.assigns == number { continue }
    mark.leads_to_read = number
    pending.extend(flow.steps[step].previous)
  }
}

// Follows an assignment's value toward the reads. Where it meets another's, both reach a read.
fn Linker.spread(
  edit self,
  names: ProofOnly<[Text]>,
  number: Size,
  name: ProofOnly<Text>,
  assignment: Access,
) {
  proved require @is_settled(names, number, name) and joins_only_namesakes(@links, names)
  proved require assignment.site < names.size and names[assignment.site] == name
  proved require assignment.step < @marks.size and @marks[assignment.step].leads_to_read != number
  claim @is_settled(names, number, name) and joins_only_namesakes(@links, names)
  claim @has_spread_from(old self, number) and @passes_on(number, assignment.step, assignment.site)

  var pending: List<Size> = [assignment.step]
  while pending.pop() is some(step) {
    invariant every waiting in pending { @carries(number, assignment, waiting) }
    invariant pending.has(assignment.step) or @passes_on(number, assignment.step, assignment.site)
    invariant every at, mark in @marks {
      if mark.is_reached == number { pending.has(at) or @passes_on(number, at, mark.reached_by) }
    }

    @pass_on(edit pending, names, number, name, step, assignment.site)
  }
}

// Takes the value that was assigned at `site` one step further, and adds the steps that are new to
// `pending`.
fn Linker.pass_on(
  edit self,
  edit pending: List<Size>,
  names: ProofOnly<[Text]>,
  number: Size,
  name: ProofOnly<Text>,
  step: Size,
  site: Size,
) {
  proved require @is_reached_well(names, number, name) and joins_only_namesakes(@links, names)
  proved require site < names.size and names[site] == name
  claim @is_reached_well(names, number, name) and joins_only_namesakes(@links, names)
  claim @has_spread_from(old self, number) and @passes_on(number, step, site)
  claim @has_added(old self, pending, old pending, number, site)

  for later in @following[step] {
    invariant @is_reached_well(names, number, name) and joins_only_namesakes(@links, names)

    edit marks = @marks[later]
    if marks.leads_to_read != number { continue }
    if marks.is_reached == number {
      join(edit @links, names, site, marks.reached_by)
    } else {
      marks.is_reached = number
      marks.reached_by = site
      pending.push(later)
    }
  }
}

fn join(edit links: UnionFind, names: ProofOnly<[Text]>, one: Size, other: Size) {
  proved require joins_only_namesakes(links, names)
  proved require one < names.size and other < names.size and names[one] == names[other]
  claim joins_only_namesakes(links, names)
    and keeps_joins(links, old links)
    and are_joined(links, one, other)

  _ = links.union(one, other)
}

// A read that has no link, as in dead code, joins the assignment before it, or else the first one.
// Left alone it would keep a name that its function no longer assigns, and so read a global.
fn adopt_strays(flow: Flow, names: [Text], edit links: UnionFind) {
  proved require joins_only_namesakes(links, names)
  claim joins_only_namesakes(links, names) and keeps_joins(links, old links)

  roots = links.labels(names.size)
  var is_assigned = List.filled(names.size, false), has_assignment = List.filled(names.size, false)
  var is_read = List.filled(names.size, false)
  for step in flow.steps {
    if step.action is :reads(site) { is_read[site] = true }
    if step.action is :assigns(site) {
      is_assigned[site] = true
      has_assignment[roots[site]] = true
    }
  }

  var nearest = Map<Text, Size>()
  for site, name in reverse names {
    if is_assigned[site] { nearest[name] = site }
  }

  for site, name in names {
    invariant every known, at in nearest { at < names.size and names[at] == known }

    if is_assigned[site] {
      nearest[name] = site
    } else if is_read[site] and not has_assignment[roots[site]] {
      join(edit links, proof_only(names), site, nearest.get_or_insert(name, site))
    }
  }
}
