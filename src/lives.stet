// Links each read with the assignments that can reach it, and gathers the links into lives.
import graph { Graph, UnionFind }
import ./flow { Flow }

// The sites of one life, in ascending order.
pub type Life = List<Size>

// Puts every site in one life, given the name at each site. The lives are in order of their first
// sites.
pub fn find(flow: Flow, names: [Text]) -> List<Life> {
  require names.size == flow.site_count

  var linker = Linker.new(flow)
  for _, variable in variables(flow, names) {
    // Most variables are assigned once, and searching from each would take quadratic time.
    if variable.assignments.size > 1 { linker.link(variable) }
  }

  var links = take linker.links
  adopt_strays(flow, names, edit links)

  var lives = Map<Size, Life>()
  for site in 0..names.size { lives.get_or_insert(links.find(site), []).push(site) }
  lives.values()
}

data Access { step: Size, site: Size }
data Variable { number: Size, reads: List<Access> = [], assignments: List<Access> = [] }

fn variables(flow: Flow, names: [Text]) -> Map<Text, Variable> {
  var found = Map<Text, Variable>()
  for index, step in flow.steps {
    site = step.action.site() else continue
    number = found.size
    edit variable = found.get_or_insert(names[site], Variable { number })
    edit accesses = if step.action is :reads(_) { variable.reads } else { variable.assignments }
    accesses.push(Access { step: index, site })
  }

  found
}

// What the searches know about a step. Each field holds the number of the last variable that it was
// true of, so that nothing has to be cleared between variables.
data Marks {
  assigns: Size? = none,
  leads_to_read: Size? = none,
  is_reached: Size? = none,
  reached_by: Size = 0,  // This is a site, and only means something along with `is_reached`.
}

type Linker { backward: Graph, forward: Graph, marks: List<Marks>, links: UnionFind }

fn Linker.new(flow: Flow) -> Linker {
  backward =
    Graph.of(flow.steps, (edges, step) => for earlier in step.previous { edges.add(earlier) })
  Linker {
    forward: backward.reversed(),
    backward,
    marks: List.filled(flow.steps.size, Marks {}),
    links: UnionFind.new(),
  }
}

fn Linker.link(edit self, variable: Variable) {
  for assignment in variable.assignments { @marks[assignment.step].assigns = variable.number }
  @mark_ways_to_reads(variable)
  for assignment in variable.assignments { @spread(variable.number, assignment) }

  for access in variable.reads {
    marks = @marks[access.step]
    if marks.is_reached == variable.number { _ = @links.union(access.site, marks.reached_by) }
  }
}

// Marks the steps from which a read can be reached with no assignment on the way.
fn Linker.mark_ways_to_reads(edit self, variable: Variable) {
  var pending = variable.reads.map(access => access.step)
  while pending.pop() is some(step) {
    edit marks = @marks[step]
    if marks.leads_to_read == variable.number or marks.assigns == variable.number { continue }
    marks.leads_to_read = variable.number
    for earlier in @backward.successors(step) { pending.push(earlier) }
  }
}

// Follows an assignment's value toward the reads. Where it meets another's, both reach a read.
fn Linker.spread(edit self, variable: Size, assignment: Access) {
  var pending: List<Size> = [assignment.step]
  while pending.pop() is some(step) {
    for later in @forward.successors(step) {
      edit marks = @marks[later]
      if marks.leads_to_read != variable { continue }
      if marks.is_reached == variable {
        _ = @links.union(assignment.site, marks.reached_by)
      } else {
        marks.is_reached = variable
        marks.reached_by = assignment.site
        pending.push(later)
      }
    }
  }
}

// A read that has no link, as in dead code, joins the assignment before it, or else the first one.
// Left alone it would keep a name that its function no longer assigns, and so read a global.
fn adopt_strays(flow: Flow, names: [Text], edit links: UnionFind) {
  var is_assigned = List.filled(names.size, false), has_assignment = List.filled(names.size, false)
  for step in flow.steps {
    if step.action is :assigns(site) {
      is_assigned[site] = true
      has_assignment[links.find(site)] = true
    }
  }

  var nearest = Map<Text, Size>()
  for site, name in reverse names {
    if is_assigned[site] { nearest[name] = site }
  }

  for site, name in names {
    if is_assigned[site] {
      nearest[name] = site
    } else if not has_assignment[site] and links.find(site) == site {
      // A group's root has its mark, and a read with no link is a group by itself.
      _ = links.union(site, nearest.get_or_insert(name, site))
    }
  }
}
