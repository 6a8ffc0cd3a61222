// What the searches in lives.stet keep true, and why that joins every link.
part of lives

spec fn are_joined(links: UnionFind, one: Size, other: Size) -> Bool {
  links.smallest_in_set(one) == links.smallest_in_set(other)
}

spec fn keeps_joins(links: UnionFind, earlier: UnionFind) -> Bool {
  every one: Size, other: Size {
    if are_joined(earlier, one, other) { are_joined(links, one, other) }
  }
}

spec fn joins_only_namesakes(links: UnionFind, names: [Text]) -> Bool {
  every one: Size, other: Size {
    if one < names.size and other < names.size and are_joined(links, one, other) {
      names[one] == names[other]
    }
  }
}

spec fn has_links_of(links: UnionFind, flow: Flow, names: [Text], name: Str) -> Bool {
  every writer: Size, reader: Size {
    if is_link(flow, names, writer, reader) and names[reader] == name {
      are_joined(links, writer, reader)
    }
  }
}

// Whether it has all of its name's reads and assignments in the steps before `end`, and no others.
spec fn Variable.lists(self, flow: Flow, names: [Text], end: Int) -> Bool {
  names.size == flow.site_count
    and end <= flow.steps.size
    and every access in @reads {
      access.step < end
        and flow.steps[access.step].action == :reads(access.site)
        and names[access.site] == @name
    }
    and every access in @assignments {
      access.step < end
        and flow.steps[access.step].action == :assigns(access.site)
        and names[access.site] == @name
    }
    and every at in 0..end {
      match flow.steps[at].action {
        :reads(site) if names[site] == @name => any access in @reads { access.step == at }
        :assigns(site) if names[site] == @name => any access in @assignments { access.step == at }
        else => true
      }
    }
}

spec fn is_assignment(flow: Flow, names: [Text], name: Str, at: Size) -> Bool {
  at < flow.steps.size
    and flow.steps[at].action is :assigns(site)
    and site < names.size
    and names[site] == name
}

spec fn is_reverse_of(following: [List<Size>], flow: Flow) -> Bool {
  following.size == flow.steps.size and every at, step in flow.steps {
    every earlier in step.previous { following[earlier].has(at) }
  }
}

spec fn Linker.is_for(self, flow: Flow, names: [Text]) -> Bool {
  is_reverse_of(@following, flow)
    and @marks.size == flow.steps.size
    and joins_only_namesakes(@links, names)
}

spec fn Linker.has_no_marks_from(self, number: Int) -> Bool { are_marked_below(@marks, number) }

spec fn are_marked_below(marks: [Marks], number: Int) -> Bool {
  every mark in marks {
    is_below(mark.assigns, number)
      and is_below(mark.leads_to_read, number)
      and is_below(mark.is_reached, number)
  }
}

spec fn is_below(mark: Size?, number: Int) -> Bool { mark is not some(marked) or marked < number }

// Whether the variable's reads are marked, and the only ways in to what's marked are its
// assignments.
spec fn has_ways_to_reads(
  marks: [Marks],
  flow: Flow,
  names: [Text],
  number: Size,
  variable: Variable,
) -> Bool {
  marks.size == flow.steps.size
    and every access in variable.reads {
      access.step < marks.size and marks[access.step].leads_to_read == number
    }
    and every at, mark in marks {
      if mark.leads_to_read == number {
        not is_assignment(flow, names, variable.name, at)
          and every earlier in flow.steps[at].previous {
            marks[earlier].leads_to_read == number
              or is_assignment(flow, names, variable.name, earlier)
          }
      }
    }
}

// Whether the value from `site`, or one that's joined to it, has reached the step.
spec fn Linker.has_come(self, number: Size, step: Size, site: Size) -> Bool {
  step < @marks.size
    and @marks[step].is_reached == number
    and are_joined(@links, site, @marks[step].reached_by)
}

// Whether that value has come to each step just after this one that leads to a read.
spec fn Linker.passes_on(self, number: Size, step: Size, site: Size) -> Bool {
  step < @following.size and every later in @following[step] {
    later < @marks.size
      and if @marks[later].leads_to_read == number { @has_come(number, later, site) }
  }
}

spec fn Linker.is_reached_well(self, names: [Text], number: Size, name: Str) -> Bool {
  every mark in @marks {
    if mark.is_reached == number {
      mark.leads_to_read == number
        and mark.reached_by < names.size
        and names[mark.reached_by] == name
    }
  }
}

// Whether no value that has reached a step has any further to go.
spec fn Linker.is_settled(self, names: [Text], number: Size, name: Str) -> Bool {
  @is_reached_well(names, number, name) and every at, mark in @marks {
    if mark.is_reached == number { @passes_on(number, at, mark.reached_by) }
  }
}

spec fn Linker.carries(self, number: Size, assignment: Access, step: Size) -> Bool {
  step == assignment.step
    or (step < @marks.size
      and @marks[step].is_reached == number
      and @marks[step].reached_by == assignment.site)
}

// Whether all that has changed is that more is reached, and more is joined.
spec fn Linker.has_spread_from(self, earlier: Linker, number: Size) -> Bool {
  @following == earlier.following
    and keeps_joins(@links, earlier.links)
    and @marks.size == earlier.marks.size
    and every at, mark in earlier.marks {
      @marks[at] == mark
        or (mark.is_reached != number
          and @marks[at].is_reached == number
          and @marks[at].assigns == mark.assigns
          and @marks[at].leads_to_read == mark.leads_to_read)
    }
}

// Whether the steps that are newly pending are those that are newly reached, all from `site`.
spec fn Linker.has_added(
  self,
  earlier: Linker,
  pending: [Size],
  was_pending: [Size],
  number: Size,
  site: Size,
) -> Bool {
  @marks.size == earlier.marks.size
    and every step in was_pending { pending.has(step) }
    and every step in pending {
      was_pending.has(step)
        or (step < @marks.size
          and @marks[step].is_reached == number
          and @marks[step].reached_by == site)
    }
    and every at, mark in @marks { mark == earlier.marks[at] or pending.has(at) }
}

// Follows a route backward, to the assignment whose value was spread along it.
proof fn value_arrives(
  linker: Linker,
  flow: Flow,
  names: [Text],
  number: Size,
  variable: Variable,
  route: [Size],
  end: Size,
) {
  require linker.is_for(flow, names), variable.lists(flow, names, flow.steps.size)
  require has_ways_to_reads(linker.marks, flow, names, number, variable),
    linker.is_settled(names, number, variable.name)
  require every assignment in variable.assignments {
    linker.passes_on(number, assignment.step, assignment.site)
  }

  require end < linker.marks.size, linker.marks[end].leads_to_read == number
  claim if leads_to(flow, route, end) and seen(flow, names, variable.name, route) is some(writer) {
    linker.has_come(number, end, writer)
  }

  if leads_to(flow, route, end)
      and route.last() is some(last)
      and not is_assignment(flow, names, variable.name, last) {
    value_arrives(linker, flow, names, number, variable, route[..route.size - 1], last)
  }
}
