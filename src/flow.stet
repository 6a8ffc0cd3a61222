// The order in which one function, or a script's top level, can read and assign its variables.
//
// A *site* is one mention of a variable, and sites are numbered from 0. A site has one name in the
// text, but may have several steps: the `x` of `x += 1` is read and then assigned.

pub type Action = passes | reads(Size) | assigns(Size)

// `previous` lists the steps that can run just before this one.
pub data Step { action: Action, previous: List<Size> }

pub data Flow { site_count: Size, steps: List<Step> }
  where steps.all(step => step.is_within(site_count, steps.size))

fn Step.is_within(self, site_count: Size, step_count: Size) -> Bool {
  (@action.site() is not some(site) or site < site_count)
    and @previous.all(earlier => earlier < step_count)
}

pub fn Action.site(self) -> Size? {
  match self {
    :passes => none
    :reads(site) | :assigns(site) => site
  }
}

// Whether an assignment can run, and later run again.
pub fn Flow.can_repeat(self, site: Size) -> Bool {
  var pending = List<Size>(), earlier = Set<Size>()
  for step in @steps {
    if step.action == :assigns(site) { pending.extend(step.previous) }
  }

  while pending.pop() is some(at) {
    if @steps[at].action == :assigns(site) { return true }
    if earlier.has(at) { continue }
    earlier.add(at)
    pending.extend(@steps[at].previous)
  }

  false
}

// Whether the steps of `route` can run one after another, followed by the step `end`.
pub spec fn leads_to(flow: Flow, route: [Size], end: Size) -> Bool {
  if end >= flow.steps.size { return false }
  last = route.last() else return true
  flow.steps[end].previous.has(last) and leads_to(flow, route[..route.size - 1], last)
}

// The site whose assignment a read of `name` sees after `route` has run, if there is one.
pub spec fn seen(flow: Flow, names: [Text], name: Text, route: [Size]) -> Size? {
  claim if result is some(site) { site < names.size and names[site] == name }
  claim if result is some(site) {
    any step in flow.steps { step.action == :assigns(site) }
  }

  last = route.last() else return none
  if last < flow.steps.size
      and flow.steps[last].action is :assigns(site)
      and site < names.size
      and names[site] == name {
    return site
  }

  seen(flow, names, name, route[..route.size - 1])
}

// A list of steps that, unlike one in code, can always be made longer.
pub spec data Route { steps: List<Size> }

// Whether the assignment at `writer` can reach the read at `reader`.
pub spec fn is_link(flow: Flow, names: [Text], writer: Size, reader: Size) -> Bool {
  claim if result {
    writer < names.size and reader < names.size and names[writer] == names[reader]
  }

  reader < names.size and any route: Route, end: Size {
    leads_to(flow, route.steps, end)
      and flow.steps[end].action is :reads(site)
      and site == reader
      and seen(flow, names, names[reader], route.steps) == writer
  }
}

// Whether the sites all have this name, and no link joins one of them to any other site.
pub spec fn is_self_contained(flow: Flow, names: [Text], name: Str, sites: [Size]) -> Bool {
  every site in sites { site < names.size and names[site] == name }
    and every writer: Size, reader: Size {
      if is_link(flow, names, writer, reader) { sites.has(writer) == sites.has(reader) }
    }
}
