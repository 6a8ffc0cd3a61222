// Decides whether new names leave every read seeing the same assignments. It doesn't rely on how
// the lives were found, or on what the owner wrote in the list.
//
// `before` and `after` hold the name at each site.
import ./flow { Action, Flow }

// Whether the steps of `route` can run one after another, followed by the step `end`.
pub spec fn leads_to(flow: Flow, route: [Size], end: Size) -> Bool {
  if end >= flow.steps.size { return false }
  last = route.last() else return true
  flow.steps[end].previous.has(last) and leads_to(flow, route[..route.size - 1], last)
}

// The site whose assignment a read of `name` sees after `route` has run, if there is one.
pub spec fn seen(flow: Flow, names: [Text], name: Text, route: [Size]) -> Size? {
  last = route.last() else return none
  if last < flow.steps.size
      and flow.steps[last].action is :assigns(site)
      and site < names.size
      and names[site] == name {
    return site
  }

  seen(flow, names, name, route[..route.size - 1])
}

pub fn keeps_every_link(flow: Flow, before: [Text], after: [Text]) -> Bool {
  require before.size == flow.site_count, after.size == flow.site_count

  // On every route to every read, the read sees the same assignment as it did, or still sees none.
  claim if result {
    every route: [Size], end: Size {
      if leads_to(flow, route, end) and flow.steps[end].action is :reads(site) {
        seen(flow, after, after[site], route) == seen(flow, before, before[site], route)
      }
    }
  }

  evidence = gather_evidence(flow, before, after)
  if not evidence.holds(flow, before, after) { return false }

  prove every route: [Size], end: Size {
    if leads_to(flow, route, end) and flow.steps[end].action is :reads(site) {
      seen(flow, after, after[site], route) == seen(flow, before, before[site], route)
    }
  } by {
    read_sees_the_same(flow, before, after, evidence, route, end)
  }

  true
}

// This is gathered by unproved code, and then tested by `holds`.
data Evidence {
  // The old names that aren't kept at every site.
  changed: Set<Text>,

  // One site for each new name, which stands for all that have it.
  delegates: Map<Text, Size>,

  // Pairs of a delegate and a step. Any assignment of the delegate's variable that reaches the step
  // has to get the delegate's new name.
  needs: Set<(Size, Size)>,
}

fn gather_evidence(flow: Flow, before: [Text], after: [Text]) -> Evidence {
  var changed = Set<Text>(), delegates = Map<Text, Size>(), needs = Set<(Size, Size)>()
  for site, name in after {
    if name != before[site] { changed.add(before[site]) }
    delegates[name] = site
  }

  for end, step in flow.steps {
    :reads(site) = step.action else continue
    if not changed.has(before[site]) { continue }

    delegate = delegates.get(after[site]) else panic("every new name has a delegate")
    var pending: List<Size> = [end]
    while pending.pop() is some(at) {
      if needs.has((delegate, at)) { continue }
      needs.add((delegate, at))
      for earlier in flow.steps[at].previous {
        if flow.steps[earlier].action is :assigns(writer) and before[writer] == before[site] {
          continue
        }

        pending.push(earlier)
      }
    }
  }

  Evidence { changed, delegates, needs }
}

fn Evidence.holds(self, flow: Flow, before: [Text], after: [Text]) -> Bool {
  @covers_names(before, after)
    and every at in 0..flow.steps.size { @covers_read(before, after, flow.steps[at].action, at) }
    and @needs.all(need => @meets_need(flow, before, after, need.0, need.1))
}

// Whether every change is listed, and no new name is shared by two of the old ones.
fn Evidence.covers_names(self, before: [Text], after: [Text]) -> Bool {
  every site in 0..after.size {
    (after[site] == before[site] or @changed.has(before[site]))
      and @delegates.get(after[site]) is some(delegate)
      and delegate < after.size
      and after[delegate] == after[site]
      and before[delegate] == before[site]
  }
}

// Whether a read of a changed variable has a need.
fn Evidence.covers_read(self, before: [Text], after: [Text], action: Action, at: Size) -> Bool {
  :reads(site) = action else return true
  not @changed.has(before[site])
    or (@delegates.get(after[site]) is some(delegate) and @needs.has((delegate, at)))
}

// Whether each step before `at` either assigns under the delegate's name or passes the need back.
fn Evidence.meets_need(
  self,
  flow: Flow,
  before: [Text],
  after: [Text],
  delegate: Size,
  at: Size,
) -> Bool {
  flow.steps[at].previous.all(earlier => {
    if flow.steps[earlier].action is :assigns(writer) and before[writer] == before[delegate] {
      after[writer] == after[delegate]
    } else {
      @needs.has((delegate, earlier))
    }
  })
}

proof fn read_sees_the_same(
  flow: Flow,
  before: [Text],
  after: [Text],
  evidence: Evidence,
  route: [Size],
  end: Size,
) {
  require before.size == flow.site_count, after.size == flow.site_count
  require evidence.holds(flow, before, after)
  claim if leads_to(flow, route, end) and flow.steps[end].action is :reads(site) {
    seen(flow, after, after[site], route) == seen(flow, before, before[site], route)
  }

  if leads_to(flow, route, end) and flow.steps[end].action is :reads(site) {
    if not evidence.changed.has(before[site]) {
      unchanged_sees_the_same(flow, before, after, before[site], route)
    } else if evidence.delegates.get(after[site]) is some(delegate) {
      prove evidence.covers_read(before, after, flow.steps[end].action, end)
      need_sees_the_same(flow, before, after, evidence, delegate, route, end)
    }
  }
}

proof fn unchanged_sees_the_same(
  flow: Flow,
  before: [Text],
  after: [Text],
  name: Text,
  route: [Size],
) {
  require before.size == after.size
  require every site in 0..after.size { (after[site] == name) == (before[site] == name) }
  claim seen(flow, after, name, route) == seen(flow, before, name, route)

  if route.size > 0 {
    unchanged_sees_the_same(flow, before, after, name, route[..route.size - 1])
  }
}

// Follows a need backward along the route, until it meets an assignment or the route's start.
proof fn need_sees_the_same(
  flow: Flow,
  before: [Text],
  after: [Text],
  evidence: Evidence,
  delegate: Size,
  route: [Size],
  end: Size,
) {
  require before.size == flow.site_count, after.size == flow.site_count, delegate < after.size
  require evidence.holds(flow, before, after)
  require leads_to(flow, route, end), evidence.needs.has((delegate, end))
  claim seen(flow, after, after[delegate], route) == seen(flow, before, before[delegate], route)

  prove evidence.meets_need(flow, before, after, delegate, end)

  if route.last() is some(last) and evidence.needs.has((delegate, last)) {
    need_sees_the_same(flow, before, after, evidence, delegate, route[..route.size - 1], last)
  }
}
