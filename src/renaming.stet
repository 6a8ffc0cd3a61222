// Decides whether new names leave every read seeing the same assignments. It doesn't rely on how
// the lives were found, or on what the owner wrote in the list.
//
// `before` and `after` hold the name at each site.
import ./flow { Action, Flow }

// Whether the steps of `route` can run one after another, followed by the step `end`.
pub spec fn leads_to(flow: Flow, route: [Size], end: Size) -> Bool {
  if end >= flow.steps.size { return false }
  last = route.last() else return true
  flow.steps[end].previous.has(last) and leads_to(flow, route[..route.size - 1], last)
}

// The site whose assignment a read of `name` sees after `route` has run, if there is one.
pub spec fn seen(flow: Flow, names: [Text], name: Text, route: [Size]) -> Size? {
  last = route.last() else return none
  if last < flow.steps.size
      and flow.steps[last].action is :assigns(site)
      and site < names.size
      and names[site] == name {
    return site
  }

  seen(flow, names, name, route[..route.size - 1])
}

// Whether, on every route to every read, it sees the same assignment as it did, or still sees none.
pub spec fn sees_the_same(flow: Flow, before: [Text], after: [Text]) -> Bool {
  before.size == flow.site_count
    and after.size == flow.site_count
    and every route: [Size], end: Size {
      if leads_to(flow, route, end) and flow.steps[end].action is :reads(site) {
        seen(flow, after, after[site], route) == seen(flow, before, before[site], route)
      }
    }
}

pub fn keeps_every_link(flow: Flow, before: [Text], after: [Text]) -> Bool {
  require before.size == flow.site_count, after.size == flow.site_count
  claim if result { sees_the_same(flow, before, after) }

  index = Index.of(flow, before, after)
  if not index.covers(flow, before, after) { return false }
  if not index.groups.all(group => group.keeps_links(flow, before, after)) { return false }

  prove every route: [Size], end: Size {
    if leads_to(flow, route, end) and flow.steps[end].action is :reads(site) {
      seen(flow, after, after[site], route) == seen(flow, before, before[site], route)
    }
  } by {
    read_sees_the_same(flow, before, after, index, route, end)
  }

  true
}

// What has one new name: any one of its sites, and the steps that read it. If its old name is kept
// everywhere then there's nothing to check, and `reads` is left empty.
data Group { site: Size, reads: Set<Size> }

// This is built by unproved code, and then tested by `covers`.
data Index {
  changed: Set<Text>,  // These are the old names that aren't kept at every site.
  groups: List<Group>,
  group_numbers: Map<Text, Size>,  // by new name
}

fn Index.of(flow: Flow, before: [Text], after: [Text]) -> Index {
  var changed = Set<Text>(), groups = List<Group>(), group_numbers = Map<Text, Size>()
  for site, name in after {
    if name != before[site] { changed.add(before[site]) }
    if group_numbers.has(name) { continue }
    group_numbers[name] = groups.size
    groups.push(Group { site, reads: Set() })
  }

  for at, step in flow.steps {
    if step.action is :reads(site) and changed.has(before[site]) {
      number = group_numbers.get(after[site]) else panic("every new name has a group")
      groups[number].reads.add(at)
    }
  }

  Index { changed, groups, group_numbers }
}

fn Index.covers(self, flow: Flow, before: [Text], after: [Text]) -> Bool {
  every site in 0..after.size { @covers_site(before, after, site) }
    and every at in 0..flow.steps.size { @covers_read(before, after, flow.steps[at].action, at) }
}

// Whether any change to the site is listed, and its new name comes from only one old name.
fn Index.covers_site(self, before: [Text], after: [Text], site: Size) -> Bool {
  (after[site] == before[site] or @changed.has(before[site]))
    and @group_numbers.get(after[site]) is some(number)
    and after[@groups[number].site] == after[site]
    and before[@groups[number].site] == before[site]
}

fn Index.covers_read(self, before: [Text], after: [Text], action: Action, at: Size) -> Bool {
  :reads(site) = action else return true
  not @changed.has(before[site])
    or (@group_numbers.get(after[site]) is some(number) and @groups[number].reads.has(at))
}

// Whether every assignment that reaches the group's reads has the group's new name.
fn Group.keeps_links(self, flow: Flow, before: [Text], after: [Text]) -> Bool {
  region = @region(flow, before)
  @reads.all(at => region.has(at)) and is_closed(flow, before, after, @site, region)
}

// The steps from which the group's reads can be reached, with no assignment on the way.
fn Group.region(self, flow: Flow, before: [Text]) -> Set<Size> {
  var region = copy @reads, pending = @reads.keys()
  while pending.pop() is some(at) {
    for earlier in flow.steps[at].previous {
      is_assignment =
        flow.steps[earlier].action is :assigns(writer) and before[writer] == before[@site]
      if is_assignment or region.has(earlier) { continue }
      region.add(earlier)
      pending.push(earlier)
    }
  }

  region
}

// Whether the only ways into the region are assignments that get the site's new name.
fn is_closed(flow: Flow, before: [Text], after: [Text], site: Size, region: Set<Size>) -> Bool {
  region.all(at => flow.steps[at].previous.all(earlier => {
    if flow.steps[earlier].action is :assigns(writer) and before[writer] == before[site] {
      after[writer] == after[site]
    } else {
      region.has(earlier)
    }
  }))
}

proof fn read_sees_the_same(
  flow: Flow,
  before: [Text],
  after: [Text],
  index: Index,
  route: [Size],
  end: Size,
) {
  require before.size == flow.site_count, after.size == flow.site_count
  require index.covers(flow, before, after)
  require index.groups.all(group => group.keeps_links(flow, before, after))
  claim if leads_to(flow, route, end) and flow.steps[end].action is :reads(site) {
    seen(flow, after, after[site], route) == seen(flow, before, before[site], route)
  }

  if leads_to(flow, route, end) and flow.steps[end].action is :reads(site) {
    prove index.covers_site(before, after, site)
    prove every other in 0..after.size {
      if after[other] == after[site] { before[other] == before[site] }
    } by {
      prove index.covers_site(before, after, other)
    }

    if not index.changed.has(before[site]) {
      prove every other in 0..after.size {
        if before[other] == before[site] { after[other] == before[site] }
      } by {
        prove index.covers_site(before, after, other)
      }

      unchanged_sees_the_same(flow, before, after, before[site], route)
    } else if index.group_numbers.get(after[site]) is some(number) {
      group = index.groups[number]
      prove index.covers_read(before, after, flow.steps[end].action, end)
      prove group.keeps_links(flow, before, after)
      region_sees_the_same(flow, before, after, group.site, group.region(flow, before), route, end)
    }
  }
}

proof fn unchanged_sees_the_same(
  flow: Flow,
  before: [Text],
  after: [Text],
  name: Text,
  route: [Size],
) {
  require before.size == after.size
  require every site in 0..after.size { (after[site] == name) == (before[site] == name) }
  claim seen(flow, after, name, route) == seen(flow, before, name, route)

  if route.size > 0 {
    unchanged_sees_the_same(flow, before, after, name, route[..route.size - 1])
  }
}

// Follows the route backward through the region, until it meets an assignment or the route's start.
proof fn region_sees_the_same(
  flow: Flow,
  before: [Text],
  after: [Text],
  site: Size,
  region: Set<Size>,
  route: [Size],
  end: Size,
) {
  require before.size == flow.site_count, after.size == flow.site_count, site < after.size
  require every other in 0..after.size {
    if after[other] == after[site] { before[other] == before[site] }
  }

  require is_closed(flow, before, after, site, region), region.has(end), leads_to(flow, route, end)
  claim seen(flow, after, after[site], route) == seen(flow, before, before[site], route)

  if route.last() is some(last) and region.has(last) {
    region_sees_the_same(flow, before, after, site, region, route[..route.size - 1], last)
  }
}
