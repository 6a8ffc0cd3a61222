// Why the check in renaming.stet passes for lives that are renamed whole, and what it shows if it
// does.
part of renaming

// Whether the step assigns the site's variable.
spec fn assigns(flow: Flow, names: [Text], site: Size, at: Size) -> Bool {
  at < flow.steps.size
    and flow.steps[at].action is :assigns(writer)
    and writer < names.size
    and site < names.size
    and names[writer] == names[site]
}

spec fn is_bounded_at(flow: Flow, names: [Text], site: Size, region: Set<Size>, at: Size) -> Bool {
  at < flow.steps.size and every earlier in flow.steps[at].previous {
    region.has(earlier) or assigns(flow, names, site, earlier)
  }
}

// Whether each assignment of the site's variable that reaches the step has the site's new name.
spec fn sees_only_its_name(
  flow: Flow,
  before: [Text],
  after: [Text],
  site: Size,
  at: Size,
) -> Bool {
  site < before.size and before.size == after.size and every route: Route {
    if leads_to(flow, route.steps, at)
        and seen(flow, before, before[site], route.steps) is some(writer) {
      writer < after.size and after[writer] == after[site]
    }
  }
}

proof fn step_back(flow: Flow, before: [Text], after: [Text], site: Size, at: Size, earlier: Size) {
  require before.size == flow.site_count, at < flow.steps.size, flow.steps[at].previous.has(earlier)
  require sees_only_its_name(flow, before, after, site, at)
  claim if flow.steps[earlier].action is :assigns(writer) and before[writer] == before[site] {
    after[writer] == after[site]
  } else {
    sees_only_its_name(flow, before, after, site, earlier)
  }

  prove leads_to(flow, Route { steps: [earlier] }.steps, at)
  prove every route: Route {
    if leads_to(flow, route.steps, earlier)
        and not assigns(flow, before, site, earlier)
        and seen(flow, before, before[site], route.steps) is some(writer) {
      after[writer] == after[site]
    }
  } by {
    longer = Route { steps: route.steps + [earlier] }
    prove leads_to(flow, longer.steps, at)
    prove seen(flow, before, before[site], longer.steps)
      == seen(flow, before, before[site], route.steps)
  }
}

proof fn read_sees_the_same(
  flow: Flow,
  before: [Text],
  after: [Text],
  index: Index,
  route: [Size],
  end: Size,
) {
  require before.size == flow.site_count, after.size == flow.site_count
  require index.covers(flow, before, after)
  require every group in index.groups { group.is_enclosed(flow, before, after) }
  claim if leads_to(flow, route, end) and flow.steps[end].action is :reads(site) {
    seen(flow, after, after[site], route) == seen(flow, before, before[site], route)
  }

  if leads_to(flow, route, end) and flow.steps[end].action is :reads(site) {
    prove index.covers_site(before, after, site)
    prove every other in 0..after.size {
      if after[other] == after[site] { before[other] == before[site] }
    } by {
      prove index.covers_site(before, after, other)
    }

    if not index.changed.has(before[site]) {
      prove every other in 0..after.size {
        if before[other] == before[site] { after[other] == before[site] }
      } by {
        prove index.covers_site(before, after, other)
      }

      unchanged_sees_the_same(flow, before, after, before[site], route)
    } else if index.group_numbers.get(after[site]) is some(number) {
      group = index.groups[number]
      prove index.covers_read(before, after, flow.steps[end].action, end)
      prove every region: Set<Size> {
        if region.has(end) and group.is_enclosed_by(region, flow, before, after) {
          seen(flow, after, after[site], route) == seen(flow, before, before[site], route)
        }
      } by {
        region_sees_the_same(flow, before, after, group.site, region, route, end)
      }
    }
  }
}

proof fn unchanged_sees_the_same(
  flow: Flow,
  before: [Text],
  after: [Text],
  name: Text,
  route: [Size],
) {
  require before.size == after.size
  require every site in 0..after.size { (after[site] == name) == (before[site] == name) }
  claim seen(flow, after, name, route) == seen(flow, before, name, route)

  if route.size > 0 {
    unchanged_sees_the_same(flow, before, after, name, route[..route.size - 1])
  }
}

// Follows the route backward through the region, until it meets an assignment or the route's start.
proof fn region_sees_the_same(
  flow: Flow,
  before: [Text],
  after: [Text],
  site: Size,
  region: Set<Size>,
  route: [Size],
  end: Size,
) {
  require before.size == flow.site_count, after.size == flow.site_count, site < after.size
  require every other in 0..after.size {
    if after[other] == after[site] { before[other] == before[site] }
  }

  require is_closed(flow, before, after, site, region), region.has(end), leads_to(flow, route, end)
  claim seen(flow, after, after[site], route) == seen(flow, before, before[site], route)

  if route.last() is some(last) and region.has(last) {
    region_sees_the_same(flow, before, after, site, region, route[..route.size - 1], last)
  }
}
