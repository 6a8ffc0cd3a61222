// Decides whether new names leave every read seeing the same assignments. It doesn't rely on how
// the lives were found, or on what the owner wrote in the list.
//
// `before` and `after` hold the name at each site.
import ./flow { Action, Flow, Route, is_link, leads_to, seen }

part proofs/renaming

// Whether, on every route to every read, it sees the same assignment as it did, or still sees none.
pub spec fn sees_the_same(flow: Flow, before: [Text], after: [Text]) -> Bool {
  before.size == flow.site_count
    and after.size == flow.site_count
    and every route: [Size], end: Size {
      if leads_to(flow, route, end) and flow.steps[end].action is :reads(site) {
        seen(flow, after, after[site], route) == seen(flow, before, before[site], route)
      }
    }
}

// Whether each read has the new name of the assignments that reach it, and no two variables share
// one.
pub spec fn only_splits(flow: Flow, before: [Text], after: [Text]) -> Bool {
  before.size == after.size
    and keeps_variables_apart(before, after)
    and every writer in 0..after.size {
      every reader in 0..after.size {
        if is_link(flow, before, writer, reader) { after[writer] == after[reader] }
      }
    }
}

pub spec fn keeps_variables_apart(before: [Text], after: [Text]) -> Bool {
  before.size == after.size and every one in 0..after.size {
    every other in 0..after.size {
      if after[one] == after[other] { before[one] == before[other] }
    }
  }
}

pub fn keeps_every_link(flow: Flow, before: [Text], after: [Text]) -> Bool {
  require before.size == flow.site_count, after.size == flow.site_count
  claim if result { sees_the_same(flow, before, after) }
  claim if only_splits(flow, before, after) { result }

  index = Index.of(flow, before, after)

  if not index.covers(flow, before, after) { return false }
  if not index.groups.all(group => group.keeps_links(flow, before, after)) { return false }

  prove every route: [Size], end: Size {
    if leads_to(flow, route, end) and flow.steps[end].action is :reads(site) {
      seen(flow, after, after[site], route) == seen(flow, before, before[site], route)
    }
  } by {
    read_sees_the_same(flow, before, after, index, route, end)
  }

  true
}

// What has one new name: any one of its sites, and the steps that read it. If its old name is kept
// everywhere then there's nothing to check, and `reads` is left empty.
data Group { site: Size, reads: Set<Size> }

// This is tested by `covers`, so that a name is never let through because of how it was built.
data Index {
  changed: Set<Text>,  // These are the old names that aren't kept at every site.
  groups: List<Group>,
  group_numbers: Map<Text, Size>,  // by new name
}

fn Index.of(flow: Flow, before: [Text], after: [Text]) -> Index {
  require before.size == flow.site_count, after.size == flow.site_count
  claim if keeps_variables_apart(before, after) { result.covers(flow, before, after) }
  claim every group in result.groups { group.has_its_own_reads(flow, after) }

  var changed = Set<Text>(), groups = List<Group>(), group_numbers = Map<Text, Size>()
  for site, name in after {
    invariant every known, number in group_numbers {
      number < groups.size and after[groups[number].site] == known
    }

    invariant every done in 0..site {
      group_numbers.has(after[done]) and (after[done] == before[done] or changed.has(before[done]))
    }

    if name != before[site] { changed.add(before[site]) }
    if group_numbers.has(name) { continue }
    group_numbers[name] = groups.size
    groups.push(Group { site, reads: Set() })
  }

  for at, step in flow.steps {
    invariant every done in 0..at {
      if flow.steps[done].action is :reads(site) and changed.has(before[site]) {
        group_numbers.get(after[site]) is some(number) and groups[number].reads.has(done)
      }
    }

    if step.action is :reads(site) and changed.has(before[site]) {
      number = group_numbers.get(after[site]) else panic("every new name has a group")
      groups[number].reads.add(at)
    }
  }

  Index { changed, groups, group_numbers }
}

spec fn Group.has_its_own_reads(self, flow: Flow, after: [Text]) -> Bool {
  @site < after.size and every at in @reads {
    at < flow.steps.size
      and flow.steps[at].action is :reads(site)
      and site < after.size
      and after[site] == after[@site]
  }
}

fn Index.covers(self, flow: Flow, before: [Text], after: [Text]) -> Bool {
  every site in 0..after.size { @covers_site(before, after, site) }
    and every at in 0..flow.steps.size { @covers_read(before, after, flow.steps[at].action, at) }
}

// Whether any change to the site is listed, and its new name comes from only one old name.
fn Index.covers_site(self, before: [Text], after: [Text], site: Size) -> Bool {
  (after[site] == before[site] or @changed.has(before[site]))
    and @group_numbers.get(after[site]) is some(number)
    and after[@groups[number].site] == after[site]
    and before[@groups[number].site] == before[site]
}

fn Index.covers_read(self, before: [Text], after: [Text], action: Action, at: Size) -> Bool {
  :reads(site) = action else return true
  not @changed.has(before[site])
    or (@group_numbers.get(after[site]) is some(number) and @groups[number].reads.has(at))
}

// Whether every assignment that reaches the group's reads has the group's new name.
fn Group.keeps_links(self, flow: Flow, before: [Text], after: [Text]) -> Bool {
  require before.size == flow.site_count, after.size == flow.site_count
  proved require @has_its_own_reads(flow, after)
  claim if result { @is_enclosed(flow, before, after) }
  claim if every at in @reads { sees_only_its_name(flow, before, after, @site, at) } { result }

  region = @region(flow, before)
  prove every at in region, earlier in flow.steps[at].previous {
    if sees_only_its_name(flow, before, after, @site, at)
        and flow.steps[earlier].action is :assigns(writer)
        and before[writer] == before[@site] {
      after[writer] == after[@site]
    }
  } by {
    step_back(flow, before, after, @site, at, earlier)
  }

  @reads.all(at => region.has(at)) and is_closed(flow, before, after, @site, region)
}

spec fn Group.is_enclosed(self, flow: Flow, before: [Text], after: [Text]) -> Bool {
  any region: Set<Size> { @is_enclosed_by(region, flow, before, after) }
}

spec fn Group.is_enclosed_by(
  self,
  region: Set<Size>,
  flow: Flow,
  before: [Text],
  after: [Text],
) -> Bool {
  before.size == flow.site_count
    and after.size == flow.site_count
    and @site < after.size
    and every at in region { at < flow.steps.size }
    and every at in @reads { region.has(at) }
    and is_closed(flow, before, after, @site, region)
}

// The steps from which the group's reads can be reached, with no assignment on the way.
fn Group.region(self, flow: Flow, before: [Text]) -> Set<Size> {
  require before.size == flow.site_count
  proved require @site < before.size, every at in @reads { at < flow.steps.size }
  claim every at in @reads { result.has(at) }
  claim every at in result { is_bounded_at(flow, before, @site, result, at) }
  claim every after: List<Text> {
    if every at in @reads { sees_only_its_name(flow, before, after, @site, at) } {
      every at in result { sees_only_its_name(flow, before, after, @site, at) }
    }
  }

  var region = copy @reads, pending = @reads.keys()
  while pending.pop() is some(at) {
    invariant every waiting in pending { region.has(waiting) }
    invariant every known in region {
      pending.has(known) or is_bounded_at(flow, before, @site, region, known)
    }

    invariant every after: List<Text> {
      if every known in @reads { sees_only_its_name(flow, before, after, @site, known) } {
        every known in region { sees_only_its_name(flow, before, after, @site, known) }
      }
    }

    for index, earlier in flow.steps[at].previous {
      invariant region.has(at) and every known in @reads { region.has(known) }
      invariant every waiting in pending { region.has(waiting) }
      invariant every known in region {
        known == at or pending.has(known) or is_bounded_at(flow, before, @site, region, known)
      }

      invariant every done in flow.steps[at].previous[..index] {
        region.has(done) or assigns(flow, before, @site, done)
      }

      invariant every after: List<Text> {
        if every known in @reads { sees_only_its_name(flow, before, after, @site, known) } {
          every known in region { sees_only_its_name(flow, before, after, @site, known) }
        }
      }

      prove every after: List<Text> {
        if sees_only_its_name(flow, before, after, @site, at)
            and not assigns(flow, before, @site, earlier) {
          sees_only_its_name(flow, before, after, @site, earlier)
        }
      } by {
        step_back(flow, before, after, @site, at, earlier)
      }

      is_assignment =
        flow.steps[earlier].action is :assigns(writer) and before[writer] == before[@site]
      if is_assignment or region.has(earlier) { continue }
      region.add(earlier)
      pending.push(earlier)
    }
  }

  region
}

// Whether the only ways into the region are assignments that get the site's new name.
fn is_closed(flow: Flow, before: [Text], after: [Text], site: Size, region: Set<Size>) -> Bool {
  region.all(at => flow.steps[at].previous.all(earlier => {
    if flow.steps[earlier].action is :assigns(writer) and before[writer] == before[site] {
      after[writer] == after[site]
    } else {
      region.has(earlier)
    }
  }))
}
