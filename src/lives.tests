import ./sample_flows { Sketch, links, sample, straight }

fn lives_of(words: Str) -> List<LinkedSites> {
  given = straight(words)
  find(given.flow, given.names)
}

test "each assignment in a straight run starts a life" {
  expect lives_of("") == []
  expect lives_of("x= y= x x= y x x") == [[0, 2], [1, 4], [3, 5, 6]]
}

test "a read that nothing reaches joins an assignment" {
  expect lives_of("x x= x x= x") == [[0, 1, 2], [3, 4]]
  expect lives_of("x x") == [[0, 1]]
}

test "a site that has no step joins nothing" {
  given = straight("x= x")
  expect find(Flow { ..given.flow, site_count: 4 }, ["x", "x", "x", "x"]) == [[0, 1], [2], [3]]
}

test "the lives are the connected groups of links" (sketches: List<Sketch>) {
  given = sample(sketches)
  found = find(given.flow, given.names)
  expect found.flat_map(life => copy life).sorted()
    == List.filled_by(given.names.size, site => Size(site))

  var group = List.filled_by(given.names.size, site => site), is_linked = Set<Size>()
  for (writer, reader) in links(given.flow, given.names) {
    (from, to) = (group[writer], group[reader])
    group = group.map(number => if number == from { to } else { number })
    is_linked.add(reader)
  }

  for step in given.flow.steps {
    if step.action is :assigns(site) { is_linked.add(site) }
  }

  for life in found {
    expect life.all(site => given.names[site] == given.names[life[0]])
  }

  for a in is_linked {
    for b in is_linked {
      expect found.any(life => life.has(a) and life.has(b)) == (group[a] == group[b])
    }
  }
}
