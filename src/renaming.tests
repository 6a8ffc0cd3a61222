import ./lives
import ./sample_flows { Sketch, links, sample, straight }

fn allows(words: Str, after: Str) -> Bool {
  given = straight(words)
  keeps_every_link(given.flow, given.names, after.words().map(word => copy word))
}

test "lives may be named apart or alike" {
  expect allows("x= x x= x", "a a b b")
  expect allows("x= x x= x", "a a a a")
  expect allows("x= x x= x", "x x b b")
  expect allows("", "")
}

test "a read can't be parted from its assignment" {
  expect not allows("x= x x= x", "a a b a")
  expect not allows("x= x", "a x")
  expect not allows("x= x", "x a")
}

test "two variables can't be given one name" {
  expect not allows("x= y= x", "a a a")
  expect not allows("x= y= x", "x x x")
}

test "a distinct name for each life is always allowed" (sketches: List<Sketch>) {
  given = sample(sketches)
  var after = copy given.names
  for number, life in lives.find(given.flow, given.names) {
    for site in life { after[site] = "life_{number}" }
  }

  expect keeps_every_link(given.flow, given.names, after)
  expect links(given.flow, after) == links(given.flow, given.names)
}

test "a split is allowed just when it keeps the links" (sketches: List<Sketch>, moved: List<u8>) {
  given = sample(sketches)
  var after = copy given.names
  for site, name in given.names {
    if moved.has(u8.wrap(site)) { after[site] = "new_{name}" }
  }

  expect keeps_every_link(given.flow, given.names, after)
    == (links(given.flow, after) == links(given.flow, given.names))
}
