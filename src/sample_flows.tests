// Small flows of any shape, and a slow, plain way to tell what their reads see.
import ./flow { Action, Flow, Step }

pub type Letter = x | y
pub type Use = passes | reads | assigns | reads_same_site | assigns_same_site

// A step, which may follow the one before it, and may be jumped to from anywhere.
pub data Sketch { letter: Letter, use: Use, is_cut_off: Bool, jump_from: u8? }

pub data Sample { flow: Flow, names: List<Text> }

pub fn sample(sketches: [Sketch]) -> Sample {
  var steps = List<Step>(), names = List<Text>()
  for index, sketch in sketches {
    if names.is_empty() or sketch.use is :reads | :assigns { names.push(sketch.letter.name) }
    action: Action = match sketch.use {
      :passes => :passes
      :reads | :reads_same_site => :reads(names.size - 1)
      :assigns | :assigns_same_site => :assigns(names.size - 1)
    }

    var previous = List<Size>()
    if index > 0 and not (sketch.is_cut_off and sketch.jump_from is not none) {
      previous.push(index - 1)
    }

    if sketch.jump_from is some(from) { previous.push(Int(from) % sketches.size) }
    steps.push(Step { action, previous })
  }

  Sample { flow: Flow { site_count: names.size, steps }, names }
}

// Each pair of an assigning site and a reading site that it can reach.
pub fn links(flow: Flow, names: [Text]) -> Set<(Size, Size)> {
  var found = Set<(Size, Size)>()
  for step in flow.steps {
    :reads(reader) = step.action else continue
    var pending = copy step.previous, seen = Set<Size>()
    while pending.pop() is some(at) {
      if seen.has(at) { continue }
      seen.add(at)
      if flow.steps[at].action is :assigns(writer) and names[writer] == names[reader] {
        found.add((writer, reader))
      } else {
        pending.extend(flow.steps[at].previous)
      }
    }
  }

  found
}

// A flow that runs straight through. Each word is a site: "x=" assigns x, and "x" reads it.
pub fn straight(words: Str) -> Sample {
  var steps = List<Step>(), names = List<Text>()
  for site, word in words.words().list() {
    names.push(word.trim_suffix("="))
    steps.push(Step {
      action: if word.ends_with("=") { :assigns(site) } else { :reads(site) },
      previous: if site == 0 { [] } else { [site - 1] },
    })
  }

  Sample { flow: Flow { site_count: names.size, steps }, names }
}
