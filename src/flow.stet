// The order in which one function, or a script's top level, can read and assign its variables.
//
// A *site* is one mention of a variable, and sites are numbered from 0. A site has one name in the
// text, but may have several steps: the `x` of `x += 1` is read and then assigned.

pub type Action = passes | reads(Size) | assigns(Size)

// `previous` lists the steps that can run just before this one.
pub data Step { action: Action, previous: List<Size> }

pub data Flow { site_count: Size, steps: List<Step> }
  where steps.all(step => step.is_within(site_count, steps.size))

fn Step.is_within(self, site_count: Size, step_count: Size) -> Bool {
  (@action.site() is not some(site) or site < site_count)
    and @previous.all(earlier => earlier < step_count)
}

pub fn Action.site(self) -> Size? {
  match self {
    :passes => none
    :reads(site) | :assigns(site) => site
  }
}
