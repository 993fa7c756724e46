// Finds the city.

import ./draft { Draft }
import ./layout { Layout, Part }

pub fn mark_city(edit draft: Draft, layout: Layout) {
  if farthest_from_street(draft, layout) is some(index) { draft.mark_run(index, :city) }
}

// Districts and buildings come between a street and its city.
fn farthest_from_street(draft: Draft, layout: Layout) -> Size? {
  street = draft.find(:street)
  if layout.is_before(:street, :city) {
    index = try draft.runs.find_last_where(run => run.is_free())
    if street is some(at) and index < at { none } else { index }
  } else {
    index = try draft.runs.find_where(run => run.is_free())
    if street is some(at) and index > at { none } else { index }
  }
}
