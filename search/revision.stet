// The stages of the search for a revision, in order.

import ../geometry { Rect }
import ./arrange { arrange }
import ./ends { end_all, end_each, slide_parts }
import ./goals { Goals }
import ./grid { needs_no_rounding }
import ./judge { area_error, has_areas, unmet_links }
import ./rows { round_rows }

// The division is the given rectangles, if they follow the rules as they are. Returns none if no
// layout is found.
pub fn find_revision(goals: Goals, division: List<Rect>?) -> List<Rect>? {
  claim if division is not none { result is not none }

  // 1. A division that's on the grid and meets every wish is left alone, if its areas are true too.
  is_worth_keeping =
    division is some(given) and unmet_links(goals, given) == 0 and needs_no_rounding(goals, given)
  worth_keeping = if is_worth_keeping { division } else { none }
  if worth_keeping is some(given) and has_areas(goals, given, :slight) { return given }

  // 2. Arrange the rooms, with every wall free to run on from a lock that's off the grid. If that
  // fails, a division stays as it was, even off the grid.
  arranged = arrange(goals) else return division

  // 3. Try to end all of those walls at once. Either way the layout is a plan's, so where its walls
  // cross, their parts haven't yet slid alone.
  ended = end_all(goals, arranged)
  var rects = slide_parts(goals, ended else arranged.rects)

  // 4. If they couldn't all be ended, try them one at a time.
  if ended is none { rects = end_each(goals, rects) }

  // 5. Each row along a corridor gets its truest widths. That may leave a wall with no more reason
  // to run on, so the parts slide again.
  rects = slide_parts(goals, round_rows(goals, rects))

  // 6. The search rounded the walls afresh, and may have done that less well than they were.
  if worth_keeping is some(given) and goals.has_grid() and goals.puts_sketch_before_shape() {
    kept = round_rows(goals, given)
    if area_error(goals, kept) <= area_error(goals, rects) { return kept }
  }

  rects
}
