// When a wall that runs on from a lock, off the grid, should be ended.

import ../geometry { Rect }
import ./goals { Goals }

// How far ending a wall may put an area from its aim, as a share of it. One that's off by just that
// much has to count, however the floats round.
const area_tolerance = 0.25 + 1e-12

// Whether ending a wall costs no wish, and spoils no area that running on would have saved.
pub fn is_harmless(goals: Goals, running_on: [Rect], ended: [Rect]) -> Bool {
  for room, rect in ended {
    if is_spoiled(goals, room, rect) and not is_spoiled(goals, room, running_on[room]) {
      return false
    }
  }

  goals.unmet_worth(ended) <= goals.unmet_worth(running_on)
}

fn is_spoiled(goals: Goals, room: Size, rect: Rect) -> Bool {
  goals.error_of(room, rect).abs() > area_tolerance
}
