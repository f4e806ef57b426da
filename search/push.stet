// Pushes walls apart until every room has its minimum sides.

import random { Rng }
import ../request { Edge }
import ./goals { Goals }
import ./plan { Axis, Plan, axis_of, is_frame, sign_of }

// Only the given rooms may be too small to begin with. Returns false if no positions of these walls
// would do, and the caller then has to undo the pushes.
pub fn push_apart(edit plan: Plan, goals: Goals, rooms: [Size], edit rng: Rng) -> Bool {
  for axis in Axis.all {
    if rooms.all(room => plan.extent(room, axis) >= goals.least(room, axis)) { continue }

    // What doesn't fit against one side of the frame is pushed back toward the other.
    toward = if rng.chance(0.5) { axis.low } else { axis.high }
    stuck = push_toward(edit plan, goals, copy rooms, toward)
    if not push_toward(edit plan, goals, stuck, toward.opposite).is_empty() { return false }
  }

  true
}

// Returns the rooms that are still too small, because the frame is in their way.
fn push_toward(edit plan: Plan, goals: Goals, take rooms: List<Size>, toward: Edge) -> List<Size> {
  axis = axis_of(toward)
  var queue = rooms, next = 0, stuck = List<Size>()
  while next < queue.size {
    room = queue[next]
    next += 1
    shortfall = goals.least(room, axis) - plan.extent(room, axis)
    if shortfall <= 0 { continue }
    wall = plan.wall(room, toward)
    if is_frame(wall) {
      stuck.push(room)
    } else {
      plan.move_wall(wall, plan.position(wall) + sign_of(toward) * shortfall)
      queue.extend(plan.rooms_beyond(room, toward))
    }
  }

  stuck
}
