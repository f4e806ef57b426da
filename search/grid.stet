// Puts the walls on the caller's grid. The frame's far sides and a lock's sides may be off it, and
// they stay where they are. The locks have to be in their places.

import ../geometry { Rect, shared_walls }
import ./goals { Goals, Length }
import ./plan { Plan, is_frame }
import ./units { Steps, is_whole_unit, to_units }

// How far high has to be past low, to still be this length past it once the walls are rounded.
// So the search can slide walls in fine steps, and rounding breaks no minimum side, side or wish.
pub inline fn least_gap(plan: Plan, goals: Goals, low: Size, high: Size, length: Length) -> Steps {
  is_plain =
    goals.is_all_on_grid or (goals.strays.is_empty() and not is_frame(low) and not is_frame(high))
  if is_plain { length.on_grid } else { gap_by_held_walls(plan, goals, low, high, length) }
}

fn gap_by_held_walls(plan: Plan, goals: Goals, low: Size, high: Size, length: Length) -> Steps {
  distance = length.exact
  match (is_held(plan, goals, low), is_held(plan, goals, high)) {
    (false, false) => length.on_grid
    (true, false) => (plan.position(low) + distance).round_up(goals.grid) - plan.position(low)
    (false, true) => (distance - plan.position(high)).round_up(goals.grid) + plan.position(high)
    (true, true) => distance
  }
}

// Whether a wall is the frame's, or a lock holds it off the grid.
pub inline fn is_held(plan: Plan, goals: Goals, wall: Size) -> Bool {
  // Most walls are between two whole units or on the grid, which is quicker to see.
  position = plan.position(wall)
  is_frame(wall)
    or (not goals.strays.is_empty()
      and is_whole_unit(position)
      and position % goals.grid != 0
      and goals.strays.sides.get(position) is some(sides)
      and sides.any(side => plan.wall(side.room, side.edge) == wall))
}

// Puts every wall that isn't held on its nearest grid line, where moves and slides then keep it.
pub fn round_to_grid(edit plan: Plan, goals: Goals) {
  plan.round_to(goals.grid, List.filled_by(plan.wall_count(), wall => is_held(plan, goals, wall)))
}

// Whether the minimum sides need more cells than the frame has, counting its narrow ones. A lock
// that's off the grid cuts cells in two, so then it can't say.
pub fn lacks_cells(goals: Goals) -> Bool {
  (columns, rows) = (goals.extents[0].ceil_div(goals.grid), goals.extents[1].ceil_div(goals.grid))
  needed = goals.rooms.sum(
    room => i128(room.least[0].on_grid / goals.grid) * (room.least[1].on_grid / goals.grid)
  )

  goals.strays.is_empty() and needed > columns * rows
}

// Whether each wall between two of these rectangles is on the grid, unless one of them is locked.
pub fn needs_no_rounding(goals: Goals, rects: [Rect]) -> Bool {
  not goals.has_grid() or shared_walls(rects).all(wall => {
    wall.segment.is_on_grid(to_units(goals.grid))
      or goals.is_locked(wall.a)
      or goals.is_locked(wall.b)
  })
}
