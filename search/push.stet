// Pushes walls apart until every room has its minimum sides, and in a revision, its lock and its
// sides too.

import random { Rng }
import ../request { Edge }
import ./axes { Axis, axis_of, sign_of }
import ./goals { Goals, Length }
import ./grid { is_held, least_gap }
import ./plan { Plan, is_frame }
import ./units { Steps }

// Only the given rooms may break those rules to begin with. Returns false if no positions of these
// walls would do, and the caller then has to undo the pushes.
pub fn push_apart(edit plan: Plan, goals: Goals, rooms: [Size], edit rng: Rng) -> Bool {
  for axis in Axis.all {
    if not goals.is_revision() and rooms.all(room => has_minimum(plan, goals, room, axis)) {
      continue
    }

    suspects = place_locks(edit plan, goals, rooms, axis) else return false

    // What doesn't fit against one side of the frame is pushed back toward the other.
    toward = if rng.chance(0.5) { axis.low } else { axis.high }
    stuck = push_toward(edit plan, goals, suspects, toward) else return false
    still_stuck = push_toward(edit plan, goals, stuck, toward.opposite) else return false
    if not still_stuck.is_empty() { return false }
  }

  true
}

fn has_minimum(plan: Plan, goals: Goals, room: Size, axis: Axis) -> Bool {
  (low, high) = (plan.wall(room, axis.low), plan.wall(room, axis.high))
  plan.extent(room, axis) >= least_gap(plan, goals, low, high, goals.least_length(room, axis))
}

// Where a wall has to be, if it's the frame's or a locked room's.
pub fn fixed_position(plan: Plan, goals: Goals, wall: Size, axis: Axis) -> Steps? {
  if is_frame(wall) { return plan.position(wall) }
  if not goals.is_revision() { return none }
  for edge in [axis.low, axis.high] {
    for room in plan.rooms_on(wall, edge) {
      if goals.locked_side(room, edge) is some(position) { return position }
    }
  }

  none
}

// Visits each wall that has to stay past this one, with the room that's between them, or with none
// if it's a side that keeps it there.
pub fn each_wall_after(plan: Plan, goals: Goals, wall: Size, toward: Edge, visit: fn(Size, Size?)) {
  for room in plan.rooms_on(wall, toward.opposite) { visit(plan.wall(room, toward), room) }
  if not goals.is_revision() { return }
  for room in plan.rooms_on(wall, toward) {
    for other in goals.beyond(room, toward) {
      far = plan.wall(other, toward.opposite)
      if far != wall { visit(far, none) }
    }
  }
}

// Puts the walls of any locked rooms among these where they belong. Returns the rooms that may now
// need a push, or none if a wall would have to be in two places.
fn place_locks(edit plan: Plan, goals: Goals, rooms: [Size], axis: Axis) -> List<Size>? {
  var suspects = copy rooms
  if not goals.is_revision() { return suspects }
  for room in rooms {
    for edge in [axis.low, axis.high] {
      position = goals.locked_side(room, edge) else continue
      wall = plan.wall(room, edge)
      if plan.position(wall) == position { continue }
      if is_frame(wall) { return none }
      plan.hold_wall(wall, position)

      // Then this side belongs on the frame, and no wall inside it can take it.
      if position % goals.grid != 0 and not is_held(plan, goals, wall) { return none }
      for side in [axis.low, axis.high] {
        for other in plan.rooms_on(wall, side) {
          if goals.locked_side(other, side) is some(its) and its != position { return none }
          suspects.push(other)
        }
      }
    }
  }

  // A wall that a lock has left goes back onto the grid. That changes what its rooms need, and so
  // does a lock's coming.
  for wall in walls_changed_by_locks(plan, goals, axis) {
    if not is_held(plan, goals, wall) { plan.move_wall_near(wall, plan.position(wall)) }
    for side in [axis.low, axis.high] { suspects.extend(plan.rooms_on(wall, side)) }
  }

  // A room that has moved onto another may be the one that has to be pushed, and by that one.
  for index in 0..suspects.size {
    for edge in [axis.low, axis.high] { suspects.extend(goals.beyond(suspects[index], edge)) }
  }

  suspects
}

// The walls that the plan's changes have given to a lock's side that's off the grid, or taken away.
fn walls_changed_by_locks(plan: Plan, goals: Goals, axis: Axis) -> List<Size> {
  var walls = List<Size>()
  if goals.strays.is_empty() { return walls }
  for change in plan.changes {
    :attached(room, edge, old_wall) = change else continue
    position = goals.locked_side(room, edge) else continue
    if axis_of(edge) != axis or position % goals.grid == 0 { continue }
    walls.push_unique(old_wall)
    walls.push_unique(plan.wall(room, edge))
  }

  walls
}

type Pushing {
  toward: Edge,
  queue: List<Size>,
  stuck: List<Size> = [],
  // In a revision, the wall that last pushed each wall.
  pushers: Map<Size, Size> = Map(),
}

// Returns the rooms that still break a rule, because the frame or a lock is in their way. Returns
// none if the sides would have some walls push each other around in a circle.
fn push_toward(edit plan: Plan, goals: Goals, take rooms: List<Size>, toward: Edge) -> List<Size>? {
  var pushing = Pushing { toward, queue: rooms }, next = 0
  while next < pushing.queue.size {
    room = pushing.queue[next]
    next += 1
    (back, front) = (plan.wall(room, toward.opposite), plan.wall(room, toward))
    least = goals.least_length(room, axis_of(toward))
    if not pushing.push(edit plan, goals, back, room, toward, least) { return none }
    for other in goals.beyond(room, toward) {
      if not pushing.push(edit plan, goals, front, other, toward.opposite, Length {}) {
        return none
      }
    }
  }

  pushing.stuck
}

// Pushes one side of a room until it's this far past another wall. Returns false if that wall is
// only where it is because this side pushed it.
fn Pushing.push(
  edit self,
  edit plan: Plan,
  goals: Goals,
  pusher: Size,
  room: Size,
  side: Edge,
  distance: Length,
) -> Bool {
  (wall, sign) = (plan.wall(room, side), sign_of(@toward))
  (low, high) = if sign > 0 { (pusher, wall) } else { (wall, pusher) }
  position = plan.position(pusher) + sign * least_gap(plan, goals, low, high, distance)
  if sign * (position - plan.position(wall)) <= 0 { return true }
  if fixed_position(plan, goals, wall, axis_of(side)) is not none {
    @stuck.push(room)
    return true
  }

  plan.move_wall(wall, position)
  @queue.extend(plan.rooms_on(wall, @toward.opposite))
  if not goals.is_revision() { return true }

  @queue.extend(plan.rooms_on(wall, @toward))
  var cause = pusher
  while @pushers.get(cause) is some(earlier) and cause != wall { cause = earlier }
  @pushers[wall] = pusher
  cause != wall
}
