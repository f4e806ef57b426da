// Changes how the walls meet until the minimum sides fit in the frame, around any locks and sides.

import random { Rng }
import ../request { Edge }
import ./axes { Axis }
import ./goals { Goals }
import ./grid { lacks_cells }
import ./moves { allowed_rise, apply, keeps_pins, random_edge, random_move }
import ./plan { Plan, frame_wall, is_frame }
import ./push { each_wall_after, fixed_position, push_apart }
import ./units { Steps }

// How badly a plan's minimum sides overrun the frame, wherever its walls are slid. What stands
// between a room and an edge that it's pinned to counts as overrun too, and so does the distance
// from a locked room to its place, and a wall that runs on past a required end.
data Overrun {
  amount: F64 = 0.0,
  // The rooms that are in a row or a column that's too long, or are away from their edges.
  rooms: List<Size> = [],
}

// Each round is twice as long as the last. The early ones are cool, so that a plan that nearly fits
// stays close to the sketch.
const round_temperatures = [0.05, 0.2, 0.5, 1.0, 2.0, 2.0, 2.0, 2.0]

const overrun_for_running_on = 0.1

// A caller who lowers the effort wants a rougher layout, and not a refusal.
const least_tries = 500

// Returns false if it gives up. Otherwise every room has its minimum sides and its pins.
pub fn fit_minimums(edit plan: Plan, goals: Goals, edit rng: Rng) -> Bool {
  // Holding the pins is the faster way, but every path to a plan that fits may go through one that
  // breaks a pin.
  fit_within(edit plan, goals, edit rng, round_temperatures.size, may_unpin: false)
    or (goals.rooms.any(room => not room.pins.is_empty())
      and fit_within(edit plan, goals, edit rng, round_temperatures.size, may_unpin: true))
}

// The same, with only the first few rounds.
pub fn fit_within(
  edit plan: Plan,
  goals: Goals,
  edit rng: Rng,
  rounds: Size,
  may_unpin: Bool,
) -> Bool {
  if lacks_cells(goals) { return false }
  if not remove_overrun(edit plan, goals, edit rng, rounds, may_unpin) { return false }
  rooms: List<Size> = List.filled_by(plan.room_count(), room => room)
  if not push_apart(edit plan, goals, rooms, edit rng) { panic("the minimums were found to fit") }
  plan.keep()
  true
}

// Anneals until there's no overrun, and returns false if some is left.
fn remove_overrun(
  edit plan: Plan,
  goals: Goals,
  edit rng: Rng,
  rounds: Size,
  may_unpin: Bool,
) -> Bool {
  var overrun = measure_overrun(plan, goals), tries = max(Int(goals.effort), least_tries)
  for hottest in round_temperatures[..rounds] {
    for attempt in 0..tries {
      crowded = rng.choice(overrun.rooms) else break

      // A room that fits may have to move first, if pins hold the crowded ones in place.
      room = if rng.chance(0.2) { rng.below(plan.room_count()) } else { crowded }
      neighbor = rng.choice(plan.rooms_beyond(room, random_edge(edit rng))) else room
      other = if rng.chance(0.5) { neighbor } else { rng.below(plan.room_count()) }
      is_made = apply(edit plan, goals, random_move(room, other, edit rng), edit rng)
      if not (is_made and (may_unpin or keeps_pins(plan, goals))) {
        plan.undo()
        continue
      }

      cooling = (0.01).pow(F64(attempt) / F64(tries))
      temperature = hottest * cooling / F64(plan.room_count()).sqrt()
      next = measure_overrun(plan, goals)
      if next.amount - overrun.amount <= allowed_rise(temperature, edit rng) {
        overrun = next
        plan.keep()
      } else {
        plan.undo()
      }
    }

    tries *= 2
  }

  overrun.rooms.is_empty()
}

fn measure_overrun(plan: Plan, goals: Goals) -> Overrun {
  var overrun = Overrun {}
  for axis in Axis.all {
    before = least_distances(plan, goals, axis, axis.low) else return endless_overrun(plan)
    after = least_distances(plan, goals, axis, axis.high) else return endless_overrun(plan)
    extent = goals.extents[Int(axis)]
    for room in 0..plan.room_count() {
      (low, high) = (before[plan.wall(room, axis.low)], after[plan.wall(room, axis.high)])
      var excess = max(low + goals.least(room, axis) + high - extent, 0)
      if goals.is_pinned(room, axis.low) { excess += low }
      if goals.is_pinned(room, axis.high) { excess += high }
      if goals.is_revision() {
        excess += excess_of_hold(plan, goals, room, axis, before, after)
      }

      if excess == 0 { continue }
      overrun.amount += F64(excess) / F64(extent)
      overrun.rooms.push(room)
    }
  }

  for _, sides in goals.strays.sides {
    for side in sides {
      if not side.passes_required_end(plan) { continue }
      overrun.amount += overrun_for_running_on
      overrun.rooms.push(side.room)
      overrun.rooms.extend(plan.rooms_beyond(side.room, side.edge))
    }
  }

  overrun
}

// How far a room is from its lock, and how far its sides overrun.
fn excess_of_hold(
  plan: Plan,
  goals: Goals,
  room: Size,
  axis: Axis,
  before: [Steps],
  after: [Steps],
) -> Steps {
  (low, high) = (plan.wall(room, axis.low), plan.wall(room, axis.high))
  extent = goals.extents[Int(axis)]
  var excess = 0
  if goals.locked_side(room, axis.low) is some(side) { excess += (before[low] - side).abs() }
  if goals.locked_side(room, axis.high) is some(side) {
    excess += (extent - after[high] - side).abs()
  }

  for other in goals.beyond(room, axis.high) {
    far = plan.wall(other, axis.low)
    if far != high { excess += max(before[high] + after[far] - extent, 0) }
  }

  excess
}

fn endless_overrun(plan: Plan) -> Overrun {
  Overrun { amount: F64.infinity(), rooms: List.filled_by(plan.room_count(), room => room) }
}

// How close each wall on this axis can come to one edge of the frame. A locked room's wall is just
// where the lock has it, and any other is on the grid. Returns none if the sides would put some
// wall beyond itself. Fitting spends much of its time here.
inline fn least_distances(plan: Plan, goals: Goals, axis: Axis, from: Edge) -> List<Steps>? {
  var distances = List.filled(plan.wall_count(), 0), reached = List.filled(plan.wall_count(), 0)

  // A wall is ready once it's been reached through each room behind it, and by each side.
  for room, hold in goals.holds {
    near = plan.wall(room, from)
    reached[near] -= hold.beyond[Int(from)].count(other => plan.wall(other, from.opposite) != near)
  }

  if reached[frame_wall(from)] < 0 { return none }
  start = plan.position(frame_wall(from))
  has_grid = goals.has_grid()
  var ready: List<Size> = [frame_wall(from)]
  while ready.pop() is some(wall) {
    if goals.is_revision() and fixed_position(plan, goals, wall, axis) is some(position) {
      distances[wall] = (position - start).abs()
    } else if has_grid and not is_frame(wall) {
      distances[wall] = (distances[wall] - start).round_up(goals.grid) + start
    }

    each_wall_after(plan, goals, wall, from.opposite, (far, room) => {
      least = if room is some(between) { goals.least(between, axis) } else { 0 }
      distances[far] = max(distances[far], distances[wall] + least)
      reached[far] += 1
      if reached[far] == plan.rooms_on(far, from.opposite).size { ready.push(far) }
    })
  }

  // Every wall leads on to the frame's far side, so a circle anywhere keeps that from being ready.
  end = frame_wall(from.opposite)
  if reached[end] == plan.rooms_on(end, from.opposite).size { distances } else { none }
}
