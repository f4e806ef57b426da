// Builds a first plan for a revision, from the rectangles that were given. Each loose room is cut
// into the gap or the kept room that's at its point, and the gaps that get no room are closed.

import random { Rng }
import ../geometry { Rect }
import ../request { Frame }
import ./axes { Axis, position_of }
import ./goals { Goals }
import ./plan { Plan, is_frame }
import ./push { each_wall_after, fixed_position }
import ./sketch { Region, cut_regions }
import ./tiles { gaps_among, plan_of, spread_out }
import ./units { Steps }

// A rectangle, and the rooms that will divide it among them.
data Lot { rect: Rect, rooms: List<Size> = [], is_locked: Bool = false }

// Each call makes its own choices. The plan may break a minimum side, a pin or a lock, but its
// walls can be put in an order that keeps the sides. Returns none if a gap can't be closed that
// way.
//
// With gaps_first, a loose room goes to the nearest gap, since it may have been made loose to fill
// one.
pub fn draw_start(goals: Goals, edit rng: Rng, gaps_first: Bool = false) -> Plan? {
  frame = goals.frame()
  lots = lots_for(frame, goals, edit rng, gaps_first)
  var tiles = lots.map(lot => lot.rect)

  // Closing many gaps by joining walls would soon tie the sides in a circle. Growing can't do that,
  // and only leaves gaps at the middles of pinwheels and beside locks.
  spread_out(frame, edit tiles, lots.map(lot => lot.is_locked), edit rng)
  tiles.append(gaps_among(frame, tiles, edit rng))
  tiling = plan_of(frame, tiles, edit rng)
  regions = List.filled_by(tiles.size, tile => Region {
    rooms: if tile < lots.size { copy lots[tile].rooms } else { [] },
    walls: tiling.walls_of(tile),
  })

  close_gaps(cut_regions(goals, regions, tiling.positions()), goals, edit rng)
}

// Gives every room a lot. Each is a given rectangle, or a gap that some loose room went to.
fn lots_for(frame: Frame, goals: Goals, edit rng: Rng, gaps_first: Bool) -> List<Lot> {
  var lots = List<Lot>()
  for room, hold in goals.holds {
    if hold.given is some(rect) {
      lots.push(Lot { rect, rooms: [room], is_locked: hold.is_locked })
    }
  }

  gaps = gaps_among(frame, lots.map(lot => lot.rect), edit rng)
  first = if gaps_first and not gaps.is_empty() { lots.size } else { 0 }
  lots.append(gaps.map(rect => Lot { rect }))
  for room, hold in goals.holds {
    if hold.given is not none { continue }
    nearest = lots[first..].find_min_by(lot => (lot.is_locked, distance_to(goals, room, lot.rect)))
      else panic("some lot covers the frame")
    lots[first + nearest].rooms.push(room)
  }

  lots.filter(lot => not lot.rooms.is_empty())
}

// How far a lot is from a loose room's point. A pin takes that point to its edge.
fn distance_to(goals: Goals, room: Size, lot: Rect) -> F64 {
  Axis.all.sum(axis => {
    place = if goals.is_pinned(room, axis.low) {
      0.0
    } else if goals.is_pinned(room, axis.high) {
      F64(goals.extents[Int(axis)])
    } else {
      goals.holds[room].home[Int(axis)]
    }

    (place - place.clamp(F64(position_of(lot, axis.low)), F64(position_of(lot, axis.high)))).abs()
  })
}

// The plan's rooms after the goals' own are gaps. Each is closed by making one wall of two of its
// opposite walls, which may have to wait until another gap has closed.
fn close_gaps(take plan: Plan, goals: Goals, edit rng: Rng) -> Plan? {
  var open = List.filled_by(plan.room_count() - goals.rooms.size, gap => goals.rooms.size + gap)
  rng.shuffle(edit open)
  while not open.is_empty() {
    before = open.size
    open.retain(gap => not close_gap(edit plan, goals, gap, edit rng))
    if open.size == before { return none }
  }

  Plan.compact(List.filled_by(goals.rooms.size, room => plan.walls_of(room)), plan.positions())
}

fn close_gap(edit plan: Plan, goals: Goals, gap: Size, edit rng: Rng) -> Bool {
  // The short way across disturbs the neighbors least, so it's the likelier.
  (width, height) = (F64(plan.extent(gap, :x).abs() + 1), F64(plan.extent(gap, :y).abs() + 1))
  first: Axis = if rng.chance(height / (width + height)) { :x } else { :y }
  axes = [first, first.other].filter(axis => can_close(plan, goals, gap, axis))
  axis = axes.min_by(each => fixed_walls(plan, goals, gap, each).size == 2) else return false
  (low, high) = (plan.wall(gap, axis.low), plan.wall(gap, axis.high))
  position =
    fixed_walls(plan, goals, gap, axis).first() else (plan.position(low) + plan.position(high)) / 2
  (joined, spare) = if is_frame(high) { (high, low) } else { (low, high) }
  plan.remove_room(gap)
  for edge in [axis.low, axis.high] {
    while plan.rooms_on(spare, edge) is [each, ..] { plan.attach(each, edge, joined) }
  }

  if not is_frame(joined) { plan.move_wall(joined, position) }
  plan.keep()
  true
}

// The different places that the frame and the locks want for a gap's two walls on this axis.
fn fixed_walls(plan: Plan, goals: Goals, gap: Size, axis: Axis) -> List<Steps> {
  var positions = [axis.low, axis.high].filter_map(
    edge => fixed_position(plan, goals, plan.wall(gap, edge), axis)
  )
  positions.dedup()
  positions
}

// A gap's two walls can become one unless a room has to stay between them.
fn can_close(plan: Plan, goals: Goals, gap: Size, axis: Axis) -> Bool {
  (low, high) = (plan.wall(gap, axis.low), plan.wall(gap, axis.high))
  if plan.rooms_on(low, axis.low).any(room => room != gap and plan.wall(room, axis.high) == high) {
    return false
  }

  var seen = Set<Size>(), unvisited = List<Size>()
  each_wall_after(plan, goals, low, axis.high, (wall, _) => {
    if wall != high and seen.add(wall) { unvisited.push(wall) }
  })

  while unvisited.pop() is some(next) and not seen.has(high) {
    each_wall_after(plan, goals, next, axis.high, (wall, _) => {
      if seen.add(wall) { unvisited.push(wall) }
    })
  }

  not seen.has(high)
}
