// The ways to change how walls meet. A move may leave a room too small, or even inside out, until
// its walls have been pushed apart.

import random { Rng }
import ../request { Edge }
import ./axes { axis_of, sign_of }
import ./goals { Goals }
import ./plan { Plan, frame_wall, is_frame }

pub type Move =
  // Two rooms trade places.
  | swap(room: Size, other: Size)
  // A room grows through one of its walls and across the neighbor at that corner. This turns a
  // junction, and is what makes pinwheels, which straight cuts can't. Toward :right at :top:
  //
  //   A | B        A A A
  //   --|     =>   -----
  //   C | B        C | B
  | stretch(room: Size, toward: Edge, corner: Edge)
  // A room closes up, and opens again in one side of a host. If the host is the neighbor that took
  // over its space, this turns the wall between them.
  | relocate(room: Size, host: Size, side: Edge)
  // Two rooms face each other across a wall. The walls below them, or to their right, join up and
  // cut that wall in two. No room leaves an edge of the frame, so pins never rule this out.
  //
  //   A | B
  //   --|          A | B
  //     |--   =>   -------
  //   C | D        C   | D
  | cross(room: Size, other: Size)

// Returns false if the move can't be made here, and then changes nothing. A move may take a room
// away from an edge that it's pinned to.
pub fn apply(edit plan: Plan, goals: Goals, move: Move, edit rng: Rng) -> Bool {
  match move {
    :swap(room, other) => swap_rooms(edit plan, room, other)
    :stretch(room, toward, corner) => stretch(edit plan, room, toward, corner)
    :cross(room, other) => cross(edit plan, room, other)
    :relocate(room, host, side) => {
      share = goals.rooms[room].area / (goals.rooms[room].area + goals.rooms[host].area)
      if room == host { return false }
      wall = close_room(edit plan, room, edit rng) else return false
      open_room(edit plan, room, wall, host, side, share)
      true
    }
  }
}

// Whether the plan's changes have left every room on the edges that it's pinned to.
pub fn keeps_pins(plan: Plan, goals: Goals) -> Bool {
  plan.changes.all(change => match change {
    :attached(room, edge, _) =>
      not goals.is_pinned(room, edge) or plan.wall(room, edge) == frame_wall(edge)
    :moved(_, _) => true
  })
}

// Whether the plan's changes have taken a room right off its lock, or to the far side of a room
// that it has to stay short of. That's quick to see, and pushing would seldom mend it.
pub fn flouts_holds(plan: Plan, goals: Goals) -> Bool {
  goals.is_revision() and plan.changes.any(change => {
    :attached(room, edge, _) = change else return false
    reach = sign_of(edge) * plan.side(room, edge)
    (goals.locked_side(room, edge.opposite) is some(back) and reach <= sign_of(edge) * back)
      or goals.beyond(room, edge).any(other => reach >= sign_of(edge) * plan.side(other, edge))
  })
}

// Proposes any move of this room, in which other is the second room if it takes one.
pub fn random_move(room: Size, other: Size, edit rng: Rng) -> Move {
  edge = random_edge(edit rng)
  across = axis_of(edge).other
  match rng.below(5) {
    0 => :swap(room, other)
    1 => :relocate(room, other, edge)
    2 => :cross(room, other)
    else => :stretch(room, edge, if rng.chance(0.5) { across.low } else { across.high })
  }
}

pub fn random_edge(edit rng: Rng) -> Edge { Edge.all[rng.below(Edge.all.size)] }

// How much worse a move may make things and still be kept, as in simulated annealing.
pub fn allowed_rise(temperature: F64, edit rng: Rng) -> F64 {
  -temperature * (1.0 - rng.float()).ln()
}

fn swap_rooms(edit plan: Plan, room: Size, other: Size) -> Bool {
  if room == other { return false }
  for edge in Edge.all {
    wall = plan.wall(room, edge)
    plan.attach(room, edge, plan.wall(other, edge))
    plan.attach(other, edge, wall)
  }

  true
}

fn stretch(edit plan: Plan, room: Size, toward: Edge, corner: Edge) -> Bool {
  // If the room has the wall to itself, nothing would be left of the wall.
  if plan.rooms_on(plan.wall(room, toward), toward).size == 1 { return false }
  end = plan.wall(room, corner)
  neighbor = plan.rooms_beyond(room, toward).first_where(each => plan.wall(each, corner) == end)
    else return false

  plan.attach(room, toward, plan.wall(neighbor, toward))
  plan.attach(neighbor, corner, plan.wall(room, corner.opposite))
  true
}

fn cross(edit plan: Plan, room: Size, other: Size) -> Bool {
  toward = Edge.all.first_where(edge => plan.wall(room, edge) == plan.wall(other, edge.opposite))
    else return false

  near = rooms_after(plan, room, toward)
  far = rooms_after(plan, other, toward.opposite)
  if near.is_empty() or far.is_empty() { return false }

  along = axis_of(toward).other
  (joined, spare) = (plan.wall(room, along.high), plan.wall(other, along.high))
  for edge in [along.low, along.high] {
    while plan.rooms_on(spare, edge) is [each, ..] { plan.attach(each, edge, joined) }
  }

  plan.move_wall_near(spare, plan.side(room, toward))
  for each in near { plan.attach(each, toward, spare) }
  for each in far { plan.attach(each, toward.opposite, spare) }
  true
}

// The rooms that follow this one along one of its walls, downward or to the right.
fn rooms_after(plan: Plan, room: Size, edge: Edge) -> List<Size> {
  along = axis_of(edge).other
  beside = plan.rooms_on(plan.wall(room, edge), edge)
  var rooms = List<Size>(), end = plan.wall(room, along.high)
  while beside.first_where(each => plan.wall(each, along.low) == end) is some(next) {
    rooms.push(next)
    end = plan.wall(next, along.high)
  }

  rooms
}

// Gives a room's space to the neighbors across a wall that it has to itself, and returns that wall,
// which is then spare. The middle of a pinwheel has no such wall.
fn close_room(edit plan: Plan, room: Size, edit rng: Rng) -> Size? {
  first = rng.below(Edge.all.size)
  for turn in 0..Edge.all.size {
    edge = Edge.all[(first + turn) % Edge.all.size]
    wall = plan.wall(room, edge)
    if is_frame(wall) or plan.rooms_on(wall, edge).size > 1 { continue }
    while plan.rooms_on(wall, edge.opposite) is [neighbor, ..] {
      plan.attach(neighbor, edge.opposite, plan.wall(room, edge.opposite))
    }

    return wall
  }

  none
}

// Uses a spare wall to give a closed room a share of its host.
fn open_room(edit plan: Plan, room: Size, wall: Size, host: Size, side: Edge, share: F64) {
  depth = plan.snap(F64(plan.extent(host, axis_of(side))) * share)
  plan.move_wall_near(wall, plan.side(host, side) - sign_of(side) * depth)
  for edge in Edge.all {
    plan.attach(room, edge, if edge == side.opposite { wall } else { plan.wall(host, edge) })
  }

  plan.attach(host, side, wall)
}
