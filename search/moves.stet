// The ways to change how walls meet. A move may leave a room too small, or even inside out, until
// its walls have been pushed apart.

import random { Rng }
import ../request { Edge }
import ./goals { Goals }
import ./plan { Plan, axis_of, frame_wall, is_frame, sign_of }

pub type Move =
  // Two rooms trade places.
  | swap(room: Size, other: Size)
  // A room grows through one of its walls and across the neighbor at that corner. This turns a
  // junction, and is what makes pinwheels, which straight cuts can't. Toward :right at :top:
  //
  //   A | B        A A A
  //   --|     =>   -----
  //   C | B        C | B
  | stretch(room: Size, toward: Edge, corner: Edge)
  // A room closes up, and opens again in one side of a host. If the host is the neighbor that took
  // over its space, this turns the wall between them.
  | relocate(room: Size, host: Size, side: Edge)

// Returns false if the move can't be made here, or breaks a pin. The caller then has to undo it.
pub fn apply(edit plan: Plan, goals: Goals, move: Move, edit rng: Rng) -> Bool {
  rearrange(edit plan, goals, move, edit rng) and keeps_pins(plan, goals)
}

// Like apply, but the move may take a room away from an edge that it's pinned to.
pub fn rearrange(edit plan: Plan, goals: Goals, move: Move, edit rng: Rng) -> Bool {
  match move {
    :swap(room, other) => swap_rooms(edit plan, room, other)
    :stretch(room, toward, corner) => stretch(edit plan, room, toward, corner)
    :relocate(room, host, side) => {
      share = goals.rooms[room].area / (goals.rooms[room].area + goals.rooms[host].area)
      if room == host { return false }
      wall = close_room(edit plan, room, edit rng) else return false
      open_room(edit plan, room, wall, host, side, share)
      true
    }
  }
}

// Whether the plan's changes have left every room on the edges that it's pinned to.
pub fn keeps_pins(plan: Plan, goals: Goals) -> Bool {
  plan.changes.all(change => match change {
    :attached(room, edge, _) =>
      not goals.is_pinned(room, edge) or plan.wall(room, edge) == frame_wall(edge)
    :moved(_, _) => true
  })
}

// Proposes any move of this room, in which other is the second room if it takes one.
pub fn random_move(room: Size, other: Size, edit rng: Rng) -> Move {
  edge = random_edge(edit rng)
  across = axis_of(edge).other
  match rng.below(4) {
    0 => :swap(room, other)
    1 => :relocate(room, other, edge)
    else => :stretch(room, edge, if rng.chance(0.5) { across.low } else { across.high })
  }
}

pub fn random_edge(edit rng: Rng) -> Edge { Edge.all[rng.below(Edge.all.size)] }

// How much worse a move may make things and still be kept, as in simulated annealing.
pub fn allowed_rise(temperature: F64, edit rng: Rng) -> F64 {
  -temperature * (1.0 - rng.float()).ln()
}

fn swap_rooms(edit plan: Plan, room: Size, other: Size) -> Bool {
  if room == other { return false }
  for edge in Edge.all {
    wall = plan.wall(room, edge)
    plan.attach(room, edge, plan.wall(other, edge))
    plan.attach(other, edge, wall)
  }

  true
}

fn stretch(edit plan: Plan, room: Size, toward: Edge, corner: Edge) -> Bool {
  // If the room has the wall to itself, nothing would be left of the wall.
  if plan.rooms_on(plan.wall(room, toward), toward).size == 1 { return false }
  end = plan.wall(room, corner)
  neighbor = plan.rooms_beyond(room, toward).first_where(each => plan.wall(each, corner) == end)
    else return false

  plan.attach(room, toward, plan.wall(neighbor, toward))
  plan.attach(neighbor, corner, plan.wall(room, corner.opposite))
  true
}

// Gives a room's space to the neighbors across a wall that it has to itself, and returns that wall,
// which is then spare. The middle of a pinwheel has no such wall.
fn close_room(edit plan: Plan, room: Size, edit rng: Rng) -> Size? {
  first = rng.below(Edge.all.size)
  for turn in 0..Edge.all.size {
    edge = Edge.all[(first + turn) % Edge.all.size]
    wall = plan.wall(room, edge)
    if is_frame(wall) or plan.rooms_on(wall, edge).size > 1 { continue }
    while plan.rooms_on(wall, edge.opposite) is [neighbor, ..] {
      plan.attach(neighbor, edge.opposite, plan.wall(room, edge.opposite))
    }

    return wall
  }

  none
}

// Uses a spare wall to give a closed room a share of its host.
fn open_room(edit plan: Plan, room: Size, wall: Size, host: Size, side: Edge, share: F64) {
  depth =
    (F64(plan.extent(host, axis_of(side))) * share).to_int() else panic("a share is at most 1")
  plan.move_wall(wall, plan.side(host, side) - sign_of(side) * depth)
  for edge in Edge.all {
    plan.attach(room, edge, if edge == side.opposite { wall } else { plan.wall(host, edge) })
  }

  plan.attach(host, side, wall)
}
