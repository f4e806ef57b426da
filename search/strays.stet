// The sides of locks that are off the grid, and where the walls along them may end.
//
// Such a side strays from the grid, and takes the wall along it too. At each corner of the lock,
// that wall either ends, or runs on between other rooms, still off the grid. Here L is locked, and
// its right side strays:
//
//   L | A                 L | A
//   --|--  runs on        -------  ends
//   B | C                 B   | C
//
// Each corner at which the wall could stop is an End. Goals begin by requiring none, so every wall
// is free to run on. ends.stet then looks for the ends that a layout has passed, and searches again
// with goals that require some of them. fit.stet rearranges a plan until it has those, and
// improve.stet undoes any move that would lose one.

import ../geometry { Rect }
import ../request { Edge }
import ./axes { axis_of, position_of, sign_of }
import ./holds { Hold }
import ./plan { Plan }
import ./units { Steps }

// A corner of a locked room, at which the wall along one of its stray sides could end.
pub data End { room: Size, edge: Edge, position: Steps, corner: Edge }

// A side of a lock that's inside the frame, and off the grid.
pub data StraySide {
  room: Size,
  edge: Edge,
  possible_ends: List<End>,
  // Those of them that a plan has to have.
  required_ends: List<End> = [],
}

// Every stray side, by its position.
pub data Strays { sides: Map<Steps, List<StraySide>> = Map() }

pub fn Strays.new(holds: [Hold], extents: [Steps; 2], grid: Steps) -> Strays {
  locks = holds.filter_map(hold => if hold.is_locked { hold.given } else { none })
  var sides = Map<Steps, List<StraySide>>()
  for room, hold in holds {
    if not hold.is_locked { continue }
    lock = hold.given else panic("a lock has an inside")
    for edge in Edge.all {
      position = position_of(lock, edge)
      if position % grid == 0 or is_on_frame(lock, edge, extents) { continue }

      // One of a corner's two walls has to run on. So this one can only end if the other is fine.
      along = axis_of(edge).other
      corners = [along.low, along.high].filter(
        corner => not is_on_frame(lock, corner, extents)
          and not is_fine_past(locks, lock, edge, corner, grid)
          and is_fine_past(locks, lock, corner, edge, grid)
      )

      possible_ends = corners.map(corner => End { room, edge, position, corner })
      sides.get_or_insert(position, []).push(StraySide { room, edge, possible_ends })
    }
  }

  Strays { sides }
}

fn is_on_frame(rect: Rect, edge: Edge, extents: [Steps; 2]) -> Bool {
  [0, extents[Int(axis_of(edge))]].has(position_of(rect, edge))
}

// Whether a lock's side, carried on past one of its corners, is on the grid or along another lock.
fn is_fine_past(locks: [Rect], lock: Rect, edge: Edge, corner: Edge, grid: Steps) -> Bool {
  (line, along) = (position_of(lock, edge), axis_of(corner))
  past = position_of(lock, corner) + sign_of(corner)
  line % grid == 0
    or locks.any(
      other => [edge, edge.opposite].any(side => position_of(other, side) == line)
        and position_of(other, along.low) < past < position_of(other, along.high)
    )
}

pub fn Strays.is_empty(self) -> Bool { @sides.is_empty() }

pub fn Strays.possible_ends(self) -> List<End> {
  var ends = List<End>()
  for _, sides in @sides {
    for side in sides { ends.extend(side.possible_ends) }
  }

  ends
}

pub fn Strays.require_ends(edit self, ends: [End]) {
  for end in ends {
    for edit side in @sides[end.position] {
      if side.possible_ends.has(end) { side.required_ends.push(end) }
    }
  }
}

// The ends that a finished layout runs on past, so that the next room has its side in line.
pub fn Strays.ends_passed(self, rects: [Rect]) -> List<End> {
  @possible_ends().filter(end => {
    corner = position_of(rects[end.room], end.corner)
    rects.any(next => {
      position_of(next, end.edge) == end.position
        and position_of(next, end.corner.opposite) == corner
    })
  })
}

// Whether a plan runs on past one of this side's required ends. This goes by how the walls meet, so
// the lock needn't be in its place yet.
pub fn StraySide.passes_required_end(self, plan: Plan) -> Bool {
  facing = plan.rooms_beyond(@room, @edge)
  @required_ends.any(
    end => facing.all(other => plan.wall(other, end.corner) != plan.wall(@room, end.corner))
  )
}

// Whether the plan's changes have left it with every required end.
pub fn keeps_ends(plan: Plan, strays: Strays) -> Bool {
  strays.is_empty() or plan.changes.all(change => {
    :attached(room, edge, _) = change else return true
    sides = strays.sides.get(plan.side(room, edge)) else return true
    not sides.any(side => side.passes_required_end(plan))
  })
}
