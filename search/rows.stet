// Gives each row of rooms along a corridor the truest widths on the grid. A slide moves a few walls
// at a time, but to pass a cell from one room to another, all the walls between have to move.

import ../geometry { Rect, shared_length }
import ../request { Edge }
import ./axes { Axis, axis_of, extent_of, position_of, with_position }
import ./goals { Goals }
import ./judge { has_area, is_unmet }
import ./units { Steps }

// Rooms of one depth, side by side. Any room that they all touch along one side is their corridor.
data Row { corridor: Size, along: Axis, rooms: List<Size> }

// What one room of a row asks of its two walls.
data Needs {
  // The width that would give it its aim.
  ideal: F64,
  least: Steps,
  earliest_start: Steps = 0,
  latest_start: Steps,
  earliest_end: Steps = 0,
  latest_end: Steps,
}

// Only the walls within a row move, and that breaks no rule and loses no wish.
pub fn round_rows(goals: Goals, take rects: List<Rect>) -> List<Rect> {
  for corridor in 0..rects.size {
    for edge in Edge.all {
      for row in rows_along(goals, rects, corridor, edge) { row.round(goals, edit rects) }
    }
  }

  rects
}

// A row ends at a lock, and at a wall that a lock keeps off the grid.
fn rows_along(goals: Goals, rects: [Rect], corridor: Size, edge: Edge) -> List<Row> {
  (line, along) = (position_of(rects[corridor], edge), axis_of(edge).other)
  var beside = List<Size>(), rows = List<Row>()
  for room, rect in rects {
    if position_of(rect, edge.opposite) == line and shared_length(rect, rects[corridor]) > 0 {
      beside.push(room)
    }
  }

  beside.sort_by(room => position_of(rects[room], along.low))
  for index, room in beside {
    is_joined = index > 0
      and position_of(rects[room], edge) == position_of(rects[beside[index - 1]], edge)
      and position_of(rects[room], along.low) % goals.grid == 0
      and not (goals.is_locked(room) or goals.is_locked(beside[index - 1]))
    if not is_joined { rows.push(Row { corridor, along, rooms: [] }) }
    rows[rows.size - 1].rooms.push(room)
  }

  rows.filter(row => row.rooms.size > 1)
}

fn Row.round(self, goals: Goals, edit rects: List<Rect>) {
  links = @rooms.flat_map(room => goals.rooms[room].links).map(index => goals.links[index])
  has_only_doors =
    not links.is_empty() and links.all(link => @corridor == link.a or @corridor == link.b)

  // A grid of 1 is seldom coarse enough to matter, and a floor's true areas have to stay true.
  is_true = @rooms.all(room => has_area(goals, room, rects[room], :rounding))
  if not goals.has_grid() and (is_true or not has_only_doors) { return }

  var walls = [position_of(rects[@rooms[0]], @along.low)]
    + @rooms.map(room => position_of(rects[room], @along.high))
  var needs = @rooms.map(room => @needs_of(goals, rects, room, seeks_doors: has_only_doors))
  if fitted(needs, walls, goals.grid) is some(with_doors) {
    walls = with_doors
  } else {
    needs = @rooms.map(room => @needs_of(goals, rects, room, seeks_doors: false))
  }

  walls = truest(needs, walls, goals.grid)
  for index, room in @rooms {
    rects[room] = with_position(rects[room], @along.low, walls[index])
    rects[room] = with_position(rects[room], @along.high, walls[index + 1])
  }
}

// A room needs its minimum, its sides and the wishes that it has met. It may also seek a door that
// only the rounding has taken from it.
fn Row.needs_of(self, goals: Goals, rects: [Rect], room: Size, seeks_doors: Bool) -> Needs {
  (low, high, across) = (@along.low, @along.high, @along.other)
  depth = extent_of(rects[room], across)
  extent = goals.extents[Int(@along)]
  var needs = Needs {
    ideal: goals.rooms[room].area / F64(depth),
    least: goals.least(room, @along),
    latest_start: extent,
    latest_end: extent,
  }

  for other in goals.beyond(room, low).filter(each => not @rooms.has(each)) {
    needs.earliest_start = max(needs.earliest_start, position_of(rects[other], high))
  }

  for other in goals.beyond(room, high).filter(each => not @rooms.has(each)) {
    needs.latest_end = min(needs.latest_end, position_of(rects[other], low))
  }

  for link in goals.rooms[room].links.map(index => goals.links[index]) {
    (other, length) = (rects[link.other(room)], link.length.exact)
    is_across = [across.low, across.high].any(
      edge => position_of(other, edge.opposite) == position_of(rects[room], edge)
    )

    is_sought = seeks_doors and F64(length) < needs.ideal + F64(goals.grid)
    if not is_across or (is_unmet(link, rects) and not is_sought) { continue }
    needs.least = max(needs.least, length)
    needs.latest_start = min(needs.latest_start, position_of(other, high) - length)
    needs.earliest_end = max(needs.earliest_end, position_of(other, low) + length)
  }

  needs
}

// The square of the room's relative error in area, which is infinite if it lacks what it needs.
fn Needs.error(self, start: Steps, end: Steps) -> F64 {
  is_met = end - start >= @least
    and @earliest_start <= start <= @latest_start
    and @earliest_end <= end <= @latest_end
  if is_met { (F64(end - start) / @ideal - 1.0).powi(2) } else { F64.infinity() }
}

fn error_of(needs: [Needs], walls: [Steps]) -> F64 {
  var total = 0.0
  for index, each in needs { total += each.error(walls[index], walls[index + 1]) }
  total
}

// Pushes the inner walls forward and then back, until every room has what it needs. Returns none if
// the row has no room for that.
fn fitted(needs: [Needs], take walls: List<Steps>, grid: Steps) -> List<Steps>? {
  for wall in 1..needs.size {
    before = needs[wall - 1]
    earliest = max(walls[wall - 1] + before.least, before.earliest_end)
    walls[wall] = max(walls[wall], earliest.round_up(grid))
  }

  for wall in reverse 1..needs.size {
    after = needs[wall]
    latest = min(min(walls[wall + 1] - after.least, after.latest_start), needs[wall - 1].latest_end)
    walls[wall] = min(walls[wall], latest.floor_div(grid) * grid)
  }

  if error_of(needs, walls).is_finite() { walls } else { none }
}

// Each room's error is convex in its width. So if no set of walls can gain by moving one cell, no
// widths are truer. Longer steps come first, since a fine grid may have millions of cells.
fn truest(needs: [Needs], take walls: List<Steps>, grid: Steps) -> List<Steps> {
  var step = grid
  while 2 * step < walls[needs.size] - walls[0] { step *= 2 }
  while step >= grid {
    stepped = best_step(needs, walls, step)
    if error_of(needs, stepped) < error_of(needs, walls) { walls = stepped } else { step /= 2 }
  }

  walls
}

// The best way that's known to place the walls up to one of them, and where it has the one before.
data Way { position: Steps, error: F64, came_from: Size = 0 }

// The truest walls that are each within a step of these, but for the two at the ends.
fn best_step(needs: [Needs], walls: [Steps], step: Steps) -> List<Steps> {
  // Without this, rooms of one size would trade cells for nothing, and drift from their places.
  toll = 1e-12 * error_of(needs, walls)
  var ways: List<List<Way>> = [[Way { position: walls[0], error: 0.0 }]]
  for index, room in needs {
    shifts: List<Steps> = if index + 1 < needs.size { [0, -step, step] } else { [0] }
    next = shifts.map(shift => {
      position = walls[index + 1] + shift
      errors = ways[index].map(way => way.error + room.error(way.position, position))
      came_from = errors.find_min_by(error => error) else panic("a wall can stay where it is")
      Way { position, error: errors[came_from] + if shift == 0 { 0.0 } else { toll }, came_from }
    })

    ways.push(next)
  }

  var stepped = copy walls, choice = 0
  for wall in reverse 0..walls.size {
    stepped[wall] = ways[wall][choice].position
    choice = ways[wall][choice].came_from
  }

  stepped
}
