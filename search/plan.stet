// A division of the frame into rooms, held as the walls that bound each room. Room i is item i's.
//
// A wall here is a whole straight run, which ends against two others, so it may have several rooms
// on each side. Wherever the walls are slid, the rooms cover the frame exactly, as long as each
// keeps a positive width and height.

import ../geometry { Rect }
import ../request { Edge }
import ./axes { Axis }
import ./units { Steps, nearest_unit }

pub fn frame_wall(edge: Edge) -> Size { Int(edge) }

pub fn is_frame(wall: Size) -> Bool { wall < Edge.all.size }

type Line {
  position: Steps,
  // The rooms whose left or top side this is, and then those whose right or bottom side it is.
  rooms: [List<Size>; 2] = [[], []],
}

// An edit, with what it replaced.
pub type Change =
  | attached(room: Size, edge: Edge, old_wall: Size)
  | moved(wall: Size, old_position: Steps)

pub type Plan {
  sides: List<[Size; 4]>,
  lines: List<Line>,
  // Every position is a multiple of this, but for the frame's and the locks'.
  pub readonly stride: Steps = 1,
  // The edits since the last keep or undo.
  pub readonly changes: List<Change> = [],
}

// Takes each room's walls and each wall's position. The first four walls are the frame's. Those and
// a room's are in the order of Edge.
pub fn Plan.new(take sides: List<[Size; 4]>, positions: [Steps]) -> Plan {
  var lines = positions.map(position => Line { position })
  for room, walls in sides {
    for edge in Edge.all { lines[walls[Int(edge)]].rooms[Int(edge) / 2].push(room) }
  }

  Plan { sides, lines }
}

// The same, but leaves out the walls that no room has, and numbers the rest afresh.
pub fn Plan.compact(take sides: List<[Size; 4]>, positions: [Steps]) -> Plan {
  var numbers = Map<Size, Size>(), used = copy positions[..Edge.all.size]
  for edit walls in sides {
    for edit wall in walls {
      if is_frame(wall) { continue }
      if not numbers.has(wall) {
        numbers[wall] = used.size
        used.push(positions[wall])
      }

      wall = numbers[wall]
    }
  }

  Plan.new(sides, used)
}

pub fn Plan.room_count(self) -> Size { @sides.size }

pub fn Plan.wall_count(self) -> Size { @lines.size }

pub fn Plan.wall(self, room: Size, edge: Edge) -> Size { @sides[room][Int(edge)] }

pub fn Plan.walls_of(self, room: Size) -> [Size; 4] { @sides[room] }

pub fn Plan.positions(self) -> List<Steps> { @lines.map(line => line.position) }

pub fn Plan.position(self, wall: Size) -> Steps { @lines[wall].position }

// The position of one side of a room.
pub fn Plan.side(self, room: Size, edge: Edge) -> Steps { @position(@wall(room, edge)) }

pub fn Plan.extent(self, room: Size, axis: Axis) -> Steps {
  @side(room, axis.high) - @side(room, axis.low)
}

// How far two rooms run side by side along an axis. If they don't, it's minus the gap between them.
pub fn Plan.overlap(self, a: Size, b: Size, axis: Axis) -> Steps {
  min(@side(a, axis.high), @side(b, axis.high)) - max(@side(a, axis.low), @side(b, axis.low))
}

// The rooms that have this wall as the given side. The edge has to be on the wall's axis.
pub fn Plan.rooms_on(self, wall: Size, edge: Edge) -> [Size] { @lines[wall].rooms[Int(edge) / 2] }

// The rooms on the other side of one of a room's walls. They don't all have to touch it.
pub fn Plan.rooms_beyond(self, room: Size, edge: Edge) -> [Size] {
  @rooms_on(@wall(room, edge), edge.opposite)
}

// A wall inside the frame has rooms on both sides, and any of them shows which way it runs.
pub fn Plan.axis_of_wall(self, wall: Size) -> Axis {
  if @wall(@lines[wall].rooms[0][0], :left) == wall { :x } else { :y }
}

// Whether two rooms lie on opposite sides of one wall on this axis. They don't have to touch.
pub fn Plan.are_facing(self, a: Size, b: Size, axis: Axis) -> Bool {
  @wall(a, axis.high) == @wall(b, axis.low) or @wall(b, axis.high) == @wall(a, axis.low)
}

pub fn Plan.attach(edit self, room: Size, edge: Edge, wall: Size) {
  @changes.push(:attached(room, edge, @wall(room, edge)))
  @set_wall(room, edge, wall)
}

pub fn Plan.move_wall(edit self, wall: Size, position: Steps) {
  // Otherwise the plan would be scored on areas that rounding then takes away.
  require position % @stride == 0

  @hold_wall(wall, position)
}

// Moves a wall to where a lock has it, which may be off the stride.
pub fn Plan.hold_wall(edit self, wall: Size, position: Steps) {
  @changes.push(:moved(wall, @position(wall)))
  @lines[wall].position = position
}

// Takes a room off its walls' lists, for a plan that's about to be compacted without it. This can't
// be undone.
pub fn Plan.remove_room(edit self, room: Size) {
  for edge in Edge.all {
    @lines[@wall(room, edge)].rooms[Int(edge) / 2].retain(each => each != room)
  }
}

pub fn Plan.keep(edit self) { @changes.clear() }

// Undoes the changes, latest first, until only `leave` of them remain.
pub fn Plan.undo(edit self, leave: Size = 0) {
  while @changes.size > leave and @changes.pop() is some(change) {
    match change {
      :attached(room, edge, old_wall) => @set_wall(room, edge, old_wall)
      :moved(wall, old_position) => @lines[wall].position = old_position
    }
  }
}

fn Plan.set_wall(edit self, room: Size, edge: Edge, wall: Size) {
  edit rooms = @lines[@sides[room][Int(edge)]].rooms[Int(edge) / 2]
  _ = rooms.swap_remove(rooms.find(room) else panic("a wall lists its rooms"))
  @lines[wall].rooms[Int(edge) / 2].push(room)
  @sides[room][Int(edge)] = wall
}

// Rounds a distance to the stride, and limits it to the frame's longest side.
pub fn Plan.snap(self, distance: F64) -> Steps {
  limit = max(@position(frame_wall(:right)), @position(frame_wall(:bottom))) / @stride
  (distance / F64(@stride)).round().to_int_clamped(-limit, limit) * @stride
}

// Rounding every wall the same way never takes a distance below a whole number of strides that it
// had reached. So minimum sides and met wishes survive it.
pub fn Plan.move_wall_near(edit self, wall: Size, position: Steps) {
  @move_wall(wall, (position + @stride / 2).floor_div(@stride) * @stride)
}

// Puts every wall that isn't held on a multiple of this, where moves and slides then keep it.
pub fn Plan.round_to(edit self, stride: Steps, is_held: [Bool]) {
  @stride = stride
  for wall in 0..@wall_count() {
    if not is_held[wall] { @move_wall_near(wall, @position(wall)) }
  }

  @keep()
}

pub fn Plan.rects(self) -> List<Rect> {
  List.filled_by(@room_count(), room => Rect {
    left: nearest_unit(@side(room, :left)),
    top: nearest_unit(@side(room, :top)),
    right: nearest_unit(@side(room, :right)),
    bottom: nearest_unit(@side(room, :bottom)),
  })
}
