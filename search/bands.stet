// A division of the frame into bands that run its whole length. A band of one room can be a
// corridor, and any other is a row. The areas decide where every wall goes, unless sizes.stet has
// to move it.

import ../geometry { Rect }
import ./axes { Axis, position_of }
import ./goals { Goals }
import ./plan { Plan }
import ./units { Steps, Units }

pub data Bands {
  along: Axis,
  // The bands in order across the frame, each with its rooms in order along it. None is empty.
  rooms: List<List<Size>>,
}

pub fn Bands.rects(self, goals: Goals) -> List<Rect> {
  var rects = List.filled(goals.rooms.size, Rect { left: 0, top: 0, right: 0, bottom: 0 })
  areas = @rooms.map(band => goals.area_of(band))
  total = areas.sum()
  var above = 0.0, near = 0
  for index, band in @rooms {
    above += areas[index]
    far = unit_at(goals, @along.other, above / total)
    var before = 0.0, start = 0
    for room in band {
      before += goals.rooms[room].area
      end = unit_at(goals, @along, before / areas[index])
      rects[room] = @rect(start, end, near, far)
      start = end
    }

    near = far
  }

  rects
}

// The rectangle that runs from start to end along the bands, and from near to far across them.
pub fn Bands.rect(self, start: Units, end: Units, near: Units, far: Units) -> Rect {
  match @along {
    :x => Rect { left: start, top: near, right: end, bottom: far }
    :y => Rect { left: near, top: start, right: far, bottom: end }
  }
}

// The same division, for annealing. Each wall between two bands runs the frame's whole length.
pub fn Bands.plan(self, goals: Goals) -> Plan {
  rects = @rects(goals)
  var positions: List<Steps> = [0, 0, goals.extents[0], goals.extents[1]]
  var sides = List<[Size; 4]>.filled(goals.rooms.size, [0, 1, 2, 3])
  for index, band in @rooms {
    var walls = List<(Axis, [Size], [Size])>()
    if index > 0 { walls.push((@along.other, @rooms[index - 1][..], band[..])) }
    for next in 1..band.size {
      walls.push((@along, band[next - 1..next], band[next..next + 1]))
    }

    for (axis, before, after) in walls {
      for room in before { sides[room][Int(axis.high)] = positions.size }
      for room in after { sides[room][Int(axis.low)] = positions.size }
      positions.push(position_of(rects[after[0]], axis.low))
    }
  }

  Plan.new(sides, positions)
}

// The whole unit that's nearest to this share of the way across the frame.
fn unit_at(goals: Goals, axis: Axis, share: F64) -> Units {
  extent = goals.extent_in_units(axis)
  (share * F64(extent) + 0.5).to_int(0, extent) else panic("a share is from 0 to 1")
}

pub fn Bands.row_count(self) -> Size { @rooms.count(band => band.size > 1) }

pub fn Bands.rows_without_corridor(self) -> Int {
  var count = 0
  for index in 0..@rooms.size {
    nearby = @rooms[max(index - 1, 0)..min(index + 2, @rooms.size)]
    if nearby.all(band => band.size > 1) { count += 1 }
  }

  count
}

pub fn Bands.is_floor(self) -> Bool { @row_count() > 0 and @rows_without_corridor() == 0 }

// The ways to put one room in a nearby band: as a band of its own, among that band's rooms, or in
// exchange for the one of them that's sketched nearest. A band's first room may also take in the
// whole of the next band, since a rough row can be read as two.
pub fn Bands.changes_for(self, goals: Goals, room: Size) -> List<Bands> {
  home = @rooms.find_where(band => band.has(room)) else panic("every room is in a band")
  var without = copy self, changes = List<Bands>()
  without.rooms[home].retain(each => each != room)
  for index in max(home - reach, 0)..=min(home + reach, @rooms.size) {
    var alone = copy without
    alone.rooms.insert(index, [room])
    changes.push(alone)
    if index == home or index == @rooms.size { continue }

    var joined = copy without
    joined.add(goals, index, room)
    changes.push(joined)

    place = goals.place(room, @along)
    other = @rooms[index].min_by(each => (goals.place(each, @along) - place).abs())
      else panic("no band is empty")
    joined.rooms[index].retain(each => each != other)
    joined.add(goals, home, other)
    changes.push(joined)
  }

  if room == @rooms[home][0] and home + 1 < @rooms.size {
    var merged = copy self
    for each in merged.rooms.remove(home + 1) { merged.add(goals, home, each) }
    changes.push(merged)
  }

  for edit change in changes { change.rooms.retain(band => not band.is_empty()) }
  changes
}

// Far enough to get past a corridor, to the row on its other side.
const reach = 2

fn Bands.add(edit self, goals: Goals, index: Size, room: Size) {
  along = @along
  edit band = @rooms[index]
  band.insert(
    band.partition_point(each => goals.place(each, along) <= goals.place(room, along)),
    room,
  )
}
