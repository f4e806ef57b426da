// Guesses at the bands that a sketch was drawn from.

import ./bands { Bands }
import ./goals { Goals }
import ./plan { Axis }

// The outermost points lie some way inside the frame, and only the bands can say how far. So the
// frame is tried at several multiples of their spread. The last suits two equal rooms to a row.
const frame_sizes = [1.0, 1.4, 2.0]

// README.md promises floors of up to this many rooms. The time grows with the square of it.
const longest_row = 200

// Returns no guesses for a sketch that's all on one line, since a floor has both length and depth.
pub fn readings(goals: Goals) -> List<Bands> {
  var found = List<Bands>()
  if Axis.all.any(axis => spread(goals, axis) == 0.0) { return found }
  for along in Axis.all {
    if by_doors(goals, along) is some(bands) { found.push(bands) }
    for frame_size in frame_sizes {
      found.push_unique(by_places(goals, along, frame_size * spread(goals, along)))
    }
  }

  found
}

fn spread(goals: Goals, axis: Axis) -> F64 {
  order = in_order(goals, axis)
  goals.place(order[order.size - 1], axis) - goals.place(order[0], axis)
}

fn in_order(goals: Goals, axis: Axis) -> List<Size> {
  rooms: List<Size> = List.filled_by(goals.rooms.size, room => room)
  rooms.sorted_by(room => goals.place(room, axis))
}

// Takes each room's corridor to be the busiest item that it wishes for, and puts the room on the
// side where it's sketched. Returns none if one such corridor wishes for a busier one.
fn by_doors(goals: Goals, along: Axis) -> Bands? {
  corridors = List.filled_by(goals.rooms.size, room => busiest_near(goals, room))
  if corridors.any(corridor => corridors[corridor] != corridor) { return none }
  order = in_order(goals, along)
  var rooms = List<List<Size>>()
  for corridor in in_order(goals, along.other) {
    if corridors[corridor] != corridor { continue }
    wing = order.filter(room => corridors[room] == corridor and room != corridor)
    level = goals.place(corridor, along.other)
    rooms.push(wing.filter(room => goals.place(room, along.other) < level))
    rooms.push([corridor])
    rooms.push(wing.filter(room => goals.place(room, along.other) >= level))
  }

  Bands { along, rooms: rooms.filter(band => not band.is_empty()) }
}

// The one with the most wishes, of a room and those that it wishes for.
fn busiest_near(goals: Goals, room: Size) -> Size {
  var busiest = room
  for index in goals.rooms[room].links {
    link = goals.links[index]
    other = if link.a == room { link.b } else { link.a }
    if goals.rooms[other].links.size > goals.rooms[busiest].links.size { busiest = other }
  }

  busiest
}

data Point { along: F64, across: F64, area: F64 }

// The best way that's known to make bands of the first so many points.
data Split { error: F64 = F64.infinity(), last_band_start: Size = 0 }

// Takes the points in order across the frame, and splits them into the bands whose rooms have their
// middles nearest to those points. It's the places along a row that show when the row is full.
// The length is the frame's, in the sketch's units.
fn by_places(goals: Goals, along: Axis, length: F64) -> Bands {
  order = in_order(goals, along.other)
  points = order.map(room => Point {
    along: goals.place(room, along),
    across: goals.place(room, along.other),
    area: goals.rooms[room].area,
  })

  // In any division, the rooms' center of area is the frame's middle.
  middle = points.sum(point => point.area * point.along) / goals.area_of(order)
  var splits = List.filled(points.size + 1, Split {})
  splits[0].error = 0.0
  for start in 0..points.size {
    var band = List<Point>()
    for point in points[start..].first_items(longest_row) {
      band.insert(band.partition_point(each => each.along <= point.along), point)
      error = splits[start].error + band_error(band, middle - length / 2.0, length)
      edit best = splits[start + band.size]
      if error < best.error { best = Split { error, last_band_start: start } }
    }
  }

  var rooms = List<List<Size>>(), end = order.size
  while end > 0 {
    start = splits[end].last_band_start
    rooms.push(order[start..end].sorted_by(room => goals.place(room, along)))
    end = start
  }

  Bands { along, rooms: rooms.reversed() }
}

// The sum of the squared distances from a band's points to its rooms' middles, if it has this start
// and length in the sketch, and lies where its points do on average.
fn band_error(band: [Point], start: F64, length: F64) -> F64 {
  width_per_area = length / band.sum(point => point.area)
  level = band.sum(point => point.across) / F64(band.size)
  var error = 0.0, side = start
  for point in band {
    width = width_per_area * point.area
    error += (side + width / 2.0 - point.along).powi(2) + (level - point.across).powi(2)
    side += width
  }

  error
}
