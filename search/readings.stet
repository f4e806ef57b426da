// Guesses at the bands that a sketch was drawn from. Places and lengths are at the sketch's scale.

import ./axes { Axis }
import ./bands { Bands }
import ./goals { Goals }
import ./judge { Tolerance }

// The outermost points lie some way inside the frame, and only the bands can say how far. So the
// frame is tried at several multiples of their spread. These suit a long row of equal rooms, and
// rows of eleven, five, three and two.
const frame_sizes = [1.0, 1.1, 1.25, 1.5, 2.0]

// README.md promises floors of up to this many rooms. The time grows with the square of it.
const longest_row = 200

data Point {
  room: Size,
  along: F64,
  across: F64,
  area: F64,
  // The area of a band that's just deep enough for this room, less what a floor may be off by.
  least_band_area: F64,
}

// The sketch, if the bands run along this axis and the frame has this start and length in it.
data View { along: Axis, start: F64, length: F64, points: List<Point> }

// Returns no guesses for a sketch that's all on one line, since a floor has both length and depth.
pub fn readings(goals: Goals) -> List<Bands> {
  var found = List<Bands>()
  if Axis.all.any(axis => spread(goals, axis) == 0.0) { return found }
  for along in Axis.all {
    for frame_size in frame_sizes {
      view = View.new(goals, along, frame_size * spread(goals, along))
      for reading in [view.by_levels(), view.by_doors(goals), view.by_places()] {
        if reading is some(bands) { found.push_unique(bands) }
      }
    }
  }

  found
}

fn spread(goals: Goals, axis: Axis) -> F64 {
  places = List.filled_by(goals.rooms.size, room => goals.place(room, axis)).sorted()
  places[places.size - 1] - places[0]
}

// The points are in order across the frame.
fn View.new(goals: Goals, along: Axis, length: F64) -> View {
  points = List.filled_by(goals.rooms.size, room => Point {
    room,
    along: goals.place(room, along),
    across: goals.place(room, along.other),
    area: goals.rooms[room].area,
    least_band_area: (1.0 - Tolerance.rough.share) * F64(goals.least(room, along.other))
      * F64(goals.extents[Int(along)]),
  })

  // In any division, the rooms' center of area is the frame's middle.
  middle = points.sum(point => point.area * point.along) / points.sum(point => point.area)
  View {
    along,
    start: middle - length / 2.0,
    length,
    points: points.sorted_by(each => each.across),
  }
}

// In an exact sketch, a band's points are level with each other, and those that are alone are all
// halfway along. Returns none for any other sketch.
fn View.by_levels(self) -> Bands? {
  bands = @points.chunks_by(point => point.across).map(band => in_line(band))
  alone = bands.filter(band => band.size == 1)
  if alone.all(band => band[0].along == alone[0][0].along) { @bands_of(bands) } else { none }
}

// Takes each room's corridor to be the busiest item that it wishes for. Returns none if one such
// corridor wishes for a busier one.
fn View.by_doors(self, goals: Goals) -> Bands? {
  corridors = List.filled_by(goals.rooms.size, room => busiest_near(goals, room))
  if corridors.any(corridor => corridors[corridor] != corridor) { return none }
  var bands = List<List<Point>>()
  for corridor in @points.filter(point => corridors[point.room] == point.room) {
    wing = @points.filter(point => corridors[point.room] == corridor.room and point != corridor)
    count = @rooms_before(corridor, wing)
    bands.extend([in_line(wing[..count]), [corridor], in_line(wing[count..])])
  }

  @bands_of(bands.filter(band => not band.is_empty()))
}

// The one with the most wishes, of a room and those that it wishes for.
fn busiest_near(goals: Goals, room: Size) -> Size {
  var busiest = room
  for index in goals.rooms[room].links {
    other = goals.links[index].other(room)
    if goals.rooms[other].links.size > goals.rooms[busiest].links.size { busiest = other }
  }

  busiest
}

// How many of a corridor's rooms are in the row before it. Its own point may lie among theirs, so
// that only decides which side a single row is on.
fn View.rooms_before(self, corridor: Point, wing: [Point]) -> Size {
  errors = List.filled_by(
    wing.size,
    count => @error_of(in_line(wing[..count])) + @error_of(in_line(wing[count..])),
  )

  count = errors.find_min_by(error => error) else return 0
  if count == 0 and level_of(wing) < corridor.across { wing.size } else { count }
}

// The best way that's known to make bands of the first so many points.
data Split {
  error: F64 = F64.infinity(),
  last_band_start: Size = 0,
  // A point among the last band's that's really the corridor beside it.
  corridor: Point? = none,
}

// Splits the points, in their order, into the bands whose rooms have their middles nearest to them.
// It's the places along a row that show when the row is full. Returns none if no split has room.
fn View.by_places(self) -> Bands? {
  var splits = List.filled(@points.size + 1, Split {})
  splits[0].error = 0.0
  for start, first in @points {
    var band = List<Point>()
    for point in @points[start..].first_items(longest_row) {
      // Points that are farther apart across the frame than two rooms are wide aren't one row.
      if (point.across - first.across) * F64(band.size) > 2.0 * @length { break }
      band.insert(band.partition_point(each => each.along <= point.along), point)
      (own_error, corridor) = @best_row(edit band)
      error = splits[start].error + own_error
      edit best = splits[start + band.size]
      if error < best.error { best = Split { error, last_band_start: start, corridor } }
    }
  }

  if not splits[@points.size].error.is_finite() { return none }
  var bands = List<List<Point>>(), end = @points.size
  while end > 0 {
    split = splits[end]
    row = in_line(@points[split.last_band_start..end].filter(point => point != split.corridor))
    bands.insert(0, row)
    if split.corridor is some(corridor) {
      bands.insert(if corridor.across < level_of(row) { 0 } else { 1 }, [corridor])
    }

    end = split.last_band_start
  }

  @bands_of(bands)
}

// Returns a band's error, and the point that's better taken out of it as a corridor, if there is
// one. That would be next to the middle. The band is left as it was.
fn View.best_row(self, edit band: List<Point>) -> (F64, Point?) {
  var least = @error_of(band), corridor: Point? = none
  if band.size < 3 { return (least, corridor) }
  middle = band.partition_point(point => point.along < @start + @length / 2.0)
  for index in max(middle - 1, 0)..min(middle + 1, band.size) {
    point = band.remove(index)
    error = @error_of(band) + @error_of([point])
    if error < least { (least, corridor) = (error, point) }
    band.insert(index, point)
  }

  (least, corridor)
}

fn View.bands_of(self, bands: [List<Point>]) -> Bands {
  Bands { along: @along, rooms: bands.map(band => band.map(point => point.room)) }
}

// The sum of the squared distances from a band's points to its rooms' middles. It's infinite
// if the band is too shallow for one of them.
fn View.error_of(self, band: [Point]) -> F64 {
  if band.is_empty() { return 0.0 }
  area = band.sum(point => point.area)
  width_per_area = @length / area
  level = level_of(band)
  var error = 0.0, side = @start
  for point in band {
    if area < point.least_band_area { return F64.infinity() }
    width = width_per_area * point.area
    error += (side + width / 2.0 - point.along).powi(2) + (level - point.across).powi(2)
    side += width
  }

  error
}

fn level_of(band: [Point]) -> F64 { band.sum(point => point.across) / F64(band.size) }

fn in_line(band: [Point]) -> List<Point> { band.sorted_by(point => point.along) }
