// Sizes the bands and the rooms of a floor whose areas alone would break a minimum side or miss a
// wish, as they can if the caller has rounded them. Lengths and areas are in units.

import ../geometry { Rect }
import ./bands { Bands }
import ./goals { Goals }
import ./judge { Tolerance, is_sound }
import ./units { Units, to_square_units }

// What one room needs, and where it is among the bands.
data Need { band: Size = 0, index: Size = 0, area: F64, width: Units, depth: Units }

// The sizes that a band or a room may have, and its share of what they all fill.
data Span { least: Units, most: Units, share: F64 }

// One wall has to be at least this far past another.
data Gap { low: Size, high: Size, length: Units }

// A floor's rectangles. They're sound within the tolerance, and with none, they aren't sound.
pub data Sizing { rects: List<Rect>, tolerance: Tolerance? }

// The areas decide where the walls go, unless a minimum side or a wish needs them to give a little.
pub fn truest_sizing(goals: Goals, bands: Bands, take by_areas: List<Rect>) -> Sizing {
  if is_sound(goals, by_areas, :rounding) {
    return Sizing { rects: by_areas, tolerance: :rounding }
  }

  for tolerance in [Tolerance.rounding, Tolerance.rough] {
    rects = sized(goals, bands, tolerance) else continue
    if is_sound(goals, rects, tolerance) { return Sizing { rects, tolerance } }
  }

  // It can't meet every wish, but it may still be the best start for annealing.
  rects = sized(Goals { ..goals, links: [] }, bands, :rough) else by_areas
  Sizing { rects, tolerance: none }
}

// Returns rectangles that keep the minimum sides, with every area within the tolerance, or none if
// it finds none. They meet each wish between two rooms that the bands could bring together.
fn sized(goals: Goals, bands: Bands, tolerance: Tolerance) -> List<Rect>? {
  needs = needs_of(goals, bands)
  length = goals.extent_in_units(bands.along)
  depth = goals.extent_in_units(bands.along.other)
  rows = bands.rooms.map(band => band.map(room => needs[room]))
  lines = try spaced(depth, rows.map(row => depths_for(row, length, depth, tolerance)))

  // Each band has its own walls here, even at the frame's two ends.
  var walls = List<Units>(), firsts = List<Size>(), gaps = List<Gap>()
  for band, row in rows {
    widths = row.map(need => widths_for(need, lines[band + 1] - lines[band], length, tolerance))
    first = walls.size
    firsts.push(first)
    walls.append(try spaced(length, widths))
    gaps.extend(gaps_for(0, first, 0, 0))
    gaps.extend(gaps_for(first, first + row.size, length, length))
    for index, span in widths {
      gaps.extend(gaps_for(first + index, first + index + 1, span.least, span.most))
    }
  }

  starts = needs.map(need => firsts[need.band] + need.index)
  for link in goals.links {
    if (needs[link.a].band - needs[link.b].band).abs() != 1 { continue }
    for (low, high) in [(link.a, link.b), (link.b, link.a)] {
      gaps.push(Gap { low: starts[low], high: starts[high] + 1, length: link.length.units() })
    }
  }

  walls = try with_gaps(walls, gaps)
  List.filled_by(needs.size, room => {
    band = needs[room].band
    bands.rect(walls[starts[room]], walls[starts[room] + 1], lines[band], lines[band + 1])
  })
}

// A wish within a band takes depth, and one between two bands takes width.
fn needs_of(goals: Goals, bands: Bands) -> List<Need> {
  var needs = goals.rooms.map(room => Need {
    area: to_square_units(room.area),
    width: room.least[Int(bands.along)].units(),
    depth: room.least[Int(bands.along.other)].units(),
  })

  for band, rooms in bands.rooms {
    for index, room in rooms { (needs[room].band, needs[room].index) = (band, index) }
  }

  for link in goals.links {
    apart = (needs[link.a].band - needs[link.b].band).abs()
    for room in [link.a, link.b] {
      edit need = needs[room]
      if apart == 0 { need.depth = max(need.depth, link.length.units()) }
      if apart == 1 { need.width = max(need.width, link.length.units()) }
    }
  }

  needs
}

fn widths_for(need: Need, depth: Units, length: Units, tolerance: Tolerance) -> Span {
  width = need.area / F64(depth)
  Span {
    least: max(
      (width * (1.0 - tolerance.limit())).ceil().to_int_clamped(0, length + 1),
      need.width,
    ),
    most: (width * (1.0 + tolerance.limit())).floor().to_int_clamped(0, length),
    share: need.area,
  }
}

// A band is too shallow if its rooms would overrun its length, and too deep if they'd fall short of
// it, or one would be too narrow.
fn depths_for(row: [Need], length: Units, frame_depth: Units, tolerance: Tolerance) -> Span {
  too_shallow = frame_depth.partition_point(below => {
    row.any(need => below + 1 < need.depth)
      or row.sum(need => widths_for(need, below + 1, length, tolerance).least) > length
  })

  most = frame_depth.partition_point(below => {
    row.all(need => widths_for(need, below + 1, length, tolerance).most >= need.width)
      and row.sum(need => widths_for(need, below + 1, length, tolerance).most) >= length
  })

  Span { least: too_shallow + 1, most, share: row.sum(need => need.area) }
}

// Divides a length in proportion to the shares, as far as the spans allow. Returns the walls from 0
// to that length, or none if the spans can't add up to it.
fn spaced(length: Units, spans: [Span]) -> List<Units>? {
  if spans.any(span => span.least > span.most) { return none }
  if not (spans.sum(span => span.least) <= length <= spans.sum(span => span.most)) { return none }
  var low = 0.0, high = spans.sum(span => F64(span.most) / span.share)
  loop {
    scale = (low + high) / 2.0
    excess = spans.sum(span => span.at(scale)) - F64(length)
    if excess.abs() < 0.001 or scale == low or scale == high { return rounded(spans, scale) }
    if excess < 0.0 { low = scale } else { high = scale }
  }
}

fn Span.at(self, scale: F64) -> F64 { (scale * @share).clamp(F64(@least), F64(@most)) }

fn rounded(spans: [Span], scale: F64) -> List<Units> {
  var walls: List<Units> = [0], exact = 0.0
  for index, span in spans {
    exact += span.at(scale)
    size = (exact - F64(walls[index])).round().to_int_clamped(span.least, span.most)
    walls.push(walls[index] + size)
  }

  walls
}

fn gaps_for(low: Size, high: Size, least: Units, most: Units) -> [Gap; 2] {
  [Gap { low, high, length: least }, Gap { low: high, high: low, length: -most }]
}

// Moves the walls a little to open every gap, or returns none if that can't be done. Pushing them
// forward does it, and so does pushing them back, and so then does going halfway between the two.
fn with_gaps(walls: [Units], gaps: [Gap]) -> List<Units>? {
  forward = try pushed(copy walls, gaps)
  back = try pushed(
    walls.map(wall => -wall),
    gaps.map(gap => Gap { ..gap, low: gap.high, high: gap.low }),
  )

  middles = List.filled_by(walls.size, wall => (forward[wall] - back[wall]).floor_div(2))
  middles.map(middle => middle - middles[0])
}

// If a wall still moves after a pass for each one, then they're pushing each other in a circle.
fn pushed(take walls: List<Units>, gaps: [Gap]) -> List<Units>? {
  for _ in 0..=walls.size {
    var is_still = true
    for gap in gaps {
      least = walls[gap.low] + gap.length
      if walls[gap.high] < least { (walls[gap.high], is_still) = (least, false) }
    }

    if is_still { return walls }
  }

  none
}
