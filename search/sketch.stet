// Builds the first plan, by cutting the sketch in two again and again.

import ./axes { Axis }
import ./goals { Goals }
import ./plan { Plan }
import ./units { Steps }

// A part of the frame, and the rooms that it still has to be divided among.
pub data Region { rooms: List<Size>, walls: [Size; 4] }

data Cut {
  axis: Axis,
  // The region's rooms in order along the axis. The first low_count go before the wall.
  order: List<Size>,
  low_count: Size = 0,
  offset: Steps = 0,
  // How far the minimum sides seem to overrun the region, as a share of the frame.
  overrun: F64 = F64.infinity(),
  merit: F64 = 0.0,
}

// The plan keeps every pin, as long as no two conflict. It may break a minimum side.
pub fn first_plan(goals: Goals) -> Plan {
  whole = Region { rooms: List.filled_by(goals.rooms.size, room => room), walls: [0, 1, 2, 3] }
  cut_regions(goals, [whole], [0, 0, goals.extents[0], goals.extents[1]])
}

// Divides each region among its rooms. One that has none becomes an extra room, after the others.
pub fn cut_regions(goals: Goals, take regions: List<Region>, take positions: List<Steps>) -> Plan {
  var sides = List<[Size; 4]>.filled(goals.rooms.size, [0, 1, 2, 3])
  while regions.pop() is some(region) {
    if region.rooms.is_empty() {
      sides.push(region.walls)
      continue
    }

    if region.rooms is [room] {
      sides[room] = region.walls
      continue
    }

    bounds = region.walls.map(wall => positions[wall])
    extents = [bounds[2] - bounds[0], bounds[3] - bounds[1]]
    cuts = Axis.all.filter_map(axis => best_cut(goals, region.rooms, extents, axis))
    cut = cuts.min_by(each => (each.overrun, -each.merit)) else panic("no two pins conflict")

    var low = Region { rooms: copy cut.order[..cut.low_count], walls: region.walls }
    var high = Region { rooms: copy cut.order[cut.low_count..], walls: region.walls }
    low.walls[Int(cut.axis.high)] = positions.size
    high.walls[Int(cut.axis.low)] = positions.size
    positions.push(bounds[Int(cut.axis.low)] + cut.offset)
    regions.push(low)
    regions.push(high)
  }

  Plan.new(sides, positions)
}

// Of the cuts that leave the most room for the minimum sides, prefers one that goes through a wide
// gap in the sketch, across the region's long side, and near the middle of its area. Returns none
// if the pins rule out every cut on this axis.
fn best_cut(goals: Goals, rooms: [Size], extents: [Steps; 2], axis: Axis) -> Cut? {
  if rooms.any(room => goals.is_pinned(room, axis.low) and goals.is_pinned(room, axis.high)) {
    return none
  }

  order = rooms.sorted_by(
    room => (
      Int(goals.is_pinned(room, axis.high)) - Int(goals.is_pinned(room, axis.low)),
      goals.rooms[room].sketched[Int(axis)],
      goals.rooms[room].sketched[Int(axis.other)],
    )
  )

  places = order.map(room => i128(goals.rooms[room].sketched[Int(axis)]))
  spread = F64((places.max() else 0) - (places.min() else 0))

  // This is never 0, so that items at one place are still cut by shape and area.
  usual_gap = max(spread, 0.001) / F64(order.size)
  extent = extents[Int(axis)]
  low_needs = packed_extents(goals, order, axis, extents[Int(axis.other)])
  high_needs = packed_extents(goals, order.reversed(), axis, extents[Int(axis.other)])
  area = order.sum(room => goals.rooms[room].area)

  var best = Cut { axis, order }, low_area = 0.0
  for count in 1..order.size {
    low_area += goals.rooms[order[count - 1]].area
    if goals.is_pinned(order[count], axis.low) or goals.is_pinned(order[count - 1], axis.high) {
      continue
    }

    (low_need, high_need) = (low_needs[count - 1], high_needs[order.size - count - 1])
    overrun = F64(max(low_need + high_need - extent, 0)) / F64(goals.extents[Int(axis)])
    share = low_area / area
    gap = F64(max(places[count] - places[count - 1], 0))
    merit = F64(extent) * (gap + usual_gap) * (share * (1.0 - share)).powi(4)
    if overrun > best.overrun or (overrun == best.overrun and merit <= best.merit) { continue }

    best.low_count = count
    best.overrun = overrun
    best.merit = merit
    best.offset = if overrun == 0.0 {
      (F64(extent) * share).to_int_clamped(low_need, extent - high_need)
    } else {
      (F64(extent) * F64(low_need) / F64(low_need + high_need)).to_int_clamped(0, extent)
    }
  }

  if best.low_count > 0 { best } else { none }
}

// Packs rooms of their minimum sizes into strips of the given length, in order. Returns how far the
// strips reach along the axis once each room is in.
fn packed_extents(goals: Goals, order: [Size], axis: Axis, strip_length: Steps) -> List<Steps> {
  var extents = List<Steps>(), strip_start = 0, strip_end = 0, used = 0
  for room in order {
    length = goals.least_length(room, axis.other).on_grid
    if used + length > strip_length { (strip_start, used) = (strip_end, 0) }
    used += length
    strip_end = max(strip_end, strip_start + goals.least_length(room, axis).on_grid)
    extents.push(strip_end)
  }

  extents
}
