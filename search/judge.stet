// How well some rectangles meet the goals: their areas, their wishes, and their minimum sides and
// pins.

import ../geometry { Rect, shared_length }
import ./axes { Axis, extent_of, position_of }
import ./goals { Goals, Link }
import ./units { to_square_steps, to_steps }

// How far an area may be from its aim, as a share of it.
pub table Tolerance | share: F64 {
  // A revision leaves such an area alone.
  slight            | 0.01
  // The caller may have rounded the areas, so a floor, a table or a row still counts as true.
  rounding          | 0.02
  // A floor that's this far off still keeps its doors.
  rough             | 0.1
  // Any further off is a reason for a wall to run on from a lock.
  bearable          | 0.25
}

// An area that's off by just the share has to count, however the floats round.
pub fn Tolerance.limit(self) -> F64 { @share + 1e-12 }

// Whether this rectangle's area is close enough to the room's aim.
pub fn has_area(goals: Goals, room: Size, rect: Rect, tolerance: Tolerance) -> Bool {
  relative_error(goals, room, rect).abs() <= tolerance.limit()
}

pub fn has_areas(goals: Goals, rects: [Rect], tolerance: Tolerance) -> Bool {
  for room, rect in rects {
    if not has_area(goals, room, rect, tolerance) { return false }
  }

  true
}

// The sum of the squares of the areas' relative errors.
pub fn area_error(goals: Goals, rects: [Rect]) -> F64 {
  var total = 0.0
  for room, rect in rects { total += relative_error(goals, room, rect).powi(2) }
  total
}

fn relative_error(goals: Goals, room: Size, rect: Rect) -> F64 {
  to_square_steps(F64(rect.area())) / goals.rooms[room].area - 1.0
}

pub fn is_unmet(link: Link, rects: [Rect]) -> Bool {
  to_steps(shared_length(rects[link.a], rects[link.b])) < link.length.exact
}

pub fn unmet_links(goals: Goals, rects: [Rect]) -> Int {
  goals.links.count(link => is_unmet(link, rects))
}

pub fn unmet_worth(goals: Goals, rects: [Rect]) -> F64 {
  goals.links.sum(link => if is_unmet(link, rects) { link.worth } else { 0.0 })
}

// Counts the minimum sides and the pins that aren't kept.
pub fn broken_rules(goals: Goals, rects: [Rect]) -> Int {
  var count = 0
  for room, rect in rects {
    for axis in Axis.all {
      if extent_of(rect, axis) < goals.least(room, axis) { count += 1 }
      if goals.rooms[room].pins.is_empty() { continue }
      (low, high) = (position_of(rect, axis.low), position_of(rect, axis.high))
      if goals.is_pinned(room, axis.low) and low != 0 { count += 1 }
      if goals.is_pinned(room, axis.high) and high != goals.extents[Int(axis)] { count += 1 }
    }
  }

  count
}

// Whether these rectangles keep every minimum side and pin, and meet every wish with areas that are
// close enough.
pub fn is_sound(goals: Goals, rects: [Rect], tolerance: Tolerance) -> Bool {
  unmet_links(goals, rects) == 0
    and broken_rules(goals, rects) == 0
    and has_areas(goals, rects, tolerance)
}
