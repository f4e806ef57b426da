// Recognizes a floor of straight corridors with rows of rooms along them. The first cuts would make
// a block of a corridor, and no run of small moves would stretch it out again.

import ../geometry { Rect, shared_length }
import ../request { Options }
import ./bands { Bands }
import ./goals { Goals }
import ./likeness { holds_points, is_within, misfit, side_of }
import ./plan { Axis, steps_per_unit }
import ./readings { readings }

// How far a point may be from its room's middle, as a share of the narrowest room's width.
const roughness = 0.2

// How far an area may be from its aim, as a share of it.
const area_tolerance = 0.02

// How surely the sketch shows a floor that leaves nothing to improve. The surest is first.
type Verdict = as_drawn | as_stretched | flawed

pub type Floor { pub readonly rects: List<Rect>, verdict: Verdict, misfit: F64 }

// Returns the floor that's most like the sketch, of those that keep the minimum sides and the pins.
pub fn find_floor(goals: Goals) -> Floor? {
  floors = readings(goals).filter_map(bands => floor_of(goals, bands))
  floors.min_by(floor => (Int(floor.verdict), floor.misfit))
}

// Whether this is the answer. Annealing could only trade rooms' places for squarer shapes, which
// isn't wanted unless the caller has put more weight on shape, or less on the sketch.
pub fn Floor.is_final(self, options: Options) -> Bool {
  usual = Options {}
  @verdict != :flawed
    and options.shape_weight <= usual.shape_weight
    and options.sketch_weight >= usual.sketch_weight
}

fn floor_of(goals: Goals, bands: Bands) -> Floor? {
  if not bands.is_floor() { return none }
  rects = bands.rects(goals)
  if broken_rules(goals, rects) > 0 { return none }
  Floor { verdict: judge(goals, rects, bands.along), misfit: misfit(goals, rects), rects }
}

fn judge(goals: Goals, rects: [Rect], along: Axis) -> Verdict {
  if unmet_links(goals, rects) > 0 or not has_true_areas(goals, rects) { return :flawed }
  narrowest = rects.map(rect => side_of(rect, along)).min() else panic("there's an item")

  // A middle that's between two whole units has to be sketched at one of them.
  if is_within(goals, rects, roughness * F64(narrowest) + 0.5) { return :as_drawn }

  // Many a small sketch can be stretched to look like a floor, so the wishes have to bear that out.
  is_wished = goals.rooms.all(room => not room.links.is_empty())
  if is_wished and holds_points(goals, rects) { :as_stretched } else { :flawed }
}

// Counts the minimum sides and the pins that aren't kept.
fn broken_rules(goals: Goals, rects: [Rect]) -> Int {
  var count = 0
  for room, rect in rects {
    sides = [rect.left, rect.top, rect.right, rect.bottom]
    for axis in Axis.all {
      (low, high) = (sides[Int(axis.low)] * steps_per_unit, sides[Int(axis.high)] * steps_per_unit)
      if high - low < goals.least(room, axis) { count += 1 }
      if goals.is_pinned(room, axis.low) and low != 0 { count += 1 }
      if goals.is_pinned(room, axis.high) and high != goals.extents[Int(axis)] { count += 1 }
    }
  }

  count
}

fn unmet_links(goals: Goals, rects: [Rect]) -> Int {
  goals.links.count(
    link => shared_length(rects[link.a], rects[link.b]) * steps_per_unit < link.length
  )
}

// Rounding to whole units can spoil the areas, on a coarse grid.
fn has_true_areas(goals: Goals, rects: [Rect]) -> Bool {
  for room, rect in rects {
    area = F64(rect.area()) * F64(steps_per_unit * steps_per_unit)
    if (area / goals.rooms[room].area - 1.0).abs() > area_tolerance { return false }
  }

  true
}
