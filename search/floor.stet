// Recognizes a floor of straight corridors with rows of rooms along them. The first cuts would make
// a block of a corridor, and no run of small moves would stretch it out again.

import random { Rng }
import ../geometry { Rect }
import ./axes { extent_of }
import ./bands { Bands }
import ./fit { fit_within }
import ./goals { Goals }
import ./grid { needs_no_rounding, round_to_grid }
import ./judge { Tolerance, broken_rules, is_sound, unmet_links }
import ./likeness { holds_points, is_within, misfit }
import ./readings { readings }
import ./sizes { sized }
import ./slide { settle }
import ./units { to_units }

// How far a point may be from its room's middle, as a share of the narrowest room's width.
const roughness = 0.2

// Most sketches of a few rooms can be stretched to look like a floor. A row this long is no
// accident.
const telling_row = 5

// The changes that mending may try in all, for each unit of effort. Each takes time in step with
// the items, so the most that they can add is a fixed share of the time that annealing takes.
const tries_per_effort = 5

// How surely the sketch shows a floor that meets every wish. The surest is first.
type Verdict =
  | as_drawn
  // The sketch is of the same floor with areas that are a little different, as from rounding.
  | as_rounded
  // It has a telling row, and each room holds its point.
  | as_stretched
  // It may be off by up to a rough tolerance, so the sketch could well be of some other layout.
  | nearly
  | flawed

pub type Floor {
  pub readonly bands: Bands,
  pub readonly rects: List<Rect>,
  verdict: Verdict,
  doubt: F64,
}

// Returns the floor that's most like the sketch, of those that keep the minimum sides and the pins.
pub fn find_floor(goals: Goals) -> Floor? {
  var floors = List<Floor>(), tries = tries_per_effort * Int(goals.effort)
  for bands in readings(goals).sorted_by(each => doubt(goals, each)) {
    if floor_of(goals, bands) is some(floor) { floors.push(floor) }

    // Bands that are far from a floor are some other kind of layout, and not worth the time.
    if bands.rows_without_corridor() > max(bands.row_count() / 3, 2) { continue }
    if floor_of(goals, mend(goals, bands, edit tries)) is some(floor) { floors.push(floor) }
  }

  floors.min_by(floor => (Int(floor.verdict), floor.doubt))
}

// Whether this is the answer. Annealing could only trade rooms' places for squarer shapes.
pub fn Floor.is_final(self, goals: Goals) -> Bool {
  @verdict is not :nearly | :flawed and goals.puts_sketch_before_shape()
}

// Whether this is the answer if annealing finds nothing that meets the wishes as well.
pub fn Floor.is_fallback(self, goals: Goals) -> Bool {
  @verdict is :nearly and goals.puts_sketch_before_shape()
}

// The same floor with its walls slid onto the grid, if that has room for its minimum sides and
// doors. No door is given up for the areas, and no room leaves its place in its row.
pub fn Floor.on_grid(self, goals: Goals, edit rng: Rng) -> List<Rect>? {
  if needs_no_rounding(goals, @rects) { return @rects }
  for is_thrifty in [false, true] {
    with_doors = @with_doors(goals, is_thrifty)
    var plan = @bands.plan(goals)
    if not fit_within(edit plan, with_doors, edit rng, rounds: 0, may_unpin: false) { continue }
    settle(edit plan, with_doors)
    round_to_grid(edit plan, with_doors)
    settle(edit plan, with_doors)
    return plan.rects()
  }

  none
}

// Makes each room wide enough for its wishes with corridors, or if thrifty, for the shortest. A
// corridor runs the whole length, so that's all that they need.
fn Floor.with_doors(self, goals: Goals, is_thrifty: Bool) -> Goals {
  corridors = Set.of(@bands.rooms.filter(band => band.size == 1).map(band => band[0]))
  var widened = copy goals
  for index, edit room in widened.rooms {
    links = room.links.map(each => goals.links[each])
    doors = links.filter(link => corridors.has(link.other(index)))
    door = doors.min_by(link => if is_thrifty { link.length.exact } else { -link.length.exact })
      else continue
    edit least = room.least[Int(@bands.along)]
    if least.exact < door.length.exact { least = door.length }
  }

  widened
}

// Whether this is a better start for annealing than those rectangles: it's more like the sketch,
// and meets more of the wishes.
pub fn Floor.beats(self, goals: Goals, rects: [Rect]) -> Bool {
  misfit(goals, @rects) < misfit(goals, rects)
    and unmet_links(goals, @rects) < unmet_links(goals, rects)
}

// Where rooms are wide and shallow, a rough point can lie among those of the next band. So this
// moves one room at a time, for as long as that leaves less doubt.
fn mend(goals: Goals, take bands: Bands, edit tries: Int) -> Bands {
  var best = bands, least_doubt = doubt(goals, best), room = 0, rooms_unmoved = 0
  while rooms_unmoved < goals.rooms.size and tries > 0 {
    rooms_unmoved += 1
    for change in take best.changes_for(goals, room) {
      tries -= 1
      its_doubt = doubt(goals, change)
      if its_doubt < least_doubt { (best, least_doubt, rooms_unmoved) = (change, its_doubt, 0) }
    }

    room = (room + 1) % goals.rooms.size
  }

  best
}

// How unlikely it is that the sketch was drawn from these bands. Their flaws multiply the misfit,
// which has no unit to add them in.
fn doubt(goals: Goals, bands: Bands, may_stretch: Bool = true) -> F64 {
  rects = bands.rects(goals)
  flaws = unmet_links(goals, rects) + broken_rules(goals, rects) + bands.rows_without_corridor()
  misfit(goals, rects, may_stretch) * F64(1 + flaws).powi(3)
}

fn floor_of(goals: Goals, bands: Bands) -> Floor? {
  if not bands.is_floor() { return none }
  (rects, verdict) = size_and_judge(goals, bands)
  if broken_rules(goals, rects) > 0 { return none }
  may_stretch = verdict is not :as_drawn | :as_rounded
  Floor { bands, rects, verdict, doubt: doubt(goals, bands, may_stretch) }
}

// The areas decide where the walls go, unless a minimum side or a wish needs them to give a little.
fn size_and_judge(goals: Goals, bands: Bands) -> (List<Rect>, Verdict) {
  by_areas = bands.rects(goals)
  likeness = likeness_of(goals, bands, by_areas)
  if likeness is :flawed { return (by_areas, :flawed) }
  if is_sound(goals, by_areas, :rounding) { return (by_areas, likeness) }
  for tolerance in [Tolerance.rounding, Tolerance.rough] {
    rects = sized(goals, bands, tolerance) else continue
    if not is_sound(goals, rects, tolerance) { continue }
    if tolerance is :rounding { return (rects, likeness) }
    return (rects, if is_telling(goals, bands, rects) { :as_stretched } else { :nearly })
  }

  // It can't meet every wish, but it may still be the best start.
  (sized(Goals { ..goals, links: [] }, bands, :rough) else by_areas, :flawed)
}

// The verdict on these rectangles, going by the sketch alone.
fn likeness_of(goals: Goals, bands: Bands, rects: [Rect]) -> Verdict {
  narrowest = rects.map(rect => extent_of(rect, bands.along)).min() else panic("there's an item")

  // A middle that's between two whole units has to be sketched at one of them.
  distance = roughness * F64(to_units(narrowest)) + 0.5
  if is_within(goals, rects, distance) { return :as_drawn }
  if is_within(goals, rects, distance, Tolerance.rounding.limit()) { return :as_rounded }
  if is_telling(goals, bands, rects) { return :as_stretched }
  if is_within(goals, rects, distance, Tolerance.rough.limit()) { :nearly } else { :flawed }
}

fn is_telling(goals: Goals, bands: Bands, rects: [Rect]) -> Bool {
  bands.rooms.any(band => band.size >= telling_row) and holds_points(goals, rects)
}
