// Recognizes a floor of straight corridors with rows of rooms along them. The first cuts would make
// a block of a corridor, and no run of small moves would stretch it out again.

import ../geometry { Rect }
import ./bands { Bands }
import ./goals { Goals }
import ./judge { broken_rules, unmet_links }
import ./likeness { Likeness, is_telling, likeness_of, misfit }
import ./readings { readings }
import ./sizes { Sizing, truest_sizing }

// The changes that mending may try in all, for each unit of effort. Each takes time in step with
// the items, so the most that they can add is a fixed share of the time that annealing takes.
const tries_per_effort = 5

// How sure it is that the caller meant this floor, from the surest down. It takes both a sketch
// that's like the floor, and areas that are close to their aims once every wish is met.
type Confidence =
  // At any of these three, the floor can be the answer.
  | certain
  | very_likely
  | likely
  // The sketch could well be of some other layout, so the floor is only a fallback.
  | possible
  // The floor is at best a start for annealing.
  | unlikely

pub type Floor {
  pub readonly bands: Bands,
  pub readonly rects: List<Rect>,
  confidence: Confidence,
  doubt: F64,
}

// Returns the floor that's most like the sketch, of those that keep the minimum sides and the pins.
pub fn find_floor(goals: Goals) -> Floor? {
  var floors = List<Floor>(), tries = tries_per_effort * Int(goals.effort)
  for bands in readings(goals).sorted_by(each => doubt(goals, each)) {
    if floor_of(goals, bands) is some(floor) { floors.push(floor) }

    // Bands that are far from a floor are some other kind of layout, and not worth the time.
    if bands.rows_without_corridor() > max(bands.row_count() / 3, 2) { continue }
    if floor_of(goals, mend(goals, bands, edit tries)) is some(floor) { floors.push(floor) }
  }

  floors.min_by(floor => (Int(floor.confidence), floor.doubt))
}

// Whether this is the answer. Annealing could only trade rooms' places for squarer shapes.
pub fn Floor.is_final(self, goals: Goals) -> Bool {
  @confidence is not :possible | :unlikely and goals.puts_sketch_before_shape()
}

// Whether this is the answer if annealing finds nothing that meets the wishes as well.
pub fn Floor.is_fallback(self, goals: Goals) -> Bool {
  @confidence is :possible and goals.puts_sketch_before_shape()
}

// Whether this is a better start for annealing than those rectangles: it's more like the sketch,
// and meets more of the wishes.
pub fn Floor.beats(self, goals: Goals, rects: [Rect]) -> Bool {
  misfit(goals, @rects) < misfit(goals, rects)
    and unmet_links(goals, @rects) < unmet_links(goals, rects)
}

// Where rooms are wide and shallow, a rough point can lie among those of the next band. So this
// moves one room at a time, for as long as that leaves less doubt.
fn mend(goals: Goals, take bands: Bands, edit tries: Int) -> Bands {
  var best = bands, least_doubt = doubt(goals, best), room = 0, rooms_unmoved = 0
  while rooms_unmoved < goals.rooms.size and tries > 0 {
    rooms_unmoved += 1
    for change in take best.changes_for(goals, room) {
      tries -= 1
      its_doubt = doubt(goals, change)
      if its_doubt < least_doubt { (best, least_doubt, rooms_unmoved) = (change, its_doubt, 0) }
    }

    room = (room + 1) % goals.rooms.size
  }

  best
}

// How unlikely it is that the sketch was drawn from these bands. Their flaws multiply the misfit,
// which has no unit to add them in.
fn doubt(goals: Goals, bands: Bands, may_stretch: Bool = true) -> F64 {
  rects = bands.rects(goals)
  flaws = unmet_links(goals, rects) + broken_rules(goals, rects) + bands.rows_without_corridor()
  misfit(goals, rects, may_stretch) * F64(1 + flaws).powi(3)
}

fn floor_of(goals: Goals, bands: Bands) -> Floor? {
  if not bands.is_floor() { return none }
  by_areas = bands.rects(goals)
  likeness = likeness_of(goals, bands, by_areas)
  sizing = if likeness is :unlike {
    Sizing { rects: by_areas, tolerance: none }
  } else {
    truest_sizing(goals, bands, by_areas)
  }

  if broken_rules(goals, sizing.rects) > 0 { return none }
  confidence = confidence_in(goals, bands, likeness, sizing)
  may_stretch = confidence is not :certain | :very_likely
  Floor { bands, rects: sizing.rects, confidence, doubt: doubt(goals, bands, may_stretch) }
}

fn confidence_in(goals: Goals, bands: Bands, likeness: Likeness, sizing: Sizing) -> Confidence {
  tolerance = sizing.tolerance else return :unlikely

  // Its walls have moved too far for the likeness to count, so it takes a telling sketch.
  if tolerance is :rough {
    return if is_telling(goals, bands, sizing.rects) { :likely } else { :possible }
  }

  match likeness {
    :as_drawn => :certain
    :as_rounded => :very_likely
    :as_stretched => :likely
    :roughly => :possible
    :unlike => :unlikely
  }
}
