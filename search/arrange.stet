// Arranges a revision's rooms on the grid. It fits a few first plans, and anneals from the
// cheapest, unless one of them leaves nothing to anneal for.

import random
import ../geometry { Rect }
import ./fit { fit_within }
import ./floor { find_floor }
import ./goals { Goals, Length }
import ./grid { round_to_grid }
import ./improve { improve, polish }
import ./judge { has_areas, unmet_links }
import ./plan { Plan }
import ./score { Score }
import ./sketch { first_plan }
import ./slide { settle }
import ./start { draw_start }

// How many first plans to draw, and how many rounds each gets to fit in. If none of a batch fits,
// the next has fewer, and tries harder.
const batches = [(8, 1), (4, 3), (1, 5)]

// Large plans are slow to polish and differ little in all, so fewer of them are compared.
const rooms_in_all_starts = 800
const least_starts = 3

pub data Arrangement { rects: List<Rect>, stopped_early: Bool }

// Returns none if no first plan can be fitted.
pub fn arrange(goals: Goals) -> Arrangement? {
  var rng = random.new(goals.seed), starts = List<(Plan, F64)>()

  // The points may be a sketch of a floor, if some rooms are loose.
  loose = goals.holds.count(hold => hold.given is none)
  if loose > 0 and find_floor(without_lock_sizes(goals)) is some(floor) {
    var plan = floor.bands.plan(goals)
    if fit_within(edit plan, goals, edit rng, 1, may_unpin: true) {
      settle(edit plan, goals)
      if floor.is_final(goals) and without_annealing(plan, goals) is some(early) { return early }
      starts.push(polish(plan, goals, edit rng))
    }
  }

  // If most rooms are loose, the sketch as a whole may say more than the gaps do.
  if 2 * loose > goals.rooms.size {
    var plan = first_plan(goals)
    if fit_within(edit plan, goals, edit rng, 1, may_unpin: true) {
      starts.push(polish(plan, goals, edit rng))
    }
  }

  // The rest are drawn from the given rectangles.
  for (count, rounds) in batches {
    for attempt in 0..count {
      if starts.size >= max(least_starts, rooms_in_all_starts / goals.rooms.size) { break }
      var plan = draw_start(goals, edit rng, gaps_first: attempt % 3 == 1) else continue
      if fit_within(edit plan, goals, edit rng, rounds, may_unpin: true) {
        starts.push(polish(plan, goals, edit rng))
      }
    }

    if not starts.is_empty() { break }
  }

  var plan = copy (try starts.min_by(((_, cost)) => cost)).0
  settle(edit plan, goals)
  if without_annealing(plan, goals) is some(early) { return early }
  rects = improve(plan, goals, Score.new(plan, goals), rng).rects()
  Arrangement { rects, stopped_early: false }
}

// A floor's areas decide its walls, so it can only come near a lock's size until it's fitted.
fn without_lock_sizes(goals: Goals) -> Goals {
  var relaxed = copy goals
  for room in 0..goals.rooms.size {
    if goals.is_locked(room) { relaxed.rooms[room].least = [Length(1, goals.grid); 2] }
  }

  relaxed
}

// Puts a settled plan on the grid, if annealing could only trade the rooms' places for squarer
// shapes.
fn without_annealing(take plan: Plan, goals: Goals) -> Arrangement? {
  if not goals.puts_sketch_before_shape() { return none }

  // A grid spoils the areas of any plan, so they're judged without it.
  var fine = copy plan
  if goals.has_grid() { settle(edit fine, goals.without_grid()) }
  unrounded = fine.rects()
  if unmet_links(goals, unrounded) > 0 or not has_areas(goals, unrounded, :slight) { return none }

  round_to_grid(edit plan, goals)
  if goals.has_grid() { settle(edit plan, goals) }
  rects = plan.rects()
  if unmet_links(goals, rects) > 0 or not are_at_home(goals, rects) { return none }
  Arrangement { rects, stopped_early: true }
}

// Whether each loose room holds its point.
fn are_at_home(goals: Goals, rects: [Rect]) -> Bool {
  for room, hold in goals.holds {
    if hold.given is none and not hold.is_at_home(rects[room]) { return false }
  }

  true
}
