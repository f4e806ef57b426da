// The search for a revision. It fits a few first plans, and anneals from the cheapest.

import random
import ../geometry { Rect }
import ./ends { end_each, is_harmless, slide_parts }
import ./fit { fit_within }
import ./floor { find_floor }
import ./goals { Goals, Length }
import ./grid { needs_no_rounding, round_to_grid }
import ./improve { improve, polish }
import ./judge { area_error, has_areas, unmet_links }
import ./plan { Plan }
import ./rows { round_rows }
import ./score { Score }
import ./sketch { first_plan }
import ./slide { settle }
import ./start { draw_start }

// How many first plans to draw, and how many rounds each gets to fit in. If none of a batch fits,
// the next has fewer, and tries harder.
const batches = [(8, 1), (4, 3), (1, 5)]

// Large plans are slow to polish and differ little in all, so fewer of them are compared.
const rooms_in_all_starts = 800
const least_starts = 3

// A search that stops early takes about as long as one with one part in this many of the effort.
const early_share = 20

// Whether these rectangles meet every wish, with areas that are close enough to leave alone.
fn leaves_nothing_to_do(goals: Goals, rects: [Rect]) -> Bool {
  unmet_links(goals, rects) == 0 and has_areas(goals, rects, :slight)
}

// Revises rectangles that already follow the rules. They're never refused, so they stay as they
// were if no layout is found on the grid.
pub fn revise_division(goals: Goals, take given: List<Rect>) -> List<Rect> {
  is_on_grid = needs_no_rounding(goals, given)
  if is_on_grid and leaves_nothing_to_do(goals, given) { return given }
  found = find_revision(goals) else return given

  // The search rounds the walls afresh, and may do that less well than they were.
  may_keep = goals.has_grid()
    and is_on_grid
    and goals.puts_sketch_before_shape()
    and unmet_links(goals, given) == 0

  if not may_keep { return found }
  kept = round_rows(goals, given)
  if area_error(goals, kept) <= area_error(goals, found) { kept } else { found }
}

// Rounding a row may leave a wall that runs on from a lock with no more reason to.
pub fn find_revision(goals: Goals) -> List<Rect>? {
  slide_parts(goals, round_rows(goals, try search_and_end(goals)))
}

// A wall may run on from a lock that's off the grid. If any do, a second search tries to end them
// all at the locks' corners. If that does harm, they're tried one at a time.
fn search_and_end(goals: Goals) -> List<Rect>? {
  Found { plan, stopped_early } = try search(goals)
  rects = plan.rects()
  if not goals.strays.ends_passed(rects).is_empty() {
    var strict = goals.with_ends(goals.strays.possible_ends())
    if stopped_early { strict.effort /= early_share }
    if search(strict)?.plan.rects() is some(ended) and is_harmless(goals, rects, ended) {
      return slide_parts(goals, ended)
    }
  }

  end_each(goals, rects)
}

data Found { plan: Plan, stopped_early: Bool }

fn search(goals: Goals) -> Found? {
  var rng = random.new(goals.seed), starts = List<(Plan, F64)>()

  loose = goals.holds.count(hold => hold.given is none)
  if loose > 0 and find_floor(without_lock_sizes(goals)) is some(floor) {
    var plan = floor.bands.plan(goals)
    if fit_within(edit plan, goals, edit rng, 1, may_unpin: true) {
      settle(edit plan, goals)
      if floor.is_final(goals) and finished(plan, goals) is some(done) {
        return Found { plan: done, stopped_early: true }
      }

      starts.push(polish(plan, goals, edit rng))
    }
  }

  // If most rooms are loose, the sketch as a whole may say more than the gaps do.
  if 2 * loose > goals.rooms.size {
    var plan = first_plan(goals)
    if fit_within(edit plan, goals, edit rng, 1, may_unpin: true) {
      starts.push(polish(plan, goals, edit rng))
    }
  }

  for (count, rounds) in batches {
    for attempt in 0..count {
      if starts.size >= max(least_starts, rooms_in_all_starts / goals.rooms.size) { break }
      var plan = draw_start(goals, edit rng, gaps_first: attempt % 3 == 1) else continue
      if fit_within(edit plan, goals, edit rng, rounds, may_unpin: true) {
        starts.push(polish(plan, goals, edit rng))
      }
    }

    if not starts.is_empty() { break }
  }

  var plan = copy (try starts.min_by(((_, cost)) => cost)).0
  settle(edit plan, goals)
  if finished(plan, goals) is some(done) { return Found { plan: done, stopped_early: true } }
  Found { plan: improve(plan, goals, Score.new(plan, goals), rng), stopped_early: false }
}

// A floor's areas decide its walls, so it can only come near a lock's size until it's fitted.
fn without_lock_sizes(goals: Goals) -> Goals {
  var relaxed = copy goals
  for room in 0..goals.rooms.size {
    if goals.is_locked(room) { relaxed.rooms[room].least = [Length(1, goals.grid); 2] }
  }

  relaxed
}

// Puts a settled plan on the grid, if annealing could only trade the rooms' places for squarer
// shapes.
fn finished(take plan: Plan, goals: Goals) -> Plan? {
  if not goals.puts_sketch_before_shape() { return none }

  // A grid spoils the areas of any plan, so they're judged without it.
  var unrounded = copy plan
  if goals.has_grid() { settle(edit unrounded, goals.without_grid()) }
  if not leaves_nothing_to_do(goals, unrounded.rects()) { return none }

  round_to_grid(edit plan, goals)
  if goals.has_grid() { settle(edit plan, goals) }
  rects = plan.rects()
  if are_at_home(goals, rects) and unmet_links(goals, rects) == 0 { plan } else { none }
}

// Whether each loose room holds its point.
fn are_at_home(goals: Goals, rects: [Rect]) -> Bool {
  for room, hold in goals.holds {
    if hold.given is none and not hold.is_at_home(rects[room]) { return false }
  }

  true
}
