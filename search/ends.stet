// Ends the walls that run on from a lock, off the grid, unless they have a reason to. strays.stet
// explains the terms.

import random
import ../geometry { Rect }
import ./arrange { Arrangement, arrange }
import ./axes { Axis, position_of, with_position }
import ./fit { fit_within }
import ./goals { Goals }
import ./grid { round_to_grid }
import ./judge { area_error, has_area, unmet_worth }
import ./slide { settle }
import ./tiles { plan_of }
import ./units { Steps }

// A search that stops early takes about as long as one with one part in this many of the effort.
const early_share = 20

// How many times to try to end one wall. It only takes a move or two, so each try is a fit at the
// least effort, with no annealing.
const attempts = 4

// Arranges the rooms again, with every end required. Returns none if no wall runs on past an end,
// or if they can't all be ended without harm.
pub fn end_all(goals: Goals, arranged: Arrangement) -> List<Rect>? {
  if goals.strays.ends_passed(arranged.rects).is_empty() { return none }
  var strict = goals.with_ends(goals.strays.possible_ends())
  if arranged.stopped_early { strict.effort /= early_share }
  ended = (try arrange(strict)).rects
  if is_harmless(goals, arranged.rects, ended) { ended } else { none }
}

// Takes the walls that run on one at a time, and ends each that can be ended without harm.
pub fn end_each(goals: Goals, take rects: List<Rect>) -> List<Rect> {
  var rng = random.new(goals.seed)
  for end in goals.strays.ends_passed(rects) {
    passed = goals.strays.ends_passed(rects)
    if not passed.has(end) { continue }

    // No wall that has ended may start to run on in its place.
    reached = goals.strays.possible_ends().filter(each => not passed.has(each))
    var stricter = goals.with_ends(reached + [end])
    stricter.effort = 0
    for _ in 0..attempts {
      var plan = plan_of(goals.frame(), rects, edit rng)
      if not fit_within(edit plan, stricter, edit rng, 1, may_unpin: false) { continue }
      settle(edit plan, stricter)
      round_to_grid(edit plan, stricter)
      settle(edit plan, stricter)
      if not is_harmless(goals, rects, plan.rects()) { continue }

      // The new plan may have moved walls that cross, so their parts get to slide alone again.
      rects = slide_parts(goals, plan.rects())
      break
    }
  }

  rects
}

// Where walls cross, each part of a line can slide alone, though in a plan only one of the two can.
// This takes each part to the grid if that's harmless, and to a lock's line if that saves an area.
// One slide may allow another, so it goes on until there are none.
pub fn slide_parts(goals: Goals, take rects: List<Rect>) -> List<Rect> {
  loop {
    before = copy rects
    for stray, _ in goals.strays.sides {
      for axis in Axis.all {
        slide_off_grid(goals, edit rects, axis, stray)
        slide_onto_grid(goals, edit rects, axis, stray)
      }
    }

    if rects == before { return rects }
  }
}

// Takes parts of the grid lines beside a stray side to that side's line, if that saves an area.
fn slide_off_grid(goals: Goals, edit rects: List<Rect>, axis: Axis, stray: Steps) {
  for line in grid_lines_beside(goals, axis, stray) {
    for part in parts_of_line(rects, axis, line) {
      if not part.any(room => is_spoiled(goals, room, rects[room])) { continue }
      run_on = slid(goals, rects, part, axis, line, stray) else continue
      saves_area = part.any(room => {
        is_spoiled(goals, room, rects[room]) and not is_spoiled(goals, room, run_on[room])
      })

      if saves_area and are_joined(goals, run_on, axis, stray) { rects = run_on }
    }
  }
}

// Takes parts of a stray side's line to the better grid line beside it, if that's harmless.
fn slide_onto_grid(goals: Goals, edit rects: List<Rect>, axis: Axis, stray: Steps) {
  lines = grid_lines_beside(goals, axis, stray)
  if lines.is_empty() { return }
  for part in parts_of_line(rects, axis, stray) {
    slides = lines.filter_map(line => slid(goals, rects, part, axis, stray, line))
    ended = slides.min_by(each => (unmet_worth(goals, each), area_error(goals, each))) else continue
    if are_joined(goals, ended, axis, stray) { rects = ended }
  }
}

// The nearest grid line on each side of a position, as far as they're inside the frame.
fn grid_lines_beside(goals: Goals, axis: Axis, position: Steps) -> List<Steps> {
  extent = goals.extents[Int(axis)]
  if position >= extent { return [] }
  past = position.round_up(goals.grid)
  [past - goals.grid, past].filter(line => 0 < line < extent)
}

// Whether every wall on this line runs on from a lock.
fn are_joined(goals: Goals, rects: [Rect], axis: Axis, line: Steps) -> Bool {
  runs = parts_of_line(rects, axis, line, joins_crossings: true)
  runs.all(run => run.any(room => goals.is_locked(room)))
}

// The rooms that have a side on this line, in groups that each have to slide together.
fn parts_of_line(
  rects: [Rect],
  axis: Axis,
  line: Steps,
  joins_crossings: Bool = false,
) -> List<List<Size>> {
  rooms: List<Size> = List.filled_by(rects.size, room => room)
  on_line = rooms.filter(room => {
    position_of(rects[room], axis.low) == line or position_of(rects[room], axis.high) == line
  })

  var parts = List<List<Size>>(), end = -1
  for room in on_line.sorted_by(each => position_of(rects[each], axis.other.low)) {
    start = position_of(rects[room], axis.other.low)
    if start > end or (start == end and not joins_crossings) { parts.push([]) }
    parts[parts.size - 1].push(room)
    end = max(end, position_of(rects[room], axis.other.high))
  }

  parts
}

// Moves one part of a line, or returns none if that would break a rule or do harm.
fn slid(
  goals: Goals,
  rects: [Rect],
  part: [Size],
  axis: Axis,
  from: Steps,
  to: Steps,
) -> List<Rect>? {
  if part.any(room => goals.is_locked(room)) { return none }
  var moved = copy rects
  for room in part {
    edge = if position_of(rects[room], axis.low) == from { axis.low } else { axis.high }
    moved[room] = with_position(rects[room], edge, to)
  }

  is_allowed = part.all(room => goals.allows(room, moved[room], moved))
  if is_allowed and is_harmless(goals, rects, moved) { moved } else { none }
}

// Whether a change costs no wish, and spoils no area that wasn't spoiled already.
fn is_harmless(goals: Goals, before: [Rect], after: [Rect]) -> Bool {
  for room, rect in after {
    if is_spoiled(goals, room, rect) and not is_spoiled(goals, room, before[room]) { return false }
  }

  unmet_worth(goals, after) <= unmet_worth(goals, before)
}

fn is_spoiled(goals: Goals, room: Size, rect: Rect) -> Bool {
  not has_area(goals, room, rect, :bearable)
}
