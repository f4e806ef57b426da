// Ends the walls that run on from a lock, off the grid, unless they have a reason to.

import random { Rng }
import ../geometry { Rect }
import ../request { Edge }
import ./fit { fit_within }
import ./goals { Goals }
import ./grid { round_to_grid }
import ./holds { StraySide, position_of, with_position }
import ./plan { Axis }
import ./slide { settle }
import ./tiles { plan_of }

// How far ending a wall may put an area from its aim, as a share of it. One that's off by just that
// much has to count, however the floats round.
const area_tolerance = 0.25 + 1e-12

// How many times to try to end one wall. It only takes a move or two, so each try is a fit at the
// least effort, with no annealing.
const attempts = 4

// A lock's side, and a corner at which the wall along it could end.
pub data End { room: Size, edge: Edge, corner: Edge }

// The ends that these rectangles run on past, so that the next room has its side in line.
pub fn ends_passed(goals: Goals, rects: [Rect]) -> List<End> {
  var passed = List<End>()
  for position, sides in goals.stray_sides {
    for StraySide { room, edge, ends } in sides {
      for corner in ends {
        is_passed = rects.any(next => {
          position_of(next, edge) == position
            and position_of(next, corner.opposite) == position_of(rects[room], corner)
        })

        if is_passed { passed.push(End { room, edge, corner }) }
      }
    }
  }

  passed
}

// The same goals, but that the walls may run on past these ends.
pub fn waiving(take goals: Goals, waived: fn(End) -> Bool) -> Goals {
  for _, edit sides in goals.stray_sides {
    for edit side in sides {
      StraySide { room, edge, .. } = side
      side.ends.retain(corner => not waived(End { room, edge, corner }))
    }
  }

  goals
}

// Takes the walls that run on one at a time, and ends each that can be ended without harm.
pub fn end_each(goals: Goals, take given: List<Rect>) -> List<Rect> {
  var rects = slide_to_grid(goals, given), rng = random.new(goals.options.seed)
  for end in ends_passed(goals, rects) {
    passed = ends_passed(goals, rects)
    if not passed.has(end) { continue }
    var stricter = waiving(goals, each => each != end and passed.has(each))
    stricter.options.effort = 0
    for _ in 0..attempts {
      var plan = plan_of(goals.frame(), rects, edit rng)
      if not fit_within(edit plan, stricter, edit rng, 1, may_unpin: false) { continue }
      settle(edit plan, stricter)
      round_to_grid(edit plan, stricter)
      settle(edit plan, stricter)
      if not is_harmless(goals, rects, plan.rects()) { continue }
      rects = slide_to_grid(goals, plan.rects())
      break
    }
  }

  rects
}

// Where another wall crosses one that runs on, the part that's past the crossing can slide alone.
// One slide may make another harmless, so this goes on until none is.
pub fn slide_to_grid(goals: Goals, take rects: List<Rect>) -> List<Rect> {
  for position, _ in goals.stray_sides {
    for axis in Axis.all {
      if position >= goals.extents[Int(axis)] { continue }
      for rooms in parts_of_line(rects, axis, position) {
        if rooms.any(room => goals.is_locked(room)) { continue }
        above = position.round_up(goals.grid)
        lines = [above - goals.grid, above].filter(line => line < goals.extents[Int(axis)])
        slides = lines.map(line => slid(rects, rooms, axis, position, line))
        harmless = slides.filter(each => {
          rooms.all(room => goals.allows(room, each[room], each))
            and is_harmless(goals, rects, each)
        })

        if harmless.min_by(each => (goals.unmet_worth(each), goals.area_error(each)))
            is some(best) {
          return slide_to_grid(goals, best)
        }
      }
    }
  }

  rects
}

// The rooms that have a side on this line, in groups that each have to slide together.
fn parts_of_line(rects: [Rect], axis: Axis, line: Int) -> List<List<Size>> {
  rooms: List<Size> = List.filled_by(rects.size, room => room)
  on_line =
    rooms.filter(room => [axis.low, axis.high].any(edge => position_of(rects[room], edge) == line))
  var parts = List<List<Size>>(), end = 0
  for room in on_line.sorted_by(each => position_of(rects[each], axis.other.low)) {
    if position_of(rects[room], axis.other.low) >= end { parts.push([]) }
    parts[parts.size - 1].push(room)
    end = max(end, position_of(rects[room], axis.other.high))
  }

  parts
}

fn slid(take rects: List<Rect>, rooms: [Size], axis: Axis, from: Int, to: Int) -> List<Rect> {
  for room in rooms {
    edge = if position_of(rects[room], axis.low) == from { axis.low } else { axis.high }
    rects[room] = with_position(rects[room], edge, to)
  }

  rects
}

// Whether ending a wall costs no wish, and spoils no area that running on would have saved.
pub fn is_harmless(goals: Goals, running_on: [Rect], ended: [Rect]) -> Bool {
  for room, rect in ended {
    if is_spoiled(goals, room, rect) and not is_spoiled(goals, room, running_on[room]) {
      return false
    }
  }

  goals.unmet_worth(ended) <= goals.unmet_worth(running_on)
}

fn is_spoiled(goals: Goals, room: Size, rect: Rect) -> Bool {
  goals.error_of(room, rect).abs() > area_tolerance
}
