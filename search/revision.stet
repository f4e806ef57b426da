// The search for a revision. It fits a few first plans, and anneals from the cheapest.

import random
import ../geometry { Rect }
import ./fit { fit_within }
import ./floor { puts_sketch_before_shape }
import ./goals { Goals }
import ./improve { improve, polish }
import ./plan { Plan }
import ./score { Score }
import ./start { draw_start }

// How many first plans to draw, and how many rounds each gets to fit in. If none of a batch fits,
// the next has fewer, and tries harder.
const batches = [(8, 1), (4, 3), (1, 5)]

// An area that's off by exactly 1% has to count, however the floats round.
const area_tolerance = 0.01 + 1e-12

// Whether these rectangles meet every wish, with areas that are close enough to leave alone.
pub fn leaves_nothing_to_do(goals: Goals, rects: [Rect]) -> Bool {
  goals.unmet_links(rects) == 0 and goals.has_true_areas(rects, area_tolerance)
}

pub fn find_revision(goals: Goals) -> List<Rect>? {
  var rng = random.new(goals.options.seed), starts = List<(Plan, F64)>()
  for (count, rounds) in batches {
    if not starts.is_empty() { break }
    for _ in 0..count {
      var plan = draw_start(goals, edit rng) else continue
      if fit_within(edit plan, goals, edit rng, rounds, may_unpin: true) {
        starts.push(polish(plan, goals, edit rng))
      }
    }
  }

  (plan, _) = try starts.min_by(((_, cost)) => cost)
  if is_final(goals, plan.rects()) { return plan.rects() }
  improve(plan, goals, Score.new(plan, goals), rng).rects()
}

// Whether annealing could only trade the rooms' places for squarer shapes.
fn is_final(goals: Goals, rects: [Rect]) -> Bool {
  for room, hold in goals.holds {
    if hold.given is none and not hold.is_at_home(rects[room]) { return false }
  }

  puts_sketch_before_shape(goals.options) and leaves_nothing_to_do(goals, rects)
}
