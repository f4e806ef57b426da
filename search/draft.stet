// The stages of the search for a first draft, in order.

import random { Rng }
import ../geometry { Rect }
import ./doors { floor_on_grid }
import ./fit { fit_minimums }
import ./floor { Floor, find_floor }
import ./goals { Goals }
import ./grid { needs_no_rounding }
import ./improve { improve }
import ./judge { unmet_worth }
import ./plan { Plan }
import ./rows { round_rows }
import ./score { Score }
import ./sketch { first_plan }
import ./tables { find_table }

// Returns none if the minimum sides and the pins can't be fitted.
pub fn find_draft(goals: Goals) -> List<Rect>? {
  var rng = random.new(goals.seed), found: List<Rect>? = none

  // 1. Read the sketch. A table comes first, since its sketch could pass for a floor's.
  cells = find_table(goals)
  floor = if cells is none { find_floor(goals) } else { none }

  // 2. A table that's on the grid needs no search, and nor does a plain floor that fits the grid.
  if cells is some(rects) and needs_no_rounding(goals, rects) { found = rects }
  if floor is some(plain) and plain.is_final(goals) {
    found = floor_on_grid(goals, plain, edit rng)
  }

  // 3. Anything else is annealed.
  if found is none { found = anneal(goals, start_for(goals, floor), rng) }

  // 4. A doubtful floor is still the answer, if it meets the wishes better than that did.
  if floor is some(fallback) and fallback.is_fallback(goals) {
    layouts = [found, floor_on_grid(goals, fallback, edit rng)].filter_map(layout => layout)
    found = layouts.min_by(rects => unmet_worth(goals, rects))
  }

  // 5. Each row along a corridor gets its truest widths.
  round_rows(goals, try found)
}

// The first cuts through the sketch, or the floor if that's the better start.
fn start_for(goals: Goals, floor: Floor?) -> Plan {
  cuts = first_plan(goals)
  if floor is some(near) and near.beats(goals, cuts.rects()) {
    near.bands.plan(goals)
  } else {
    cuts
  }
}

fn anneal(goals: Goals, take plan: Plan, take rng: Rng) -> List<Rect>? {
  score = Score.new(plan, goals)
  if not fit_minimums(edit plan, goals, edit rng) { return none }
  improve(plan, goals, score, rng).rects()
}
