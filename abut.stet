// Divides a frame into rectangles from a rough sketch of positions, so that the items that should
// be neighbors share a wall, and each comes close to the area that it asks for.

pub module

import ./geometry { are_in_order, lists_walls, shared_walls }
import ./problem { check_options, check_rects, check_request }
import ./refusals {
  are_good_options, are_good_rects, has_bad_rect, calls_impossible, calls_malformed,
  faults_leave_no_layout, has_fault, has_no_layout, is_well_formed,
}
import ./request
import ./rules {
  are_given, are_on_grid, are_rising, follows_grid, follows_rules, is_division, is_revision,
  keeps_locks, keeps_sides, lies_on_grid, lists_unmet, unmet_wishes,
}
import ./search/draft { find_draft }
import ./search/goals { Goals }
import ./search/revision { find_revision }

pub type Frame = request.Frame
pub type Item = request.Item
pub type Entry = request.Entry
pub type Kind = request.Kind
pub type Edge = request.Edge
pub type Wish = request.Wish
pub type Options = request.Options
pub type Problem = problem.Problem
pub type Coordinate = geometry.Coordinate
pub type Rect = geometry.Rect
pub type Segment = geometry.Segment
pub type Wall = geometry.Wall

pub data Layout {
  // One rectangle for each item, in the items' order.
  rects: List<Rect>,
  // One wall for each pair of rectangles that touch, whether or not that was wished for. They're
  // in order of a and then b.
  walls: List<Wall>,
  // The indexes of the wishes that aren't met, in order.
  unmet: List<Size>,
}

// Gives each item a rectangle. They cover the frame exactly, keep every minimum side and pin, and
// have their walls on the grid.
pub fn divide(
  frame: Frame,
  items: [Item],
  wishes: [Wish] = [],
  options: Options = Options {},
) -> Layout fails Problem {
  claim if succeeds { follows_rules(frame, items, result.rects) }
  claim if succeeds { lists_walls(result.rects, result.walls) }
  claim if succeeds { lists_unmet(result.rects, wishes, result.unmet) }
  claim if succeeds { are_in_order(result.walls) and are_rising(result.unmet) }

  claim if succeeds {
    every wall in result.walls { lies_on_grid(options.grid, wall.segment) }
  }

  // It's called malformed exactly when it is, and the fault that's named is a real one.
  claim (fails problem and calls_malformed(problem))
    == not (is_well_formed(frame, items, wishes) and are_good_options(options))
  claim if fails problem {
    match problem {
      :bad_options => not are_good_options(options)
      :not_found => true
      else => has_fault(frame, items, wishes, problem)
    }
  }

  // A request that has an answer is never called impossible.
  claim if fails problem and calls_impossible(problem) { has_no_layout(frame, items) }

  proof faults_leave_no_layout(frame, items, wishes)
  check_options(options)
  check_request(frame, items, wishes)
  rects = find_draft(Goals.new(frame, items, wishes, options)) else fail :not_found
  if not is_division(frame, items, rects) { panic("the search broke a rule of the division") }
  walls = shared_walls(rects)
  if not are_on_grid(options.grid, [], walls) { panic("the search put a wall off the grid") }
  Layout { rects, walls, unmet: unmet_wishes(rects, wishes) }
}

// Like divide, but each locked item gets exactly its rectangle, and the kept and locked items stay
// on the same sides of each other. If every item is loose, it gives just what divide does.
//
// Kept rectangles that already follow the rules are never refused. If no layout is found on the
// grid, they come back as they were, even though they're off it.
pub fn revise(
  frame: Frame,
  entries: [Entry],
  wishes: [Wish] = [],
  options: Options = Options {},
) -> Layout fails Problem {
  spec asked = entries.map(entry => entry.item)

  claim if succeeds {
    keeps_locks(entries, result.rects) and keeps_sides(entries, result.rects)
  }

  claim if succeeds { follows_rules(frame, asked, result.rects) }
  claim if succeeds { lists_walls(result.rects, result.walls) }
  claim if succeeds { lists_unmet(result.rects, wishes, result.unmet) }
  claim if succeeds { are_in_order(result.walls) and are_rising(result.unmet) }

  // Only a lock puts a wall off the grid, unless the rectangles are just those that were given.
  claim if succeeds {
    follows_grid(options.grid, entries, result.walls) or are_given(entries, result.rects)
  }

  // Bad input never gets a layout or a mere not_found, and the fault that's named is a real one.
  claim if succeeds or fails :not_found {
    is_well_formed(frame, asked, wishes)
      and are_good_options(options)
      and are_good_rects(frame, entries)
  }

  claim if fails problem {
    match problem {
      :bad_options => not are_good_options(options)
      :not_found => true
      :outside_frame(_) | :overlap(_, _) | :bad_lock(_) => has_bad_rect(frame, entries, problem)
      else => has_fault(frame, asked, wishes, problem)
    }
  }

  // A request that has an answer is never called impossible.
  claim if fails problem and calls_impossible(problem) { has_no_layout(frame, asked) }

  // Nor is it refused at all, if the given rectangles are an answer already.
  claim every rects: List<Rect> {
    if are_given(entries, rects)
        and follows_rules(frame, asked, rects)
        and is_well_formed(frame, asked, wishes)
        and are_good_options(options) {
      succeeds
    }
  }

  items = entries.map(entry => entry.item)
  proof faults_leave_no_layout(frame, items, wishes)
  if entries.all(entry => entry.kind is :loose) { return divide(frame, items, wishes, options) }
  check_options(options)
  check_request(frame, items, wishes)
  check_rects(frame, entries)
  goals = Goals.of_revision(frame, entries, wishes, options)
  division = given_division(frame, items, entries)
  rects = find_revision(goals, division) else fail :not_found
  if not (is_division(frame, items, rects) and is_revision(entries, rects)) {
    panic("the search broke a rule of the revision")
  }

  walls = shared_walls(rects)
  if division != rects and not are_on_grid(options.grid, entries, walls) {
    panic("the search put a wall off the grid")
  }

  Layout { rects, walls, unmet: unmet_wishes(rects, wishes) }
}

// The given rectangles, if every item has one, and they follow the rules as they are.
fn given_division(frame: Frame, items: [Item], entries: [Entry]) -> List<Rect>? {
  claim every given: List<Rect> {
    if are_given(entries, given) and follows_rules(frame, items, given) { result is not none }
  }

  claim if result is some(rects) { are_given(entries, rects) }

  var rects = List<Rect>()
  for entry in entries { rects.push(try entry.given()) }
  if is_division(frame, items, rects) { rects } else { none }
}
