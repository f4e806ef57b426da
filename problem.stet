// The reasons that a request gets no layout, and the ones that can be seen without a search.

import ./geometry { max_side }
import ./refusals {
  are_good_options, calls_impossible, are_good_rects, calls_malformed, has_bad_rect, has_fault,
  is_well_formed, must_overlap, need_of_area, need_of_edge,
}
import ./request { Edge, Entry, Frame, Item, Options, Wish }
import ./rules { is_suitable }

// The numbers are indexes into the caller's items or wishes.
pub type Problem =
  // The request is malformed.
  | bad_frame
  | no_items
  | bad_area(Size)
  | bad_minimum(Size)
  | bad_neighbors(Size)
  | bad_length(Size)
  | bad_weight(Size)
  | bad_options
  // A revision's rectangles are malformed.
  | outside_frame(Size)
  | overlap(Size, Size)
  | bad_lock(Size)
  // No layout exists.
  | item_too_large(Size)
  | minimums_too_large
  | edge_too_short(Edge)
  | pins_conflict(Size, Size)
  // The search found no layout that follows every rule, though there may be one.
  | not_found

Problem is Shown {
  fn text(self) -> Text {
    match self {
      :bad_frame => "the frame's sides must be from 1 to {max_side.with_commas()}"
      :no_items => "there are no items to fill the frame"
      :bad_area(item) => "item {item} must have an area of at least 1"
      :bad_minimum(item) => "item {item} has a negative minimum side"
      :bad_neighbors(wish) => "wish {wish} must name two different items"
      :bad_length(wish) => "wish {wish} must have a length of at least 1"
      :bad_weight(wish) => "wish {wish} must have a weight of at least 1"
      :bad_options =>
        "the options' weights must be finite and not negative, area_weight can't be 0, "
          + "and grid must be at least 1"
      :outside_frame(item) => "item {item} has a rectangle that reaches outside the frame"
      :overlap(a, b) => "items {a} and {b} have rectangles that overlap"
      :bad_lock(item) =>
        "item {item} is locked to a rectangle that breaks its minimum sides or pins"
      :item_too_large(item) => "item {item} has a minimum side that's longer than the frame's"
      :minimums_too_large => "the items' minimum sides need more area than the frame has"
      :edge_too_short(edge) => "the {edge.name} edge is too short for the items pinned to it"
      :pins_conflict(a, b) => "items {a} and {b} can't both touch the edges that they're pinned to"
      :not_found => "no layout was found on the grid that fills the frame "
        + "and keeps every minimum, pin, lock and side"
    }
  }
}

pub fn check_options(options: Options) fails Problem {
  claim never panics
  claim if are_good_options(options) { succeeds } else { fails :bad_options }

  weights = [options.area_weight, options.sketch_weight, options.shape_weight]
  if not weights.all(weight => weight.is_finite() and weight >= 0.0) { fail :bad_options }
  if options.area_weight == 0.0 or options.grid < 1 { fail :bad_options }
}

// Fails if the request is malformed, or is plainly impossible.
pub fn check_request(frame: Frame, items: [Item], wishes: [Wish]) fails Problem {
  claim never panics
  claim is_well_formed(frame, items, wishes) == not (fails problem and calls_malformed(problem))
  claim if fails problem { has_fault(frame, items, wishes, problem) }

  if not (1 <= frame.width <= max_side and 1 <= frame.height <= max_side) { fail :bad_frame }
  if items.is_empty() { fail :no_items }
  for index, item in items {
    if item.area < 1 { fail :bad_area(index) }
    if item.min_width < 0 or item.min_height < 0 { fail :bad_minimum(index) }
  }

  for index, wish in wishes {
    if not (0 <= wish.a < items.size and 0 <= wish.b < items.size) or wish.a == wish.b {
      fail :bad_neighbors(index)
    }

    if wish.length < 1 { fail :bad_length(index) }
    if wish.weight < 1 { fail :bad_weight(index) }
  }

  check_room(frame, items)
  if find_conflict(items) is some((a, b)) { fail :pins_conflict(a, b) }
}

// Fails if a revision's rectangles are malformed.
pub fn check_rects(frame: Frame, entries: [Entry]) fails Problem {
  claim never panics
  claim succeeds == are_good_rects(frame, entries)
  claim if fails problem { has_bad_rect(frame, entries, problem) }

  for index, entry in entries {
    rect = entry.given() else continue
    if max(rect.left, rect.right) > frame.width or max(rect.top, rect.bottom) > frame.height {
      fail :outside_frame(index)
    }

    if entry.kind is :locked(_) and not is_suitable(frame, entry.item, rect) {
      fail :bad_lock(index)
    }

    earlier =
      entries[..index].find_where(each => each.given() is some(other) and other.overlaps(rect))
    if earlier is some(other) { fail :overlap(other, index) }
  }
}

fn check_room(frame: Frame, items: [Item]) fails Problem {
  require 1 <= frame.width <= max_side, 1 <= frame.height <= max_side
  claim if fails problem {
    calls_impossible(problem) and has_fault(frame, items, [], problem)
  }

  for index, item in items {
    if item.min_width > frame.width or item.min_height > frame.height {
      fail :item_too_large(index)
    }
  }

  var free_area = frame.width * frame.height
  for item in items {
    prove item.least_width() <= max_side and item.least_height() <= max_side
    free_area -= item.least_width() * item.least_height()
    if free_area < 0 { fail :minimums_too_large }
  }

  for edge in Edge.all {
    is_upright = edge is :left | :right
    var free_length = if is_upright { frame.height } else { frame.width }
    for at, item in items {
      invariant free_length
        == (if is_upright { frame.height } else { frame.width })
          - items[..at].sum(each => need_of_edge(each, edge))

      if not item.pins.has(edge) { continue }
      free_length -= if is_upright { item.least_height() } else { item.least_width() }
      if free_length < 0 { fail :edge_too_short(edge) }
    }
  }
}

// Finds two items whose pins rule each other out, as when both are pinned to one corner.
fn find_conflict(items: [Item]) -> (Size, Size)? {
  // Whatever rectangles they're given, they overlap.
  claim if result is some((a, b)) { a < b < items.size and must_overlap(items[a], items[b]) }

  for b, item in items {
    if items[..b].find_where(other => not can_part(other, item)) is some(a) { return (a, b) }
  }

  none
}

// Whether the pins allow a straight wall with one item on each side.
fn can_part(a: Item, b: Item) -> Bool {
  claim result or must_overlap(a, b)

  Edge.all.any(edge => not a.pins.has(edge) and not b.pins.has(edge.opposite))
}
