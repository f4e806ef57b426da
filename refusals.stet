// What each refusal tells the caller, stated apart from the code that refuses. Nothing here runs.

import ./geometry { Rect, is_solid }
import ./packing { area_of, areas_fit, column_fits, in_column, in_row, row_fits }
import ./problem { Problem }
import ./request { Edge, Entry, Frame, Item, Options, Wish }
import ./rules { are_apart, follows_rules, suits }

pub spec fn is_well_formed(frame: Frame, items: [Item], wishes: [Wish]) -> Bool {
  is_good_frame(frame)
    and items.size > 0
    and (every item in items {
      item.area > 0 and item.min_width >= 0 and item.min_height >= 0
    })
    and every wish in wishes {
      names_two_items(wish, items) and wish.length > 0 and wish.weight > 0
    }
}

pub spec fn are_good_options(options: Options) -> Bool {
  options.area_weight.is_finite()
    and options.sketch_weight.is_finite()
    and options.shape_weight.is_finite()
    and options.area_weight > 0.0
    and options.sketch_weight >= 0.0
    and options.shape_weight >= 0.0
    and options.grid > 0
}

pub spec fn calls_malformed(problem: Problem) -> Bool {
  match problem {
    :bad_frame | :no_items | :bad_area(_) | :bad_minimum(_) => true
    :bad_neighbors(_) | :bad_length(_) | :bad_weight(_) | :bad_options => true
    :outside_frame(_) | :overlap(_, _) | :bad_lock(_) => true
    :item_too_large(_) | :minimums_too_large | :edge_too_short(_) | :pins_conflict(_, _) => false
    :not_found => false
  }
}

pub spec fn calls_impossible(problem: Problem) -> Bool {
  not calls_malformed(problem) and problem is not :not_found
}

// No rectangles at all would follow the rules.
pub spec fn has_no_layout(frame: Frame, items: [Item]) -> Bool {
  every rects: List<Rect> { not follows_rules(frame, items, rects) }
}

// Whether the request has the fault that the problem names, in the item or the wish that it names.
pub spec fn has_fault(frame: Frame, items: [Item], wishes: [Wish], problem: Problem) -> Bool {
  match problem {
    :bad_frame => not is_good_frame(frame)
    :no_items => items.size == 0
    :bad_area(i) => i < items.size and items[i].area <= 0
    :bad_minimum(i) => i < items.size and min(items[i].min_width, items[i].min_height) < 0
    :bad_neighbors(i) => i < wishes.size and not names_two_items(wishes[i], items)
    :bad_length(i) => i < wishes.size and wishes[i].length <= 0
    :bad_weight(i) => i < wishes.size and wishes[i].weight <= 0
    :item_too_large(i) =>
      i < items.size and (items[i].min_width > frame.width or items[i].min_height > frame.height)
    :minimums_too_large => items.sum(item => need_of_area(item)) > frame.width * frame.height
    :edge_too_short(edge) => items.sum(item => need_of_edge(item, edge)) > length_of(frame, edge)
    :pins_conflict(a, b) => a < b < items.size and must_overlap(items[a], items[b])
    :bad_options | :outside_frame(_) | :overlap(_, _) | :bad_lock(_) | :not_found => false
  }
}

pub spec fn are_good_rects(frame: Frame, entries: [Entry]) -> Bool {
  every b in 0..entries.size {
    not reaches_outside(frame, entries[b])
      and not is_badly_locked(frame, entries[b])
      and every a in 0..b { not share_a_square(entries[a], entries[b]) }
  }
}

// Whether a revision's rectangles have the fault that the problem names, in the items that it
// names.
pub spec fn has_bad_rect(frame: Frame, entries: [Entry], problem: Problem) -> Bool {
  match problem {
    :outside_frame(i) => i < entries.size and reaches_outside(frame, entries[i])
    :overlap(a, b) => a < b < entries.size and share_a_square(entries[a], entries[b])
    :bad_lock(i) => i < entries.size and is_badly_locked(frame, entries[i])
    else => false
  }
}

spec fn reaches_outside(frame: Frame, entry: Entry) -> Bool {
  entry.kind is :locked(rect) | :kept(rect)
    and (rect.left > frame.width
      or rect.right > frame.width
      or rect.top > frame.height
      or rect.bottom > frame.height)
}

spec fn is_badly_locked(frame: Frame, entry: Entry) -> Bool {
  entry.kind is :locked(rect)
    and not reaches_outside(frame, entry)
    and not suits(frame, entry.item, rect)
}

spec fn share_a_square(a: Entry, b: Entry) -> Bool {
  a.kind is :locked(first) | :kept(first)
    and b.kind is :locked(second) | :kept(second)
    and is_solid(first)
    and is_solid(second)
    and not are_apart(first, second)
}

spec fn is_good_frame(frame: Frame) -> Bool {
  0 < frame.width <= 1_000_000_000 and 0 < frame.height <= 1_000_000_000
}

spec fn names_two_items(wish: Wish, items: [Item]) -> Bool {
  0 <= wish.a < items.size and 0 <= wish.b < items.size and wish.a != wish.b
}

pub spec fn need_of_area(item: Item) -> Int {
  claim result >= 0

  max(item.min_width, 1) * max(item.min_height, 1)
}

pub spec fn need_of_edge(item: Item, edge: Edge) -> Int {
  claim result >= 0

  if not item.pins.has(edge) { return 0 }
  max(if edge is :left | :right { item.min_height } else { item.min_width }, 1)
}

spec fn length_of(frame: Frame, edge: Edge) -> Int {
  if edge is :left | :right { frame.height } else { frame.width }
}

pub spec fn must_overlap(a: Item, b: Item) -> Bool {
  every frame: Frame {
    every rect_a: Rect {
      every rect_b: Rect {
        not (suits(frame, a, rect_a) and suits(frame, b, rect_b) and are_apart(rect_a, rect_b))
      }
    }
  }
}

// Each fault for which a request is called impossible rules out every layout.
pub proof fn faults_leave_no_layout(frame: Frame, items: [Item], wishes: [Wish]) {
  claim every problem: Problem {
    if calls_impossible(problem) and has_fault(frame, items, wishes, problem) and items.size > 0 {
      has_no_layout(frame, items)
    }
  }

  prove every rects: List<Rect> {
    if follows_rules(frame, items, rects) and items.size > 0 {
      every problem: Problem {
        not (calls_impossible(problem) and has_fault(frame, items, wishes, problem))
      }
    }
  } by {
    minimums_fit_frame(frame, items, rects)
    prove every edge: Edge {
      items.sum(item => need_of_edge(item, edge)) <= length_of(frame, edge)
    } by {
      minimums_fit_edge(frame, items, rects, edge)
    }
  }
}

// The items' rectangles are each as large as their minimums, and together no larger than the frame.
proof fn minimums_fit_frame(frame: Frame, items: [Item], rects: [Rect]) {
  require follows_rules(frame, items, rects), items.size > 0
  claim items.sum(item => need_of_area(item)) <= frame.width * frame.height

  sum_at_most(items, rects, item => need_of_area(item), rect => area_of(rect))
  areas_fit(frame, rects)
}

// The items that are pinned to an edge all reach into the line of squares along it.
proof fn minimums_fit_edge(frame: Frame, items: [Item], rects: [Rect], edge: Edge) {
  require follows_rules(frame, items, rects), items.size > 0
  claim items.sum(item => need_of_edge(item, edge)) <= length_of(frame, edge)

  if edge is :left | :right {
    x = if edge is :left { 0 } else { frame.width - 1 }
    column_fits(rects, x, frame.height)
  } else {
    y = if edge is :top { 0 } else { frame.height - 1 }
    row_fits(rects, frame.width, y)
  }
}

proof fn sum_at_most(items: [Item], rects: [Rect], need: fn(Item) -> Int, given: fn(Rect) -> Int) {
  require items.size == rects.size
  require every i in 0..items.size { need(items[i]) <= given(rects[i]) }
  claim items.sum(need) <= rects.sum(given)
  decreases items.size

  if items.size > 0 {
    sum_at_most(items[..items.size - 1], rects[..rects.size - 1], need, given)
  }
}
