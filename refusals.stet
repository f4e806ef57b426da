// What each refusal tells the caller, stated apart from the code that refuses. Nothing here runs.

import ./problem { Problem }
import ./request { Frame, Item, Options, Wish }

pub spec fn is_well_formed(frame: Frame, items: [Item], wishes: [Wish]) -> Bool {
  is_good_frame(frame)
    and items.size > 0
    and (every item in items {
      item.area > 0 and item.min_width >= 0 and item.min_height >= 0
    })
    and every wish in wishes {
      names_two_items(wish, items) and wish.length > 0 and wish.weight > 0
    }
}

pub spec fn are_good_options(options: Options) -> Bool {
  options.area_weight.is_finite()
    and options.sketch_weight.is_finite()
    and options.shape_weight.is_finite()
    and options.area_weight > 0.0
    and options.sketch_weight >= 0.0
    and options.shape_weight >= 0.0
}

pub spec fn calls_malformed(problem: Problem) -> Bool {
  match problem {
    :bad_frame | :no_items | :bad_area(_) | :bad_minimum(_) => true
    :bad_neighbors(_) | :bad_length(_) | :bad_weight(_) | :bad_options => true
    :item_too_large(_) | :minimums_too_large | :edge_too_short(_) | :pins_conflict(_, _) => false
    :not_found => false
  }
}

// Whether the request has the fault that the problem names, in the item or the wish that it names.
pub spec fn has_fault(frame: Frame, items: [Item], wishes: [Wish], problem: Problem) -> Bool {
  match problem {
    :bad_frame => not is_good_frame(frame)
    :no_items => items.size == 0
    :bad_area(i) => i < items.size and items[i].area <= 0
    :bad_minimum(i) => i < items.size and min(items[i].min_width, items[i].min_height) < 0
    :bad_neighbors(i) => i < wishes.size and not names_two_items(wishes[i], items)
    :bad_length(i) => i < wishes.size and wishes[i].length <= 0
    :bad_weight(i) => i < wishes.size and wishes[i].weight <= 0
    :item_too_large(_) | :minimums_too_large | :edge_too_short(_) | :pins_conflict(_, _) => true
    :bad_options | :not_found => false
  }
}

spec fn is_good_frame(frame: Frame) -> Bool {
  0 < frame.width <= 1_000_000_000 and 0 < frame.height <= 1_000_000_000
}

spec fn names_two_items(wish: Wish, items: [Item]) -> Bool {
  0 <= wish.a < items.size and 0 <= wish.b < items.size and wish.a != wish.b
}
