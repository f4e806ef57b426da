// Requests with the largest and the smallest numbers that are allowed.
import abut { Entry, Frame, Item, Kind, Options, Rect, Wish, divide, revise }
import random { Rng }
import ../support/model { rect }

fn pick<T: Copy>(choices: [T], edit rng: Rng) -> T { choices[rng.below(choices.size)] }

test "extreme numbers get a layout" (seed: Int) {
  var rng = random.new(seed)
  (least, most) = (Int.min_value(), Int.max_value())
  frame = Frame {
    width: pick([1, 7, 1_000_000_000], edit rng),
    height: pick([6, 1_000_000_000], edit rng),
  }

  items = List.filled_by(2 + rng.below(5), _ => Item {
    x: pick([least, 0, 1, most], edit rng),
    y: pick([least, 0, 1, most], edit rng),
    area: pick([1, 2, 1_000_000, most], edit rng),
    min_width: pick([0, frame.width], edit rng),
    min_height: pick([0, frame.height / 6], edit rng),
  })

  wishes = List.filled_by(rng.below(6), _ => Wish {
    a: 0,
    b: 1 + rng.below(items.size - 1),
    length: pick([1, 6, 1_000_000_000, most], edit rng),
    weight: pick([1, most], edit rng),
  })

  options = Options {
    area_weight: pick([1e-300, 10.0, F64.max_value()], edit rng),
    sketch_weight: pick([0.0, 0.1, F64.max_value()], edit rng),
    shape_weight: pick([0.0, 0.1, F64.max_value()], edit rng),
    effort: 20,
    seed,
  }

  expect divide(frame, items, wishes, options).rects.size == items.size

  // The frame has a row of cells for each item, unless the grid is coarser than that.
  grid = pick([frame.height / 6, 999_999_999, most], edit rng)
  _ = divide(frame, items, wishes, Options { ..options, grid }) catch :not_found {
    expect grid > frame.height / 6
  }
}

test "extreme numbers get a revision" (seed: Int) {
  var rng = random.new(seed)
  (least, most) = (Int.min_value(), Int.max_value())
  frame = Frame {
    width: pick([1, 7, 1_000_000_000], edit rng),
    height: pick([6, 1_000_000_000], edit rng),
  }

  step = frame.height / 6
  entries = List.filled_by(2 + rng.below(5), index => {
    given = rect(
      0,
      index * step,
      pick([1, frame.width], edit rng),
      index * step + pick([1, step], edit rng),
    )
    item = Item {
      x: pick([least, 0, 1, most], edit rng),
      y: pick([least, 0, 1, most], edit rng),
      area: pick([1, 2, 1_000_000, most], edit rng),
      min_width: pick([0, frame.width], edit rng),
    }

    kinds: List<Kind> = [:kept(given), :loose]
    Entry {
      item,
      kind: if index == 0 {
        :locked(Rect { ..given, right: frame.width })
      } else {
        pick(kinds, edit rng)
      },
    }
  })

  wishes = List.filled_by(rng.below(6), _ => Wish {
    a: 0,
    b: 1 + rng.below(entries.size - 1),
    length: pick([1, 6, 1_000_000_000, most], edit rng),
    weight: pick([1, most], edit rng),
  })

  options = Options {
    area_weight: pick([1e-300, 10.0, F64.max_value()], edit rng),
    sketch_weight: pick([0.0, 0.1, F64.max_value()], edit rng),
    shape_weight: pick([0.0, 0.1, F64.max_value()], edit rng),
    effort: 20,
    seed,
  }

  expect revise(frame, entries, wishes, options).rects.size == entries.size

  // The frame has a row of cells for each item, unless the grid is coarser than that.
  grid = pick([max(step / 2, 1), 999_999_999, most], edit rng)
  _ = revise(frame, entries, wishes, Options { ..options, grid }) catch :not_found {
    expect grid > step
  }
}
