// Revisions of drawn requests, judged by the slow model or by an answer that's known.
import abut { Edge, Entry, Frame, Item, Kind, Options, Rect, Wish, revise }
import random { Rng }
import ../support/edits { Change, draw_edit, draw_off_grid }
import ../support/model {
  any_revision, has_revision, obeys_grid, obeys_kinds, obeys_spec, paint, rect, spoiled,
  touching_squares,
}
import ../support/planted { Recipe, mean_area_error }

fn obeys_all(frame: Frame, entries: [Entry], rects: [Rect]) -> Bool {
  obeys_spec(frame, entries.map(entry => entry.item), rects) and obeys_kinds(frame, entries, rects)
}

test "a drawn edit gets a layout whose walls and unmet wishes agree with a painted grid" (
  seed: Int,
  change: Change,
) {
  drawn = draw_edit(Recipe { count: 7, frame: Frame { width: 40, height: 30 } }, change, seed)
  expect obeys_all(drawn.frame, drawn.entries, drawn.answer)
  layout = revise(drawn.frame, drawn.entries, drawn.wishes, Options { effort: 20, seed })
  expect obeys_all(drawn.frame, drawn.entries, layout.rects)
  owners = paint(drawn.frame, layout.rects) else panic("it obeys the spec")
  for index, wish in drawn.wishes {
    expect layout.unmet.has(index)
      == (touching_squares(drawn.frame, owners, wish.a, wish.b) < wish.length)
  }

  for b in 0..drawn.entries.size {
    for a in 0..b {
      listed = layout.walls.filter(wall => wall.a == a and wall.b == b)
      expect listed.sum(wall => wall.segment.length())
        == touching_squares(drawn.frame, owners, a, b)
    }
  }
}

test "an edit that has a perfect answer gets one" {
  change = each(Change.all.filter(each => each.has_perfect_answer))
  drawn = draw_edit(Recipe { count: 9 }, change, each(0..3))
  layout = revise(drawn.frame, drawn.entries, drawn.wishes)
  expect layout.unmet == [] and mean_area_error(layout.rects, drawn.answer) < 0.01
}

// Draws a kind whose rectangle is inside the frame, and clear of those before it.
fn any_kind(frame: Frame, before: [Entry], edit rng: Rng) -> Kind {
  (left, top) = (rng.below(frame.width), rng.below(frame.height))
  given = rect(left, top, rng.between(left + 1, frame.width), rng.between(top + 1, frame.height))
  if before.any(entry => entry.given() is some(other) and other.overlaps(given)) { return :loose }
  if rng.chance(0.2) { :loose } else if rng.chance(0.3) { :locked(given) } else { :kept(given) }
}

fn small_request(seed: Int) -> (Frame, List<Entry>) {
  var rng = random.new(seed), entries = List<Entry>()
  frame = Frame { width: 1 + rng.below(5), height: 1 + rng.below(5) }
  for _ in 0..1 + rng.below(4) {
    item = Item {
      x: rng.below(6),
      y: rng.below(6),
      area: 1 + rng.below(9),
      min_width: rng.below(3),
      min_height: rng.below(3),
      pins: Edge.all.filter(_ => rng.chance(0.1)),
    }

    entries.push(Entry { item, kind: any_kind(frame, entries, edit rng) })
  }

  (frame, entries)
}

fn agrees_with_trying_everything(seed: Int) -> Bool {
  (frame, entries) = small_request(seed)
  exists = has_revision(frame, entries, List<Rect?>.filled(entries.size, none))
  layout = revise(frame, entries, [], Options { effort: 20 }) catch _ { return not exists }
  exists and obeys_all(frame, entries, layout.rects)
}

test "a small revision gets a layout exactly when trying everything finds one" (seed: Int) {
  expect agrees_with_trying_everything(seed)
}

// The rectangles that rule 10 in NOTES.md may give back, if they're a layout already.
fn given_layout(frame: Frame, entries: [Entry]) -> List<Rect>? {
  given = entries.filter_map(entry => entry.given())
  if obeys_spec(frame, entries.map(entry => entry.item), given) { given } else { none }
}

fn crosses_off_grid(rects: [Rect], grid: Int) -> Bool {
  rects.any(a => {
    a.right % grid != 0
      and a.bottom % grid != 0
      and rects.any(b => (b.left, b.top) == (a.right, a.bottom))
  })
}

fn agrees_on_a_grid(seed: Int, grid: Int) -> Bool {
  (frame, entries) = small_request(seed)
  unplaced = List<Rect?>.filled(entries.size, none)
  found: List<Rect>? = revise(frame, entries, [], Options { effort: 20, grid }).rects catch _ {
    none
  }

  // The search gives up if two walls that are off the grid would have to cross, as README.md says.
  has_uncrossed = any_revision(frame, entries, unplaced, each => {
    obeys_grid(frame, entries, each, grid, may_run_on: true) and not crosses_off_grid(each, grid)
  })

  if not has_uncrossed and found == given_layout(frame, entries) { return true }
  rects = found else return false
  may_run_on = not has_revision(frame, entries, unplaced, grid)
    or any_revision(frame, entries, unplaced, ended => {
      obeys_grid(frame, entries, ended, grid)
        and not spoiled(frame, entries, rects).has_all(spoiled(frame, entries, ended))
    })

  obeys_all(frame, entries, rects) and obeys_grid(frame, entries, rects, grid, may_run_on)
}

test "a small request gets a layout on a grid exactly when trying everything finds one" (
  seed: Int,
) {
  expect agrees_on_a_grid(seed, 2) and agrees_on_a_grid(seed, 3)
}

// Here a wall runs on from a lock to save an area.
expect agrees_on_a_grid(-275_196, 3)

// And here the only layouts have both walls run on from one corner of a lock.
expect agrees_on_a_grid(-3_174_808_950_017_344, 3)

test "a drawn edit gets a layout on a grid that its frame and its locks are off" (
  seed: Int,
  change: Change,
) {
  drawn = draw_edit(Recipe { count: 7, frame: Frame { width: 83, height: 61 } }, change, seed)
  grid = 2 + seed.floor_mod(4)
  rects = revise(drawn.frame, drawn.entries, drawn.wishes, Options { effort: 20, seed, grid }).rects
  expect obeys_all(drawn.frame, drawn.entries, rects)
  expect obeys_grid(drawn.frame, drawn.entries, rects, grid, may_run_on: true)
}

// The search once panicked on these, where a wall met a side of the frame that was off the grid.
test "a frame's side that's off the grid isn't taken for a wall" {
  (drawn, options) = draw_off_grid(each(3909, 6262, 7387, 7822))
  rects = revise(drawn.frame, drawn.entries, drawn.wishes, options).rects
  expect obeys_all(drawn.frame, drawn.entries, rects)
  expect obeys_grid(drawn.frame, drawn.entries, rects, options.grid, may_run_on: true)
}

fn pick<T: Copy>(choices: [T], edit rng: Rng) -> T { choices[rng.below(choices.size)] }

test "extreme numbers get a revision" (seed: Int) {
  var rng = random.new(seed)
  (least, most) = (Int.min_value(), Int.max_value())
  frame = Frame {
    width: pick([1, 7, 1_000_000_000], edit rng),
    height: pick([6, 1_000_000_000], edit rng),
  }

  step = frame.height / 6
  entries = List.filled_by(2 + rng.below(5), index => {
    given = rect(
      0,
      index * step,
      pick([1, frame.width], edit rng),
      index * step + pick([1, step], edit rng),
    )
    item = Item {
      x: pick([least, 0, 1, most], edit rng),
      y: pick([least, 0, 1, most], edit rng),
      area: pick([1, 2, 1_000_000, most], edit rng),
      min_width: pick([0, frame.width], edit rng),
    }

    kinds: List<Kind> = [:kept(given), :loose]
    Entry {
      item,
      kind: if index == 0 {
        :locked(Rect { ..given, right: frame.width })
      } else {
        pick(kinds, edit rng)
      },
    }
  })

  wishes = List.filled_by(rng.below(6), _ => Wish {
    a: 0,
    b: 1 + rng.below(entries.size - 1),
    length: pick([1, 6, 1_000_000_000, most], edit rng),
    weight: pick([1, most], edit rng),
  })

  options = Options {
    area_weight: pick([1e-300, 10.0, F64.max_value()], edit rng),
    sketch_weight: pick([0.0, 0.1, F64.max_value()], edit rng),
    shape_weight: pick([0.0, 0.1, F64.max_value()], edit rng),
    effort: 20,
    seed,
  }

  expect revise(frame, entries, wishes, options).rects.size == entries.size

  // The frame has a row of cells for each item, unless the grid is coarser than that.
  grid = pick([max(step / 2, 1), 999_999_999, most], edit rng)
  _ = revise(frame, entries, wishes, Options { ..options, grid }) catch :not_found {
    expect grid > step
  }
}
