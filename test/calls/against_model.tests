// Drawn requests to both calls, judged by the slow model in ../support/model.tests.
import abut { Edge, Entry, Frame, Item, Kind, Layout, Options, Rect, Wish, divide, revise }
import random { Rng }
import ../support/edits { Change, draw_edit, draw_off_grid }
import ../support/model {
  any_revision, has_layout, has_revision, obeys_grid, obeys_kinds, obeys_spec, paint, rect, spoiled,
  touching_squares,
}
import ../support/planted { Recipe, plant }

fn obeys_all(frame: Frame, entries: [Entry], rects: [Rect]) -> Bool {
  obeys_spec(frame, entries.map(entry => entry.item), rects) and obeys_kinds(frame, entries, rects)
}

// Expects the walls and the unmet wishes that counting squares gives.
fn expect_as_painted(frame: Frame, wishes: [Wish], layout: Layout) {
  owners = paint(frame, layout.rects) else panic("it obeys the spec")
  for index, wish in wishes {
    expect layout.unmet.has(index)
      == (touching_squares(frame, owners, wish.a, wish.b) < wish.length)
  }

  for b in 0..layout.rects.size {
    for a in 0..b {
      listed = layout.walls.filter(wall => wall.a == a and wall.b == b)
      expect listed.sum(wall => wall.segment.length()) == touching_squares(frame, owners, a, b)
    }
  }
}

test "the rectangles, walls and unmet wishes agree with a painted grid" (seed: Int) {
  var rng = random.new(seed)
  frame = Frame { width: 8 + rng.below(20), height: 8 + rng.below(20) }
  count = 2 + rng.below(6)
  items = plant(Recipe { count, frame, min_percent: rng.below(60), stray_percent: 300 }, seed).items
  wishes = List.filled_by(rng.below(12), _ => {
    a = rng.below(count)
    Wish {
      a,
      b: (a + 1 + rng.below(count - 1)) % count,
      length: 1 + rng.below(9),
      weight: 1 + rng.below(5),
    }
  })

  layout = divide(frame, items, wishes, Options { effort: 40, seed })
  expect obeys_spec(frame, items, layout.rects)
  expect_as_painted(frame, wishes, layout)
}

test "a drawn edit gets a layout whose walls and unmet wishes agree with a painted grid" (
  seed: Int,
  change: Change,
) {
  drawn = draw_edit(Recipe { count: 7, frame: Frame { width: 40, height: 30 } }, change, seed)
  expect obeys_all(drawn.frame, drawn.entries, drawn.answer)
  layout = revise(drawn.frame, drawn.entries, drawn.wishes, Options { effort: 20, seed })
  expect obeys_all(drawn.frame, drawn.entries, layout.rects)
  expect_as_painted(drawn.frame, drawn.wishes, layout)
}

fn draft_agrees(seed: Int) -> Bool {
  var rng = random.new(seed)
  frame = Frame { width: 1 + rng.below(5), height: 1 + rng.below(5) }
  items = List.filled_by(1 + rng.below(4), _ => Item {
    x: rng.below(4),
    y: rng.below(4),
    area: 1 + rng.below(9),
    min_width: rng.below(4),
    min_height: rng.below(4),
    pins: Edge.all.filter(_ => rng.chance(0.2)),
  })

  exists = has_layout(frame, items, List<Rect?>.filled(items.size, none))
  layout = divide(frame, items, [], Options { effort: 20 }) catch _ { return not exists }
  exists and obeys_spec(frame, items, layout.rects)
}

test "a small request gets a layout exactly when trying everything finds one" (seed: Int) {
  expect draft_agrees(seed)
}

// The search once gave up on these two, though they have layouts.
expect draft_agrees(-1072962061337829)
expect draft_agrees(281470681743616)

// Draws a kind whose rectangle is inside the frame, and clear of those before it.
fn any_kind(frame: Frame, before: [Entry], edit rng: Rng) -> Kind {
  (left, top) = (rng.below(frame.width), rng.below(frame.height))
  given = rect(left, top, rng.between(left + 1, frame.width), rng.between(top + 1, frame.height))
  if before.any(entry => entry.given() is some(other) and other.overlaps(given)) { return :loose }
  if rng.chance(0.2) { :loose } else if rng.chance(0.3) { :locked(given) } else { :kept(given) }
}

fn small_request(seed: Int) -> (Frame, List<Entry>) {
  var rng = random.new(seed), entries = List<Entry>()
  frame = Frame { width: 1 + rng.below(5), height: 1 + rng.below(5) }
  for _ in 0..1 + rng.below(4) {
    item = Item {
      x: rng.below(6),
      y: rng.below(6),
      area: 1 + rng.below(9),
      min_width: rng.below(3),
      min_height: rng.below(3),
      pins: Edge.all.filter(_ => rng.chance(0.1)),
    }

    entries.push(Entry { item, kind: any_kind(frame, entries, edit rng) })
  }

  (frame, entries)
}

fn revision_agrees(seed: Int) -> Bool {
  (frame, entries) = small_request(seed)
  exists = has_revision(frame, entries, List<Rect?>.filled(entries.size, none))
  layout = revise(frame, entries, [], Options { effort: 20 }) catch _ { return not exists }
  exists and obeys_all(frame, entries, layout.rects)
}

test "a small revision gets a layout exactly when trying everything finds one" (seed: Int) {
  expect revision_agrees(seed)
}

// The rectangles that rule 10 in NOTES.md may give back, if they're a layout already.
fn given_layout(frame: Frame, entries: [Entry]) -> List<Rect>? {
  given = entries.filter_map(entry => entry.given())
  if obeys_spec(frame, entries.map(entry => entry.item), given) { given } else { none }
}

fn crosses_off_grid(rects: [Rect], grid: Int) -> Bool {
  rects.any(a => {
    a.right % grid != 0
      and a.bottom % grid != 0
      and rects.any(b => (b.left, b.top) == (a.right, a.bottom))
  })
}

fn agrees_on_a_grid(seed: Int, grid: Int) -> Bool {
  (frame, entries) = small_request(seed)
  unplaced = List<Rect?>.filled(entries.size, none)
  found: List<Rect>? = revise(frame, entries, [], Options { effort: 20, grid }).rects catch _ {
    none
  }

  // The search may give up if two walls that are off the grid would have to cross, as README.md
  // says. That's the only exception, and it mustn't grow.
  has_uncrossed = any_revision(frame, entries, unplaced, each => {
    obeys_grid(frame, entries, each, grid, may_run_on: true) and not crosses_off_grid(each, grid)
  })

  if not has_uncrossed and found == given_layout(frame, entries) { return true }
  rects = found else return false
  may_run_on = not has_revision(frame, entries, unplaced, grid)
    or any_revision(frame, entries, unplaced, ended => {
      obeys_grid(frame, entries, ended, grid)
        and not spoiled(frame, entries, rects).has_all(spoiled(frame, entries, ended))
    })

  obeys_all(frame, entries, rects) and obeys_grid(frame, entries, rects, grid, may_run_on)
}

test "a small request gets a layout on a grid if there is one, unless off-grid walls must cross" (
  seed: Int,
) {
  expect agrees_on_a_grid(seed, 2) and agrees_on_a_grid(seed, 3)
}

// Here a wall runs on from a lock to save an area.
expect agrees_on_a_grid(-275_196, 3)

// And here the only layouts have both walls run on from one corner of a lock.
expect agrees_on_a_grid(-3_174_808_950_017_344, 3)

test "a drawn edit gets a layout on a grid that its frame and its locks are off" (
  seed: Int,
  change: Change,
) {
  drawn = draw_edit(Recipe { count: 7, frame: Frame { width: 83, height: 61 } }, change, seed)
  grid = 2 + seed.floor_mod(4)
  rects = revise(drawn.frame, drawn.entries, drawn.wishes, Options { effort: 20, seed, grid }).rects
  expect obeys_all(drawn.frame, drawn.entries, rects)
  expect obeys_grid(drawn.frame, drawn.entries, rects, grid, may_run_on: true)
}

// The search once panicked on these, where a wall met a side of the frame that was off the grid.
test "a frame's side that's off the grid isn't taken for a wall" {
  (drawn, options) = draw_off_grid(each(3909, 6262, 7387, 7822))
  rects = revise(drawn.frame, drawn.entries, drawn.wishes, options).rects
  expect obeys_all(drawn.frame, drawn.entries, rects)
  expect obeys_grid(drawn.frame, drawn.entries, rects, options.grid, may_run_on: true)
}
