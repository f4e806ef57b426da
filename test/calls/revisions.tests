// Revisions as a caller sees them. Those on a grid are in grids.tests and locks.tests.
import abut { Entry, Frame, Item, Layout, Options, Rect, Wish, divide, revise }
import ../support/edits { Change, draw_edit }
import ../support/floors { Floor, corridor, row }
import ../support/model { rect }
import ../support/planted { Recipe, mean_area_error, plant }
import ../support/revisions { Revision, doors_to, entries_for, kept, loose }
import ../support/samples {
  bedroom, flat, flat_doors, flat_frame, hall, kitchen, living, stair, study,
}

fn Revision.revised(self, seed: Int) -> Layout {
  revise(@frame, @entries, @wishes, Options { seed })
}

fn Revision.lock(edit self, index: Size) {
  @entries[index].kind = :locked(@entries[index].given() else panic("it's kept"))
}

fn Revision.ask(edit self, index: Size, area: Int) { @entries[index].item.area = area }

// Whether each item that isn't locked is within 2% of its share of what the locks leave.
fn Revision.has_true_areas(self, layout: Layout) -> Bool {
  var free = @frame.width * @frame.height, asked = 0
  for entry in @entries {
    if entry.kind is :locked(given) { free -= given.area() } else { asked += entry.item.area }
  }

  for index, entry in @entries {
    aim = F64(free) * F64(entry.item.area) / F64(asked)
    error = F64(layout.rects[index].area()) / aim - 1.0
    if entry.kind is not :locked(_) and error.abs() > 0.02 { return false }
  }

  true
}

// Expects every wish to be met with true areas.
fn Revision.satisfied(self, seed: Int) -> List<Rect> {
  layout = @revised(seed)
  expect layout.unmet == [] and @has_true_areas(layout)
  layout.rects
}

// Its areas are in square meters.
fn kept_flat() -> Revision {
  Revision {
    frame: flat_frame,
    entries: entries_for(flat(), area_unit: 10_000),
    wishes: flat_doors,
  }
}

test "the flat comes back as it was if nothing has changed, kept or locked" {
  var request = kept_flat()
  if each(true, false) {
    for index in 0..6 { request.lock(index) }
  }

  expect request.satisfied(each(0..8)) == request.entries.filter_map(entry => entry.given())
}

test "a wall slides to give the living room more of the kitchen's area" {
  var request = kept_flat()
  request.ask(living, 32)
  request.ask(kitchen, 16)
  expect 790 <= request.satisfied(each(0..8))[living].right <= 810
}

test "a kept stair grows to its new minimum width, between the bedroom and the study" {
  var request = kept_flat()
  request.entries[stair].item.min_width = 300
  Layout { rects, unmet, .. } = request.revised(each(0..8))
  expect rects[stair].width() >= 300 and unmet == []
  expect rects[bedroom].right <= rects[stair].left and rects[stair].right <= rects[study].left
}

test "a locked stair stays put, and its area isn't used" {
  var request = kept_flat()
  request.lock(stair)
  request.ask(stair, 999)
  request.ask(living, 32)
  request.ask(kitchen, 16)
  expect request.satisfied(each(0..8))[stair] == rect(500, 500, 700, 900)
}

test "no area outweighs a lock" {
  var request = kept_flat()
  request.lock(stair)
  request.ask(bedroom, 25)
  request.ask(study, 15)
  Layout { rects, unmet, .. } = request.revised(each(0..8))
  expect rects[stair] == rect(500, 500, 700, 900) and unmet == []
  expect rects[bedroom].right <= 500 and rects[study].left >= 700
}

test "the neighbors take up the space of a room that's dropped" {
  var request = kept_flat()
  request.ask(bedroom, 24)
  request.ask(study, 24)
  _ = request.entries.remove(stair)
  request.wishes = doors_to(hall, 5)
  rects = request.satisfied(each(0..8))
  expect 590 <= rects[bedroom].right <= 610 and rects[4].left == rects[bedroom].right
}

test "a room that's added holds its point" {
  var request = kept_flat()
  request.lock(stair)
  request.ask(study, 14)
  request.entries.push(loose(1125, 700, 6, 100))
  request.wishes = doors_to(hall, 7)
  expect request.satisfied(each(0..8))[6].covers(1125, 700)
}

fn three_squares() -> Revision {
  Revision {
    frame: Frame { width: 900, height: 300 },
    entries: List.filled_by(3, i => kept(rect(300 * i, 0, 300 * i + 300, 300), 1)),
    wishes: [Wish { a: 0, b: 2, length: 50, weight: 100 }],
  }
}

test "no wish outweighs a side" {
  layout = three_squares().revised(each(0..8))
  expect layout.unmet == [0] and three_squares().has_true_areas(layout)
  expect layout.rects[0].right <= layout.rects[1].left
    and layout.rects[1].right <= layout.rects[2].left
}

test "a loose item may change sides to meet a wish" {
  var request = three_squares()
  request.entries[2] = loose(750, 150, 1)
  rects = request.satisfied(each(0..8))
  expect rects[0].right <= rects[1].left
}

test "a pin on the far side is refused for a kept item, and met for a loose one" {
  seed = each(0..8)
  var request = Revision { ..three_squares(), wishes: [] }
  request.entries[2].item = Item { x: 750, y: 150, area: 1, pins: [:left] }
  expect request.revised(seed) fails :not_found
  request.entries[2].kind = :loose
  expect request.satisfied(seed)[2].left == 0
}

test "an office that's added goes to its own point, and not where another was dropped" {
  var entries: List<Entry> = [kept(rect(0, 500, 6000, 700), 120, 150)]
  for top in [0, 700] {
    for i in 0..20 {
      if top > 0 or i != 2 {
        entries.push(kept(rect(300 * i, top, 300 * i + 300, top + 500), 15, 240))
      }
    }
  }

  entries.push(loose(4500, 950, 15, 240))
  request = Revision {
    frame: Frame { width: 6000, height: 1200 },
    entries,
    wishes: doors_to(0, 41),
  }

  rects = request.satisfied(each(0..8))
  for i in 2..40 { expect i == 20 or rects[i - 1].right <= rects[i].left }
  (corridor, added) = (rects[0], rects[40])
  (across, down) = ((added.left + added.right) / 2 - 4500, (added.top + added.bottom) / 2 - 950)
  expect added.top >= corridor.bottom and across * across + down * down <= 300 * 300
  expect 465 <= corridor.top <= 485 and 665 <= corridor.bottom <= 685
}

fn around_a_stair(count: Size) -> Revision {
  all = [
    kept(rect(300, 300, 600, 600), 1),
    loose(300, 150, 1),
    loose(750, 300, 1),
    loose(600, 750, 1),
    loose(150, 600, 1),
  ]
  var request = Revision {
    frame: Frame { width: 900, height: 900 },
    entries: copy all[..count],
    wishes: doors_to(0, count),
  }

  request.lock(0)
  request
}

test "four loose rooms make a pinwheel around a locked stair" {
  rects = around_a_stair(5).satisfied(each(0..8))
  expect rects[0] == rect(300, 300, 600, 600)
  expect rects[1..].all(
    room => room.width() * room.height() == 600 * 300 and room.width() + room.height() == 900
  )
}

test "three rooms can't surround a stair" {
  expect around_a_stair(4).revised(each(0..8)) fails :not_found
}

test "each bad rectangle gets its own problem" {
  seed = each(0..8)
  var outside = kept_flat(), overlapping = kept_flat(), narrow = kept_flat(), pinned = kept_flat()
  outside.entries[study].kind = :kept(rect(700, 500, 1201, 900))
  expect outside.revised(seed) fails :outside_frame(5)
  overlapping.entries[living].kind = :kept(rect(0, 0, 701, 400))
  expect overlapping.revised(seed) fails :overlap(0, 1)
  narrow.lock(stair)
  narrow.entries[stair].item.min_width = 201
  expect narrow.revised(seed) fails :bad_lock(4)
  pinned.lock(stair)
  pinned.entries[stair].item.pins = [:left]
  expect pinned.revised(seed) fails :bad_lock(4)
}

test "areas that are within 1% of their aims are left alone, and any further off are corrected" {
  (wall, expected) = each((990, 990), (1010, 1010), (989, 1000), (1011, 1000))
  entries = [kept(rect(0, 0, wall, 700), 1), kept(rect(wall, 0, 2000, 700), 1)]
  expect revise(Frame { width: 2000, height: 700 }, entries).rects[0].right == expected
}

test "true areas don't keep a wall from sliding to meet a wish" {
  grid =
    List.filled_by(4, i => kept(rect(i % 2 * 50, i / 2 * 50, i % 2 * 50 + 50, i / 2 * 50 + 50), 1))
  wish = each(Wish { a: 0, b: 3, length: 4 }, Wish { a: 1, b: 2, length: 4 })
  expect revise(Frame { width: 100, height: 100 }, grid, [wish]).unmet == []
}

// A planted answer with every piece kept, or locked if it's every third.
fn planted_request(recipe: Recipe, seed: Int) -> Revision {
  planted = plant(recipe, seed)
  entries = List.filled_by(recipe.count, i => Entry {
    item: planted.items[i],
    kind: if i % 3 == 2 { :locked(planted.answer[i]) } else { :kept(planted.answer[i]) },
  })

  Revision { frame: planted.frame, entries, wishes: planted.wishes }
}

test "a layout that leaves nothing to do comes back untouched, whatever the options" (seed: Int) {
  request = planted_request(Recipe { count: 14 }, seed)
  options = Options { shape_weight: 100.0, sketch_weight: 0.0, seed }
  expect revise(request.frame, request.entries, request.wishes, options).rects
    == request.entries.filter_map(entry => entry.given())
}

test "a layout that follows the rules is never refused, however tight and at no effort" (
  seed: Int,
) {
  var request = planted_request(Recipe { count: 14, min_percent: 100, pin_percent: 100 }, seed)
  request.wishes.push(Wish { a: 0, b: 1, length: request.frame.width })
  expect revise(request.frame, request.entries, request.wishes, Options {
    effort: 0,
    seed,
  }) succeeds
}

test "if every item is loose, the answer is divide's, and the sketch may have any scale" (
  seed: Int,
) {
  var planted = plant(Recipe { count: 7 }, seed)
  for edit item in planted.items { item.x = 1000 * item.x - 5_000_000 }
  options = Options { effort: 20, seed }
  expect revise(planted.frame, planted.items.map(item => Entry { item }), planted.wishes, options)
    == divide(planted.frame, planted.items, planted.wishes, options)
}

test "unused points and areas change nothing, and a far point counts as the nearest" (seed: Int) {
  var request = planted_request(Recipe { count: 8 }, seed)
  request.entries.push(loose(request.frame.width, 0, 1_000_000))
  var other = copy request
  for edit entry in other.entries[..8] {
    (entry.item.x, entry.item.y) = (Int.min_value(), Int.max_value())
    if entry.kind is :locked(_) { entry.item.area = Int.max_value() }
  }

  (other.entries[8].item.x, other.entries[8].item.y) = (Int.max_value(), -1)
  options = Options { effort: 20, seed }
  expect revise(other.frame, other.entries, other.wishes, options)
    == revise(request.frame, request.entries, request.wishes, options)
}

test "divide's checks apply to every kind of item" {
  var request = kept_flat()
  request.lock(stair)
  expect revise(request.frame, request.entries, [], Options { area_weight: 0.0 }) fails :bad_options
  expect revise(request.frame, []) fails :no_items
  index = each(study, stair)
  request.entries[index].item.min_width = 1201
  expect request.revised(0) fails :item_too_large(item) and item == index
  request.ask(index, 0)
  expect request.revised(0) fails :bad_area(item) and item == index
}

test "of two faults at once, a bad area is reported before an overlap" {
  seed = each(0..8)
  var request = Revision {
    frame: Frame { width: 900, height: 300 },
    entries: [kept(rect(0, 0, 500, 300), 1), kept(rect(400, 0, 900, 300), 0)],
  }

  expect request.revised(seed) fails :bad_area(1)
  request.ask(1, 1)
  expect request.revised(seed) fails :overlap(0, 1)
}

test "a kept rectangle with no inside has no sides, and is placed near its middle" {
  empty = each(rect(800, 0, 800, 300), rect(900, 300, 700, 0))
  entries = [kept(empty, 1), kept(rect(0, 0, 900, 300), 2)]
  expect revise(Frame { width: 900, height: 300 }, entries).rects
    == [rect(600, 0, 900, 300), rect(0, 0, 600, 300)]
}

test "a first draft of a floor of corridors comes back as it was sketched, around its lock" {
  var floor = Floor.new([row([300], 20), corridor(6000), row([300, 450], 8)])
  if each(true, false) { floor.turn() }
  var entries = floor.items.map(item => Entry { item })
  lock = each(0, 1, 12, 30)
  entries[lock].kind = :locked(floor.answer[lock])
  expect revise(floor.frame, entries, floor.wishes).rects == floor.answer
}

test "a kept room with no sides to hold it still stays near where it was" {
  given = each(rect(0, 0, 300, 300), rect(600, 300, 900, 600))
  var entries: List<Entry> = List.filled(5, loose(450, 300, 1))
  entries.push(kept(given, 1))
  rects = revise(Frame { width: 900, height: 600 }, entries, [], Options { seed: each(0..3) }).rects
  expect rects[5].covers(given.left + 150, given.top + 150)
}

test "sketch_weight decides whether a wish draws a loose room from its point" {
  var request = three_squares()
  request.entries[2] = loose(750, 150, 1, 300)
  request.wishes[0].length = 300
  (sketch_weight, unmet): (F64, List<Size>) = each((0.1, []), (10.0, [0]))
  expect revise(request.frame, request.entries, request.wishes, Options { sketch_weight }).unmet
    == unmet
}

test "area_weight decides whether kept walls slide for a wish" {
  grid =
    List.filled_by(4, i => kept(rect(i % 2 * 50, i / 2 * 50, i % 2 * 50 + 50, i / 2 * 50 + 50), 1))
  (area_weight, unmet): (F64, List<Size>) = each((0.1, []), (1000.0, [0]))
  wishes = [Wish { a: 0, b: 3, length: 30 }]
  expect revise(Frame { width: 100, height: 100 }, grid, wishes, Options { area_weight }).unmet
    == unmet
}

test "a tenth more area for one room of a house moves no room from its place" {
  seed = each(0..4)
  planted = plant(Recipe { count: 13 }, seed)
  before = divide(planted.frame, planted.items, planted.wishes)
  var entries =
    List.filled_by(13, i => Entry { item: planted.items[i], kind: :kept(before.rects[i]) })
  entries[seed].item.area += entries[seed].item.area / 10
  after = revise(planted.frame, entries, planted.wishes)

  // The areas aren't all true even before, where a minimum side is in the way.
  growth = F64(after.rects[seed].area()) / F64(before.rects[seed].area())
  expect after.unmet == [] and 1.07 <= growth <= 1.1
  for index, now in after.rects {
    was = before.rects[index]
    expect now.covers((was.left + was.right) / 2, (was.top + was.bottom) / 2)
  }
}

test "an edit that has a perfect answer gets one" {
  change = each(Change.all.filter(each => each.has_perfect_answer))
  drawn = draw_edit(Recipe { count: 9 }, change, each(0..3))
  layout = revise(drawn.frame, drawn.entries, drawn.wishes)
  expect layout.unmet == [] and mean_area_error(layout.rects, drawn.answer) < 0.01
}
