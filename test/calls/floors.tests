// Floors of corridors with rows of rooms along them, which should come back as they were sketched.
import abut { Frame, Item, Options, Rect, Wish, divide }
import ../support/floors {
  Floor, Recipe, Strip, Wishing, corridor, draw, draw_rounded, office_floor, row,
}
import ../support/model { obeys_spec }

fn expect_as_sketched(floor: Floor) {
  layout = divide(floor.frame, floor.items, floor.wishes, Options { seed: each(0..8) })
  expect layout.unmet == []
  expect floor.wrong_areas(layout.rects) == 0
  expect floor.strays(layout.rects) == 0
}

fn mixed_widths(times: Size) -> Floor {
  Floor([row([300, 400, 500], times), corridor(1200 * times), row([600, 300, 300], times)])
}

test "even offices all get their doors" { expect_as_sketched(office_floor(each(40, 60, 200))) }

test "the offices of a small floor stay in their places" {
  expect_as_sketched(office_floor(each(10, 20)))
}

test "a plain floor comes back exactly, even at no effort" {
  var floor = office_floor(40)
  for edit item in floor.items { item.area /= 10_000 }
  layout = divide(floor.frame, floor.items, floor.wishes, Options { effort: 0, seed: each(0..8) })
  expect layout.rects == floor.answer and layout.unmet == []
}

test "offices of mixed widths all get their doors" { expect_as_sketched(mixed_widths(4)) }

test "a rough sketch of an upright corridor is followed" {
  var floor = mixed_widths(8)
  for index, edit item in floor.items {
    error = if index % 2 == 1 { 60 } else { -60 }
    item.x += error
    item.y += error
  }

  floor.turn()
  expect_as_sketched(floor)
}

test "a row on one side of a corridor stays there" {
  expect_as_sketched(Floor([row([300], 40), corridor(12_000)]))
}

test "two corridors each keep their own rows" {
  wing: List<Strip> = [row([300], 30), corridor(9000), row([300], 30)]
  expect_as_sketched(Floor(wing + wing))
}

test "a hall in a square frame has a wall with each of its 160 stalls" {
  stalls = List.filled_by(160, i => Item { x: i % 80, y: i / 80 * 2, area: 10 })
  stands = List.filled_by(160, i => {
    (left, top) = (i % 80 * 125, i / 80 * 6000)
    Rect { left, top, right: left + 125, bottom: top + 4000 }
  })

  expect_as_sketched(Floor {
    frame: Frame { width: 10_000, height: 10_000 },
    items: [Item { x: 40, y: 1, area: 400 }] + stalls,
    wishes: List.filled_by(160, i => Wish { a: 0, b: i + 1, length: 10 }),
    answer: [Rect { left: 0, top: 4000, right: 10_000, bottom: 6000 }] + stands,
  })
}

fn expect_followed(floor: Floor) {
  layout = divide(floor.frame, floor.items, floor.wishes)
  expect layout.unmet == []
  expect floor.wrong_areas(layout.rects) == 0
  expect floor.strays(layout.rects) == 0 or floor.could_be(layout.rects)
}

test "on any floor, every room gets its door and keeps its place" {
  expect_followed(draw(Recipe { narrowest: each(240, 300) }, each(0..40)))
}

test "rooms keep their places whichever of the floor's walls are wished for" {
  recipe = Recipe { max_rooms: 60, wishing: each(Wishing.all), narrowest: each(240, 450) }
  expect_followed(draw(recipe, each(0..25)))
}

test "wide rooms keep their places, though their points may lie past their corridor's" {
  expect_followed(draw(Recipe { narrowest: each(600, 900) }, each(0..40)))
}

test "classrooms keep their sides when the corridor's point is among theirs" {
  var floor = Floor([row([1000, 1200], 10), corridor(22_000), row([1100], 20)])
  floor.wishes = each(floor.wishes, [])
  for index, edit item in floor.items {
    item.y += if index % 2 == 0 { -200 } else { 200 }
  }

  expect_as_sketched(floor)
}

test "a floor is found whatever the sketch's origin and scale" {
  var floor = mixed_widths(4)
  (origin, scale) = each((-77, 3), (Int.min_value(), 1), (0, 1 << 40))
  for edit item in floor.items {
    (item.x, item.y) = (origin + scale * item.x, origin + scale * item.y)
  }

  expect divide(floor.frame, floor.items, floor.wishes).rects == floor.answer
}

test "deep, narrow offices stay in their row, unless shape counts for more than by default" {
  var floor = Floor([row([240], 6, depth: 3000), corridor(1440)])
  floor.wishes = each(floor.wishes, [])
  expect divide(floor.frame, floor.items, floor.wishes).rects == floor.answer
  options = each(Options { shape_weight: 0.3 }, Options { sketch_weight: 0.0 })
  expect floor.strays(divide(floor.frame, floor.items, floor.wishes, options).rects) > 0
}

test "a floor that keeps its pins is followed" {
  var floor = office_floor(40)
  floor.items[0].pins = [:left, :right]
  floor.items[40].pins = [:right, :bottom]
  expect divide(floor.frame, floor.items, floor.wishes).rects == floor.answer
}

test "a pin or a minimum side overrides a floor's sketch" {
  var floor = office_floor(6)
  office = floor.items[2]
  floor.items[2] = each(
    Item { ..office, pins: [each(:left, :right, :bottom)] },
    Item { ..office, min_width: 301 },
    Item { ..office, min_height: 501 },
  )

  rects = divide(floor.frame, floor.items, floor.wishes, Options { effort: 20 }).rects
  expect obeys_spec(floor.frame, floor.items, rects)
}

test "a wish that a floor's sketch doesn't meet is still sought" {
  var floor = office_floor(6)
  floor.wishes.push(Wish { a: 1, b: 3, length: 90 })
  expect divide(floor.frame, floor.items, floor.wishes).unmet == []
}

test "a floor whose areas are spoiled by rounding gives way to a layout with true ones" {
  // The sketched corridor would be 1.5 deep.
  items = [Item { x: 2, y: 2, area: 5 }, Item { x: 6, y: 2, area: 5 }, Item { x: 4, y: 6, area: 6 }]

  rects = divide(Frame { width: 8, height: 4 }, items).rects
  expect rects.map(rect => rect.area()) == [10, 10, 12]
}

test "a floor that can't be returned as it is still keeps its doors" {
  var floor = office_floor(40), options = Options { effort: 400 }
  doors = floor.wishes.size
  match each(0..3) {
    0 => floor.wishes.push(Wish { a: 1, b: 2, length: 1200 })
    1 => floor.items[7].x += 280
    else => options.shape_weight = 0.04
  }

  layout = divide(floor.frame, floor.items, floor.wishes, options)
  expect layout.unmet.all(wish => wish >= doors)
  expect floor.wrong_areas(layout.rects) == 0
}

test "rooms get their doors even if they're so wide that two rows' points are mixed" {
  floor = draw(Recipe { max_rooms: 60, narrowest: 2000 }, each(0..12))
  layout = divide(floor.frame, floor.items, floor.wishes)
  expect layout.unmet == []
  expect floor.wrong_areas(layout.rects) == 0
}

test "an exact sketch is followed, with no wishes or minimums to go by" {
  var floor = draw(Recipe { wishing: :nothing, narrowest: 2000 }, each(900..920))
  for index, home in floor.answer {
    floor.items[index] = Item {
      x: home.left + home.right,
      y: home.top + home.bottom,
      area: home.area(),
    }
  }

  expect divide(floor.frame, floor.items).rects == floor.answer
}

test "a few rooms aren't made slivers of, just because their sketch could be stretched to a floor" {
  items = [
    Item { x: 0, y: 0, area: 10 },
    Item { x: 100, y: 0, area: 10 },
    Item { x: 50, y: 1, area: 10 },
  ]

  wishes = [Wish { a: 2, b: 0, length: 10 }, Wish { a: 2, b: 1, length: 10 }]
  rects = divide(Frame { width: 900, height: 600 }, items, wishes).rects
  expect rects.all(rect => rect.width() == 300)
}

test "a corridor runs the way it was sketched, though a stretched sketch would fit the other way" {
  width = each(500, 550, 600, 650, 700)
  var floor = Floor([row([width], 2), corridor(2 * width), row([width], 2)])
  if each(false, true) { floor.turn() }
  expect divide(floor.frame, floor.items, floor.wishes).rects == floor.answer
}

test "a row whose rough points lie at two levels is still one row" {
  expect_followed(draw(Recipe { wishing: :nothing, narrowest: 300 }, 44))
}

// The corridor is just as wide as its minimum. Each office asks for 15, so its true area is 3 for
// each of them.
fn with_tight_corridor(count: Size, area: Int) -> Floor {
  var floor = office_floor(count)
  for edit item in floor.items { item.area = 15 }
  floor.items[0] = Item { ..floor.items[0], area, min_width: 200, min_height: 200 }
  floor
}

test "a corridor at its minimum width may have its area rounded down" {
  (count, area) = each((20, 59), (40, 119), (200, 596))
  expect_as_sketched(with_tight_corridor(count, area))
}

test "offices at their minimum width may have an area rounded up" {
  var floor = office_floor(40)
  for edit item in floor.items[1..] { (item.area, item.min_width) = (150, 300) }
  (floor.items[0].area, floor.items[1].area) = (1200, 151)
  expect_as_sketched(floor)
}

test "every office gets its door, though the sketched corridor is 8% too large" {
  (count, area) = each((40, 110), (200, 550))
  floor = with_tight_corridor(count, area)
  expect divide(floor.frame, floor.items, floor.wishes, Options { seed: each(0..8) }).unmet == []
}

test "a small floor that's 8% off gives up no door for its areas, however much they weigh" {
  var floor = Floor([row([300], 4, depth: 1500), corridor(1200), row([300], 4, depth: 1500)])
  floor.items[0] = Item { ..floor.items[0], area: 222_000, min_width: 200, min_height: 200 }
  options = Options { area_weight: 10_000.0, seed: each(0..4) }
  expect divide(floor.frame, floor.items, floor.wishes, options).unmet == []
}

test "a rounded area costs no door, though some other wish can't be met" {
  var floor = with_tight_corridor(40, 119)
  floor.wishes.push(Wish { a: 1, b: 2, length: 1200 })
  expect divide(floor.frame, floor.items, floor.wishes, Options { effort: 400 }).unmet == [40]
}

test "a floor with a rounded area keeps its doors and its places on a grid" {
  floor = with_tight_corridor(40, each(119, 110))
  layout = divide(floor.frame, floor.items, floor.wishes, Options { grid: each(30, 100) })
  expect layout.unmet == [] and floor.keeps_places(layout.rects)
}

test "any floor that's within 2% of its areas comes back with its wishes, areas and places" {
  recipe = Recipe { max_rooms: each(12, 200), wishing: each(Wishing.all), narrowest: 300 }
  floor = draw_rounded(recipe, 0.02, each(0..12))
  layout = divide(floor.frame, floor.items, floor.wishes)
  expect layout.unmet == [] and floor.worst_error(layout.rects) <= 0.02
  expect floor.keeps_places(layout.rects) or floor.could_be(layout.rects)
}

test "any floor that's within a tenth of its areas gets its doors" {
  set_time_limit(120s)
  recipe = Recipe { max_rooms: each(12, 200), wishing: each(:doors, :some_doors), narrowest: 300 }
  floor = draw_rounded(recipe, 0.1, each(0..12))
  expect divide(floor.frame, floor.items, floor.wishes).unmet == []
}
